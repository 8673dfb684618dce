// The filters that are sold, those that a photographer owns, and the stack that's on her lens.
import json { Json }

// They're listed from the lightest to the darkest.
pub table RealFilter | title: Str  | thirds: Darkness {
  nd2                | "ND2"       | 3
  polarizer          | "Polarizer" | 5
  nd4                | "ND4"       | 6
  nd8                | "ND8"       | 9
  nd16               | "ND16"      | 12
  nd32               | "ND32"      | 15
  nd64               | "ND64"      | 18
  nd400              | "ND400"     | 26
  nd1000             | "ND1000"    | 30
  nd32000            | "ND32000"   | 45
}

pub RealFilter is Json

pub const max_fitted = 3

// The thirds that filters take away. The most is that of the three darkest together.
pub type Darkness = Int where 0 <= it <= 101

// No two filters are equally dark, so the order also keeps one from being in a stack twice.
pub type Stack = List<RealFilter> where it.size <= max_fitted and is_darkest_first(it)

fn is_darkest_first(stack: [RealFilter]) -> Bool {
  (stack.size < 2 or stack[0].thirds > stack[1].thirds)
    and (stack.size < 3 or stack[1].thirds > stack[2].thirds)
}

pub fn darkness(stack: Stack) -> Darkness { stack.sum(filter => Int(filter.thirds)) }

// What she does with one of her filters.
pub type Handling = tick(RealFilter) | untick(RealFilter) | fit(RealFilter) | take_off(RealFilter)

pub type Bag { pub readonly owned: List<RealFilter> = [], pub readonly fitted: Stack = [] }
  claim @fitted.all(filter => @owned.has(filter))

pub Bag is Json

pub fn Bag.new() -> Bag { Bag {} }

pub fn Bag.is_empty(self) -> Bool { @owned.is_empty() }

pub fn Bag.has(self, filter: RealFilter) -> Bool { @owned.has(filter) }

pub fn Bag.has_all(self, stack: Stack) -> Bool { stack.all(filter => @has(filter)) }

// Every stack that she could fit, including the empty one.
pub fn Bag.stacks(self) -> List<Stack> {
  claim every stack in result { @has_all(stack) }
  claim every stack: Stack {
    if @has_all(stack) { result.has(stack) }
  }

  var found: List<Stack> = [[]]
  for i, first in @owned {
    invariant @has_listed(found, [], @owned[..i])

    found.push([first])
    for j, second in @owned {
      invariant @has_listed(found, [first], @owned[..j])

      if second.thirds >= first.thirds { continue }
      found.push([first, second])
      for k, third in @owned {
        invariant @has_listed(found, [first, second], @owned[..k])

        if third.thirds < second.thirds { found.push([first, second, third]) }
      }
    }
  }

  found
}

// Whether `found` has `front`, and each stack of hers that goes on from that with one of `next`.
spec fn Bag.has_listed(self, found: [Stack], front: [RealFilter], next: [RealFilter]) -> Bool {
  every stack: Stack {
    begins_so = stack.size >= front.size and every at in 0..front.size { stack[at] == front[at] }
    if @has_all(stack) and begins_so and (stack.size == front.size or next.has(stack[front.size])) {
      found.has(stack)
    }
  }
}

pub fn Bag.with_fitted(take self, stack: Stack) -> Bag {
  require @has_all(stack)
  claim result.fitted == stack and every filter: RealFilter { result.has(filter) == @has(filter) }

  Bag { ..self, fitted: stack }
}

pub fn Bag.after(self, handling: Handling) -> Bag {
  claim every filter: RealFilter {
    result.has(filter)
      == (handling == :tick(filter) or (@has(filter) and handling != :untick(filter)))
  }

  // A filter goes on only if she owns it and there's room. It stays until she takes it off or
  // it leaves the bag.
  claim every filter: RealFilter {
    result.fitted.has(filter)
      == if @fitted.has(filter) {
        handling != :take_off(filter) and result.has(filter)
      } else {
        handling == :fit(filter) and @has(filter) and @fitted.size < 3
      }
  }

  // The total moves by just the filters that go on or come off.
  claim darkness(result.fitted) - darkness(@fitted) == match handling {
    :fit(filter) if result.fitted.has(filter) and not @fitted.has(filter) => filter.thirds
    :take_off(filter) | :untick(filter) if @fitted.has(filter) => -filter.thirds
    else => 0
  }

  var owned = @owned, fitted: List<RealFilter> = @fitted
  match handling {
    :tick(filter) => if not owned.has(filter) { owned.push(filter) }
    :untick(filter) => {
      owned.retain(other => other != filter)
      fitted = without(@fitted, filter)
    }
    :fit(filter) => if owned.has(filter) and not fitted.has(filter) and fitted.size < max_fitted {
      fitted.insert(fitted.count(other => other.thirds > filter.thirds), filter)
    }
    :take_off(filter) => fitted = without(@fitted, filter)
  }

  Bag { owned, fitted }
}

// The bag with just these filters in it, as if she'd ticked them and unticked the rest all at once.
pub fn Bag.restocked(self, stock: [RealFilter]) -> Bag {
  claim every filter: RealFilter { result.has(filter) == stock.has(filter) }

  // No filter goes on, and one stays on just when it's still in the bag.
  claim every filter: RealFilter {
    result.fitted.has(filter) == (@fitted.has(filter) and stock.has(filter))
  }

  // The total falls by just the filters that come off.
  claim darkness(result.fitted) - darkness(@fitted)
    == -@fitted.sum(filter => if stock.has(filter) { 0 } else { filter.thirds })

  // The same filters, in any order, change nothing.
  claim if every filter: RealFilter { stock.has(filter) == @has(filter) } { result == self }

  var owned = @owned, fitted: List<RealFilter> = @fitted
  owned.retain(filter => stock.has(filter))
  owned += RealFilter.all.filter(filter => stock.has(filter) and not @has(filter))
  fitted.retain(filter => stock.has(filter))

  // Without this step, the proof that her stack is from her bag needs a long search.
  prove every filter in fitted { @has(filter) and stock.has(filter) and owned.has(filter) }

  Bag { owned, fitted }
}

fn without(stack: Stack, filter: RealFilter) -> Stack {
  claim every other: RealFilter { result.has(other) == (stack.has(other) and other != filter) }
  claim darkness(result) == darkness(stack) - if stack.has(filter) { filter.thirds } else { 0 }

  at = stack.find(filter) else return stack
  stack[..at] + stack[at + 1..]
}
