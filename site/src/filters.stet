// The filters that are sold, those that a photographer owns, and the stack that's on her lens.
import json { Json }

// They're listed from the lightest to the darkest.
pub table RealFilter | title: Str  | thirds: Darkness {
  nd2                | "ND2"       | 3
  polarizer          | "Polarizer" | 5
  nd4                | "ND4"       | 6
  nd8                | "ND8"       | 9
  nd16               | "ND16"      | 12
  nd32               | "ND32"      | 15
  nd64               | "ND64"      | 18
  nd400              | "ND400"     | 26
  nd1000             | "ND1000"    | 30
  nd32000            | "ND32000"   | 45
}

pub RealFilter is Json

pub const max_fitted = 3

// The thirds that filters take away. The most is that of the three darkest together.
pub type Darkness = Int where 0 <= it <= 101

// No two filters are equally dark, so the order also keeps one from being in a stack twice.
pub type Stack = List<RealFilter> where it.size <= max_fitted and is_darkest_first(it)

fn is_darkest_first(stack: [RealFilter]) -> Bool {
  (stack.size < 2 or stack[0].thirds > stack[1].thirds)
    and (stack.size < 3 or stack[1].thirds > stack[2].thirds)
}

pub fn darkness(stack: Stack) -> Darkness { stack.sum(filter => Int(filter.thirds)) }

// What she does with one filter, by hand.
pub type Handling = tick(RealFilter) | untick(RealFilter) | fit(RealFilter) | take_off(RealFilter)

pub type Bag { owned: Set<RealFilter> = Set(), pub readonly fitted: Stack = [] }
  claim @fitted.all(filter => @owned.has(filter))

pub Bag is Json

pub fn Bag.new() -> Bag { Bag {} }

pub fn Bag.is_empty(self) -> Bool { @owned.is_empty() }

pub fn Bag.has(self, filter: RealFilter) -> Bool { @owned.has(filter) }

pub fn Bag.has_all(self, stack: Stack) -> Bool { stack.all(filter => @has(filter)) }

// Every stack that she could fit, including the empty one.
pub fn Bag.stacks(self) -> List<Stack> {
  claim every stack in result { @has_all(stack) }
  claim every stack: Stack {
    if @has_all(stack) { result.has(stack) }
  }

  var found: List<Stack> = [[]]
  for first in RealFilter.all {
    if not @has(first) { continue }
    found.push([first])
    for second in @lighter_than(first) {
      found.push([first, second])
      for third in @lighter_than(second) { found.push([first, second, third]) }
    }
  }

  found
}

fn Bag.lighter_than(self, darker: RealFilter) -> List<RealFilter> {
  RealFilter.all.filter(filter => @has(filter) and filter.thirds < darker.thirds)
}

pub fn Bag.with_fitted(take self, stack: Stack) -> Bag {
  require @has_all(stack)
  claim result.fitted == stack and every filter: RealFilter { result.has(filter) == @has(filter) }

  Bag { ..self, fitted: stack }
}

pub fn Bag.after(self, handling: Handling) -> Bag {
  claim every filter: RealFilter {
    result.has(filter)
      == (handling == :tick(filter) or (@has(filter) and handling != :untick(filter)))
  }

  // A filter goes on only if she owns it and there's room. It stays until she takes it off or
  // unticks it.
  claim every filter: RealFilter {
    result.fitted.has(filter)
      == if @fitted.has(filter) {
        handling != :take_off(filter) and handling != :untick(filter)
      } else {
        handling == :fit(filter) and @has(filter) and @fitted.size < 3
      }
  }

  var owned = @owned, fitted: List<RealFilter> = @fitted
  match handling {
    :tick(filter) => owned.add(filter)
    :untick(filter) => {
      owned.swap_remove(filter)
      fitted.retain(other => other != filter)
    }
    :fit(filter) => if owned.has(filter) and not fitted.has(filter) and fitted.size < max_fitted {
      fitted.insert(fitted.count(other => other.thirds > filter.thirds), filter)
    }
    :take_off(filter) => fitted.retain(other => other != filter)
  }

  Bag { owned, fitted }
}
