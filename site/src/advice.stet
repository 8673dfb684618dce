// What to tell a photographer whose picture will be over or under.
import ./filters { Stack, darkness }
import ./plan { Change, Filter, Plan, max_filter }
import ./scales { Exposure, Setting }
import ./stops

pub fn verdict(miss: Int) -> Text {
  if miss == 0 { return "Correct exposure" }
  "{stops.amount(miss)} {if miss > 0 { "over" } else { "under" }}"
}

// Says why this setting can't make up for the plan's miss.
pub fn obstacle(plan: Plan, setting: Setting) -> Text {
  require plan.miss() != 0
  claim never panics

  // If it isn't locked, and freeing it wouldn't help, then the equipment is blamed and she isn't.
  claim if not plan.locks.at(setting) and off_after(plan, :free(setting)) == plan.miss().abs() {
    mark = setting.label(plan.settings().at(setting))
    end = if plan.miss() > 0 { setting.darkest } else { setting.brightest }
    result == "The {setting.noun} is at its {end}, {mark}."
  }

  (now, span) = (plan.settings().at(setting), plan.limits.at(setting))
  label = setting.label(now)
  if plan.locks.at(setting) { return "The {setting.noun} is locked at {label}." }
  (limit, limit_name) = if plan.miss() > 0 {
    (span.darkest, setting.darkest)
  } else {
    (span.brightest, setting.brightest)
  }

  if now == limit { return "The {setting.noun} is at its {limit_name}, {label}." }
  "The {setting.noun} is held at {label}, since you turned it last."
}

pub data Remedy { key label: Text, change: Change }

// How many thirds over or under the picture would be after a change.
spec fn off_after(plan: Plan, change: Change) -> Int { plan.after(change).miss().abs() }

spec fn offers_if_helpful(offered: [Remedy], plan: Plan, setting: Setting) -> Bool {
  if off_after(plan, :free(setting)) < plan.miss().abs() {
    any remedy in offered { remedy.change == :free(setting) }
  }
}

spec fn can_filter_help(plan: Plan) -> Bool {
  plan.bag.is_empty()
    and ((plan.miss() > 0 and plan.filter < max_filter) or (plan.miss() < 0 and plan.filter > 0))
}

spec fn is_best_filter(plan: Plan, thirds: Filter) -> Bool {
  opaque
  every other: Filter {
    off_after(plan, :filter_offered(:slider(thirds)))
      <= off_after(plan, :filter_offered(:slider(other)))
  }
}

spec fn leaves_dials_alone(plan: Plan, change: Change) -> Bool {
  after = plan.after(change)
  after.settings() == plan.settings() and after.held == plan.held and after.locks == plan.locks
}

spec fn is_hers(plan: Plan, stack: Stack) -> Bool {
  not plan.bag.is_empty() and every filter in stack { plan.bag.has(filter) }
}

spec fn movement(plan: Plan, stack: Stack) -> Int {
  (from, to) = (plan.settings(), plan.after(:filter_offered(:stack(stack))).settings())
  (to.shutter - from.shutter).abs()
    + (to.aperture - from.aperture).abs()
    + (to.iso - from.iso).abs()
}

spec fn is_as_good(plan: Plan, a: Stack, b: Stack) -> Bool {
  opaque
  (with_a, with_b) =
    (plan.after(:filter_offered(:stack(a))), plan.after(:filter_offered(:stack(b))))
  (off_a, off_b) = (with_a.miss().abs(), with_b.miss().abs())
  (iso_a, iso_b) = (with_a.settings().iso, with_b.settings().iso)
  if off_a != off_b { return off_a < off_b }
  if iso_a != iso_b { return iso_a < iso_b }
  if movement(plan, a) != movement(plan, b) { return movement(plan, a) < movement(plan, b) }
  if a.size != b.size { return a.size < b.size }
  if darkness(a) != darkness(b) { return darkness(a) > darkness(b) }
  every at in 0..a.size {
    if a[..at] == b[..at] { a[at].thirds >= b[at].thirds }
  }
}

spec fn is_best_stack(plan: Plan, stack: Stack) -> Bool {
  opaque
  is_hers(plan, stack) and every other: Stack {
    if is_hers(plan, other) { is_as_good(plan, stack, other) }
  }
}

spec fn moves_only_free_dials(plan: Plan, change: Change) -> Bool {
  after = plan.after(change)
  after.held == plan.held and after.locks == plan.locks and every setting: Setting {
    plan.is_free(setting) or after.settings().at(setting) == plan.settings().at(setting)
  }
}

spec fn words_for_stack(stack: Stack, fitted: Stack) -> Text {
  opaque

  match stack {
    [] => if fitted.size > 1 { "Take the filters off" } else { "Take the filter off" }
    [a] => "Use {a.title}"
    [a, b] => "Use {a.title} + {b.title}"
    [a, b, c, ..] => "Use {a.title} + {b.title} + {c.title}"
  }
}

spec fn words_for_moves(from: Exposure, to: Exposure) -> Text {
  opaque

  shutter = Setting.shutter.full_label(to.shutter)
  aperture = Setting.aperture.full_label(to.aperture)
  iso = Setting.iso.full_label(to.iso)
  match (to.shutter != from.shutter, to.aperture != from.aperture, to.iso != from.iso) {
    (false, false, false) => ""
    (true, false, false) => ", at {shutter}"
    (false, true, false) => ", at {aperture}"
    (false, false, true) => ", at {iso}"
    (true, true, false) => ", at {shutter} · {aperture}"
    (true, false, true) => ", at {shutter} · {iso}"
    (false, true, true) => ", at {aperture} · {iso}"
    (true, true, true) => ", at {shutter} · {aperture} · {iso}"
  }
}

spec fn says_what_it_does(plan: Plan, remedy: Remedy) -> Bool {
  match remedy.change {
    :filter_offered(:slider(0)) => remedy.label == "Take the filter off"
    :filter_offered(:slider(thirds)) => remedy.label == "Use {stops.amount(thirds)} of filter"
    :filter_offered(:stack(stack)) => remedy.label
      == words_for_stack(stack, plan.bag.fitted)
        + words_for_moves(plan.settings(), plan.after(remedy.change).settings())
    :free(setting) if plan.locks.at(setting) => remedy.label == "Unlock the {setting.noun}"
    :free(setting) => remedy.label == "Let the {setting.noun} compensate"
    else => false
  }
}

pub fn remedies(plan: Plan) -> List<Remedy> {
  claim never panics

  // Advice never leaves the picture as far off as it was.
  claim every remedy in result { plan.after(remedy.change).miss().abs() < plan.miss().abs() }

  // A remedy that doesn't say that it frees a setting frees none. Only a stack moves a dial, and
  // never a held or locked one.
  claim every remedy in result {
    match remedy.change {
      :free(_) => true
      :filter_offered(:stack(_)) => moves_only_free_dials(plan, remedy.change)
      else => leaves_dials_alone(plan, remedy.change)
    }
  }

  // Every setting that it would help to free is offered.
  claim every setting: Setting { offers_if_helpful(result, plan, setting) }

  // With an empty bag, a filter is offered whenever there's a darker one for a picture that's over,
  // or a lighter one for a picture that's under, and no other filter would do better.
  claim can_filter_help(plan)
    == any remedy in result { remedy.change is :filter_offered(:slider(_)) }
  claim every remedy in result {
    if remedy.change is :filter_offered(:slider(thirds)) { is_best_filter(plan, thirds) }
  }

  // Otherwise a stack is offered whenever one of hers would come closer, and it's the best of them.
  claim every stack: Stack {
    if is_hers(plan, stack)
        and off_after(plan, :filter_offered(:stack(stack))) < plan.miss().abs() {
      any remedy in result { remedy.change is :filter_offered(:stack(_)) }
    }
  }

  claim every remedy in result {
    if remedy.change is :filter_offered(:stack(stack)) { is_best_stack(plan, stack) }
  }

  claim every remedy in result { says_what_it_does(plan, remedy) }

  var found = List<Remedy>()
  if plan.bag.is_empty() {
    filter = nearest_filter(plan)
    if filter != plan.filter { found.push(filtering(filter)) }
  } else {
    stack = best_stack(plan)
    if plan.after(:filter_offered(:stack(stack))).miss().abs() < plan.miss().abs() {
      found.push(stacking(plan, stack))
    }
  }

  for at, setting in Setting.all {
    invariant every seen in Setting.all[..at] { offers_if_helpful(found, plan, seen) }
    invariant every remedy in found { off_after(plan, remedy.change) < plan.miss().abs() }

    if not plan.is_free(setting) and plan.after(:free(setting)).miss().abs() < plan.miss().abs() {
      found.push(freeing(plan, setting))
    }
  }

  found
}

// The filter that would cancel the miss, or the nearest that there is.
fn nearest_filter(plan: Plan) -> Filter {
  require plan.bag.is_empty()

  // It never overshoots, so the free settings stay at their limits.
  claim leaves_dials_alone(plan, :filter_offered(:slider(result)))
  claim (result != plan.filter) == can_filter_help(plan)
  claim if result != plan.filter {
    off_after(plan, :filter_offered(:slider(result))) < plan.miss().abs()
  }

  claim is_best_filter(plan, result)

  (plan.filter + plan.miss()).clamp(0, max_filter)
}

fn filtering(thirds: Filter) -> Remedy {
  label = if thirds == 0 { "Take the filter off" } else { "Use {stops.amount(thirds)} of filter" }
  Remedy { label, change: :filter_offered(:slider(thirds)) }
}

fn best_stack(plan: Plan) -> Stack {
  require not plan.bag.is_empty()
  claim is_best_stack(plan, result)
  claim every other: Stack {
    if is_hers(plan, other) {
      off_after(plan, :filter_offered(:stack(result)))
        <= off_after(plan, :filter_offered(:stack(other)))
    }
  }

  prove every a: Stack {
    every b: Stack {
      if not (rank(plan, b) < rank(plan, a)) { is_as_good(plan, a, b) }
    }
  } by {
    ranks_in_order(plan, a, b)
  }

  plan.bag.stacks().min_by(stack => rank(plan, stack)) else panic("the empty stack is missing")
}

// The lower rank is the better stack, and the first field that differs decides. A third filter
// needs no field, since the total and the other two settle it.
type Rank {
  off: Int,
  iso: Int,
  movement: Int,
  count: Int,
  lightness: Int,
  first_lightness: Int,
  second_lightness: Int,
}

Rank is Ordered

fn rank(plan: Plan, stack: Stack) -> Rank {
  after = plan.after(:filter_offered(:stack(stack)))
  (from, to) = (plan.settings(), after.settings())
  Rank {
    off: after.miss().abs(),
    iso: to.iso,
    movement: Setting.all.sum(setting => (to.at(setting) - from.at(setting)).abs()),
    count: stack.size,
    lightness: -darkness(stack),
    first_lightness: -(stack.get(0)?.thirds else 0),
    second_lightness: -(stack.get(1)?.thirds else 0),
  }
}

proof fn ranks_in_order(plan: Plan, a: Stack, b: Stack) {
  claim if not (rank(plan, b) < rank(plan, a)) { is_as_good(plan, a, b) }

  spec x = rank(plan, a)
  spec y = rank(plan, b)
  prove x.movement == movement(plan, a) and y.movement == movement(plan, b)
  prove if y.off < x.off { y < x }
  prove if a.size == b.size and a.size > 1 and a[..1] == b[..1] { a[0] == b[0] }
  prove if a.size == b.size and a.size > 2 and a[..2] == b[..2] { a[0] == b[0] and a[1] == b[1] }
}

fn stacking(plan: Plan, stack: Stack) -> Remedy {
  claim result.change == :filter_offered(:stack(stack))
    and moves_only_free_dials(plan, :filter_offered(:stack(stack)))
  claim says_what_it_does(plan, result)

  moves = name_moves(plan.settings(), plan.after(:filter_offered(:stack(stack))).settings())
  Remedy {
    label: name_stack(stack, plan.bag.fitted) + moves,
    change: :filter_offered(:stack(stack)),
  }
}

fn name_stack(stack: Stack, fitted: Stack) -> Text {
  claim result == words_for_stack(stack, fitted)

  if not stack.is_empty() { return "Use {stack.map(filter => filter.title).join(" + ")}" }
  if fitted.size > 1 { "Take the filters off" } else { "Take the filter off" }
}

fn name_moves(from: Exposure, to: Exposure) -> Text {
  claim result == words_for_moves(from, to)

  var words = ""
  for setting in Setting.all {
    if to.at(setting) == from.at(setting) { continue }
    words.add(if words.is_empty() { ", at " } else { " · " })
    words.add(setting.full_label(to.at(setting)))
  }

  words
}

fn freeing(plan: Plan, setting: Setting) -> Remedy {
  label = if plan.locks.at(setting) {
    "Unlock the {setting.noun}"
  } else {
    "Let the {setting.noun} compensate"
  }

  Remedy { label, change: :free(setting) }
}

// Any other filter can help only because its slider frees the setting that she has just turned, and
// then freeing that setting does as well.
pub proof fn no_helpful_filter_is_missed(plan: Plan, thirds: Filter) {
  require not can_filter_help(plan)
    and off_after(plan, :filter_by_hand(:slider(thirds))) < plan.miss().abs()

  claim plan.held is some(setting)
    and off_after(plan, :free(setting)) <= off_after(plan, :filter_by_hand(:slider(thirds)))
}
