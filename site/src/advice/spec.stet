// The terms that the advice's claims are stated in. None of this runs. It's worked out apart from
// the code that it checks, so that one slip can't change both.
part of advice

// How many thirds over or under the picture would be after a change.
spec fn off_after(plan: Plan, change: Change) -> Int { plan.after(change).miss().abs() }

spec fn offers_if_helpful(offered: [Remedy], plan: Plan, setting: Setting) -> Bool {
  if off_after(plan, :free(setting)) < plan.miss().abs() {
    any remedy in offered { remedy.change == :free(setting) }
  }
}

spec fn can_filter_help(plan: Plan) -> Bool {
  plan.bag.is_empty()
    and ((plan.miss() > 0 and plan.filter < max_filter) or (plan.miss() < 0 and plan.filter > 0))
}

spec fn is_best_filter(plan: Plan, thirds: Filter) -> Bool {
  opaque
  every other: Filter {
    off_after(plan, :filter_offered(:slider(thirds)))
      <= off_after(plan, :filter_offered(:slider(other)))
  }
}

spec fn leaves_dials_alone(plan: Plan, change: Change) -> Bool {
  after = plan.after(change)
  after.settings() == plan.settings() and after.held == plan.held and after.locks == plan.locks
}

spec fn is_hers(plan: Plan, stack: Stack) -> Bool {
  not plan.bag.is_empty() and every filter in stack { plan.bag.has(filter) }
}

spec fn movement(plan: Plan, stack: Stack) -> Int {
  (from, to) = (plan.settings(), plan.after(:filter_offered(:stack(stack))).settings())
  (to.shutter - from.shutter).abs()
    + (to.aperture - from.aperture).abs()
    + (to.iso - from.iso).abs()
}

spec fn is_as_good(plan: Plan, a: Stack, b: Stack) -> Bool {
  opaque
  (with_a, with_b) =
    (plan.after(:filter_offered(:stack(a))), plan.after(:filter_offered(:stack(b))))
  (off_a, off_b) = (with_a.miss().abs(), with_b.miss().abs())
  (iso_a, iso_b) = (with_a.settings().iso, with_b.settings().iso)
  if off_a != off_b { return off_a < off_b }
  if iso_a != iso_b { return iso_a < iso_b }
  if movement(plan, a) != movement(plan, b) { return movement(plan, a) < movement(plan, b) }
  if a.size != b.size { return a.size < b.size }
  if darkness(a) != darkness(b) { return darkness(a) > darkness(b) }
  every at in 0..a.size {
    if a[..at] == b[..at] { a[at].thirds >= b[at].thirds }
  }
}

spec fn is_best_stack(plan: Plan, stack: Stack) -> Bool {
  opaque
  is_hers(plan, stack) and every other: Stack {
    if is_hers(plan, other) { is_as_good(plan, stack, other) }
  }
}

spec fn moves_only_free_dials(plan: Plan, change: Change) -> Bool {
  after = plan.after(change)
  after.held == plan.held and after.locks == plan.locks and every setting: Setting {
    plan.is_free(setting) or after.settings().at(setting) == plan.settings().at(setting)
  }
}

spec fn words_for_stack(stack: Stack, fitted: Stack) -> Text {
  opaque

  match stack {
    [] => if fitted.size > 1 { "Take the filters off" } else { "Take the filter off" }
    [a] => "Use {a.title}"
    [a, b] => "Use {a.title} + {b.title}"
    [a, b, c, ..] => "Use {a.title} + {b.title} + {c.title}"
  }
}

spec fn words_for_moves(from: Exposure, to: Exposure) -> Text {
  opaque

  shutter = Setting.shutter.full_label(to.shutter)
  aperture = Setting.aperture.full_label(to.aperture)
  iso = Setting.iso.full_label(to.iso)
  match (to.shutter != from.shutter, to.aperture != from.aperture, to.iso != from.iso) {
    (false, false, false) => ""
    (true, false, false) => ", at {shutter}"
    (false, true, false) => ", at {aperture}"
    (false, false, true) => ", at {iso}"
    (true, true, false) => ", at {shutter} · {aperture}"
    (true, false, true) => ", at {shutter} · {iso}"
    (false, true, true) => ", at {aperture} · {iso}"
    (true, true, true) => ", at {shutter} · {aperture} · {iso}"
  }
}

spec fn says_what_it_does(plan: Plan, remedy: Remedy) -> Bool {
  match remedy.change {
    :filter_offered(:slider(0)) => remedy.label == "Take the filter off"
    :filter_offered(:slider(thirds)) => remedy.label == "Use {stops.amount(thirds)} of filter"
    :filter_offered(:stack(stack)) => remedy.label
      == words_for_stack(stack, plan.bag.fitted)
        + words_for_moves(plan.settings(), plan.after(remedy.change).settings())
    :free(setting) if plan.locks.at(setting) => remedy.label == "Unlock the {setting.noun}"
    :free(setting) => remedy.label == "Let the {setting.noun} compensate"
    else => false
  }
}
