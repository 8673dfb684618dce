// What's proved of several changes together, such as a run. None of this runs.
part of plan

// The page changes a plan by `after`, so this carries the claims on `apply` over to it.
pub fn after_agrees_with_apply(plan: Plan, change: Change) -> Bool {
  claim result

  var applied = copy plan
  applied.apply(change)
  plan.after(change) == applied
}

// Measured from the dials that she saw, compensation never quickens the shutter or narrows the
// aperture while the ISO could come down. Only new limits can force that. Any number of ticks that
// leave the total alone may come between the two changes.
pub proof fn the_iso_is_seen_to_fall_first(
  plan: Plan,
  earlier: Change,
  before: Plan,
  change: Change,
) {
  require differ_only_in_bag(before, plan.after(earlier)) and not differ_only_in_bag(before, plan)
  require not are_one_run(plan, earlier, before, change)

  spec seen = before.settings()
  spec next = before.after(change)
  claim every setting: Setting {
    if setting != :iso and next.is_free(setting) and next.could_lower_iso(next.settings()) {
      next.settings().at(setting) >= next.limits.at(setting).nearest(seen.at(setting))
    }
  }

  prove before.run == control_for(plan, earlier)
    or before.locks.iso
    or before.chosen.iso == before.start.iso
}

// A run ends where its last move alone would, so the rule above holds for a whole run too. A
// press depends on those before it, so `a_run_of_filters_retraces` says this of presses.
pub proof fn a_run_is_one_move(plan: Plan, earlier: Change, change: Change) {
  require are_one_run(plan, earlier, plan.after(earlier), change) and accepts(plan, change)
  require not is_to_bag(earlier) and not is_to_bag(change)

  claim plan.after(earlier).after(change).settings() == plan.after(change).settings()

  spec midway = plan.after(earlier)
  spec by_run = midway.after(change)
  spec at_once = plan.after(change)
  prove accepts(midway, change)
  prove by_run.start == at_once.start
  prove by_run.limits == at_once.limits
  prove by_run.locks == at_once.locks
  prove by_run.filter == at_once.filter and by_run.light == at_once.light
  prove by_run.held == at_once.held

  if change == :equip(plan.limits) {
    // The run may have moved the origin, but only to one that gives the same settings.
    prove by_run.chosen == midway.chosen
    prove by_run.settings().shutter == plan.settings().shutter
    prove by_run.settings().aperture == plan.settings().aperture
  }
}

proof fn moves_as_the_slider(plan: Plan, change: Change) {
  require control_for(plan, change) == :filter

  spec next = plan.after(change)
  claim next.start == plan.start and next.limits == plan.limits and next.locks == plan.locks
  claim next.light == plan.light and next.held is none and next.run == :filter
  claim every setting: Setting {
    next.chosen.at(setting)
      == if plan.held is none {
        origin_for(plan, :filter, setting)
      } else {
        plan.settings().at(setting)
      }
  }
}

// Filters that go on and off by hand keep their run's origin, so the dials depend only on the total
// that it ends at, however it got there.
pub proof fn a_run_of_filters_retraces(plan: Plan, earlier: Change, later: Change, direct: Change) {
  require are_one_run(plan, earlier, plan.after(earlier), later)
  require control_for(plan, earlier) == :filter and control_for(plan, direct) == :filter

  spec by_run = plan.after(earlier).after(later)
  spec at_once = plan.after(direct)
  claim if by_run.filter == at_once.filter { differ_only_in_bag(by_run, at_once) }
  claim if by_run.filter == plan.filter and plan.miss() == 0 {
    by_run.settings() == plan.settings()
  }

  spec midway = plan.after(earlier)
  moves_as_the_slider(plan, earlier)
  moves_as_the_slider(midway, later)
  moves_as_the_slider(plan, direct)
  prove by_run.chosen == midway.chosen and midway.chosen == at_once.chosen
}
