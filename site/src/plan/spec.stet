// The terms that the plan's claims are stated in. None of this runs. It's worked out apart from the
// code that it checks, so that one slip can't change both.
part of plan

// Where a setting would stand if it didn't compensate.
spec fn Plan.resting(self, setting: Setting) -> Int {
  @limits.at(setting).nearest(@chosen.at(setting))
}

// How many thirds over the picture would be, if it were taken with these settings.
spec fn Plan.miss_with(self, marks: Exposure) -> Int {
  (marks.shutter - @start.shutter)
    + (marks.aperture - @start.aperture)
    + (marks.iso - @start.iso)
    + @light
    - @filter
}

spec fn gives_way_before(earlier: Setting, later: Setting) -> Bool {
  (earlier, later) is (:shutter, :aperture) | (:shutter, :iso) | (:aperture, :iso)
}

// Whether these settings have grain that compensation is free to do without.
spec fn Plan.could_lower_iso(self, marks: Exposure) -> Bool {
  @is_free(:iso) and marks.iso > @start.iso and marks.iso > @limits.iso.darkest
}

spec fn shuts_out(limits: Spans, plan: Plan, setting: Setting) -> Bool {
  plan.locks.at(setting) and not limits.at(setting).has(plan.settings().at(setting))
}

// The only changes to refuse are those that would move a locked setting, leave a scale, or set a
// filter that she doesn't own.
spec fn accepts(plan: Plan, change: Change) -> Bool {
  match change {
    :turn(setting, _) => not plan.locks.at(setting)
    :filter_by_hand(:slider(_)) | :filter_offered(:slider(_)) => plan.bag.is_empty()
    :filter_offered(:stack(stack)) => not plan.bag.is_empty() and plan.bag.has_all(stack)
    :set_start(setting, mark) => mark <= setting.last_mark
    :equip(limits) => every setting: Setting {
      limits.at(setting).brightest <= setting.last_mark and not shuts_out(limits, plan, setting)
    }
    else => true
  }
}

// A tick, a press or a copy names filters and not a total, so it may leave the total as it was.
spec fn is_to_bag(change: Change) -> Bool { change is :filter_by_hand(:bag(_)) | :filter_copied(_) }

// Whether a change to the bag changes the total.
spec fn changes_total(plan: Plan, change: Change) -> Bool {
  fitted = plan.bag.fitted
  match change {
    :filter_by_hand(:bag(handling)) => match handling {
      :tick(_) => plan.bag.is_empty() and plan.filter > 0
      :fit(filter) => plan.bag.has(filter) and not fitted.has(filter) and fitted.size < 3
      :untick(filter) | :take_off(filter) => fitted.has(filter)
    }
    :filter_copied(stock) => if plan.bag.is_empty() {
      plan.filter > 0 and not stock.is_empty()
    } else {
      fitted.any(filter => not stock.has(filter))
    }
    else => false
  }
}

spec fn bag_after(plan: Plan, change: Change) -> Bag {
  match change {
    :filter_by_hand(:bag(handling)) => plan.bag.after(handling)
    :filter_copied(stock) => plan.bag.restocked(stock)
    :filter_offered(:stack(stack)) if accepts(plan, change) => plan.bag.with_fitted(stack)
    :back_to_start => plan.bag.with_fitted([])
    else => plan.bag
  }
}

spec fn filter_after(plan: Plan, change: Change) -> Int {
  if not accepts(plan, change) { return plan.filter }
  if changes_total(plan, change) { return darkness(bag_after(plan, change).fitted) }
  match change {
    :filter_by_hand(:slider(thirds)) | :filter_offered(:slider(thirds)) => thirds
    :filter_offered(:stack(stack)) => darkness(stack)
    :back_to_start => 0
    else => plan.filter
  }
}

spec fn light_after(plan: Plan, change: Change) -> Int {
  match change {
    :light(thirds) => thirds
    :back_to_start => 0
    else => plan.light
  }
}

spec fn start_after(plan: Plan, change: Change, setting: Setting) -> Int {
  match change {
    :set_start(entered, mark) if accepts(plan, change) and entered == setting => mark
    else => plan.start.at(setting)
  }
}

spec fn limits_after(plan: Plan, change: Change) -> Spans {
  if change is :equip(limits) and accepts(plan, change) { limits } else { plan.limits }
}

spec fn differ_only_in_bag(a: Plan, b: Plan) -> Bool {
  (a.start, a.limits, a.locks, a.filter) == (b.start, b.limits, b.locks, b.filter)
    and (a.light, a.held, a.chosen, a.run) == (b.light, b.held, b.chosen, b.run)
}

spec fn control_for(plan: Plan, change: Change) -> Control? {
  match change {
    :turn(setting, _) => :dial(setting)
    :filter_by_hand(:slider(_)) if plan.bag.is_empty() => :filter
    :filter_by_hand(:bag(_)) if changes_total(plan, change) => :filter
    :filter_copied(_) if plan.held is none and changes_total(plan, change) => :filter
    :light(_) => :light
    :equip(_) => :equipment
    else => none
  }
}

// A control inherits the last one's origin, unless that has a raised ISO which is free.
spec fn origin_for(plan: Plan, control: Control?, setting: Setting) -> Int {
  (shown, kept) = (plan.settings().at(setting), plan.chosen.at(setting))
  if control is not none and control == plan.run { return kept }
  if not plan.is_free(:iso) or plan.chosen.iso <= plan.start.iso { return kept }
  if setting == :iso { min(shown, kept) } else { shown }
}

// Where a setting's compensation sets out from, once a change has turned `plan` into `next`.
spec fn chosen_after(plan: Plan, change: Change, next: Plan, setting: Setting) -> Int {
  shown = plan.settings().at(setting)
  kept = origin_for(plan, control_for(plan, change), setting)
  match change {
    :turn(turned, _) if turned == setting => next.settings().at(setting)
    :turn(turned, _) => if plan.held == turned { kept } else { shown }
    :filter_by_hand(_) | :filter_offered(_) | :filter_copied(_) | :light(_) => {
      if plan.held is none { kept } else { shown }
    }
    :lock(_) | :free(_) => shown
    :set_start(_, _) | :back_to_start => {
      if next.locks.at(setting) { shown } else { next.start.at(setting) }
    }
    :equip(_) => kept
  }
}

spec fn nothing_keeps_from_start(plan: Plan) -> Bool {
  plan.filter == plan.light and fits(plan.start, plan.limits) and every setting: Setting {
    if plan.locks.at(setting) { plan.settings().at(setting) == plan.start.at(setting) }
  }
}

spec fn have_same_equipment(a: Plan, b: Plan) -> Bool {
  a.limits == b.limits and every filter: RealFilter { a.bag.has(filter) == b.bag.has(filter) }
}

spec fn are_one_run(plan: Plan, earlier: Change, midway: Plan, later: Change) -> Bool {
  control = control_for(midway, later)
  control is not none and control == control_for(plan, earlier)
}
