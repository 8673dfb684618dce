// The changes that can be made to a plan. Every one goes through `Plan.apply`.
part of plan

// A change of filter is named for where it comes from, since that decides what becomes of a held
// dial. One that she makes by hand frees it. One that's offered as a remedy, or that comes with
// another scene's bag, keeps it held.
pub type Change =
  | turn(Setting, Mark)
  | lock(Setting)
  | free(Setting)
  | filter_by_hand(ByHand)
  | filter_offered(Offer)
  | filter_copied(List<RealFilter>)
  | light(LightChange)
  | set_start(Setting, Mark)
  | equip(Spans)
  | back_to_start

// The filter is set by its slider while her bag is empty, and otherwise from her bag.
pub type ByHand = slider(Filter) | bag(Handling)
pub type Offer = slider(Filter) | stack(Stack)

// A change that's refused does nothing.
pub fn Plan.apply(edit self, change: Change) {
  // A locked setting never moves until it's freed, and only `lock` and `free` change a lock.
  claim every setting: Setting {
    if old @locks.at(setting) and change != :free(setting) {
      @settings().at(setting) == old @settings().at(setting)
    }
  }

  claim every setting: Setting {
    @locks.at(setting)
      == (change == :lock(setting) or (old @locks.at(setting) and change != :free(setting)))
  }

  // A setting that isn't locked goes where it's turned, as far as the equipment allows.
  claim if change is :turn(setting, mark) and not @locks.at(setting) {
    @settings().at(setting) == @limits.at(setting).nearest(mark)
  }

  spec is_taken = accepts(old self, change)
  claim if not is_taken or change == :equip(old @limits) { identical(self, old self) }

  // A tick or a press that leaves the total alone leaves the dials and the run alone too.
  spec is_bag_only = is_to_bag(change) and not changes_total(old self, change)
  claim if is_bag_only {
    differ_only_in_bag(self, old self) and @settings() == old @settings()
  }

  claim if is_to_bag(change) { is_bag_only == (@filter == old @filter) }

  // The bag, the filter, the light, the start and the limits each become what's asked for, and
  // otherwise stay as they were. So a miss is never hidden by shifting one of them.
  claim @bag == bag_after(old self, change)
  claim @filter == filter_after(old self, change)
  claim @light == light_after(old self, change)
  claim every setting: Setting { @start.at(setting) == start_after(old self, change, setting) }
  claim @limits == limits_after(old self, change)

  // The setting that she has turned is held until she locks or frees it, or makes another trade.
  claim if is_taken and not is_bag_only {
    match change {
      :turn(setting, _) => @held == setting
      :lock(setting) | :free(setting) if old @held == setting => @held is none
      :lock(_) | :free(_) | :filter_offered(_) | :filter_copied(_) | :equip(_) => @held == old @held
      :filter_by_hand(_) | :light(_) | :set_start(_, _) | :back_to_start => @held is none
    }
  }

  // Compensation sets out from the dials as she last saw them, or from the start if she goes back
  // there. Through a run of one dial, of the filter or of the light, it keeps the same origin.
  spec is_trade = is_taken and not is_bag_only and change != :equip(old @limits)
  claim every setting: Setting {
    if is_trade {
      @chosen.at(setting) == chosen_after(old self, change, self, setting)
    }
  }

  // A run lasts until she uses another control, a lock or a remedy, or a new bag meets a held dial.
  claim if is_trade and change is not :set_start(_, _) | :back_to_start {
    @run == control_for(old self, change)
  }

  // Going back to the start, or to a new one, puts the dials there unless something is in the way.
  claim if is_taken
      and change is :back_to_start | :set_start(_, _)
      and nothing_keeps_from_start(self) {
    @settings() == @start and @miss() == 0
  }

  // Closing a lock never disturbs the picture, and opening one never disturbs a correct picture.
  claim if change is :lock(_) { @settings() == old @settings() }
  claim if change is :free(_) and old @miss() == 0 { @settings() == old @settings() }

  match change {
    :turn(setting, mark) => @turn(setting, mark)
    :lock(setting) => @set_lock(setting, true)
    :free(setting) => @set_lock(setting, false)
    :filter_by_hand(move) => @filter_freeing_held(move)
    :filter_offered(offer) => @filter_keeping_held(offer)
    :filter_copied(stock) => @restock_keeping_held(stock)
    :light(thirds) => {
      @set_origin(:light)
      (@light, @held) = (thirds, none)
    }
    :set_start(setting, mark) => if mark <= setting.last_mark {
      @start.at(setting) = mark
      @return_to_start()
    }
    :equip(limits) => @equip(limits)
    :back_to_start => {
      (@bag, @filter, @light) = (@bag.with_fitted([]), 0, 0)
      @return_to_start()
    }
  }
}

// The plan as it would be after a change.
pub fn Plan.after(self, change: Change) -> Plan {
  var changed = self
  changed.apply(change)
  changed
}

fn Plan.turn(edit self, setting: Setting, mark: Mark) {
  if @locks.at(setting) { return }
  @set_origin(:dial(setting))
  @chosen.at(setting) = @limits.at(setting).nearest(mark)
  @held = setting
}

fn Plan.set_lock(edit self, setting: Setting, is_locked: Bool) {
  @chosen = @settings()
  @locks.at(setting) = is_locked
  @run = none
  if @held == setting { @held = none }
}

fn Plan.filter_freeing_held(edit self, move: ByHand) {
  match move {
    :slider(thirds) => if @bag.is_empty() {
      @set_origin(:filter)
      (@filter, @held) = (thirds, none)
    }
    :bag(handling) => {
      bag = @bag.after(handling)
      total = @total_with(bag)
      prove (total != @filter) == changes_total(self, :filter_by_hand(move))
      if total != @filter {
        @set_origin(:filter)
        @held = none
      }

      (@bag, @filter) = (bag, total)
    }
  }
}

fn Plan.filter_keeping_held(edit self, offer: Offer) {
  match offer {
    :slider(thirds) => if @bag.is_empty() {
      @set_origin(none)
      @filter = thirds
    }
    :stack(stack) => if not @bag.is_empty() and @bag.has_all(stack) {
      @set_origin(none)
      (@bag, @filter) = (@bag.with_fitted(stack), darkness(stack))
    }
  }
}

// She's in another scene, where she couldn't see a held dial spring back. So the free dials
// compensate as they do for an offer if one is held, and otherwise as if she'd ticked the boxes.
fn Plan.restock_keeping_held(edit self, stock: List<RealFilter>) {
  bag = @bag.restocked(stock)
  total = @total_with(bag)
  prove (total != @filter) == changes_total(self, :filter_copied(stock))
  if total != @filter {
    @set_origin(if @held is none { :filter } else { none })
  }

  (@bag, @filter) = (bag, total)
}

// What the slider had set lasts only while the bag stays empty.
fn Plan.total_with(self, bag: Bag) -> Darkness {
  if @bag.is_empty() and bag.is_empty() { @filter } else { darkness(bag.fitted) }
}

fn Plan.equip(edit self, limits: Spans) {
  if limits == @limits or not are_on_scales(limits) or @lock_outside(limits) is not none { return }
  @set_origin(:equipment)
  @limits = limits
}

fn Plan.return_to_start(edit self) {
  @chosen = scales.per_setting(setting => {
    if @locks.at(setting) { @chosen.at(setting) } else { @start.at(setting) }
  })

  @held = none
}

// Decides where compensation will set out from, before a control is moved. That begins the
// control's run or carries it on, and a change that comes from no control ends the run. It moves no
// dial and frees none.
fn Plan.set_origin(edit self, control: Control?) {
  claim @settings() == old @settings()

  starts_from_shown = match control {
    some(:dial(setting)) => @held != setting
    some(:filter | :light) | none => @held is not none
    some(:equipment) => false  // Wider limits can then send a held dial back.
  }

  is_same_run = control is not none and control == @run
  if starts_from_shown {
    @chosen = @settings()
  } else if not is_same_run and @is_free(:iso) and @chosen.iso > @start.iso {
    // The last run set out with a raised ISO, so retracing it could quicken the shutter and leave
    // that ISO up. What compensation has added to the ISO is still the first to go.
    shown = @settings()
    @chosen = Exposure { ..shown, iso: min(shown.iso, @chosen.iso) }
  }

  @run = control
}
