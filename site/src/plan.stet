// An exposure that's being worked out: where it started, what the photographer has done since, and
// where that leaves each setting. Every change goes through `Plan.apply`.
import json { Json }
import ./compensation { Span, Spans, brightness, compensate, fits }
import ./filters { Bag, Darkness, Handling, RealFilter, Stack, darkness }
import ./scales { Exposure, Mark, PerSetting, Setting }

pub const max_filter = 48
pub const max_light_change = 24

// The thirds that the filter's slider takes away.
pub type Filter = Int where 0 <= it <= max_filter

// The thirds by which the scene has brightened since it was metered.
pub type LightChange = Int where -max_light_change <= it <= max_light_change

// A change of filter is named for where it comes from, since that decides what becomes of a held
// dial. One that she makes by hand frees it. One that's offered as a remedy, or that comes with
// another scene's bag, keeps it held.
pub type Change =
  | turn(Setting, Mark)
  | lock(Setting)
  | free(Setting)
  | filter_by_hand(ByHand)
  | filter_offered(Offer)
  | filter_copied(List<RealFilter>)
  | light(LightChange)
  | set_start(Setting, Mark)
  | equip(Spans)
  | back_to_start

// The filter is set by its slider while her bag is empty, and otherwise from her bag.
pub type ByHand = slider(Filter) | bag(Handling)
pub type Offer = slider(Filter) | stack(Stack)

// Something that she can move many times in a row, which makes a run.
pub type Control = dial(Setting) | filter | light | equipment

pub Control is Json

spec fn control_for(plan: Plan, change: Change) -> Control? {
  match change {
    :turn(setting, _) => :dial(setting)
    :filter_by_hand(:slider(_)) if plan.bag.is_empty() => :filter
    :filter_by_hand(:bag(_)) if changes_total(plan, change) => :filter
    :filter_copied(_) if plan.held is none and changes_total(plan, change) => :filter
    :light(_) => :light
    :equip(_) => :equipment
    else => none
  }
}

// A tick, a press or a copy names filters and not a total, so it may leave the total as it was.
spec fn is_to_bag(change: Change) -> Bool { change is :filter_by_hand(:bag(_)) | :filter_copied(_) }

// Whether a change to the bag changes the total.
spec fn changes_total(plan: Plan, change: Change) -> Bool {
  fitted = plan.bag.fitted
  match change {
    :filter_by_hand(:bag(handling)) => match handling {
      :tick(_) => plan.bag.is_empty() and plan.filter > 0
      :fit(filter) => plan.bag.has(filter) and not fitted.has(filter) and fitted.size < 3
      :untick(filter) | :take_off(filter) => fitted.has(filter)
    }
    :filter_copied(stock) => if plan.bag.is_empty() {
      plan.filter > 0 and not stock.is_empty()
    } else {
      fitted.any(filter => not stock.has(filter))
    }
    else => false
  }
}

spec fn differ_only_in_bag(a: Plan, b: Plan) -> Bool {
  (a.start, a.limits, a.locks, a.filter) == (b.start, b.limits, b.locks, b.filter)
    and (a.light, a.held, a.chosen, a.run) == (b.light, b.held, b.chosen, b.run)
}

pub type Plan {
  // The one exposure that's known to be correct. It may be beyond this equipment's limits.
  pub readonly start: Exposure,
  pub readonly limits: Spans,
  pub readonly locks: PerSetting<Bool> = PerSetting { shutter: false, aperture: false, iso: false },
  pub readonly bag: Bag = Bag(),
  pub readonly filter: Darkness = 0,
  pub readonly light: LightChange = 0,

  // The setting that she has just turned, which mustn't spring back to make up for itself.
  pub readonly held: Setting? = none,

  // The settings before any compensation. That's worked out afresh from these each time, so a
  // control that's moved and moved back leaves everything as it was.
  chosen: Exposure,

  // The control whose run is under way.
  run: Control? = none,
}
  claim is_on_scales(@start) and are_on_scales(@limits)
  claim every setting in Setting.all {
    if @locks.at(setting) { @limits.at(setting).has(@chosen.at(setting)) }
  }
  // The filter is the slider's while the bag is empty, and otherwise it's her stack's total.
  claim if @bag.is_empty() { @filter <= max_filter } else { @filter == darkness(@bag.fitted) }

pub Plan is Json

fn is_on_scales(marks: Exposure) -> Bool {
  Setting.all.all(setting => marks.at(setting) <= setting.last_mark)
}

fn are_on_scales(limits: Spans) -> Bool {
  Setting.all.all(setting => limits.at(setting).brightest <= setting.last_mark)
}

pub fn Plan.new(start: Exposure, limits: Spans) -> Plan {
  require is_on_scales(start) and are_on_scales(limits)
  claim result.start == start and result.limits == limits
  claim result.bag.is_empty() and result.filter == 0 and result.light == 0
  claim every setting: Setting { result.is_free(setting) }
  claim if fits(start, limits) { result.settings() == start and result.miss() == 0 }

  Plan { start, limits, chosen: start }
}

pub fn Plan.is_free(self, setting: Setting) -> Bool {
  claim result != (@locks.at(setting) or @held == setting)

  not @locks.at(setting) and @held != setting
}

// Where a setting would stand if it didn't compensate.
spec fn Plan.resting(self, setting: Setting) -> Int {
  @limits.at(setting).nearest(@chosen.at(setting))
}

// How many thirds over the picture would be, if it were taken with these settings.
spec fn Plan.miss_with(self, marks: Exposure) -> Int {
  (marks.shutter - @start.shutter)
    + (marks.aperture - @start.aperture)
    + (marks.iso - @start.iso)
    + @light
    - @filter
}

spec fn gives_way_before(earlier: Setting, later: Setting) -> Bool {
  (earlier, later) is (:shutter, :aperture) | (:shutter, :iso) | (:aperture, :iso)
}

// Whether these settings have grain that compensation is free to do without.
spec fn Plan.could_lower_iso(self, marks: Exposure) -> Bool {
  @is_free(:iso) and marks.iso > @start.iso and marks.iso > @limits.iso.darkest
}

// Where the three settings stand now.
pub fn Plan.settings(self) -> Exposure {
  claim never panics
  claim fits(result, @limits)
  claim every setting: Setting { @is_free(setting) or result.at(setting) == @resting(setting) }

  // No other marks for the free settings would come any closer to a correct exposure.
  claim every other: Exposure {
    if fits(other, @limits) and every setting: Setting {
      @is_free(setting) or other.at(setting) == result.at(setting)
    } {
      @miss_with(result).abs() <= @miss_with(other).abs()
    }
  }

  // Two settings never work against each other.
  claim every setting: Setting { result.at(setting) >= @resting(setting) }
    or every setting: Setting { result.at(setting) <= @resting(setting) }

  // The shutter never quickens, and the aperture never narrows, while the ISO could come down.
  claim if @could_lower_iso(result) {
    result.shutter >= @resting(:shutter) and result.aperture >= @resting(:aperture)
  }

  // A setting moves only once the free ones before it have reached their limits, unless it's
  // the ISO on its way down to the start's.
  claim every earlier: Setting {
    every later: Setting {
      if gives_way_before(earlier, later) and @is_free(earlier) {
        if result.at(later) > @resting(later) {
          result.at(earlier) == @limits.at(earlier).brightest
        } else if result.at(later) < @resting(later)
            and (later != :iso or result.iso < @start.iso) {
          result.at(earlier) == @limits.at(earlier).darkest
        }
      }
    }
  }

  from = scales.per_setting(setting => @limits.at(setting).nearest(@chosen.at(setting)))
  room = scales.per_setting(setting => {
    if @is_free(setting) { @limits.at(setting) } else { Span.only(from.at(setting)) }
  })

  compensate(from, room, i16(brightness(@start) + @filter - @light), @start.iso)
}

// The thirds of light that this setting has added since the start.
pub fn Plan.gain(self, setting: Setting) -> Int { @settings().at(setting) - @start.at(setting) }

// How many thirds over the picture will be. It's negative if the picture will be under.
pub fn Plan.miss(self) -> Int {
  claim result == @gain(:shutter) + @gain(:aperture) + @gain(:iso) + @light - @filter
  claim result == @miss_with(@settings())

  // The picture is only ever off once every free setting has reached its limit.
  claim every setting: Setting {
    if @is_free(setting) and result > 0 { @settings().at(setting) == @limits.at(setting).darkest }
  }

  claim every setting: Setting {
    if @is_free(setting) and result < 0 { @settings().at(setting) == @limits.at(setting).brightest }
  }

  brightness(@settings()) - brightness(@start) + @light - @filter
}

// A setting that's locked at a mark which these limits can't reach.
pub fn Plan.lock_outside(self, limits: Spans) -> Setting? {
  claim match result {
    some(setting) => shuts_out(limits, self, setting)
    none => every setting: Setting { not shuts_out(limits, self, setting) }
  }

  now = @settings()
  Setting.all.first_where(
    setting => @locks.at(setting) and not limits.at(setting).has(now.at(setting))
  )
}

// The only changes to refuse are those that would move a locked setting, leave a scale, or set a
// filter that she doesn't own.
spec fn accepts(plan: Plan, change: Change) -> Bool {
  match change {
    :turn(setting, _) => not plan.locks.at(setting)
    :filter_by_hand(:slider(_)) | :filter_offered(:slider(_)) => plan.bag.is_empty()
    :filter_offered(:stack(stack)) => not plan.bag.is_empty() and plan.bag.has_all(stack)
    :set_start(setting, mark) => mark <= setting.last_mark
    :equip(limits) => every setting: Setting {
      limits.at(setting).brightest <= setting.last_mark and not shuts_out(limits, plan, setting)
    }
    else => true
  }
}

spec fn shuts_out(limits: Spans, plan: Plan, setting: Setting) -> Bool {
  plan.locks.at(setting) and not limits.at(setting).has(plan.settings().at(setting))
}

spec fn nothing_keeps_from_start(plan: Plan) -> Bool {
  plan.filter == plan.light and fits(plan.start, plan.limits) and every setting: Setting {
    if plan.locks.at(setting) { plan.settings().at(setting) == plan.start.at(setting) }
  }
}

// A control inherits the last one's origin, unless that has a raised ISO which is free.
spec fn origin_for(plan: Plan, control: Control?, setting: Setting) -> Int {
  (shown, kept) = (plan.settings().at(setting), plan.chosen.at(setting))
  if control is not none and control == plan.run { return kept }
  if not plan.is_free(:iso) or plan.chosen.iso <= plan.start.iso { return kept }
  if setting == :iso { min(shown, kept) } else { shown }
}

// A change that's refused does nothing.
pub fn Plan.apply(edit self, change: Change) {
  // A locked setting never moves until it's freed, and only `lock` and `free` change a lock.
  claim every setting: Setting {
    if old @locks.at(setting) and change != :free(setting) {
      @settings().at(setting) == old @settings().at(setting)
    }
  }

  claim every setting: Setting {
    @locks.at(setting)
      == (change == :lock(setting) or (old @locks.at(setting) and change != :free(setting)))
  }

  // A setting that isn't locked goes where it's turned, as far as the equipment allows.
  claim if change is :turn(setting, mark) and not @locks.at(setting) {
    @settings().at(setting) == @limits.at(setting).nearest(mark)
  }

  spec is_taken = accepts(old self, change)
  claim if not is_taken or change == :equip(old @limits) { identical(self, old self) }

  // A tick or a press that leaves the total alone leaves the dials and the run alone too.
  spec is_bag_only = is_to_bag(change) and not changes_total(old self, change)
  claim if is_bag_only {
    differ_only_in_bag(self, old self) and @settings() == old @settings()
  }

  claim if is_to_bag(change) { is_bag_only == (@filter == old @filter) }

  // The bag, the filter, the light, the start and the limits each become what's asked for, and
  // otherwise stay as they were. So a miss is never hidden by shifting one of them.
  claim @bag == match change {
    :filter_by_hand(:bag(handling)) => (old @bag).after(handling)
    :filter_copied(stock) => (old @bag).restocked(stock)
    :filter_offered(:stack(stack)) if is_taken => (old @bag).with_fitted(stack)
    :back_to_start => (old @bag).with_fitted([])
    else => old @bag
  }

  claim @filter == match change {
    :filter_by_hand(:slider(thirds)) | :filter_offered(:slider(thirds)) if is_taken => thirds
    :filter_by_hand(:bag(_)) | :filter_copied(_) if not is_bag_only => darkness(@bag.fitted)
    :filter_offered(:stack(stack)) if is_taken => darkness(stack)
    :back_to_start => 0
    else => old @filter
  }

  claim @light == match change {
    :light(thirds) => thirds
    :back_to_start => 0
    else => old @light
  }

  claim every setting: Setting {
    @start.at(setting) == match change {
      :set_start(entered, mark) if is_taken and entered == setting => mark
      else => old @start.at(setting)
    }
  }

  claim @limits == match change {
    :equip(limits) if is_taken => limits
    else => old @limits
  }

  // The setting that she has turned is held until she locks or frees it, or makes another trade.
  claim if is_taken and not is_bag_only {
    match change {
      :turn(setting, _) => @held == setting
      :lock(setting) | :free(setting) if old @held == setting => @held is none
      :lock(_) | :free(_) | :filter_offered(_) | :filter_copied(_) | :equip(_) => @held == old @held
      :filter_by_hand(_) | :light(_) | :set_start(_, _) | :back_to_start => @held is none
    }
  }

  // Compensation sets out from the dials as she last saw them, or from the start if she goes back
  // there. Through a run of one dial, of the filter or of the light, it keeps the same origin.
  spec is_trade = is_taken and not is_bag_only and change != :equip(old @limits)
  claim every setting: Setting {
    shown = old @settings().at(setting)
    kept = origin_for(old self, control_for(old self, change), setting)
    if is_trade {
      @chosen.at(setting) == match change {
        :turn(turned, _) if turned == setting => @settings().at(setting)
        :turn(turned, _) => if old @held == turned { kept } else { shown }
        :filter_by_hand(_) | :filter_offered(_) | :filter_copied(_) | :light(_) => if old @held
            is none {
          kept
        } else {
          shown
        }
        :lock(_) | :free(_) => shown
        :set_start(_, _) | :back_to_start => if @locks.at(setting) {
          shown
        } else {
          @start.at(setting)
        }
        :equip(_) => kept
      }
    }
  }

  // A run lasts until she uses another control, a lock or a remedy, or a new bag meets a held dial.
  claim if is_trade and change is not :set_start(_, _) | :back_to_start {
    @run == control_for(old self, change)
  }

  // Going back to the start, or to a new one, puts the dials there unless something is in the way.
  claim if is_taken
      and change is :back_to_start | :set_start(_, _)
      and nothing_keeps_from_start(self) {
    @settings() == @start and @miss() == 0
  }

  // Closing a lock never disturbs the picture, and opening one never disturbs a correct picture.
  claim if change is :lock(_) { @settings() == old @settings() }
  claim if change is :free(_) and old @miss() == 0 { @settings() == old @settings() }

  match change {
    :turn(setting, mark) => @turn(setting, mark)
    :lock(setting) => @set_lock(setting, true)
    :free(setting) => @set_lock(setting, false)
    :filter_by_hand(move) => @filter_freeing_held(move)
    :filter_offered(offer) => @filter_keeping_held(offer)
    :filter_copied(stock) => @restock_keeping_held(stock)
    :light(thirds) => {
      @set_origin(:light)
      (@light, @held) = (thirds, none)
    }
    :set_start(setting, mark) => if mark <= setting.last_mark {
      @start.at(setting) = mark
      @return_to_start()
    }
    :equip(limits) => @equip(limits)
    :back_to_start => {
      (@bag, @filter, @light) = (@bag.with_fitted([]), 0, 0)
      @return_to_start()
    }
  }
}

// The plan as it would be after a change.
pub fn Plan.after(self, change: Change) -> Plan {
  var changed = self
  changed.apply(change)
  changed
}

spec fn have_same_equipment(a: Plan, b: Plan) -> Bool {
  a.limits == b.limits and every filter: RealFilter { a.bag.has(filter) == b.bag.has(filter) }
}

// The plan as it would be with another's limits, and then its bag. If those limits can't reach a
// lock it takes neither, since half of her equipment would be no equipment that she has.
pub fn Plan.equipped_like(self, source: Plan) -> Plan {
  spec is_refused = any setting: Setting { shuts_out(source.limits, self, setting) }
  claim (result == self) == (is_refused or have_same_equipment(self, source))
  claim is_refused or have_same_equipment(result, source)
  claim is_refused
    or result == @after(:equip(source.limits)).after(:filter_copied(source.bag.owned))

  // She loses no work of her own, and no filter goes on.
  claim result.start == @start and result.light == @light and result.locks == @locks
  claim every setting: Setting {
    if @locks.at(setting) { result.settings().at(setting) == @settings().at(setting) }
  }

  claim every filter: RealFilter {
    result.bag.fitted.has(filter) == (@bag.fitted.has(filter) and result.bag.has(filter))
  }

  // The slider's filter outlasts only an empty bag, and a stack's total never becomes the slider's.
  claim result.filter
    == if @bag.is_empty() and result.bag.is_empty() { @filter } else { darkness(result.bag.fitted) }

  // A held dial stays held, and only the new limits can move it.
  claim result.held == @held
  claim if @held is some(setting) {
    result.settings().at(setting) == @after(:equip(result.limits)).settings().at(setting)
  }

  // If no earlier limit has pushed it, and the new ones reach it, then it doesn't move at all.
  claim if @held is some(setting)
      and @settings().at(setting) == @chosen.at(setting)
      and source.limits.at(setting).has(@chosen.at(setting)) {
    result.settings().at(setting) == @settings().at(setting)
  }

  if @lock_outside(source.limits) is not none { return self }
  @after(:equip(source.limits)).after(:filter_copied(source.bag.owned))
}

fn Plan.turn(edit self, setting: Setting, mark: Mark) {
  if @locks.at(setting) { return }
  @set_origin(:dial(setting))
  @chosen.at(setting) = @limits.at(setting).nearest(mark)
  @held = setting
}

fn Plan.set_lock(edit self, setting: Setting, is_locked: Bool) {
  @chosen = @settings()
  @locks.at(setting) = is_locked
  @run = none
  if @held == setting { @held = none }
}

fn Plan.filter_freeing_held(edit self, move: ByHand) {
  match move {
    :slider(thirds) => if @bag.is_empty() {
      @set_origin(:filter)
      (@filter, @held) = (thirds, none)
    }
    :bag(handling) => {
      bag = @bag.after(handling)
      total = @total_with(bag)
      prove (total != @filter) == changes_total(self, :filter_by_hand(move))
      if total != @filter {
        @set_origin(:filter)
        @held = none
      }

      (@bag, @filter) = (bag, total)
    }
  }
}

fn Plan.filter_keeping_held(edit self, offer: Offer) {
  match offer {
    :slider(thirds) => if @bag.is_empty() {
      @set_origin(none)
      @filter = thirds
    }
    :stack(stack) => if not @bag.is_empty() and @bag.has_all(stack) {
      @set_origin(none)
      (@bag, @filter) = (@bag.with_fitted(stack), darkness(stack))
    }
  }
}

// She's in another scene, where she couldn't see a held dial spring back. So the free dials
// compensate as they do for an offer if one is held, and otherwise as if she'd ticked the boxes.
fn Plan.restock_keeping_held(edit self, stock: List<RealFilter>) {
  bag = @bag.restocked(stock)
  total = @total_with(bag)
  prove (total != @filter) == changes_total(self, :filter_copied(stock))
  if total != @filter {
    @set_origin(if @held is none { :filter } else { none })
  }

  (@bag, @filter) = (bag, total)
}

// What the slider had set lasts only while the bag stays empty.
fn Plan.total_with(self, bag: Bag) -> Darkness {
  if @bag.is_empty() and bag.is_empty() { @filter } else { darkness(bag.fitted) }
}

fn Plan.equip(edit self, limits: Spans) {
  if limits == @limits or not are_on_scales(limits) or @lock_outside(limits) is not none { return }
  @set_origin(:equipment)
  @limits = limits
}

// Decides where compensation will set out from, before a control is moved. That begins the
// control's run or carries it on, and a change that comes from no control ends the run. It moves no
// dial and frees none.
fn Plan.set_origin(edit self, control: Control?) {
  claim @settings() == old @settings()

  starts_from_shown = match control {
    some(:dial(setting)) => @held != setting
    some(:filter | :light) | none => @held is not none
    some(:equipment) => false  // Wider limits can then send a held dial back.
  }

  is_same_run = control is not none and control == @run
  if starts_from_shown {
    @chosen = @settings()
  } else if not is_same_run and @is_free(:iso) and @chosen.iso > @start.iso {
    // The last run set out with a raised ISO, so retracing it could quicken the shutter and leave
    // that ISO up. What compensation has added to the ISO is still the first to go.
    shown = @settings()
    @chosen = Exposure { ..shown, iso: min(shown.iso, @chosen.iso) }
  }

  @run = control
}

fn Plan.return_to_start(edit self) {
  @chosen = scales.per_setting(setting => {
    if @locks.at(setting) { @chosen.at(setting) } else { @start.at(setting) }
  })

  @held = none
}

// The page changes a plan by `after`, so this carries the claims on `apply` over to it.
pub fn after_agrees_with_apply(plan: Plan, change: Change) -> Bool {
  claim result

  var applied = copy plan
  applied.apply(change)
  plan.after(change) == applied
}

spec fn are_one_run(plan: Plan, earlier: Change, midway: Plan, later: Change) -> Bool {
  control = control_for(midway, later)
  control is not none and control == control_for(plan, earlier)
}

// Measured from the dials that she saw, compensation never quickens the shutter or narrows the
// aperture while the ISO could come down. Only new limits can force that. Any number of ticks that
// leave the total alone may come between the two changes.
pub proof fn the_iso_is_seen_to_fall_first(
  plan: Plan,
  earlier: Change,
  before: Plan,
  change: Change,
) {
  require differ_only_in_bag(before, plan.after(earlier)) and not differ_only_in_bag(before, plan)
  require not are_one_run(plan, earlier, before, change)

  spec seen = before.settings()
  spec next = before.after(change)
  claim every setting: Setting {
    if setting != :iso and next.is_free(setting) and next.could_lower_iso(next.settings()) {
      next.settings().at(setting) >= next.limits.at(setting).nearest(seen.at(setting))
    }
  }

  prove before.run == control_for(plan, earlier)
    or before.locks.iso
    or before.chosen.iso == before.start.iso
}

// A run ends where its last move alone would, so the rule above holds for a whole run too. A
// press depends on those before it, so `a_run_of_filters_retraces` says this of presses.
pub proof fn a_run_is_one_move(plan: Plan, earlier: Change, change: Change) {
  require are_one_run(plan, earlier, plan.after(earlier), change) and accepts(plan, change)
  require not is_to_bag(earlier) and not is_to_bag(change)

  claim plan.after(earlier).after(change).settings() == plan.after(change).settings()

  spec midway = plan.after(earlier)
  spec by_run = midway.after(change)
  spec at_once = plan.after(change)
  prove accepts(midway, change)
  prove by_run.start == at_once.start
  prove by_run.limits == at_once.limits
  prove by_run.locks == at_once.locks
  prove by_run.filter == at_once.filter and by_run.light == at_once.light
  prove by_run.held == at_once.held

  if change == :equip(plan.limits) {
    // The run may have moved the origin, but only to one that gives the same settings.
    prove by_run.chosen == midway.chosen
    prove by_run.settings().shutter == plan.settings().shutter
    prove by_run.settings().aperture == plan.settings().aperture
  }
}

proof fn moves_as_the_slider(plan: Plan, change: Change) {
  require control_for(plan, change) == :filter

  spec next = plan.after(change)
  claim next.start == plan.start and next.limits == plan.limits and next.locks == plan.locks
  claim next.light == plan.light and next.held is none and next.run == :filter
  claim every setting: Setting {
    next.chosen.at(setting)
      == if plan.held is none {
        origin_for(plan, :filter, setting)
      } else {
        plan.settings().at(setting)
      }
  }
}

// Filters that go on and off by hand keep their run's origin, so the dials depend only on the total
// that it ends at, however it got there.
pub proof fn a_run_of_filters_retraces(plan: Plan, earlier: Change, later: Change, direct: Change) {
  require are_one_run(plan, earlier, plan.after(earlier), later)
  require control_for(plan, earlier) == :filter and control_for(plan, direct) == :filter

  spec by_run = plan.after(earlier).after(later)
  spec at_once = plan.after(direct)
  claim if by_run.filter == at_once.filter { differ_only_in_bag(by_run, at_once) }
  claim if by_run.filter == plan.filter and plan.miss() == 0 {
    by_run.settings() == plan.settings()
  }

  spec midway = plan.after(earlier)
  moves_as_the_slider(plan, earlier)
  moves_as_the_slider(midway, later)
  moves_as_the_slider(plan, direct)
  prove by_run.chosen == midway.chosen and midway.chosen == at_once.chosen
}
