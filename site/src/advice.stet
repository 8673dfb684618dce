// What to tell a photographer whose picture will be over or under.
import ./plan { Change, Filter, Plan, max_filter }
import ./scales { Setting }
import ./stops

pub fn verdict(miss: Int) -> Text {
  if miss == 0 { return "Correct exposure" }
  "{stops.amount(miss)} {if miss > 0 { "over" } else { "under" }}"
}

// Says why this setting can't make up for the plan's miss.
pub fn obstacle(plan: Plan, setting: Setting) -> Text {
  require plan.miss() != 0
  claim never panics

  // If it isn't locked, and freeing it wouldn't help, then the equipment is blamed and she isn't.
  claim if not plan.locks.at(setting) and off_after(plan, :free(setting)) == plan.miss().abs() {
    mark = setting.label(plan.settings().at(setting))
    end = if plan.miss() > 0 { setting.darkest } else { setting.brightest }
    result == "The {setting.noun} is at its {end}, {mark}."
  }

  (now, span) = (plan.settings().at(setting), plan.limits.at(setting))
  label = setting.label(now)
  if plan.locks.at(setting) { return "The {setting.noun} is locked at {label}." }
  (limit, limit_name) = if plan.miss() > 0 {
    (span.darkest, setting.darkest)
  } else {
    (span.brightest, setting.brightest)
  }

  if now == limit { return "The {setting.noun} is at its {limit_name}, {label}." }
  "The {setting.noun} is held at {label}, since you turned it last."
}

pub data Remedy { key label: Text, change: Change }

// How many thirds over or under the picture would be after a change.
spec fn off_after(plan: Plan, change: Change) -> Int { plan.after(change).miss().abs() }

spec fn offers_if_helpful(offered: [Remedy], plan: Plan, setting: Setting) -> Bool {
  if off_after(plan, :free(setting)) < plan.miss().abs() {
    any remedy in offered { remedy.change == :free(setting) }
  }
}

spec fn can_filter_help(plan: Plan) -> Bool {
  (plan.miss() > 0 and plan.filter < max_filter) or (plan.miss() < 0 and plan.filter > 0)
}

spec fn is_best_filter(plan: Plan, thirds: Filter) -> Bool {
  every other: Filter {
    off_after(plan, :filter_only(thirds)) <= off_after(plan, :filter_only(other))
  }
}

spec fn leaves_dials_alone(plan: Plan, change: Change) -> Bool {
  after = plan.after(change)
  after.settings() == plan.settings() and after.held == plan.held and after.locks == plan.locks
}

spec fn says_what_it_does(plan: Plan, remedy: Remedy) -> Bool {
  match remedy.change {
    :filter_only(0) => remedy.label == "Take the filter off"
    :filter_only(thirds) => remedy.label == "Use {stops.amount(thirds)} of filter"
    :free(setting) if plan.locks.at(setting) => remedy.label == "Unlock the {setting.noun}"
    :free(setting) => remedy.label == "Let the {setting.noun} compensate"
    else => false
  }
}

pub fn remedies(plan: Plan) -> List<Remedy> {
  claim never panics

  // Advice never leaves the picture as far off as it was.
  claim every remedy in result { plan.after(remedy.change).miss().abs() < plan.miss().abs() }

  // A remedy that doesn't say that it frees a setting moves no dial, and frees none.
  claim every remedy in result {
    remedy.change is :free(_) or leaves_dials_alone(plan, remedy.change)
  }

  // Every setting that it would help to free is offered.
  claim every setting: Setting { offers_if_helpful(result, plan, setting) }

  // A filter is offered whenever there's a darker one for a picture that's over, or a lighter one
  // for a picture that's under, and no other filter would do better.
  claim can_filter_help(plan) == any remedy in result { remedy.change is :filter_only(_) }
  claim every remedy in result {
    if remedy.change is :filter_only(thirds) { is_best_filter(plan, thirds) }
  }

  claim every remedy in result { says_what_it_does(plan, remedy) }

  var found = List<Remedy>()
  filter = nearest_filter(plan)
  if filter != plan.filter { found.push(filtering(filter)) }
  for at, setting in Setting.all {
    invariant every seen in Setting.all[..at] { offers_if_helpful(found, plan, seen) }

    if not plan.is_free(setting) and plan.after(:free(setting)).miss().abs() < plan.miss().abs() {
      found.push(freeing(plan, setting))
    }
  }

  found
}

// The filter that would cancel the miss, or the nearest that there is.
fn nearest_filter(plan: Plan) -> Filter {
  // It never overshoots, so the free settings stay at their limits.
  claim leaves_dials_alone(plan, :filter_only(result))

  (plan.filter + plan.miss()).clamp(0, max_filter)
}

fn filtering(thirds: Filter) -> Remedy {
  label = if thirds == 0 { "Take the filter off" } else { "Use {stops.amount(thirds)} of filter" }
  Remedy { label, change: :filter_only(thirds) }
}

fn freeing(plan: Plan, setting: Setting) -> Remedy {
  label = if plan.locks.at(setting) {
    "Unlock the {setting.noun}"
  } else {
    "Let the {setting.noun} compensate"
  }

  Remedy { label, change: :free(setting) }
}

// Any other filter can help only because its slider frees the setting that she has just turned, and
// then freeing that setting does as well.
pub proof fn no_helpful_filter_is_missed(plan: Plan, thirds: Filter) {
  require not can_filter_help(plan) and off_after(plan, :filter(thirds)) < plan.miss().abs()

  claim plan.held is some(setting)
    and off_after(plan, :free(setting)) <= off_after(plan, :filter(thirds))
}
