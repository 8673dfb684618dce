// The words for a miss, for its reasons and for each remedy's button.
part of advice

pub fn verdict(miss: Int) -> Text {
  if miss == 0 { return "Correct exposure" }
  "{stops.amount(miss)} {if miss > 0 { "over" } else { "under" }}"
}

// Says why this setting can't make up for the plan's miss.
pub fn obstacle(plan: Plan, setting: Setting) -> Text {
  require plan.miss() != 0
  claim never panics

  // If it isn't locked, and freeing it wouldn't help, then the equipment is blamed and she isn't.
  claim if not plan.locks.at(setting) and off_after(plan, :free(setting)) == plan.miss().abs() {
    mark = setting.label(plan.settings().at(setting))
    end = if plan.miss() > 0 { setting.darkest } else { setting.brightest }
    result == "The {setting.noun} is at its {end}, {mark}."
  }

  (now, span) = (plan.settings().at(setting), plan.limits.at(setting))
  label = setting.label(now)
  if plan.locks.at(setting) { return "The {setting.noun} is locked at {label}." }
  (limit, limit_name) = if plan.miss() > 0 {
    (span.darkest, setting.darkest)
  } else {
    (span.brightest, setting.brightest)
  }

  if now == limit { return "The {setting.noun} is at its {limit_name}, {label}." }
  "The {setting.noun} is held at {label}, since you turned it last."
}

fn filtering(thirds: Filter) -> Remedy {
  label = if thirds == 0 { "Take the filter off" } else { "Use {stops.amount(thirds)} of filter" }
  Remedy { label, change: :filter_offered(:slider(thirds)) }
}

fn stacking(plan: Plan, stack: Stack) -> Remedy {
  claim result.change == :filter_offered(:stack(stack))
    and moves_only_free_dials(plan, :filter_offered(:stack(stack)))
  claim says_what_it_does(plan, result)

  moves = name_moves(plan.settings(), plan.after(:filter_offered(:stack(stack))).settings())
  Remedy {
    label: name_stack(stack, plan.bag.fitted) + moves,
    change: :filter_offered(:stack(stack)),
  }
}

fn name_stack(stack: Stack, fitted: Stack) -> Text {
  claim result == words_for_stack(stack, fitted)

  if not stack.is_empty() { return "Use {stack.map(filter => filter.title).join(" + ")}" }
  if fitted.size > 1 { "Take the filters off" } else { "Take the filter off" }
}

fn name_moves(from: Exposure, to: Exposure) -> Text {
  claim result == words_for_moves(from, to)

  var words = ""
  for setting in Setting.all {
    if to.at(setting) == from.at(setting) { continue }
    words.add(if words.is_empty() { ", at " } else { " · " })
    words.add(setting.full_label(to.at(setting)))
  }

  words
}

fn freeing(plan: Plan, setting: Setting) -> Remedy {
  label = if plan.locks.at(setting) {
    "Unlock the {setting.noun}"
  } else {
    "Let the {setting.noun} compensate"
  }

  Remedy { label, change: :free(setting) }
}
