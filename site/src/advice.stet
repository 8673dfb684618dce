// What to tell a photographer whose picture will be over or under.
import ./plan { Change, Plan, max_filter }
import ./scales { Setting }
import ./stops

pub fn verdict(miss: Int) -> Text {
  if miss == 0 { return "Correct exposure" }
  "{stops.amount(miss)} {if miss > 0 { "over" } else { "under" }}"
}

// Says why this setting can't make up for the plan's miss.
pub fn obstacle(plan: Plan, setting: Setting) -> Text {
  require plan.miss() != 0

  label = setting.label(plan.settings().at(setting))
  if plan.locks.at(setting) { return "The {setting.noun} is locked at {label}." }
  if plan.held == setting { return "You set the {setting.noun} to {label}." }
  limit = if plan.miss() > 0 { setting.darkest } else { setting.brightest }
  "The {setting.noun} is at its {limit}, {label}."
}

pub data Remedy { key label: Text, change: Change }

pub fn remedies(plan: Plan) -> List<Remedy> {
  // Advice never leaves the picture as far off as it was.
  claim every remedy in result { plan.after(remedy.change).miss().abs() < plan.miss().abs() }

  candidates(plan).filter(remedy => plan.after(remedy.change).miss().abs() < plan.miss().abs())
}

fn candidates(plan: Plan) -> List<Remedy> {
  var found = List<Remedy>()
  filter = (plan.filter + plan.miss()).clamp(0, max_filter)
  if filter != plan.filter {
    label = if filter == 0 { "Take the filter off" } else { "Use {stops.amount(filter)} of filter" }
    found.push(Remedy { label, change: :filter(filter) })
  }

  for setting in Setting.all {
    if plan.is_free(setting) { continue }
    label = if plan.held == setting {
      "Let the {setting.noun} compensate"
    } else {
      "Unlock the {setting.noun}"
    }

    found.push(Remedy { label, change: :free(setting) })
  }

  found
}
