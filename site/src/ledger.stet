// The account of every third of a stop that's been gained or lost since the start.
import fields
import ./plan { Plan }
import ./scales { Setting }
import ./stops

pub data Entry { source: Text, detail: Text, thirds: Int }
pub Entry is fields.Fields

pub fn entries(plan: Plan) -> List<Entry> {
  claim never panics
  claim result.sum(entry => entry.thirds) == plan.miss()

  // Each entry is right by itself, so two mistakes can't cancel in the sum.
  spec now = plan.settings()
  spec fitted = plan.bag.fitted
  claim result.size == 4 + max(fitted.size, 1)
  claim counts(result[0], "Shutter", now.shutter - plan.start.shutter)
  claim counts(result[1], "Aperture", now.aperture - plan.start.aperture)
  claim counts(result[2], "ISO", now.iso - plan.start.iso)
  claim if fitted.is_empty() { counts(result[3], "Dark filter", -plan.filter) }
  claim every at in 0..fitted.size { counts(result[3 + at], fitted[at].title, -fitted[at].thirds) }
  claim counts(result[result.size - 1], "Scene light", plan.light)

  Setting.all.map(setting => setting_entry(plan, setting))
    + filter_entries(plan)
    + [Entry { source: "Scene light", detail: light_name(plan.light), thirds: plan.light }]
}

spec fn counts(entry: Entry, source: Str, thirds: Int) -> Bool {
  entry.source == source and entry.thirds == thirds
}

fn setting_entry(plan: Plan, setting: Setting) -> Entry {
  from = setting.label(plan.start.at(setting))
  to = setting.label(plan.settings().at(setting))
  detail = if from == to { to } else { "{from} → {to}" }
  Entry { source: setting.title, detail, thirds: plan.gain(setting) }
}

fn filter_entries(plan: Plan) -> List<Entry> {
  if plan.bag.fitted.is_empty() {
    return [Entry { source: "Dark filter", detail: filter_name(plan.filter), thirds: -plan.filter }]
  }

  plan.bag.fitted.map(filter => Entry {
    source: filter.title,
    detail: "fitted",
    thirds: -filter.thirds,
  })
}

// Filters are sold by optical density, and each tenth of that is a third of a stop.
fn filter_name(thirds: Int) -> Text {
  if thirds == 0 { "none" } else { "ND {thirds / 10}.{thirds % 10}" }
}

fn light_name(thirds: Int) -> Str {
  if thirds > 0 { "brighter" } else if thirds < 0 { "dimmer" } else { "as metered" }
}

// What a count does to the light, as in "× 8" or "÷ 1.6".
pub fn effect(thirds: Int) -> Text {
  if thirds == 0 { return "" }
  factor = stops.factor(thirds.abs())
  has_decimal = factor < 10.0 and thirds % stops.thirds_per_stop != 0
  number = if has_decimal {
    factor.to_fixed(1)
  } else if factor.round().to_int() is some(whole) and whole < 1_000_000 {
    whole.with_commas()
  } else {
    with_power_of_ten(factor)
  }

  "{if thirds > 0 { "×" } else { "÷" }} {number}"
}

fn with_power_of_ten(number: F64) -> Text {
  power = number.log10().floor()
  var text = "{(number / 10.0.pow(power)).to_fixed(1)}×10"
  for digit in power.to_fixed(0).bytes {
    text.add(["⁰", "¹", "²", "³", "⁴", "⁵", "⁶", "⁷", "⁸", "⁹"][digit - '0'])
  }

  text
}

expect [0, 1, -3, 14, -30].map(effect) == ["", "× 1.3", "÷ 2", "× 25", "÷ 1,024"]
