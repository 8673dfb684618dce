test "every mark has a label of its own" {
  expect [shutter_labels.size, aperture_labels.size, iso_labels.size] == [85, 31, 34]
  for setting in Setting.all {
    for mark in 0..=setting.last_mark { expect setting.mark(setting.label(mark)) == mark }
  }
}

test "a mark's true value is a power of two, whatever is printed" {
  expect seconds(Setting.shutter.mark("1/60")) == 1.0 / 64.0
  expect seconds(Setting.shutter.mark("1/125")) == 1.0 / 128.0
  expect seconds(Setting.shutter.mark("30 s")) == 32.0
  expect f_number(Setting.aperture.mark("f/8")) == 8.0
  expect f_number(Setting.aperture.mark("f/11")).is_near(11.3137, 0.0001)
  expect sensitivity(Setting.iso.mark("125")).is_near(125.992, 0.001)
}

fn printed_value(label: Str) -> F64? {
  if label.strip_prefix("1/") is some(divisor) { return 1.0 / (try divisor.to_float()) }
  if label.strip_suffix(" min") is some(minutes) { return 60.0 * (try minutes.to_float()) }
  if label.strip_suffix(" h") is some(hours) { return 3600.0 * (try hours.to_float()) }
  label.replace("f/", "").replace(" s", "").to_float()
}

// The roughest label is "6 min", for 406 seconds. One that's out of place is a third of a stop off.
test "every label is within a fifth of a stop of its true value" {
  for setting in Setting.all {
    for mark in 0..=setting.last_mark {
      printed = printed_value(setting.label(mark)) else panic("a label isn't a number")
      ratio = match setting {
        :shutter => printed / seconds(mark)
        :aperture => (printed / f_number(mark)).powi(2)
        :iso => printed / sensitivity(mark)
      }

      expect ratio.log2().abs() < 0.2
    }
  }
}
