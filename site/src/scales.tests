test "every mark has a label of its own" {
  expect [shutter_labels.size, aperture_labels.size, iso_labels.size] == [85, 31, 34]
  for setting in Setting.all {
    for mark in 0..=setting.last_mark { expect setting.mark(setting.label(mark)) == mark }
  }
}

test "a mark's true value is a power of two, whatever is printed" {
  expect seconds(Setting.shutter.mark("1/60")) == 1.0 / 64.0
  expect seconds(Setting.shutter.mark("1/125")) == 1.0 / 128.0
  expect seconds(Setting.shutter.mark("30 s")) == 32.0
  expect f_number(Setting.aperture.mark("f/8")) == 8.0
  expect f_number(Setting.aperture.mark("f/11")).is_near(11.3137, 0.0001)
  expect sensitivity(Setting.iso.mark("125")).is_near(125.992, 0.001)
}

fn printed_value(label: Str) -> F64? {
  if label.strip_prefix("1/") is some(divisor) { return 1.0 / (try divisor.to_float()) }
  if label.strip_suffix(" min") is some(minutes) { return 60.0 * (try minutes.to_float()) }
  if label.strip_suffix(" h") is some(hours) { return 3600.0 * (try hours.to_float()) }
  label.replace("f/", "").replace(" s", "").to_float()
}

// The roughest label is "6 min", for 406 seconds. One that's out of place is a third of a stop off.
test "every label is within a fifth of a stop of its true value" {
  for setting in Setting.all {
    for mark in 0..=setting.last_mark {
      printed = printed_value(setting.label(mark)) else panic("a label isn't a number")
      ratio = match setting {
        :shutter => printed / seconds(mark)
        :aperture => (printed / f_number(mark)).powi(2)
        :iso => printed / sensitivity(mark)
      }

      expect ratio.log2().abs() < 0.2
    }
  }
}

test "just the shutters that are slower than 30 s have a timer, which gives the nearest second" {
  for mark in 0..=Setting.shutter.last_mark {
    expect (timer(mark) is none) == (mark <= Setting.shutter.mark("30 s"))
  }

  expect List.filled_by(85, mark => mark).filter_map(mark => timer(mark)) == [
    "40 s", "51 s", "1 min 4 s", "1 min 21 s", "1 min 42 s", "2 min 8 s", "2 min 41 s",
    "3 min 23 s", "4 min 16 s", "5 min 23 s", "6 min 46 s", "8 min 32 s", "10 min 45 s",
    "13 min 33 s", "17 min 4 s", "21 min 30 s", "27 min 5 s", "34 min 8 s", "43 min",
    "54 min 11 s", "1 h 8 min 16 s", "1 h 26 min 1 s", "1 h 48 min 22 s", "2 h 16 min 32 s",
  ]
}
