import test_tabs { open_tab }
import ./helpers { readings, style_of, text_of, turn }

with test_tabs

// 0.03 mm on the sensor is 3.08 mm at the runner, or 1/1623 s of her run. 1/1600 is truly 1/1625.
test "the shutter that's said to freeze the runner is the slowest that does" {
  tab = open_tab("/")
  expect text_of(tab, ".motion")
    == "Blurred. The subject moves 7.8 cm during the exposure, and freezes at 1/1600."
  turn(tab, :shutter, "1/1600")
  expect text_of(tab, ".motion strong") == "Frozen."
  tab.click("Slower shutter")
  expect text_of(tab, ".motion strong") == "Slightly soft."
}

test "a freezing shutter that film hasn't got is given with the film's limit" {
  tab = open_tab("/")
  tab.click("ISO 400 film")
  turn(tab, :shutter, "1/1000")
  needed = "Slightly soft. The subject moves 4.9 mm during the exposure, and freezes at 1/1600"
  expect text_of(tab, ".motion") == "{needed}, but this equipment stops at 1/1000."
  tab.type("Shutter, fastest", "1/1600")
  expect text_of(tab, ".motion") == "{needed}."
}

test "the equipment's limit is named just when the freezing shutter is beyond it" {
  set_time_limit(120s)
  tab = open_tab("/")
  (speed, freezing) = each(("1", "1/100"), ("18", "1/1600"), ("100", "1/10000"))
  tab.type("Speed", speed)
  for fastest in 0..=Setting.shutter.mark("1/60") {
    limit = Setting.shutter.label(fastest)
    tab.type("Shutter, fastest", limit)
    is_reached = scales.seconds(fastest) <= scales.seconds(Setting.shutter.mark(freezing))
    ending = if is_reached { "." } else { ", but this equipment stops at {limit}." }
    expect text_of(tab, ".motion").ends_with(", and freezes at {freezing}{ending}")
  }
}

test "a still subject needs no shutter, and a near, fast one is beyond any" {
  tab = open_tab("/")
  tab.type("Speed", "0")
  expect text_of(tab, ".motion") == "Frozen. The subject is still, so any shutter will do."
  tab.type("Speed", "100")
  tab.type("Distance", "15")
  expect text_of(tab, ".motion")
    == "Streaked. The subject moves 43 cm during the exposure, and no shutter can freeze it."
}

// At 24 mm and f/8, H is 2,424 mm on full frame, and 4,824 mm on Micro Four Thirds.
test "the lens, the distance and the sensor change the zone, and leave the exposure alone" {
  tab = open_tab("/")
  tab.type("Focal length", "24")
  tab.type("Distance", "30")
  expect text_of(tab, ".slider b") == "3.00 m | 18 km/h | 24 mm"
  expect text_of(tab, ".depth") == "Sharp from 1.34 m to infinity"
  expect style_of(tab, ".now") == "left: 16.6%; right: 0%;"
  tab.type("Sensor", "Micro Four Thirds sensor")
  expect text_of(tab, ".depth") == "Sharp from 1.85 m to 7.89 m, a depth of 6.04 m"
  expect readings(tab) == ["1/60", "f/8", "100"]
}

test "Home and End take the three sliders to the ends of their ranges" {
  set_time_limit(120s)
  tab = open_tab("/")
  for slider in ["Distance", "Speed", "Focal length"] { tab.press_in(slider, "home") }
  expect text_of(tab, ".slider b") == "1.50 m | 0 km/h | 12 mm"
  expect text_of(tab, ".depth") == "Sharp from 43 cm to infinity"
  for slider in ["Distance", "Speed", "Focal length"] { tab.press_in(slider, "end") }
  expect text_of(tab, ".slider b") == "30.0 m | 100 km/h | 200 mm"
  expect text_of(tab, ".depth") == "Sharp from 25.4 m to 36.5 m, a depth of 11.1 m"
  expect text_of(tab, ".motion").ends_with(", and freezes at 1/6400.")
  expect readings(tab) == ["1/60", "f/8", "100"]
}
