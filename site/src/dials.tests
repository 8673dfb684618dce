import test_tabs { BrowserTab, css, open_tab }
import ./helpers {
  exposure, open_phone, readings, roles, set_filter, set_light, show, style_of, text_of, turn,
}

with test_tabs

test "turning one setting moves the free ones" {
  tab = open_tab("/")
  expect readings(tab) == ["1/60", "f/8", "100"]
  turn(tab, :shutter, "1/1600")
  expect readings(tab) == ["1/1600", "f/2.8", "320"]
  expect text_of(tab, ".gain") == "−4⅔ | +3 | +1⅔"
  expect roles(tab) == "Held | Free | Free"
  expect tab.attribute("Aperture", "aria-valuetext") == "f/2.8"
}

test "a locked setting can't be turned, and is passed over until it's freed" {
  tab = open_tab("/")
  tab.click("Lock shutter")
  expect ["Shutter", "Faster shutter", "Slower shutter"].all(name => tab.is_disabled(name))
  expect roles(tab) == "Locked | Free | Free"
  set_filter(tab, 6)
  expect readings(tab) == ["1/60", "f/4", "100"]
  tab.click("Lock shutter")
  set_filter(tab, 9)
  expect readings(tab) == ["1/30", "f/4", "100"]
}

test "the arrows move by a third, and stop at the limits" {
  tab = open_tab("/")
  expect tab.is_disabled("Lower ISO") and tab.is_disabled("Lighter filter")
  tab.click("Higher ISO")
  expect readings(tab) == ["1/80", "f/8", "125"]
  tab.click("Darker filter")
  tab.click("Dimmer light")
  tab.click("Dimmer light")
  expect text_of(tab, ".reading") == "1/40 | f/8 | 125 | ⅓ stop | ⅔ stop dimmer"
}

// 1/250 and 0.5 s are 21 and 42 marks along a scale of 84.
test "a ruler's bar runs from the start to the needle" {
  tab = open_tab("/")
  tab.type("Starting shutter", "0.5 s")
  turn(tab, :shutter, "1/250")
  expect style_of(tab, "#shutter .needle") == "left: 25%;"
  expect style_of(tab, "#shutter .moved") == "left: 25%; width: 25%;"
}

// 1/60 and 1/500 are 27 and 18 marks along.
test "a drag lands on the mark under the pointer, and stops at the equipment's limit" {
  tab = open_tab("/")
  track = css("#shutter .track")
  width = tab.bounding_box(track).width
  tab.point_at(track, width * 27.0 / 84.0, 15.0)
  tab.pointer_down()
  tab.point_at(track, 0.0, 15.0)
  expect readings(tab) == ["1/8000", "f/2.8", "1600"]
  tab.point_at(track, width * 18.0 / 84.0, 15.0)
  tab.pointer_up()
  expect readings(tab) == ["1/500", "f/2.8", "100"]
}

test "each dial gives the true value behind its label" {
  tab = open_tab("/")
  turn(tab, :shutter, "1/1600")
  expect text_of(tab, ".unrounded") == "counts as 1/1625 s | counts as f/2.83 | counts as 317"
  for (label, value) in [
    ("1/15", "1/16 s"), ("0.6 s", "0.63 s"), ("25 s", "25.4 s"), ("30 s", "32 s"),
  ] {
    turn(tab, :shutter, label)
    expect text_of(tab, "#shutter .unrounded") == "counts as {value}"
  }
}

// The zoom's f/22 and f/2.8 are 3 and 21 marks along a scale of 30.
test "what the equipment can't reach is hatched" {
  tab = open_tab("/")
  expect style_of(tab, "#aperture .tick + .beyond").ends_with(" width: 10%;")
  expect style_of(tab, "#aperture .beyond + .beyond").ends_with(" width: 30%;")
}

test "brighter light speeds the shutter up" {
  tab = open_tab("/")
  tab.type("Change of light, in stops", "30")
  expect text_of(tab, ".reading") == "1/250 | f/8 | 100 | None | 2 stops brighter"
}

test "an ISO that a fast shutter raised comes back down with a slow one" {
  tab = open_tab("/")
  turn(tab, :shutter, "1/8000")
  expect readings(tab) == ["1/8000", "f/2.8", "1600"]
  for _ in 0..2 { tab.click("Lock shutter") }
  turn(tab, :shutter, "1/60")
  expect exposure(tab) == "1/60 · f/8 · ISO 100 | Correct exposure"
}

test "brighter light brings a raised ISO down first, and dimming it again retraces that" {
  tab = open_tab("/")
  turn(tab, :shutter, "1/1600")
  tab.click("Lock shutter")
  expect readings(tab) == ["1/1600", "f/2.8", "320"]
  for (thirds, shown) in [(3, "f/2.8 · ISO 160"), (9, "f/4.5 · ISO 100"), (0, "f/2.8 · ISO 320")] {
    set_light(tab, thirds)
    expect exposure(tab) == "1/1600 · {shown} | Correct exposure"
  }
}

test "the start's own ISO isn't a raised one" {
  tab = open_tab("/")
  show(tab, :cyclist)
  set_light(tab, 6)
  expect readings(tab) == ["1/125", "f/2.8", "800"]
}

test "an ISO that she raised herself comes down too, unless she locks it" {
  tab = open_tab("/")
  is_locked = each(false, true)
  turn(tab, :iso, "1600")
  expect readings(tab) == ["1/1000", "f/8", "1600"]
  if is_locked { tab.click("Lock ISO") }
  turn(tab, :aperture, "f/4")
  expect readings(tab).join(" ") == if is_locked { "1/4000 f/4 1600" } else { "1/1000 f/4 400" }
}

test "a small phone shows the timer past 30 s, and no control shifts as it comes and goes" {
  set_time_limit(120s)
  tab = open_phone(width: 320)
  tab.click("Bulb timer")
  turn(tab, :shutter, "30 s")
  at_first = tops_of_controls(tab)
  for (label, timer) in [
    ("50 s", "Set the timer to 51 s."),
    ("6 min", "Set the timer to 6 min 46 s."),
    ("40 min", "Set the timer to 43 min."),
    ("1.6 h", "Set the timer to 1 h 48 min 22 s."),
    ("30 s", ""),
  ] {
    turn(tab, :shutter, label)
    expect text_of(tab, "#shutter .timer") == timer
    expect tops_of_controls(tab) == at_first
    expect not tab.overflows_horizontally(css("html, .timer, .heading"))
  }
}

// These are measured from the top of the page, so scrolling doesn't change them.
fn tops_of_controls(tab: BrowserTab) -> List<F64> {
  top = tab.bounding_box(css(".page")).y
  tab.bounding_boxes(css(".dial button, .dial input")).map(box => (box.y - top).round())
}
