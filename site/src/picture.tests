import test_tabs { BrowserTab, css, open_tab, wait }
import ./helpers { attribute_of, number_of, set_filter, show, turn }
import ./scenes { Scene }

with test_tabs

// The sixteen copies span fifteen sixteenths of the streak, from the first's middle to the last's.
fn drawn_streak(tab: BrowserTab) -> F64 {
  shifts = List.filled_by(8, i => number_of(tab, "#streak feOffset:nth-of-type({i + 1})", "dx"))
  shifts.sum(shift => shift.abs()) * 16.0 / 15.0
}

// At 5 m/s, she runs 78.1 mm in 1/64 s. A 135 mm lens at 14 m magnifies that by 135 / 13865, and a
// millimeter of the sensor is 25 pixels.
test "the runner streaks by her calculated blur" {
  tab = open_tab("/")
  expect drawn_streak(tab).is_near(19.02, 0.01)
  turn(tab, :shutter, "1/1000")
  expect drawn_streak(tab).is_near(1.19, 0.01)
  expect number_of(tab, ".streaked", "opacity") == 1.0
}

// Her streak is 0.7607 mm on any sensor, whose width is the picture's 900 pixels. H is 135² / 8c +
// 135 mm, for a circle of confusion c of 0.037, 0.030, 0.020 or 0.015 mm.
test "each sensor gives its own streak and its own hyperfocal distance" {
  tab = open_tab("/")
  for (sensor, pixels, hyperfocal) in [
    ("Medium format", 15.56, "61.7 m"),
    ("Full frame", 19.02, "76.1 m"),
    ("APS-C", 29.01, "114 m"),
    ("Micro Four Thirds", 39.57, "152 m"),
  ] {
    tab.type("Sensor", "{sensor} sensor")
    expect drawn_streak(tab).is_near(pixels, 0.01)
    expect tab.is_visible("Focus beyond {hyperfocal} to keep infinity sharp.")
  }
}

// In 4 s the streak would be 4,868 pixels long.
test "a streak that's far longer than the frame fades" {
  tab = open_tab("/")
  set_filter(tab, 24)
  expect drawn_streak(tab) == 1350.0
  expect number_of(tab, ".streaked", "opacity").is_near(0.277, 0.001)
}

// At f/8 the fence's disc is 135² / (8 × 13865) × 10 / 24 = 0.0685 mm, and the flowers' is 0.0548
// mm.
test "the scenery blurs by its distance and the aperture" {
  tab = open_tab("/")
  expect number_of(tab, "#defocus-24000 > *", "stdDeviation").is_near(0.428, 0.001)
  expect number_of(tab, "#defocus-10500 > *", "stdDeviation").is_near(0.342, 0.001)
  turn(tab, :aperture, "f/4")
  expect number_of(tab, "#defocus-24000 > *", "stdDeviation").is_near(0.856, 0.001)
}

// A disc is f² / N(s − f) × |d − s| / d. That's 0.0698 mm for the ferns, 0.0425 mm for the pines,
// 0.2147 mm for the cones and 0.2908 mm for the railing. The cyclist's streak is 2.277 mm.
test "the waterfall's and the cyclist's scenes blur by their own distances" {
  tab = open_tab("/")
  show(tab, :waterfall)
  expect number_of(tab, "#defocus-4500 > *", "stdDeviation").is_near(0.436, 0.001)
  expect number_of(tab, "#defocus-23000 > *", "stdDeviation").is_near(0.266, 0.001)
  show(tab, :cyclist)
  expect number_of(tab, "#defocus-9100 > *", "stdDeviation").is_near(1.342, 0.001)
  expect number_of(tab, "#defocus-31000 > *", "stdDeviation").is_near(1.818, 0.001)
  expect drawn_streak(tab).is_near(56.93, 0.01)
}

test "the picture's brightness follows the miss, and its grain follows the ISO" {
  tab = open_tab("/")
  turn(tab, :iso, "1600")
  expect number_of(tab, "feFuncG", "slope") == 1.0
  expect number_of(tab, "#exposure feComposite", "k2").is_near(0.1, 0.001)
  for name in ["Lock shutter", "Lock aperture", "Lock ISO"] { tab.click(name) }
  set_filter(tab, 6)
  for channel in ["R", "G", "B"] { expect number_of(tab, "feFunc{channel}", "slope") == 0.25 }
}

// Water at 18 km/h falls 500 cm in a second.
test "each drop of the waterfall is as long as its travel" {
  tab = open_tab("/")
  show(tab, :waterfall)
  tab.type("Speed", "18")
  turn(tab, :shutter, "1/30")
  expect attribute_of(tab, ".water :first-child", "stroke-dasharray").starts_with("15.625 ")
}

// At 25 km/h, the cyclist covers 21.7 cm in 1/32 s.
test "the cyclist's lamps leave trails as long as her travel" {
  tab = open_tab("/")
  show(tab, :cyclist)
  trail = number_of(tab, ".trail:last-child", "x2") - number_of(tab, ".trail:last-child", "x1")
  expect trail.is_near(21.7, 0.01)
}

test "the picture stays zoomed in while a dial is turned" {
  tab = open_tab("/")
  whole = tab.bounding_box(css(".picture")).width
  tab.click("Zoom in")
  turn(tab, :shutter, "1/500")
  wait(1s)
  expect tab.bounding_box(css(".picture")).width > 1.2 * whole
}

// A meter at the runner is 135 / 13.865 mm, or 243.4 pixels, and the camera is a meter up.
test "the runner is drawn at the size that the lens gives her" {
  tab = open_tab("/")
  placing = attribute_of(tab, ".streaked .placed", "transform")
  expect placing.starts_with("translate(450 543.4") and placing.contains("scale(2.434")
}

// The opening is 4.77 cm wide, so a 5 cm bulb that's 18 m behind a subject at 13 m grows by 6.61
// cm.
test "a lamp in the background spreads into a disc" {
  tab = open_tab("/")
  show(tab, :cyclist)
  expect number_of(tab, "g[transform='translate(0)'] > circle[cx='20']", "r").is_near(5.8, 0.01)
}

fn shows_her_face(tab: BrowserTab) -> Bool {
  tab.bounding_box(css(".picture .eye")).overlaps(tab.bounding_box(css(".picture")))
}

test "the cyclist is still in the picture at two meters" {
  tab = open_tab("/")
  show(tab, :cyclist)
  expect shows_her_face(tab)
  tab.type("Distance", "20")
  expect shows_her_face(tab)
}

test "the subject's face is in the picture, from the widest frame to the tightest" {
  set_time_limit(240s)
  tab = open_tab("/")
  show(tab, each(Scene.runner, Scene.cyclist))
  for (sensor, focal_mm) in [("Medium format", 12), ("APS-C", 70), ("Micro Four Thirds", 200)] {
    tab.type("Sensor", "{sensor} sensor")
    tab.type("Focal length", "{focal_mm}")
    for decimeters in [300, 160, 80, 40, 15] {
      tab.type("Distance", "{decimeters}")
      expect shows_her_face(tab)
    }
  }
}
