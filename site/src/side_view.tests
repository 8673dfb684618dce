import test_tabs { open_tab }
import ./helpers { style_of, text_of, turn }

with test_tabs

// For 135 mm at f/8, H = 135² / 0.24 + 135 = 76,073 mm. From 14 m, that gives 11.84 m to 17.13 m.
test "the side view shows the zone, and where things stand in it" {
  tab = open_tab("/")
  expect text_of(tab, ".depth") == "Sharp from 11.8 m to 17.1 m, a depth of 5.29 m"
  expect tab.is_visible("Focus beyond 76.1 m to keep infinity sharp.")
  expect style_of(tab, ".now") == "left: 41.7%; right: 40.1%;"
  expect text_of(tab, ".milestone") == "5 m | 10 m | 15 m | 20 m | 30 m | ∞"
  expect text_of(tab, ".thing[style='left: 36%;']") == "Daisies out of focus"
  expect text_of(tab, ".thing[style='left: 50%;']") == "Runner in focus"
  expect text_of(tab, ".thing[style='left: 74.6%;']") == "Fence out of focus"
}

// f/22 is truly f/22.63, so H is 26,983 mm.
test "a narrower aperture deepens the zone, and the start's stays dashed" {
  tab = open_tab("/")
  turn(tab, :aperture, "f/22")
  expect text_of(tab, ".depth") == "Sharp from 9.23 m to 29.0 m, a depth of 19.7 m"
  expect style_of(tab, ".now") == "left: 30.3%; right: 19%;"
  expect style_of(tab, ".before") == "left: 41.7%; right: 40.1%;"
  expect text_of(tab, ".thing") == "Daisies in focus | Runner in focus | Fence in focus"
}
