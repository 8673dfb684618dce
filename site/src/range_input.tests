import test_tabs { BrowserTab, css }
import ./helpers { open_phone, readings, text_of, turn }

with test_tabs

const sliders: List<Text> = [
  "Shutter", "Aperture", "ISO", "Dark filter, in stops", "Change of light, in stops", "Distance",
  "Speed", "Focal length",
]

// The points that a finger passes through, in pixels right and down from where it landed.
type Path = List<(F64, F64)>

const hook: Path = [(-7.0, -3.0), (-7.0, -153.0)]
const curve: Path = [(-8.0, -2.0), (-11.0, -7.0), (-12.0, -12.0), (-12.0, -150.0)]

const shutter_ruler = "#shutter .track"

// 1 s is 45 marks along a scale of 84.
fn one_second(tab: BrowserTab) -> F64 { tab.bounding_box(css(shutter_ruler)).width * 45.0 / 84.0 }

fn page_top(tab: BrowserTab) -> F64 { tab.bounding_box(css(".page")).y }

// Leaves the page room to scroll either way, even from the last slider.
fn bring_into_view(tab: BrowserTab, slider: Str) {
  tab.focus(slider)
  tab.scroll_by(slider, 0.0, -40.0)
}

// Returns whether the page scrolled.
fn swipe(tab: BrowserTab, target: Str, x: F64, path: Path) -> Bool {
  tab.finger_down(target, x, 12.0)
  top = page_top(tab)
  for (right, down) in path {
    tab.finger_move(target, x + right, 12.0 + down + top - page_top(tab))
  }

  tab.finger_up()
  page_top(tab) != top
}

test "a swipe that drifts as it sets off leaves a held shutter alone, and a tap still sets it" {
  set_time_limit(120s)
  tab = open_phone(width: 390, height: 844)
  turn(tab, :shutter, "1/2000")
  bring_into_view(tab, "Shutter")
  expect swipe(tab, css(shutter_ruler), one_second(tab), each(hook, curve))
  for _ in 0..2 {
    expect readings(tab) == ["1/2000", "f/2.8", "400"]
    expect text_of(tab, ".role") == "Held | Free | Free"
    tab.reload()
  }

  bring_into_view(tab, "Shutter")
  expect not swipe(tab, css(shutter_ruler), one_second(tab), [])
  expect text_of(tab, ".summary, .verdict") == "1 s · f/22 · ISO 100 | 3 stops over"
}

test "a swipe that drifts as it sets off scrolls the page from every slider, and moves none" {
  set_time_limit(240s)
  tab = open_phone(width: 390, height: 844)
  expect sliders.size == tab.count(css("[type=range]"))
  turn(tab, :shutter, "1/2000")
  saved = tab.stored(:local, "notebook")
  path = each(hook, curve)
  for slider in sliders {
    at_first = tab.value(slider)
    bring_into_view(tab, slider)
    expect swipe(tab, slider, 0.8 * tab.bounding_box(slider).width, path)
    expect tab.value(slider) == at_first and tab.stored(:local, "notebook") == saved
  }
}

test "a pinch from a ruler leaves it alone, whichever finger lands first" {
  set_time_limit(120s)
  tab = open_phone(width: 390, height: 844)
  bring_into_view(tab, "Aperture")
  page = css(".page")
  ruler = tab.bounding_box(css("#aperture .track"))

  // f/4 is 18 marks along a scale of 30.
  (x, y) = (ruler.x + ruler.width * 18.0 / 30.0, ruler.y + 30.0 - page_top(tab))
  on_ruler = (1, y, 1.0)
  above = (2, y - 40.0, -1.0)
  fingers = each([on_ruler, above], [above, on_ruler])
  slant = each(0.0, 45.0)
  for (finger, from, _) in fingers { tab.finger_down(page, x, from, finger: finger) }
  for (finger, from, away) in fingers {
    tab.finger_move(page, x + away * slant, from + away * 60.0, finger: finger)
  }

  for (finger, _, _) in fingers { tab.finger_up(finger: finger) }
  expect readings(tab) == ["1/60", "f/8", "100"] and text_of(tab, ".role") == "Free | Free | Free"
  expect tab.is_disabled("Undo")
}
