import random
import test_tabs { BrowserTab, css, open_tab }
import ./helpers { exposure, open_phone, read_save, readings, roles, sliders, text_of, turn }

with test_tabs

// The points that a finger passes through, in pixels right and down from where it landed.
type Path = List<(F64, F64)>

const hook: Path = [(-7.0, -3.0), (-7.0, -153.0)]
const curve: Path = [(-8.0, -2.0), (-11.0, -7.0), (-12.0, -12.0), (-12.0, -150.0)]

const shutter_ruler = "#shutter .track"

// 1 s is 45 marks along a scale of 84.
fn one_second(tab: BrowserTab) -> F64 { tab.bounding_box(css(shutter_ruler)).width * 45.0 / 84.0 }

fn page_top(tab: BrowserTab) -> F64 { tab.bounding_box(css(".page")).y }

// Leaves the page room to scroll either way, even from the last slider.
fn bring_into_view(tab: BrowserTab, slider: Str) {
  tab.focus(slider)
  tab.scroll_by(slider, 0.0, tab.bounding_box(slider).y - 600.0)
  tab.scroll_by(slider, 0.0, -40.0)
}

// Returns whether the page scrolled.
fn swipe(tab: BrowserTab, target: Str, x: F64, path: Path) -> Bool {
  tab.finger_down(target, x, 12.0)
  top = page_top(tab)
  for (right, down) in path {
    tab.finger_move(target, x + right, 12.0 + down + top - page_top(tab))
  }

  tab.finger_up()
  page_top(tab) != top
}

test "a finger moves every slider by a tap or a drag along it, and none by scrolling" {
  set_time_limit(240s)
  tab = open_phone()
  expect sliders.size == tab.count(css("[type=range]"))
  for slider in sliders {
    at_first = tab.value(slider)
    for (across, down, should_move) in [
      (0.0, -60.0, false), (20.0, 60.0, false), (0.0, 0.0, true), (-50.0, 10.0, true),
    ] {
      tab.focus(slider)
      x = 0.95 * tab.bounding_box(slider).width
      tab.finger_down(slider, x, 8.0)
      if down != 0.0 { tab.finger_move(slider, x + across, 8.0 + down) }

      // A drag takes effect before the finger lifts.
      if down != 0.0 { expect tab.is_enabled("Undo") == should_move }
      tab.finger_up()
      expect tab.is_enabled("Undo") == should_move
      expect (tab.value(slider) != at_first) == should_move
      tab.press("ctrl+z")
    }
  }
}

test "a swipe that scrolls the page from a ruler leaves its setting alone" {
  tab = open_phone()
  tab.focus("Aperture")
  tab.finger_down("Aperture", 12.0, 20.0)
  tab.finger_move("Aperture", 13.0, -80.0)
  tab.finger_up()
  expect readings(tab) == ["1/60", "f/8", "100"]
}

test "a finger doesn't move a locked setting, whose keys still work once it's freed" {
  tab = open_phone()
  tab.tap("Lock shutter")
  tab.finger_down(css("#shutter .track"), 40.0, 20.0)
  tab.finger_move(css("#shutter .track"), each(40.0, 120.0), 20.0)
  tab.finger_up()
  tab.tap("Lock shutter")
  expect readings(tab) == ["1/60", "f/8", "100"]
  tab.press_in("Shutter", "left")
  expect readings(tab) == ["1/80", "f/7.1", "100"]
}

test "a swipe that drifts as it sets off leaves a held shutter alone, and a tap still sets it" {
  set_time_limit(120s)
  tab = open_phone(width: 390, height: 844)
  turn(tab, :shutter, "1/2000")
  bring_into_view(tab, "Shutter")
  expect swipe(tab, css(shutter_ruler), one_second(tab), each(hook, curve))
  for _ in 0..2 {
    expect readings(tab) == ["1/2000", "f/2.8", "400"]
    expect roles(tab) == "Held | Free | Free"
    tab.reload()
  }

  bring_into_view(tab, "Shutter")
  expect not swipe(tab, css(shutter_ruler), one_second(tab), [])
  expect exposure(tab) == "1 s · f/22 · ISO 100 | 3 stops over"
}

test "a swipe that drifts as it sets off scrolls the page from every slider, and moves none" {
  set_time_limit(240s)
  tab = open_phone(width: 390, height: 844)
  expect sliders.size == tab.count(css("[type=range]"))
  turn(tab, :shutter, "1/2000")
  saved = read_save(tab)
  path = each(hook, curve)
  for slider in sliders {
    at_first = tab.value(slider)
    bring_into_view(tab, slider)
    expect swipe(tab, slider, 0.8 * tab.bounding_box(slider).width, path)
    expect tab.value(slider) == at_first and read_save(tab) == saved
  }
}

test "a drag shows the mark that a click there would set, even after the limits have changed" {
  set_time_limit(120s)
  tab = open_phone(width: 390, height: 844)
  tab.click("Bulb timer")
  for slider in ["Shutter", "Focal length"] {
    bring_into_view(tab, slider)
    width = tab.bounding_box(slider).width
    for x in [2.0, (0.2 * width).round(), (0.9 * width).round(), width - 2.0] {
      tab.point_at(slider, x, 12.0)
      tab.pointer_down()
      tab.pointer_up()
      clicked = tab.value(slider)
      tab.press("ctrl+z")
      tab.finger_down(slider, width / 2.0, 12.0)
      tab.finger_move(slider, x, 12.0)
      expect tab.value(slider) == clicked
      tab.finger_up()
      tab.press("ctrl+z")
    }
  }
}

test "a swipe is a drag once it's more than 16 pixels to the side, and then it never scrolls" {
  tab = open_phone(width: 390, height: 844)
  bring_into_view(tab, "Shutter")
  across = each(15.5, 17.0)
  has_scrolled = swipe(tab, "Shutter", 120.0, [(across, 0.0), (across, -150.0)])
  expect has_scrolled == (across < 16.0) and tab.is_enabled("Undo") == (across > 16.0)
}

test "a tap on the mark that's set changes nothing, even on a ruler that has no other" {
  set_time_limit(120s)
  tab = open_phone(width: 390, height: 844)
  tab.click("ISO 400 film")
  turn(tab, :shutter, "1/1000")
  saved = read_save(tab)
  for slider in ["Dark filter, in stops", "ISO"] {
    bring_into_view(tab, slider)
    expect not swipe(tab, slider, 8.0, [])
    expect roles(tab) == "Held | Free | Free" and read_save(tab) == saved
  }
}

// 14 m is 125 steps along a slider of 285.
test "a mouse takes hold of a thumb by its edge without moving it" {
  tab = open_tab("/")
  tab.point_at("Distance", 13.0 + (tab.bounding_box("Distance").width - 16.0) * 125.0 / 285.0, 12.0)
  tab.pointer_down()
  tab.pointer_up()
  expect tab.is_focused("Distance") and tab.value("Distance") == "140"
}

test "a pinch from a ruler leaves it alone, whichever finger lands first" {
  set_time_limit(120s)
  tab = open_phone(width: 390, height: 844)
  bring_into_view(tab, "Aperture")
  page = css(".page")
  ruler = tab.bounding_box(css("#aperture .track"))

  // f/4 is 18 marks along a scale of 30.
  (x, y) = (ruler.x + ruler.width * 18.0 / 30.0, ruler.y + 30.0 - page_top(tab))
  on_ruler = (1, y, 1.0)
  above = (2, y - 40.0, -1.0)
  fingers = each([on_ruler, above], [above, on_ruler])
  slant = each(0.0, 45.0)
  for (finger, from, _) in fingers { tab.finger_down(page, x, from, finger: finger) }
  for (finger, from, away) in fingers {
    tab.finger_move(page, x + away * slant, from + away * 60.0, finger: finger)
  }

  for (finger, _, _) in fingers { tab.finger_up(finger: finger) }
  expect readings(tab) == ["1/60", "f/8", "100"] and roles(tab) == "Free | Free | Free"
  expect tab.is_disabled("Undo")
}

// A finger that's down, and where it is in the window.
type Finger { number: Int, x: F64, y: F64 }

fn Finger.land(self, tab: BrowserTab) {
  tab.finger_down(css(".page"), @x, @y - page_top(tab), finger: @number)
}

// Many moves are short, since those decide what a touch is.
fn Finger.wander(edit self, tab: BrowserTab, edit rng: random.Rng) {
  (across, down) = [(12, 4), (12, 12), (60, 10), (10, 90), (60, 60)][rng.below(5)]
  @x = (@x + F64(rng.below(2 * across + 1) - across)).clamp(5.0, 385.0)
  @y = (@y + F64(rng.below(2 * down + 1) - down)).clamp(5.0, 839.0)
  tab.finger_move(css(".page"), @x, @y - page_top(tab), finger: @number)
}

// Touches a slider at random. Returns whether a second finger landed before anything had changed.
fn touch_at_random(tab: BrowserTab, slider: Str, edit rng: random.Rng) -> Bool {
  (box, saved) = (tab.bounding_box(slider), read_save(tab))
  var first = Finger { number: 1, x: box.x + box.width * rng.float(), y: box.y + 12.0 }
  first.land(tab)
  if rng.below(3) > 0 {
    for _ in 0..3 { first.wander(tab, edit rng) }
    tab.finger_up()
    return false
  }

  if rng.below(2) == 0 { first.wander(tab, edit rng) }
  is_early = read_save(tab) == saved
  y = box.y + [12.0, -28.0][rng.below(2)]
  var second = Finger { number: 2, x: box.x + box.width * rng.float(), y }
  second.land(tab)
  for _ in 0..rng.below(3) { second.wander(tab, edit rng) }
  is_lifted_soon = rng.below(2) == 0
  if is_lifted_soon { tab.finger_up(finger: 2) }
  for _ in 0..rng.below(3) { first.wander(tab, edit rng) }
  tab.finger_up()
  if not is_lifted_soon { tab.finger_up(finger: 2) }
  is_early
}

test "no touch changes a scene if it scrolls the page, or if a second finger lands before a drag" {
  set_time_limit(240s)
  tab = open_phone(width: 390, height: 844)

  // The scene has a held dial, a step to undo and one to redo.
  turn(tab, :shutter, "1/2000")
  tab.type("Speed", "30")
  tab.press("ctrl+z")
  saved = read_save(tab)
  var rng = random.new(each(1, 2)), scrolls = 0, pinches = 0, slides = 0
  for round in 0..32 {
    slider = sliders[round % sliders.size]
    bring_into_view(tab, slider)
    top = page_top(tab)
    is_pinch = touch_at_random(tab, slider, edit rng)
    if is_pinch or page_top(tab) != top {
      if is_pinch { pinches += 1 } else { scrolls += 1 }
      expect read_save(tab) == saved and tab.is_enabled("Redo")
    } else if tab.is_disabled("Redo") {
      slides += 1
      tab.press("ctrl+z")
    }

    expect text_of(tab, ".reading") == "1/2000 | f/2.8 | 400 | None | As metered"
    expect roles(tab) == "Held | Free | Free"
  }

  expect scrolls >= 4 and pinches >= 4 and slides >= 4
  tab.click("Undo")
  expect readings(tab) == ["1/60", "f/8", "100"] and tab.is_disabled("Undo")
}
