// Undo and Redo on the page, and what makes one step.
import test_tabs { css, open_tab }
import ./helpers { read_save, readings, set_filter, show, sliders, text_of, turn }

with test_tabs

test "a run of moves on one slider is undone and redone as one step" {
  tab = open_tab("/")
  expect tab.is_disabled("Undo") and tab.is_disabled("Redo")
  turn(tab, :shutter, "1/125")
  turn(tab, :shutter, "1/250")
  turn(tab, :iso, "200")
  tab.press("ctrl+z")
  expect readings(tab) == ["1/250", "f/4", "100"]
  tab.click("Undo")
  expect readings(tab) == ["1/60", "f/8", "100"] and tab.is_disabled("Undo")
  tab.press("ctrl+shift+z")
  tab.click("Redo")
  expect readings(tab) == ["1/500", "f/4", "200"] and tab.is_disabled("Redo")
}

// The arrows beside a ruler are left out, since they move its slider.
test "after a run on any slider, any button is a step of its own to undo" {
  set_time_limit(240s)
  tab = open_tab("/")
  slider = sliders[each(0..sliders.size)]

  // The picture stays under, so that remedies are on offer.
  set_filter(tab, 48)
  tab.type("Change of light, in stops", "3")
  tab.type("Sensor", "APS-C sensor")
  at_first = read_save(tab)
  for button in [
    "Lock ISO",
    "Kit lens",
    "Back to the start",
    "Reset scene",
    css(".advice button:first-child"),
  ] {
    for _ in 0..2 { tab.press_in(slider, "left") }
    after_run = read_save(tab)
    tab.click(button)
    tab.press("ctrl+z")
    expect read_save(tab) == after_run and after_run != at_first
    tab.press("ctrl+z")
    expect read_save(tab) == at_first
  }
}

test "a move after an undo, or in another scene, is a step of its own" {
  tab = open_tab("/")
  set_filter(tab, 3)
  tab.click("Undo")
  set_filter(tab, 6)
  expect tab.is_disabled("Redo") and not tab.is_disabled("Undo")
  show(tab, :waterfall)
  expect tab.is_disabled("Undo")
  set_filter(tab, 9)
  tab.click("Undo")
  expect readings(tab) == ["1/250", "f/4", "100"]
}

test "going back to the start keeps the locks, and resetting the scene frees them" {
  tab = open_tab("/")
  turn(tab, :shutter, "1/250")
  tab.click("Lock shutter")
  set_filter(tab, 9)
  tab.type("Speed", "40")
  tab.click("Back to the start")
  expect text_of(tab, ".reading") == "1/250 | f/4 | 100 | None | As metered"
  tab.click("Reset scene")
  tab.click("Reset scene")
  expect readings(tab) == ["1/60", "f/8", "100"]
  expect not tab.is_disabled("Shutter") and tab.value("Speed") == "18"
  tab.click("Undo")
  expect readings(tab) == ["1/250", "f/4", "100"] and tab.is_disabled("Shutter")
}
