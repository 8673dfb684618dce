import test_tabs { BrowserTab, css, open_tab, role, wait }
import ./helpers {
  fitted, open_phone, press_filters, readings, set_filter, set_light, text_of, tick, ticked, turn,
}

with test_tabs

const button = "Use in all scenes"

fn show(tab: BrowserTab, scene: Scene) { tab.click(role(:tab, scene.title)) }

// Each toast ends with the button that dismisses it.
fn messages(tab: BrowserTab) -> Text { text_of(tab, ".toast").replace(" ×", "") }

// Presses the button, and returns the messages, once they've gone and can't be taken for the next.
fn use_in_all(tab: BrowserTab) -> Text {
  tab.click(button)
  said = messages(tab)
  wait(6s)
  said
}

fn exposure_and_kit(tab: BrowserTab) -> Text {
  text_of(tab, ".summary, .verdict, .kits [aria-pressed=true]")
}

test "the other scenes get the limits and the bag, and keep them after a reload" {
  set_time_limit(120s)
  tab = open_tab("/")
  tab.click("Kit lens")
  tick(tab, [:nd8, :nd64])
  expect use_in_all(tab) == "Equipment copied to Waterfall and Cyclist."
  for _ in 0..2 {
    for (scene, exposure) in [
      (Scene.waterfall, "1/125 · f/5.6 · ISO 100"),
      (:cyclist, "1/8 · f/5.6 · ISO 800"),
      (:runner, "1/60 · f/8 · ISO 100"),
    ] {
      show(tab, scene)
      expect exposure_and_kit(tab) == "{exposure} | Correct exposure | Kit lens"
      expect ticked(tab) == "ND8 (3) | ND64 (6)" and fitted(tab) == ""
    }

    tab.reload()
  }

  expect use_in_all(tab) == "The other scenes already have this equipment."
}

test "a fitted filter stays on if it's in the new bag, and one Undo there brings back the old" {
  set_time_limit(120s)
  tab = open_tab("/")
  show(tab, :waterfall)
  tick(tab, [:nd8, :nd64])
  press_filters(tab, [:nd8, :nd64])
  expect readings(tab)[0] == "2 s"
  show(tab, :runner)
  tick(tab, [:nd64, :nd1000])
  press_filters(tab, [:nd1000])
  runner = text_of(tab, "main")
  expect use_in_all(tab) == "Equipment copied to Waterfall and Cyclist."
  expect text_of(tab, "main") == runner and fitted(tab) == "ND1000"

  show(tab, :waterfall)
  expect readings(tab)[0] == "1/4" and fitted(tab) == "ND64"
  expect text_of(tab, "#filter button") == "ND64 | ND1000"
  tab.click("Undo")
  expect readings(tab)[0] == "2 s" and fitted(tab) == "ND8 | ND64"
  expect ticked(tab) == "ND8 (3) | ND64 (6)"
  show(tab, :cyclist)
  expect ticked(tab) == "ND64 (6) | ND1000 (10)" and fitted(tab) == ""
  show(tab, :waterfall)
  tab.click("Undo")
  expect readings(tab)[0] == "1/30" and fitted(tab) == "ND8"
}

test "an empty bag leaves the slider's filter, and a later tick waits for another copy" {
  set_time_limit(120s)
  tab = open_tab("/")
  shown = "#shutter .reading, #filter .reading, .kits [aria-pressed=true]"
  show(tab, :cyclist)
  set_filter(tab, 6)
  expect text_of(tab, shown) == "1/8 | 2 stops | f/2.8 zoom"
  show(tab, :runner)
  tab.click("Fast prime")
  tab.click(button)
  tick(tab, [:nd8])
  show(tab, :cyclist)
  expect text_of(tab, shown) == "1/8 | 2 stops | Fast prime"
  expect tab.value("Dark filter, in stops") == "6" and ticked(tab) == ""
  show(tab, :runner)
  tab.click(button)
  show(tab, :cyclist)
  expect text_of(tab, shown) == "1/30 | None | Fast prime"
  expect text_of(tab, "#filter button") == "ND8"
}

test "new limits move a held dial and keep it held, and a scene keeps its own light" {
  tab = open_tab("/")
  turn(tab, :shutter, "1/2000")
  expect readings(tab) == ["1/2000", "f/2.8", "400"]
  show(tab, :cyclist)
  set_light(tab, -24)
  expect readings(tab)[0] == "8 s"
  show(tab, :waterfall)
  tab.click("ISO 400 film")
  expect use_in_all(tab) == "Equipment copied to Runner and Cyclist."
  show(tab, :runner)
  expect exposure_and_kit(tab) == "1/1000 · f/4 · ISO 400 | Correct exposure | ISO 400 film"
  expect text_of(tab, "#shutter .role") == "Held"
  show(tab, :cyclist)
  expect exposure_and_kit(tab) == "1 s · f/2 · ISO 400 | 3 stops under | ISO 400 film"
}

test "a key presses the button and stays on it, and only a scene that changes gains a step" {
  set_time_limit(120s)
  tab = open_tab("/")
  _ = tab.bounding_box("ISO")  // Asking for layout moves the test to a real browser.
  show(tab, :waterfall)
  tick(tab, [:nd1000])
  press_filters(tab, [:nd1000])
  expect readings(tab)[0] == "4 s"
  show(tab, :cyclist)
  tab.press_in(button, each("enter", "space"))
  expect messages(tab) == "Equipment copied to Waterfall."
  expect tab.is_focused(button) and tab.is_disabled("Undo")
  show(tab, :waterfall)
  expect text_of(tab, "#shutter .reading, #filter .reading") == "1/250 | None"
  expect ticked(tab) == "" and tab.value("Dark filter, in stops") == "0"
  show(tab, :runner)
  expect tab.is_disabled("Undo")
}

test "another tab gets the copy, and stays at its own scene" {
  (first, second) = (open_tab("/"), open_tab("/"))
  show(second, :cyclist)
  first.click("Bulb timer")
  first.click(button)
  expect text_of(second, "[role=tab][aria-selected=true]") == "Cyclist"
  expect exposure_and_kit(second) == "1/15 · f/4 · ISO 800 | Correct exposure | Bulb timer"
}
