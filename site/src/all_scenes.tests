import test_tabs { BrowserTab, css, open_tab, role, wait }
import ./filters { RealFilter }
import ./helpers {
  chosen_kit, exposure, fitted, move_to_real_browser, open_phone, press_filters, read_save,
  readings, roles, set_filter, set_light, show, text_of, tick, ticked, turn, write_save,
}

with test_tabs

const button = "Use in all scenes"

// Each toast ends with the button that dismisses it.
fn messages(tab: BrowserTab) -> Text { text_of(tab, ".toast").replace(" ×", "") }

// Presses the button, and returns the messages, once they've gone and can't be taken for the next.
fn use_in_all(tab: BrowserTab) -> Text {
  tab.click(button)
  said = messages(tab)
  wait(6s)
  said
}

test "the other scenes get the limits and the bag, and keep them after a reload" {
  set_time_limit(120s)
  tab = open_tab("/")
  tab.click("Kit lens")
  tick(tab, [:nd8, :nd64])
  expect use_in_all(tab) == "Equipment copied to Waterfall and Cyclist."
  for _ in 0..2 {
    for (scene, settings) in [
      (Scene.waterfall, "1/125 · f/5.6 · ISO 100"),
      (:cyclist, "1/8 · f/5.6 · ISO 800"),
      (:runner, "1/60 · f/8 · ISO 100"),
    ] {
      show(tab, scene)
      expect exposure(tab) == "{settings} | Correct exposure" and chosen_kit(tab) == "Kit lens"
      expect ticked(tab) == "ND8 (3) | ND64 (6)" and fitted(tab) == ""
    }

    tab.reload()
  }

  expect use_in_all(tab) == "The other scenes already have this equipment."
}

test "a fitted filter stays on if it's in the new bag, and one Undo there brings back the old" {
  set_time_limit(120s)
  tab = open_tab("/")
  show(tab, :waterfall)
  tick(tab, [:nd8, :nd64])
  press_filters(tab, [:nd8, :nd64])
  expect readings(tab)[0] == "2 s"
  show(tab, :runner)
  tick(tab, [:nd64, :nd1000])
  press_filters(tab, [:nd1000])
  runner = text_of(tab, "main")
  expect use_in_all(tab) == "Equipment copied to Waterfall and Cyclist."
  expect text_of(tab, "main") == runner and fitted(tab) == "ND1000"

  show(tab, :waterfall)
  expect readings(tab)[0] == "1/4" and fitted(tab) == "ND64"
  expect text_of(tab, "#filter button") == "ND64 | ND1000"
  tab.click("Undo")
  expect readings(tab)[0] == "2 s" and fitted(tab) == "ND8 | ND64"
  expect ticked(tab) == "ND8 (3) | ND64 (6)"
  show(tab, :cyclist)
  expect ticked(tab) == "ND64 (6) | ND1000 (10)" and fitted(tab) == ""
  show(tab, :waterfall)
  tab.click("Undo")
  expect readings(tab)[0] == "1/30" and fitted(tab) == "ND8"
}

test "an empty bag leaves the slider's filter, and a later tick waits for another copy" {
  set_time_limit(120s)
  tab = open_tab("/")
  shown = "#shutter .reading, #filter .reading, .kits [aria-pressed=true]"
  show(tab, :cyclist)
  set_filter(tab, 6)
  expect text_of(tab, shown) == "1/8 | 2 stops | f/2.8 zoom"
  show(tab, :runner)
  tab.click("Fast prime")
  tab.click(button)
  tick(tab, [:nd8])
  show(tab, :cyclist)
  expect text_of(tab, shown) == "1/8 | 2 stops | Fast prime"
  expect tab.value("Dark filter, in stops") == "6" and ticked(tab) == ""
  show(tab, :runner)
  tab.click(button)
  show(tab, :cyclist)
  expect text_of(tab, shown) == "1/30 | None | Fast prime"
  expect text_of(tab, "#filter button") == "ND8"
}

test "new limits move a held dial and keep it held, and a scene keeps its own light" {
  tab = open_tab("/")
  turn(tab, :shutter, "1/2000")
  expect readings(tab) == ["1/2000", "f/2.8", "400"]
  show(tab, :cyclist)
  set_light(tab, -24)
  expect readings(tab)[0] == "8 s"
  show(tab, :waterfall)
  tab.click("ISO 400 film")
  expect use_in_all(tab) == "Equipment copied to Runner and Cyclist."
  show(tab, :runner)
  expect exposure(tab) == "1/1000 · f/4 · ISO 400 | Correct exposure"
  expect chosen_kit(tab) == "ISO 400 film"
  expect text_of(tab, "#shutter .role") == "Held"
  show(tab, :cyclist)
  expect exposure(tab) == "1 s · f/2 · ISO 400 | 3 stops under"
  expect chosen_kit(tab) == "ISO 400 film"
}

test "a copy that clears the slider keeps a held shutter, which a tick by hand would free" {
  set_time_limit(120s)
  tab = open_tab("/")
  show(tab, :cyclist)
  set_filter(tab, 3)
  turn(tab, :shutter, "1/2500")
  show(tab, :runner)
  tick(tab, [:nd8])
  tab.click(button)
  show(tab, :cyclist)
  expect exposure(tab) == "1/2500 · f/2.8 · ISO 6400 | 3⅓ stops under"
  expect roles(tab) == "Held | Free | Free"
  expect text_of(tab, ".met b, #filter .reading") == "Frozen | None" and fitted(tab) == ""
  tab.click("Undo")
  tick(tab, [:nd8])
  expect exposure(tab) == "1/250 · f/2.8 · ISO 6400 | Correct exposure"
  expect roles(tab) == "Free | Free | Free"
}

test "a copy that takes a filter off keeps a held shutter, which unticking one by hand frees" {
  set_time_limit(120s)
  tab = open_tab("/")
  tick(tab, [:nd8, :nd64])
  press_filters(tab, [:nd8, :nd64])
  turn(tab, :shutter, "1 s")
  expect readings(tab) == ["1 s", "f/2.8", "100"]
  show(tab, :waterfall)
  tick(tab, [:nd64])
  tab.click(button)
  show(tab, :runner)
  expect text_of(tab, ".reading") == "1 s | f/8 | 100 | 6 stops | As metered"
  expect roles(tab) == "Held | Free | Free"
  tick(tab, [:nd64])
  expect text_of(tab, ".reading") == "1/60 | f/8 | 100 | None | As metered"
  expect roles(tab) == "Free | Free | Free"
}

test "a scene that a copy leaves over gives its usual advice, and one Undo there puts it back" {
  set_time_limit(120s)
  tab = open_tab("/")
  show(tab, :waterfall)
  set_filter(tab, 18)
  turn(tab, :shutter, "1 s")
  show(tab, :runner)
  tick(tab, [:nd64])
  tab.click(button)
  show(tab, :waterfall)
  expect exposure(tab) == "1 s · f/22 · ISO 100 | 3 stops over"
  expect roles(tab) == "Held | Free | Free"
  expect tab.is_visible("Use ND64, at f/8")
  tab.click("Undo")
  expect exposure(tab) == "1 s · f/8 · ISO 100 | Correct exposure"
  expect roles(tab) == "Held | Free | Free"
  expect ticked(tab) == "" and tab.value("Dark filter, in stops") == "18"
}

test "a held ISO stays raised through new limits and a new bag, and the shutter makes up for both" {
  set_time_limit(120s)
  tab = open_tab("/")
  turn(tab, :aperture, "f/22")
  set_filter(tab, 3)
  turn(tab, :iso, "1600")
  expect readings(tab) == ["1/60", "f/22", "1600"]
  show(tab, :waterfall)
  tab.click("Fast prime")
  tick(tab, [:nd8])
  tab.click(button)
  show(tab, :runner)
  expect exposure(tab) == "1/250 · f/16 · ISO 1600 | Correct exposure"
  expect roles(tab) == "Free | Free | Held"
}

test "a key presses the button and stays on it, and only a scene that changes gains a step" {
  set_time_limit(120s)
  tab = open_tab("/")
  move_to_real_browser(tab)
  show(tab, :waterfall)
  tick(tab, [:nd1000])
  press_filters(tab, [:nd1000])
  expect readings(tab)[0] == "4 s"
  show(tab, :cyclist)
  tab.press_in(button, each("enter", "space"))
  expect messages(tab) == "Equipment copied to Waterfall."
  expect tab.is_focused(button) and tab.is_disabled("Undo")
  show(tab, :waterfall)
  expect text_of(tab, "#shutter .reading, #filter .reading") == "1/250 | None"
  expect ticked(tab) == "" and tab.value("Dark filter, in stops") == "0"
  show(tab, :runner)
  expect tab.is_disabled("Undo")
}

test "another tab gets the copy, and stays at its own scene" {
  (first, second) = (open_tab("/"), open_tab("/"))
  show(second, :cyclist)
  first.click("Bulb timer")
  first.click(button)
  expect text_of(second, "[role=tab][aria-selected=true]") == "Cyclist"
  expect exposure(second) == "1/15 · f/4 · ISO 800 | Correct exposure"
  expect chosen_kit(second) == "Bulb timer"
}

test "a scene whose lock is out of reach is left as it was, and the other gets its copy" {
  set_time_limit(120s)
  tab = open_tab("/")
  show(tab, :cyclist)
  set_filter(tab, 6)
  tab.click("Lock aperture")
  cyclist = text_of(tab, "main")
  show(tab, :runner)
  tab.click("Kit lens")
  tick(tab, [:nd8])
  warning = "This equipment can't reach f/2.8 in Cyclist. Unlock the aperture there first."
  expect use_in_all(tab) == "{warning} | Equipment copied to Waterfall."
  expect use_in_all(tab) == warning
  show(tab, :cyclist)
  expect text_of(tab, "main") == cyclist

  // The lock is still the last step there.
  tab.click("Undo")
  show(tab, :runner)
  expect use_in_all(tab) == "Equipment copied to Cyclist."
}

test "each scene that refuses has its own warning, and a lock that's within reach stays put" {
  set_time_limit(120s)
  tab = open_tab("/")
  tab.click("Lock ISO")
  show(tab, :cyclist)
  tab.click("Lock ISO")
  show(tab, :waterfall)
  tab.click("ISO 400 film")
  expect use_in_all(tab)
    == "This equipment can't reach ISO 800 in Cyclist. Unlock the ISO there first. | "
      + "This equipment can't reach ISO 100 in Runner. Unlock the ISO there first."
  tab.click("Kit lens")
  expect use_in_all(tab) == "Equipment copied to Runner and Cyclist."
  show(tab, :cyclist)
  expect readings(tab) == ["1/8", "f/5.6", "800"] and tab.is_disabled("ISO")
}

test "a scene with two locks that are out of reach warns of just the first" {
  set_time_limit(120s)
  tab = open_tab("/")
  turn(tab, :shutter, "1/2000")
  tab.click("Lock shutter")
  tab.click("Lock ISO")
  show(tab, :cyclist)
  tab.type("Shutter, fastest", "1/1000")
  tab.type("ISO, highest", "ISO 200")
  expect use_in_all(tab)
    == "This equipment can't reach 1/2000 in Runner. Unlock the shutter there first. | "
      + "Equipment copied to Waterfall."
  show(tab, :runner)
  expect readings(tab) == ["1/2000", "f/2.8", "400"] and chosen_kit(tab) == "f/2.8 zoom"
}

test "the same filters are the same equipment, whichever are on and however they were ticked" {
  set_time_limit(120s)
  tab = open_tab("/")
  expect use_in_all(tab) == "The other scenes already have this equipment."
  expect read_save(tab) is none
  tick(tab, [:nd64, :nd2])
  press_filters(tab, [:nd2])
  show(tab, :waterfall)
  tick(tab, [:nd2, :nd64])
  press_filters(tab, [:nd64])
  expect use_in_all(tab) == "Equipment copied to Cyclist."
  show(tab, :runner)
  expect fitted(tab) == "ND2"
  tab.click("Undo")
  expect fitted(tab) == "" and ticked(tab) == "ND2 (1) | ND64 (6)"
}

test "a tab that slept through another's lock doesn't move it, or erase the other's work" {
  (first, second) = (open_tab("/"), open_tab("/", browser: "other"))
  first.click("Kit lens")
  second.click("Kit lens")
  show(second, :waterfall)
  second.type("Speed", "40")
  show(second, :cyclist)
  second.click("Lock aperture")
  write_save(first, read_save(second), is_heard: false)
  expect use_in_all(first)
    == "This equipment can't reach f/2.8 in Cyclist. Unlock the aperture there first. | "
      + "Equipment copied to Waterfall."
  first.reload()
  show(first, :cyclist)
  expect readings(first) == ["1/30", "f/2.8", "800"] and first.is_disabled("Aperture")
  show(first, :waterfall)
  expect readings(first) == ["1/125", "f/5.6", "100"] and first.value("Speed") == "40"
}

test "a copy clears another tab's steps in just the scenes that it changes" {
  (first, second) = (open_tab("/"), open_tab("/"))
  first.click("Kit lens")
  show(second, :waterfall)
  second.click("Kit lens")
  show(second, :cyclist)
  set_filter(second, 3)
  expect use_in_all(first) == "Equipment copied to Cyclist."
  expect readings(second) == ["1/4", "f/5.6", "800"] and second.is_disabled("Undo")
  show(second, :waterfall)
  expect second.is_enabled("Undo")
  show(first, :cyclist)
  first.click("Undo")
  show(second, :cyclist)
  expect readings(second) == ["1/15", "f/2.8", "800"]
}

test "the button and its messages fit a small phone, and a finger can copy a full bag" {
  set_time_limit(240s)
  tab = open_phone(width: 320)
  show(tab, :cyclist)
  tab.click("Lock aperture")
  show(tab, :runner)
  tab.click("Kit lens")
  tick(tab, RealFilter.all)
  tab.tap(button)
  boxes = tab.bounding_boxes(css(".toast")) + [tab.bounding_box(button)]
  expect boxes.size == 3 and boxes.all(box => box.x >= 0.0 and box.x + box.width <= 320.0)
  for part in [css("html"), css(".panel"), css(".toast"), role(:button, button)] {
    expect not tab.overflows_horizontally(part)
  }

  show(tab, :waterfall)
  expect tab.count(css(".bag :checked")) == 10
}
