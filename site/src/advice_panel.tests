import test_tabs { BrowserTab, css, open_tab }
import ./filters { RealFilter }
import ./helpers {
  altered_save, exposure, fitted, move_to_real_browser, open_phone, press_filters, readings, roles,
  set_filter, set_light, show, text_of, tick, turn, write_save,
}

with test_tabs

test "a correct exposure needs no advice" {
  tab = open_tab("/")
  turn(tab, :shutter, "1/1000")
  expect exposure(tab) == "1/1000 · f/2.8 · ISO 200 | Correct exposure"
  expect tab.count(css(".advice")) == 0
}

test "a filter that's too dark says how far under, why, and what would help" {
  tab = open_tab("/")
  tab.click("Lock aperture")
  tab.click("Lock ISO")
  set_filter(tab, 37)
  expect text_of(tab, ".verdict") == "1⅓ stops under"
  expect text_of(tab, ".advice p")
    == "The picture will be 1⅓ stops under. The shutter is at its slowest, 30 s. "
      + "The aperture is locked at f/8. The ISO is locked at 100."
  expect text_of(tab, ".advice button")
    == "Use 11 stops of filter | Unlock the aperture | Unlock the ISO"
  tab.click("Unlock the ISO")
  expect readings(tab) == ["30 s", "f/8", "250"]
  expect text_of(tab, ".verdict") == "Correct exposure"
}

test "a shutter that's too slow is offered a filter, but no unlock that wouldn't help" {
  tab = open_tab("/")
  tab.click("Lock ISO")
  turn(tab, :shutter, "2 s")
  expect text_of(tab, ".advice p")
    == "The picture will be 4 stops over. The shutter is held at 2 s, since you turned it last. "
      + "The aperture is at its narrowest, f/22. The ISO is locked at 100."
  expect text_of(tab, ".advice button") == "Use 4 stops of filter | Let the shutter compensate"
  tab.click("Use 4 stops of filter")
  expect readings(tab) == ["2 s", "f/22", "100"]
  expect text_of(tab, ".verdict") == "Correct exposure"
}

test "each of four remedies is shown, and does what it says" {
  tab = open_tab("/")
  tab.click("Lock shutter")
  tab.click("Lock aperture")
  turn(tab, :iso, "125")
  for (remedy, outcome) in [
    ("Use ⅓ stop of filter", "1/60 | f/8 | 125 | ⅓ stop"),
    ("Unlock the shutter", "1/80 | f/8 | 125 | None"),
    ("Unlock the aperture", "1/60 | f/9 | 125 | None"),
    ("Let the ISO compensate", "1/60 | f/8 | 100 | None"),
  ] {
    expect text_of(tab, ".verdict") == "⅓ stop over" and tab.count(css(".advice button")) == 4
    tab.click(remedy)
    expect text_of(tab, ".verdict, .reading") == "Correct exposure | {outcome} | As metered"
    tab.click("Undo")
  }
}

test "undoing a suggested filter brings back the filter that she had chosen" {
  tab = open_tab("/")
  tab.click("Lock aperture")
  tab.click("Lock ISO")
  set_filter(tab, 37)
  tab.click("Use 11 stops of filter")
  tab.click("Undo")
  expect text_of(tab, "#filter .reading") == "12⅓ stops"
}

fn freeze_cyclist_through_filter(tab: BrowserTab) {
  show(tab, :cyclist)
  set_filter(tab, 3)
  turn(tab, :shutter, "1/2500")
}

test "taking the filter off keeps the shutter that freezes the cyclist" {
  tab = open_tab("/")
  freeze_cyclist_through_filter(tab)
  expect exposure(tab) == "1/2500 · f/2.8 · ISO 6400 | 4⅓ stops under"
  tab.click("Take the filter off")
  expect exposure(tab) == "1/2500 · f/2.8 · ISO 6400 | 3⅓ stops under"
  expect text_of(tab, ".motion strong, .role") == "Frozen. | Held | Free | Free"
  expect text_of(tab, ".advice button") == "Let the shutter compensate"
  tab.click("Undo")
  expect text_of(tab, ".verdict, #filter .reading") == "4⅓ stops under | 1 stop"
}

test "an offered filter leaves the shutter held, and the filter's slider frees it" {
  tab = open_tab("/")
  show(tab, :waterfall)
  turn(tab, :shutter, "1 s")
  expect exposure(tab) == "1 s · f/22 · ISO 100 | 3 stops over"
  expect roles(tab) == "Held | Free | Free"
  tab.click("Use 3 stops of filter")
  expect exposure(tab) == "1 s · f/22 · ISO 100 | Correct exposure"
  expect roles(tab) == "Held | Free | Free"
  set_filter(tab, 12)
  expect exposure(tab) == "2 s · f/22 · ISO 100 | Correct exposure"
  expect roles(tab) == "Free | Free | Free"
}

test "the keyboard goes from a remedy to the next one, and from the last to its slider" {
  tab = open_tab("/")
  freeze_cyclist_through_filter(tab)
  tab.press_in("Take the filter off", "enter")
  expect tab.is_focused("Let the shutter compensate")
  tab.press("enter")
  expect exposure(tab) == "1/250 · f/2.8 · ISO 6400 | Correct exposure"
  expect tab.is_focused("Shutter")
}

test "any remedy that ends the miss leaves the keyboard on the slider that it named" {
  set_time_limit(120s)
  tab = open_tab("/")
  move_to_real_browser(tab)
  key = each("enter", "space")
  tab.click("Lock shutter")
  tab.click("Lock aperture")
  turn(tab, :iso, "125")
  for (remedy, slider) in [
    ("Use ⅓ stop of filter", "Dark filter, in stops"),
    ("Unlock the shutter", "Shutter"),
    ("Unlock the aperture", "Aperture"),
    ("Let the ISO compensate", "ISO"),
  ] {
    tab.press_in(remedy, key)
    expect tab.is_focused(slider)
    tab.press("ctrl+z")
  }
}

// The picture is 24 stops under, which no one remedy can make up.
test "any remedy that leaves others on offer leaves the keyboard on the first of them" {
  tab = open_tab("/")
  for lock in ["Lock shutter", "Lock aperture", "Lock ISO"] { tab.click(lock) }
  set_filter(tab, 48)
  set_light(tab, -24)
  for (remedy, next) in [
    ("Take the filter off", "Unlock the shutter"),
    ("Unlock the shutter", "Use 3 stops of filter"),
    ("Unlock the aperture", "Take the filter off"),
    ("Unlock the ISO", "Take the filter off"),
  ] {
    tab.press_in(remedy, "enter")
    expect tab.is_focused(next)
    tab.press("ctrl+z")
  }
}

test "the last remedy leaves the keyboard on its slider, even if the picture is still off" {
  tab = open_tab("/")
  tab.click("ISO 400 film")
  tab.type("Starting shutter", "30 s")
  set_light(tab, -6)
  set_filter(tab, 3)
  tab.press_in("Take the filter off", "enter")
  expect text_of(tab, ".verdict") == "1 stop under" and tab.is_focused("Dark filter, in stops")
}

test "a click or a tap on a remedy doesn't scroll to a slider, though a key does" {
  set_time_limit(120s)
  tab = open_phone()
  tab.resize(700, 200)
  way = each("click", "tap", "key")
  freeze_cyclist_through_filter(tab)
  for remedy in ["Take the filter off", "Let the shutter compensate"] {
    match way {
      "click" => tab.click(remedy)
      "tap" => tab.tap(remedy)
      else => tab.press_in(remedy, "enter")
    }
  }

  slider = tab.bounding_box("Shutter")
  expect text_of(tab, ".verdict") == "Correct exposure"
  expect tab.is_focused("Shutter") == (way == "key")
  expect (slider.y + slider.height > 0.0) == (way == "key")
}

fn waterfall_with(bag: [RealFilter]) -> BrowserTab {
  tab = open_tab("/")
  show(tab, :waterfall)
  tick(tab, bag)
  tab
}

test "an offered stack may overshoot, and names the dial that makes up for it" {
  tab = waterfall_with([:nd8, :nd64, :nd1000])
  turn(tab, :shutter, "2 s")
  expect exposure(tab) == "2 s · f/22 · ISO 100 | 4 stops over"
  expect roles(tab) == "Held | Free | Free"
  tab.click("Use ND64, at f/11")
  expect exposure(tab) == "2 s · f/11 · ISO 100 | Correct exposure"
  expect roles(tab) == "Held | Free | Free" and fitted(tab) == "ND64"
}

test "an offered stack of two names both, and is one step to undo" {
  tab = waterfall_with([:nd8, :nd64, :nd1000])
  tab.click("Lock aperture")
  turn(tab, :shutter, "2 s")
  tab.click("Use ND64 + ND8")
  expect exposure(tab) == "2 s · f/4 · ISO 100 | Correct exposure"
  expect roles(tab) == "Held | Locked | Free"
  expect fitted(tab) == "ND8 | ND64"
  tab.click("Undo")
  expect exposure(tab) == "2 s · f/4 · ISO 100 | 9 stops over"
  expect roles(tab) == "Held | Locked | Free" and fitted(tab) == ""
}

test "a stack that's taken by keyboard leaves the focus on its button, and outlasts a reload" {
  tab = waterfall_with([:nd1000])
  turn(tab, :shutter, "1 s")
  expect exposure(tab) == "1 s · f/22 · ISO 100 | 3 stops over"
  expect roles(tab) == "Held | Free | Free"
  tab.press_in("Use ND1000, at f/2.8 · ISO 200", "enter")
  taken = "1 s · f/2.8 · ISO 200 | Correct exposure"
  expect exposure(tab) == taken and roles(tab) == "Held | Free | Free" and tab.is_focused("ND1000")
  tab.reload()
  expect exposure(tab) == taken and roles(tab) == "Held | Free | Free"
  expect tab.is_checked("ND1000 (10)") and fitted(tab) == "ND1000"
}

test "the keyboard goes to the first filter button, and stays there as that's pressed" {
  set_time_limit(120s)
  tab = waterfall_with([:nd64, :nd2])
  move_to_real_browser(tab)
  turn(tab, :shutter, "2 s")
  tab.press_in("Use ND64, at f/11", each("enter", "space"))
  expect tab.is_focused("ND2") and fitted(tab) == "ND64"
  tab.press("enter")
  expect tab.is_focused("ND2") and fitted(tab) == "ND2 | ND64"
}

test "the offer follows the bag as it fills, and the shutter stays held" {
  tab = waterfall_with([:nd64])
  tab.click("Lock aperture")
  tab.click("Lock ISO")
  turn(tab, :shutter, "1/30")
  others = "Let the shutter compensate | Unlock the aperture"
  expect text_of(tab, ".advice button") == others
  additions: List<(List<RealFilter>, Str)> = [
    ([:nd4, :nd16], "Use ND16"),
    ([:nd2], "Use ND4 + ND2"),
    ([:nd8], "Use ND8"),
  ]
  for (added, offer) in additions {
    tick(tab, added)
    expect text_of(tab, ".advice button") == "{offer} | {others}"
    expect exposure(tab) == "1/30 · f/4 · ISO 100 | 3 stops over"
    expect roles(tab) == "Held | Locked | Locked"
  }

  turn(tab, :shutter, "0.5 s")
  expect text_of(tab, ".verdict, .advice button") == "7 stops over | Use ND64 + ND2 | {others}"
}

test "an offered filter becomes a stack once she has a bag, and leaves a locked shutter alone" {
  tab = open_tab("/")
  turn(tab, :shutter, "1 s")
  tab.click("Lock shutter")
  expect text_of(tab, ".verdict, .advice button:first-child")
    == "3 stops over | Use 3 stops of filter"
  tick(tab, [:nd4, :nd16])
  expect text_of(tab, ".advice button") == "Use ND16, at f/16 | Unlock the shutter"
  tab.click("Use ND16, at f/16")
  expect exposure(tab) == "1 s · f/16 · ISO 100 | Correct exposure"
  expect roles(tab) == "Locked | Free | Free"
  expect text_of(tab, ".count") == "+6 | −2 | 0 | −4 | 0 | 0"
}

test "taking the filters off keeps the shutter that freezes the cyclist" {
  tab = open_tab("/")
  show(tab, :cyclist)
  tick(tab, [:nd2, :polarizer])
  press_filters(tab, [:nd2, :polarizer])
  expect readings(tab) == ["1/5", "f/2.8", "800"]
  turn(tab, :shutter, "1/2500")
  expect exposure(tab) == "1/2500 · f/2.8 · ISO 6400 | 6 stops under"
  expect roles(tab) == "Held | Free | Free"
  tab.click("Take the filters off")
  expect exposure(tab) == "1/2500 · f/2.8 · ISO 6400 | 3⅓ stops under"
  expect roles(tab) == "Held | Free | Free" and fitted(tab) == ""
}

test "a stack that's too dark for even the bulb timer is offered a lighter one" {
  tab = waterfall_with([:nd8, :nd32000])
  tab.click("Bulb timer")
  tab.type("Starting shutter", "1/15")
  tab.type("Starting aperture", "f/11")
  tab.click("Lock aperture")
  tab.click("Lock ISO")
  shown = ".verdict, #shutter .reading, .timer"
  press_filters(tab, [:nd32000])
  expect text_of(tab, shown) == "Correct exposure | 30 min | Set the timer to 34 min 8 s."
  press_filters(tab, [:nd8])
  expect text_of(tab, shown) == "1 stop under | 2 h | Set the timer to 2 h 16 min 32 s."
  expect text_of(tab, ".advice button:first-child") == "Use ND32000, at 30 min"
  tab.click("Back to the start")
  expect readings(tab) == ["1/15", "f/11", "100"] and fitted(tab) == ""
  expect text_of(tab, "#filter button") == "ND8 | ND32000"
}

test "a tab that slept through another's save doesn't take a stack whose button has gone stale" {
  tab = waterfall_with([:nd64])
  turn(tab, :shutter, "2 s")
  write_save(tab, altered_save(tab, `"light":0`, `"light":-3`), is_heard: false)
  tab.click("Use ND64, at f/11")
  expect readings(tab) == ["2 s", "f/22", "100"] and fitted(tab) == ""
  tab.click("Use ND64, at f/8")
  expect readings(tab) == ["2 s", "f/8", "100"]
}
