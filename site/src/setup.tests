import test_tabs { BrowserTab, css, open_tab }
import ./helpers {
  chosen_kit, exposure, move_to_real_browser, readings, roles, set_filter, text_of, turn,
}
import ./scales { Setting }

with test_tabs

test "a new start moves the free settings to it, and keeps the filter and the locks" {
  tab = open_tab("/")
  set_filter(tab, 9)
  tab.type("Starting shutter", "1/250")
  tab.type("Starting aperture", "f/11")
  expect readings(tab) == ["1/30", "f/11", "100"]
  tab.click("Lock ISO")
  tab.type("Starting ISO", "ISO 400")
  expect readings(tab) == ["1/8", "f/11", "100"]
}

test "a start that the equipment can't reach is matched another way" {
  tab = open_tab("/")
  tab.type("Starting aperture", "f/1.4")
  expect readings(tab) == ["1/15", "f/2.8", "100"]
  expect text_of(tab, ".verdict") == "Correct exposure"
}

test "the equipment's limits decide how far under the picture is" {
  tab = open_tab("/")
  turn(tab, :shutter, "1/1000")
  tab.click("Kit lens")
  expect readings(tab) == ["1/1000", "f/5.6", "800"]
  expect chosen_kit(tab) == "Kit lens"
  tab.type("ISO, highest", "ISO 500")
  expect text_of(tab, ".verdict") == "⅔ stop under"
  expect tab.count(css(".kits [aria-pressed=true]")) == 0
  tab.type("Shutter, fastest", "1/800")
  expect exposure(tab) == "1/800 · f/5.6 · ISO 500 | ⅓ stop under"
}

fn limits_shown(tab: BrowserTab, setting: Setting) -> Text {
  [setting.darkest, setting.brightest]
    .map(end => {
      setting.label(tab.value("{setting.title}, {end}").to_int() else panic("that isn't a mark"))
    })
    .join(" to ")
}

test "each kit sets all six limits" {
  tab = open_tab("/")
  for (kit, limits) in [
    ("Kit lens", "1/4000 to 30 s, f/22 to f/5.6, 100 to 3200"),
    ("Fast prime", "1/8000 to 30 s, f/16 to f/1.4, 100 to 25600"),
    ("Bulb timer", "1/8000 to 2 h, f/22 to f/4, 50 to 6400"),
    ("ISO 400 film", "1/1000 to 1 s, f/16 to f/2, 400 to 400"),
    ("f/2.8 zoom", "1/8000 to 30 s, f/22 to f/2.8, 100 to 6400"),
  ] {
    tab.click(kit)
    expect Setting.all.map(setting => limits_shown(tab, setting)).join(", ") == limits
  }
}

test "no equipment can be chosen that would move a locked setting" {
  tab = open_tab("/")
  turn(tab, :aperture, "f/2.8")
  tab.click("Lock aperture")
  tab.click("Kit lens")
  expect tab.is_visible("Kit lens can't reach f/2.8. Unlock the aperture first.")
  expect readings(tab) == ["1/500", "f/2.8", "100"]
  expect tab.texts(css("[aria-label='Aperture, widest'] option")).first() == "f/2.8"
  expect tab.texts(css("[aria-label='Aperture, narrowest'] option")).last() == "f/2.8"
}

// A browser clamps a slider to its old range if the value is set before the new one.
test "the sliders and the lists follow a change of equipment" {
  tab = open_tab("/")
  move_to_real_browser(tab)
  tab.click("ISO 400 film")
  turn(tab, :shutter, "1/1000")
  tab.click("Lock shutter")
  set_filter(tab, 24)
  tab.click("Fast prime")
  expect readings(tab) == ["1/1000", "f/1.4", "12800"]
  expect [tab.value("Aperture"), tab.value("ISO")] == ["27", "24"]
  expect [tab.value("ISO, lowest"), tab.value("ISO, highest")] == ["3", "27"]
  tab.press_in("ISO", "right")
  expect readings(tab) == ["1/1000", "f/1.6", "16000"]
}

test "wider limits send a held dial back to where she turned it, even after a reload" {
  tab = open_tab("/")
  turn(tab, :shutter, "1/2000")
  tab.click("ISO 400 film")
  expect readings(tab) == ["1/1000", "f/4", "400"] and roles(tab) == "Held | Free | Free"
  tab.reload()
  tab.click("Fast prime")
  expect readings(tab) == ["1/2000", "f/1.4", "100"] and roles(tab) == "Held | Free | Free"
}

test "the darkest filter needs the bulb's timer, and with the zoom the other dials take over" {
  tab = open_tab("/")
  tab.click("Bulb timer")
  set_filter(tab, 48)
  expect readings(tab) == ["15 min", "f/8", "100"]
  expect text_of(tab, ".timer") == "Set the timer to 17 min 4 s."
  expect text_of(tab, "tr:nth-child(4) :is(td:nth-child(2), .effect)") == "ND 4.8 | ÷ 65,536"
  tab.click("f/2.8 zoom")
  expect exposure(tab) == "30 s · f/2.8 · ISO 400 | Correct exposure"
  expect text_of(tab, ".timer") == ""
}
