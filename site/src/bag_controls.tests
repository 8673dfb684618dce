import test_tabs { BrowserTab, css, open_tab }
import ./helpers {
  fitted, move_to_real_browser, open_phone, press_filters, readings, set_filter, set_light, show,
  text_of, tick, ticked, turn,
}

with test_tabs

test "the bag starts empty, and lists each filter with its stops" {
  tab = open_tab("/")
  expect tab.texts(css(".bag label")) == [
    "ND2 (1)", "Polarizer (1⅔)", "ND4 (2)", "ND8 (3)", "ND16 (4)", "ND32 (5)", "ND64 (6)",
    "ND400 (8⅔)", "ND1000 (10)", "ND32000 (15)",
  ]
  expect ticked(tab) == "" and tab.count(css("#filter input")) == 1
}

test "three filters stack, a fourth is refused, and they come off the way that they went on" {
  set_time_limit(120s)
  tab = open_tab("/")
  show(tab, :waterfall)
  tick(tab, [:nd8, :nd64, :nd1000, :polarizer])
  expect text_of(tab, "#filter button") == "Polarizer | ND8 | ND64 | ND1000"
  turn(tab, :aperture, "f/11")
  tab.click("Lock aperture")
  shown = ".summary, .verdict, #filter .reading"
  expect text_of(tab, shown) == "1/30 · f/11 · ISO 100 | Correct exposure | None"
  press_filters(tab, [:nd64])
  expect text_of(tab, shown) == "2 s · f/11 · ISO 100 | Correct exposure | 6 stops"
  press_filters(tab, [:polarizer])
  expect text_of(tab, shown) == "6 s · f/11 · ISO 100 | Correct exposure | 7⅔ stops"
  press_filters(tab, [:nd1000])
  expect text_of(tab, shown) == "30 s · f/11 · ISO 6400 | 1⅔ stops under | 17⅔ stops"
  expect text_of(tab, "td:nth-child(1)")
    == "Shutter | Aperture | ISO | ND1000 | ND64 | Polarizer | Scene light | Balance"
  expect text_of(tab, ".count") == "+13 | −3 | +6 | −10 | −6 | −1⅔ | 0 | −1⅔"
  expect text_of(tab, ".advice button") == "Use ND1000, at ISO 100 | Unlock the aperture"

  before = text_of(tab, "main")
  expect not tab.is_visible("Three filters at most. Take one off first.")
  press_filters(tab, [:nd8])
  expect tab.is_visible("Three filters at most. Take one off first.")
  expect text_of(tab, "main") == before and fitted(tab) == "Polarizer | ND64 | ND1000"

  press_filters(tab, [:nd64, :polarizer, :nd1000])
  expect readings(tab) == ["1/30", "f/11", "100"] and fitted(tab) == ""
  tab.click("Undo")
  expect readings(tab) == ["30 s", "f/11", "100"] and fitted(tab) == "ND1000"
}

test "the slider gives way to the bag and comes back, in that scene alone" {
  tab = open_tab("/")
  shown = "#shutter .reading, #filter .reading"
  set_filter(tab, 6)
  expect text_of(tab, shown) == "1/15 | 2 stops"
  tick(tab, [:nd8])
  expect text_of(tab, shown) == "1/60 | None" and tab.count(css("#filter input")) == 0
  press_filters(tab, [:nd8])
  expect text_of(tab, shown) == "1/8 | 3 stops"
  show(tab, :waterfall)
  expect ticked(tab) == "" and tab.count(css("#filter input")) == 1
  show(tab, :runner)
  expect ticked(tab) == "ND8 (3)"
  tick(tab, [:nd8])
  expect text_of(tab, shown) == "1/60 | None" and tab.value("Dark filter, in stops") == "0"
  for _ in 0..3 { tab.press("ctrl+z") }
  expect text_of(tab, shown) == "1/15 | 2 stops" and tab.value("Dark filter, in stops") == "6"
  expect ticked(tab) == ""
}

test "a kit keeps the stack, going back to the start keeps the bag, and a reset keeps neither" {
  tab = open_tab("/")
  tick(tab, [:nd2, :nd8])
  press_filters(tab, [:nd8])
  tab.click("Kit lens")
  expect ticked(tab) == "ND2 (1) | ND8 (3)" and fitted(tab) == "ND8"
  tab.click("Back to the start")
  expect ticked(tab) == "ND2 (1) | ND8 (3)" and fitted(tab) == ""
  tab.click("Undo")
  tab.click("Reset scene")
  expect ticked(tab) == "" and tab.value("Dark filter, in stops") == "0"
  tab.click("Undo")
  expect ticked(tab) == "ND2 (1) | ND8 (3)" and fitted(tab) == "ND8"
}

fn expect_all_to_fit(tab: BrowserTab) {
  for width in [1400, 1100, 900, 760, 600, 480, 390, 360, 340, 320] {
    tab.resize(width, 740)
    for part in [
      "html", ".meter", ".panel", ".heading", "div:has(> table)", ".bag label", ".advice button",
    ] {
      expect not tab.overflows_horizontally(css(part))
    }
  }
}

test "the longest offer fits at any width, and a finger can take it" {
  set_time_limit(240s)
  tab = open_phone(width: 320)
  for (list, label) in [
    ("Shutter, slowest", "1.6 min"), ("Shutter, fastest", "1.3 min"),
    ("Aperture, narrowest", "f/3.2"),
    ("ISO, highest", "ISO 102400"), ("ISO, lowest", "ISO 80000"),
    ("Starting shutter", "1/32000"), ("Starting aperture", "f/5.6"),
  ] {
    tab.type(list, label)
  }

  for box in ["ND400 (8⅔)", "ND1000 (10)", "ND32000 (15)"] { tab.tap(box) }
  expect_all_to_fit(tab)
  tab.tap("Use ND32000 + ND1000 + ND400, at 1.6 min · f/2.8 · ISO 102400")
  expect readings(tab) == ["1.6 min", "f/2.8", "102400"]
}

test "a full bag and the largest miss fit at any width" {
  set_time_limit(240s)
  tab = open_phone(width: 320)
  for (list, label) in [
    ("Shutter, fastest", "1/32000"),
    ("Shutter, slowest", "1/32000"),
    ("Aperture, narrowest", "f/32"),
    ("Aperture, widest", "f/32"),
    ("ISO, lowest", "ISO 50"),
    ("ISO, highest", "ISO 50"),
    ("Starting shutter", "2 h"),
    ("Starting aperture", "f/1"),
    ("Starting ISO", "ISO 102400"),
  ] {
    tab.type(list, label)
  }

  tick(tab, RealFilter.all)
  for button in ["ND400", "ND1000", "ND32000"] { tab.tap(button) }
  set_light(tab, -24)
  expect text_of(tab, ".verdict, #filter .reading") == "90⅔ stops under | 33⅔ stops"
  expect_all_to_fit(tab)
  tab.type("Starting shutter", "1.3 min")
  expect_all_to_fit(tab)
}

test "a box that's ticked by keyboard follows Undo and Redo" {
  tab = open_tab("/")
  move_to_real_browser(tab)
  tab.press_in("ND8 (3)", "space")
  expect tab.is_checked("ND8 (3)") and tab.is_focused("ND8 (3)")
  tab.press("ctrl+z")
  expect not tab.is_checked("ND8 (3)")
  tab.press("ctrl+shift+z")
  expect tab.is_checked("ND8 (3)")
}
