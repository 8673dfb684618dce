import test_tabs { css, open_tab }
import ./helpers { exposure, open_phone, readings, set_filter, show, text_of, turn }

with test_tabs

test "README.md's example runs as it's shown" {
  set_time_limit(120s)
  tab = open_tab("/")
  expect exposure(tab) == "1/60 · f/8 · ISO 100 | Correct exposure"
  turn(tab, :shutter, "1/1600")
  expect exposure(tab) == "1/1600 · f/2.8 · ISO 320 | Correct exposure"
  tab.click("Lock shutter")
  tab.click("Kit lens")
  expect exposure(tab) == "1/1600 · f/5.6 · ISO 1250 | Correct exposure"
  expect text_of(tab, ".motion strong") == "Frozen."
  expect text_of(tab, ".depth") == "Sharp from 12.4 m to 16.1 m, a depth of 3.68 m"
  set_filter(tab, 9)
  expect exposure(tab) == "1/1600 · f/5.6 · ISO 3200 | 1⅔ stops under"
  expect text_of(tab, ".advice button") == "Use 1⅓ stops of filter | Unlock the shutter"
  tab.click("Use 1⅓ stops of filter")
  expect exposure(tab) == "1/1600 · f/5.6 · ISO 3200 | Correct exposure"
}

test "each scene keeps its own settings and locks" {
  tab = open_tab("/")
  turn(tab, :shutter, "1/500")
  tab.click("Lock shutter")
  show(tab, :waterfall)
  expect readings(tab) == ["1/250", "f/4", "100"]
  expect text_of(tab, ".thing") == "Ferns out of focus | Waterfall in focus | Pines out of focus"
  set_filter(tab, 30)
  expect readings(tab) == ["4 s", "f/4", "100"]
  show(tab, :runner)
  expect readings(tab) == ["1/500", "f/2.8", "100"] and tab.is_disabled("Shutter")
}

test "the runner's brief can be met by doing what it says" {
  tab = open_tab("/")
  expect text_of(tab, ".met b") == "Well exposed"
  turn(tab, :shutter, "1/1600")
  expect text_of(tab, ".met b") == "Frozen | Well exposed"
}

test "a goal isn't met by a third of a stop too much or too little" {
  tab = open_tab("/")
  turn(tab, :shutter, "1/1600")
  tab.click("Lock aperture")
  tab.click("Lock ISO")
  turn(tab, :shutter, "1/1250")
  expect text_of(tab, ".met b, .verdict") == "⅓ stop over"
  turn(tab, :shutter, "1/2000")
  expect text_of(tab, ".met b, .verdict") == "Frozen | ⅓ stop under"
}

// The ferns are at 4.5 m. The zone begins at 4.84 m for f/8, 4.58 m for f/9 and 4.32 m for f/10.
test "the waterfall's brief can be met by doing what it says" {
  tab = open_tab("/")
  show(tab, :waterfall)
  turn(tab, :aperture, "f/9")
  expect text_of(tab, ".met b") == "Well exposed"
  tab.click("Narrower aperture")
  tab.click("Lock aperture")
  set_filter(tab, 15)
  expect text_of(tab, ".met b") == "Sharp foreground | Well exposed"
  tab.click("Darker filter")
  expect readings(tab) == ["1 s", "f/10", "100"]
  expect text_of(tab, ".met b") == "Sharp foreground | 1 s or longer | Well exposed"
}

test "the cyclist's brief can be met with a fast prime, but not with the zoom" {
  tab = open_tab("/")
  show(tab, :cyclist)
  turn(tab, :shutter, "1/2500")
  expect text_of(tab, ".met b, .verdict") == "Frozen | 3⅓ stops under"
  tab.click("Fast prime")
  expect readings(tab) == ["1/2500", "f/1.4", "16000"]
  expect text_of(tab, ".met b") == "Frozen | Well exposed"
}

test "the page fits a phone, and its verdict stays in view" {
  tab = open_tab("/")
  tab.resize(360, 740)
  turn(tab, :shutter, "1/8000")
  tab.click("Lock shutter")
  set_filter(tab, 47)
  tab.click("Kit lens")
  expect not tab.overflows_horizontally(css("html"))
  expect not tab.overflows_horizontally(css("div:has(> table)"))
  expect 0.0 < tab.bounding_box(css(".verdict")).y < 370.0
  turn(tab, :iso, "6400")
  expect not tab.overflows_horizontally(css("#iso .role"))
}

test "a small phone shows the whole verdict" {
  tab = open_phone(width: 320)
  tab.click("Fast prime")
  turn(tab, :shutter, "1/8000")
  tab.click("Lock shutter")
  set_filter(tab, 47)
  expect exposure(tab) == "1/8000 · f/1.4 · ISO 25600 | 9⅔ stops under"
  expect not tab.overflows_horizontally(css(".meter"))
}

test "no figure is cut off at any width, even when each is at its longest" {
  set_time_limit(240s)
  tab = open_phone()
  for (list, label) in [
    ("Shutter, fastest", "1/32000"), ("ISO, highest", "ISO 102400"), ("ISO, lowest", "ISO 102400"),
    ("Starting shutter", "1/32000"), ("Starting aperture", "f/5.6"), ("Starting ISO", "ISO 102400"),
  ] {
    tab.type(list, label)
  }

  tab.click("Lock aperture")
  turn(tab, :shutter, "1/25000")
  tab.click("Lock shutter")
  set_filter(tab, 48)
  tab.type("Change of light, in stops", "0")
  for width in [320, 340, 360, 390, 420, 480, 600, 759, 760, 900, 1100, 1400] {
    tab.resize(width, 740)
    expect not tab.overflows_horizontally(css("html, .meter, .panel, .heading, div:has(> table)"))

    // A list shortens its text without overflowing, so these are the pixels that each label needs.
    for (name, needed) in [
      ("Starting shutter", 100.0), ("Starting aperture", 75.0), ("Starting ISO", 128.0),
      ("Shutter,", 91.0), ("Aperture,", 68.0), ("ISO,", 115.0),
    ] {
      expect tab.bounding_boxes(css("select[aria-label^='{name}']")).all(box => box.width >= needed)
    }
  }
}

test "the motion report doesn't shift the dials below it, or cover the one that has the focus" {
  set_time_limit(240s)
  tab = open_phone()
  tab.click("ISO 400 film")
  turn(tab, :shutter, "1/1000")
  for width in [320, 360, 390, 420, 459, 480, 600, 759] {
    tab.resize(width, 740)

    // These give the shortest report and a longest one.
    tab.type("Speed", "0")
    height = tab.bounding_box(css(".motion")).height
    tab.type("Speed", "18")
    expect tab.bounding_box(css(".motion")).height.is_near(height, 0.5)

    tab.focus("Shutter")
    report = tab.bounding_box(css(".motion"))
    expect tab.bounding_box("Shutter").y >= report.y + report.height
  }
}

test "no run of clicks and typing breaks the page" {
  set_time_limit(120s)
  tab = open_tab("/")
  tab.run_random_steps(60)
}
