import test_tabs { css, open_tab }
import ./helpers { set_filter, style_of, text_of, turn }

with test_tabs

test "the ledger starts with nothing gained or lost" {
  tab = open_tab("/")
  expect text_of(tab, "td:nth-child(2)")
    == "1/60 | f/8 | 100 | none | as metered | Correct exposure"
  expect text_of(tab, ".count") == "0 | 0 | 0 | 0 | 0 | 0"
  expect tab.count(css(".bar i")) == 0
}

test "the ledger lists each change, and adds them up" {
  tab = open_tab("/")
  turn(tab, :shutter, "1/1600")
  tab.click("Lock shutter")
  set_filter(tab, 18)
  tab.click("Brighter light")
  expect text_of(tab, "td:nth-child(1)")
    == "Shutter | Aperture | ISO | Dark filter | Scene light | Balance"
  expect text_of(tab, "td:nth-child(2)")
    == "1/60 → 1/1600 | f/8 → f/2.8 | 100 → 6400 | ND 1.8 | brighter | 1⅓ stops under"
  expect text_of(tab, ".count") == "−4⅔ | +3 | +6 | −6 | +⅓ | −1⅓"
  expect text_of(tab, ".effect") == "÷ 25 | × 8 | × 64 | ÷ 64 | × 1.3 | ÷ 2.5"
}

test "the ledger counts the other way too, and from a start of her own" {
  tab = open_tab("/")
  tab.type("Starting ISO", "ISO 400")
  turn(tab, :aperture, "f/13")
  turn(tab, :iso, "125")
  set_filter(tab, 30)
  tab.click("Dimmer light")
  expect text_of(tab, "td:nth-child(2)")
    == "1/60 → 30 s | f/8 → f/5.6 | 400 → 125 | ND 3.0 | dimmer | Correct exposure"
  expect text_of(tab, ".count") == "+11 | +1 | −1⅔ | −10 | −⅓ | 0"
  set_filter(tab, 1)
  expect text_of(tab, "td:nth-child(2)")
    == "1/60 → 1/5 | f/8 → f/13 | 400 → 125 | ND 0.1 | dimmer | Correct exposure"
  expect text_of(tab, ".count") == "+3⅔ | −1⅓ | −1⅔ | −⅓ | −⅓ | 0"
  expect text_of(tab, "tr:not(:last-child) .effect") == "× 13 | ÷ 2.5 | ÷ 3.2 | ÷ 1.3 | ÷ 1.3"
}

test "a bar has a block for each stop, and a short one for what's left" {
  tab = open_tab("/")
  set_filter(tab, 20)
  expect tab.count(css("tr:nth-child(1) .bar.more i")) == 7
  expect tab.count(css("tr:nth-child(4) .bar.less i")) == 7
  expect style_of(tab, ".bar.less i:first-child") == "width: 15%;"
  expect style_of(tab, ".bar.less i:last-child") == "width: 10%;"
}
