import test_tabs { open_tab, role }
import ./helpers { readings, set_filter, text_of, turn }

with test_tabs

test "each scene keeps its own settings and locks" {
  tab = open_tab("/")
  turn(tab, :shutter, "1/500")
  tab.click("Lock shutter")
  tab.click(role(:tab, "Waterfall"))
  expect readings(tab) == ["1/250", "f/4", "100"]
  expect text_of(tab, ".thing") == "Ferns out of focus | Waterfall in focus | Pines out of focus"
  set_filter(tab, 30)
  expect readings(tab) == ["4 s", "f/4", "100"]
  tab.click(role(:tab, "Runner"))
  expect readings(tab) == ["1/500", "f/2.8", "100"] and tab.is_disabled("Shutter")
}
