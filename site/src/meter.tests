import test_tabs { BrowserTab, css, open_tab }
import ./helpers { exposure, set_filter, text_of, turn }

with test_tabs

// The thirds that are lit on the meter, whose tenth bar is zero.
fn lit_thirds(tab: BrowserTab) -> List<Int> {
  List
    .filled_by(19, bar => bar - 9)
    .filter(third => tab.count(css(".lit:nth-child({third + 10})")) == 1)
}

test "a correct exposure lights just the middle bar" {
  tab = open_tab("/")
  turn(tab, :shutter, "1/1000")
  expect exposure(tab) == "1/1000 · f/2.8 · ISO 200 | Correct exposure" and lit_thirds(tab) == [0]
}

test "a picture that's under lights a bar for each third" {
  tab = open_tab("/")
  tab.click("Lock aperture")
  tab.click("Lock ISO")
  set_filter(tab, 37)
  expect text_of(tab, ".verdict") == "1⅓ stops under" and lit_thirds(tab) == [-4, -3, -2, -1, 0]
}

test "the bars stop at three stops over, and the verdict gives the rest" {
  tab = open_tab("/")
  tab.click("Lock ISO")
  turn(tab, :shutter, "2 s")
  expect text_of(tab, ".verdict") == "4 stops over"
  expect lit_thirds(tab) == [0, 1, 2, 3, 4, 5, 6, 7, 8, 9]
}
