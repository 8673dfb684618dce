// Two browser tabs that share one save.
import test_tabs { open_tab }
import ./helpers {
  altered_save, fitted, press_filters, readings, set_filter, show, tick, ticked, turn, write_save,
}

with test_tabs

test "two tabs don't move each other's locked settings, or erase each other's scenes" {
  (first, second) = (open_tab("/"), open_tab("/"))
  second.click("Lock shutter")
  turn(first, :aperture, "f/4")
  expect readings(second) == ["1/60", "f/4", "100"] and first.is_disabled("Shutter")
  first.click("Lock shutter")
  show(second, :waterfall)
  set_filter(second, 30)
  first.reload()
  expect readings(first) == ["4 s", "f/4", "100"]
  show(first, :runner)
  expect readings(first) == ["1/250", "f/4", "100"]
}

test "a change in a tab that was left open keeps what another tab has set and locked since" {
  (first, second) = (open_tab("/"), open_tab("/"))
  turn(first, :shutter, "1/1600")
  first.click("Lock shutter")
  second.type("Speed", "19")
  first.reload()
  expect readings(first) == ["1/1600", "f/2.8", "320"] and first.is_disabled("Shutter")
  expect first.value("Speed") == "19"
}

test "an undo or a redo with no step to take doesn't erase another tab's work" {
  (first, second) = (open_tab("/"), open_tab("/"))
  turn(first, :shutter, "1/250")
  first.click("Lock shutter")
  second.press(each("ctrl+z", "ctrl+shift+z"))
  first.reload()
  expect readings(first) == ["1/250", "f/4", "100"] and first.is_disabled("Shutter")
}

test "another tab's change ends a scene's steps to undo, and the next move begins a new one" {
  (first, second) = (open_tab("/"), open_tab("/"))
  set_filter(first, 3)
  second.click("Lock ISO")
  expect first.is_disabled("Undo")
  set_filter(first, 6)
  first.click("Undo")
  expect readings(second) == ["1/30", "f/8", "100"] and second.is_disabled("ISO")
}

test "a tab that slept through another's save still builds on it" {
  tab = open_tab("/")
  set_filter(tab, 3)
  others_save = altered_save(tab, `"filter":3`, `"filter":6`)
  tab.hide()
  write_save(tab, others_save, is_heard: false)
  tab.show()
  tab.click("Lock ISO")
  expect readings(tab) == ["1/15", "f/8", "100"] and tab.is_disabled("ISO")
  tab.reload()
  expect readings(tab) == ["1/15", "f/8", "100"] and tab.is_disabled("ISO")
}

test "a tab that couldn't save keeps its work when another tab saves" {
  tab = open_tab("/")
  set_filter(tab, 3)
  others_save = altered_save(tab, `"filter":3`, `"filter":6`)
  tab.set_storage_full(true)
  set_filter(tab, 9)
  tab.set_storage_full(false)
  write_save(tab, others_save)
  tab.click("Lock ISO")
  expect readings(tab) == ["1/8", "f/8", "100"] and tab.is_disabled("ISO")
  expect tab.is_visible("Your changes couldn't be saved on this device.")
}

test "two tabs share a bag and its stack, and can't fit four between them" {
  (first, second) = (open_tab("/"), open_tab("/"))
  tick(first, [:nd2, :nd4])
  tick(second, [:nd8, :nd16])
  press_filters(first, [:nd8, :nd16])
  press_filters(second, [:nd2, :nd4])
  expect fitted(first) == "ND2 | ND8 | ND16" and fitted(second) == fitted(first)
  tick(first, [:nd8])
  expect ticked(second) == "ND2 (1) | ND4 (2) | ND16 (4)" and fitted(second) == "ND2 | ND16"
  expect readings(second) == ["0.5 s", "f/8", "100"]
}
