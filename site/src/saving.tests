// What a reload brings back, from today's saves, older ones, and storage that's lost or damaged.
import test_tabs { BrowserTab, css, open_blank_tab, open_tab, wait }
import ./helpers {
  altered_save, chosen_kit, exposure, press_filters, read_save, readings, roles, set_filter, show,
  text_of, tick, ticked, turn, write_save,
}
import ./scenes { Scene }

with test_tabs

const warning = "Your saved work couldn't be read, so all three scenes start afresh."

fn open_on(save: Str?) -> BrowserTab {
  tab = open_blank_tab()
  write_save(tab, save)
  tab.visit("/")
  tab
}

test "a reload keeps the scene, its settings and its locks" {
  tab = open_tab("/")
  show(tab, :waterfall)
  set_filter(tab, 30)
  tab.click("Lock shutter")
  tab.reload()
  expect readings(tab) == ["4 s", "f/4", "100"] and tab.is_disabled("Shutter")
}

test "a reload keeps every control, a step that was undone and a scene that was only looked at" {
  tab = open_tab("/")
  for (control, value) in [
    ("Starting ISO", "ISO 200"), ("Distance", "55"), ("Speed", "7"), ("Focal length", "85"),
    ("Sensor", "APS-C sensor"),
  ] {
    tab.type(control, value)
  }

  for button in ["Fast prime", "Darker filter", "Dimmer light", "Lock ISO", "Wider aperture"] {
    tab.click(button)
  }

  shown = text_of(tab, "main")
  tab.click("Reset scene")
  tab.click("Undo")
  show(tab, :cyclist)
  tab.reload()
  expect readings(tab) == ["1/30", "f/2.8", "800"]
  show(tab, :runner)
  expect text_of(tab, "main") == shown and tab.is_disabled("Undo") and tab.is_disabled("Redo")
}

// She had ticked ND8, turned the ISO to 1600 and fitted ND8, and then turned the waterfall's
// shutter to 1 s. It's written out so that a change to the way of saving can't change this too.
const save_with_runs =
  `{"scene":"waterfall","shoots":[["runner",{"plan":{"start":{"shutter":27,"aperture":12,"iso":3},`
    + `"limits":{"shutter":{"darkest":6,"brightest":60},"aperture":{"darkest":3,"brightest":21},`
    + `"iso":{"darkest":3,"brightest":21}},"locks":{"shutter":false,"aperture":false,"iso":false},`
    + `"bag":{"owned":["nd8"],"fitted":["nd8"]},"filter":9,"light":0,`
    + `"chosen":{"shutter":15,"aperture":12,"iso":15},"run":"filter"},`
    + `"camera":{"sensor":"full_frame","focal_mm":135,"focus_dm":140},"km_per_hour":18}],`
    + `["waterfall",{"plan":{"start":{"shutter":21,"aperture":18,"iso":3},`
    + `"limits":{"shutter":{"darkest":6,"brightest":60},"aperture":{"darkest":3,"brightest":21},`
    + `"iso":{"darkest":3,"brightest":21}},"locks":{"shutter":false,"aperture":false,"iso":false},`
    + `"bag":{"owned":[],"fitted":[]},"filter":0,"light":0,"held":"shutter",`
    + `"chosen":{"shutter":45,"aperture":18,"iso":3},"run":{"dial":"shutter"}},`
    + `"camera":{"sensor":"full_frame","focal_mm":50,"focus_dm":90},"km_per_hour":14}]]}`

test "a bag, a held dial and a run are saved as they always have been" {
  set_time_limit(120s)
  tab = open_tab("/")
  tick(tab, [:nd8])
  turn(tab, :iso, "1600")
  press_filters(tab, [:nd8])
  expect readings(tab) == ["1/125", "f/8", "1600"]
  show(tab, :waterfall)
  turn(tab, :shutter, "1 s")
  expect read_save(tab) == save_with_runs
}

test "a save opens with its dial still held, and its run still under way" {
  set_time_limit(120s)
  tab = open_on(save_with_runs)
  expect tab.count(css(".toast")) == 0
  expect exposure(tab) == "1 s · f/22 · ISO 100 | 3 stops over"
  expect roles(tab) == "Held | Free | Free"
  show(tab, :runner)
  press_filters(tab, [:nd8])
  expect readings(tab) == ["1/1000", "f/8", "1600"]
}

test "a plan that was saved with no run still opens, with its locks" {
  tab = open_tab("/")
  text =
    `{"scene":"runner","shoots":[["runner",{"plan":{"start":{"shutter":27,"aperture":12,"iso":3},`
      + `"limits":{"shutter":{"darkest":6,"brightest":60},"aperture":{"darkest":3,"brightest":21},`
      + `"iso":{"darkest":3,"brightest":21}},"locks":{"shutter":true,"aperture":false,"iso":false},`
      + `"filter":0,"light":0,"chosen":{"shutter":27,"aperture":3,"iso":12}},`
      + `"camera":{"sensor":"full_frame","focal_mm":135,"focus_dm":140},"km_per_hour":18}]]}`
  write_save(tab, text)
  tab.reload()
  expect readings(tab) == ["1/60", "f/22", "800"] and tab.is_disabled("Shutter")
  expect tab.count(css(".toast")) == 0
  tab.click("Brighter light")
  expect readings(tab) == ["1/60", "f/22", "640"]
}

test "a plan that was saved before there were bags opens as it was" {
  tab = open_tab("/")
  text =
    `{"scene":"runner","shoots":[["runner",{"plan":{"start":{"shutter":27,"aperture":12,"iso":3},`
      + `"limits":{"shutter":{"darkest":6,"brightest":72},"aperture":{"darkest":3,"brightest":18},`
      + `"iso":{"darkest":0,"brightest":21}},"locks":{"shutter":false,"aperture":true,"iso":false},`
      + `"filter":48,"light":0,"chosen":{"shutter":27,"aperture":12,"iso":3},"run":"filter"},`
      + `"camera":{"sensor":"full_frame","focal_mm":135,"focus_dm":140},"km_per_hour":18}]]}`
  write_save(tab, text)
  tab.reload()
  expect readings(tab) == ["8 min", "f/8", "200"] and tab.is_disabled("Aperture")
  expect ticked(tab) == "" and tab.value("Dark filter, in stops") == "48"
}

test "the dials still work when nothing can be saved" {
  tab = open_tab("/")
  tab.set_storage_full(true)
  set_filter(tab, 3)
  expect readings(tab) == ["1/30", "f/8", "100"]
}

test "an open tab keeps its work when what's saved is cleared or damaged" {
  tab = open_tab("/")
  set_filter(tab, 3)
  write_save(tab, each(none, some("junk")))
  expect readings(tab) == ["1/30", "f/8", "100"] and not tab.is_disabled("Undo")
}

test "the next save puts back a scene that the storage has lost, whether worked on or loaded" {
  set_time_limit(120s)
  tab = open_tab("/")
  tab.click("Kit lens")
  show(tab, :waterfall)
  if each(false, true) { tab.reload() }
  write_save(tab, each(none, some("junk")), is_heard: each(true, false))
  tab.click("Lock ISO")
  expect tab.count(css(".toast")) == 0
  tab.reload()
  expect tab.is_disabled("ISO") and tab.count(css(".toast")) == 0
  show(tab, :runner)
  expect chosen_kit(tab) == "Kit lens"
}

test "putting lost scenes back doesn't overwrite what another tab has saved since" {
  set_time_limit(120s)
  (first, second) = (open_tab("/"), open_tab("/", browser: "other"))
  first.click("Kit lens")
  show(first, :cyclist)
  first.click("Bulb timer")
  second.click("Fast prime")
  write_save(first, read_save(second), is_heard: false)
  show(first, :waterfall)
  first.reload()
  for (shown, kit) in [(Scene.runner, "Fast prime"), (:cyclist, "Bulb timer")] {
    show(first, shown)
    expect chosen_kit(first) == kit
  }
}

test "a saved plan that's off the scales, or locked beyond its limits, is set aside" {
  tab = open_tab("/")
  set_filter(tab, 3)
  tab.click("Lock aperture")
  damage = each(`"brightest":70`, `"brightest":5`)
  write_save(tab, altered_save(tab, `"brightest":21`, damage))
  tab.reload()
  expect readings(tab) == ["1/60", "f/8", "100"]
}

test "a saved total that isn't its stack's is set aside" {
  tab = open_tab("/")
  tick(tab, [:nd8])
  press_filters(tab, [:nd8])
  write_save(tab, altered_save(tab, `"filter":9`, `"filter":6`))
  tab.reload()
  expect readings(tab) == ["1/60", "f/8", "100"] and ticked(tab) == ""
}

test "damage to one saved scene starts the others afresh too" {
  tab = open_tab("/")
  set_filter(tab, 3)
  show(tab, :waterfall)
  set_filter(tab, 6)
  write_save(tab, altered_save(tab, `"filter":6`, `"filter":99`))
  tab.reload()
  expect readings(tab) == ["1/60", "f/8", "100"]
}

test "a page that opens on a damaged save warns of it, and the next save mends it" {
  tab = open_on("junk")
  wait(1m)
  expect tab.has_text(css(".toast[data-kind=warning]"), warning)
  expect readings(tab) == ["1/60", "f/8", "100"]
  tab.click("Lock ISO")
  expect tab.count(css(".toast")) == 1
  tab.reload()
  expect tab.is_disabled("ISO") and tab.count(css(".toast")) == 0
}

test "any kind of damage is warned of, but not a first visit or a whole save" {
  set_time_limit(120s)
  tab = open_on(none)
  expect tab.count(css(".toast")) == 0
  set_filter(tab, 3)
  whole = read_save(tab) else panic("nothing was saved")
  for save in [
    "",
    "null",
    "[]",
    whole.first_bytes(whole.size - 1),
    whole.replace("runner", "walker"),
    whole.replace(`"filter":3`, `"filter":99`),
    whole,
  ] {
    write_save(tab, save)
    tab.reload()
    expect tab.is_visible(warning) == (save != whole)
    expect readings(tab)[0] == if save == whole { "1/30" } else { "1/60" }
  }
}
