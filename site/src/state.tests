import random
import test_tabs { BrowserTab, css, open_blank_tab, open_tab, wait }
import ./advice
import ./helpers {
  altered_save, chosen_kit, read_save, readings, set_filter, show, sliders, text_of, turn,
  write_save,
}
import ./plan { Plan }
import ./scales { PerSetting, Setting }
import ./scenes { Scene }

with test_tabs

test "a run of moves on one slider is undone and redone as one step" {
  tab = open_tab("/")
  expect tab.is_disabled("Undo") and tab.is_disabled("Redo")
  turn(tab, :shutter, "1/125")
  turn(tab, :shutter, "1/250")
  turn(tab, :iso, "200")
  tab.press("ctrl+z")
  expect readings(tab) == ["1/250", "f/4", "100"]
  tab.click("Undo")
  expect readings(tab) == ["1/60", "f/8", "100"] and tab.is_disabled("Undo")
  tab.press("ctrl+shift+z")
  tab.click("Redo")
  expect readings(tab) == ["1/500", "f/4", "200"] and tab.is_disabled("Redo")
}

// The arrows beside a ruler are left out, since they move its slider.
test "after a run on any slider, any button is a step of its own to undo" {
  set_time_limit(240s)
  tab = open_tab("/")
  slider = sliders[each(0..sliders.size)]

  // The picture stays under, so that remedies are on offer.
  set_filter(tab, 48)
  tab.type("Change of light, in stops", "3")
  tab.type("Sensor", "APS-C sensor")
  at_first = read_save(tab)
  for button in [
    "Lock ISO",
    "Kit lens",
    "Back to the start",
    "Reset scene",
    css(".advice button:first-child"),
  ] {
    for _ in 0..2 { tab.press_in(slider, "left") }
    after_run = read_save(tab)
    tab.click(button)
    tab.press("ctrl+z")
    expect read_save(tab) == after_run and after_run != at_first
    tab.press("ctrl+z")
    expect read_save(tab) == at_first
  }
}

test "a move after an undo, or in another scene, is a step of its own" {
  tab = open_tab("/")
  set_filter(tab, 3)
  tab.click("Undo")
  set_filter(tab, 6)
  expect tab.is_disabled("Redo") and not tab.is_disabled("Undo")
  show(tab, :waterfall)
  expect tab.is_disabled("Undo")
  set_filter(tab, 9)
  tab.click("Undo")
  expect readings(tab) == ["1/250", "f/4", "100"]
}

test "going back to the start keeps the locks, and resetting the scene frees them" {
  tab = open_tab("/")
  turn(tab, :shutter, "1/250")
  tab.click("Lock shutter")
  set_filter(tab, 9)
  tab.type("Speed", "40")
  tab.click("Back to the start")
  expect text_of(tab, ".reading") == "1/250 | f/4 | 100 | None | As metered"
  tab.click("Reset scene")
  tab.click("Reset scene")
  expect readings(tab) == ["1/60", "f/8", "100"]
  expect not tab.is_disabled("Shutter") and tab.value("Speed") == "18"
  tab.click("Undo")
  expect readings(tab) == ["1/250", "f/4", "100"] and tab.is_disabled("Shutter")
}

test "a reload keeps the scene, its settings and its locks" {
  tab = open_tab("/")
  show(tab, :waterfall)
  set_filter(tab, 30)
  tab.click("Lock shutter")
  tab.reload()
  expect readings(tab) == ["4 s", "f/4", "100"] and tab.is_disabled("Shutter")
}

test "a reload keeps every control, a step that was undone and a scene that was only looked at" {
  tab = open_tab("/")
  for (control, value) in [
    ("Starting ISO", "ISO 200"), ("Distance", "55"), ("Speed", "7"), ("Focal length", "85"),
    ("Sensor", "APS-C sensor"),
  ] {
    tab.type(control, value)
  }

  for button in ["Fast prime", "Darker filter", "Dimmer light", "Lock ISO", "Wider aperture"] {
    tab.click(button)
  }

  shown = text_of(tab, "main")
  tab.click("Reset scene")
  tab.click("Undo")
  show(tab, :cyclist)
  tab.reload()
  expect readings(tab) == ["1/30", "f/2.8", "800"]
  show(tab, :runner)
  expect text_of(tab, "main") == shown and tab.is_disabled("Undo") and tab.is_disabled("Redo")
}

test "two tabs don't move each other's locked settings, or erase each other's scenes" {
  (first, second) = (open_tab("/"), open_tab("/"))
  second.click("Lock shutter")
  turn(first, :aperture, "f/4")
  expect readings(second) == ["1/60", "f/4", "100"] and first.is_disabled("Shutter")
  first.click("Lock shutter")
  show(second, :waterfall)
  set_filter(second, 30)
  first.reload()
  expect readings(first) == ["4 s", "f/4", "100"]
  show(first, :runner)
  expect readings(first) == ["1/250", "f/4", "100"]
}

test "a change in a tab that was left open keeps what another tab has set and locked since" {
  (first, second) = (open_tab("/"), open_tab("/"))
  turn(first, :shutter, "1/1600")
  first.click("Lock shutter")
  second.type("Speed", "19")
  first.reload()
  expect readings(first) == ["1/1600", "f/2.8", "320"] and first.is_disabled("Shutter")
  expect first.value("Speed") == "19"
}

test "an undo or a redo with no step to take doesn't erase another tab's work" {
  (first, second) = (open_tab("/"), open_tab("/"))
  turn(first, :shutter, "1/250")
  first.click("Lock shutter")
  second.press(each("ctrl+z", "ctrl+shift+z"))
  first.reload()
  expect readings(first) == ["1/250", "f/4", "100"] and first.is_disabled("Shutter")
}

test "another tab's change ends a scene's steps to undo, and the next move begins a new one" {
  (first, second) = (open_tab("/"), open_tab("/"))
  set_filter(first, 3)
  second.click("Lock ISO")
  expect first.is_disabled("Undo")
  set_filter(first, 6)
  first.click("Undo")
  expect readings(second) == ["1/30", "f/8", "100"] and second.is_disabled("ISO")
}

test "a tab that slept through another's save still builds on it" {
  tab = open_tab("/")
  set_filter(tab, 3)
  others_save = altered_save(tab, `"filter":3`, `"filter":6`)
  tab.hide()
  write_save(tab, others_save, is_heard: false)
  tab.show()
  tab.click("Lock ISO")
  expect readings(tab) == ["1/15", "f/8", "100"] and tab.is_disabled("ISO")
  tab.reload()
  expect readings(tab) == ["1/15", "f/8", "100"] and tab.is_disabled("ISO")
}

test "an open tab keeps its work when what's saved is cleared or damaged" {
  tab = open_tab("/")
  set_filter(tab, 3)
  write_save(tab, each(none, some("junk")))
  expect readings(tab) == ["1/30", "f/8", "100"] and not tab.is_disabled("Undo")
}

test "the next save puts back a scene that the storage has lost, whether worked on or loaded" {
  set_time_limit(120s)
  tab = open_tab("/")
  tab.click("Kit lens")
  show(tab, :waterfall)
  if each(false, true) { tab.reload() }
  write_save(tab, each(none, some("junk")), is_heard: each(true, false))
  tab.click("Lock ISO")
  expect tab.count(css(".toast")) == 0
  tab.reload()
  expect tab.is_disabled("ISO") and tab.count(css(".toast")) == 0
  show(tab, :runner)
  expect chosen_kit(tab) == "Kit lens"
}

test "putting lost scenes back doesn't overwrite what another tab has saved since" {
  set_time_limit(120s)
  (first, second) = (open_tab("/"), open_tab("/", browser: "other"))
  first.click("Kit lens")
  show(first, :cyclist)
  first.click("Bulb timer")
  second.click("Fast prime")
  write_save(first, read_save(second), is_heard: false)
  show(first, :waterfall)
  first.reload()
  for (shown, kit) in [(Scene.runner, "Fast prime"), (:cyclist, "Bulb timer")] {
    show(first, shown)
    expect chosen_kit(first) == kit
  }
}

test "a tab that couldn't save keeps its work when another tab saves" {
  tab = open_tab("/")
  set_filter(tab, 3)
  others_save = altered_save(tab, `"filter":3`, `"filter":6`)
  tab.set_storage_full(true)
  set_filter(tab, 9)
  tab.set_storage_full(false)
  write_save(tab, others_save)
  tab.click("Lock ISO")
  expect readings(tab) == ["1/8", "f/8", "100"] and tab.is_disabled("ISO")
  expect tab.is_visible("Your changes couldn't be saved on this device.")
}

test "a saved plan that's off the scales, or locked beyond its limits, is set aside" {
  tab = open_tab("/")
  set_filter(tab, 3)
  tab.click("Lock aperture")
  damage = each(`"brightest":70`, `"brightest":5`)
  write_save(tab, altered_save(tab, `"brightest":21`, damage))
  tab.reload()
  expect readings(tab) == ["1/60", "f/8", "100"]
}

test "damage to one saved scene starts the others afresh too" {
  tab = open_tab("/")
  set_filter(tab, 3)
  show(tab, :waterfall)
  set_filter(tab, 6)
  write_save(tab, altered_save(tab, `"filter":6`, `"filter":99`))
  tab.reload()
  expect readings(tab) == ["1/60", "f/8", "100"]
}

const warning = "Your saved work couldn't be read, so all three scenes start afresh."

fn open_on(save: Str?) -> BrowserTab {
  tab = open_blank_tab()
  write_save(tab, save)
  tab.visit("/")
  tab
}

test "a page that opens on a damaged save warns of it, and the next save mends it" {
  tab = open_on("junk")
  wait(1m)
  expect tab.has_text(css(".toast[data-kind=warning]"), warning)
  expect readings(tab) == ["1/60", "f/8", "100"]
  tab.click("Lock ISO")
  expect tab.count(css(".toast")) == 1
  tab.reload()
  expect tab.is_disabled("ISO") and tab.count(css(".toast")) == 0
}

test "any kind of damage is warned of, but not a first visit or a whole save" {
  set_time_limit(120s)
  tab = open_on(none)
  expect tab.count(css(".toast")) == 0
  set_filter(tab, 3)
  whole = read_save(tab) else panic("nothing was saved")
  for save in [
    "",
    "null",
    "[]",
    whole.first_bytes(whole.size - 1),
    whole.replace("runner", "walker"),
    whole.replace(`"filter":3`, `"filter":99`),
    whole,
  ] {
    write_save(tab, save)
    tab.reload()
    expect tab.is_visible(warning) == (save != whole)
    expect readings(tab)[0] == if save == whole { "1/30" } else { "1/60" }
  }
}

test "a plan that was saved with no run still opens, with its locks" {
  tab = open_tab("/")
  text =
    `{"scene":"runner","shoots":[["runner",{"plan":{"start":{"shutter":27,"aperture":12,"iso":3},`
      + `"limits":{"shutter":{"darkest":6,"brightest":60},"aperture":{"darkest":3,"brightest":21},`
      + `"iso":{"darkest":3,"brightest":21}},"locks":{"shutter":true,"aperture":false,"iso":false},`
      + `"filter":0,"light":0,"chosen":{"shutter":27,"aperture":3,"iso":12}},`
      + `"camera":{"sensor":"full_frame","focal_mm":135,"focus_dm":140},"km_per_hour":18}]]}`
  write_save(tab, text)
  tab.reload()
  expect readings(tab) == ["1/60", "f/22", "800"] and tab.is_disabled("Shutter")
  expect tab.count(css(".toast")) == 0
  tab.click("Brighter light")
  expect readings(tab) == ["1/60", "f/22", "640"]
}

test "the dials still work when nothing can be saved" {
  tab = open_tab("/")
  tab.set_storage_full(true)
  set_filter(tab, 3)
  expect readings(tab) == ["1/30", "f/8", "100"]
}

table Press     | label: Str {
  lock_shutter  | "Lock shutter"
  lock_aperture | "Lock aperture"
  lock_iso      | "Lock ISO"
  faster        | "Faster shutter"
  wider         | "Wider aperture"
  higher        | "Higher ISO"
  darker        | "Darker filter"
  film          | "ISO 400 film"
  back          | "Back to the start"
  undo          | "Undo"
  redo          | "Redo"
}

// One long run is far cheaper than many short ones, each of which has to open the page.
test "no button moves a setting that stays locked, not even Undo" {
  set_time_limit(240s)
  tab = open_tab("/")
  var rng = random.new(1), locks_checked = 0
  for _ in 0..120 {
    press = Press.all[rng.below(Press.all.size)]
    if tab.is_disabled(press.label) { continue }
    (before, roles_before) = (readings(tab), tab.texts(css(".role")))
    tab.click(press.label)
    for i, role_now in tab.texts(css(".role")) {
      if roles_before[i] != "Locked" or role_now != "Locked" { continue }
      expect readings(tab)[i] == before[i]
      locks_checked += 1
    }
  }

  expect locks_checked > 50
}

type Effect = act(Action) | reload | nothing

// Uses a control at random, and returns what that should do.
fn use_a_control(tab: BrowserTab, edit rng: random.Rng, locks: PerSetting<Bool>) -> Effect {
  setting = Setting.all[rng.below(3)]
  mark = rng.below(setting.last_mark + 1)
  match rng.below(16) {
    0..=3 => {
      tab.press("ctrl+z")
      :act(:undo)
    }
    4..=6 => {
      tab.press("ctrl+shift+z")
      :act(:redo)
    }
    7..=8 => {
      shown = Scene.all[rng.below(Scene.all.size)]
      show(tab, shown)
      :act(:show(shown))
    }
    9..=12 => {
      tab.click("Lock {setting.noun}")
      :act(:make(:exposure(if locks.at(setting) { :free(setting) } else { :lock(setting) })))
    }
    13..=14 => {
      // A browser sends no event if she picks what a list already shows.
      is_new = tab.value("Starting {setting.noun}") != "{mark}"
      tab.type("Starting {setting.noun}", setting.full_label(mark))
      if is_new { :act(:make(:exposure(:meter(setting, mark)))) } else { :nothing }
    }
    else => {
      tab.reload()
      :reload
    }
  }
}

fn expect_plan(tab: BrowserTab, now: Plan) {
  expect readings(tab) == Setting.all.map(setting => setting.label(now.settings().at(setting)))
  locks = tab.texts(css(".role")).map(text => text == "Locked")
  expect locks == Setting.all.map(setting => now.locks.at(setting))
  expect text_of(tab, ".verdict") == advice.verdict(now.miss())
}

// The claims are about a Session, so this ties the page to one.
test "the page follows a Session through scenes, starts, locks, Undo and reloads" {
  set_time_limit(240s)
  tab = open_tab("/")
  var rng = random.new(each(1, 2, 3)), expected = Session(Notebook {}), locks_checked = 0
  for _ in 0..60 {
    match use_a_control(tab, edit rng, expected.notebook.shoot().plan.locks) {
      :act(action) => expected.act(action)
      :reload => expected = Session(expected.notebook)
      :nothing => {}
    }

    now = expected.notebook.shoot().plan
    expect_plan(tab, now)
    locks_checked += Setting.all.count(setting => now.locks.at(setting))
  }

  expect locks_checked > 15
}

// A scene as if one visit had done all the work on it. Its steps are those of the last tab to work.
type Work { session: Session, last_tab: Int? = none }

fn Work.act(edit self, tab: Int, action: Action) {
  var next = if @last_tab == tab { @session } else { Session(@session.notebook) }
  next.act(action)
  if next.notebook.shoot() != @session.notebook.shoot() { (@session, @last_tab) = (next, tab) }
}

fn scene_in(tab: BrowserTab) -> Scene {
  title = text_of(tab, "[role=tab][aria-selected=true]")
  Scene.all.first_where(shown => shown.title == title) else panic("no scene is showing")
}

test "whatever two tabs do in turn, each builds on all that both have done" {
  set_time_limit(240s)
  tabs = [open_tab("/"), open_tab("/")]
  var rng = random.new(each(1, 2)), handovers = 0
  var works = Scene.all.map(shown => Work { session: Session(Notebook { scene: shown }) })
  for _ in 0..50 {
    at = rng.below(2)
    other_scene = scene_in(tabs[1 - at])
    edit work = works[Int(scene_in(tabs[at]))]
    if work.last_tab == 1 - at { handovers += 1 }
    match use_a_control(tabs[at], edit rng, work.session.notebook.shoot().plan.locks) {
      :act(:show(_)) | :nothing => {}
      :act(action) => work.act(at, action)
      :reload => for edit forgotten in works {
        if forgotten.last_tab == at { forgotten.last_tab = none }
      }
    }

    expect scene_in(tabs[1 - at]) == other_scene
    for tab in tabs {
      expect_plan(tab, works[Int(scene_in(tab))].session.notebook.shoot().plan)
    }
  }

  expect handovers > 5
}
