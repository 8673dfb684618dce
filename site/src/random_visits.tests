// Long random visits to the page, in one tab or two, compared with what should come of them.
import random
import test_tabs { BrowserTab, css, open_tab }
import ./advice
import ./helpers { readings, show, text_of }
import ./plan { Plan }
import ./scales { PerSetting, Setting }
import ./scenes { Notebook, Scene }
import ./session { Action, Session }

with test_tabs

table Press     | label: Str {
  lock_shutter  | "Lock shutter"
  lock_aperture | "Lock aperture"
  lock_iso      | "Lock ISO"
  faster        | "Faster shutter"
  wider         | "Wider aperture"
  higher        | "Higher ISO"
  darker        | "Darker filter"
  film          | "ISO 400 film"
  back          | "Back to the start"
  undo          | "Undo"
  redo          | "Redo"
}

// One long run is far cheaper than many short ones, each of which has to open the page.
test "no button moves a setting that stays locked, not even Undo" {
  set_time_limit(240s)
  tab = open_tab("/")
  var rng = random.new(1), locks_checked = 0
  for _ in 0..120 {
    press = Press.all[rng.below(Press.all.size)]
    if tab.is_disabled(press.label) { continue }
    (before, roles_before) = (readings(tab), tab.texts(css(".role")))
    tab.click(press.label)
    for i, role_now in tab.texts(css(".role")) {
      if roles_before[i] != "Locked" or role_now != "Locked" { continue }
      expect readings(tab)[i] == before[i]
      locks_checked += 1
    }
  }

  expect locks_checked > 50
}

type Effect = act(Action) | reload | nothing

// Uses a control at random, and returns what that should do.
fn use_a_control(tab: BrowserTab, edit rng: random.Rng, locks: PerSetting<Bool>) -> Effect {
  setting = Setting.all[rng.below(3)]
  mark = rng.below(setting.last_mark + 1)
  match rng.below(16) {
    0..=3 => {
      tab.press("ctrl+z")
      :act(:undo)
    }
    4..=6 => {
      tab.press("ctrl+shift+z")
      :act(:redo)
    }
    7..=8 => {
      shown = Scene.all[rng.below(Scene.all.size)]
      show(tab, shown)
      :act(:show(shown))
    }
    9..=12 => {
      tab.click("Lock {setting.noun}")
      :act(:make(:exposure(if locks.at(setting) { :free(setting) } else { :lock(setting) })))
    }
    13..=14 => {
      // A browser sends no event if she picks what a list already shows.
      is_new = tab.value("Starting {setting.noun}") != "{mark}"
      tab.type("Starting {setting.noun}", setting.full_label(mark))
      if is_new { :act(:make(:exposure(:set_start(setting, mark)))) } else { :nothing }
    }
    else => {
      tab.reload()
      :reload
    }
  }
}

fn expect_plan(tab: BrowserTab, now: Plan) {
  expect readings(tab) == Setting.all.map(setting => setting.label(now.settings().at(setting)))
  locks = tab.texts(css(".role")).map(text => text == "Locked")
  expect locks == Setting.all.map(setting => now.locks.at(setting))
  expect text_of(tab, ".verdict") == advice.verdict(now.miss())
}

// The claims are about a Session, so this ties the page to one.
test "the page follows a Session through scenes, starts, locks, Undo and reloads" {
  set_time_limit(240s)
  tab = open_tab("/")
  var rng = random.new(each(1, 2, 3)), expected = Session(Notebook {}), locks_checked = 0
  for _ in 0..60 {
    match use_a_control(tab, edit rng, expected.notebook.shoot().plan.locks) {
      :act(action) => expected.act(action)
      :reload => expected = Session(expected.notebook)
      :nothing => {}
    }

    now = expected.notebook.shoot().plan
    expect_plan(tab, now)
    locks_checked += Setting.all.count(setting => now.locks.at(setting))
  }

  expect locks_checked > 15
}

// A scene as if one visit had done all the work on it. Its steps are those of the last tab to work.
type Work { session: Session, last_tab: Int? = none }

fn Work.act(edit self, tab: Int, action: Action) {
  var next = if @last_tab == tab { @session } else { Session(@session.notebook) }
  next.act(action)
  if next.notebook.shoot() != @session.notebook.shoot() { (@session, @last_tab) = (next, tab) }
}

fn scene_in(tab: BrowserTab) -> Scene {
  title = text_of(tab, "[role=tab][aria-selected=true]")
  Scene.all.first_where(shown => shown.title == title) else panic("no scene is showing")
}

test "whatever two tabs do in turn, each builds on all that both have done" {
  set_time_limit(240s)
  tabs = [open_tab("/"), open_tab("/")]
  var rng = random.new(each(1, 2)), handovers = 0
  var works = Scene.all.map(shown => Work { session: Session(Notebook { scene: shown }) })
  for _ in 0..50 {
    at = rng.below(2)
    other_scene = scene_in(tabs[1 - at])
    edit work = works[Int(scene_in(tabs[at]))]
    if work.last_tab == 1 - at { handovers += 1 }
    match use_a_control(tabs[at], edit rng, work.session.notebook.shoot().plan.locks) {
      :act(:show(_)) | :nothing => {}
      :act(action) => work.act(at, action)
      :reload => for edit forgotten in works {
        if forgotten.last_tab == at { forgotten.last_tab = none }
      }
    }

    expect scene_in(tabs[1 - at]) == other_scene
    for tab in tabs {
      expect_plan(tab, works[Int(scene_in(tab))].session.notebook.shoot().plan)
    }
  }

  expect handovers > 5
}
