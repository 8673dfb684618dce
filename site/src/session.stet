// One visit to the page: the work on each scene, and the steps that can be undone. All that the
// photographer does here goes through `Session.act`, and what she does in other tabs arrives by
// `Session.catch_up`.
import extra/undo { History }
import ./optics { Camera, Decimeters, FocalLength, Sensor, Speed }
import ./plan { Change, Plan }
import ./scales { Setting }
import ./scenes { Notebook, Scene, Shoot }

// A change to the scene that's showing.
pub type Edit =
  | exposure(Change)
  | distance(Decimeters)
  | focal_length(FocalLength)
  | sensor(Sensor)
  | speed(Speed)
  | reset_scene

// An edit that's made is always a step of its own. One that's slid may join the last.
pub type Action = show(Scene) | make(Edit) | slide(Edit) | copy_equipment | undo | redo

type Slider = dial(Setting) | filter | light | distance | focal_length | speed

pub type Session {
  pub readonly notebook: Notebook,
  histories: Map<Scene, History<Shoot>> = Map(),

  // A run of moves on one slider is a single step to undo.
  last_slider: Slider? = none,
}

pub fn Session.new(take notebook: Notebook) -> Session {
  claim identical(result.notebook, notebook)

  Session { notebook }
}

pub fn Session.can_undo(self) -> Bool { @histories.get(@notebook.scene)?.can_undo() else false }

pub fn Session.can_redo(self) -> Bool { @histories.get(@notebook.scene)?.can_redo() else false }

// Whether a scene has the same work as before, and the same steps to undo and redo.
spec fn is_untouched(before: Session, after: Session, scene: Scene) -> Bool {
  after.notebook.shoot_of(scene) == before.notebook.shoot_of(scene)
    and identical(after.histories.get(scene), before.histories.get(scene))
}

// A copy changes only a scene's plan, frees no held setting, moves no locked one, and is a step
// only if it's a change.
spec fn has_copy(before: Session, after: Session, scene: Scene) -> Bool {
  (was, now) = (before.notebook.shoot_of(scene), after.notebook.shoot_of(scene))
  now == Shoot { ..was, plan: was.plan.equipped_like(before.notebook.shoot().plan) }
    and now.plan.held == was.plan.held
    and keeps_locked_settings(was.plan, now.plan)
    and (now != was or is_untouched(before, after, scene))
}

pub fn Session.act(edit self, action: Action) {
  claim never panics except [Session.move_in_history]

  // Nothing moves a setting that stays locked, in any scene.
  claim every scene: Scene {
    keeps_locked_settings((old @notebook).shoot_of(scene).plan, @notebook.shoot_of(scene).plan)
  }

  // A copy of the equipment leaves the scene that's showing alone. Otherwise only that scene can
  // change, and looking at another one changes none.
  claim @notebook.scene == if action is :show(scene) { scene } else { old @notebook.scene }
  claim every scene: Scene {
    is_out_of_reach = match action {
      :show(_) => true
      :copy_equipment => scene == @notebook.scene
      else => scene != @notebook.scene
    }

    if is_out_of_reach { is_untouched(old self, self, scene) }
  }

  claim every scene: Scene {
    if action is :copy_equipment and scene != @notebook.scene { has_copy(old self, self, scene) }
  }

  claim if action is :make(wanted) | :slide(wanted) {
    @notebook.shoot() == edited(old @notebook.shoot(), @notebook.scene, wanted)
  }

  // No slider opens a lock, so a run that's undone as one step has moved no locked setting either.
  claim if action is :slide(wanted) and slider_for(wanted) is not none {
    @notebook.shoot().plan.locks == old @notebook.shoot().plan.locks
  }

  match action {
    :show(scene) => {
      @notebook.scene = scene
      @last_slider = none
    }
    :make(wanted) => @take_step(edited(@notebook.shoot(), @notebook.scene, wanted), none)
    :slide(wanted) =>
      @take_step(edited(@notebook.shoot(), @notebook.scene, wanted), slider_for(wanted))
    :copy_equipment => @copy_equipment()
    :undo => @move_in_history((edit history, edit shoot) => _ = history.undo(edit shoot))
    :redo => @move_in_history((edit history, edit shoot) => _ = history.redo(edit shoot))
  }
}

// Takes in what another tab has saved.
pub fn Session.catch_up(edit self, saved: Notebook) {
  claim never panics
  claim @notebook.scene == old @notebook.scene

  // Every saved scene is taken, and a save that lacks a scene erases nothing.
  claim every scene: Scene {
    @notebook.shoot_of(scene) == (saved.shoots.get(scene) else (old @notebook).shoot_of(scene))
  }

  // Undo can't reach back past the other tab's work, and the other scenes keep their steps.
  claim every scene: Scene {
    if @notebook.shoot_of(scene) == (old @notebook).shoot_of(scene) {
      identical(@histories.get(scene), (old @histories).get(scene))
    } else {
      not @histories.has(scene)
    }
  }

  for scene in Scene.all {
    if saved.shoots.get(scene) is some(shoot) and shoot != @notebook.shoot_of(scene) {
      @notebook.shoots[scene] = shoot
      @histories.swap_remove(scene)
      if scene == @notebook.scene { @last_slider = none }
    }
  }
}

fn keeps_locked_settings(before: Plan, after: Plan) -> Bool {
  claim result == every setting: Setting {
    if before.locks.at(setting) and after.locks.at(setting) {
      before.settings().at(setting) == after.settings().at(setting)
    }
  }

  (from, to) = (before.settings(), after.settings())
  not Setting.all.any(setting => {
    before.locks.at(setting) and after.locks.at(setting) and from.at(setting) != to.at(setting)
  })
}

fn edited(shoot: Shoot, scene: Scene, wanted: Edit) -> Shoot {
  // The lens and the subject never change the exposure, nor the exposure them.
  claim match wanted {
    :exposure(change) => result == Shoot { ..shoot, plan: shoot.plan.after(change) }
    :reset_scene => every setting: Setting { result.plan.is_free(setting) }
    else => result.plan == shoot.plan
  }

  match wanted {
    :exposure(change) => Shoot { ..shoot, plan: shoot.plan.after(change) }
    :distance(focus_dm) => Shoot { ..shoot, camera: Camera { ..shoot.camera, focus_dm } }
    :focal_length(focal_mm) => Shoot { ..shoot, camera: Camera { ..shoot.camera, focal_mm } }
    :sensor(sensor) => Shoot { ..shoot, camera: Camera { ..shoot.camera, sensor } }
    :speed(km_per_hour) => Shoot { ..shoot, km_per_hour }
    :reset_scene => Shoot(scene)
  }
}

fn slider_for(wanted: Edit) -> Slider? {
  match wanted {
    :exposure(:turn(setting, _)) => :dial(setting)
    :exposure(:filter_by_hand(:slider(_))) => :filter
    :exposure(:light(_)) => :light
    :distance(_) => :distance
    :focal_length(_) => :focal_length
    :speed(_) => :speed
    else => none
  }
}

fn Session.take_step(edit self, take changed: Shoot, slider: Slider?) {
  if changed == @notebook.shoot() { return }
  if slider is none or slider != @last_slider { @begin_step(@notebook.scene) }
  @notebook.shoots[@notebook.scene] = changed
  @last_slider = slider
}

fn Session.begin_step(edit self, scene: Scene) {
  @histories.get_or_insert(scene, History<Shoot>.new()).record(@notebook.shoot_of(scene))
}

fn Session.copy_equipment(edit self) {
  claim @notebook.scene == old @notebook.scene and is_untouched(old self, self, @notebook.scene)
  claim every scene: Scene { scene == @notebook.scene or has_copy(old self, self, scene) }

  source = @notebook.shoot().plan
  for at, scene in Scene.all {
    invariant every other: Scene {
      if Int(other) < at and other != @notebook.scene {
        has_copy(old self, self, other)
      } else {
        is_untouched(old self, self, other)
      }
    }

    if scene == @notebook.scene { continue }
    before = @notebook.shoot_of(scene)
    changed = Shoot { ..before, plan: before.plan.equipped_like(source) }
    if changed == before { continue }
    @begin_step(scene)
    @notebook.shoots[scene] = changed
  }
}

fn Session.move_in_history(edit self, move: fn(edit History<Shoot>, edit Shoot)) {
  var reached = @notebook.shoot()
  if edit @histories.get(@notebook.scene) is some(history) { move(edit history, edit reached) }

  // A History keeps its steps private, so no claim can range over them. Each is checked instead.
  if not keeps_locked_settings(@notebook.shoot().plan, reached.plan) {
    panic("that step would move a locked setting")
  }

  // A scene that she hasn't worked on stays out of the notebook, or a save would put it back too.
  if reached != @notebook.shoot() { @notebook.shoots[@notebook.scene] = reached }
  @last_slider = none
}
