import json
import random
import ./filters { RealFilter }
import ./kits { Kit }
import ./plan_helpers { fit, slide_filter, take_off, tick, untick }

// A plain model of one scene: every version that it has had, and which of them is showing.
type Versions { all: List<Shoot>, at: Int = 0 }

type Model { scenes: List<Versions>, scene: Scene = :runner, run: Text? = none }

fn Model.shoot_of(self, scene: Scene) -> Shoot { @scenes[Int(scene)].all[@scenes[Int(scene)].at] }

// Returns the name of the slider that makes this edit, if a slider does.
fn make_plainly(edit shoot: Shoot, scene: Scene, wanted: Edit) -> Text? {
  match wanted {
    :exposure(change) => shoot.plan.apply(change)
    :distance(focus_dm) => shoot.camera.focus_dm = focus_dm
    :focal_length(focal_mm) => shoot.camera.focal_mm = focal_mm
    :sensor(sensor) => shoot.camera.sensor = sensor
    :speed(km_per_hour) => shoot.km_per_hour = km_per_hour
    :reset_scene => shoot = Shoot(scene)
  }

  match wanted {
    :exposure(:turn(setting, _)) => "{setting.title}"
    :exposure(:filter_by_hand(:slider(_))) => "Filter"
    :exposure(:light(_)) => "Light"
    :distance(_) => "Distance"
    :focal_length(_) => "Focal length"
    :speed(_) => "Speed"
    else => none
  }
}

// Enters the equipment as she would have without the button: the limits, and then box by box.
fn enter_by_hand(edit plan: Plan, source: Plan) {
  plan.apply(:equip(source.limits))
  if plan.limits != source.limits { return }

  // To keep a held dial, she first takes off what the boxes would, in the way that an offer does.
  kept = plan.bag.fitted.filter(filter => source.bag.has(filter))
  if plan.held is not none and kept != plan.bag.fitted { plan.apply(:filter_offered(:stack(kept))) }
  if plan.held is not none and plan.filter > 0 and not source.bag.is_empty() {
    plan.apply(:filter_offered(:slider(0)))  // This is refused unless the slider is in use.
  }

  for filter in RealFilter.all {
    plan.apply(if source.bag.has(filter) { tick(filter) } else { untick(filter) })
  }
}

fn Model.copy_equipment(edit self) {
  source = @shoot_of(@scene).plan
  for scene in Scene.all.filter(other => other != @scene) {
    var shoot = @shoot_of(scene)
    enter_by_hand(edit shoot.plan, source)
    if shoot == @shoot_of(scene) { continue }
    edit versions = @scenes[Int(scene)]
    versions.at += 1
    versions.all.truncate(versions.at)
    versions.all.push(shoot)
  }
}

fn Model.act(edit self, action: Action) {
  last_run = @run.take()
  if action is :show(scene) { @scene = scene }
  edit versions = @scenes[Int(@scene)]
  match action {
    :show(_) => {}
    :copy_equipment => {
      @copy_equipment()
      @run = last_run
    }
    :undo => versions.at = max(versions.at - 1, 0)
    :redo => versions.at = min(versions.at + 1, versions.all.size - 1)
    :make(wanted) | :slide(wanted) => {
      var shoot = versions.all[versions.at]
      @run = make_plainly(edit shoot, @scene, wanted)
      if action is :make(_) { @run = none }
      if shoot == versions.all[versions.at] {
        @run = last_run
        return
      }

      if @run is none or @run != last_run { versions.at += 1 }
      versions.all.truncate(versions.at)
      versions.all.push(shoot)
    }
  }
}

fn Model.reload(edit self) {
  @scenes = Scene.all.map(scene => Versions { all: [@shoot_of(scene)] })
  @run = none
}

// Generated actions would seldom lock, undo and redo in one scene, so these are weighted.
fn draw_action(edit rng: random.Rng, uses_bag: Bool) -> Action {
  setting = Setting.all[rng.below(3)]
  mark = rng.below(setting.last_mark + 1)
  filter = [RealFilter.polarizer, :nd8, :nd1000, :nd32000][rng.below(4)]
  match rng.below(if uses_bag { 47 } else { 34 }) {
    0..=5 => :undo
    6..=9 => :redo
    10..=11 => :show(Scene.all[rng.below(Scene.all.size)])
    12..=14 => :make(:exposure(:lock(setting)))
    15..=16 => :make(:exposure(:free(setting)))
    17..=19 => :slide(:exposure(:turn(setting, mark)))
    20 => :make(:exposure(:set_start(setting, mark)))
    21 => :slide(:exposure(slide_filter(rng.below(49))))
    22 => :slide(:exposure(:light(rng.below(49) - 24)))
    23 => :make(:exposure(:equip(Kit.all[rng.below(Kit.all.size)].limits())))
    24 => :make(:exposure(:back_to_start))
    25 => :slide(:distance(15 + rng.below(286)))
    26 => :slide(:focal_length(12 + rng.below(189)))
    27 => :make(:sensor(Sensor.all[rng.below(Sensor.all.size)]))
    28 => :slide(:speed(rng.below(101)))
    29 => :make(:exposure(slide_filter(rng.below(49))))
    30 => :make(:exposure(:filter_offered(:slider(rng.below(49)))))
    31 => :make(:reset_scene)
    32..=33 => :copy_equipment
    34..=38 => :make(:exposure(tick(filter)))
    39..=43 => :make(:exposure(fit(filter)))
    44 => :make(:exposure(take_off(filter)))
    45 => :make(:exposure(:filter_offered(:stack([filter]))))
    else => :make(:exposure(untick(filter)))
  }
}

// Undo and Redo panic at a step that would move a locked setting, so this finds any such step too.
test "a long visit with reloads agrees with a plain list of each scene's versions" (
  seed: u32,
  uses_bag: Bool,
) {
  var rng = random.new(seed), session = Session(Notebook {})
  var model = Model { scenes: Scene.all.map(scene => Versions { all: [Shoot(scene)] }) }
  for _ in 0..300 {
    if rng.below(60) == 0 {
      session = Session(json.decode<Notebook>(json.encode(session.notebook)))
      model.reload()
    } else {
      action = draw_action(edit rng, uses_bag)
      session.act(action)
      model.act(action)
    }

    versions = model.scenes[Int(model.scene)]
    expect session.notebook.scene == model.scene
    for scene in Scene.all {
      expect session.notebook.shoot_of(scene) == model.shoot_of(scene)
    }

    expect session.can_undo() == (versions.at > 0)
    expect session.can_redo() == (versions.at < versions.all.size - 1)
  }
}

test "a copy leaves the steps of the scene that's showing alone, even a run that's under way" {
  var session = Session(Notebook {})
  session.act(:make(:exposure(:equip(Kit.prime.limits()))))
  equipped = session.notebook.shoot()
  for action in [Action.slide(:speed(30)), :copy_equipment, :slide(:speed(40)), :undo] {
    session.act(action)
  }

  expect session.notebook.shoot() == equipped
  session.act(:undo)
  session.act(:copy_equipment)
  expect session.can_redo() and not session.can_undo()
}

test "a save leaves out a scene that she has only looked at, even if she pressed Undo there" {
  var session = Session(Notebook {}), saved = Notebook {}
  for action in [Action.undo, :redo, :show(:cyclist)] { session.act(action) }
  saved.save_from(session.notebook, [])
  expect saved == Notebook { scene: :cyclist }
}

test "any notebook reads back as it was saved" (notebook: Notebook) {
  expect json.decode<Notebook>(json.encode(notebook)) == notebook
}

test "past a thousand steps, Undo forgets the oldest and still moves no locked setting" {
  var session = Session(Notebook {}), steps = 0
  for round in 0..334 {
    for change in [Change.turn(:shutter, 10 + round % 40), :lock(:shutter), :free(:shutter)] {
      session.act(:make(:exposure(change)))
    }
  }

  while session.can_undo() {
    session.act(:undo)
    steps += 1
  }

  oldest = session.notebook.shoot().plan
  expect steps == 1000 and oldest.locks.shutter and oldest.settings().shutter == 10
}
