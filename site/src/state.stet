// All that the page knows, and the only ways to change it.
import storage
import extra/undo { History }
import ./optics { Camera, Decimeters, FocalLength, Sensor, Speed }
import ./plan { Change }
import ./scales { Setting }
import ./scenes { Notebook, Scene, Shoot }

type Slider = dial(Setting) | filter | light | distance | focal_length | speed

// What's saved is read only when the page opens, so that another tab can't move these dials.
live saved = storage.slot("notebook", Notebook {})
var notebook = @saved.value
var histories = Map<Scene, History<Shoot>>()

// A run of moves on one slider is a single step to undo.
var last_slider: Slider? = none

pub live scene = @notebook.scene
pub live shoot = @notebook.shoot()
pub live plan = @shoot.plan
pub live camera = @shoot.camera
pub live settings = @plan.settings()
pub live shot = @shoot.shot()
pub live can_undo = @histories.get(@scene)?.can_undo() else false
pub live can_redo = @histories.get(@scene)?.can_redo() else false

pub fn show(scene: Scene) {
  @notebook.scene = scene
  @last_slider = none
  @saved.change(it => it.scene = scene)
}

pub fn apply(change: Change) {
  slider: Slider? = match change {
    :turn(setting, _) => :dial(setting)
    :filter(_) => :filter
    :light(_) => :light
    else => none
  }

  take_step(Shoot { ..@shoot, plan: @plan.after(change) }, slider)
}

pub fn set_distance(focus_dm: Decimeters) {
  take_step(Shoot { ..@shoot, camera: Camera { ..@camera, focus_dm } }, :distance)
}

pub fn set_focal_length(focal_mm: FocalLength) {
  take_step(Shoot { ..@shoot, camera: Camera { ..@camera, focal_mm } }, :focal_length)
}

pub fn set_sensor(sensor: Sensor) {
  take_step(Shoot { ..@shoot, camera: Camera { ..@camera, sensor } }, none)
}

pub fn set_speed(km_per_hour: Speed) { take_step(Shoot { ..@shoot, km_per_hour }, :speed) }

pub fn reset_scene() { take_step(Shoot(@scene), none) }

pub fn step_back() {
  move_in_history((edit history, edit shoot) => _ = history.undo(edit shoot))
}

pub fn step_forward() {
  move_in_history((edit history, edit shoot) => _ = history.redo(edit shoot))
}

fn move_in_history(move: fn(edit History<Shoot>, edit Shoot)) {
  var reached = @shoot
  if edit @histories.get(@scene) is some(history) { move(edit history, edit reached) }
  keep(reached, none)
}

fn take_step(changed: Shoot, slider: Slider?) {
  if changed == @shoot { return }
  if slider is none or slider != @last_slider {
    @histories.get_or_insert(@scene, History<Shoot>.new()).record(@shoot)
  }

  keep(changed, slider)
}

fn keep(take changed: Shoot, slider: Slider?) {
  @last_slider = slider

  // Saving a shoot that hasn't changed could only erase what another tab has saved.
  if changed == @shoot { return }
  @notebook.shoots[@scene] = changed
  shown = @scene
  @saved.change(it => {
    it.scene = shown
    it.shoots[shown] = copy changed
  })
}
