// All that the page knows, and the only ways to change it.
import storage
import widgets/toasts
import ./plan { Change }
import ./scenes { Notebook, Scene }
import ./session { Action, Edit, Session }

// A tab saves whole scenes, so it has to keep up with the others, or it would erase their work.
live saved = storage.slot("notebook", Notebook {}, on.outside_change: catch_up())
var visit = Session(@saved.value)

pub live notebook = @visit.notebook
pub live scene = @visit.notebook.scene
pub live shoot = @visit.notebook.shoot()
pub live plan = @shoot.plan
pub live camera = @shoot.camera
pub live settings = @plan.settings()
pub live shot = @shoot.shot(@scene)
pub live can_undo = @visit.can_undo()
pub live can_redo = @visit.can_redo()

// The page may have opened out of sight, so the warning stays until it's dismissed.
task warn_of_damage {
  if @saved.is_unreadable {
    warning = "Your saved work couldn't be read, so all three scenes start afresh."
    toasts.show(warning, kind: :warning, duration: 0s)
  }
}

fn catch_up() { @visit.catch_up(@saved.value) }

// A tab that the browser had put to sleep may not have heard of the latest save.
pub fn refresh() { @saved.read_again() }

pub fn apply(change: Change) { make(:exposure(change)) }

pub fn make(wanted: Edit) { act(:make(wanted)) }

pub fn slide(wanted: Edit) { act(:slide(wanted)) }

// Returns the scenes that have changed.
pub fn act(action: Action) -> ignorable List<Scene> {
  refresh()
  before = @notebook
  @visit.act(action)
  after = @notebook
  changed = Scene.all.filter(other => after.shoot_of(other) != before.shoot_of(other))
  if action is :show(_) or not changed.is_empty() {
    @saved.change(it => it.save_from(after, changed))
  }

  changed
}
