// The button that gives every scene this one's equipment, and says what came of it.
import widgets/toasts
import ./scenes { Scene }
import ./state

pub view UseInAllScenes() {
  <button class="small" on.click={copy_equipment()}>"Use in all scenes"</button>
}

// What to say is worked out afterward, since the press may have brought in another tab's changes.
fn copy_equipment() {
  changed = state.act(:copy_equipment).map(scene => scene.title)
  refusals = Scene.all.filter_map(scene => refusal_in(scene))
  if not changed.is_empty() {
    toasts.show("Equipment copied to {changed.join(" and ")}.", kind: :success)
  } else if refusals.is_empty() {
    toasts.show("The other scenes already have this equipment.")
  }

  for refusal in refusals { toasts.show(refusal, kind: :warning) }
}

fn refusal_in(scene: Scene) -> Text? {
  plan = state.notebook.shoot_of(scene).plan
  locked = try plan.lock_outside(state.plan.limits)
  label = locked.full_label(plan.settings().at(locked))
  "This equipment can't reach {label} in {scene.title}. Unlock the {locked.noun} there first."
}
