// Why the picture will be over or under, and a button for each remedy.
import ./advice { Remedy }
import ./dials
import ./scales { Setting }
import ./state

pub view AdvicePanel() {
  live miss = state.plan.miss()

  if @miss != 0 {
    <section class="panel advice" aria-label="Why the exposure is off">
      <p>
        <strong>"The picture will be {advice.verdict(@miss)}."</strong>
        for setting in Setting.all { " {advice.obstacle(state.plan, setting)}" }
      </p>
      <div class="row" id="remedies">
        for remedy in advice.remedies(state.plan) {
          <button class="small" on.click={press(remedy, event)}>{remedy.label}</button>
        }
      </div>
    </section>
  }
}

fn press(remedy: Remedy, click: PointerEvent) {
  take_unless_stale(remedy)

  // The button is about to go, so the keyboard needs a new place. A pointer doesn't, and moving the
  // focus could scroll the page from under it.
  is_by_key = click.click_count == 0
  if is_by_key { move_focus_from(remedy) }
}

// After another tab's change, a stack could move other dials than its button names.
fn take_unless_stale(remedy: Remedy) {
  state.refresh()
  is_stack = remedy.change is :filter_offered(:stack(_))
  if is_stack and not advice.remedies(state.plan).has(remedy) { return }
  state.apply(remedy.change)
}

fn move_focus_from(remedy: Remedy) {
  if advice.remedies(state.plan).is_empty() {
    dials.focus_dial(if remedy.change is :free(setting) { setting.name } else { "filter" })
  } else {
    Window.focus_match("#remedies button", 0)
  }
}
