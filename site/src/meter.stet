// How far over or under the picture will be, and what can be done about it.
import ./advice { Remedy }
import ./dials
import ./scales { Setting }
import ./state
import ./stops

// The meter shows three stops either way, as a camera's does.
const meter_thirds = 9

// The line of figures at the foot of a viewfinder.
pub view Meter() {
  live miss = state.plan.miss()
  live shown = @miss.clamp(-meter_thirds, meter_thirds)

  <div class="meter" class.off={@miss != 0}>
    <span class="summary">{scales.describe(state.settings)}</span>
    <div class="bars" aria-hidden="true">
      "−"
      for third in -meter_thirds..=meter_thirds {
        <i
          class.whole={third % stops.thirds_per_stop == 0}
          class.lit={min(@shown, 0) <= third <= max(@shown, 0)}
        ></i>
      }
      "+"
    </div>
    <strong class="verdict" role="status">{advice.verdict(@miss)}</strong>
  </div>
}

pub view Advice() {
  live miss = state.plan.miss()

  fn take_remedy(remedy: Remedy, press: PointerEvent) {
    // After another tab's change, a stack could move other dials than its button names.
    state.refresh()
    is_stale =
      remedy.change is :filter_offered(:stack(_)) and not advice.remedies(state.plan).has(remedy)
    if not is_stale { state.apply(remedy.change) }

    // The button is about to go, so the keyboard needs a new place. A pointer doesn't, and moving
    // the focus could scroll the page from under it.
    if press.click_count > 0 { return }
    if advice.remedies(state.plan).is_empty() {
      dials.focus_dial(if remedy.change is :free(setting) { setting.name } else { "filter" })
    } else {
      Window.focus_match("#remedies button", 0)
    }
  }

  if @miss != 0 {
    <section class="panel advice" aria-label="Why the exposure is off">
      <p>
        <strong>"The picture will be {advice.verdict(@miss)}."</strong>
        for setting in Setting.all { " {advice.obstacle(state.plan, setting)}" }
      </p>
      <div class="row" id="remedies">
        for remedy in advice.remedies(state.plan) {
          <button class="small" on.click={take_remedy(remedy, event)}>{remedy.label}</button>
        }
      </div>
    </section>
  }
}
