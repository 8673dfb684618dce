// How far over or under the picture will be.
import ./advice
import ./scales
import ./state
import ./stops

// The meter shows three stops either way, as a camera's does.
const meter_thirds = 9

// The line of figures at the foot of a viewfinder.
pub view Meter() {
  live miss = state.plan.miss()
  live shown = @miss.clamp(-meter_thirds, meter_thirds)

  <div class="meter" class.off={@miss != 0}>
    <span class="summary">{scales.describe(state.settings)}</span>
    <div class="bars" aria-hidden="true">
      "−"
      for third in -meter_thirds..=meter_thirds {
        <i
          class.whole={third % stops.thirds_per_stop == 0}
          class.lit={min(@shown, 0) <= third <= max(@shown, 0)}
        ></i>
      }
      "+"
    </div>
    <strong class="verdict" role="status">{advice.verdict(@miss)}</strong>
  </div>
}
