// The browser's own slider, which jumps as soon as a finger lands on it. That finger may only be
// scrolling the page, so here the jump counts once it lifts or moves along the slider.

// A finger that hasn't yet shown what it's doing, and the number that's under it.
type Touch { x: F64, y: F64, number: Int? = none }

const least_drag_pixels = 6.0

fn Touch.is_drag_to(self, x: F64, y: F64) -> Bool {
  (x - @x).abs() > max(least_drag_pixels, (y - @y).abs())
}

pub view RangeInput(least: Int, most: Int, number: Int, on.slide: Int, ...input) {
  var touch: Touch? = none
  live shown = @touch?.number else number

  fn hear(moved_to: Int) {
    if edit @touch is some(touch) { touch.number = moved_to } else { on.slide(moved_to) }
  }

  fn accept_touch() {
    if @touch.take()?.number is some(moved_to) { on.slide(moved_to) }
  }

  <input
    type="range"
    min={least}
    max={most}
    value={@shown}
    on.input={hear(value)}
    on.pointerdown={if event.touch { @touch = Touch { x: event.client_x, y: event.client_y } }}
    on.pointermove={
      if @touch is some(touch) and touch.is_drag_to(event.client_x, event.client_y) {
        accept_touch()
      }
    }
    on.pointerup={accept_touch()}
    on.pointercancel={@touch = none}
    ...
  />
}
