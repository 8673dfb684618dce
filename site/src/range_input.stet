// The browser's own slider, for the mouse and the keys. It would jump as soon as a finger landed,
// though that finger may only be scrolling or zooming, so a finger is followed here instead. It
// moves the slider only if the browser has had no chance to scroll or zoom by it.
import browser

// What a touch has turned out to be. One that lifts while it's undecided is a tap.
type Intent = undecided | drag | scroll_or_zoom

// A touch that began on a slider: where it landed, and how far across the window it is now.
type Gesture {
  slider: HTMLElement,
  id: Int,
  landed_x: F64,
  landed_y: F64,
  x: F64,
  intent: Intent = :undecided,
}

const tremor_pixels = 3.0
const least_drag_pixels = 16.0
const thumb_pixels = 16.0

fn Gesture.touch_in(self, event: TouchEvent) -> Touch? {
  event.touches.first_where(touch => touch.identifier == @id)
}

fn Gesture.give_way(edit self) {
  if @intent is :undecided { @intent = :scroll_or_zoom }
}

// The browser is kept waiting while a touch drifts sideways, since that may yet be a drag.
fn Gesture.follow(edit self, move: TouchEvent) {
  touch = @touch_in(move) else return
  @x = touch.client_x
  (across, down) = ((@x - @landed_x).abs(), (touch.client_y - @landed_y).abs())
  if @intent is :undecided and max(across, down) < tremor_pixels { return }
  if down >= across or not move.cancelable { @give_way() }
  if @intent is :undecided and across > least_drag_pixels { @intent = :drag }
  if @intent is not :scroll_or_zoom { move.prevent_default() }
}

// The thumb's middle stops half a thumb short of each end.
fn Gesture.number_between(self, least: Int, most: Int) -> Int {
  if least == most { return least }
  box = @slider.get_bounding_client_rect()
  share = (@x - box.left - thumb_pixels / 2.0) / (box.width - thumb_pixels)
  (F64(least) + share * F64(most - least)).round().to_int_clamped(least, most)
}

pub view RangeInput(least: Int, most: Int, number: Int, on.slide: Int, ...input) {
  var gesture: Gesture? = none
  var is_under_mouse = false

  fn give_way() {
    if edit @gesture is some(gesture) { gesture.give_way() }
  }

  fn slide_if(intent: Intent) {
    if @gesture is some(gesture) and gesture.intent == intent {
      reached = gesture.number_between(least, most)
      if reached != number { on.slide(reached) }
    }
  }

  fn land(slider: HTMLElement, event: TouchEvent) {
    touch = event.changed_touches[0]
    (id, x, y) = (touch.identifier, touch.client_x, touch.client_y)
    if @gesture is none {
      @gesture = Gesture { slider, id, landed_x: x, landed_y: y, x }
    }

    // A finger that lands on a page that's still coasting is the browser's already.
    if event.touches.size > 1 or not event.cancelable { give_way() }
  }

  fn move(event: TouchEvent) {
    if edit @gesture is some(gesture) { gesture.follow(event) }
    slide_if(:drag)
  }

  fn lift(event: TouchEvent) {
    if @gesture is some(gesture) and gesture.touch_in(event) is not none { return }
    slide_if(:undecided)
    @gesture = none
  }

  fn listen(slider: HTMLElement) {
    slider.on_touchstart(event => land(slider, event), passive: false)
    slider.on_touchend(event => lift(event))
    slider.on_touchcancel(_ => @gesture = none)
  }

  // A second finger can land and move anywhere. Listening to the whole window holds up scrolling,
  // so it lasts only as long as the touch.
  task watch_every_finger {
    run while @gesture is not none

    window.on_touchstart(event => if event.touches.size > 1 { give_way() })
    window.on_touchmove(event => move(event), passive: false)
  }

  <input
    type="range"
    min={least}
    max={most}
    value={number}
    class.under-mouse={@is_under_mouse}
    on.pointerenter={@is_under_mouse = not event.touch}
    on.pointerleave={@is_under_mouse = false}
    on.mount={listen(element)}
    on.input={if @gesture is none { on.slide(value) }}
    on.pointercancel={give_way()}
    ...
  />
}
