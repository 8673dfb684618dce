// The browser's own slider, for the mouse and the keys. It would jump as soon as a finger landed,
// though that finger may only be scrolling or zooming, so a finger is followed here instead. It
// moves the slider only if the browser has had no chance to scroll or zoom by it.
import browser

// What a touch has turned out to be. Once that's decided, it never changes.
type Intent = undecided | drag | scroll_or_zoom

// A touch that began on a slider: where it landed, and how far across the window it is now.
type Gesture {
  slider: HTMLElement,
  id: Int,
  landed_x: F64,
  landed_y: F64,
  x: F64,
  intent: Intent = :undecided,
}

// A finger wobbles as it lands. A move that's shorter than this decides nothing, or a wobble up or
// down would pass for a scroll, and spoil a tap or a drag.
const tremor_pixels = 3.0

// A thumb that's scrolling often drifts sideways as it sets off, so a drag has to go further.
const least_drag_pixels = 16.0

// The width of the thumb on the browser's slider. If it's wrong, a finger and a click at one spot
// set different numbers. ruler.css has it too, where the slider overhangs by half a thumb.
const thumb_pixels = 16.0

fn Gesture.touch_in(self, event: TouchEvent) -> Touch? {
  event.touches.first_where(touch => touch.identifier == @id)
}

// The browser is kept waiting while a touch drifts sideways, since that may yet be a drag.
fn Gesture.follow(edit self, move: TouchEvent) {
  touch = @touch_in(move) else return
  @x = touch.client_x
  (across, down) = ((@x - @landed_x).abs(), (touch.client_y - @landed_y).abs())
  if @intent is :undecided {
    if max(across, down) < tremor_pixels { return }

    // A move that can't be canceled is one that the browser is already scrolling by.
    if down >= across or not move.cancelable {
      @intent = :scroll_or_zoom
    } else if across > least_drag_pixels {
      @intent = :drag
    }
  }

  if @intent is not :scroll_or_zoom { move.prevent_default() }
}

// The thumb's middle stops half a thumb short of each end.
fn Gesture.number_between(self, least: Int, most: Int) -> Int {
  if least == most { return least }
  box = @slider.get_bounding_client_rect()
  share = (@x - box.left - thumb_pixels / 2.0) / (box.width - thumb_pixels)
  (F64(least) + share * F64(most - least)).round().to_int_clamped(least, most)
}

pub view RangeInput(least: Int, most: Int, number: Int, on.slide: Int, ...input) {
  var gesture: Gesture? = none

  // range_input.css keeps pointers off the thumb, which would take a finger and forbid a pinch. It
  // lets them on while this is true, or the thumb would jump when a mouse took hold of its edge.
  var is_under_mouse = false

  // A drag that has begun goes on.
  fn leave_to_browser() {
    if edit @gesture is some(gesture) and gesture.intent is :undecided {
      gesture.intent = :scroll_or_zoom
    }
  }

  // Reporting the number that's already set would count as a move, which can free a held dial.
  fn slide_to_finger(gesture: Gesture) {
    reached = gesture.number_between(least, most)
    if reached != number { on.slide(reached) }
  }

  // A browser may still move its own slider under a finger, even one that's only scrolling. So
  // that's heeded only when no finger is down, and it must be the mouse or a key.
  fn hear_browser(moved_to: Int) {
    if @gesture is none { on.slide(moved_to) }
  }

  fn land(slider: HTMLElement, event: TouchEvent) {
    touch = event.changed_touches[0]
    (id, x, y) = (touch.identifier, touch.client_x, touch.client_y)
    if @gesture is none {
      @gesture = Gesture { slider, id, landed_x: x, landed_y: y, x }
    }

    // A finger that lands on a page that's still coasting is the browser's already.
    if event.touches.size > 1 or not event.cancelable { leave_to_browser() }
  }

  fn move(event: TouchEvent) {
    if edit @gesture is some(gesture) { gesture.follow(event) }
    if @gesture is some(gesture) and gesture.intent is :drag { slide_to_finger(gesture) }
  }

  fn lift(event: TouchEvent) {
    ending = @gesture else return
    is_still_down = ending.touch_in(event) is not none
    if is_still_down { return }
    is_tap = ending.intent is :undecided
    if is_tap { slide_to_finger(ending) }
    @gesture = none
  }

  fn listen(slider: HTMLElement) {
    slider.on_touchstart(event => land(slider, event), passive: false)
    slider.on_touchend(event => lift(event))
    slider.on_touchcancel(_ => @gesture = none)
  }

  // A second finger can land and move anywhere. Listening to the whole window holds up scrolling,
  // so it lasts only as long as the touch.
  task watch_every_finger {
    run while @gesture is not none

    window.on_touchstart(event => if event.touches.size > 1 { leave_to_browser() })
    window.on_touchmove(event => move(event), passive: false)
  }

  <input
    type="range"
    min={least}
    max={most}
    value={number}
    class.under-mouse={@is_under_mouse}
    on.pointerenter={@is_under_mouse = not event.touch}
    on.pointerleave={@is_under_mouse = false}
    on.mount={listen(element)}
    on.input={hear_browser(value)}
    on.pointercancel={leave_to_browser()}
    ...
  />
}
