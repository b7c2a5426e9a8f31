// Tells a press of a button from the second half of a double click or tap.
//
// The browser counts a mouse's clicks, but not a finger's taps if they're slow or a little apart.
// And by the second tap, a button that moves things on may have another in its place. A held
// Enter needs nothing here, since Stet makes that one press of any button.
import ../drawing/point { Frame }

// In milliseconds.
const double_tap_time = 500.0

// The browser moves a tap onto a control that's within this many pixels of it.
const finger_reach = 16.0

// `button` is where that was in the window.
data Press { time: F64, button: Frame }

var last_press: Press? = none

// For a button that moves things on. It does `action` unless this click repeats the last press.
pub fn once(event: PointerEvent, action: fn()) {
  if is_repeat(event) { return }
  remember(event)
  action()
}

// For a button that's safe to press twice, but moves things on. It always does `action`, and keeps
// the rest of the press from whichever button comes next.
pub fn every_time(event: PointerEvent, action: fn()) {
  if not is_repeat(event) { remember(event) }
  action()
}

// A button that moves nothing on, but can come under the finger, asks just this.
pub fn is_second_tap(event: PointerEvent) -> Bool {
  Press { time, button } = @last_press else return false
  (event.touch or event.pen)
    and event.time_stamp - time <= double_tap_time
    and button.left - finger_reach <= event.client_x <= button.right + finger_reach
    and button.top - finger_reach <= event.client_y <= button.bottom + finger_reach
}

fn is_repeat(event: PointerEvent) -> Bool { event.click_count > 1 or is_second_tap(event) }

fn remember(event: PointerEvent) {
  (left, top) = (event.client_x - event.x, event.client_y - event.y)
  button = Frame { left, top, right: left + event.width, bottom: top + event.height }
  @last_press = Press { time: event.time_stamp, button }
}
