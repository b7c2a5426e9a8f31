// Tells a press of a button from the second half of a double click or tap.
//
// The browser counts a mouse's clicks, but not a finger's taps if they're slow or a little apart.
// And by the second tap, a button that moves things on may have another in its place.
import ../drawing/point { Frame }

// In milliseconds.
const double_tap_time = 500.0

// The browser moves a tap onto a control that's within this many pixels of it.
const finger_reach = 16.0

// `button` is where that was in the window.
data Press { time: F64, button: Frame }

var last_press: Press? = none

// Returns false if this click is the rest of a press that has already been counted.
pub fn count_press(event: PointerEvent) -> Bool {
  if event.click_count > 1 or is_second_tap(event) { return false }
  (left, top) = (event.client_x - event.x, event.client_y - event.y)
  button = Frame { left, top, right: left + event.width, bottom: top + event.height }
  @last_press = Press { time: event.time_stamp, button }
  true
}

// A button that can come under the finger, but is safe to press twice, asks just this.
pub fn is_second_tap(event: PointerEvent) -> Bool {
  Press { time, button } = @last_press else return false
  (event.touch or event.pen)
    and event.time_stamp - time <= double_tap_time
    and button.left - finger_reach <= event.client_x <= button.right + finger_reach
    and button.top - finger_reach <= event.client_y <= button.bottom + finger_reach
}
