// Screens, fingers and the mouse, for the tests to share.
import test_tabs { BoundingBox, BrowserTab, css, open_blank_tab, wait }
import ../../drawing/point { Point }

// A narrow window has a mouse. A touch phone's buttons are taller, so what fits the one may not fit
// the other. A test's title names its device, or says "a small screen" if it tries both.
pub type Device = narrow_window | touch_phone

pub fn open_on(device: Device, width: Int = 390, height: Int = 800) -> BrowserTab {
  tab = open_blank_tab()
  if device == :touch_phone { tab.add_touch_screen() }
  tab.resize(width, height)
  tab.visit("/")
  tab
}

pub fn middle(box: BoundingBox) -> Point {
  Point { x: box.x + box.width / 2.0, y: box.y + box.height / 2.0 }
}

// The middle of a target, once whatever was moving has come to rest.
pub fn middle_at_rest(tab: BrowserTab, target: Str) -> Point {
  wait(1s)
  middle(tab.bounding_box(target))
}

// Points are given from the window's corner, as a bounding box is, but steps need the page's.
fn on_page(tab: BrowserTab, point: Point) -> Point {
  page = tab.bounding_box(css("html"))
  Point { x: point.x - page.x, y: point.y - page.y }
}

// Puts a finger on `point` and slides it, without lifting it.
pub fn slide_from(tab: BrowserTab, point: Point, dx: F64, dy: F64) {
  Point { x, y } = on_page(tab, point)
  tab.finger_down(css("html"), x, y)
  if (dx, dy) != (0.0, 0.0) { tab.finger_move(css("html"), x + dx, y + dy) }
}

// The finger slides by `dx` and `dy` before it lifts.
pub fn tap_at(tab: BrowserTab, point: Point, dx: F64 = 0.0, dy: F64 = 0.0) {
  slide_from(tab, point, dx, dy)
  tab.finger_up()
}

// The two taps land `apart` pixels apart, on either side of the button's middle.
pub fn tap_twice(tab: BrowserTab, button: Str, gap: Duration, apart: F64 = 0.0) {
  center = middle_at_rest(tab, button)
  tap_at(tab, Point { ..center, x: center.x - apart / 2.0 })
  wait(gap)
  tap_at(tab, Point { ..center, x: center.x + apart / 2.0 })
}

// Presses the mouse at `point` and moves it, without letting go.
pub fn pull_from(tab: BrowserTab, point: Point, dx: F64, dy: F64) {
  Point { x, y } = on_page(tab, point)
  tab.point_at(css("html"), x, y)
  tab.pointer_down()
  tab.point_at(css("html"), x + dx, y + dy)
}
