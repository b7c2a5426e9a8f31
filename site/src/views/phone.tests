// Helpers for the tests that use a finger.
import test_tabs { BoundingBox, BrowserTab, css, open_blank_tab, wait }
import ../drawing/point { Point }

// The page can tell that this is a touch screen, which makes its buttons taller.
pub fn open_phone(height: Int = 800, browser: Str = "tab") -> BrowserTab {
  tab = open_blank_tab(browser: browser)
  tab.add_touch_screen()
  tab.resize(390, height)
  tab.visit("/")
  tab
}

pub fn middle(box: BoundingBox) -> Point {
  Point { x: box.x + box.width / 2.0, y: box.y + box.height / 2.0 }
}

// `point` is in pixels from the window's corner, as a bounding box is. The finger slides by `dx`
// and `dy` before it lifts.
pub fn tap_at(tab: BrowserTab, point: Point, dx: F64 = 0.0, dy: F64 = 0.0) {
  page = tab.bounding_box(css("html"))
  (x, y) = (point.x - page.x, point.y - page.y)
  tab.finger_down(css("html"), x, y)
  if (dx, dy) != (0.0, 0.0) { tab.finger_move(css("html"), x + dx, y + dy) }
  tab.finger_up()
}

// The two taps land `apart` pixels apart, on either side of the button's middle.
pub fn tap_twice(tab: BrowserTab, button: Str, gap: Duration, apart: F64 = 0.0) {
  wait(1s)
  center = middle(tab.bounding_box(button))
  tap_at(tab, Point { ..center, x: center.x - apart / 2.0 })
  wait(gap)
  tap_at(tab, Point { ..center, x: center.x + apart / 2.0 })
}
