// Whether a press on a board is a tap or a drag, and what each does.
import test_tabs { BrowserTab, css, wait }
import ../drawing/point { Point }
import ./helpers/devices { middle_at_rest, open_on, pull_from, slide_from, tap_at }
import ./helpers/readings { built, marks, name_shown, picked }
import ./helpers/steps { open_screen, play_to_serine_and_cysteine, type_keys }

with test_tabs

// Checks serine's board of a pair, and then touches it `left` pixels left of its carbon's middle.
fn touch_checked_serine(left: F64, slide: F64) -> BrowserTab {
  tab = open_on(:touch_phone)
  play_to_serine_and_cysteine(tab)
  for target in ["Add oxygen", "Check"] { tab.tap(target) }
  carbon = middle_at_rest(tab, "Carbon 1")
  tap_at(tab, Point { ..carbon, x: carbon.x - left }, dx: -slide)
  tab
}

test "a tap that slips at an atom's edge picks it, and leaves its board checked" {
  (left, slide) = each((21.0, 0.0), (21.0, 2.0), (14.0, 8.0))
  tab = touch_checked_serine(left, slide)
  expect (built(tab), marks(tab)) == ("CO", ("Checked", ""))
  expect picked(tab) == "Carbon 1"
  expect tab.is_visible("Show me the other")
}

test "a longer drag grows a carbon, and takes the check back" {
  tab = touch_checked_serine(0.0, 40.0)
  expect (built(tab), marks(tab)) == ("COC", ("", ""))
}

test "a drag grows a carbon in the open, and bonds to an atom that it ends on" {
  tab = open_screen("Free build")
  for (atom, dx, dy) in [
    ("Alpha carbon", 0.0, -90.0), ("Carbon 1", -90.0, -50.0), ("Carbon 2", -90.0, 50.0),
  ] {
    pull_from(tab, middle_at_rest(tab, atom), dx, dy)
    expect tab.count(css(".preview")) == 1
    tab.pointer_up()
  }

  wait(1s)
  expect tab.bounding_box("Carbon 2").x < tab.bounding_box("Carbon 1").x
  expect picked(tab) == "Carbon 3"
  tab.drag("Carbon 3", "Backbone nitrogen")
  expect name_shown(tab) == "Proline"
}

test "a shaky tap only selects, and a touch that's interrupted does nothing" {
  tab = open_screen("Free build")
  tab.click("Add carbon")
  pull_from(tab, middle_at_rest(tab, "Alpha carbon"), 4.0, 3.0)
  tab.pointer_up()
  expect picked(tab) == "Alpha carbon"

  slide_from(tab, middle_at_rest(tab, "Carbon 1"), 80.0, -60.0)
  expect tab.count(css(".preview")) == 1
  tab.cancel_touch()
  expect tab.count(css(".preview")) == 0 and name_shown(tab) == "Alanine"
}

const first_bond = "Single bond from Alpha carbon to Carbon 1"

fn open_free_build() -> BrowserTab {
  tab = open_on(:touch_phone)
  tab.set_reduced_motion(true)
  tab.set_frame_rate(4)
  tab.click("Free build")
  tab
}

// Builds three carbons afresh, and presses `beside` pixels from the middle of `target`. Returns the
// atoms and bonds that there then are, and which atom is picked.
fn after_press(tab: BrowserTab, is_touch: Bool, target: Str, beside: Point, slide: Point) -> Text {
  if tab.is_enabled("Restart") { tab.click("Restart") }
  type_keys(tab, "c c c")
  center = middle_at_rest(tab, target)
  start = Point { x: center.x + beside.x, y: center.y + beside.y }
  if is_touch {
    tap_at(tab, start, dx: slide.x, dy: slide.y)
  } else {
    pull_from(tab, start, slide.x, slide.y)
    tab.pointer_up()
  }

  (bonds, doubles) = (tab.count(css(".stick")), tab.count(css(".double")))
  atom = picked(tab) else "none"
  "{tab.count(css(".ball"))} atoms, {bonds} bonds, {doubles} double, {atom}"
}

// Here an atom's glow is 28 pixels from its middle to its rim, and a bond is 29 pixels wide.
test "a press that stays within 10 pixels does just what a still one does" {
  set_time_limit(120s)
  is_touch = each(true, false)
  (target, x, y) = each(
    ("Carbon 1", -26.0, 0.0),
    ("Carbon 1", -32.0, 0.0),
    ("Carbon 1", 0.0, 26.0),
    (first_bond, 0.0, 0.0),
    (first_bond, 12.0, 0.0),
    (first_bond, 20.0, 0.0),
  )
  tab = open_free_build()
  still = after_press(tab, is_touch, target, Point { x, y }, Point { x: 0.0, y: 0.0 })
  expect still.starts_with("5 atoms, 3 bonds")
  for (dx, dy) in [(-1.0, 0.0), (-10.0, 0.0), (8.0, 6.0), (0.0, -10.0), (0.0, 7.0)] {
    expect after_press(tab, is_touch, target, Point { x, y }, Point { x: dx, y: dy }) == still
  }
}

test "a longer drag grows a carbon from an atom's edge, and does nothing from a bond" {
  set_time_limit(120s)
  (tab, is_touch) = (open_free_build(), each(true, false))
  for (target, x, dx, after) in [
    ("Carbon 1", -26.0, 0.0, "5 atoms, 3 bonds, 0 double, Carbon 1"),
    ("Carbon 1", -26.0, -11.0, "6 atoms, 4 bonds, 0 double, Carbon 4"),
    (first_bond, 0.0, 0.0, "5 atoms, 3 bonds, 1 double, Carbon 3"),
    (first_bond, 0.0, 60.0, "5 atoms, 3 bonds, 0 double, Carbon 3"),
  ] {
    expect after_press(tab, is_touch, target, Point { x, y: 0.0 }, Point { x: dx, y: 0.0 }) == after
  }
}
