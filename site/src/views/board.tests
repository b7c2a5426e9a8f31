import test_tabs { BrowserTab, css, open_tab, wait }
import ../page_tests/helpers/devices { middle_at_rest, open_phone, pull_from, tap_at }
import ../page_tests/helpers/readings { picked }
import ../page_tests/helpers/steps { mix_up_and_practice, type_keys }

with test_tabs

test "on a phone, serine's atoms are 24 pixels across beside cysteine" {
  tab = open_tab("/")
  tab.resize(390, 844)
  mix_up_and_practice(tab, "Serine", "c s", "Serine and cysteine")
  tab.press("o")
  wait(1s)
  expect tab.bounding_box(css(".oxygen .sphere")).width >= 24.0
}

// Expects the active board to have all of its drawing inside it, and returns its least atom's
// width.
fn least_atom_width(tab: BrowserTab) -> F64 {
  wait(1s)
  board = tab.bounding_box(css("#board"))
  atoms =
    List.filled_by(tab.count(css("#board .ball")), at => "#board .ball:nth-last-child({at + 1})")
  widths = atoms.map(atom => tab.bounding_box(css("{atom} .sphere")).width)

  for part in atoms + ["#board .ribbon"] {
    // A box leaves out the stroke. The ribbon's is 0.72 wide, on a path that's 3 across.
    box = tab.bounding_box(css(part))
    rim = if part == "#board .ribbon" { box.width * 0.36 / 3.0 } else { 1.0 }
    (left, top) = (box.x - board.x, box.y - board.y)
    expect rim <= left + 0.01 and left + box.width + rim <= board.width + 0.01
    expect rim <= top and top + box.height + rim <= board.height
  }

  widths.min_by(it => it) else panic("the backbone has two")
}

test "on a phone, any two atoms are 24 pixels across, and no side chain is cut off" {
  set_time_limit(120s)

  // Arginine's clue is the longest, and takes its room from both boards.
  tab = open_tab("/")
  tab.resize(390, each(600, 844))
  mix_up_and_practice(tab, "Arginine", "c", "Alanine and arginine")
  expect least_atom_width(tab) >= 24.0
  for keys in ["c", "c o", "c left left s", "right c c"] {
    type_keys(tab, keys)
    expect least_atom_width(tab) >= 24.0
    tab.click("Restart")
  }

  for _ in 0..14 { tab.press("c") }
  _ = least_atom_width(tab)
}

test "on a phone, two atoms that are dragged out sideways are still 24 pixels across" {
  (start, dx) = each(("Backbone nitrogen", -35.0), ("Alpha carbon", 35.0))
  tab = open_tab("/")
  tab.resize(390, 844)
  mix_up_and_practice(tab, "Glycine", "c c c left c", "Glycine and leucine")
  for (atom, dy) in [(start, if dx < 0.0 { 0.0 } else { -20.0 }), ("Carbon 1", 0.0)] {
    pull_from(tab, middle_at_rest(tab, css(`#board [aria-label="` + atom + `"]`)), dx, dy)
    tab.pointer_up()
  }

  // The second went just where it was dragged, so the pointer and the picture agree.
  expect least_atom_width(tab) >= 24.0
  (first, second) = (tab.bounding_box("Carbon 1"), tab.bounding_box("Carbon 2"))
  expect (second.y - first.y).abs() < 1.0 and (second.x - first.x) * dx > 0.0
}

// Builds three carbons afresh, and presses `beside` pixels from the middle of `target`. Returns the
// atoms and bonds that there then are, and which atom is picked.
fn after_press(tab: BrowserTab, is_touch: Bool, target: Str, beside: Point, slide: Point) -> Text {
  if tab.is_enabled("Restart") { tab.click("Restart") }
  type_keys(tab, "c c c")
  center = middle_at_rest(tab, target)
  start = Point { x: center.x + beside.x, y: center.y + beside.y }
  if is_touch {
    tap_at(tab, start, dx: slide.x, dy: slide.y)
  } else {
    pull_from(tab, start, slide.x, slide.y)
    tab.pointer_up()
  }

  (bonds, doubles) = (tab.count(css(".stick")), tab.count(css(".double")))
  atom = picked(tab) else "none"
  "{tab.count(css(".ball"))} atoms, {bonds} bonds, {doubles} double, {atom}"
}

const first_bond = "Single bond from Alpha carbon to Carbon 1"

fn open_free_build() -> BrowserTab {
  tab = open_phone()
  tab.set_reduced_motion(true)
  tab.set_frame_rate(4)
  tab.click("Free build")
  tab
}

// Here an atom's glow is 28 pixels from its middle to its rim, and a bond is 29 pixels wide.
test "a press that stays within 10 pixels does just what a still one does" {
  set_time_limit(120s)
  is_touch = each(true, false)
  (target, x, y) = each(
    ("Carbon 1", -26.0, 0.0),
    ("Carbon 1", -32.0, 0.0),
    ("Carbon 1", 0.0, 26.0),
    (first_bond, 0.0, 0.0),
    (first_bond, 12.0, 0.0),
    (first_bond, 20.0, 0.0),
  )
  tab = open_free_build()
  still = after_press(tab, is_touch, target, Point { x, y }, Point { x: 0.0, y: 0.0 })
  expect still.starts_with("5 atoms, 3 bonds")
  for (dx, dy) in [(-1.0, 0.0), (-10.0, 0.0), (8.0, 6.0), (0.0, -10.0), (0.0, 7.0)] {
    expect after_press(tab, is_touch, target, Point { x, y }, Point { x: dx, y: dy }) == still
  }
}

test "a longer drag grows a carbon from an atom's edge, and does nothing from a bond" {
  set_time_limit(120s)
  (tab, is_touch) = (open_free_build(), each(true, false))
  for (target, x, dx, after) in [
    ("Carbon 1", -26.0, 0.0, "5 atoms, 3 bonds, 0 double, Carbon 1"),
    ("Carbon 1", -26.0, -11.0, "6 atoms, 4 bonds, 0 double, Carbon 4"),
    (first_bond, 0.0, 0.0, "5 atoms, 3 bonds, 1 double, Carbon 3"),
    (first_bond, 0.0, 60.0, "5 atoms, 3 bonds, 0 double, Carbon 3"),
  ] {
    expect after_press(tab, is_touch, target, Point { x, y: 0.0 }, Point { x: dx, y: 0.0 }) == after
  }
}
