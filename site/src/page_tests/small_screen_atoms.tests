// How large a pair's atoms are on a small screen.
import test_tabs { BrowserTab, css, wait }
import ./helpers/devices { Device, middle_at_rest, open_on, pull_from }
import ./helpers/steps { mix_up_and_practice, type_keys }

with test_tabs

// Expects the active board to have all of its drawing inside it, and returns its least atom's
// width.
fn least_atom_width(tab: BrowserTab) -> F64 {
  wait(1s)
  board = tab.bounding_box(css("#board"))
  atoms =
    List.filled_by(tab.count(css("#board .ball")), at => "#board .ball:nth-last-child({at + 1})")
  widths = atoms.map(atom => tab.bounding_box(css("{atom} .sphere")).width)

  for part in atoms + ["#board .ribbon"] {
    // A box leaves out the stroke. The ribbon's is 0.72 wide, on a path that's 3 across.
    box = tab.bounding_box(css(part))
    rim = if part == "#board .ribbon" { box.width * 0.36 / 3.0 } else { 1.0 }
    (left, top) = (box.x - board.x, box.y - board.y)
    expect rim <= left + 0.01 and left + box.width + rim <= board.width + 0.01
    expect rim <= top and top + box.height + rim <= board.height
  }

  widths.min_by(it => it) else panic("the backbone has two")
}

test "on a small screen, serine's atoms are 24 pixels across beside cysteine" {
  tab = open_on(each(Device.all), height: 844)
  mix_up_and_practice(tab, "Serine", "c s", "Serine and cysteine")
  tab.press("o")
  wait(1s)
  expect tab.bounding_box(css(".oxygen .sphere")).width >= 24.0
}

test "on a small screen, any two atoms are 24 pixels across, and no side chain is cut off" {
  set_time_limit(120s)

  // Arginine's clue is the longest, and takes its room from both boards.
  tab = open_on(each(Device.all), height: each(600, 844))
  mix_up_and_practice(tab, "Arginine", "c", "Alanine and arginine")
  expect least_atom_width(tab) >= 24.0
  for keys in ["c", "c o", "c left left s", "right c c"] {
    type_keys(tab, keys)
    expect least_atom_width(tab) >= 24.0
    tab.click("Restart")
  }

  for _ in 0..14 { tab.press("c") }
  _ = least_atom_width(tab)
}

test "on a small screen, two atoms that are dragged out sideways are still 24 pixels across" {
  (start, dx) = each(("Backbone nitrogen", -35.0), ("Alpha carbon", 35.0))
  tab = open_on(each(Device.all), height: 844)
  mix_up_and_practice(tab, "Glycine", "c c c left c", "Glycine and leucine")
  for (atom, dy) in [(start, if dx < 0.0 { 0.0 } else { -20.0 }), ("Carbon 1", 0.0)] {
    pull_from(tab, middle_at_rest(tab, css(`#board [aria-label="` + atom + `"]`)), dx, dy)
    tab.pointer_up()
  }

  // The second went just where it was dragged, so the pointer and the picture agree.
  expect least_atom_width(tab) >= 24.0
  (first, second) = (tab.bounding_box("Carbon 1"), tab.bounding_box("Carbon 2"))
  expect (second.y - first.y).abs() < 1.0 and (second.x - first.x) * dx > 0.0
}
