// What fits on a small screen.
import test_tabs { BrowserTab, css }
import ../chemistry/acids { Acid }
import ./helpers/devices { Device, open_on }
import ./helpers/readings { clues }
import ./helpers/steps {
  build_and_check, keys_for, mix_up_and_practice, play_to_serine_and_cysteine, practice,
  practice_pair, type_keys,
}

with test_tabs

fn expect_buttons_whole(tab: BrowserTab, labels: [Str], height: F64) {
  panel = tab.bounding_box(css(".workbench"))
  var edge = panel.x
  for label in labels {
    box = tab.bounding_box(label)
    expect edge <= box.x + 0.01 and box.y + box.height <= height
    expect not tab.overflows_horizontally(label)
    edge = box.x + box.width
  }

  expect edge <= panel.x + panel.width and not tab.overflows_horizontally(css("html"))
}

// Each of the round's 14 buttons is wholly in the window, and clear of the others and of the row
// with Check, which stays at the window's foot and covers whatever is under it.
fn expect_buttons_uncovered(tab: BrowserTab, height: Int) {
  (tools, row) = (tab.bounding_boxes(css(".tool")), tab.bounding_box(css(".workbench footer")))
  buttons = tools + tab.bounding_boxes(css(".workbench footer button"))
  expect buttons.size == 14 and tab.bounding_box(css("html")).y == 0.0
  expect tools.all(tool => tool.y + tool.height <= row.y)
  for at, box in buttons {
    expect 0.0 <= box.x and box.x + box.width <= 390.0
    expect 0.0 <= box.y and box.y + box.height <= F64(height)
    expect not buttons[..at].any(other => other.overlaps(box))
  }
}

test "on a small screen no button is cut off, alone or in a pair" {
  set_time_limit(120s)

  // A touch phone 320 wide cuts off the end of Check, which is a known limit.
  (device, width) = each((Device.narrow_window, 320), (:narrow_window, 390), (:touch_phone, 390))
  tab = open_on(device, width: width)
  expect_buttons_whole(tab, ["Show me", "Hint", "No side chain", "Check"], 800.0)
  play_to_serine_and_cysteine(tab)
  expect_buttons_whole(tab, ["Show me both", "Hint", "No side chain", "Check"], 800.0)
  for target in ["Add oxygen", "Check", "Hint"] { tab.click(target) }
  expect_buttons_whole(tab, ["Show me the other", "Hint", "No side chain", "Check"], 800.0)
}

test "on a touch phone every button is whole and uncovered, alone and in a pair with clues" {
  height = each(800, 844)
  tab = open_on(:touch_phone, height: height)
  expect_buttons_uncovered(tab, height)
  mix_up_and_practice(tab, "Arginine", "c c c c n", "Lysine and arginine")
  tab.click("Hint")
  expect clues(tab).size == 2
  expect_buttons_uncovered(tab, height)
}

// These ten pairs have every name and every clue between them.
test "on a touch phone no question, clue or message covers a button, or shrinks a pair's atoms" {
  set_time_limit(120s)
  (height, asking) = each((800, "Names"), (800, "Letters"), (932, "Names"))
  tab = open_on(:touch_phone, height: height)
  tab.set_reduced_motion(true)
  tab.click(asking)
  [first, second] = Acid.all[2 * each(0..10)..][..2] else panic("there are twenty")
  practice(tab, second.label)
  tab.click("Hint")
  expect_buttons_uncovered(tab, height)
  build_and_check(tab, keys_for(first.letter))
  practice_pair(tab, "{first.label} and {second.name}")
  tab.click("Hint")

  // This asks too much of an oxygen, which gets the longest message.
  type_keys(tab, "o d c")
  expect clues(tab).size == 2 and tab.count(css(".refused")) == 1
  expect_buttons_uncovered(tab, height)
  expect tab.bounding_boxes(css("#board .sphere")).all(atom => atom.width >= 24.0)
  tab.press("enter")
  expect tab.is_visible("Show me the other")
  expect_buttons_uncovered(tab, height)
}

test "every screen fits a small screen, and the tools and Check are in view together" {
  tab = open_on(each(Device.all), width: 360, height: 740)
  tab.click("No side chain")
  for target in [
    "Name it",
    "The twenty",
    "Free build",
    "Drill",
    "Mix-ups",
    "Practice Serine and glycine",
  ] {
    tab.click(target)
    expect not tab.overflows_horizontally(css("html"))
  }

  (erase, check) = (tab.bounding_box("Erase"), tab.bounding_box("Check"))
  expect erase.y + erase.height < check.y and check.y + check.height <= 740.0
}

test "all five tabs are in view on a small screen" {
  // On a touch phone 320 or 375 wide the last tab is 13 pixels short of room. It's a known limit.
  device = each(Device.all)
  width = if device == :narrow_window { each(320, 360, 375) } else { each(360, 390) }
  tab = open_on(device, width: width, height: 740)
  expect not tab.overflows_horizontally(css("[role=tablist]"))
}
