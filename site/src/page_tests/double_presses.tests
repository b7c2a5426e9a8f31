// A double click, a double tap or a held key is one press.
import test_tabs { BrowserTab, css, open_tab, wait }
import ../drawing/point { Point }
import ./helpers/devices { Device, open_on, tap_at, tap_twice }
import ./helpers/naming { answer_rightly, button_for, drawn, misname_to_pair }
import ./helpers/readings { built, clues, headlines, marks }
import ./helpers/steps {
  build_and_check, mix_up_and_practice, open_glycine_and_leucine, practice, tab_to, type_keys,
}

with test_tabs

// Both boards are empty, and glycine's is on the right and active.
fn open_alanine_and_glycine_on_touch_phone() -> BrowserTab {
  tab = open_on(:touch_phone)
  mix_up_and_practice(tab, "Glycine", "c", "Alanine and glycine")
  tab.tap("Your side chain for Glycine")
  tab
}

// Where the learner is when they tap.
type Scene =
  | one_board
  | glycine
  | built
  | two_boards
  | last_board
  | report
  | naming_one
  | naming_two
  | naming_report

fn open_scene(scene: Scene) -> BrowserTab {
  // At this height, Ask by comes to where No side chain was.
  tab = open_on(:touch_phone, height: if scene == :glycine { 844 } else { 800 })
  match scene {
    :one_board => practice(tab, "Valine")
    :glycine => practice(tab, "Glycine")
    :built => type_keys(tab, "c n")
    :two_boards | :last_board => mix_up_and_practice(tab, "Glycine", "c", "Alanine and glycine")
    :report => build_and_check(tab, "n")
    :naming_one | :naming_two | :naming_report => tab.click("Name it")
  }

  if scene == :last_board { build_and_check(tab, "o") }
  if scene == :naming_report { tab.click("Show me") }
  while scene == :naming_two and tab.count(css(".pictures figure")) < 2 {
    type_keys(tab, "w enter")
  }

  wait(1s)
  tab
}

// Each question, clue, mark, verdict and setting that shows, and the progress that's saved.
fn shown_and_saved(tab: BrowserTab) -> (List<Text>, Text?) {
  (
    tab.texts(css(".seat, .report, #naming, [aria-pressed=true], dialog")),
    tab.stored(:local, "progress"),
  )
}

test "for half a second after a tap has moved things on, another on that button does nothing" {
  set_time_limit(120s)
  (scene, button) = each(
    (Scene.one_board, "Show me"),
    (:one_board, "Hint"),
    (:one_board, "No side chain"),
    (:glycine, "No side chain"),
    (:built, "Check"),
    (:two_boards, "Show me both"),
    (:two_boards, "No side chain"),
    (:last_board, "No side chain"),
    (:report, "Next"),
    (:naming_one, "Show me"),
    (:naming_two, "Alanine A"),
    (:naming_report, "Next"),
  )
  tab = open_scene(scene)
  (box, before) = (tab.bounding_box(button), shown_and_saved(tab))

  // The places are fractions of the button's width and height, and the first is at either end.
  places = [(each(0.02, 0.98), 0.5), (0.5, 0.02), (0.98, 0.5), (0.02, 0.5), (0.7, 0.98), (0.3, 0.5)]
  points = places.map(((x, y)) => Point { x: box.x + x * box.width, y: box.y + y * box.height })
  tap_at(tab, points[0])
  once = shown_and_saved(tab)
  expect once != before
  for point in points[1..] {
    wait(98ms)
    tap_at(tab, point)
    expect shown_and_saved(tab) == once
  }
}

test "two taps on No side chain within half a second answer only one board of a pair" {
  (gap, apart) = each((450ms, 0.0), (200ms, 25.0))
  tab = open_alanine_and_glycine_on_touch_phone()
  tap_twice(tab, "No side chain", gap, apart: apart)
  expect marks(tab) == ("", "Checked") and headlines(tab) == []
  expect tab.texts(css(".seat.active h2")) == ["Alanine Ala · A"]
  for target in ["Add carbon", "Check"] { tab.tap(target) }
  expect headlines(tab) == ["Yes, both are right."]
  tab.click("Mix-ups")
  expect tab.texts(css(".mix-up .times")) == ["1 mix-up"]
}

test "a later tap on No side chain answers the other board" {
  tab = open_alanine_and_glycine_on_touch_phone()
  tap_twice(tab, "No side chain", each(550ms, 1s))
  expect headlines(tab) == ["That's glycine, not alanine.", "Yes, that's glycine."]
}

test "a double tap on Hint is one press, and a later tap is another" {
  tab = open_on(each(Device.all))
  practice(tab, "Valine")
  for atoms in ["", "C"] {
    tap_twice(tab, "Hint", 0ms)
    expect clues(tab).size == 1 and built(tab) == atoms
  }
}

test "a double click on No side chain answers only one board of a pair" {
  tab = open_glycine_and_leucine()
  tab.double_click("No side chain")
  expect tab.count(css(".bare")) == 1
  type_keys(tab, "c c c left c enter")
  expect tab.is_visible("Yes, both are right.")
}

test "a double click on a round's button saves just what a single click does" {
  set_time_limit(120s)
  button = each("Show me both", "No side chain", "Check")
  (board, key) = (each("Glycine", "Leucine"), each("left", "c"))
  (once, twice) = (open_glycine_and_leucine("once"), open_glycine_and_leucine("twice"))
  for tab in [once, twice] { tab.press_in("Your side chain for {board}", key) }
  if button == "No side chain" and key == "c" {
    expect once.is_disabled(button)
    return
  }

  once.click(button)
  twice.double_click(button)
  expect twice.stored(:local, "progress") == once.stored(:local, "progress")
}

test "a double click on Hint is one press" {
  tab = open_tab("/")
  practice(tab, "Valine")
  tab.double_click("Hint")
  expect (clues(tab), built(tab)) == (["Three carbons that make a V on a stem."], "")
  expect not tab.is_disabled("Hint") and tab.is_focused(css("#board"))
}

test "a double click that disables Hint still leaves the keys with the board" {
  tab = open_tab("/")
  practice(tab, "Alanine")

  // Measuring moves the test to Chromium, where a click on a disabled button takes the focus away.
  expect not tab.overflows_horizontally(css("html"))
  tab.press("c")
  tab.double_click("Hint")
  expect tab.is_disabled("Hint")
  tab.press("enter")
  expect headlines(tab) == ["Yes, that's alanine."]
}

test "Show me the other doesn't push No side chain from under a second click, or Check out of view" {
  tab = open_glycine_and_leucine()
  tab.resize(each(320, 390, 1280), 800)
  before = tab.bounding_box("No side chain")
  tab.click("No side chain")
  expect tab.is_visible("Show me the other") and tab.bounding_box("No side chain") == before
  expect not tab.overflows_horizontally(css(".workbench footer"))
}

test "a held Enter doesn't skip the result, and keys can't change an answer that's in" {
  tab = open_tab("/")
  type_keys(tab, "c n")
  tab.key_down("enter")
  tab.key_repeat("enter")
  tab.key_up("enter")
  tab.press("backspace")
  expect tab.is_visible("One atom off serine.")
  expect tab.texts(css(".built .ball")) == ["Cα", "N", "C", "N"]
}

test "a held Enter on Hint is one press, and the keys go to the board once it's disabled" {
  tab = open_tab("/")
  tab_to(tab, "Hint")
  for atoms in ["", "C"] {
    expect tab.is_focused("Hint")
    tab.key_down("enter")
    for _ in 0..3 { tab.key_repeat("enter") }
    tab.key_up("enter")
    expect clues(tab).size == 1 and built(tab) == atoms
  }

  expect tab.is_focused(css("#board"))
}

test "a double click on Check doesn't skip the result" {
  tab = open_on(each(Device.all), width: 360, height: 740)
  for target in ["Add carbon", "Add nitrogen"] { tab.click(target) }
  tab.double_click("Check")
  expect tab.is_visible("One atom off serine.")
}

test "a held letter answers once, and a held Enter doesn't skip a report or answer a question" {
  tab = open_tab("/")
  (left, right) = misname_to_pair(tab)
  for (key, shown) in [
    (left.letter.lower_ascii(), "Now name the right one"),
    ("enter", "Yes, both are right."),
    ("enter", "Name this side chain"),
  ] {
    if shown == "Yes, both are right." { tab.focus(button_for(right)) }
    tab.key_down(key)
    for _ in 0..3 { tab.key_repeat(key) }
    tab.key_up(key)
    expect tab.is_visible(shown)
  }
}

test "a double click or tap on a name, Show me or Next doesn't go on to the next thing" {
  set_time_limit(120s)
  tab = open_on(each(Device.all))
  (left, _) = misname_to_pair(tab)
  tap_twice(tab, button_for(left), 0ms)
  expect tab.is_visible("Now name the right one")
  for target in ["Show me", "Alanine A", "Glycine G", "Histidine H", "Lysine K"] {
    wait(1s)
    tab.double_click(target)
    expect headlines(tab).size > 0
    wait(1s)
    tab.double_click("Next")
    expect headlines(tab) == [] and not tab.is_visible("Now name the right one")
    while drawn(tab).size == 2 { answer_rightly(tab, 1) }
  }
}

test "a second Enter on the left one's name doesn't give it to the right one too" {
  tab = open_tab("/")
  (left, _) = misname_to_pair(tab)
  tab.focus(button_for(left))
  type_keys(tab, "enter enter")
  expect tab.is_visible("Now name the right one") and headlines(tab) == []
}

test "a second tap on Check in a pair only says that the other board is empty" {
  tab = open_alanine_and_glycine_on_touch_phone()
  tab.press("c")
  tap_twice(tab, "Check", 200ms)
  expect marks(tab) == ("", "Checked") and headlines(tab) == []
  expect tab.is_visible("Nothing is built yet. If that's your answer, press No side chain.")
}
