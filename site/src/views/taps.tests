import test_tabs { BrowserTab, css, wait }
import ../drawing/point { Point }
import ../page_tests/helpers/devices { open_phone, tap_at }
import ../page_tests/helpers/steps { build_and_check, mix_up_and_practice, practice, type_keys }

with test_tabs

// Where the learner is when they tap.
type Scene =
  | one_board
  | glycine
  | built
  | two_boards
  | last_board
  | report
  | naming_one
  | naming_two
  | naming_report

fn open_scene(scene: Scene) -> BrowserTab {
  // At this height, Ask by comes to where No side chain was.
  tab = open_phone(height: if scene == :glycine { 844 } else { 800 })
  match scene {
    :one_board => practice(tab, "Valine")
    :glycine => practice(tab, "Glycine")
    :built => type_keys(tab, "c n")
    :two_boards | :last_board => mix_up_and_practice(tab, "Glycine", "c", "Alanine and glycine")
    :report => build_and_check(tab, "n")
    :naming_one | :naming_two | :naming_report => tab.click("Name it")
  }

  if scene == :last_board { build_and_check(tab, "o") }
  if scene == :naming_report { tab.click("Show me") }
  while scene == :naming_two and tab.count(css(".pictures figure")) < 2 {
    type_keys(tab, "w enter")
  }

  wait(1s)
  tab
}

// Each question, clue, mark, verdict and setting that shows, and the progress that's saved.
fn shown_and_saved(tab: BrowserTab) -> (List<Text>, Text?) {
  (
    tab.texts(css(".seat, .report, #naming, [aria-pressed=true], dialog")),
    tab.stored(:local, "progress"),
  )
}

test "for half a second after a tap has moved things on, another on that button does nothing" {
  set_time_limit(120s)
  (scene, button) = each(
    (Scene.one_board, "Show me"),
    (:one_board, "Hint"),
    (:one_board, "No side chain"),
    (:glycine, "No side chain"),
    (:built, "Check"),
    (:two_boards, "Show me both"),
    (:two_boards, "No side chain"),
    (:last_board, "No side chain"),
    (:report, "Next"),
    (:naming_one, "Show me"),
    (:naming_two, "Alanine A"),
    (:naming_report, "Next"),
  )
  tab = open_scene(scene)
  (box, before) = (tab.bounding_box(button), shown_and_saved(tab))

  // The places are fractions of the button's width and height, and the first is at either end.
  places = [(each(0.02, 0.98), 0.5), (0.5, 0.02), (0.98, 0.5), (0.02, 0.5), (0.7, 0.98), (0.3, 0.5)]
  points = places.map(((x, y)) => Point { x: box.x + x * box.width, y: box.y + y * box.height })
  tap_at(tab, points[0])
  once = shown_and_saved(tab)
  expect once != before
  for point in points[1..] {
    wait(98ms)
    tap_at(tab, point)
    expect shown_and_saved(tab) == once
  }
}
