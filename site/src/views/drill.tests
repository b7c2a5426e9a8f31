import test_tabs { BrowserTab, css, open_tab, wait }
import ../chemistry/acids { Acid }
import ../drawing/point { Point }
import ../page_tests/helpers/devices { middle, middle_at_rest, open_phone, tap_at, tap_twice }
import ../page_tests/helpers/readings {
  asked, built, clues, headlines, legend, marks, picked, recorded,
}
import ../page_tests/helpers/steps {
  answer, build_and_check, keys_for, mix_up_and_practice, open_glycine_and_leucine,
  play_to_serine_and_cysteine, practice, practice_pair, tab_to, type_keys,
}

with test_tabs

test "a right answer is praised, and the drill moves on even after a reload" {
  tab = open_tab("/")
  expect asked(tab) == ["Serine Ser · S"]
  for target in ["Add carbon", "Add oxygen", "Check"] { tab.click(target) }
  expect tab.is_visible("Yes, that's serine.") and tab.is_focused("Next")
  expect tab.count(css(".ranking")) == 0
  tab.reload()
  expect asked(tab) == ["Alanine Ala · A"]
}

test "a structure that's one atom off is shown beside the real one, and returns partly built" {
  tab = open_tab("/")
  type_keys(tab, "c n enter")
  expect tab.is_visible("One atom off serine.")
  expect tab.is_visible("Yours has a nitrogen where serine has an oxygen.")
  expect (tab.texts(css(".built .marked")), tab.texts(css(".real .marked"))) == (["N"], ["O"])
  expect tab.count(css(".ranking li")) == 20

  tab.click(css(".ranking .name", text: "Alanine"))
  expect tab.is_visible("Yours has one more nitrogen than alanine.")
  tab.click("Next")
  expect [answer(tab, "c"), answer(tab, "c s")] == ["Yes, that's alanine.", "Yes, that's cysteine."]

  expect asked(tab) == ["Serine Ser · S"] and tab.texts(css(".board .ball")) == ["Cα", "N", "C"]
  expect clues(tab) == ["1 of 2 atoms given. Alanine with an oxygen on the end."]
  tab.click("Check")
  expect tab.is_visible("That much was given. Add the rest first.")
  type_keys(tab, "o enter")
  expect tab.is_visible("Next time you'll get no help with it.")
}

const red_key = "Red ring: doesn't belong there"
const green_key = "Green ring: belongs there"

fn ring_key(tab: BrowserTab) -> List<Text> { tab.texts(css(".ring-key li")) }

test "the key has just the red and green rings that are drawn" {
  tab = open_tab("/")
  practice(tab, "Serine")
  build_and_check(tab, "c c o")
  expect ring_key(tab) == [red_key]
  practice(tab, "Lysine")
  build_and_check(tab, "c c c n")
  expect ring_key(tab) == [green_key]
  practice(tab, "Proline")
  build_and_check(tab, "c c c")
  expect tab.count(css(".ball.marked")) == 0 and ring_key(tab) == []

  // These rings are amber.
  tab.click("Mix-ups")
  expect tab.count(css(".ball.marked")) == 2 and ring_key(tab) == []
}

test "methionine with its sulfur out of place is one atom off, and isn't a mix-up" {
  keys = each("c s c c", "c c c s")
  tab = open_tab("/")
  practice(tab, "Methionine")
  build_and_check(tab, keys)
  expect headlines(tab) == ["One atom off methionine."]
  expect tab.is_visible("Yours has a sulfur in the wrong place.")
  expect (tab.texts(css(".built .marked")), tab.texts(css(".real .marked"))) == (["S"], ["S"])
  expect ring_key(tab) == [red_key, green_key]
  if keys == "c s c c" {
    expect tab.texts(css(".ranking li:first-child span")) == ["Methionine", "1 atom off"]
  }

  expect recorded(tab) == (["M"], [])
}

test "a nitrogen that's out of place in histidine or arginine is one atom off" {
  tab = open_tab("/")
  practice(tab, "Histidine")
  build_and_check(tab, "c c c d n n c d r left left left left enter")
  expect headlines(tab) == ["One atom off histidine."]
  expect tab.is_visible("Yours has a nitrogen in the wrong place.")
  practice(tab, "Arginine")
  build_and_check(tab, "c c n c c n d left n")
  expect headlines(tab) == ["One atom off arginine."]
}

test "a trade with a wrong bond isn't one atom off, and bonds are blamed before a trade" {
  tab = open_tab("/")
  practice(tab, "Methionine")
  build_and_check(tab, "c s c c d")
  expect headlines(tab) == ["That isn't methionine."]
  practice(tab, "Asparagine")
  build_and_check(tab, "c c n d left o")
  expect headlines(tab) == ["Asparagine's atoms, but not its bonds."]
}

test "a wrong element in a ring is one atom off, though its own double bond is left single" {
  tab = open_tab("/")
  practice(tab, "Histidine")
  build_and_check(tab, "c c c d n c c r left left left left enter")
  expect headlines(tab) == ["One atom off histidine."]
  expect tab.is_visible("Yours has a carbon where histidine has a nitrogen.")
  expect (tab.texts(css(".built .marked")), tab.texts(css(".real .marked"))) == (["C"], ["N"])
  expect tab.texts(css(".ranking .name"))[..2].sorted() == ["Histidine", "Lysine"]
  expect tab.texts(css(".ranking .note"))[..2] == ["1 atom off", "1 atom off"]
}

test "a wrong element is one atom off whatever its own bonds are, but not if another is wrong" {
  (label, keys, headline, words) = each(
    (
      "Methionine",
      "c c c c d",
      "One atom off methionine.",
      "a carbon where methionine has a sulfur",
    ),
    (
      "Arginine",
      "c c c n n n left n",
      "One atom off arginine.",
      "a nitrogen where arginine has a carbon",
    ),
    ("Methionine", "c c d c c", "That isn't methionine.", ""),
    ("Arginine", "c c c n n left n", "That isn't arginine.", ""),
    (
      "Histidine",
      "c c c n c c r left left left left enter",
      "Not histidine, but one atom off lysine.",
      "",
    ),
  )
  tab = open_tab("/")
  practice(tab, label)
  build_and_check(tab, keys)
  expect headlines(tab) == [headline]
  if words != "" { expect tab.is_visible("Yours has {words}.") }
}

test "arginine's clue gives its atoms in the order that they're built" {
  tab = open_tab("/")
  practice(tab, "Arginine")
  tab.click("Show me")
  practice(tab, "Arginine")
  clue = "A stem of three carbons and a nitrogen, then a carbon with two more nitrogens, one double bonded."
  expect clues(tab) == ["3 of 7 atoms given. {clue}"]
}

test "a ring with no double bonds is told which bonds it lacks" {
  tab = open_tab("/")
  practice(tab, "Phenylalanine")
  type_keys(tab, "c c c c c c c r left left left left left enter enter")
  expect tab.is_visible("Phenylalanine's atoms, but not its bonds.")
  expect tab.texts(css(".ranking .note"))[..3] == ["bonds differ", "7 of 8 atoms", "7 of 10 atoms"]
  expect (tab.count(css(".built .marked")), tab.count(css(".real .stick.marked"))) == (0, 3)
}

// Names each such bond of a report's picture by the atoms at its ends, and by where it's drawn, as
// in "CN at 40, 25".
fn bonds_in(tab: BrowserTab, figure: Str, kind: Str) -> List<Text> {
  if tab.count(css("{figure} .stick{kind}")) == 0 { return [] }
  wait(1s)
  corner = tab.bounding_box(css("{figure} svg"))
  (letters, balls) = (tab.texts(css("{figure} .ball")), tab.bounding_boxes(css("{figure} .sphere")))
  bonds = tab.bounding_boxes(css("{figure} .stick{kind}")).map(box => {
    at = middle(box)
    atoms = List
      .filled_by(balls.size, atom => atom)
      .sorted_by(atom => middle(balls[atom]).distance_to(at))
    ends = atoms[..2].map(atom => letters[atom]).sorted().join("")
    "{ends} at {(at.x - corner.x).to_fixed(0)}, {(at.y - corner.y).to_fixed(0)}"
  })

  bonds.sorted()
}

fn ends_of(bonds: [Text]) -> List<Text> { bonds.map(bond => "{bond[..2]}") }

test "just the double bonds that have to change are marked" {
  (label, keys, red, green) = each(
    ("Phenylalanine", "c c c d c c d c c r left left left left left enter", "", "CC"),
    ("Phenylalanine", "c c c c d c c d c r left left left left left enter", "", "CC"),
    ("Glutamine", "c c d c o d left n", "CC", ""),
    ("Aspartate", "c c d o left o", "CC", "CO"),
    ("Histidine", "c c c n c d n r left left left left enter", "", "CC"),
    ("Histidine", "c c c n c n d r left left left left enter", "", "CC"),
  )
  tab = open_tab("/")
  practice(tab, label)
  build_and_check(tab, keys)
  expect headlines(tab) == ["{label}'s atoms, but not its bonds."]
  expect ends_of(bonds_in(tab, ".built", ".marked")).join(" ") == red
  expect ends_of(bonds_in(tab, ".real", ".marked")).join(" ") == green

  // The real drawing has its other double bonds just where the learner's are.
  expect bonds_in(tab, ".real", ".double:not(.marked)")
    == bonds_in(tab, ".built", ".double:not(.marked)")
}

test "a structure that's far off is named for whatever it's near" {
  tab = open_tab("/")
  expect answer(tab, "c c c c c n") == "Not serine, but one atom off lysine."
  expect answer(tab, "c c o left o") == "Not alanine, but nearly aspartate."
  expect answer(tab, "n n n n") == "That isn't cysteine."
  practice(tab, "Valine")
  build_and_check(tab, "c s c c")
  expect headlines(tab) == ["Not valine, but one atom off methionine."]
}

test "a mix-up returns side by side, and Enter goes from one board to the other" {
  tab = open_tab("/")
  type_keys(tab, "c s enter")
  expect tab.is_visible("That's cysteine, not serine.")
  expect tab.is_visible("Noted as a mix-up. The two will come back side by side.")
  tab.click("Next")
  _ = answer(tab, "c")

  expect asked(tab) == ["Serine Ser · S", "Cysteine Cys · C"]
  type_keys(tab, "s enter c s enter")
  expect headlines(tab) == ["That's cysteine, not serine.", "Yes, that's cysteine."]
  expect tab.is_visible("You've mixed these up 2 times. The two will come back side by side.")
}

test "an empty board is only an answer when the learner says so" {
  tab = open_tab("/")
  tab.click("Check")
  expect tab.is_visible("Nothing is built yet. If that's your answer, press No side chain.")
  tab.click("No side chain")
  expect tab.is_visible("That's glycine, not serine.")
}

test "asking to be shown doesn't judge what was half built" {
  tab = open_tab("/")
  tab.press("c")
  tab.click("Show me")
  expect tab.is_visible("This is serine.")
    and tab.is_visible("It will come back soon, partly built.")
  expect tab.texts(css(".portrait .ball")) == ["Cα", "N", "C", "O"]
}

test "a held Enter doesn't skip the result, and keys can't change an answer that's in" {
  tab = open_tab("/")
  type_keys(tab, "c n")
  tab.key_down("enter")
  tab.key_repeat("enter")
  tab.key_up("enter")
  tab.press("backspace")
  expect tab.is_visible("One atom off serine.")
  expect tab.texts(css(".built .ball")) == ["Cα", "N", "C", "N"]
}

test "the scoreboard shows each standing, and the pairs that are due back" {
  tab = open_tab("/")
  for keys in ["c o", "c", "c o"] { _ = answer(tab, keys) }
  expect legend(tab) == ["Known 0", "Learning 2", "Shaky 1", "Not yet asked 17"]
  expect (tab.texts(css(".tiles .learning")), tab.texts(css(".tiles .shaky")))
    == (["A", "S"], ["C"])
  expect tab.texts(css(".pairs li")) == ["S and C"] and tab.is_visible("3 rounds so far")

  tab.click("Start over")
  tab.click("Cancel")
  expect tab.is_visible("3 rounds so far")
  tab.click("Start over")
  tab.click("Forget it all")
  expect tab.count(css(".tiles .unseen")) == 20 and tab.count(css(".pairs li")) == 0
  expect asked(tab) == ["Serine Ser · S"]
}

test "asking by letter hides the name at once, keeps the board, and is remembered" {
  tab = open_tab("/")
  tab.press("c")
  tab.click("Letters")
  expect asked(tab) == ["S"] and not tab.screen().contains("Ser")
  expect answer(tab, "o") == "Yes, that's serine."
  tab.reload()
  expect asked(tab) == ["A"]
}

test "a pair that's asked by its letters isn't named on the scoreboard" {
  tab = open_tab("/")
  tab.click("Letters")
  play_to_serine_and_cysteine(tab)
  expect asked(tab) == ["S", "C"] and tab.count(css(".pairs li")) == 1
  expect not tab.screen().contains("Ser") and not tab.screen().contains("Cys")
}

test "nothing on the screen names an amino acid that's asked by its letter with no help" {
  set_time_limit(120s)
  tab = open_tab("/")
  tab.click("Letters")

  // Each is taken for the one after it, which is therefore in a pair by the time that it's asked.
  for at, acid in Acid.all {
    practice(tab, acid.label)
    expect asked(tab) == [acid.letter] and tab.count(css(".pairs li")) == at
    screen = tab.screen()
    expect not screen.contains(acid.code) and not screen.lower_ascii().contains(acid.name)

    next = Acid.all[(at + 1) % 20]
    if next == :glycine {
      tab.click("No side chain")
    } else {
      build_and_check(tab, keys_for(next.letter))
    }
  }
}

test "two tabs that answer in turn both count" {
  (first, second) = (open_tab("/"), open_tab("/"))
  type_keys(first, "c s")
  type_keys(second, "c s")
  for tab in [first, second] { tab.press("enter") }
  expect second.is_visible("You've mixed these up 2 times. The two will come back side by side.")
  first.click("Next")
  expect first.is_visible("2 rounds so far")
}

test "saved progress that can't be read gives a fresh drill" {
  tab = open_tab("/")
  tab.store(
    :local,
    "progress",
    `{"turn":3,"mix_ups":[[{"first":"serine","second":"serine"},{"times":1,"due":0}]]}`,
  )
  tab.reload()
  expect answer(tab, "c o") == "Yes, that's serine."
  expect tab.is_visible("1 round so far")
}

test "a mix-up is listed, and is settled once both are built with no help" {
  tab = open_tab("/")
  tab.click("Mix-ups")
  expect tab.is_visible("No mix-ups yet")
  practice(tab, "Glutamate")
  expect answer(tab, "c c o d left o") == "That's aspartate, not glutamate."

  tab.click("Mix-ups")
  expect tab.texts(css(".mix-up footer span")) == ["Coming back", "1 mix-up"]
  expect tab.is_visible("Aspartate has one carbon fewer than glutamate.")
  practice_pair(tab, "Aspartate and glutamate")
  type_keys(tab, "c c o d left o enter c o d left o enter")
  expect tab.is_visible("They'll come back together, for you to build with no help.")

  practice_pair(tab, "Aspartate and glutamate")
  expect asked(tab) == ["D", "Glutamate Glu · E"]
  type_keys(tab, "c c o d left o enter c c c o d left o enter")
  expect tab.is_visible("You've told them apart, so that mix-up is settled.")
  expect tab.is_visible("You know 1 of 20") and tab.count(css(".pairs li")) == 0
  tab.click("Mix-ups")
  expect tab.texts(css(".mix-up footer span")) == ["Told apart", "1 mix-up"]

  tab.click("The twenty")
  expect tab.texts(css(".acidic footer span")) == ["Known", "2 of 2", "Learning", "2 of 3"]
}

test "the tools go to whichever board of a pair was last clicked" {
  tab = open_tab("/")
  tab.click("No side chain")
  practice_pair(tab, "Serine and glycine")
  tab.click("Your side chain for Glycine")
  tab.click("No side chain")
  expect tab.count(css(".bare")) == 1 and tab.count(css(".report")) == 0
  for target in ["Add oxygen", "Check"] { tab.click(target) }
  expect tab.is_visible("Yes, both are right.")
}

test "a double click on No side chain answers only one board of a pair" {
  tab = open_glycine_and_leucine()
  tab.double_click("No side chain")
  expect tab.count(css(".bare")) == 1
  type_keys(tab, "c c c left c enter")
  expect tab.is_visible("Yes, both are right.")
}

test "a double click on a round's button saves just what a single click does" {
  set_time_limit(120s)
  button = each("Show me both", "No side chain", "Check")
  (board, key) = (each("Glycine", "Leucine"), each("left", "c"))
  (once, twice) = (open_glycine_and_leucine("once"), open_glycine_and_leucine("twice"))
  for tab in [once, twice] { tab.press_in("Your side chain for {board}", key) }
  if button == "No side chain" and key == "c" {
    expect once.is_disabled(button)
    return
  }

  once.click(button)
  twice.double_click(button)
  expect twice.stored(:local, "progress") == once.stored(:local, "progress")
}

// Both boards are empty, and glycine's is on the right and active.
fn open_alanine_and_glycine_on_phone() -> BrowserTab {
  tab = open_phone()
  mix_up_and_practice(tab, "Glycine", "c", "Alanine and glycine")
  tab.tap("Your side chain for Glycine")
  tab
}

test "two taps on No side chain within half a second answer only one board of a pair" {
  (gap, apart) = each((450ms, 0.0), (200ms, 25.0))
  tab = open_alanine_and_glycine_on_phone()
  tap_twice(tab, "No side chain", gap, apart: apart)
  expect marks(tab) == ("", "Checked") and headlines(tab) == []
  expect tab.texts(css(".seat.active h2")) == ["Alanine Ala · A"]
  for target in ["Add carbon", "Check"] { tab.tap(target) }
  expect headlines(tab) == ["Yes, both are right."]
  tab.click("Mix-ups")
  expect tab.texts(css(".mix-up .times")) == ["1 mix-up"]
}

test "a later tap on No side chain answers the other board" {
  tab = open_alanine_and_glycine_on_phone()
  tap_twice(tab, "No side chain", each(550ms, 1s))
  expect headlines(tab) == ["That's glycine, not alanine.", "Yes, that's glycine."]
}

test "glycine on the left of a pair can be answered with the keys alone" {
  tab = open_glycine_and_leucine()
  tab_to(tab, "No side chain")
  type_keys(tab, "enter c c c left c enter")
  expect tab.is_visible("Yes, both are right.")
}

test "typing goes to whichever board of a pair has been tabbed to" {
  tab = open_glycine_and_leucine()
  type_keys(tab, "tab c c c left shift+tab o tab c")
  expect tab.texts(css(".seat .ball")) == ["Cα", "N", "O", "Cα", "N", "C", "C", "C", "C"]
  expect tab.texts(css(".seat.active h2")) == ["Leucine Leu · L"]
}

test "a button that's reached with Tab does just what a click on it does, on either board" {
  set_time_limit(120s)
  board = each("Glycine", "Leucine")
  button = each(
    "Add oxygen",
    "Double",
    "Ring",
    "Erase",
    "Undo",
    "Restart",
    "Hint",
    "No side chain",
    "Check",
  )
  (mouse, keyboard) = (open_glycine_and_leucine("mouse"), open_glycine_and_leucine("keyboard"))
  for tab in [mouse, keyboard] {
    tab.press_in(
      "Your side chain for {board}",
      if button == "No side chain" { "left" } else { "c" },
    )
  }

  // Glycine is shaky, so it came with its only hint.
  if (board, button) == ("Glycine", "Hint") {
    expect mouse.is_disabled(button)
    return
  }

  mouse.click(button)
  tab_to(keyboard, button)
  keyboard.press("enter")
  expect keyboard.screen() == mouse.screen()
  expect keyboard.texts(css(".seat.active")) == mouse.texts(css(".seat.active"))
}

test "a right answer that was checked counts, though the other board is then shown" {
  tab = open_tab("/")
  play_to_serine_and_cysteine(tab)
  for target in ["Add oxygen", "Check"] { tab.click(target) }
  expect marks(tab) == ("Checked", "")
  tab.click("Show me the other")
  expect headlines(tab) == ["Yes, that's serine.", "This is cysteine."]
  expect legend(tab) == ["Known 0", "Learning 2", "Shaky 1", "Not yet asked 17"]
  expect tab.is_visible("3 rounds so far") and tab.texts(css(".pairs li")) == ["S and C"]
  expect recorded(tab) == (["C"], ["Coming back", "1 mix-up"])
}

test "a mix-up that was checked is recorded, though the other board is then shown" {
  tab = open_tab("/")
  play_to_serine_and_cysteine(tab)
  for target in ["Add sulfur", "Check"] { tab.click(target) }
  expect marks(tab) == ("Checked", "")
  tab.click("Show me the other")
  expect headlines(tab) == ["That's cysteine, not serine.", "This is cysteine."]
  expect recorded(tab) == (["C", "S"], ["Coming back", "2 mix-ups"])
}

test "a board stays checked while the other is built on, which is then shown and not judged" {
  tab = open_tab("/")
  play_to_serine_and_cysteine(tab)
  tab.click("Your side chain for Cysteine")
  type_keys(tab, "c s enter s")
  tab.click("Letters")
  expect marks(tab) == ("", "Checked")
  tab.click("Show me the other")
  expect headlines(tab) == ["This is serine.", "Yes, that's cysteine."]
  expect recorded(tab) == (["S"], ["Coming back", "1 mix-up"])
}

test "a change takes a check back even if it's undone, but a pick or a refused edit doesn't" {
  tab = open_tab("/")
  play_to_serine_and_cysteine(tab)
  for target in ["Add oxygen", "Check", "Carbon 1"] { tab.click(target) }
  expect marks(tab) == ("Checked", "")
  type_keys(tab, "left backspace right")
  expect marks(tab) == ("Checked", "")
  for target in ["Add carbon", "Undo"] { tab.click(target) }
  expect marks(tab) == ("", "")
  tab.click("Show me both")
  expect headlines(tab) == ["Here are serine and cysteine."]
  expect recorded(tab) == (["C", "S"], ["Coming back", "1 mix-up"])
}

// Checks serine's board of a pair, and then touches it `left` pixels left of its carbon's middle.
fn touch_checked_serine(left: F64, slide: F64) -> BrowserTab {
  tab = open_phone()
  play_to_serine_and_cysteine(tab)
  for target in ["Add oxygen", "Check"] { tab.tap(target) }
  carbon = middle_at_rest(tab, "Carbon 1")
  tap_at(tab, Point { ..carbon, x: carbon.x - left }, dx: -slide)
  tab
}

test "a tap that slips at an atom's edge picks it, and leaves its board checked" {
  (left, slide) = each((21.0, 0.0), (21.0, 2.0), (14.0, 8.0))
  tab = touch_checked_serine(left, slide)
  expect (built(tab), marks(tab)) == ("CO", ("Checked", ""))
  expect picked(tab) == "Carbon 1"
  expect tab.is_visible("Show me the other")
}

test "a longer drag grows a carbon, and takes the check back" {
  tab = touch_checked_serine(0.0, 40.0)
  expect (built(tab), marks(tab)) == ("COC", ("", ""))
}

test "No side chain checks a board too" {
  tab = open_tab("/")
  for target in ["No side chain", "Next"] { tab.click(target) }
  _ = answer(tab, "c")
  for target in ["Your side chain for Glycine", "No side chain"] { tab.click(target) }
  expect marks(tab) == ("", "Checked")
  tab.click("Show me the other")
  expect headlines(tab) == ["This is serine.", "Yes, that's glycine."]
  expect recorded(tab) == (["S"], ["Coming back", "1 mix-up"])
}

test "a checked answer is recorded once, however often it's checked and however the round ends" {
  ending = each("Check", "Show me the other")
  tab = open_tab("/")
  play_to_serine_and_cysteine(tab)
  type_keys(tab, "s enter shift+tab enter")
  expect marks(tab) == ("Checked", "")
  type_keys(tab, "c s")
  tab.double_click(ending)
  expect headlines(tab).first() == "That's cysteine, not serine."
  expect recorded(tab).1 == ["Coming back", "2 mix-ups"]
  tab.click("Drill")
  expect tab.is_visible("3 rounds so far")
}

test "Show me the other doesn't push No side chain from under a second click, or Check off a phone" {
  tab = open_glycine_and_leucine()
  tab.resize(each(320, 390, 1280), 800)
  before = tab.bounding_box("No side chain")
  tab.click("No side chain")
  expect tab.is_visible("Show me the other") and tab.bounding_box("No side chain") == before
  expect not tab.overflows_horizontally(css(".workbench footer"))
}

test "Hint gives the clue, then half, then three quarters, and records nothing" {
  clue = "Valine's V, on a stem that's one carbon longer."
  tab = open_tab("/")
  practice(tab, "Leucine")
  type_keys(tab, "c o")
  tab.click("Hint")
  expect (clues(tab), built(tab)) == ([clue], "CO")
  tab.click("Hint")
  expect (clues(tab), built(tab)) == (["2 of 4 atoms given. {clue}"], "CC")
  tab.click("Hint")
  expect (clues(tab), built(tab)) == (["3 of 4 atoms given. {clue}"], "CCC")
  expect tab.is_visible("Single bond from Carbon 1 to Carbon 2")
  expect tab.is_visible("Single bond from Carbon 2 to Carbon 3")
  expect tab.is_disabled("Hint") and legend(tab)[3] == "Not yet asked 20"
}

test "after a hint the keys go on from its last atom, and a right answer isn't shaky" {
  tab = open_tab("/")
  practice(tab, "Lysine")
  for _ in 0..2 { tab.click("Hint") }
  expect tab.texts(css(".clue b")) == ["2 of 5 atoms given."] and tab.is_focused(css("#board"))
  type_keys(tab, "c c n enter")
  expect headlines(tab) == ["Yes, that's lysine."] and tab.is_visible("1 round so far")
  expect legend(tab) == ["Known 0", "Learning 1", "Shaky 0", "Not yet asked 19"]
  tab.click("Next")
  expect asked(tab) == ["Serine Ser · S"] and clues(tab) == []
}

test "the smallest side chains have fewer hints" {
  tab = open_tab("/")
  for _ in 0..2 { tab.click("Hint") }
  expect tab.texts(css(".clue b")) == ["1 of 2 atoms given."] and tab.is_disabled("Hint")
  expect answer(tab, "o") == "Yes, that's serine."
  tab.click("Hint")
  expect (clues(tab), built(tab)) == (["The smallest branch that's still a branch."], "")
  expect tab.is_disabled("Hint")
  practice(tab, "Glycine")
  tab.click("Hint")
  expect clues(tab) == ["The smallest of all. Less is more."] and tab.is_disabled("Hint")
  expect headlines(tab) == [] and tab.count(css(".bare")) == 0
}

test "Undo brings back what a hint replaced, and Restart what it gave" {
  tab = open_tab("/")
  practice(tab, "Methionine")
  type_keys(tab, "c n")
  for _ in 0..2 { tab.click("Hint") }
  expect built(tab) == "CC"
  tab.click("Undo")
  expect built(tab) == "CN" and tab.texts(css(".clue b")) == ["2 of 4 atoms given."]
  tab.click("Restart")
  expect built(tab) == "CC"
}

test "Hint goes on from what a shaky one came with" {
  tab = open_tab("/")
  practice(tab, "Tryptophan")
  tab.click("Show me")
  practice(tab, "Tryptophan")
  expect tab.texts(css(".clue b")) == ["5 of 10 atoms given."]
  tab.click("Hint")
  expect tab.texts(css(".clue b")) == ["7 of 10 atoms given."] and tab.is_disabled("Hint")
  expect built(tab) == "CCCNCCC"
  tab.click("Show me")
  practice(tab, "Tryptophan")
  expect tab.texts(css(".clue b")) == ["7 of 10 atoms given."] and tab.is_disabled("Hint")
}

test "in a pair, Hint is the active board's, and leaves the other checked" {
  tab = open_tab("/")
  play_to_serine_and_cysteine(tab)
  expect tab.is_disabled("Hint")
  for target in ["Add oxygen", "Check", "Hint"] { tab.click(target) }
  expect clues(tab)[1] == "Serine, with sulfur in place of the oxygen." and built(tab) == ""
  expect tab.texts(css(".seat:first-child .ball")) == ["Cα", "N", "C", "O"]
  expect marks(tab) == ("Checked", "")
}

test "a right answer after the clue doesn't make one known, and a known one is learned again" {
  tab = open_tab("/")
  for (is_hinted, known) in [(false, 0), (true, 0), (false, 0), (false, 1), (true, 0)] {
    practice(tab, "Serine")
    expect clues(tab) == []
    if is_hinted { tab.click("Hint") }
    type_keys(tab, "c o enter")
    expect legend(tab)[..3] == ["Known {known}", "Learning {1 - known}", "Shaky 0"]
  }
}

test "a pair that's built with a hint isn't settled" {
  tab = open_tab("/")
  play_to_serine_and_cysteine(tab)
  _ = answer(tab, "o enter c s")
  practice_pair(tab, "Serine and cysteine")
  expect clues(tab) == []
  tab.click("Hint")
  type_keys(tab, "c o enter c s enter")
  expect tab.is_visible("They'll come back together, for you to build with no help.")
}

test "a double click on Hint is one press" {
  tab = open_tab("/")
  practice(tab, "Valine")
  tab.double_click("Hint")
  expect (clues(tab), built(tab)) == (["Three carbons that make a V on a stem."], "")
  expect not tab.is_disabled("Hint") and tab.is_focused(css("#board"))
}

test "a double tap on Hint is one press, and a later tap is another" {
  tab = open_tab("/")
  practice(tab, "Valine")
  tab.resize(390, 800)
  for atoms in ["", "C"] {
    tap_twice(tab, "Hint", 0ms)
    expect clues(tab).size == 1 and built(tab) == atoms
  }
}

test "a double click that disables Hint still leaves the keys with the board" {
  tab = open_tab("/")
  practice(tab, "Alanine")

  // Measuring moves the test to Chromium, where a click on a disabled button takes the focus away.
  expect not tab.overflows_horizontally(css("html"))
  tab.press("c")
  tab.double_click("Hint")
  expect tab.is_disabled("Hint")
  tab.press("enter")
  expect headlines(tab) == ["Yes, that's alanine."]
}

fn expect_buttons_whole(tab: BrowserTab, labels: [Str], height: F64) {
  panel = tab.bounding_box(css(".workbench"))
  var edge = panel.x
  for label in labels {
    box = tab.bounding_box(label)
    expect edge <= box.x + 0.01 and box.y + box.height <= height
    expect not tab.overflows_horizontally(label)
    edge = box.x + box.width
  }

  expect edge <= panel.x + panel.width and not tab.overflows_horizontally(css("html"))
}

test "on a phone no button is cut off, alone or in a pair" {
  set_time_limit(120s)
  tab = open_tab("/")
  tab.resize(each(320, 390), 800)
  expect_buttons_whole(tab, ["Show me", "Hint", "No side chain", "Check"], 800.0)
  play_to_serine_and_cysteine(tab)
  expect_buttons_whole(tab, ["Show me both", "Hint", "No side chain", "Check"], 800.0)
  for target in ["Add oxygen", "Check", "Hint"] { tab.click(target) }
  expect_buttons_whole(tab, ["Show me the other", "Hint", "No side chain", "Check"], 800.0)
}

// Each of the round's 14 buttons is wholly in the window, and clear of the others and of the row
// with Check, which stays at the window's foot and covers whatever is under it.
fn expect_buttons_uncovered(tab: BrowserTab, height: Int) {
  (tools, row) = (tab.bounding_boxes(css(".tool")), tab.bounding_box(css(".workbench footer")))
  buttons = tools + tab.bounding_boxes(css(".workbench footer button"))
  expect buttons.size == 14 and tab.bounding_box(css("html")).y == 0.0
  expect tools.all(tool => tool.y + tool.height <= row.y)
  for at, box in buttons {
    expect 0.0 <= box.x and box.x + box.width <= 390.0
    expect 0.0 <= box.y and box.y + box.height <= F64(height)
    expect not buttons[..at].any(other => other.overlaps(box))
  }
}

test "on a touch phone every button is whole and uncovered, alone and in a pair with clues" {
  height = each(800, 844)
  tab = open_phone(height: height)
  expect_buttons_uncovered(tab, height)
  mix_up_and_practice(tab, "Arginine", "c c c c n", "Lysine and arginine")
  tab.click("Hint")
  expect clues(tab).size == 2
  expect_buttons_uncovered(tab, height)
}

// These ten pairs have every name and every clue between them.
test "on a touch phone no question, clue or message covers a button, or shrinks a pair's atoms" {
  set_time_limit(120s)
  (height, asking) = each((800, "Names"), (800, "Letters"), (932, "Names"))
  tab = open_phone(height: height)
  tab.set_reduced_motion(true)
  tab.click(asking)
  [first, second] = Acid.all[2 * each(0..10)..][..2] else panic("there are twenty")
  practice(tab, second.label)
  tab.click("Hint")
  expect_buttons_uncovered(tab, height)
  build_and_check(tab, keys_for(first.letter))
  practice_pair(tab, "{first.label} and {second.name}")
  tab.click("Hint")

  // This asks too much of an oxygen, which gets the longest message.
  type_keys(tab, "o d c")
  expect clues(tab).size == 2 and tab.count(css(".refused")) == 1
  expect_buttons_uncovered(tab, height)
  expect tab.bounding_boxes(css("#board .sphere")).all(atom => atom.width >= 24.0)
  tab.press("enter")
  expect tab.is_visible("Show me the other")
  expect_buttons_uncovered(tab, height)
}

test "a held Enter on Hint is one press, and the keys go to the board once it's disabled" {
  tab = open_tab("/")
  tab_to(tab, "Hint")
  for atoms in ["", "C"] {
    expect tab.is_focused("Hint")
    tab.key_down("enter")
    for _ in 0..3 { tab.key_repeat("enter") }
    tab.key_up("enter")
    expect clues(tab).size == 1 and built(tab) == atoms
  }

  expect tab.is_focused(css("#board"))
}

test "the welcome mentions Hint even on a phone, and makes way for one" {
  tab = open_tab("/")
  tab.resize(each(390, 1280), 800)
  expect tab.screen().contains("If you're stuck, press Hint or Show me.")
  for _ in 0..2 {
    tab.click("Hint")
    expect tab.count(css(".welcome")) == 0
  }
}

test "the help mentions Hint, and a screen reader is told of each hint" {
  tab = open_tab("/")
  expect tab.texts(css(".seat [aria-live]")).join("") == ""
  tab.click("Hint")
  expect tab.texts(css(".seat [aria-live]")) == ["Alanine with an oxygen on the end."]
  tab.click("How it works")
  expect tab.is_visible("Hint gives a clue, then half of the atoms, then three quarters.")
}

test "Name it and Free build have no Hint" {
  tab = open_tab("/")
  expect tab.is_visible("Hint")
  tab.click(each("Name it", "Free build"))
  expect not tab.is_visible("Hint")
}

test "someone who knows them all is right every time, and is told so" {
  set_time_limit(120s)
  tab = open_tab("/")
  tab.click("Letters")
  for _ in 0..60 {
    letter = asked(tab).join("")
    if letter == "G" { tab.click("No side chain") } else { build_and_check(tab, keys_for(letter)) }

    expect (letter, tab.count(css(".report.right"))) == (letter, 1)
    tab.press("enter")
  }

  expect tab.is_visible("You know all twenty!") and tab.count(css(".tiles .known")) == 20
}
