// What Hint gives, and what that counts as.
import test_tabs { css, open_tab, wait }
import ./helpers/devices { Device, open_on }
import ./helpers/readings { asked, built, clues, consequences, headlines, legend, marks }
import ./helpers/steps {
  answer, build_and_check, play_to_serine_and_cysteine, practice, practice_pair, type_keys,
}

with test_tabs

test "Hint gives the clue, then half, then three quarters, and records nothing" {
  clue = "Valine's V, on a stem that's one carbon longer."
  tab = open_tab("/")
  practice(tab, "Leucine")
  type_keys(tab, "c o")
  tab.click("Hint")
  expect (clues(tab), built(tab)) == ([clue], "CO")
  tab.click("Hint")
  expect (clues(tab), built(tab)) == (["2 of 4 atoms given. {clue}"], "CC")
  tab.click("Hint")
  expect (clues(tab), built(tab)) == (["3 of 4 atoms given. {clue}"], "CCC")
  expect tab.is_visible("Single bond from Carbon 1 to Carbon 2")
  expect tab.is_visible("Single bond from Carbon 2 to Carbon 3")
  expect tab.is_disabled("Hint") and legend(tab)[3] == "Not yet asked 20"
}

test "after a hint the keys go on from its last atom, and a right answer isn't shaky" {
  tab = open_tab("/")
  practice(tab, "Lysine")
  for _ in 0..2 { tab.click("Hint") }
  expect tab.texts(css(".clue b")) == ["2 of 5 atoms given."] and tab.is_focused(css("#board"))
  type_keys(tab, "c c n enter")
  expect headlines(tab) == ["Yes, that's lysine."] and tab.is_visible("1 round so far")
  expect legend(tab) == ["Known 0", "Learning 1", "Shaky 0", "Not yet asked 19"]
  tab.click("Next")
  expect asked(tab) == ["Serine Ser · S"] and clues(tab) == []
}

test "the smallest side chains have fewer hints" {
  tab = open_tab("/")
  for _ in 0..2 { tab.click("Hint") }
  expect tab.texts(css(".clue b")) == ["1 of 2 atoms given."] and tab.is_disabled("Hint")
  expect answer(tab, "o") == "Yes, that's serine."
  tab.click("Hint")
  expect (clues(tab), built(tab)) == (["The smallest branch that's still a branch."], "")
  expect tab.is_disabled("Hint")
  practice(tab, "Glycine")
  tab.click("Hint")
  expect clues(tab) == ["The smallest of all. Less is more."] and tab.is_disabled("Hint")
  expect headlines(tab) == [] and tab.count(css(".bare")) == 0
}

test "Undo brings back what a hint replaced, and Restart what it gave" {
  tab = open_tab("/")
  practice(tab, "Methionine")
  type_keys(tab, "c n")
  for _ in 0..2 { tab.click("Hint") }
  expect built(tab) == "CC"
  tab.click("Undo")
  expect built(tab) == "CN" and tab.texts(css(".clue b")) == ["2 of 4 atoms given."]
  tab.click("Restart")
  expect built(tab) == "CC"
}

test "Hint goes on from what a shaky one came with" {
  tab = open_tab("/")
  practice(tab, "Tryptophan")
  tab.click("Show me")
  practice(tab, "Tryptophan")
  expect tab.texts(css(".clue b")) == ["5 of 10 atoms given."]
  tab.click("Hint")
  expect tab.texts(css(".clue b")) == ["7 of 10 atoms given."] and tab.is_disabled("Hint")
  expect built(tab) == "CCCNCCC"
  tab.click("Show me")
  practice(tab, "Tryptophan")
  expect tab.texts(css(".clue b")) == ["7 of 10 atoms given."] and tab.is_disabled("Hint")
}

test "in a pair, Hint is the active board's, and leaves the other checked" {
  tab = open_tab("/")
  play_to_serine_and_cysteine(tab)
  expect tab.is_disabled("Hint")
  for target in ["Add oxygen", "Check", "Hint"] { tab.click(target) }
  expect clues(tab)[1] == "Serine, with sulfur in place of the oxygen." and built(tab) == ""
  expect tab.texts(css(".seat:first-child .ball")) == ["Cα", "N", "C", "O"]
  expect marks(tab) == ("Checked", "")
}

test "a right answer after the clue doesn't make one known, and a known one is learned again" {
  tab = open_tab("/")
  for (is_hinted, known) in [(false, 0), (true, 0), (false, 0), (false, 1), (true, 0)] {
    practice(tab, "Serine")
    expect clues(tab) == []
    if is_hinted { tab.click("Hint") }
    type_keys(tab, "c o enter")
    expect legend(tab)[..3] == ["Known {known}", "Learning {1 - known}", "Shaky 0"]
  }
}

test "a pair that's built with a hint isn't settled" {
  tab = open_tab("/")
  play_to_serine_and_cysteine(tab)
  _ = answer(tab, "o enter c s")
  practice_pair(tab, "Serine and cysteine")
  expect clues(tab) == []
  tab.click("Hint")
  type_keys(tab, "c o enter c s enter")
  expect tab.is_visible("They'll come back together, for you to build with no help.")
}

test "the welcome mentions Hint even on a small screen, and makes way for one" {
  tab = open_on(each(Device.all), width: each(390, 1280))
  expect tab.screen().contains("If you're stuck, press Hint or Show me.")
  for _ in 0..2 {
    tab.click("Hint")
    expect tab.count(css(".welcome")) == 0
  }
}

test "the help mentions Hint, and a screen reader is told of each hint" {
  tab = open_tab("/")
  expect tab.texts(css(".seat [aria-live]")).join("") == ""
  tab.click("Hint")
  expect tab.texts(css(".seat [aria-live]")) == ["Alanine with an oxygen on the end."]
  tab.click("How it works")
  expect tab.is_visible("Hint gives a clue, then half of the atoms, then three quarters.")
}

test "Name it and Free build have no Hint" {
  tab = open_tab("/")
  expect tab.is_visible("Hint")
  tab.click(each("Name it", "Free build"))
  expect not tab.is_visible("Hint")
}

test "Practice forgets the hints of a round that it replaces" {
  tab = open_tab("/")
  practice(tab, "Leucine")
  tab.click("Hint")
  wait(1s)
  tab.click("Hint")
  expect tab.texts(css(".clue b")) == ["2 of 4 atoms given."]
  practice(tab, "Leucine")
  expect (clues(tab), built(tab)) == ([], "")
  build_and_check(tab, "c c c left c")
  expect consequences(tab) == ["Once more from memory, and it counts as known."]
}
