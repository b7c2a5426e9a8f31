// Answering one board of the Drill, and what comes back afterward.
import test_tabs { css, open_tab }
import ./helpers/readings { asked, built, clues, consequences, headlines }
import ./helpers/steps { answer, build_and_check, keys_for, practice, type_keys }

with test_tabs

test "a right answer is praised, and the drill moves on even after a reload" {
  tab = open_tab("/")
  expect asked(tab) == ["Serine Ser · S"]
  for target in ["Add carbon", "Add oxygen", "Check"] { tab.click(target) }
  expect tab.is_visible("Yes, that's serine.") and tab.is_focused("Next")
  expect tab.count(css(".ranking")) == 0
  tab.reload()
  expect asked(tab) == ["Alanine Ala · A"]
}

test "a structure that's one atom off is shown beside the real one, and returns partly built" {
  tab = open_tab("/")
  type_keys(tab, "c n enter")
  expect tab.is_visible("One atom off serine.")
  expect tab.is_visible("Yours has a nitrogen where serine has an oxygen.")
  expect (tab.texts(css(".built .marked")), tab.texts(css(".real .marked"))) == (["N"], ["O"])
  expect tab.count(css(".ranking li")) == 20

  tab.click(css(".ranking .name", text: "Alanine"))
  expect tab.is_visible("Yours has one more nitrogen than alanine.")
  tab.click("Next")
  expect [answer(tab, "c"), answer(tab, "c s")] == ["Yes, that's alanine.", "Yes, that's cysteine."]

  expect asked(tab) == ["Serine Ser · S"] and tab.texts(css(".board .ball")) == ["Cα", "N", "C"]
  expect clues(tab) == ["1 of 2 atoms given. Alanine with an oxygen on the end."]
  tab.click("Check")
  expect tab.is_visible("That much was given. Add the rest first.")
  type_keys(tab, "o enter")
  expect tab.is_visible("Next time you'll get no help with it.")
}

test "arginine's clue gives its atoms in the order that they're built" {
  tab = open_tab("/")
  practice(tab, "Arginine")
  tab.click("Show me")
  practice(tab, "Arginine")
  clue = "A stem of three carbons and a nitrogen, then a carbon with two more nitrogens, one double bonded."
  expect clues(tab) == ["3 of 7 atoms given. {clue}"]
}

test "an empty board is only an answer when the learner says so" {
  tab = open_tab("/")
  tab.click("Check")
  expect tab.is_visible("Nothing is built yet. If that's your answer, press No side chain.")
  tab.click("No side chain")
  expect tab.is_visible("That's glycine, not serine.")
}

test "asking to be shown doesn't judge what was half built" {
  tab = open_tab("/")
  tab.press("c")
  tab.click("Show me")
  expect tab.is_visible("This is serine.")
    and tab.is_visible("It will come back soon, partly built.")
  expect tab.texts(css(".portrait .ball")) == ["Cα", "N", "C", "O"]
}

test "someone who knows them all is right every time, and is told so" {
  set_time_limit(120s)
  tab = open_tab("/")
  tab.click("Letters")
  for _ in 0..60 {
    letter = asked(tab).join("")
    if letter == "G" { tab.click("No side chain") } else { build_and_check(tab, keys_for(letter)) }

    expect (letter, tab.count(css(".report.right"))) == (letter, 1)
    tab.press("enter")
  }

  expect tab.is_visible("You know all twenty!") and tab.count(css(".tiles .known")) == 20
}

test "a report says how near one is to being known, and that a tiny one returns with just a clue" {
  tab = open_tab("/")
  build_and_check(tab, "c o")
  expect headlines(tab) == ["Yes, that's serine."]
  expect consequences(tab) == ["Once more from memory, and it counts as known."]
  practice(tab, "Serine")
  build_and_check(tab, "c o")
  expect consequences(tab) == ["You know this one."]

  practice(tab, "Alanine")
  tab.click("Show me")
  expect headlines(tab) == ["This is alanine."]
  expect consequences(tab) == ["It will come back soon, with a clue."]
  practice(tab, "Alanine")
  expect (clues(tab), built(tab)) == (["The smallest branch that's still a branch."], "")
}
