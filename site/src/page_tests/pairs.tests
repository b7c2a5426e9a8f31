// Mix-ups, and the pairs that come back side by side.
import test_tabs { css, open_tab }
import ./helpers/readings { asked, consequences, headlines }
import ./helpers/steps {
  answer, build_and_check, mix_up_and_practice, practice, practice_pair, type_keys,
}

with test_tabs

test "a mix-up returns side by side, and Enter goes from one board to the other" {
  tab = open_tab("/")
  type_keys(tab, "c s enter")
  expect tab.is_visible("That's cysteine, not serine.")
  expect tab.is_visible("Noted as a mix-up. The two will come back side by side.")
  tab.click("Next")
  _ = answer(tab, "c")

  expect asked(tab) == ["Serine Ser · S", "Cysteine Cys · C"]
  type_keys(tab, "s enter c s enter")
  expect headlines(tab) == ["That's cysteine, not serine.", "Yes, that's cysteine."]
  expect tab.is_visible("You've mixed these up 2 times. The two will come back side by side.")
}

test "a mix-up is listed, and is settled once both are built with no help" {
  tab = open_tab("/")
  tab.click("Mix-ups")
  expect tab.is_visible("No mix-ups yet")
  practice(tab, "Glutamate")
  expect answer(tab, "c c o d left o") == "That's aspartate, not glutamate."

  tab.click("Mix-ups")
  expect tab.texts(css(".mix-up footer span")) == ["Coming back", "1 mix-up"]
  expect tab.is_visible("Aspartate has one carbon fewer than glutamate.")
  practice_pair(tab, "Aspartate and glutamate")
  type_keys(tab, "c c o d left o enter c o d left o enter")
  expect tab.is_visible("They'll come back together, for you to build with no help.")

  practice_pair(tab, "Aspartate and glutamate")
  expect asked(tab) == ["D", "Glutamate Glu · E"]
  type_keys(tab, "c c o d left o enter c c c o d left o enter")
  expect tab.is_visible("You've told them apart, so that mix-up is settled.")
  expect tab.is_visible("You know 1 of 20") and tab.count(css(".pairs li")) == 0
  tab.click("Mix-ups")
  expect tab.texts(css(".mix-up footer span")) == ["Told apart", "1 mix-up"]

  tab.click("The twenty")
  expect tab.texts(css(".acidic footer span")) == ["Known", "2 of 2", "Learning", "2 of 3"]
}

test "the tools go to whichever board of a pair was last clicked" {
  tab = open_tab("/")
  tab.click("No side chain")
  practice_pair(tab, "Serine and glycine")
  tab.click("Your side chain for Glycine")
  tab.click("No side chain")
  expect tab.count(css(".bare")) == 1 and tab.count(css(".report")) == 0
  for target in ["Add oxygen", "Check"] { tab.click(target) }
  expect tab.is_visible("Yes, both are right.")
}

test "a mix-up's pictures are captioned with both names, and both of its pair can be shown" {
  tab = open_tab("/")
  build_and_check(tab, "c s")
  expect tab.texts(css(".contrast figcaption")) == ["Yours, which is cysteine", "Serine"]
  practice_pair(tab, "Serine and cysteine")
  expect tab.texts(css(".pair-notice")) == ["You've mixed these two up. Build them side by side."]
  tab.click("Show me both")
  expect headlines(tab) == ["Here are serine and cysteine."]
  expect consequences(tab) == ["They'll come back, with help."]
}

test "Enter hands in both boards once each has an answer, even one that's half built" {
  tab = open_tab("/")
  mix_up_and_practice(tab, "Cysteine", "c o", "Serine and cysteine")
  tab.press("c")
  tab.click("Your side chain for Cysteine")
  build_and_check(tab, "s")
  expect headlines(tab) == ["That's alanine, not serine.", "Yes, that's cysteine."]
  tab.click("Mix-ups")
  expect tab.texts(css(".mix-up h2, .mix-up .times"))
    == ["Serine and cysteine", "1 mix-up", "Serine and alanine", "1 mix-up"]
}
