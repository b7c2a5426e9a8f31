// A board of a pair whose answer is waiting for the other's.
import test_tabs { css, open_tab }
import ./helpers/readings { headlines, legend, marks, recorded }
import ./helpers/steps { answer, play_to_serine_and_cysteine, type_keys }

with test_tabs

test "a right answer that was checked counts, though the other board is then shown" {
  tab = open_tab("/")
  play_to_serine_and_cysteine(tab)
  for target in ["Add oxygen", "Check"] { tab.click(target) }
  expect marks(tab) == ("Checked", "")
  tab.click("Show me the other")
  expect headlines(tab) == ["Yes, that's serine.", "This is cysteine."]
  expect legend(tab) == ["Known 0", "Learning 2", "Shaky 1", "Not yet asked 17"]
  expect tab.is_visible("3 rounds so far") and tab.texts(css(".pairs li")) == ["S and C"]
  expect recorded(tab) == (["C"], ["Coming back", "1 mix-up"])
}

test "a mix-up that was checked is recorded, though the other board is then shown" {
  tab = open_tab("/")
  play_to_serine_and_cysteine(tab)
  for target in ["Add sulfur", "Check"] { tab.click(target) }
  expect marks(tab) == ("Checked", "")
  tab.click("Show me the other")
  expect headlines(tab) == ["That's cysteine, not serine.", "This is cysteine."]
  expect recorded(tab) == (["C", "S"], ["Coming back", "2 mix-ups"])
}

test "a board stays checked while the other is built on, which is then shown and not judged" {
  tab = open_tab("/")
  play_to_serine_and_cysteine(tab)
  tab.click("Your side chain for Cysteine")
  type_keys(tab, "c s enter s")
  tab.click("Letters")
  expect marks(tab) == ("", "Checked")
  tab.click("Show me the other")
  expect headlines(tab) == ["This is serine.", "Yes, that's cysteine."]
  expect recorded(tab) == (["S"], ["Coming back", "1 mix-up"])
}

test "a change takes a check back even if it's undone, but a pick or a refused edit doesn't" {
  tab = open_tab("/")
  play_to_serine_and_cysteine(tab)
  for target in ["Add oxygen", "Check", "Carbon 1"] { tab.click(target) }
  expect marks(tab) == ("Checked", "")
  type_keys(tab, "left backspace right")
  expect marks(tab) == ("Checked", "")
  for target in ["Add carbon", "Undo"] { tab.click(target) }
  expect marks(tab) == ("", "")
  tab.click("Show me both")
  expect headlines(tab) == ["Here are serine and cysteine."]
  expect recorded(tab) == (["C", "S"], ["Coming back", "1 mix-up"])
}

test "No side chain checks a board too" {
  tab = open_tab("/")
  for target in ["No side chain", "Next"] { tab.click(target) }
  _ = answer(tab, "c")
  for target in ["Your side chain for Glycine", "No side chain"] { tab.click(target) }
  expect marks(tab) == ("", "Checked")
  tab.click("Show me the other")
  expect headlines(tab) == ["This is serine.", "Yes, that's glycine."]
  expect recorded(tab) == (["S"], ["Coming back", "1 mix-up"])
}

test "a checked answer is recorded once, however often it's checked and however the round ends" {
  ending = each("Check", "Show me the other")
  tab = open_tab("/")
  play_to_serine_and_cysteine(tab)
  type_keys(tab, "s enter shift+tab enter")
  expect marks(tab) == ("Checked", "")
  type_keys(tab, "c s")
  tab.double_click(ending)
  expect headlines(tab).first() == "That's cysteine, not serine."
  expect recorded(tab).1 == ["Coming back", "2 mix-ups"]
  tab.click("Drill")
  expect tab.is_visible("3 rounds so far")
}
