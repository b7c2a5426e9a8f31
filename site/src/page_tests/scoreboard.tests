// The scoreboard beside the Drill, and its choice of asking by name or by letter.
import test_tabs { css, open_tab }
import ../chemistry/acids { Acid }
import ./helpers/readings { asked, legend }
import ./helpers/steps { answer, build_and_check, keys_for, play_to_serine_and_cysteine, practice }

with test_tabs

test "the scoreboard shows each standing, and the pairs that are due back" {
  tab = open_tab("/")
  for keys in ["c o", "c", "c o"] { _ = answer(tab, keys) }
  expect legend(tab) == ["Known 0", "Learning 2", "Shaky 1", "Not yet asked 17"]
  expect (tab.texts(css(".tiles .learning")), tab.texts(css(".tiles .shaky")))
    == (["A", "S"], ["C"])
  expect tab.texts(css(".pairs li")) == ["S and C"] and tab.is_visible("3 rounds so far")

  tab.click("Start over")
  tab.click("Cancel")
  expect tab.is_visible("3 rounds so far")
  tab.click("Start over")
  tab.click("Forget it all")
  expect tab.count(css(".tiles .unseen")) == 20 and tab.count(css(".pairs li")) == 0
  expect asked(tab) == ["Serine Ser · S"]
}

test "asking by letter hides the name at once, keeps the board, and is remembered" {
  tab = open_tab("/")
  tab.press("c")
  tab.click("Letters")
  expect asked(tab) == ["S"] and not tab.screen().contains("Ser")
  expect answer(tab, "o") == "Yes, that's serine."
  tab.reload()
  expect asked(tab) == ["A"]
}

test "a pair that's asked by its letters isn't named on the scoreboard" {
  tab = open_tab("/")
  tab.click("Letters")
  play_to_serine_and_cysteine(tab)
  expect asked(tab) == ["S", "C"] and tab.count(css(".pairs li")) == 1
  expect not tab.screen().contains("Ser") and not tab.screen().contains("Cys")
}

test "nothing on the screen names an amino acid that's asked by its letter with no help" {
  set_time_limit(120s)
  tab = open_tab("/")
  tab.click("Letters")

  // Each is taken for the one after it, which is therefore in a pair by the time that it's asked.
  for at, acid in Acid.all {
    practice(tab, acid.label)
    expect asked(tab) == [acid.letter] and tab.count(css(".pairs li")) == at
    screen = tab.screen()
    expect not screen.contains(acid.code) and not screen.lower_ascii().contains(acid.name)

    next = Acid.all[(at + 1) % 20]
    if next == :glycine {
      tab.click("No side chain")
    } else {
      build_and_check(tab, keys_for(next.letter))
    }
  }
}

test "Start over keeps the choice of Ask by" {
  tab = open_tab("/")
  practice(tab, "Leucine")
  build_and_check(tab, "c c c left c")
  for target in ["Letters", "Start over", "Forget it all"] { tab.click(target) }
  expect asked(tab) == ["S"] and tab.texts(css("[aria-pressed=true]")) == ["Letters"]
}
