// What a wrong structure is told, and what is marked beside it.
import test_tabs { BrowserTab, css, open_tab }
import ./helpers/readings { headlines, recorded }
import ./helpers/steps { answer, build_and_check, practice }

with test_tabs

const red_key = "Red ring: doesn't belong there"
const green_key = "Green ring: belongs there"

fn ring_key(tab: BrowserTab) -> List<Text> { tab.texts(css(".ring-key li")) }

test "the key has just the red and green rings that are drawn" {
  tab = open_tab("/")
  practice(tab, "Serine")
  build_and_check(tab, "c c o")
  expect ring_key(tab) == [red_key]
  practice(tab, "Lysine")
  build_and_check(tab, "c c c n")
  expect ring_key(tab) == [green_key]
  practice(tab, "Proline")
  build_and_check(tab, "c c c")
  expect tab.count(css(".ball.marked")) == 0 and ring_key(tab) == []

  // These rings are amber.
  tab.click("Mix-ups")
  expect tab.count(css(".ball.marked")) == 2 and ring_key(tab) == []
}

test "methionine with its sulfur out of place is one atom off, and isn't a mix-up" {
  keys = each("c s c c", "c c c s")
  tab = open_tab("/")
  practice(tab, "Methionine")
  build_and_check(tab, keys)
  expect headlines(tab) == ["One atom off methionine."]
  expect tab.is_visible("Yours has a sulfur in the wrong place.")
  expect (tab.texts(css(".built .marked")), tab.texts(css(".real .marked"))) == (["S"], ["S"])
  expect ring_key(tab) == [red_key, green_key]
  if keys == "c s c c" {
    expect tab.texts(css(".ranking li:first-child span")) == ["Methionine", "1 atom off"]
  }

  expect recorded(tab) == (["M"], [])
}

test "a nitrogen that's out of place in histidine or arginine is one atom off" {
  tab = open_tab("/")
  practice(tab, "Histidine")
  build_and_check(tab, "c c c d n n c d r left left left left enter")
  expect headlines(tab) == ["One atom off histidine."]
  expect tab.is_visible("Yours has a nitrogen in the wrong place.")
  practice(tab, "Arginine")
  build_and_check(tab, "c c n c c n d left n")
  expect headlines(tab) == ["One atom off arginine."]
}

test "a trade with a wrong bond isn't one atom off, and bonds are blamed before a trade" {
  tab = open_tab("/")
  practice(tab, "Methionine")
  build_and_check(tab, "c s c c d")
  expect headlines(tab) == ["That isn't methionine."]
  practice(tab, "Asparagine")
  build_and_check(tab, "c c n d left o")
  expect headlines(tab) == ["Asparagine's atoms, but not its bonds."]
}

test "a wrong element in a ring is one atom off, though its own double bond is left single" {
  tab = open_tab("/")
  practice(tab, "Histidine")
  build_and_check(tab, "c c c d n c c r left left left left enter")
  expect headlines(tab) == ["One atom off histidine."]
  expect tab.is_visible("Yours has a carbon where histidine has a nitrogen.")
  expect (tab.texts(css(".built .marked")), tab.texts(css(".real .marked"))) == (["C"], ["N"])
  expect tab.texts(css(".ranking .name"))[..2].sorted() == ["Histidine", "Lysine"]
  expect tab.texts(css(".ranking .note"))[..2] == ["1 atom off", "1 atom off"]
}

test "a wrong element is one atom off whatever its own bonds are, but not if another is wrong" {
  (label, keys, headline, words) = each(
    (
      "Methionine",
      "c c c c d",
      "One atom off methionine.",
      "a carbon where methionine has a sulfur",
    ),
    (
      "Arginine",
      "c c c n n n left n",
      "One atom off arginine.",
      "a nitrogen where arginine has a carbon",
    ),
    ("Methionine", "c c d c c", "That isn't methionine.", ""),
    ("Arginine", "c c c n n left n", "That isn't arginine.", ""),
    (
      "Histidine",
      "c c c n c c r left left left left enter",
      "Not histidine, but one atom off lysine.",
      "",
    ),
  )
  tab = open_tab("/")
  practice(tab, label)
  build_and_check(tab, keys)
  expect headlines(tab) == [headline]
  if words != "" { expect tab.is_visible("Yours has {words}.") }
}

test "a structure that's far off is named for whatever it's near" {
  tab = open_tab("/")
  expect answer(tab, "c c c c c n") == "Not serine, but one atom off lysine."
  expect answer(tab, "c c o left o") == "Not alanine, but nearly aspartate."
  expect answer(tab, "n n n n") == "That isn't cysteine."
  practice(tab, "Valine")
  build_and_check(tab, "c s c c")
  expect headlines(tab) == ["Not valine, but one atom off methionine."]
}

test "an open chain can share all of a ring's atoms, and then nothing is marked" {
  tab = open_tab("/")
  practice(tab, "Phenylalanine")
  build_and_check(tab, "c c c c c c c")
  expect headlines(tab) == ["That isn't phenylalanine."]
  expect tab.is_visible("Both have 7 carbons, but they're bonded differently.")
  expect tab.count(css(".marked")) == 0
  expect tab.texts(css(".ranking li:first-child span")) == ["Phenylalanine", "7 of 7 atoms"]
}
