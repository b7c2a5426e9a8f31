// Free build, and the tools that it shares with the Drill.
import test_tabs { BrowserTab, css }
import ./helpers/readings { built, name_shown }
import ./helpers/steps { open_screen, type_keys }

with test_tabs

fn refusals(tab: BrowserTab) -> List<Text> { tab.texts(css(".refused .advice")) }

test "the buttons build a side chain, which is named as it grows" {
  tab = open_screen("Free build")
  var names: List<Text> = [name_shown(tab)]
  for target in ["Add carbon", "Add carbon", "Add oxygen", "Double", "Carbon 2", "Add nitrogen"] {
    tab.click(target)
    names.push(name_shown(tab))
  }

  expect names[..3] == ["Glycine", "Alanine", "None of the twenty"]
  expect names.last() == "Asparagine"

  tab.click("Swap")
  tab.click("Make it oxygen")
  expect name_shown(tab) == "Aspartate"
  tab.click("Double bond from Carbon 2 to Oxygen 3")
  expect name_shown(tab) == "None of the twenty"
  tab.click("Single bond from Carbon 2 to Oxygen 4")
  expect name_shown(tab) == "Aspartate"
}

test "the Ring button closes proline, and Restart can be undone" {
  tab = open_screen("Free build")
  expect tab.is_disabled("Undo") and tab.is_disabled("Restart")
  for target in ["Add carbon", "Add carbon", "Add carbon", "Ring"] { tab.click(target) }
  expect tab.is_visible("Now pick the atom at the ring's other end.")
  tab.click("Backbone nitrogen")
  expect name_shown(tab) == "Proline"
  tab.click("Restart")
  expect name_shown(tab) == "Glycine"
  tab.click("Undo")
  expect name_shown(tab) == "Proline"
}

test "an impossible bond is refused with a reason, which goes at the next move" {
  tab = open_screen("Free build")
  for target in ["Add carbon", "Add oxygen", "Double", "Add carbon"] { tab.click(target) }
  expect refusals(tab) == ["Oxygen can only make 2 bonds, and a double bond counts as two."]
  expect tab.texts(css(".ball")) == ["Cα", "N", "C", "O"]
  tab.click("Erase")
  expect tab.count(css(".refused")) == 0 and name_shown(tab) == "Alanine"
}

test "all twenty are ranked as it grows, and any can be put beside it" {
  tab = open_screen("Free build")
  for target in ["Add carbon", "Add carbon", "Add carbon", "Add nitrogen"] { tab.click(target) }
  names = tab.texts(css(".ranking .name"))
  notes = tab.texts(css(".ranking .note"))
  expect names.size == 20
  expect names[..2] == ["Glutamine", "Lysine"] and notes[..2] == ["1 atom off", "1 atom off"]
  expect notes[names.find("Arginine") else -1] == "4 of 7 atoms"
  expect (names[19], notes[19]) == ("Glycine", "0 of 4 atoms")

  tab.click(css(".ranking .name", text: "Arginine"))
  expect tab.count(css(".built .marked")) == 0
  expect tab.texts(css(".real .marked")) == ["C", "N", "N"]
}

test "an atom that has traded places is one atom off here too" {
  tab = open_screen("Free build")
  type_keys(tab, "c s c c")
  expect name_shown(tab) == "None of the twenty"
  expect tab.texts(css(".ranking li:first-child span")) == ["Methionine", "1 atom off"]
  tab.click(css(".ranking .name", text: "Methionine"))
  expect tab.is_visible("Yours has a sulfur in the wrong place.")
  expect tab.texts(css(".marked")) == ["S", "S"] and tab.count(css(".ring-key li")) == 2
}

test "a wrong element with a wrong bond of its own is one atom off here too" {
  tab = open_screen("Free build")
  type_keys(tab, "c c c c d")
  names = tab.texts(css(".ranking .name"))
  expect tab.texts(css(".ranking .note"))[names.find("Methionine") else -1] == "1 atom off"
  tab.click(css(".ranking .name", text: "Methionine"))
  expect tab.is_visible("Yours has a carbon where methionine has a sulfur.")
}

test "the backbone can't be changed or overfilled, and a side chain stops at 14 atoms" {
  tab = open_screen("Free build")
  tab.press("d")
  expect refusals(tab) == ["Add an atom first, and then you can double its bond."]
  tab.press("backspace")
  expect refusals(tab) == ["The backbone is the same in all twenty, so it can't be changed."]
  for carbons in ["C", "CC", "CC"] {
    expect refusals(tab) != ["That backbone atom has no bonds to spare."]
    tab.click("Alpha carbon")
    tab.press("c")
    expect built(tab) == carbons
  }

  expect refusals(tab) == ["That backbone atom has no bonds to spare."]
  tab.click("Restart")
  for _ in 0..15 { tab.press("c") }
  expect built(tab) == "C".repeat(14)
  expect refusals(tab) == ["That's plenty. The largest real side chain has 10 atoms."]
}

test "Escape calls off a ring" {
  tab = open_screen("Free build")
  type_keys(tab, "c c c r escape")
  tab.click("Backbone nitrogen")
  expect tab.count(css(".stick")) == 3 and name_shown(tab) == "None of the twenty"
}

test "an exact match is put beside it with nothing marked, and no key" {
  tab = open_screen("Free build")
  type_keys(tab, "c o")
  tab.click(css(".ranking li:first-child button"))
  expect tab.is_visible("They have the same atoms and the same connections.")
  expect tab.count(css(".marked")) == 0 and tab.count(css(".ring-key")) == 0
}

test "Double takes the bond that was last changed, even if a neighbor doubled it" {
  tab = open_screen("Free build")
  type_keys(tab, "c c c c")
  tab.click("Carbon 2")
  tab.press("d")
  expect tab.name_of(css(".double")) == "Double bond from Carbon 2 to Carbon 3"
  tab.click("Carbon 3")
  tab.press("d")
  expect tab.count(css(".double")) == 0
}
