// What is marked when only the double bonds are wrong.
import test_tabs { BrowserTab, css, open_tab, wait }
import ./helpers/devices { middle }
import ./helpers/readings { headlines }
import ./helpers/steps { build_and_check, practice, type_keys }

with test_tabs

// Names each such bond of a report's picture by the atoms at its ends, and by where it's drawn, as
// in "CN at 40, 25".
fn bonds_in(tab: BrowserTab, figure: Str, kind: Str) -> List<Text> {
  if tab.count(css("{figure} .stick{kind}")) == 0 { return [] }
  wait(1s)
  corner = tab.bounding_box(css("{figure} svg"))
  (letters, balls) = (tab.texts(css("{figure} .ball")), tab.bounding_boxes(css("{figure} .sphere")))
  bonds = tab.bounding_boxes(css("{figure} .stick{kind}")).map(box => {
    at = middle(box)
    atoms = List
      .filled_by(balls.size, atom => atom)
      .sorted_by(atom => middle(balls[atom]).distance_to(at))
    ends = atoms[..2].map(atom => letters[atom]).sorted().join("")
    "{ends} at {(at.x - corner.x).to_fixed(0)}, {(at.y - corner.y).to_fixed(0)}"
  })

  bonds.sorted()
}

fn ends_of(bonds: [Text]) -> List<Text> { bonds.map(bond => "{bond[..2]}") }

test "a ring with no double bonds is told which bonds it lacks" {
  tab = open_tab("/")
  practice(tab, "Phenylalanine")
  type_keys(tab, "c c c c c c c r left left left left left enter enter")
  expect tab.is_visible("Phenylalanine's atoms, but not its bonds.")
  expect tab.texts(css(".ranking .note"))[..3] == ["bonds differ", "7 of 8 atoms", "7 of 10 atoms"]
  expect (tab.count(css(".built .marked")), tab.count(css(".real .stick.marked"))) == (0, 3)
}

test "just the double bonds that have to change are marked" {
  (label, keys, red, green) = each(
    ("Phenylalanine", "c c c d c c d c c r left left left left left enter", "", "CC"),
    ("Phenylalanine", "c c c c d c c d c r left left left left left enter", "", "CC"),
    ("Glutamine", "c c d c o d left n", "CC", ""),
    ("Aspartate", "c c d o left o", "CC", "CO"),
    ("Histidine", "c c c n c d n r left left left left enter", "", "CC"),
    ("Histidine", "c c c n c n d r left left left left enter", "", "CC"),
  )
  tab = open_tab("/")
  practice(tab, label)
  build_and_check(tab, keys)
  expect headlines(tab) == ["{label}'s atoms, but not its bonds."]
  expect ends_of(bonds_in(tab, ".built", ".marked")).join(" ") == red
  expect ends_of(bonds_in(tab, ".real", ".marked")).join(" ") == green

  // The real drawing has its other double bonds just where the learner's are.
  expect bonds_in(tab, ".real", ".double:not(.marked)")
    == bonds_in(tab, ".built", ".double:not(.marked)")
}
