import ./notation { parse }
import ./structure { Element, backbone_size }

fn shared(built: Str, acid: Acid) -> Int { compare(parse(built), acid).shared.size }

test "shared atoms are counted outward from the backbone" {
  expect shared("CCCCN", :lysine) == 5
  expect shared("CCCCN", :methionine) == 2
  expect shared("OCCCC", :lysine) == 0
  expect shared("C(C)CC", :leucine) == 3
  expect shared("CCCCCCCC", :phenylalanine) == 7  // The chain winds right round the ring.
  expect shared("CC1=CC=CC=C1", :tryptophan) == 7
  expect shared("C(C)CCCN", :lysine) == 5  // The first branch is a dead end.
}

test "the nearest come first: the same, then a slip, then by how much is shared" {
  ranked = compare_with_all(parse("CC(=O)N"))
  expect ranked[..4].map(it => it.acid) == [:asparagine, :glutamine, :aspartate, :valine]
  expect ranked[..4].map(it => it.percent_shared()) == [100, 80, 75, 50]
  expect ranked[0].closeness == :same and ranked[3].closeness == :apart
  expect ranked[19].acid == :glycine
}

test "a slip is found against whichever ring drawing the learner was using" {
  expect compare(parse("CC1=COC2=CC=CC=C12"), :tryptophan).closeness is :slip(:wrong_element(5, _))
  expect compare(parse("CC1=COC2=C1C=CC=C2"), :tryptophan).closeness is :slip(:wrong_element(5, _))
}

// Every way for one atom's bonds to be single or double.
fn with_any_bonds(structure: Structure, atom: Int) -> List<Structure> {
  var ways: List<Structure> = [structure]
  for other in structure.neighbors(atom) {
    ways = ways.flat_map(way => [1, 2].map(order => way.with_order(atom, other, order)))
  }

  ways
}

test "any atom of any other element is called that, whichever of its own bonds are double" {
  acid = each(Acid.all)
  for real in acid.drawings() {
    for atom in backbone_size..real.atoms.size {
      for element in Element.all.filter(it => it != real.atoms[atom]) {
        changed = real.with_element(atom, element)
        for built in with_any_bonds(changed, atom) {
          found = compare(built, acid)
          expect found.closeness is :slip(:wrong_element(mine, theirs))
            and (built.atoms[mine], found.real.atoms[theirs]) == (element, real.atoms[atom])
        }

        // Someone whose bonds are all right is shown the drawing that has them.
        expect compare(changed, acid).real == real
      }
    }
  }
}

test "these are all the real side chains that are one atom apart" {
  var pairs = List<Text>()
  for a in Acid.all {
    for b in Acid.all {
      if a.letter < b.letter and compare(a.usual_drawing(), b).closeness is :slip(_) {
        pairs.push("{a.letter}{b.letter}")
      }
    }
  }

  expect pairs.sorted().join(" ") == "AC AG AS CS DE DN EQ FY IL IV LV NQ ST TV"
}

test "the overlap is the same size from either side" (steps: List<(u8, Element)>, acid: Acid) {
  var built = Structure.bare()
  for (parent, element) in steps.first_items(8) {
    _ = built.grow(Int(parent) % built.atoms.size, element)
  }

  real = acid.usual_drawing()
  expect shared_atoms(built, real).size == shared_atoms(real, built).size
}

// These have the most ways to be laid over a ring, which is what makes the search slow.
test "large and tangled structures are compared too" {
  bush = "C(C(C)(C)C)(C(C)(C)C)C(C)(C)CN"
  cage = "C123C45C16C27C34C58C69C7C8C9CCCN"
  lattice = "C12C3C4C1C5C2C6C3C7C4C5C6C7N"
  for tangle in [bush, cage, lattice] {
    expect compare_with_all(parse(tangle))[0].closeness == :apart
  }
}

test "one whose bonds differ is ranked above those that are an atom off" {
  ranked = compare_with_all(parse("CCC"))
  expect (ranked[0].acid, ranked[0].closeness.tier()) == (:proline, :bonds_off)
  expect ranked[1..]
      .filter(it => it.closeness != :apart)
      .map(it => "{it.acid.letter}")
      .sorted()
      .join("")
    == "ILMTV"
}

test "a trade of places is ranked after the other ways to be one atom off" {
  // They share as much, and serine would be first in the order of the twenty.
  ranked = compare_with_all(parse("OC")).filter(it => it.closeness != :apart)
  expect ranked.map(it => (it.acid, it.percent_shared())) == [(:alanine, 50), (:serine, 50)]
}
