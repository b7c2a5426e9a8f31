import ./acids { Acid }
import ./notation { parse }

fn slip(built: Str, acid: Acid) -> Slip? { find_slip(parse(built), acid.usual_drawing()) }

test "an atom of the wrong element is found in both structures" {
  expect slip("CS", :serine) == :wrong_element(3, 3)
  expect slip("C(N)C", :threonine) == :wrong_element(3, 4)
  expect slip("CC1=CNC=C1", :histidine) == :wrong_element(7, 7)
}

test "an atom too many or too few is found at a tip, in a chain or in a ring" {
  expect slip("CC1=CC=CC=C1", :tyrosine) == :missing_atom(9)
  expect slip("CCCN", :lysine) == :missing_atom(5)
  expect slip("CCCCCN", :lysine) == :extra_atom(6)
  expect slip("CCCC0", :proline) is some(:extra_atom(_))
  expect slip("CC1=CC=CC1", :phenylalanine) is some(:missing_atom(_))
  expect slip("", :alanine) == :missing_atom(2)
  expect slip("C", :glycine) == :extra_atom(2)
}

test "an atom in the wrong place is found" {
  expect slip("C(C)CC", :leucine) is some(:misplaced_atom(3, _))
  expect slip("CC1=CC(O)=CC=C1", :tyrosine) == :misplaced_atom(6, 9)
}

test "a mistake in the bonds alone isn't blamed on an atom" {
  expect slip("CC(O)O", :aspartate) is some(:double_bonds(_))
  expect slip("CC(=N)O", :asparagine) is some(:double_bonds(_))
  expect slip("CC1CCCCC1", :phenylalanine) is some(:double_bonds(_))
  expect slip("CCC", :proline) == :missing_bond(Bond { from: 1, to: 4, order: 1 })
  expect slip("C1CC1", :valine) is some(:extra_bond(_))
}

test "two mistakes aren't a slip" {
  expect slip("CCN", :lysine) is none
  expect slip("CCCO", :lysine) is none
  expect slip("CC1CCCCC1", :tyrosine) is none
  expect slip("CSC=C", :methionine) is none
  expect slip("NNCCC(=C)N", :arginine) is none
}

test "a chain that's the wrong length, and has a double bond wrong too, isn't one atom off" {
  expect slip("CC(CO)N", :asparagine) is none
  expect slip("CC=CN", :lysine) is none
}

test "any atom that's added to a real side chain is noticed" (acid: Acid, element: Element) {
  real = acid.usual_drawing()
  for parent in 0..real.atoms.size {
    var built = copy real
    _ = built.grow(parent, element)
    expect find_slip(built, real) is some(:extra_atom(_))
    expect find_slip(real, built) is some(:missing_atom(_))
  }
}

test "a structure with a wrong or extra atom isn't blamed on its bonds" {
  // Each of these has a ring that's wrongly open or closed, or a lost double bond, as well.
  expect slip("CCN", :proline) is none and slip("CCCC", :proline) is none
  expect slip("C1CO1", :valine) is none
  expect slip("CC(N)O", :aspartate) == :wrong_element(4, 4)
}

// The rest make each mistake that README.md calls one atom off, everywhere that it can be made.
fn every_drawing() -> List<Structure> { Acid.all.flat_map(acid => acid.drawings()) }

test "an atom of any other element is noticed, wherever it is" {
  for real in every_drawing() {
    for atom in backbone_size..real.atoms.size {
      for element in Element.all.filter(it => it != real.atoms[atom]) {
        expect find_slip(real.with_element(atom, element), real) is some(:wrong_element(_, _))
      }
    }
  }
}

test "an atom in the middle of any bond is noticed, in a chain or in a ring" {
  for real in every_drawing() {
    for bond in real.bonds {
      for element in Element.all {
        var built = real.with_order(bond.from, bond.to, unbonded)
        link = built.grow(bond.from, element)
        built.set_order(link, bond.to, bond.order)
        expect find_slip(built, real) is some(:extra_atom(_))
        expect find_slip(real, built) is some(:missing_atom(_))
      }
    }
  }
}

test "a tip that's hung from any other atom is noticed" {
  for real in every_drawing() {
    for bond in real.bonds.filter(it => real.bonds.count(other => other.touches(it.to)) == 1) {
      for parent in 0..real.atoms.size {
        if bond.touches(parent) { continue }
        built =
          real.with_order(bond.from, bond.to, unbonded).with_order(parent, bond.to, bond.order)

        // Isoleucine is still itself when its last carbon changes branches.
        expect are_same(built, real) or find_slip(built, real) is some(:misplaced_atom(_, _))
      }
    }
  }
}

test "a nitrogen, oxygen or sulfur that has traded places with any carbon is noticed" {
  for real in every_drawing() {
    for atom in backbone_size..real.atoms.size {
      for carbon in backbone_size..real.atoms.size {
        if real.atoms[atom] == :carbon or real.atoms[carbon] != :carbon { continue }
        built = real.with_element(atom, :carbon).with_element(carbon, real.atoms[atom])

        // Threonine is still itself when its tips trade places.
        expect are_same(built, real) or find_slip(built, real) is not none
      }
    }
  }
}

// A drawing with each atom left out in turn, and with a carbon put into each bond and on each atom.
fn wrong_lengths(real: Structure) -> List<Structure> {
  var mistakes = List<Structure>()
  for atom in backbone_size..real.atoms.size {
    mistakes.push(real.without(atom, bridge: 1))
    var grown = copy real
    _ = grown.grow(atom, :carbon)
    mistakes.push(grown)
  }

  for bond in real.bonds {
    var stretched = real.with_order(bond.from, bond.to, unbonded)
    stretched.set_order(stretched.grow(bond.from, :carbon), bond.to, bond.order)
    mistakes.push(stretched)
  }

  mistakes
}

fn double_bonds(structure: Structure, apart_from: Int? = none) -> Int {
  structure.bonds.count(it => it.order == 2 and apart_from != it.from and apart_from != it.to)
}

// The atom can take its own double bonds away with it, but no others, and it can't leave a new one.
fn expect_only_difference(larger: Structure, atom: Int, smaller: Structure) {
  expect double_bonds(larger, apart_from: atom) <= double_bonds(smaller) <= double_bonds(larger)
}

test "an atom that's blamed accounts for any difference in the number of double bonds" {
  for real in every_drawing() {
    for mistake in wrong_lengths(real) {
      for bond in mistake.bonds {
        built = mistake.with_order(bond.from, bond.to, 3 - bond.order)
        match find_slip(built, real) {
          some(:extra_atom(atom)) => expect_only_difference(built, atom, real)
          some(:missing_atom(atom)) => expect_only_difference(real, atom, built)
          else => expect find_slip(built, real) is none
        }
      }
    }
  }
}
