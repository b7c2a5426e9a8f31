import random
import ./notation { parse }
import ./structure { alpha_carbon, backbone_size, double, single, unbonded }

// The same molecule, with its atoms and bonds listed in another order.
fn shuffled(structure: Structure, seed: Int) -> Structure {
  var rng = random.new(seed), places = List.filled_by(structure.atoms.size, atom => atom)
  rng.shuffle(edit places[backbone_size..])

  var result = Structure.bare()
  for place in backbone_size..places.size {
    atom = places.find(place) else panic("each place is taken")
    result.set_order(alpha_carbon, result.grow(alpha_carbon, structure.atoms[atom]), unbonded)
  }

  var bonds = copy structure.bonds
  rng.shuffle(edit bonds)
  for bond in bonds {
    result.set_order(places[bond.to], places[bond.from], bond.order)
  }

  result
}

test "a drawing is its own amino acid and no other, in any order of atoms" (seed: Int) {
  for acid in Acid.all {
    for drawing in acid.drawings() {
      built = shuffled(drawing, seed)
      expect Acid.all.filter(other => is_exactly(built, other)) == [acid]
    }
  }
}

// Counts the ways to choose single and double bonds on an amino acid's atoms that are accepted.
fn accepted_bond_choices(acid: Acid) -> Int {
  var drawing = acid.usual_drawing(), accepted = 0
  for choice in 0..(1 << drawing.bonds.size) {
    for at, bond in acid.usual_drawing().bonds {
      drawing.set_order(bond.from, bond.to, if (choice >> at) & 1 == 1 { double } else { single })
    }

    if is_exactly(drawing, acid) { accepted += 1 }
  }

  accepted
}

test "just the equivalent ways to place double bonds are accepted" {
  for acid in Acid.all {
    expected = match acid {
      :arginine => 3
      :phenylalanine | :tyrosine | :tryptophan | :histidine | :aspartate | :glutamate => 2
      else => 1
    }

    expect accepted_bond_choices(acid) == expected
  }
}

test "rings can be drawn from either side" {
  expect identify(parse("CC=1C=CC=CC1")) == :phenylalanine
  expect identify(parse("CC=1C=CC(O)=CC1")) == :tyrosine
  expect identify(parse("CC=1N=CNC1")) == :histidine
  expect identify(parse("CC=1NC=NC1")) == :histidine
  expect identify(parse("CC=1C2=CC=CC=C2NC1")) == :tryptophan
  expect identify(parse("CC=1C=2C=CC=CC2NC1")) == :tryptophan
}

test "the same atoms with other connections are another molecule" {
  expect identify(parse("CCCC")) is none                // Norleucine
  expect identify(parse("CSCC")) is none                // Methionine with its sulfur too early
  expect identify(parse("CC1CCCCC1")) is none           // Phenylalanine with no double bonds
  expect identify(parse("CC1=CC(O)=CC=C1")) is none     // Tyrosine with its oxygen to one side
  expect identify(parse("CC1=CNN=C1")) is none          // Histidine with its nitrogens together
  expect identify(parse("CC1=CC2=CC=CC=C2N1")) is none  // Tryptophan hung from the wrong corner
  expect identify(parse("CCC")) is none                 // Proline left open
}

test "a carbon on the backbone's nitrogen isn't alanine" {
  var built = Structure.bare()
  _ = built.grow(1, :carbon)
  expect identify(built) is none
}
