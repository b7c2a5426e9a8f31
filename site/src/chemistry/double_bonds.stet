// Finds the fewest double bonds to change, and proves that no fewer would do.
import ./matching { all_pairings, are_same_molecule, is_pairing }
import ./structure { Bond, Structure }

// No way of doubling and undoubling fewer of its bonds than this would make `built` right.
pub spec fn needs_at_least(changes: Int, built: Structure, real: Structure) -> Bool {
  opaque

  every flipped: List<Bond> {
    if are_same_molecule(built.with_flipped(flipped), real) {
      changes <= built.bonds.count(bond => flipped.has(bond))
    }
  }
}

// The two have the same atoms and connections. If they can be paired off in several ways, as a ring
// of six can, this takes the way that leaves the most bonds right.
pub fn fewest_wrong_bonds(a: Structure, b: Structure) -> List<Bond> {
  claim are_same_molecule(a.with_flipped(result), b) and needs_at_least(result.size, a, b)

  pairings = all_pairings(a.skeleton(), b.skeleton())
  best = pairings.min_by(it => wrong_bonds(a, b, it).size) else panic("they have one skeleton")
  wrong = wrong_bonds(a, b, best)
  proof flipping_wrong_bonds_mends(a, b, best)
  proof no_flips_beat_every_pairing(a, b, wrong.size)
  wrong
}

// The bonds of `a` that are double where their partners' is single, or the other way round.
pub fn wrong_bonds(a: Structure, b: Structure, partners: [Int]) -> List<Bond> {
  require partners.size == a.atoms.size
  claim never panics

  a.bonds.filter(bond => bond.order != b.order(partners[bond.from], partners[bond.to]))
}

proof fn flipping_wrong_bonds_mends(a: Structure, b: Structure, partners: [Int]) {
  require is_pairing(a.skeleton(), b.skeleton(), partners)
  claim are_same_molecule(a.with_flipped(wrong_bonds(a, b, partners)), b)

  prove is_pairing(a.with_flipped(wrong_bonds(a, b, partners)), b, partners)
}

pub proof fn no_flips_beat_every_pairing(a: Structure, b: Structure, changes: Int) {
  require every partners: List<Int> {
    if is_pairing(a.skeleton(), b.skeleton(), partners) {
      changes <= wrong_bonds(a, b, partners).size
    }
  }

  claim needs_at_least(changes, a, b)

  prove every flipped: List<Bond> {
    every partners: List<Int> {
      if is_pairing(a.with_flipped(flipped), b, partners) {
        changes <= a.bonds.count(bond => flipped.has(bond))
      }
    }
  } by {
    flips_are_the_wrong_bonds(a, b, flipped, partners)
  }
}

proof fn flips_are_the_wrong_bonds(a: Structure, b: Structure, flipped: [Bond], partners: [Int]) {
  require is_pairing(a.with_flipped(flipped), b, partners)
  claim is_pairing(a.skeleton(), b.skeleton(), partners)
  claim wrong_bonds(a, b, partners).size == a.bonds.count(bond => flipped.has(bond))

  prove every bond in a.bonds {
    flipped.has(bond) == (bond.order != b.order(partners[bond.from], partners[bond.to]))
  }
}
