// Finds the one small mistake that keeps a structure from being a real side chain.
import ./matching { all_pairings, are_same, are_same_molecule, find_pairing, is_pairing }
import ./structure { Bond, Element, Structure, backbone_size, double, unbonded }

// An `atom` is one of the learner's, and a `real_atom` is one of the real side chain's.
// `wrong` has the learner's bonds that need doubling or undoubling.
pub type Slip =
  | double_bonds(wrong: List<Bond>)
  | extra_bond(bond: Bond)
  | missing_bond(real_bond: Bond)
  | wrong_element(atom: Int, real_atom: Int)
  | extra_atom(atom: Int)
  | missing_atom(real_atom: Int)
  | misplaced_atom(atom: Int, real_atom: Int)
  | traded_atom(atom: Int, real_atom: Int)

pub fn Slip.is_in_bonds(self) -> Bool {
  self is :double_bonds(_) | :extra_bond(_) | :missing_bond(_)
}

// How many bonds have to be doubled or undoubled when this slip is put right.
pub fn Slip.bonds_to_change(self, built: Structure, real: Structure) -> Int {
  match self {
    :double_bonds(wrong) => wrong.size
    :wrong_element(atom, real_atom) =>
      fewest_wrong_bonds(built.with_element(atom, real.atoms[real_atom]), real).size
    else => 0
  }
}

// The two are taken to be different molecules. Where several slips would explain the difference,
// this returns the smallest.
pub fn find_slip(built: Structure, real: Structure) -> Slip? {
  // No structure that's a single atom off goes unnoticed, and none is called that wrongly.
  claim if is_one_atom_off(built, real) { result is not none }
  claim if result is some(slip) and not slip.is_in_bonds() { is_one_atom_off(built, real) }

  // A trade of places is the last explanation to be tried.
  claim if result is some(slip) and not slip.is_in_bonds() {
    (slip is :traded_atom(_, _)) == not is_plainly_one_atom_off(built, real)
  }

  // It's blamed on the bonds just if they alone can explain it, and the part that's named is at
  // fault.
  claim (result is some(slip) and slip.is_in_bonds()) == is_off_in_bonds(built, real)
  claim if result is some(slip) { explains(slip, built, real) }
  claim (result is some(:double_bonds(_))) == are_same_molecule(built.skeleton(), real.skeleton())

  // Nobody who has a wrong atom, or one too many or too few, is sent to look at their bonds.
  claim if result is some(slip) and slip.is_in_bonds() { is_permutation(built.atoms, real.atoms) }

  if are_same(built.skeleton(), real.skeleton()) {
    return :double_bonds(fewest_wrong_bonds(built, real))
  }

  if spare_bond(built, real) is some(bond) { return :extra_bond(bond) }
  if spare_bond(real, built) is some(bond) { return :missing_bond(bond) }
  if changed_atom(built, real) is some((atom, partner)) { return :wrong_element(atom, partner) }
  if spare_atom(built, real) is some(atom) { return :extra_atom(atom) }
  if spare_atom(real, built) is some(atom) { return :missing_atom(atom) }
  if moved_atom(built, real) is some((atom, partner)) { return :misplaced_atom(atom, partner) }
  if traded_atom(built, real) is some((atom, partner)) { return :traded_atom(atom, partner) }
  none
}

// Whether putting this slip right would make the two the same molecule.
pub spec fn explains(slip: Slip, built: Structure, real: Structure) -> Bool {
  opaque

  match slip {
    :double_bonds(wrong) => are_same_molecule(built.skeleton(), real.skeleton())
      and are_same_molecule(built.with_flipped(wrong), real)
      and needs_at_least(wrong.size, built, real)
    :extra_bond(bond) => is_spare_bond(built, bond, real)
    :missing_bond(bond) => is_spare_bond(real, bond, built)
    :wrong_element(atom, real_atom) => is_changed_atom(built, atom, real, real_atom)
    :extra_atom(atom) => is_spare_atom(built, atom, real)
    :missing_atom(atom) => is_spare_atom(real, atom, built)
    :misplaced_atom(atom, real_atom) => is_moved_atom(built, atom, real, real_atom)
    :traded_atom(atom, real_atom) => is_traded_atom(built, atom, real, real_atom)
  }
}

// No way of doubling and undoubling fewer of its bonds than this would make `built` right.
pub spec fn needs_at_least(changes: Int, built: Structure, real: Structure) -> Bool {
  opaque

  every flipped: List<Bond> {
    if are_same_molecule(built.with_flipped(flipped), real) {
      changes <= built.bonds.count(bond => flipped.has(bond))
    }
  }
}

// The two differ only in which bonds are double, or by one bond that only one of them has.
pub spec fn is_off_in_bonds(a: Structure, b: Structure) -> Bool {
  opaque

  are_same_molecule(a.skeleton(), b.skeleton())
    or (any bond in a.bonds { is_spare_bond(a, bond, b) })
    or (any bond in b.bonds { is_spare_bond(b, bond, a) })
}

spec fn is_spare_bond(larger: Structure, bond: Bond, smaller: Structure) -> Bool {
  larger.bonds.has(bond)
    and are_same_molecule(larger.with_order(bond.from, bond.to, unbonded), smaller)
}

pub spec fn is_one_atom_off(a: Structure, b: Structure) -> Bool {
  is_plainly_one_atom_off(a, b) or has_traded_atom(a, b)
}

// It can be put right without moving another atom, which a trade of places can't.
pub spec fn is_plainly_one_atom_off(a: Structure, b: Structure) -> Bool {
  has_changed_atom(a, b) or has_spare_atom(a, b) or has_spare_atom(b, a) or has_moved_atom(a, b)
}

spec fn has_changed_atom(a: Structure, b: Structure) -> Bool {
  any atom in backbone_size..a.atoms.size {
    any partner in 0..b.atoms.size { is_changed_atom(a, atom, b, partner) }
  }
}

// It's of the wrong element, and joined to the right atoms. Its own bonds may be single or double,
// but every other bond is right.
spec fn is_changed_atom(a: Structure, atom: Int, b: Structure, partner: Int) -> Bool {
  opaque

  backbone_size <= atom < a.atoms.size
    and b.has_atom(partner)
    and a.atoms[atom] != b.atoms[partner]
    and any partners: List<Int> {
      is_pairing(a.with_element(atom, b.atoms[partner]).skeleton(), b.skeleton(), partners)
        and partners[atom] == partner
        and every bond in a.bonds {
          bond.from == atom
            or bond.to == atom
            or bond.order == b.order(partners[bond.from], partners[bond.to])
        }
    }
}

spec fn has_spare_atom(larger: Structure, smaller: Structure) -> Bool {
  any atom in backbone_size..larger.atoms.size { is_spare_atom(larger, atom, smaller) }
}

spec fn is_spare_atom(larger: Structure, atom: Int, smaller: Structure) -> Bool {
  backbone_size <= atom < larger.atoms.size and any bridge in unbonded..=double {
    can_close_gap(larger, atom, bridge) and are_same_molecule(larger.without(atom, bridge), smaller)
  }
}

// Taking an atom out can hand its double bond on to its neighbors, but can't make one from nothing.
spec fn can_close_gap(structure: Structure, atom: Int, bridge: Int) -> Bool {
  bridge < double or any other: Int { structure.order(atom, other) == double }
}

spec fn has_moved_atom(a: Structure, b: Structure) -> Bool {
  any from in backbone_size..a.atoms.size {
    any to in backbone_size..b.atoms.size { is_moved_atom(a, from, b, to) }
  }
}

spec fn is_moved_atom(a: Structure, from: Int, b: Structure, to: Int) -> Bool {
  backbone_size <= from < a.atoms.size
    and backbone_size <= to < b.atoms.size
    and is_tip(a, from)
    and is_tip(b, to)
    and are_same_molecule(a.without(from), b.without(to))
}

spec fn has_traded_atom(a: Structure, b: Structure) -> Bool {
  any atom in backbone_size..a.atoms.size {
    any carbon in backbone_size..a.atoms.size {
      can_trade(a, atom, carbon) and are_same_molecule(after_trade(a, atom, carbon), b)
    }
  }
}

// `partner` is where the atom belongs, which is where the carbon that it trades with was.
spec fn is_traded_atom(a: Structure, atom: Int, b: Structure, partner: Int) -> Bool {
  backbone_size <= atom < a.atoms.size and any carbon in backbone_size..a.atoms.size {
    can_trade(a, atom, carbon) and any partners: List<Int> {
      is_pairing(after_trade(a, atom, carbon), b, partners) and partners[carbon] == partner
    }
  }
}

spec fn can_trade(structure: Structure, atom: Int, carbon: Int) -> Bool {
  structure.atoms[atom] is :nitrogen | :oxygen | :sulfur and structure.atoms[carbon] == :carbon
}

spec fn after_trade(structure: Structure, atom: Int, carbon: Int) -> Structure {
  structure.with_element(atom, :carbon).with_element(carbon, structure.atoms[atom])
}

fn is_tip(structure: Structure, atom: Int) -> Bool {
  claim result == any parent: Int { hangs_from(structure, atom, parent) }

  neighbors = structure.neighbors(atom)
  prove if neighbors.size > 1 {
    neighbors[0] != neighbors[1]
      and structure.order(atom, neighbors[0]) != unbonded
      and structure.order(atom, neighbors[1]) != unbonded
  }

  neighbors.size == 1
}

spec fn hangs_from(structure: Structure, atom: Int, parent: Int) -> Bool {
  structure.order(atom, parent) != unbonded
    and every other: Int { other == parent or structure.order(atom, other) == unbonded }
}

fn spare_bond(larger: Structure, smaller: Structure) -> Bond? {
  claim (result is not none) == any bond in larger.bonds { is_spare_bond(larger, bond, smaller) }
  claim if result is some(bond) { is_spare_bond(larger, bond, smaller) }

  larger.bonds.first_where(
    bond => are_same(larger.with_order(bond.from, bond.to, unbonded), smaller)
  )
}

// Returns the atom in each whose element differs.
fn changed_atom(a: Structure, b: Structure) -> (Int, Int)? {
  claim (result is not none) == has_changed_atom(a, b)
  claim if result is some((atom, partner)) { is_changed_atom(a, atom, b, partner) }

  if a.atoms.size != b.atoms.size { return none }
  for atom in backbone_size..a.atoms.size {
    for element in Element.all {
      if partner_as(element, a, atom, b) is some(partner) { return (atom, partner) }
    }
  }

  none
}

// Returns the atom of `b` that `atom` stands for, if it should have been of this other element.
fn partner_as(element: Element, a: Structure, atom: Int, b: Structure) -> Int? {
  require backbone_size <= atom < a.atoms.size
  claim if result is some(partner) { is_changed_atom(a, atom, b, partner) }
  claim if result is none {
    every partner in 0..b.atoms.size {
      b.atoms[partner] != element or not is_changed_atom(a, atom, b, partner)
    }
  }

  if element == a.atoms[atom] { return none }
  pairings = all_pairings(a.with_element(atom, element).skeleton(), b.skeleton())
  partners = try pairings.first_where(it => wrong_bonds(a, b, it).all(bond => bond.touches(atom)))
  partners[atom]
}

// The two have the same atoms and connections. If they can be paired off in several ways, as a ring
// of six can, this takes the way that leaves the most bonds right.
fn fewest_wrong_bonds(a: Structure, b: Structure) -> List<Bond> {
  claim are_same_molecule(a.with_flipped(result), b) and needs_at_least(result.size, a, b)

  pairings = all_pairings(a.skeleton(), b.skeleton())
  best = pairings.min_by(it => wrong_bonds(a, b, it).size) else panic("they have one skeleton")
  wrong = wrong_bonds(a, b, best)
  proof flipping_wrong_bonds_mends(a, b, best)
  proof no_flips_beat_every_pairing(a, b, wrong.size)
  wrong
}

proof fn flipping_wrong_bonds_mends(a: Structure, b: Structure, partners: [Int]) {
  require is_pairing(a.skeleton(), b.skeleton(), partners)
  claim are_same_molecule(a.with_flipped(wrong_bonds(a, b, partners)), b)

  prove is_pairing(a.with_flipped(wrong_bonds(a, b, partners)), b, partners)
}

pub proof fn no_flips_beat_every_pairing(a: Structure, b: Structure, changes: Int) {
  require every partners: List<Int> {
    if is_pairing(a.skeleton(), b.skeleton(), partners) {
      changes <= wrong_bonds(a, b, partners).size
    }
  }

  claim needs_at_least(changes, a, b)

  prove every flipped: List<Bond> {
    every partners: List<Int> {
      if is_pairing(a.with_flipped(flipped), b, partners) {
        changes <= a.bonds.count(bond => flipped.has(bond))
      }
    }
  } by {
    flips_are_the_wrong_bonds(a, b, flipped, partners)
  }
}

proof fn flips_are_the_wrong_bonds(a: Structure, b: Structure, flipped: [Bond], partners: [Int]) {
  require is_pairing(a.with_flipped(flipped), b, partners)
  claim is_pairing(a.skeleton(), b.skeleton(), partners)
  claim wrong_bonds(a, b, partners).size == a.bonds.count(bond => flipped.has(bond))

  prove every bond in a.bonds {
    flipped.has(bond) == (bond.order != b.order(partners[bond.from], partners[bond.to]))
  }
}

// The bonds of `a` that are double where their partners' is single, or the other way round.
fn wrong_bonds(a: Structure, b: Structure, partners: [Int]) -> List<Bond> {
  require partners.size == a.atoms.size
  claim never panics

  a.bonds.filter(bond => bond.order != b.order(partners[bond.from], partners[bond.to]))
}

fn spare_atom(larger: Structure, smaller: Structure) -> Int? {
  claim (result is not none) == has_spare_atom(larger, smaller)
  claim if result is some(atom) { is_spare_atom(larger, atom, smaller) }

  // In a plain chain any link could be the spare one, and the last is the easiest to see as such.
  for atom in reverse backbone_size..larger.atoms.size {
    has_double = larger.neighbors(atom).any(other => larger.order(atom, other) == double)
    for bridge in unbonded..=double {
      if bridge == double and not has_double { continue }
      if are_same(larger.without(atom, bridge), smaller) { return atom }
    }
  }

  none
}

// Returns an atom at a tip of each, without which the two would be the same.
fn moved_atom(a: Structure, b: Structure) -> (Int, Int)? {
  claim (result is not none) == has_moved_atom(a, b)
  claim if result is some((from, to)) { is_moved_atom(a, from, b, to) }

  for from in backbone_size..a.atoms.size {
    for to in backbone_size..b.atoms.size {
      if is_tip(a, from) and is_tip(b, to) and are_same(a.without(from), b.without(to)) {
        return (from, to)
      }
    }
  }

  none
}

// Returns an atom of `a` that should trade places with a carbon, and where it belongs in `b`.
fn traded_atom(a: Structure, b: Structure) -> (Int, Int)? {
  claim (result is not none) == has_traded_atom(a, b)
  claim if result is some((atom, partner)) { is_traded_atom(a, atom, b, partner) }

  if a.atoms.size != b.atoms.size { return none }
  for atom in backbone_size..a.atoms.size {
    for carbon in backbone_size..a.atoms.size {
      if a.atoms[atom] == :carbon or a.atoms[carbon] != :carbon { continue }
      traded = a.with_element(atom, :carbon).with_element(carbon, a.atoms[atom])
      if find_pairing(traded, b) is some(partners) { return (atom, partners[carbon]) }
    }
  }

  none
}
