// Finds the one small mistake that keeps a structure from being a real side chain.
import ./matching { are_same, are_same_molecule, find_pairing }
import ./structure { Bond, Element, Structure, backbone_size, double, unbonded }

// An `atom` is one of the learner's, and a `real_atom` is one of the real side chain's.
pub type Slip =
  | double_bonds
  | extra_bond(bond: Bond)
  | missing_bond(real_bond: Bond)
  | wrong_element(atom: Int, real_atom: Int)
  | extra_atom(atom: Int)
  | missing_atom(real_atom: Int)
  | misplaced_atom(atom: Int, real_atom: Int)

pub fn Slip.is_in_bonds(self) -> Bool { self is :double_bonds | :extra_bond(_) | :missing_bond(_) }

// The two are taken to be different molecules. Where several slips would explain the difference,
// this returns the smallest.
pub fn find_slip(built: Structure, real: Structure) -> Slip? {
  // No structure that's a single atom off goes unnoticed, and none is called that wrongly.
  claim if is_one_atom_off(built, real) { result is not none }
  claim if result is some(slip) and not slip.is_in_bonds() { is_one_atom_off(built, real) }

  if are_same(built.skeleton(), real.skeleton()) { return :double_bonds }
  if spare_bond(built, real) is some(bond) { return :extra_bond(bond) }
  if spare_bond(real, built) is some(bond) { return :missing_bond(bond) }
  if changed_atom(built, real) is some((atom, partner)) { return :wrong_element(atom, partner) }
  if spare_atom(built, real) is some(atom) { return :extra_atom(atom) }
  if spare_atom(real, built) is some(atom) { return :missing_atom(atom) }
  if moved_atom(built, real) is some((atom, partner)) { return :misplaced_atom(atom, partner) }
  none
}

pub spec fn is_one_atom_off(a: Structure, b: Structure) -> Bool {
  has_changed_atom(a, b) or has_spare_atom(a, b) or has_spare_atom(b, a) or has_moved_atom(a, b)
}

spec fn has_changed_atom(a: Structure, b: Structure) -> Bool {
  any atom in backbone_size..a.atoms.size {
    any element: Element { are_same_molecule(a.with_element(atom, element), b) }
  }
}

spec fn has_spare_atom(larger: Structure, smaller: Structure) -> Bool {
  any atom in backbone_size..larger.atoms.size {
    any bridge in unbonded..=double { are_same_molecule(larger.without(atom, bridge), smaller) }
  }
}

spec fn has_moved_atom(a: Structure, b: Structure) -> Bool {
  any from in backbone_size..a.atoms.size {
    any to in backbone_size..b.atoms.size {
      is_tip(a, from) and is_tip(b, to) and are_same_molecule(a.without(from), b.without(to))
    }
  }
}

fn is_tip(structure: Structure, atom: Int) -> Bool { structure.neighbors(atom).size == 1 }

fn spare_bond(larger: Structure, smaller: Structure) -> Bond? {
  larger.bonds.first_where(
    bond => are_same(larger.with_order(bond.from, bond.to, unbonded), smaller)
  )
}

// Returns the atom in each whose element differs.
fn changed_atom(a: Structure, b: Structure) -> (Int, Int)? {
  claim (result is not none) == has_changed_atom(a, b)

  for atom in backbone_size..a.atoms.size {
    for element in Element.all {
      if find_pairing(a.with_element(atom, element), b) is some(partners) {
        return (atom, partners[atom])
      }
    }
  }

  none
}

fn spare_atom(larger: Structure, smaller: Structure) -> Int? {
  claim (result is not none) == has_spare_atom(larger, smaller)

  // In a plain chain any link could be the spare one, and the last is the easiest to see as such.
  for atom in reverse backbone_size..larger.atoms.size {
    for bridge in unbonded..=double {
      if are_same(larger.without(atom, bridge), smaller) { return atom }
    }
  }

  none
}

// Returns an atom at a tip of each, without which the two would be the same.
fn moved_atom(a: Structure, b: Structure) -> (Int, Int)? {
  claim (result is not none) == has_moved_atom(a, b)

  for from in backbone_size..a.atoms.size {
    for to in backbone_size..b.atoms.size {
      if is_tip(a, from) and is_tip(b, to) and are_same(a.without(from), b.without(to)) {
        return (from, to)
      }
    }
  }

  none
}
