// Finds the one small mistake that keeps a structure from being a real side chain.
import ./double_bonds { fewest_wrong_bonds, wrong_bonds }
import ./matching { all_pairings, are_same, are_same_molecule, find_pairing }
import ./slips {
  Slip, explains, has_changed_atom, has_moved_atom, has_spare_atom, has_traded_atom,
  is_changed_atom, is_moved_atom, is_off_in_bonds, is_one_atom_off, is_plainly_one_atom_off,
  is_spare_atom, is_spare_bond, is_tip, is_traded_atom,
}
import ./structure { Bond, Element, Structure, backbone_size, double, unbonded }

// The two are taken to be different molecules. Where several slips would explain the difference,
// this returns the smallest.
pub fn find_slip(built: Structure, real: Structure) -> Slip? {
  // No structure that's a single atom off goes unnoticed, and none is called that wrongly.
  claim if is_one_atom_off(built, real) { result is not none }
  claim if result is some(slip) and not slip.is_in_bonds() { is_one_atom_off(built, real) }

  // A trade of places is the last explanation to be tried.
  claim if result is some(slip) and not slip.is_in_bonds() {
    (slip is :traded_atom(_, _)) == not is_plainly_one_atom_off(built, real)
  }

  // It's blamed on the bonds just if they alone can explain it, and the part that's named is at
  // fault.
  claim (result is some(slip) and slip.is_in_bonds()) == is_off_in_bonds(built, real)
  claim if result is some(slip) { explains(slip, built, real) }
  claim (result is some(:double_bonds(_))) == are_same_molecule(built.skeleton(), real.skeleton())

  // Nobody who has a wrong atom, or one too many or too few, is sent to look at their bonds.
  claim if result is some(slip) and slip.is_in_bonds() { is_permutation(built.atoms, real.atoms) }

  if are_same(built.skeleton(), real.skeleton()) {
    return :double_bonds(fewest_wrong_bonds(built, real))
  }

  if spare_bond(built, real) is some(bond) { return :extra_bond(bond) }
  if spare_bond(real, built) is some(bond) { return :missing_bond(bond) }
  if changed_atom(built, real) is some((atom, partner)) { return :wrong_element(atom, partner) }
  if spare_atom(built, real) is some(atom) { return :extra_atom(atom) }
  if spare_atom(real, built) is some(atom) { return :missing_atom(atom) }
  if moved_atom(built, real) is some((atom, partner)) { return :misplaced_atom(atom, partner) }
  if traded_atom(built, real) is some((atom, partner)) { return :traded_atom(atom, partner) }
  none
}

// How many bonds have to be doubled or undoubled when a slip is put right.
pub fn bonds_to_change(slip: Slip, built: Structure, real: Structure) -> Int {
  match slip {
    :double_bonds(wrong) => wrong.size
    :wrong_element(atom, real_atom) =>
      fewest_wrong_bonds(built.with_element(atom, real.atoms[real_atom]), real).size
    else => 0
  }
}

fn spare_bond(larger: Structure, smaller: Structure) -> Bond? {
  claim (result is not none) == any bond in larger.bonds { is_spare_bond(larger, bond, smaller) }
  claim if result is some(bond) { is_spare_bond(larger, bond, smaller) }

  larger.bonds.first_where(
    bond => are_same(larger.with_order(bond.from, bond.to, unbonded), smaller)
  )
}

// Returns the atom in each whose element differs.
fn changed_atom(a: Structure, b: Structure) -> (Int, Int)? {
  claim (result is not none) == has_changed_atom(a, b)
  claim if result is some((atom, partner)) { is_changed_atom(a, atom, b, partner) }

  if a.atoms.size != b.atoms.size { return none }
  for atom in backbone_size..a.atoms.size {
    for element in Element.all {
      if partner_as(element, a, atom, b) is some(partner) { return (atom, partner) }
    }
  }

  none
}

// Returns the atom of `b` that `atom` stands for, if it should have been of this other element.
fn partner_as(element: Element, a: Structure, atom: Int, b: Structure) -> Int? {
  require backbone_size <= atom < a.atoms.size
  claim if result is some(partner) { is_changed_atom(a, atom, b, partner) }
  claim if result is none {
    every partner in 0..b.atoms.size {
      b.atoms[partner] != element or not is_changed_atom(a, atom, b, partner)
    }
  }

  if element == a.atoms[atom] { return none }
  pairings = all_pairings(a.with_element(atom, element).skeleton(), b.skeleton())
  partners = try pairings.first_where(it => wrong_bonds(a, b, it).all(bond => bond.touches(atom)))
  partners[atom]
}

fn spare_atom(larger: Structure, smaller: Structure) -> Int? {
  claim (result is not none) == has_spare_atom(larger, smaller)
  claim if result is some(atom) { is_spare_atom(larger, atom, smaller) }

  // In a plain chain any link could be the spare one, and the last is the easiest to see as such.
  for atom in reverse backbone_size..larger.atoms.size {
    has_double = larger.neighbors(atom).any(other => larger.order(atom, other) == double)
    for bridge in unbonded..=double {
      if bridge == double and not has_double { continue }
      if are_same(larger.without(atom, bridge), smaller) { return atom }
    }
  }

  none
}

// Returns an atom at a tip of each, without which the two would be the same.
fn moved_atom(a: Structure, b: Structure) -> (Int, Int)? {
  claim (result is not none) == has_moved_atom(a, b)
  claim if result is some((from, to)) { is_moved_atom(a, from, b, to) }

  for from in backbone_size..a.atoms.size {
    for to in backbone_size..b.atoms.size {
      if has_one_neighbor(a, from)
          and has_one_neighbor(b, to)
          and are_same(a.without(from), b.without(to)) {
        return (from, to)
      }
    }
  }

  none
}

fn has_one_neighbor(structure: Structure, atom: Int) -> Bool {
  claim result == is_tip(structure, atom)

  structure.neighbors(atom).size == 1
}

// Returns an atom of `a` that should trade places with a carbon, and where it belongs in `b`.
fn traded_atom(a: Structure, b: Structure) -> (Int, Int)? {
  claim (result is not none) == has_traded_atom(a, b)
  claim if result is some((atom, partner)) { is_traded_atom(a, atom, b, partner) }

  if a.atoms.size != b.atoms.size { return none }
  for atom in backbone_size..a.atoms.size {
    for carbon in backbone_size..a.atoms.size {
      if a.atoms[atom] == :carbon or a.atoms[carbon] != :carbon { continue }
      traded = a.with_element(atom, :carbon).with_element(carbon, a.atoms[atom])
      if find_pairing(traded, b) is some(partners) { return (atom, partners[carbon]) }
    }
  }

  none
}
