// The small mistakes that can keep a structure from being a real side chain, and what each means.
// The searches in slip_search.stet are proved against these definitions, so keep the two apart.
import ./double_bonds { needs_at_least }
import ./matching { are_same_molecule, is_pairing }
import ./structure { Bond, Structure, backbone_size, double, unbonded }

// An `atom` is one of the learner's, and a `real_atom` is one of the real side chain's.
// `wrong` has the learner's bonds that need doubling or undoubling.
pub type Slip =
  | double_bonds(wrong: List<Bond>)
  | extra_bond(bond: Bond)
  | missing_bond(real_bond: Bond)
  | wrong_element(atom: Int, real_atom: Int)
  | extra_atom(atom: Int)
  | missing_atom(real_atom: Int)
  | misplaced_atom(atom: Int, real_atom: Int)
  | traded_atom(atom: Int, real_atom: Int)

pub fn Slip.is_in_bonds(self) -> Bool {
  self is :double_bonds(_) | :extra_bond(_) | :missing_bond(_)
}

// Whether putting this slip right would make the two the same molecule.
pub spec fn explains(slip: Slip, built: Structure, real: Structure) -> Bool {
  opaque

  match slip {
    :double_bonds(wrong) => are_same_molecule(built.skeleton(), real.skeleton())
      and are_same_molecule(built.with_flipped(wrong), real)
      and needs_at_least(wrong.size, built, real)
    :extra_bond(bond) => is_spare_bond(built, bond, real)
    :missing_bond(bond) => is_spare_bond(real, bond, built)
    :wrong_element(atom, real_atom) => is_changed_atom(built, atom, real, real_atom)
    :extra_atom(atom) => is_spare_atom(built, atom, real)
    :missing_atom(atom) => is_spare_atom(real, atom, built)
    :misplaced_atom(atom, real_atom) => is_moved_atom(built, atom, real, real_atom)
    :traded_atom(atom, real_atom) => is_traded_atom(built, atom, real, real_atom)
  }
}

// The two differ only in which bonds are double, or by one bond that only one of them has.
pub spec fn is_off_in_bonds(a: Structure, b: Structure) -> Bool {
  opaque

  are_same_molecule(a.skeleton(), b.skeleton())
    or (any bond in a.bonds { is_spare_bond(a, bond, b) })
    or (any bond in b.bonds { is_spare_bond(b, bond, a) })
}

pub spec fn is_spare_bond(larger: Structure, bond: Bond, smaller: Structure) -> Bool {
  larger.bonds.has(bond)
    and are_same_molecule(larger.with_order(bond.from, bond.to, unbonded), smaller)
}

pub spec fn is_one_atom_off(a: Structure, b: Structure) -> Bool {
  is_plainly_one_atom_off(a, b) or has_traded_atom(a, b)
}

// It can be put right without moving another atom, which a trade of places can't.
pub spec fn is_plainly_one_atom_off(a: Structure, b: Structure) -> Bool {
  has_changed_atom(a, b) or has_spare_atom(a, b) or has_spare_atom(b, a) or has_moved_atom(a, b)
}

pub spec fn has_changed_atom(a: Structure, b: Structure) -> Bool {
  any atom in backbone_size..a.atoms.size {
    any partner in 0..b.atoms.size { is_changed_atom(a, atom, b, partner) }
  }
}

// It's of the wrong element, and joined to the right atoms. Its own bonds may be single or double,
// but every other bond is right.
pub spec fn is_changed_atom(a: Structure, atom: Int, b: Structure, partner: Int) -> Bool {
  opaque

  backbone_size <= atom < a.atoms.size
    and b.has_atom(partner)
    and a.atoms[atom] != b.atoms[partner]
    and any partners: List<Int> {
      is_pairing(a.with_element(atom, b.atoms[partner]).skeleton(), b.skeleton(), partners)
        and partners[atom] == partner
        and every bond in a.bonds {
          bond.from == atom
            or bond.to == atom
            or bond.order == b.order(partners[bond.from], partners[bond.to])
        }
    }
}

pub spec fn has_spare_atom(larger: Structure, smaller: Structure) -> Bool {
  any atom in backbone_size..larger.atoms.size { is_spare_atom(larger, atom, smaller) }
}

pub spec fn is_spare_atom(larger: Structure, atom: Int, smaller: Structure) -> Bool {
  backbone_size <= atom < larger.atoms.size and any bridge in unbonded..=double {
    can_close_gap(larger, atom, bridge) and are_same_molecule(larger.without(atom, bridge), smaller)
  }
}

// Taking an atom out can hand its double bond on to its neighbors, but can't make one from nothing.
spec fn can_close_gap(structure: Structure, atom: Int, bridge: Int) -> Bool {
  bridge < double or any other: Int { structure.order(atom, other) == double }
}

pub spec fn has_moved_atom(a: Structure, b: Structure) -> Bool {
  any from in backbone_size..a.atoms.size {
    any to in backbone_size..b.atoms.size { is_moved_atom(a, from, b, to) }
  }
}

pub spec fn is_moved_atom(a: Structure, from: Int, b: Structure, to: Int) -> Bool {
  backbone_size <= from < a.atoms.size
    and backbone_size <= to < b.atoms.size
    and is_tip(a, from)
    and is_tip(b, to)
    and are_same_molecule(a.without(from), b.without(to))
}

pub spec fn has_traded_atom(a: Structure, b: Structure) -> Bool {
  any atom in backbone_size..a.atoms.size {
    any carbon in backbone_size..a.atoms.size {
      can_trade(a, atom, carbon) and are_same_molecule(after_trade(a, atom, carbon), b)
    }
  }
}

// `partner` is where the atom belongs, which is where the carbon that it trades with was.
pub spec fn is_traded_atom(a: Structure, atom: Int, b: Structure, partner: Int) -> Bool {
  backbone_size <= atom < a.atoms.size and any carbon in backbone_size..a.atoms.size {
    can_trade(a, atom, carbon) and any partners: List<Int> {
      is_pairing(after_trade(a, atom, carbon), b, partners) and partners[carbon] == partner
    }
  }
}

spec fn can_trade(structure: Structure, atom: Int, carbon: Int) -> Bool {
  structure.atoms[atom] is :nitrogen | :oxygen | :sulfur and structure.atoms[carbon] == :carbon
}

spec fn after_trade(structure: Structure, atom: Int, carbon: Int) -> Structure {
  structure.with_element(atom, :carbon).with_element(carbon, structure.atoms[atom])
}

pub spec fn is_tip(structure: Structure, atom: Int) -> Bool {
  any parent: Int { hangs_from(structure, atom, parent) }
}

spec fn hangs_from(structure: Structure, atom: Int, parent: Int) -> Bool {
  structure.order(atom, parent) != unbonded
    and every other: Int { other == parent or structure.order(atom, other) == unbonded }
}
