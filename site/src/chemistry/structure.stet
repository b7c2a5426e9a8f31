// A side chain as atoms and connections. It has no hydrogens, and no layout.

// `valence` is how many bonds an atom can make, where a double bond counts as two.
pub table Element | symbol: Str | label: Str | valence: Int {
  carbon          | "C"         | "Carbon"   | 4
  nitrogen        | "N"         | "Nitrogen" | 3
  oxygen          | "O"         | "Oxygen"   | 2
  sulfur          | "S"         | "Sulfur"   | 2
}

// An atom is known by its position in the structure. The first two belong to the backbone. Every
// side chain grows from the alpha carbon, and proline's comes back to the nitrogen.
pub const alpha_carbon = 0
pub const backbone_nitrogen = 1
pub const backbone_size = 2

// The order of a pair of atoms that aren't bonded is `unbonded`.
pub const unbonded = 0
pub const single = 1
pub const double = 2

pub data Bond { from: Int, to: Int, order: Int }

pub fn Bond.joins(self, a: Int, b: Int) -> Bool {
  (@from == a and @to == b) or (@from == b and @to == a)
}

pub fn Bond.touches(self, atom: Int) -> Bool { @from == atom or @to == atom }

// Other files can't write these fields, so only the functions here have to keep the claims true.
pub type Structure { pub readonly atoms: List<Element>, pub readonly bonds: List<Bond> }
  claim @atoms.size >= 2 and @atoms[0] == :carbon and @atoms[1] == :nitrogen

  // Each bond is single or double, and joins two different atoms that the structure has.
  claim every bond in @bonds {
    0 <= bond.from < bond.to < @atoms.size and 1 <= bond.order <= 2
  }

  // No two atoms have more than one bond between them.
  claim @bonds.all_distinct(bond => (bond.from, bond.to))

// The backbone with nothing on it, which is glycine.
pub fn Structure.bare() -> Structure { Structure { atoms: [:carbon, :nitrogen], bonds: [] } }

// The number of atoms, not counting the backbone's.
pub fn Structure.side_size(self) -> Int { @atoms.size - backbone_size }

pub fn Structure.count_of(self, element: Element) -> Int {
  @atoms[backbone_size..].count(other => other == element)
}

pub fn Structure.has_atom(self, atom: Int) -> Bool { 0 <= atom < @atoms.size }

// The definitions of "the same" and "one atom off" call the functions below, and so does the code
// that they judge. So each claims all that it does, in terms of atoms and the orders between them.
pub fn Structure.order(self, a: Int, b: Int) -> Int {
  claim every bond in @bonds {
    if is_same_pair(bond.from, bond.to, a, b) { result == bond.order }
  }

  claim result == unbonded or any bond in @bonds { is_same_pair(bond.from, bond.to, a, b) }

  @bonds.first_where(bond => bond.joins(min(a, b), max(a, b)))?.order else unbonded
}

pub spec fn is_same_pair(a: Int, b: Int, c: Int, d: Int) -> Bool {
  (a == c and b == d) or (a == d and b == c)
}

// The backbone's own bond isn't part of the side chain, so its two atoms aren't neighbors.
pub fn Structure.neighbors(self, atom: Int) -> List<Int> {
  claim every other: Int { result.has(other) == (@order(atom, other) != unbonded) }
  claim every at in 1..result.size { result[at - 1] < result[at] }

  @bonds.filter(bond => bond.touches(atom)).map(bond => bond.from + bond.to - atom).sorted()
}

// Returns the new atom, which has a single bond to `parent`.
pub fn Structure.grow(edit self, parent: Int, element: Element) -> Int {
  require @has_atom(parent)
  claim result == old @atoms.size and @atoms == old @atoms + [element]
  claim is_rebonded(old self, self, parent, result, single)

  atom = @atoms.size
  @atoms.push(element)
  @set_order(parent, atom, single)
  atom
}

// Whether `a` and `b` now have this order between them, and all other bonds are as they were.
spec fn is_rebonded(before: Structure, now: Structure, a: Int, b: Int, order: Int) -> Bool {
  every c: Int {
    every d: Int {
      now.order(c, d) == if is_same_pair(a, b, c, d) { order } else { before.order(c, d) }
    }
  }
}

pub fn Structure.set_order(edit self, a: Int, b: Int, order: Int) {
  require @has_atom(a) and @has_atom(b) and a != b and unbonded <= order <= double
  claim @atoms == old @atoms and is_rebonded(old self, self, a, b, order)

  @bonds.retain(bond => not bond.joins(a, b))
  if order != unbonded { @bonds.push(Bond { from: min(a, b), to: max(a, b), order }) }
}

pub fn Structure.with_element(self, atom: Int, element: Element) -> Structure {
  require backbone_size <= atom < @atoms.size
  claim result.atoms == @atoms[..atom] + [element] + @atoms[atom + 1..] and result.bonds == @bonds

  var changed = self
  changed.atoms[atom] = element
  changed
}

pub fn Structure.with_order(self, a: Int, b: Int, order: Int) -> Structure {
  require @has_atom(a) and @has_atom(b) and a != b and unbonded <= order <= double
  claim result.atoms == @atoms and is_rebonded(self, result, a, b, order)

  var changed = self
  changed.set_order(a, b, order)
  changed
}

// Each of these bonds goes from single to double, or from double to single.
pub fn Structure.with_flipped(self, flipped: [Bond]) -> Structure {
  claim result.atoms == @atoms
  claim every a: Int {
    every b: Int {
      bond = Bond { from: min(a, b), to: max(a, b), order: @order(a, b) }
      is_flipped = bond.order != unbonded and flipped.has(bond)
      result.order(a, b) == if is_flipped { single + double - bond.order } else { bond.order }
    }
  }

  bonds = @bonds.map(bond => if flipped.has(bond) {
    Bond { ..bond, order: single + double - bond.order }
  } else {
    bond
  })

  Structure { atoms: @atoms, bonds }
}

// The same connections, with every bond made single.
pub fn Structure.skeleton(self) -> Structure {
  claim result.atoms == @atoms
  claim every a: Int {
    every b: Int { result.order(a, b) == min(@order(a, b), single) }
  }

  Structure { atoms: @atoms, bonds: @bonds.map(bond => Bond { ..bond, order: single }) }
}

// Whether `atom` is bonded to both `a` and `b`, and to nothing else.
spec fn is_link(structure: Structure, atom: Int, a: Int, b: Int) -> Bool {
  a != b and every other: Int {
    (structure.order(atom, other) != unbonded) == (other == a or other == b)
  }
}

// Where the atom that's now at `place` was, before `removed` was taken out.
spec fn place_before(removed: Int, place: Int) -> Int {
  if place < removed { place } else { place + 1 }
}

// Takes an atom out, and moves each later one down a place. If the atom was a link between two
// others, they're joined by a bond of order `bridge`, which closes the gap.
pub fn Structure.without(self, atom: Int, bridge: Int = unbonded) -> Structure {
  require backbone_size <= atom < @atoms.size and unbonded <= bridge <= double
  claim result.atoms == @atoms[..atom] + @atoms[atom + 1..]
  claim every a in 0..result.atoms.size {
    every b in 0..result.atoms.size {
      (was_a, was_b) = (place_before(atom, a), place_before(atom, b))
      is_gap = is_link(self, atom, was_a, was_b) and @order(was_a, was_b) == unbonded
      result.order(a, b) == if is_gap { bridge } else { @order(was_a, was_b) }
    }
  }

  var bridged = copy self
  if @link_ends(atom) is some((a, b)) and @order(a, b) == unbonded {
    bridged.set_order(a, b, bridge)
  }

  bridged.cut_out(atom)
}

fn Structure.link_ends(self, atom: Int) -> (Int, Int)? {
  claim if result is some((a, b)) { is_link(self, atom, a, b) }
  claim if result is none {
    every a: Int {
      every b: Int { not is_link(self, atom, a, b) }
    }
  }

  [a, b] = @neighbors(atom) else return none
  (a, b)
}

fn Structure.cut_out(self, atom: Int) -> Structure {
  proved require backbone_size <= atom < @atoms.size
  claim result.atoms == @atoms[..atom] + @atoms[atom + 1..]
  claim every a in 0..result.atoms.size {
    every b in 0..result.atoms.size {
      result.order(a, b) == @order(place_before(atom, a), place_before(atom, b))
    }
  }

  var atoms = copy @atoms
  atoms.remove(atom)
  bonds = @bonds.filter(bond => not bond.touches(atom)).map(bond => Bond {
    from: if bond.from > atom { bond.from - 1 } else { bond.from },
    to: if bond.to > atom { bond.to - 1 } else { bond.to },
    order: bond.order,
  })

  Structure { atoms, bonds }
}

// The backbone and the first `count` atoms after it, with the bonds among them.
pub fn Structure.first_atoms(self, count: Int) -> Structure {
  require 0 <= count <= @side_size()
  claim result.atoms == @atoms[..backbone_size + count]
  claim every a in 0..result.atoms.size {
    every b in 0..result.atoms.size { result.order(a, b) == @order(a, b) }
  }

  end = backbone_size + count
  Structure {
    atoms: @atoms[..end].list(),
    bonds: @bonds.filter(bond => max(bond.from, bond.to) < end),
  }
}
