// A side chain as atoms and connections. It has no hydrogens, and no layout.

// `valence` is how many bonds an atom can make, where a double bond counts as two.
pub table Element | symbol: Str | label: Str | valence: Int {
  carbon          | "C"         | "Carbon"   | 4
  nitrogen        | "N"         | "Nitrogen" | 3
  oxygen          | "O"         | "Oxygen"   | 2
  sulfur          | "S"         | "Sulfur"   | 2
}

// An atom is known by its position in the structure. The first two belong to the backbone. Every
// side chain grows from the alpha carbon, and proline's comes back to the nitrogen.
pub const alpha_carbon = 0
pub const backbone_nitrogen = 1
pub const backbone_size = 2

// The order of a pair of atoms that aren't bonded is `unbonded`.
pub const unbonded = 0
pub const single = 1
pub const double = 2

pub data Bond { from: Int, to: Int, order: Int }

pub fn Bond.joins(self, a: Int, b: Int) -> Bool {
  (@from == a and @to == b) or (@from == b and @to == a)
}

pub fn Bond.touches(self, atom: Int) -> Bool { @from == atom or @to == atom }

pub data Structure { atoms: List<Element>, bonds: List<Bond> }

// The backbone with nothing on it, which is glycine.
pub fn Structure.bare() -> Structure { Structure { atoms: [:carbon, :nitrogen], bonds: [] } }

// The number of atoms, not counting the backbone's.
pub fn Structure.side_size(self) -> Int { @atoms.size - backbone_size }

pub fn Structure.count_of(self, element: Element) -> Int {
  @atoms[backbone_size..].count(other => other == element)
}

pub fn Structure.order(self, a: Int, b: Int) -> Int {
  @bonds.first_where(bond => bond.joins(min(a, b), max(a, b)))?.order else unbonded
}

// The backbone's own bond isn't part of the side chain, so its two atoms aren't neighbors.
pub fn Structure.neighbors(self, atom: Int) -> List<Int> {
  @bonds.filter(bond => bond.touches(atom)).map(bond => bond.from + bond.to - atom).sorted()
}

// Returns the new atom, which has a single bond to `parent`.
pub fn Structure.grow(edit self, parent: Int, element: Element) -> Int {
  atom = @atoms.size
  @atoms.push(element)
  @set_order(parent, atom, single)
  atom
}

pub fn Structure.set_order(edit self, a: Int, b: Int, order: Int) {
  @bonds.retain(bond => not bond.joins(a, b))
  if order != unbonded { @bonds.push(Bond { from: min(a, b), to: max(a, b), order }) }
}

pub fn Structure.with_element(self, atom: Int, element: Element) -> Structure {
  var changed = self
  changed.atoms[atom] = element
  changed
}

pub fn Structure.with_order(self, a: Int, b: Int, order: Int) -> Structure {
  var changed = self
  changed.set_order(a, b, order)
  changed
}

// The same connections, with every bond made single.
pub fn Structure.skeleton(self) -> Structure {
  Structure { atoms: @atoms, bonds: @bonds.map(bond => Bond { ..bond, order: single }) }
}

// Takes an atom out, and moves each later one down a place. If the atom was a link between two
// others, they're joined by a bond of order `bridge`, which closes the gap.
pub fn Structure.without(self, atom: Int, bridge: Int = unbonded) -> Structure {
  var rest = copy self
  if @neighbors(atom) is [a, b] and @order(a, b) == unbonded { rest.set_order(a, b, bridge) }
  rest.atoms.remove(atom)
  rest.bonds.retain(bond => not bond.touches(atom))
  for edit bond in rest.bonds {
    if bond.from > atom { bond.from -= 1 }
    if bond.to > atom { bond.to -= 1 }
  }

  rest
}

// The backbone and the first `count` atoms after it, with the bonds among them.
pub fn Structure.first_atoms(self, count: Int) -> Structure {
  end = backbone_size + count
  Structure {
    atoms: @atoms[..end].list(),
    bonds: @bonds.filter(bond => max(bond.from, bond.to) < end),
  }
}
