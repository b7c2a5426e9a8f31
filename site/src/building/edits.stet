// The changes that can be made to a sketch, and what makes one impossible.
import ../chemistry/structure {
  Element, Structure, alpha_carbon, backbone_nitrogen, backbone_size, double, single, unbonded,
}
import ../drawing/layout { is_free, open_spot }
import ../drawing/point { Point, full_turn }
import ../drawing/sketch { Sketch }

// Tryptophan has ten, so this leaves room to be wrong.
pub const max_side_atoms = 14

pub type Refusal =
  | overfull(element: Element, is_backbone: Bool)
  | too_large
  | fixed_backbone
  | no_bond

pub fn Refusal.message(self) -> Text {
  match self {
    :overfull(_, true) => "That backbone atom has no bonds to spare."
    :overfull(element, false) =>
      "{element.label} can only make {element.valence} bonds, and a double bond counts as two."
    :too_large => "That's plenty. The largest real side chain has 10 atoms."
    :fixed_backbone => "The backbone is the same in all twenty, so it can't be changed."
    :no_bond => "Add an atom first, and then you can double its bond."
  }
}

// The limits are written out again here, so that a slip in the code's own wouldn't go unnoticed.
pub spec fn is_within_limits(structure: Structure) -> Bool {
  structure.atoms.size <= 2 + 14 and every atom, element in structure.atoms {
    structure.bonds.sum(bond => if bond.from == atom or bond.to == atom { bond.order } else { 0 })
      <= most_bonds(atom, element)
  }
}

spec fn most_bonds(atom: Int, element: Element) -> Int {
  if atom == alpha_carbon { return 2 }
  if atom == backbone_nitrogen { return 1 }
  match element {
    :carbon => 4
    :nitrogen => 3
    :oxygen | :sulfur => 2
  }
}

// Fails unless the structure is one that could exist.
pub fn check(structure: Structure) {
  claim succeeds == is_within_limits(structure)

  if structure.side_size() > max_side_atoms { fail Refusal.too_large }
  for atom, element in structure.atoms {
    // Each backbone atom has two bonds along the protein, which the structure leaves out.
    is_backbone = atom < backbone_size
    used = structure.bonds.filter(bond => bond.touches(atom)).sum(bond => bond.order)
    if used + (if is_backbone { 2 } else { 0 }) > element.valence {
      fail Refusal.overfull(element, is_backbone)
    }
  }
}

// The new atom goes in the direction of `toward` if there's room, and otherwise where it fits best.
pub fn grown(sketch: Sketch, parent: Int, element: Element, toward: Point? = none) -> Sketch {
  var result = sketch
  _ = result.structure.grow(parent, element)
  result.points.push(spot_for(sketch, parent, toward))
  result
}

pub fn spot_for(sketch: Sketch, parent: Int, toward: Point?) -> Point {
  if toward is some(aim) {
    notch = full_turn / 12.0
    origin = sketch.points[parent]
    spot = origin.step((origin.angle_to(aim) / notch).round() * notch)
    if is_free(spot, sketch.points) { return spot }
  }

  open_spot(sketch.structure, sketch.points, parent)
}

pub fn changed(sketch: Sketch, atom: Int, element: Element) -> Sketch {
  if atom < backbone_size { fail Refusal.fixed_backbone }
  Sketch { ..sketch, structure: sketch.structure.with_element(atom, element) }
}

// A new bond closes a ring, so the drawing is laid out afresh. A bond that's already there changes
// from single to double, or back.
pub fn bonded(sketch: Sketch, a: Int, b: Int) -> Sketch {
  if a < backbone_size and b < backbone_size { fail Refusal.fixed_backbone }
  order = sketch.structure.order(a, b)
  if order == unbonded {
    return Sketch.tidy(sketch.structure.with_order(a, b, single))
  }

  Sketch {
    ..sketch,
    structure: sketch.structure.with_order(a, b, if order == single { double } else { single }),
  }
}

// Erasing a link of a chain closes the gap, and erasing a fork takes its branches with it.
pub fn erased(sketch: Sketch, atom: Int) -> Sketch {
  if atom < backbone_size { fail Refusal.fixed_backbone }
  var rest = sketch
  rest.structure = sketch.structure.without(atom)
  rest.points.remove(atom)
  adrift = cut_off(rest.structure)
  if adrift.size > 0 and sketch.structure.neighbors(atom).size == 2 {
    return Sketch.tidy(sketch.structure.without(atom, bridge: single))
  }

  for lost in reverse adrift {
    rest.structure = rest.structure.without(lost)
    rest.points.remove(lost)
  }

  rest
}

// The atoms that no bonds lead to from the backbone, in order.
fn cut_off(structure: Structure) -> List<Int> {
  var reached: List<Int> = [alpha_carbon, backbone_nitrogen], at = 0
  while at < reached.size {
    for neighbor in structure.neighbors(reached[at]) { reached.push_unique(neighbor) }
    at += 1
  }

  List.filled_by(structure.atoms.size, atom => atom).filter(atom => not reached.has(atom))
}
