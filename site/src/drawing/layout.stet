// Places atoms as a chemist would: chains zigzag away from the backbone, and rings are regular.
import ../chemistry/structure { Structure, alpha_carbon, backbone_nitrogen, backbone_size }
import ./point { Point, full_turn }

// The backbone arches over the bottom of every drawing. Its second carbon is only scenery.
pub const alpha_point = Point { x: 0.0, y: 0.0 }
pub const nitrogen_point = Point { x: -0.866, y: 0.5 }
pub const carbonyl_point = Point { x: 0.866, y: 0.5 }

// The ribbon's middle line ends at these, and it's drawn this far to each side of that line.
pub const ribbon_ends = [Point { x: -1.5, y: 0.72 }, Point { x: 1.5, y: 0.72 }]
pub const ribbon_radius = 0.36

const left_of_arch = Point { x: -1.7, y: 0.8 }
const under_arch = Point { x: 0.0, y: 1.0 }
const scenery = [carbonyl_point, left_of_arch, under_arch, Point { x: 1.7, y: 0.8 }]

// Atoms that are nearer than this look as if they've collided.
pub const least_gap = 0.7

// The points of the atoms that have been placed so far.
type Placed = Map<Int, Point>

// Every atom has to be connected to the backbone.
pub fn lay_out(structure: Structure) -> List<Point> {
  var placed = Placed()
  placed[alpha_carbon] = alpha_point
  placed[backbone_nitrogen] = nitrogen_point

  // A Map keeps its order, so this works outward through the atoms as they're placed.
  for turn in 0..structure.atoms.size {
    parent = placed.keys()[turn]
    for atom in structure.neighbors(parent) {
      if not placed.has(atom) { place_ring(structure, edit placed, parent, atom) }
    }

    for atom in structure.neighbors(parent) {
      if not placed.has(atom) { placed[atom] = best_spot(structure, placed, parent) }
    }
  }

  List.filled_by(structure.atoms.size, atom => placed[atom])
}

// Where a new atom on `parent` fits best, among atoms that stay at `points`.
pub fn open_spot(structure: Structure, points: [Point], parent: Int) -> Point {
  var placed = Placed()
  for atom, point in points { placed[atom] = point }
  best_spot(structure, placed, parent)
}

pub fn is_free(spot: Point, points: [Point]) -> Bool {
  points.all(it => it.distance_to(spot) >= least_gap)
    and spot.distance_to(carbonyl_point) >= least_gap
}

fn best_spot(structure: Structure, placed: Placed, parent: Int) -> Point {
  origin = placed[parent]
  points = placed.values()
  taken = bond_angles(structure, placed, parent)
  angles = if taken is [only] {
    [only + full_turn / 3.0, only - full_turn / 3.0].list()
  } else {
    [widest_gap(taken)]
  }

  var spots = angles.map(angle => origin.step(angle)).filter(spot => is_free(spot, points))
  if spots.is_empty() {
    spots = List.filled_by(
      48,
      n => origin.step(F64(n) * full_turn / 24.0, if n < 24 { 1.0 } else { 1.5 }),
    )
  }

  best = spots.min_by(
    spot => (not is_free(spot, points), crowding(spot, points) + spot.distance_to(origin))
  ) else panic("there are always some to choose from")
  free_spot_near(best, points)
}

// Rings that share atoms can't all be regular, so an atom steps aside if its place is taken.
fn free_spot_near(wanted: Point, points: [Point]) -> Point {
  if is_free(wanted, points) { return wanted }
  for quarters in 1..=40 {
    around = List.filled_by(24, n => wanted.step(F64(n) * full_turn / 24.0, F64(quarters) / 4.0))
    free = around.filter(spot => is_free(spot, points))
    if free.min_by(spot => crowding(spot, points)) is some(spot) { return spot }
  }

  panic("a board has too few atoms to fill so wide a circle")
}

// The directions in which an atom's placed bonds leave it, in order.
fn bond_angles(structure: Structure, placed: Placed, atom: Int) -> List<F64> {
  var ends = structure.neighbors(atom).filter_map(neighbor => placed.get(neighbor))
  if atom == alpha_carbon { ends.extend([nitrogen_point, carbonyl_point]) }
  if atom == backbone_nitrogen { ends.extend([alpha_point, under_arch, left_of_arch]) }
  ends.map(end => placed[atom].angle_to(end)).sorted()
}

// The direction through the middle of the widest gap between some sorted angles.
fn widest_gap(angles: [F64]) -> F64 {
  var widest = 0.0, middle = 0.0
  for at, angle in angles {
    gap = (angles.get(at + 1) else angles[0] + full_turn) - angle
    if gap > widest { (widest, middle) = (gap, angle + gap / 2.0) }
  }

  middle
}

// Lower is better. The small slope makes a side chain grow up, and to the right when there's a tie.
fn crowding(spot: Point, points: [Point]) -> F64 {
  nearness =
    (points.list() + scenery.list()).sum(point => 1.0 / (point.distance_to(spot).powi(2) + 0.01))
  nearness + 0.05 * spot.y - 0.001 * spot.x
}

// If the bond from `parent` to `first` starts a ring, this places the rest of that ring.
fn place_ring(structure: Structure, edit placed: Placed, parent: Int, first: Int) {
  (path, last) = way_back(structure, placed, parent, first) else return
  (from, to) = (placed[parent], placed[last])

  // A ring that comes back to the atom it left has no chord, so it's aimed at the open space.
  chord = if last == parent {
    widest_gap(bond_angles(structure, placed, parent)) + full_turn / 4.0
  } else {
    from.angle_to(to)
  }

  bend = bend_to_span(from.distance_to(to), path.size + 1)
  arcs = [bend, -bend].map(turn => arc(from, chord, turn, path.size))
  best = arcs.min_by(spots => spots.sum(spot => crowding(spot, placed.values()))) else return
  for at, atom in path { placed[atom] = free_spot_near(best[at], placed.values()) }
}

// The shortest run of unplaced atoms from `first` to a placed one, and that placed atom.
fn way_back(structure: Structure, placed: Placed, parent: Int, first: Int) -> (List<Int>, Int)? {
  var paths = Deque<List<Int>>(), seen = Set.of([first])
  paths.push_back([first])
  while paths.pop_front() is some(path) {
    for next in structure.neighbors(path[path.size - 1]) {
      if seen.has(next) or (path.size == 1 and next == parent) { continue }
      if placed.has(next) { return (path, next) }
      seen.add(next)
      paths.push_back(path + [next])
    }
  }

  none
}

// How far a run of bonds has to turn at each atom for its ends to be `span` apart, by bisection.
fn bend_to_span(span: F64, bonds: Int) -> F64 {
  var low = 0.0, high = full_turn / F64(bonds)
  for _ in 0..30 {
    bend = (low + high) / 2.0
    reach = (F64(bonds) * bend / 2.0).sin() / (bend / 2.0).sin()
    if reach > span { low = bend } else { high = bend }
  }

  high
}

fn arc(from: Point, chord: F64, bend: F64, count: Int) -> List<Point> {
  var spots = List<Point>(), spot = from
  for at in 0..count {
    spot = spot.step(chord + bend * (F64(at) - F64(count) / 2.0))
    spots.push(spot)
  }

  spots
}
