// A press on an atom or a bond, which is a tap until it's dragged away. A drag from an atom bonds
// to the atom that it ends on, or grows a carbon if it ends in the open.
import ../drawing/point { Point }
import ../drawing/sketch { Sketch }
import ./bench { Command }

// The pointer is on an atom, or on a bond, when it's this near to its middle.
const reach = 0.45
const bond_reach = 0.22

// In pixels. A press that stays this near to where it began is a tap, wherever that takes it.
const longest_slip = 10.0

// In pixels. A phone's browser may send no click for a finger that slides further than this.
const longest_clicked_slip = 7.0

pub type Held = atom(Int) | bond(a: Int, b: Int)

pub fn Held.tap(self) -> Command {
  match self {
    :atom(atom) => :pick(atom)
    :bond(a, b) => :bond(a, b)
  }
}

fn Held.middle(self, sketch: Sketch) -> Point {
  match self {
    :atom(atom) => sketch.points[atom]
    :bond(a, b) => sketch.points[a].halfway_to(sketch.points[b])
  }
}

// `sketch` is as it was when the drag began, and `has_left` tells a drag from a shaky tap. `slip`
// is the furthest that the pointer has been from `first_pixel`.
pub type Drag {
  sketch: Sketch,
  held: Held,
  at: Point,
  first_pixel: Point,
  slip: F64 = 0.0,
  pub readonly pointer: Int,
  pub readonly has_left: Bool = false,
}

pub fn Drag.new(sketch: Sketch, held: Held, pointer: Int, pixel: Point) -> Drag {
  Drag { sketch, held, at: held.middle(sketch), first_pixel: pixel, pointer }
}

// `point` is the point of the drawing that's under `pixel`.
pub fn Drag.move_to(edit self, point: Point, pixel: Point) {
  @at = point
  @slip = max(@slip, pixel.distance_to(@first_pixel).round())
  rim = if @held is :atom(_) { reach } else { bond_reach }
  if @slip > longest_slip and point.distance_to(@held.middle(@sketch)) > rim { @has_left = true }
}

// It's none if the pointer is back where it began, or if a key has changed the sketch meanwhile.
pub fn Drag.command(self, current: Sketch) -> Command? {
  :atom(from) = @held else return none
  if current != @sketch or not @has_left { return none }
  nearest = try @sketch.points.find_min_by(point => point.distance_to(@at))
  if @sketch.points[nearest].distance_to(@at) > reach { return :sprout(from, @at) }
  if nearest == from { none } else { :bond(from, nearest) }
}

// What a finger's tap does, if it slid too far for the browser to be sure to click.
pub fn Drag.unclicked_tap(self, current: Sketch) -> Command? {
  if current == @sketch and longest_clicked_slip < @slip <= longest_slip {
    @held.tap()
  } else {
    none
  }
}
