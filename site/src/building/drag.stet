// A drag from an atom. It bonds to the atom that it ends on, or grows a carbon if it ends in the
// open.
import ../drawing/point { Point }
import ../drawing/sketch { Sketch }
import ./bench { Command }

// The pointer is on an atom when it's this near to its middle.
const reach = 0.45

// `sketch` is as it was when the drag began, and `has_left` tells a drag from a shaky tap.
pub type Drag {
  sketch: Sketch,
  from: Int,
  at: Point,
  pub readonly pointer: Int,
  pub readonly has_left: Bool = false,
}

pub fn Drag.new(sketch: Sketch, from: Int, pointer: Int) -> Drag {
  Drag { sketch, from, at: sketch.points[from], pointer }
}

pub fn Drag.move_to(edit self, point: Point) {
  @at = point
  if point.distance_to(@sketch.points[@from]) > reach { @has_left = true }
}

// It's none if the pointer is back where it began, or if a key has changed the sketch meanwhile.
pub fn Drag.command(self, current: Sketch) -> Command? {
  if current != @sketch or not @has_left { return none }
  nearest = try @sketch.points.find_min_by(point => point.distance_to(@at))
  if @sketch.points[nearest].distance_to(@at) > reach { return :sprout(@from, @at) }
  if nearest == @from { none } else { :bond(@from, nearest) }
}
