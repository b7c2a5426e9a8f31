// Decides whether a press on an atom or a bond is a tap or a drag, and what it does. A drag from an
// atom bonds to the atom that it ends on, or grows a carbon if it ends in the open.
//
// A tap is left to the browser's click, so that the page can drop the rest of a double press. The
// exception is a finger that slid so far that no click may come, which taps as it lifts.
import ../drawing/point { Point }
import ../drawing/sketch { Sketch }
import ./bench { Command }

// The pointer is on an atom, or on a bond, when it's this near to its middle.
const reach = 0.45
const bond_reach = 0.22

// In pixels. A press that stays this near to where it began is a tap, wherever that takes it.
const longest_slip = 10.0

// In pixels. A phone's browser may send no click for a finger that slides further than this.
const longest_clicked_slip = 7.0

pub type Held = atom(Int) | bond(a: Int, b: Int)

pub fn Held.tap(self) -> Command {
  match self {
    :atom(atom) => :pick(atom)
    :bond(a, b) => :bond(a, b)
  }
}

fn Held.middle(self, sketch: Sketch) -> Point {
  match self {
    :atom(atom) => sketch.points[atom]
    :bond(a, b) => sketch.points[a].halfway_to(sketch.points[b])
  }
}

// A board tells this what the pointer does. The browser may follow any release with a click on the
// part that was pressed, and `ignores_click` is true if that click isn't to be taken as a tap.
pub type Gesture { drag: Drag? = none, ignores_click: Bool = false }

pub fn Gesture.new() -> Gesture { Gesture {} }

// Only a finger, or the mouse's main button, can drag.
pub fn Gesture.press(
  edit self,
  sketch: Sketch,
  held: Held,
  pointer: Int,
  pixel: Point,
  can_drag: Bool,
) {
  @ignores_click = false
  if can_drag { @drag = Drag(sketch, held, pointer, pixel) }
}

// `point` is the point of the drawing that's under `pixel`.
pub fn Gesture.move_to(edit self, pointer: Int, point: Point, pixel: Point) {
  if edit @drag is some(drag) and drag.pointer == pointer { drag.move_to(point, pixel) }
}

// What the drag would do if it were let go now.
pub fn Gesture.preview(self, current: Sketch) -> Command? { @drag?.command(current) }

pub fn Gesture.release(edit self, current: Sketch, pointer: Int, is_finger: Bool) -> Command? {
  if @drag?.pointer != pointer { return none }
  drag = try @drag.take()
  tap = if is_finger { drag.unclicked_tap(current) } else { none }
  @ignores_click = drag.has_left or tap is not none
  tap else drag.command(current)
}

pub fn Gesture.click(edit self, held: Held) -> Command? {
  if replace(edit @ignores_click, false) { none } else { held.tap() }
}

pub fn Gesture.cancel(edit self) { @drag = none }

// `sketch` is as it was when the drag began, and `has_left` tells a drag from a shaky tap. `slip`
// is the furthest that the pointer has been from `first_pixel`.
type Drag {
  sketch: Sketch,
  held: Held,
  at: Point,
  first_pixel: Point,
  slip: F64 = 0.0,
  pointer: Int,
  has_left: Bool = false,
}

fn Drag.new(sketch: Sketch, held: Held, pointer: Int, pixel: Point) -> Drag {
  Drag { sketch, held, at: held.middle(sketch), first_pixel: pixel, pointer }
}

fn Drag.move_to(edit self, point: Point, pixel: Point) {
  @at = point
  @slip = max(@slip, pixel.distance_to(@first_pixel).round())
  rim = if @held is :atom(_) { reach } else { bond_reach }
  if @slip > longest_slip and point.distance_to(@held.middle(@sketch)) > rim { @has_left = true }
}

// It's none if the pointer is back where it began, or if a key has changed the sketch meanwhile.
fn Drag.command(self, current: Sketch) -> Command? {
  :atom(from) = @held else return none
  if current != @sketch or not @has_left { return none }
  nearest = try @sketch.points.find_min_by(point => point.distance_to(@at))
  if @sketch.points[nearest].distance_to(@at) > reach { return :sprout(from, @at) }
  if nearest == from { none } else { :bond(from, nearest) }
}

// What a finger's tap does, if it slid too far for the browser to be sure to click.
fn Drag.unclicked_tap(self, current: Sketch) -> Command? {
  if current == @sketch and longest_clicked_slip < @slip <= longest_slip {
    @held.tap()
  } else {
    none
  }
}
