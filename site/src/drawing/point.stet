// Points on a drawing. A bond is one unit long, y grows downward, and angles are in radians.

pub const full_turn = 6.283185307179586

pub data Point { x: F64, y: F64 }

pub fn Point.distance_to(self, other: Point) -> F64 { (other.x - @x).hypot(other.y - @y) }

pub fn Point.halfway_to(self, other: Point) -> Point {
  Point { x: (@x + other.x) / 2.0, y: (@y + other.y) / 2.0 }
}

pub fn Point.angle_to(self, other: Point) -> F64 { (other.y - @y).atan2(other.x - @x) }

pub fn Point.step(self, angle: F64, length: F64 = 1.0) -> Point {
  Point { x: @x + length * angle.cos(), y: @y + length * angle.sin() }
}

pub data Frame { left: F64, top: F64, right: F64, bottom: F64 }

// The smallest frame that has every point, and the origin, at least `margin` inside it.
pub fn Frame.around(points: [Point], margin: F64) -> Frame {
  var frame = Frame { left: -margin, top: -margin, right: margin, bottom: margin }
  for point in points {
    frame.left = min(frame.left, point.x - margin)
    frame.top = min(frame.top, point.y - margin)
    frame.right = max(frame.right, point.x + margin)
    frame.bottom = max(frame.bottom, point.y + margin)
  }

  frame
}

pub fn Frame.width(self) -> F64 { @right - @left }

pub fn Frame.height(self) -> F64 { @bottom - @top }

// A frame of this size that has the same middle.
pub fn Frame.resized(self, width: F64, height: F64) -> Frame {
  (left, top) = ((@left + @right - width) / 2.0, (@top + @bottom - height) / 2.0)
  Frame { left, top, right: left + width, bottom: top + height }
}
