// Turns a drawing about its alpha carbon.
import ./layout { ribbon_ends }
import ./point { Frame, Point, full_turn }

pub const notches_in_a_turn = 12

// A drawing is mirrored from left to right first, and then turned clockwise by 30 degrees a notch.
pub data Pose { notches: Int = 0, is_mirrored: Bool = false }

pub fn Pose.place(self, point: Point) -> Point {
  angle = F64(@notches) * full_turn / F64(notches_in_a_turn)
  x = if @is_mirrored { -point.x } else { point.x }
  Point { x: x * angle.cos() - point.y * angle.sin(), y: x * angle.sin() + point.y * angle.cos() }
}

// The frame that holds atoms at these points and the backbone's ribbon, once they're all posed.
pub fn Pose.frame(self, points: [Point]) -> Frame {
  Frame.around((points.list() + ribbon_ends.list()).map(point => @place(point)), 0.45)
}
