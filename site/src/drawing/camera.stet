// Keeps a growing side chain in view, and moves no more than it has to.
import ../chemistry/structure { backbone_size }
import ./layout { ribbon_ends, ribbon_radius }
import ./point { Frame, Point }

// A stage's origin is at the middle of its bottom edge.
pub const stage_width = 5.6
pub const stage_height = 5.8

// In a close-up the backbone nearly fills the stage's width.
const close_up_zoom = 1.45

// The room that's kept around the middle of each atom, which is enough for its glow.
const margin = 0.55

// These keep the backbone in view. With the margin they reach just to the ribbon's outer edges, so
// that a close-up can fill the stage's width, and a little below its foot.
const backbone_reach = ribbon_ends[1].x + ribbon_radius - margin
const backbone_corners = [Point { x: backbone_reach, y: 0.7 }, Point { x: -backbone_reach, y: 0.7 }]

// A point of the drawing is on the stage at `offset + zoom * point`. Each atom is drawn `swell`
// times as large as the zoom alone would make it.
pub data Camera { offset: Point, zoom: F64, swell: F64 }

pub fn Camera.showing(points: [Point], is_close_up: Bool = false) -> Camera {
  frame = Frame.around(points.list() + backbone_corners.list(), margin)
  most_zoom = if is_close_up { close_up_zoom } else { 1.0 }
  zoom = min(most_zoom, min(stage_width / frame.width(), stage_height / frame.height()))
  too_far_left = max(0.0, -stage_width / 2.0 - frame.left * zoom)
  too_far_right = max(0.0, frame.right * zoom - stage_width / 2.0)

  // Two atoms that reach out sideways need the camera to pull back, but they keep their size.
  swell = if is_close_up and points.size <= backbone_size + 2 { most_zoom / zoom } else { 1.0 }
  Camera { offset: Point { x: too_far_left - too_far_right, y: -frame.bottom * zoom }, zoom, swell }
}

// The point of the drawing that's under a pixel, when the stage is centered in a box of pixels.
pub fn Camera.point_under(self, pixel: Point, width: F64, height: F64) -> Point {
  scale = max(1.0, min(width / stage_width, height / stage_height))
  x = (pixel.x - width / 2.0) / scale
  y = (pixel.y - height / 2.0) / scale - stage_height / 2.0
  Point { x: (x - @offset.x) / @zoom, y: (y - @offset.y) / @zoom }
}

test "even the longest chain stays on the stage" (x: i8, y: i8, is_close_up: Bool) {
  tip = Point { x: F64(x) / 8.0, y: F64(y) / 8.0 }
  camera = Camera.showing([tip], is_close_up: is_close_up)
  expect (camera.offset.x + camera.zoom * tip.x).abs() < stage_width / 2.0
  expect -stage_height < camera.offset.y + camera.zoom * tip.y < 0.0
}
