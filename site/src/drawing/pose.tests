import ../chemistry/acids { Acid }
import ./layout { lay_out }

pub fn all_poses() -> List<Pose> {
  List.filled_by(24, n => Pose { notches: n % 12, is_mirrored: n >= 12 })
}

test "a notch is 30 degrees clockwise, and comes after the mirror" {
  up_and_right = Point { x: 1.0, y: -2.0 }
  for (pose, x, y) in [
    (Pose {}, 1.0, -2.0),
    (Pose { notches: 1 }, 1.866, -1.232),
    (Pose { notches: 3 }, 2.0, 1.0),
    (Pose { is_mirrored: true }, -1.0, -2.0),
    (Pose { notches: 3, is_mirrored: true }, 2.0, -1.0),
  ] {
    expect pose.place(up_and_right).distance_to(Point { x, y }) < 0.001
  }
}

// A ball's radius is under 0.3, and the ribbon's is 0.36.
test "every drawing keeps its shape and stays inside its frame, in every pose" {
  for drawing in Acid.all.flat_map(acid => acid.drawings()) {
    points = lay_out(drawing) + [Point { x: -1.5, y: 0.72 }, Point { x: 1.5, y: 0.72 }]
    for pose in all_poses() {
      frame = pose.frame(lay_out(drawing))
      for point in points {
        placed = pose.place(point)
        expect frame.left + 0.36 < placed.x < frame.right - 0.36
        expect frame.top + 0.36 < placed.y < frame.bottom - 0.36
        expect points.all(
          it => pose.place(it).distance_to(placed).is_near(it.distance_to(point), 0.001)
        )
      }
    }
  }
}
