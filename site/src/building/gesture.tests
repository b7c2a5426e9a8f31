const pointer = 1
const carbon = Held.atom(2)

// Presses alanine's carbon, and moves to the right, where a bond is 50 pixels long.
fn slid_by(pixels: F64) -> Gesture {
  sketch = Sketch.of_acid(:alanine)
  var gesture = Gesture()
  gesture.press(sketch, carbon, pointer, Point { x: 0.0, y: 0.0 }, true)
  gesture.move_to(pointer, sketch.points[2].step(0.0, pixels / 50.0), Point { x: pixels, y: 0.0 })
  gesture
}

test "a press that stays on an atom picks it just once, as it's released or at the click" {
  (pixels, is_finger) = (each(0.0, 7.0, 8.0, 10.0, 11.0), each(true, false))
  var gesture = slid_by(pixels)
  commands = [gesture.release(Sketch.of_acid(:alanine), pointer, is_finger), gesture.click(carbon)]
  is_early = is_finger and 7.0 < pixels <= 10.0
  expect commands == if is_early { [some(:pick(2)), none] } else { [none, some(:pick(2))] }
}

test "the click that ends a drag isn't a tap, but the next one is" {
  var gesture = slid_by(50.0)
  expect gesture.release(Sketch.of_acid(:alanine), pointer, false) is some(:sprout(2, _))
  expect gesture.click(carbon) is none
  expect gesture.click(carbon) == :pick(2)
}

test "a drag is only ended by its own pointer, and does nothing once the sketch has changed" {
  var gesture = slid_by(50.0)
  expect gesture.release(Sketch.of_acid(:alanine), pointer + 1, true) is none
  expect gesture.preview(Sketch.of_acid(:alanine)) is some(:sprout(2, _))
  expect gesture.release(Sketch.of_acid(:serine), pointer, true) is none
}
