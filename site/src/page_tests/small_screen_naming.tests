// That a question of Name it fits a small screen, however it is turned.
import test_tabs { BoundingBox, BrowserTab, css }
import ../drawing/point { Point, full_turn }
import ../naming/question { another }
import ./helpers/devices { Device, middle, open_on }
import ./helpers/naming { drawn, type_name }

with test_tabs

fn is_inside(part: BoundingBox, whole: BoundingBox, rim: F64 = 0.0) -> Bool {
  whole.x <= part.x - rim
    and part.x + part.width + rim <= whole.x + whole.width
    and whole.y <= part.y - rim
    and part.y + part.height + rim <= whole.y + whole.height
}

// Checks how a picture is drawn, and returns its pose, as measured from the backbone's atoms.
fn measure(tab: BrowserTab, picture: Str) -> (Int, Bool) {
  frame = tab.bounding_box(css(picture))
  balls = tab.bounding_boxes(css("{picture} .sphere"))
  (alpha, nitrogen) = (middle(balls[0]), middle(balls[1]))
  carbonyl = middle(tab.bounding_box(css("{picture} .backbone circle")))
  bond = alpha.distance_to(nitrogen)
  expect balls.all(ball => is_inside(ball, frame) and ball.width >= 12.0)

  // The ribbon turns with the atoms. Its ends are 0.72 of a bond wide.
  expect carbonyl.distance_to(nitrogen).is_near(1.732 * bond, 1.0)
  for end in [nitrogen, carbonyl] {
    other = if end == nitrogen { carbonyl } else { nitrogen }
    (along, down) = (
      other.angle_to(end),
      alpha.angle_to(Point { x: (end.x + other.x) / 2.0, y: (end.y + other.y) / 2.0 }),
    )
    tip = alpha.step(along, 1.5 * bond).step(down, 0.72 * bond)
    expect is_inside(
      BoundingBox { x: tip.x, y: tip.y, width: 0.0, height: 0.0 },
      frame,
      rim: 0.36 * bond,
    )
  }

  // A ball's shine is drawn with its letter, and stays at its upper left unless they've been
  // turned.
  if balls.size > 2 {
    for at, shine in tab.bounding_boxes(css("{picture} .ball:not(.in-backbone) .shine")) {
      expect middle(balls[at + 2]).angle_to(middle(shine)).is_near(-0.375 * full_turn, 0.1)
    }
  }

  notches = alpha.angle_to(nitrogen) / full_turn * 12.0
  expect notches.is_near(notches.round(), 0.05)
  is_mirrored = (nitrogen.x - alpha.x) * (carbonyl.y - alpha.y)
    > (nitrogen.y - alpha.y) * (carbonyl.x - alpha.x)
  ((notches.round().to_int() else panic("it's small")).floor_mod(12), is_mirrored)
}

test "on a small screen, every question fits without scrolling, however its pictures are turned" {
  set_time_limit(180s)
  device = each(Device.all)
  tab = open_on(device)
  tab.click("Name it")
  window = BoundingBox { x: 0.0, y: 0.0, width: 390.0, height: 800.0 }
  var poses = Set<(Int, Bool)>()

  // Each is misnamed, so each is drawn alone and in a pair.
  for _ in 0..40 {
    acids = drawn(tab)
    for side, acid in acids {
      poses.add(measure(tab, ".pictures figure:nth-child({side + 1}) svg"))
      expect tab.bounding_boxes(css(".question svg, .question button"))
        .all(it => is_inside(it, window))

      // On a touch phone the margin under the question is out of view, so the page can scroll.
      if device == :narrow_window { expect tab.bounding_box(css("html")).height <= 800.0 }
      expect not tab.overflows_horizontally(css("html, .names button, [role=tablist]"))
      type_name(tab, another(acid))
    }

    tab.press("enter")
  }

  expect poses.size >= 18 and not tab.overflows_horizontally(css("html"))
}
