import ../chemistry/acids { Acid }
import ../chemistry/notation { parse }

fn expect_neat(structure: Structure) {
  points = lay_out(structure)
  for b in backbone_size..points.size {
    for a in 0..b {
      distance = points[a].distance_to(points[b])
      expect if structure.order(a, b) > 0 { distance.is_near(1.0, 0.001) } else { distance > 1.4 }
    }
  }
}

test "every real side chain has bonds of one length, and room between its other atoms" {
  for acid in Acid.all {
    for drawing in acid.drawings() { expect_neat(drawing) }
  }
}

test "likely mistakes are drawn neatly too" {
  for mistake in ["CCCC0", "C1=CC=CC=C1", "CC1CCCCCC1", "CC1=CC2=CC=CC=C2N1", "CCCCCCCCCCCC"] {
    expect_neat(parse(mistake))
  }
}

test "a side chain grows straight up from the alpha carbon" {
  expect lay_out(parse("C"))[2].distance_to(Point { x: 0.0, y: -1.0 }) < 0.001
}
