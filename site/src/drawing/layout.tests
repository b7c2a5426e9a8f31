import ../chemistry/acids { Acid }
import ../chemistry/notation { parse }

fn expect_neat(structure: Structure) {
  points = lay_out(structure)
  for b in backbone_size..points.size {
    for a in 0..b {
      distance = points[a].distance_to(points[b])
      expect if structure.order(a, b) > 0 { distance.is_near(1.0, 0.001) } else { distance > 1.4 }
    }
  }
}

test "every real side chain has bonds of one length, and room between its other atoms" {
  for acid in Acid.all {
    for drawing in acid.drawings() { expect_neat(drawing) }
  }
}

test "likely mistakes are drawn neatly too" {
  for mistake in ["CCCC0", "C1=CC=CC=C1", "CC1CCCCCC1", "CC1=CC2=CC=CC=C2N1", "CCCCCCCCCCCC"] {
    expect_neat(parse(mistake))
  }
}

// A ball is 0.56 across.
pub fn expect_no_atom_hidden(points: [Point]) {
  for b in 0..points.size {
    for a in 0..b { expect points[a].distance_to(points[b]) > 0.6 }
  }
}

test "a ring that's closed to the wrong atom hides no atom behind another" {
  expect_no_atom_hidden(lay_out(parse("C2C1=CC=C(C=C1)O2")))   // Tyrosine
  expect_no_atom_hidden(lay_out(parse("CC1=C2NC=C1C=CC2=C")))  // Tryptophan
}

test "a side chain grows straight up from the alpha carbon" {
  expect lay_out(parse("C"))[2].distance_to(Point { x: 0.0, y: -1.0 }) < 0.001
}
