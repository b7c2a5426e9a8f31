// A structure together with where its atoms are drawn. Nothing that judges an answer sees the
// points.
import ../chemistry/acids { Acid }
import ../chemistry/structure { Structure }
import ./layout { lay_out }
import ./point { Point }

pub data Sketch { structure: Structure, points: List<Point> }

pub fn Sketch.tidy(structure: Structure) -> Sketch {
  Sketch { structure, points: lay_out(structure) }
}

pub fn Sketch.of_acid(acid: Acid) -> Sketch { Sketch.tidy(acid.usual_drawing()) }
