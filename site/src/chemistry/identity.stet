// Puts a name to a structure.
import ./acids { Acid }
import ./matching { are_same, are_same_molecule }
import ./structure { Structure }

pub spec fn is_drawing_of(built: Structure, acid: Acid) -> Bool {
  any drawing in acid.drawings() { are_same_molecule(built, drawing) }
}

pub fn is_exactly(built: Structure, acid: Acid) -> Bool {
  claim result == is_drawing_of(built, acid)

  acid.drawings().any(drawing => are_same(built, drawing))
}

pub fn identify(built: Structure) -> Acid? {
  claim if result is some(acid) { is_drawing_of(built, acid) }
  claim if result is none {
    every acid: Acid { not is_drawing_of(built, acid) }
  }

  for acid in Acid.all {
    if is_exactly(built, acid) { return acid }
  }

  none
}
