// The steps of help. Hint gives them one at a time, and a shaky one comes with some already given.
import ../chemistry/acids { Acid }

pub type AtomCount = Int where it >= 1

// A head start has the side chain's first atoms in place, and the clue as well.
pub type Help = unaided | clue | head_start(atoms: AtomCount)

pub fn Help.atoms_given(self) -> Int {
  if self is :head_start(atoms) { atoms } else { 0 }
}

// The clue, then half of the atoms, and then three quarters. A step that would give no more than
// the one before is left out, so glycine and alanine have just the clue.
fn steps_of_help(acid: Acid) -> List<Help> {
  size = acid.usual_drawing().side_size()
  (half, three_quarters) = (size / 2, size * 3 / 4)
  var steps: List<Help> = [:clue]
  if half > 0 { steps.push(:head_start(half)) }
  if three_quarters > half { steps.push(:head_start(three_quarters)) }
  steps
}

// What an amino acid comes back with, which is a step beyond the clue for each miss in a row.
pub fn help_after_misses(acid: Acid, misses: Size) -> Help {
  spec atoms = acid.usual_drawing().side_size()
  claim (result == :unaided) == (misses == 0)

  // Something is given, and something is always left to do. Glycine and alanine are too small for
  // both.
  claim if misses > 0 and atoms >= 2 { 0 < result.atoms_given() < atoms }
  claim if misses > 0 and atoms < 2 { result == :clue }

  if misses == 0 { return :unaided }
  steps = steps_of_help(acid)
  steps[min(misses, steps.size - 1)]
}

// The step that a hint takes from here. It's none if there's nothing left to give.
pub fn Help.next_step(self, acid: Acid) -> Help? {
  spec atoms = acid.usual_drawing().side_size()
  claim if self == :unaided {
    result == :clue
  } else if @atoms_given() < atoms / 2 {
    result is some(:head_start(given)) and given == atoms / 2
  } else if @atoms_given() < atoms * 3 / 4 {
    result is some(:head_start(given)) and given == atoms * 3 / 4
  } else {
    result is none
  }

  steps_of_help(acid).first_where(step => self == :unaided or step.atoms_given() > @atoms_given())
}
