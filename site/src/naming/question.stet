// What a round of Name it draws, and how the names that are given to it are judged.
import random
import ../chemistry/acids { Acid }
import ../chemistry/comparison { compare_with_all }
import ../chemistry/identity { is_drawing_of, is_exactly }
import ../chemistry/structure { Structure }
import ../drawing/pose { Pose, notches_in_a_turn }
import ./run { Run, Step }

const choices_after_show_me = 4

pub type Picture {
  pub readonly acid: Acid,
  pub readonly structure: Structure,
  pub readonly pose: Pose,
}
  claim @acid.drawings().has(@structure)

// A round's pictures, from left to right. There are none once the run is over.
pub fn pictures_for(run: Run) -> List<Picture> {
  claim match run.step() {
    none => result.is_empty()
    some(:first_showing(acid)) => result is [only] and only.acid == acid
    some(:return_of(miss)) => if miss.taken_for is some(other) {
      result is [left, right]
        and ((left.acid, right.acid) == (miss.acid, other)
          or (left.acid, right.acid) == (other, miss.acid))
    } else {
      result is [only] and only.acid == miss.acid
    }
  }

  var rng = random.stream(run.seed, run.rounds)
  match (run.step() else return []) {
    :first_showing(acid) => [picture_of(acid, edit rng)]
    :return_of(miss) => {
      missed = picture_of(miss.acid, edit rng)
      other = picture_of(miss.taken_for else return [missed], edit rng)
      if rng.below(2) == 0 { [missed, other] } else { [other, missed] }
    }
  }
}

fn picture_of(acid: Acid, edit rng: random.Rng) -> Picture {
  drawings = acid.drawings()
  structure = drawings[rng.below(drawings.size)]
  pose = Pose { notches: rng.below(notches_in_a_turn), is_mirrored: rng.below(2) == 1 }
  Picture { acid, structure, pose }
}

// The names that can be given.
pub fn choices_for(step: Step) -> List<Acid> {
  if step is :return_of(miss) and miss.taken_for is none {
    return compare_with_all(miss.acid.usual_drawing())[..choices_after_show_me].map(it => it.acid)
  }

  Acid.all.list()
}

// `named` is none if the learner asked to be shown.
pub data Guess { picture: Picture, named: Acid? }

// Names are given from left to right, and Show me leaves the rest of the pictures without one.
pub fn guesses_for(run: Run, names: [Acid]) -> List<Guess> {
  claim result.size == pictures_for(run).size and every at, guess in result {
    guess.picture == pictures_for(run)[at] and guess.named == names.get(at)
  }

  pictures = pictures_for(run)
  List.filled_by(pictures.size, at => Guess { picture: pictures[at], named: names.get(at) })
}

pub fn Guess.is_right(self) -> Bool {
  // The only name that's right is that of the structure drawn, whatever its pose. The condition is
  // true of all twenty, as the next claim says.
  claim if has_own_drawings(@picture.acid) {
    result == (@named is some(name) and is_drawing_of(@picture.structure, name))
  }

  @named == @picture.acid
}

// The prover can't run the search for a pairing, so the build runs it on every drawing and name.
const no_drawing_has_two_names: Bool = Acid.all.all(has_own_drawings)

claim no_drawing_has_two_names

// Whether each of an amino acid's drawings has its name, and no other.
fn has_own_drawings(acid: Acid) -> Bool {
  claim if result {
    every drawing in acid.drawings() {
      every name: Acid { is_drawing_of(drawing, name) == (name == acid) }
    }
  }

  acid.drawings().all(drawing => Acid.all.all(name => is_exactly(drawing, name) == (name == acid)))
}

pub fn Guess.wrong_name(self) -> Acid? {
  if @is_right() { none } else { @named }
}
