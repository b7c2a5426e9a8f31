// Compares a structure with all twenty real ones.
import ./acids { Acid }
import ./matching { are_same }
import ./overlap { Match, shared_atoms }
import ./slips { Slip, find_slip }
import ./structure { Structure }

pub type Closeness = same | slip(Slip) | apart

// `real` is whichever of the amino acid's drawings is nearest to what was built.
pub data Comparison {
  key acid: Acid,
  real: Structure,
  closeness: Closeness,
  shared: List<Match>,
  larger_size: Int,
}

// How many of the larger side chain's atoms the two have in common, out of 100.
pub fn Comparison.percent_shared(self) -> Int {
  // The overlap stops at a link that's missing from a chain, but a slip spoils one atom at most.
  count = match @closeness {
    :same => return 100
    :slip(slip) => if slip.is_in_bonds() { @larger_size } else { @larger_size - 1 }
    :apart => @shared.size
  }

  100 * count / @larger_size
}

// A smaller key is a nearer structure.
fn Comparison.distance_key(self) -> (Int, Int) {
  tier = match @closeness {
    :same => 0
    :slip(slip) => if slip.is_in_bonds() { 1 } else { 2 }
    :apart => 3
  }

  (tier, -@percent_shared())
}

pub fn compare(built: Structure, acid: Acid) -> Comparison {
  claim result.acid == acid

  var best = compare_drawing(built, acid, acid.usual_drawing())
  for drawing in acid.drawings()[1..] {
    other = compare_drawing(built, acid, drawing)
    if other.distance_key() < best.distance_key() { best = other }
  }

  best
}

fn compare_drawing(built: Structure, acid: Acid, real: Structure) -> Comparison {
  closeness: Closeness = if are_same(built, real) {
    :same
  } else if find_slip(built, real) is some(slip) {
    :slip(slip)
  } else {
    :apart
  }

  larger_size = max(built.side_size(), real.side_size())
  Comparison { acid, real, closeness, shared: shared_atoms(built, real), larger_size }
}

// The nearest comes first.
pub fn compare_with_all(built: Structure) -> List<Comparison> {
  claim result.size == 20
  claim every acid: Acid { result.any(comparison => comparison.acid == acid) }

  Acid.all.map(acid => compare(built, acid)).sorted_by(comparison => comparison.distance_key())
}
