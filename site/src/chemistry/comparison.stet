// Compares a structure with all twenty real ones.
import ./acids { Acid }
import ./identity { is_drawing_of }
import ./matching { are_same }
import ./overlap { Match, shared_atoms }
import ./slips { Slip, find_slip, is_one_atom_off }
import ./structure { Structure }

pub type Closeness = same | slip(Slip) | apart

// `real` is whichever of the amino acid's drawings is nearest to what was built.
pub data Comparison {
  key acid: Acid,
  real: Structure,
  closeness: Closeness,
  shared: List<Match>,
  larger_size: Int,
}

// How many of the larger side chain's atoms the two have in common, out of 100.
pub fn Comparison.percent_shared(self) -> Int {
  // The overlap stops at a link that's missing from a chain, but a slip spoils one atom at most.
  count = match @closeness {
    :same => return 100
    :slip(slip) => if slip.is_in_bonds() { @larger_size } else { @larger_size - 1 }
    :apart => @shared.size
  }

  100 * count / @larger_size
}

// A smaller key is a nearer structure.
fn Comparison.distance_key(self) -> (Int, Int) {
  tier = match @closeness {
    :same => 0
    :slip(slip) => if slip.is_in_bonds() { 1 } else { 2 }
    :apart => 3
  }

  (tier, -@percent_shared())
}

pub fn compare(built: Structure, acid: Acid) -> Comparison {
  claim result.acid == acid
  claim (result.closeness == :same) == is_drawing_of(built, acid)

  // Being one atom off any of its drawings is noticed, and nothing else is called that.
  claim if result.closeness is :slip(slip) and not slip.is_in_bonds() {
    any real in acid.drawings() { is_one_atom_off(built, real) }
  }

  claim if result.closeness == :apart {
    not any real in acid.drawings() { is_one_atom_off(built, real) }
  }

  comparisons = acid.drawings().map(drawing => compare_drawing(built, acid, drawing))
  comparisons.min_by(it => it.distance_key()) else panic("every amino acid has a drawing")
}

fn compare_drawing(built: Structure, acid: Acid, real: Structure) -> Comparison {
  closeness: Closeness = if are_same(built, real) {
    :same
  } else if find_slip(built, real) is some(slip) {
    :slip(slip)
  } else {
    :apart
  }

  larger_size = max(built.side_size(), real.side_size())
  Comparison { acid, real, closeness, shared: shared_atoms(built, real), larger_size }
}

// The nearest comes first.
pub fn compare_with_all(built: Structure) -> List<Comparison> {
  claim result.size == 20
  claim every acid: Acid { result.has(compare(built, acid)) }

  Acid.all.map(acid => compare(built, acid)).sorted_by(comparison => comparison.distance_key())
}
