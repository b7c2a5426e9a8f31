// Compares a structure with all twenty real ones.
import ./acids { Acid }
import ./double_bonds { needs_at_least, no_flips_beat_every_pairing }
import ./identity { is_drawing_of }
import ./matching { are_same, are_same_molecule }
import ./overlap { Match, shared_atoms }
import ./slip_search { bonds_to_change, find_slip }
import ./slips { Slip, explains, is_off_in_bonds, is_one_atom_off, is_plainly_one_atom_off }
import ./structure { Structure }

pub type Closeness = same | slip(Slip) | apart

// The kinds of closeness, with the nearest first. The learner is told "one atom off" for both
// `atom_off` and `atom_traded`.
pub type Tier = exact | bonds_off | atom_off | atom_traded | far

pub fn Closeness.tier(self) -> Tier {
  match self {
    :same => :exact
    :slip(:traded_atom(_, _)) => :atom_traded
    :slip(slip) => if slip.is_in_bonds() { :bonds_off } else { :atom_off }
    :apart => :far
  }
}

// How near a structure really is to an amino acid, by whichever of its drawings is nearest.
pub spec fn true_tier(built: Structure, acid: Acid) -> Tier {
  opaque

  if is_drawing_of(built, acid) { return :exact }
  if any real in acid.drawings() { is_off_in_bonds(built, real) } { return :bonds_off }
  if any real in acid.drawings() { is_plainly_one_atom_off(built, real) } { return :atom_off }
  if any real in acid.drawings() { is_one_atom_off(built, real) } { :atom_traded } else { :far }
}

// `real` is whichever of the amino acid's drawings is nearest to what was built.
pub data Comparison {
  key acid: Acid,
  real: Structure,
  closeness: Closeness,
  shared: List<Match>,
  larger_size: Int,
}

// How many of the larger side chain's atoms the two have in common, out of 100.
pub fn Comparison.percent_shared(self) -> Int {
  // The overlap stops at a link that's missing from a chain, but a slip spoils one atom at most.
  count = match @closeness {
    :same => return 100
    :slip(slip) => if slip.is_in_bonds() { @larger_size } else { @larger_size - 1 }
    :apart => @shared.size
  }

  100 * count / @larger_size
}

// A smaller key is a nearer structure.
fn Comparison.distance_key(self) -> (Int, Int) { (Int(@closeness.tier()), -@percent_shared()) }

// Of an amino acid's own drawings that are as near, the one with the learner's bonds is nearest.
fn Comparison.drawing_key(self, built: Structure) -> (Int, Int) {
  claim result.0 == Int(@closeness.tier())
  claim if @closeness is :slip(:double_bonds(wrong)) { result.1 == wrong.size }

  changes = if @closeness is :slip(slip) { bonds_to_change(slip, built, @real) } else { 0 }
  (Int(@closeness.tier()), changes)
}

pub fn compare(built: Structure, acid: Acid) -> Comparison {
  claim result.acid == acid
  claim (result.closeness == :same) == is_drawing_of(built, acid)

  // Being one atom off any of its drawings is noticed, and nothing else is called that.
  claim if result.closeness is :slip(slip) and not slip.is_in_bonds() {
    any real in acid.drawings() { is_one_atom_off(built, real) }
  }

  claim if result.closeness == :apart {
    not any real in acid.drawings() { is_one_atom_off(built, real) }
  }

  // The bonds are blamed just if they alone can explain it, in the drawing that's shown beside it.
  claim result.closeness.tier() == true_tier(built, acid)
  claim acid.drawings().has(result.real)
  claim if result.closeness is :slip(slip) { explains(slip, built, result.real) }
  claim if result.closeness.tier() == :bonds_off { is_permutation(built.atoms, result.real.atoms) }

  // Nobody is told to change more double bonds than any of the accepted drawings would need.
  claim if result.closeness is :slip(:double_bonds(wrong)) {
    every real in acid.drawings() { needs_at_least(wrong.size, built, real) }
  }

  comparisons = acid.drawings().map(drawing => compare_drawing(built, acid, drawing))
  prove every it in comparisons { it.closeness.tier() == drawing_tier(built, it.real) }
  nearest =
    comparisons.min_by(it => it.drawing_key(built)) else panic("every amino acid has a drawing")
  proof nearest_drawing_decides(built, acid, nearest.real)
  prove every it in comparisons {
    if nearest.closeness is :slip(:double_bonds(wrong)) {
      needs_at_least(wrong.size, built, it.real)
    }
  } by {
    nearest_needs_fewest(built, nearest, it)
  }

  nearest
}

proof fn nearest_needs_fewest(built: Structure, nearest: Comparison, other: Comparison) {
  require if other.closeness is :slip(slip) { explains(slip, built, other.real) }
  require if are_same_molecule(built.skeleton(), other.real.skeleton()) {
    other.closeness is :same | :slip(:double_bonds(_))
  }

  require nearest.drawing_key(built) <= other.drawing_key(built)
  claim if nearest.closeness is :slip(:double_bonds(wrong)) {
    needs_at_least(wrong.size, built, other.real)
  }

  if nearest.closeness is :slip(:double_bonds(wrong))
      and not are_same_molecule(built.skeleton(), other.real.skeleton()) {
    no_flips_beat_every_pairing(built, other.real, wrong.size)
  }
}

proof fn nearest_drawing_decides(built: Structure, acid: Acid, nearest: Structure) {
  require acid.drawings().has(nearest)
  require every real in acid.drawings() {
    Int(drawing_tier(built, nearest)) <= Int(drawing_tier(built, real))
  }

  claim true_tier(built, acid) == drawing_tier(built, nearest)
}

spec fn drawing_tier(built: Structure, real: Structure) -> Tier {
  opaque

  if are_same_molecule(built, real) { return :exact }
  if is_off_in_bonds(built, real) { return :bonds_off }
  if is_plainly_one_atom_off(built, real) { return :atom_off }
  if is_one_atom_off(built, real) { :atom_traded } else { :far }
}

fn compare_drawing(built: Structure, acid: Acid, real: Structure) -> Comparison {
  claim result.real == real and result.closeness.tier() == drawing_tier(built, real)
  claim if result.closeness is :slip(slip) { explains(slip, built, result.real) }
  claim if are_same_molecule(built.skeleton(), real.skeleton()) {
    result.closeness is :same | :slip(:double_bonds(_))
  }

  closeness: Closeness = if are_same(built, real) {
    :same
  } else if find_slip(built, real) is some(slip) {
    :slip(slip)
  } else {
    :apart
  }

  larger_size = max(built.side_size(), real.side_size())
  Comparison { acid, real, closeness, shared: shared_atoms(built, real), larger_size }
}

// The nearest comes first.
pub fn compare_with_all(built: Structure) -> List<Comparison> {
  claim result.size == 20
  claim every acid: Acid { result.has(compare(built, acid)) }
  claim every acid: Acid {
    any it in result { it.acid == acid }
  }

  claim every it in result { it.closeness.tier() == true_tier(built, it.acid) }
  claim is_ranked(result)

  comparisons = Acid.all.map(acid => compare(built, acid))
  prove every acid: Acid { comparisons[Int(acid)].acid == acid }
  ranked(comparisons)
}

// An exact match is first, then those whose bonds differ, and then those that are one atom off,
// with trades of places last. Among those of one kind, the one that shares more is first.
pub spec fn is_ranked(comparisons: [Comparison]) -> Bool {
  every later in 0..comparisons.size {
    every earlier in 0..later {
      (a, b) = (comparisons[earlier], comparisons[later])
      Int(a.closeness.tier()) <= Int(b.closeness.tier())
        and (a.closeness.tier() != b.closeness.tier() or a.percent_shared() >= b.percent_shared())
    }
  }
}

fn ranked(comparisons: [Comparison]) -> List<Comparison> {
  claim is_permutation(result, comparisons) and is_ranked(result)
  claim every given in comparisons {
    any it in result { it.acid == given.acid }
  }

  comparisons.sorted_by(comparison => comparison.distance_key())
}
