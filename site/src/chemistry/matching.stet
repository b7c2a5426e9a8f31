// Decides whether two structures are the same molecule, whatever order their atoms were added in.
import ./structure { Structure, backbone_size }

// A pairing gives each atom of `a` its own partner in `b`, of the same element. The backbone's
// atoms stay where they are, and any two atoms are bonded just as their partners are.
pub spec fn is_pairing(a: Structure, b: Structure, partners: [Int]) -> Bool {
  partners.size == a.atoms.size == b.atoms.size and is_pairing_so_far(a, b, partners)
}

spec fn is_pairing_so_far(a: Structure, b: Structure, partners: [Int]) -> Bool {
  partners.size <= a.atoms.size and every atom in 0..partners.size {
    0 <= partners[atom] < b.atoms.size
      and a.atoms[atom] == b.atoms[partners[atom]]
      and (atom >= backbone_size or partners[atom] == atom)
      and every other in 0..atom {
        partners[other] != partners[atom]
          and a.order(other, atom) == b.order(partners[other], partners[atom])
      }
  }
}

pub spec fn are_same_molecule(a: Structure, b: Structure) -> Bool {
  any partners: List<Int> { is_pairing(a, b, partners) }
}

pub proof fn is_same_as_itself(a: Structure) {
  claim are_same_molecule(a, a)

  prove is_pairing(a, a, range_list(0, a.atoms.size))
}

pub fn are_same(a: Structure, b: Structure) -> Bool {
  claim result == are_same_molecule(a, b)
  claim if result { is_permutation(a.atoms, b.atoms) }

  partners = find_pairing(a, b) else return false
  proof paired_atoms_are_alike(a, b, partners)
  true
}

proof fn paired_atoms_are_alike(a: Structure, b: Structure, partners: [Int]) {
  require is_pairing(a, b, partners)
  claim is_permutation(a.atoms, b.atoms)

  // No two atoms share a partner, so each place in `b` is taken just once.
  spec places = range_list(0, b.atoms.size)
  pigeonhole_in_range(partners, place => place, 0, b.atoms.size)
  prove every place in partners + places {
    partners.count_of(place) == 1 and places.count_of(place) == 1
  } by {
    prove 0 <= place < b.atoms.size and places[place] == place and places.has(place)
  }

  prove is_permutation(partners, places)
  prove partners.map(place => b.atoms.get(place) else :carbon) == a.atoms
}

pub fn find_pairing(a: Structure, b: Structure) -> List<Int>? {
  claim if result is some(partners) { is_pairing(a, b, partners) }
  claim (result is not none) == are_same_molecule(a, b)

  if a.atoms.size != b.atoms.size { return none }
  var found = completions(a, b, [], :first)
  found.pop()
}

// There's more than one if `b` is symmetric.
pub fn all_pairings(a: Structure, b: Structure) -> List<List<Int>> {
  claim every partners: List<Int> { result.has(partners) == is_pairing(a, b, partners) }

  if a.atoms.size != b.atoms.size { return [] }
  completions(a, b, [], :all)
}

// Most callers only ask whether there's a pairing, so they needn't wait for the rest.
type Wanted = first | all

// The pairings that begin with `chosen`. It tries each partner for the next atom, and backs out of
// any choice that leads nowhere.
fn completions(a: Structure, b: Structure, chosen: [Int], wanted: Wanted) -> List<List<Int>> {
  proved require a.atoms.size == b.atoms.size and is_pairing_so_far(a, b, chosen)
  claim every partners in result { is_pairing(a, b, partners) and partners.starts_with(chosen) }
  claim if wanted == :all or result.is_empty() {
    every partners: List<Int> {
      if is_pairing(a, b, partners) and partners.starts_with(chosen) { result.has(partners) }
    }
  }

  claim terminates
  decreases a.atoms.size - chosen.size

  if chosen.size == a.atoms.size { return [chosen.list()] }
  var found = List<List<Int>>()
  for partner in 0..b.atoms.size {
    invariant every partners: List<Int> {
      found.has(partners)
        == (is_pairing(a, b, partners)
          and partners.starts_with(chosen)
          and partners[chosen.size] < partner)
    }

    if not can_be_next(a, b, chosen, partner) { continue }
    more = completions(a, b, chosen.list() + [partner], wanted)
    if wanted == :first and not more.is_empty() { return more }
    found.append(more)
  }

  found
}

fn can_be_next(a: Structure, b: Structure, chosen: [Int], partner: Int) -> Bool {
  atom = chosen.size
  if a.atoms[atom] != b.atoms[partner] or (atom < backbone_size and partner != atom) {
    return false
  }

  for other, taken in chosen {
    if taken == partner or a.order(other, atom) != b.order(taken, partner) { return false }
  }

  true
}
