// Lays one structure over another, to see how much of the two is the same.
import ./structure { Element, Structure, alpha_carbon, backbone_nitrogen, backbone_size }

// An atom of the learner's, and the real atom that it lies on.
pub data Match { atom: Int, real_atom: Int }

// The most atoms that can be matched by element, working outward from the backbone along bonds that
// both structures have. Single and double bonds count alike, and the backbone is left out.
pub fn shared_atoms(built: Structure, real: Structure) -> List<Match> {
  backbone = [alpha_carbon, backbone_nitrogen].map(atom => Match { atom, real_atom: atom })
  most = Element.all.sum(element => min(built.count_of(element), real.count_of(element)))
  var search = Search {
    built: Graph(built),
    real: Graph(real),
    goal: backbone_size + most,
    matches: backbone,
    best: backbone,
  }

  search.explore()
  search.best[backbone_size..].list()
}

data Graph { atoms: List<Element>, neighbors: List<List<Int>> }

fn Graph.new(structure: Structure) -> Graph {
  neighbors = List.filled_by(structure.atoms.size, atom => structure.neighbors(atom))
  Graph { atoms: structure.atoms, neighbors }
}

data Search {
  built: Graph,
  real: Graph,
  goal: Int,
  matches: List<Match>,
  ruled_out: List<Match> = [],
  best: List<Match>,
}

// Takes a match that could come next, and tries going on both with it and without it.
fn Search.explore(edit self) {
  if @matches.size > @best.size { @best = @matches }
  if @best.size == @goal { return }
  next = @next_match() else return

  @matches.push(next)
  @explore()
  @matches.pop()

  @ruled_out.push(next)
  @explore()
  @ruled_out.pop()
}

fn Search.next_match(self) -> Match? {
  for matched in @matches {
    for atom in @built.neighbors[matched.atom] {
      if @matches.any(other => other.atom == atom) { continue }
      for real_atom in @real.neighbors[matched.real_atom] {
        candidate = Match { atom, real_atom }
        if @built.atoms[atom] == @real.atoms[real_atom]
            and not @matches.any(other => other.real_atom == real_atom)
            and not @ruled_out.has(candidate) {
          return candidate
        }
      }
    }
  }

  none
}
