// Says how a structure differs from a real side chain, and which parts of each to point at.
import ./comparison { Comparison }
import ./slips { Slip }
import ./structure { Bond, Element, Structure, backbone_size, double }

// The atoms and bonds to draw attention to.
pub data Marks { atoms: List<Int> = [], bonds: List<Bond> = [] }

// A structure to draw, with marks that go by its own atoms and bonds.
pub data Marked { structure: Structure, marks: Marks }

fn marked(structure: Structure, atoms: List<Int> = [], bonds: List<Bond> = []) -> Marked {
  Marked { structure, marks: Marks { atoms, bonds } }
}

// If `is_atom_for_atom`, each real atom has the same number as the built one that stands for it,
// and the two have to be laid out alike for their marks to be read together.
pub data Difference { words: Text, built: Marked, real: Marked, is_atom_for_atom: Bool = false }

// `subject` is what to call the built structure at the start of a sentence, such as "Yours".
pub fn describe(built: Structure, comparison: Comparison, subject: Str = "Yours") -> Difference {
  match comparison.closeness {
    :same => Difference {
      words: "They have the same atoms and the same connections.",
      built: marked(built),
      real: marked(comparison.real),
    }
    :slip(slip) => describe_slip(built, comparison.real, slip, subject, comparison.acid.name)
    :apart => describe_overlap(built, comparison, subject)
  }
}

fn describe_slip(
  built: Structure,
  real: Structure,
  slip: Slip,
  subject: Str,
  name: Str,
) -> Difference {
  match slip {
    :double_bonds(wrong) => describe_double_bonds(built, real, wrong, subject, name)
    :extra_bond(bond) => Difference {
      words: "{subject} closes a ring that {name} doesn't have.",
      built: marked(built, bonds: [bond]),
      real: marked(real),
    }
    :missing_bond(bond) => Difference {
      words: "{subject} lacks the bond that closes {name}'s ring.",
      built: marked(built),
      real: marked(real, bonds: [bond]),
    }
    :extra_atom(atom) => Difference {
      words: "{subject} has one more {built.atoms[atom].name} than {name}.",
      built: marked(built, atoms: [atom]),
      real: marked(real),
    }
    :missing_atom(atom) => Difference {
      words: "{subject} has one {real.atoms[atom].name} fewer than {name}.",
      built: marked(built),
      real: marked(real, atoms: [atom]),
    }
    :wrong_element(atom, real_atom) | :misplaced_atom(atom, real_atom) => {
      (mine, theirs) = (with_article(built.atoms[atom]), with_article(real.atoms[real_atom]))
      words = if slip is :wrong_element(_, _) {
        "{subject} has {mine} where {name} has {theirs}."
      } else if mine == theirs {
        "{subject} has {mine} attached differently from {name}'s."
      } else {
        "{subject} has {mine} that {name} doesn't, and lacks {theirs}."
      }

      Difference {
        words,
        built: marked(built, atoms: [atom]),
        real: marked(real, atoms: [real_atom]),
      }
    }
    :traded_atom(atom, real_atom) => Difference {
      words: "{subject} has {with_article(built.atoms[atom])} in the wrong place.",
      built: marked(built, atoms: [atom]),
      real: marked(real, atoms: [real_atom]),
    }
  }
}

// The real one is the learner's own, put right. A listed drawing could have its ring the other way
// round, with a green bond where theirs should stay single.
fn describe_double_bonds(
  built: Structure,
  real: Structure,
  wrong: [Bond],
  subject: Str,
  name: Str,
) -> Difference {
  mine = built.bonds.filter(bond => bond.order == double)
  theirs = real.bonds.filter(bond => bond.order == double)
  words = if mine.size == theirs.size {
    "{subject} has {name}'s atoms, but a double bond is in the wrong place."
  } else {
    count = mine.size.with_noun("double bond", "double bonds")
    "{subject} has {name}'s atoms, but with {count} where there should be {theirs.size}."
  }

  extra = wrong.filter(bond => bond.order == double)
  lacking = wrong.filter(bond => bond.order != double).map(bond => Bond { ..bond, order: double })
  Difference {
    words,
    built: marked(built, bonds: extra),
    real: marked(built.with_flipped(wrong), bonds: lacking),
    is_atom_for_atom: true,
  }
}

fn describe_overlap(built: Structure, comparison: Comparison, subject: Str) -> Difference {
  (mine, theirs) = (inventory(built), inventory(comparison.real))
  words = if mine == theirs {
    "Both have {mine}, but they're bonded differently."
  } else {
    "{subject} has {mine}, while {comparison.acid.name} has {theirs}."
  }

  Difference {
    words,
    built: all_but(built, comparison.shared.map(it => it.atom)),
    real: all_but(comparison.real, comparison.shared.map(it => it.real_atom)),
  }
}

fn all_but(structure: Structure, shared: [Int]) -> Marked {
  side_atoms = List.filled_by(structure.side_size(), at => backbone_size + at)
  marked(structure, atoms: side_atoms.filter(atom => not shared.has(atom)))
}

fn with_article(element: Element) -> Text {
  if element == :oxygen { "an oxygen" } else { "a {element.name}" }
}

// Such as "3 carbons, 1 nitrogen and 1 oxygen".
fn inventory(structure: Structure) -> Text {
  present = Element.all.filter(element => structure.count_of(element) > 0)
  var parts = present.map(it => structure.count_of(it).with_noun(it.name, "{it.name}s"))
  last = parts.pop() else return "no side chain"
  if parts.is_empty() { last } else { "{parts.join(", ")} and {last}" }
}
