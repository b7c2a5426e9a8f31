import ./acids { Acid }
import ./comparison { compare }
import ./identity { is_exactly }
import ./notation { parse }
import ./structure { single }

fn difference(built: Str, acid: Acid) -> Difference {
  describe(parse(built), compare(parse(built), acid))
}

fn words(built: Str, acid: Acid) -> Text { difference(built, acid).words }

fn marks(found: Difference) -> (Marks, Marks) { (found.built.marks, found.real.marks) }

test "each kind of slip has its own sentence" {
  expect words("CN", :serine) == "Yours has a nitrogen where serine has an oxygen."
  expect words("CCCN", :lysine) == "Yours has one carbon fewer than lysine."
  expect words("CCO", :serine) == "Yours has one more carbon than serine."
  expect words("CCCC", :leucine) == "Yours has a carbon attached differently from leucine's."
  expect words("CCC", :threonine)
    == "Yours has a carbon that threonine doesn't, and lacks an oxygen."
  expect words("CCC", :proline) == "Yours lacks the bond that closes proline's ring."
  expect words("C1CC1", :valine) == "Yours closes a ring that valine doesn't have."
  expect words("CC(=N)O", :asparagine)
    == "Yours has asparagine's atoms, but a double bond is in the wrong place."
  expect words("CC1=CCCCC1", :phenylalanine)
    == "Yours has phenylalanine's atoms, but with 1 double bond where there should be 3."
}

test "an atom that has traded places is marked alone, where it is and where it belongs" {
  for (built, acid, element, atom, real_atom) in [
    ("CSCC", Acid.methionine, "a sulfur", 3, 4),
    ("NCCCC", :lysine, "a nitrogen", 2, 6),
    ("OC", :serine, "an oxygen", 2, 3),
    ("CC1=CNN=C1", :histidine, "a nitrogen", 6, 7),
    ("CCNCC(N)=N", :arginine, "a nitrogen", 4, 5),
  ] {
    found = difference(built, acid)
    expect found.words == "Yours has {element} in the wrong place."
    expect marks(found) == (Marks { atoms: [atom] }, Marks { atoms: [real_atom] })
  }
}

test "a larger difference lists the atoms of each, and marks those that aren't shared" {
  expect difference("CCCCN", :asparagine) == Difference {
    words: "Yours has 4 carbons and 1 nitrogen, while asparagine has 2 carbons, 1 nitrogen and 1 oxygen.",
    built: marked(parse("CCCCN"), atoms: [4, 5, 6]),
    real: marked(Acid.asparagine.usual_drawing(), atoms: [4, 5]),
  }

  expect words("", :valine) == "Yours has no side chain, while valine has 3 carbons."
  expect words("CSC=C", :methionine)
    == "Both have 3 carbons and 1 sulfur, but they're bonded differently."
}

// Every way for a side chain's bonds to be single or double, with its atoms in the same order.
fn every_doubling(acid: Acid) -> List<Structure> {
  var ways: List<Structure> = [acid.usual_drawing()]
  for bond in acid.usual_drawing().bonds {
    ways = ways.flat_map(way => [single, double].map(it => way.with_order(bond.from, bond.to, it)))
  }

  ways
}

test "changing just the marked double bonds makes it right, and no fewer changes would" {
  set_time_limit(120s)
  acid = each(Acid.all)
  ways = every_doubling(acid)
  accepted = ways.filter(way => is_exactly(way, acid))
  for built in ways.filter(way => not accepted.has(way)) {
    found = describe(built, compare(built, acid))
    (red, green) = (found.built.marks.bonds, found.real.marks.bonds)
    expect found.built.marks.atoms == [] and found.real.marks.atoms == []
    expect red.all(bond => built.bonds.has(bond) and bond.order == double)
    expect green.all(bond => built.order(bond.from, bond.to) == single and bond.order == double)

    var changed = copy built
    for bond in red { changed.set_order(bond.from, bond.to, single) }
    for bond in green { changed.set_order(bond.from, bond.to, double) }
    expect is_exactly(changed, acid)
    expect found.is_atom_for_atom and Set.of(found.real.structure.bonds) == Set.of(changed.bonds)

    needed = accepted.map(right => built.bonds.count(bond => not right.bonds.has(bond)))
    expect needed.min() == red.size + green.size
  }
}

test "any drawing beside any other amino acid has a difference to mark" {
  for acid in Acid.all {
    for drawing in acid.drawings() {
      for other in Acid.all.filter(it => it != acid) {
        found = describe(drawing, compare(drawing, other))
        expect marks(found) != (Marks {}, Marks {})
        expect found.built.structure == drawing and is_exactly(found.real.structure, other)
      }
    }
  }
}
