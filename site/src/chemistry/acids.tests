import ./structure { Element }

// The textbook formula of each whole amino acid, as its counts of C, H, N, O and S.
table formula(acid: Acid) -> (Int, Int, Int, Int, Int) {
  :alanine       => (3, 7, 1, 2, 0)
  :arginine      => (6, 14, 4, 2, 0)
  :asparagine    => (4, 8, 2, 3, 0)
  :aspartate     => (4, 7, 1, 4, 0)
  :cysteine      => (3, 7, 1, 2, 1)
  :glutamate     => (5, 9, 1, 4, 0)
  :glutamine     => (5, 10, 2, 3, 0)
  :glycine       => (2, 5, 1, 2, 0)
  :histidine     => (6, 9, 3, 2, 0)
  :isoleucine    => (6, 13, 1, 2, 0)
  :leucine       => (6, 13, 1, 2, 0)
  :lysine        => (6, 14, 2, 2, 0)
  :methionine    => (5, 11, 1, 2, 1)
  :phenylalanine => (9, 11, 1, 2, 0)
  :proline       => (5, 9, 1, 2, 0)
  :serine        => (3, 7, 1, 3, 0)
  :threonine     => (4, 9, 1, 3, 0)
  :tryptophan    => (11, 12, 2, 2, 0)
  :tyrosine      => (9, 11, 1, 3, 0)
  :valine        => (5, 11, 1, 2, 0)
}

// Hydrogens fill whatever bonds are left, so counting them checks the rings and double bonds.
test "every drawing adds up to its textbook formula" {
  for acid in Acid.all {
    for drawing in acid.drawings() {
      valence = drawing.atoms[2..].sum(element => element.valence)
      hydrogens = valence - 2 * drawing.bonds.sum(bond => bond.order)

      // The rest of the molecule is glycine, C2H5NO2.
      counts = Element.all.map(element => drawing.count_of(element))
      expect (counts[0] + 2, hydrogens + 5, counts[1] + 1, counts[2] + 2, counts[3])
        == formula(acid)
    }
  }
}

test "the letters and codes are the standard ones" {
  by_letter = Acid.all.sorted_by(acid => acid.letter)
  expect by_letter.map(acid => "{acid.letter}").join("") == "ACDEFGHIKLMNPQRSTVWY"
  expect by_letter.map(acid => "{acid.code}").join(" ")
    == "Ala Cys Asp Glu Phe Gly His Ile Lys Leu Met Asn Pro Gln Arg Ser Thr Val Trp Tyr"
}
