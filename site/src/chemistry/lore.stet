// What there is to say about each amino acid.
import ./acids { Acid }

// A way to remember the structure. It's also the help that a shaky one comes back with.
pub table clue(acid: Acid) -> Str {
  :glycine       => "The smallest of all. Less is more."
  :alanine       => "The smallest branch that's still a branch."
  :serine        => "Alanine with an oxygen on the end."
  :cysteine      => "Serine, with sulfur in place of the oxygen."
  :valine        => "Three carbons that make a V on a stem."
  :threonine     => "Valine's V, with one tip turned to oxygen."
  :leucine       => "Valine's V, on a stem that's one carbon longer."
  :isoleucine    => "Leucine's four carbons, forking early into a short arm and a long one."
  :aspartate     => "One carbon, then a carbon with two oxygens. One of them is double bonded."
  :asparagine    => "Aspartate, with an N in place of the single-bonded oxygen."
  :glutamate     => "Aspartate with one more carbon in the stem, as E comes one after D."
  :glutamine     => "Glutamate, with a nitrogen in place of the single-bonded oxygen."
  :methionine    => "A chain of four with no fork, and the sulfur is third."
  :lysine        => "A long arm of four carbons, with a nitrogen for a hand."
  :arginine      => "A stem of three carbons and a nitrogen, then a carbon with two more nitrogens, one double bonded."
  :proline       => "Three carbons that loop back to the backbone's nitrogen."
  :phenylalanine => "Alanine holding a ring of six carbons, with every other bond double."
  :tyrosine      => "Phenylalanine, with an oxygen at the far corner of the ring."
  :histidine     => "One carbon, then a ring of five with two double bonds and two nitrogens set apart."
  :tryptophan    => "One carbon, then a ring of five with a nitrogen, which shares a side with a ring of six."
}

// Why it matters to someone who's folding a protein.
pub table in_a_fold(acid: Acid) -> Str {
  :glycine       => "With nothing in the way, the backbone can make its tightest turns here."
  :alanine       => "It fits almost anywhere, and is very much at home in a helix."
  :serine        => "It's small, makes hydrogen bonds, and is common in loops on the surface."
  :cysteine      => "Two of them can lock together in a disulfide bridge."
  :valine        => "It forks close to the backbone, so it prefers a sheet to a helix."
  :threonine     => "It's shaped like valine and likes sheets too, but can make hydrogen bonds."
  :leucine       => "It's the commonest of the twenty, and packs the cores between helices."
  :isoleucine    => "Bury it in the core. Its early fork suits a sheet."
  :aspartate     => "It's short and negative, and often caps the start of a helix."
  :asparagine    => "It both gives and takes hydrogen bonds, and often sits in a turn."
  :glutamate     => "It's negative, so keep it outside, or pair it with lysine or arginine."
  :glutamine     => "It's long, flexible and uncharged, and is happy on the surface."
  :methionine    => "It's greasy but flexible, so it can fill an awkward gap in the core."
  :lysine        => "Its positive tip wants to be out in the water."
  :arginine      => "Its flat, positive end makes salt bridges and many hydrogen bonds."
  :proline       => "Its ring stiffens the backbone, and puts a kink in a helix."
  :phenylalanine => "It's flat and greasy. Bury it, and pack it against other rings."
  :tyrosine      => "Its ring likes to be buried while its tip makes a hydrogen bond."
  :histidine     => "It easily gains or loses a charge, and often holds a metal."
  :tryptophan    => "It's the largest and the rarest, and needs a big pocket."
}
