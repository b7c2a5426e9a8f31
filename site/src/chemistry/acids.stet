// The twenty amino acids.
import ./notation
import ./structure { Structure }

pub table Family | label: Str {
  greasy         | "Greasy"
  aromatic       | "Aromatic"
  polar          | "Polar"
  acidic         | "Acidic"
  basic          | "Basic"
  special        | "Special"
}

// The drill brings them in in this order, so that most are a small step from one that's been met.
pub table Acid  | label: Str      | code: Str | letter: Str | family: Family {
  serine        | "Serine"        | "Ser"     | "S"         | :polar
  alanine       | "Alanine"       | "Ala"     | "A"         | :greasy
  cysteine      | "Cysteine"      | "Cys"     | "C"         | :special
  valine        | "Valine"        | "Val"     | "V"         | :greasy
  threonine     | "Threonine"     | "Thr"     | "T"         | :polar
  glycine       | "Glycine"       | "Gly"     | "G"         | :special
  leucine       | "Leucine"       | "Leu"     | "L"         | :greasy
  isoleucine    | "Isoleucine"    | "Ile"     | "I"         | :greasy
  aspartate     | "Aspartate"     | "Asp"     | "D"         | :acidic
  asparagine    | "Asparagine"    | "Asn"     | "N"         | :polar
  methionine    | "Methionine"    | "Met"     | "M"         | :greasy
  glutamate     | "Glutamate"     | "Glu"     | "E"         | :acidic
  glutamine     | "Glutamine"     | "Gln"     | "Q"         | :polar
  lysine        | "Lysine"        | "Lys"     | "K"         | :basic
  phenylalanine | "Phenylalanine" | "Phe"     | "F"         | :aromatic
  proline       | "Proline"       | "Pro"     | "P"         | :special
  tyrosine      | "Tyrosine"      | "Tyr"     | "Y"         | :aromatic
  arginine      | "Arginine"      | "Arg"     | "R"         | :basic
  histidine     | "Histidine"     | "His"     | "H"         | :basic
  tryptophan    | "Tryptophan"    | "Trp"     | "W"         | :aromatic
}

// Every right way to draw each side chain, with the usual one first.
//
// A benzene ring's double bonds can go either way round. In phenylalanine and tyrosine those are
// mirror images, so one drawing covers both, but tryptophan needs two. The two drawings of
// histidine, and of arginine, differ only in which nitrogen has a hydrogen.
table notations(acid: Acid) -> List<Text> {
  :serine        => ["CO"]
  :alanine       => ["C"]
  :cysteine      => ["CS"]
  :valine        => ["C(C)C"]
  :threonine     => ["C(C)O"]
  :glycine       => [""]
  :leucine       => ["CC(C)C"]
  :isoleucine    => ["C(C)CC"]
  :aspartate     => ["CC(=O)O"]
  :asparagine    => ["CC(=O)N"]
  :methionine    => ["CCSC"]
  :glutamate     => ["CCC(=O)O"]
  :glutamine     => ["CCC(=O)N"]
  :lysine        => ["CCCCN"]
  :phenylalanine => ["CC1=CC=CC=C1"]
  :proline       => ["CCC0"]
  :tyrosine      => ["CC1=CC=C(C=C1)O"]
  :arginine      => ["CCCNC(=N)N", "CCCN=C(N)N"]
  :histidine     => ["CC1=CNC=N1", "CC1=CN=CN1"]
  :tryptophan    => ["CC1=CNC2=C1C=CC=C2", "CC1=CNC2=CC=CC=C12"]
}

const all_drawings: List<List<Structure>> =
  Acid.all.map(acid => notations(acid).map(notation.parse))

pub fn Acid.drawings(self) -> List<Structure> { all_drawings[Int(self)] }

pub fn Acid.usual_drawing(self) -> Structure { @drawings()[0] }
