// What a screen reader is told of a side chain.
import ../chemistry/structure { Bond, Structure, alpha_carbon, backbone_nitrogen, double }

pub fn atom_name(structure: Structure, atom: Int) -> Text {
  if atom == alpha_carbon { return "Alpha carbon" }
  if atom == backbone_nitrogen { return "Backbone nitrogen" }
  "{structure.atoms[atom].label} {atom - backbone_nitrogen}"
}

pub fn bond_name(structure: Structure, bond: Bond) -> Text {
  kind = if bond.order == double { "Double" } else { "Single" }
  "{kind} bond from {atom_name(structure, bond.from)} to {atom_name(structure, bond.to)}"
}

// All that a screen reader is told of a picture.
pub fn atoms_and_bonds(structure: Structure) -> Text {
  if structure.bonds.is_empty() { return "Alpha carbon, with no atom beyond the backbone." }
  structure.bonds.map(bond => "{bond_name(structure, bond)}.").join(" ")
}
