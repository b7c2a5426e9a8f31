// Reads a side chain from a small part of SMILES, the chemists' notation for molecules.
//
// Each letter is an atom, which is bonded to the one before it, starting from the alpha carbon. A
// `=` makes the next bond double, parentheses hold a branch, and two atoms that are followed by the
// same digit are bonded. As an addition to SMILES, a 0 stands for a bond to the backbone's
// nitrogen.
import ./structure { Element, Structure, alpha_carbon, backbone_nitrogen, double, single }

// Only the program's own text is read, so a mistake in it is a bug.
pub fn parse(notation: Str) -> Structure {
  var structure = Structure.bare(), current = alpha_carbon, order = single
  var branch_points = List<Int>(), ring_starts = Map<Char, (Int, Int)>()
  ring_starts['0'] = (backbone_nitrogen, single)

  for symbol in notation.chars {
    match symbol {
      '=' => order = double
      '(' => branch_points.push(current)
      ')' => current = branch_points.pop() else panic("a branch ends that never began")
      '0'..='9' => {
        // Either end of a ring's last bond can say that it's double.
        (start, start_order) = ring_starts.get_or_insert(symbol, (current, order))
        if start != current { structure.set_order(start, current, max(order, start_order)) }
        order = single
      }
      else => {
        atom = structure.grow(current, element_for(symbol))
        structure.set_order(current, atom, order)
        (current, order) = (atom, single)
      }
    }
  }

  structure
}

fn element_for(symbol: Char) -> Element {
  Element.all.first_where(element => element.symbol == "{symbol}") else panic("no such element")
}

test "branches, double bonds and rings are read" {
  amide = parse("CC(=O)N")
  expect amide.atoms[2..] == [:carbon, :carbon, :oxygen, :nitrogen]
  expect amide.neighbors(3) == [2, 4, 5]
  expect (amide.order(3, 4), amide.order(5, 3), amide.order(4, 5)) == (2, 1, 0)

  expect parse("C1CC=1").order(2, 4) == 2
  expect parse("C=1CC1").order(2, 4) == 2
  expect parse("CCC0").neighbors(backbone_nitrogen) == [4]
}
