// The keys that build a side chain. Typing C C C C N makes lysine.
import widgets/shortcuts
import ../building/bench { Command }
import ../chemistry/acids { Acid }
import ../chemistry/structure { Element }

type Shortcut = shortcuts.Command<Command>

fn shortcut(keys: shortcuts.Keys, label: Str, id: Command) -> Shortcut {
  Shortcut { id, label, keys }
}

// These work wherever the focus is.
pub fn page_keys() -> List<Shortcut> {
  adds = Element.all.map(it => shortcut(it.symbol.lower_ascii(), "Add {it.name}", :add(it)))
  swaps = Element.all.map(
    it => shortcut("shift+{it.symbol.lower_ascii()}", "Make it {it.name}", :change(it))
  )
  adds
    + [
      shortcut("d", "Double its newest bond, or undouble it", :double),
      shortcut("r", "Close a ring: then the arrows, and Enter", :ring),
      shortcut("escape", "Call off the ring", :cancel),
      shortcut("backspace", "Erase the atom", :erase),
      shortcut("mod+z", "Undo", :undo),
      shortcut("mod+shift+z", "Redo", :redo),
    ]
    + swaps
}

// These need the focus to be on the board, since other controls use the arrows too.
pub fn board_keys() -> List<Shortcut> {
  [
    shortcut("left", "Select the atom before", :step(-1)),
    shortcut("right", "Select the atom after", :step(1)),
  ]
}

// In Name it, an amino acid's letter names it, in either case.
pub fn name_keys() -> List<shortcuts.Command<Acid>> {
  Acid.all.flat_map(acid => ["", "shift+"].map(shift => shortcuts.Command {
    id: acid,
    label: acid.label,
    keys: "{shift}{acid.letter.lower_ascii()}",
  }))
}

pub view KeyList() { <shortcuts.Sheet commands={board_keys() + page_keys()}/> }
