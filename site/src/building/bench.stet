// A side chain that's being built. Buttons, keys and gestures all come here as commands.
import extra/undo
import ../chemistry/structure { Element, Structure, alpha_carbon, backbone_size }
import ../drawing/point { Point }
import ../drawing/sketch { Sketch }
import ./edits { Refusal, is_within_limits }

pub type Command =
  | add(Element)
  | sprout(parent: Int, toward: Point)
  | change(Element)
  | double
  | bond(a: Int, b: Int)
  | erase
  | pick(atom: Int)
  | step(by: Int)
  | ring
  | cancel
  | undo
  | redo
  | restart

// Undo brings the selection back along with the atoms.
type Work { sketch: Sketch, selected: Int }
  // No command can leave too many atoms on the board, or an atom with too many bonds.
  claim is_within_limits(@sketch.structure)

// While a ring is being closed, `ring_from` is the atom that's waiting for its partner.
pub type Bench {
  start: Work,
  work: Work,
  history: undo.History<Work> = undo.History<Work>.new(),
  pub readonly ring_from: Int? = none,
  pub readonly refusal: Refusal? = none,
}

pub fn Bench.new(sketch: Sketch) -> Bench {
  claim result.structure() == sketch.structure and result.starting_structure() == sketch.structure

  edits.check(sketch.structure) catch _ { panic("a board starts with something that could exist") }
  last = sketch.points.size - 1
  start = Work { sketch, selected: if last < backbone_size { alpha_carbon } else { last } }
  Bench { start, work: start }
}

pub fn Bench.empty() -> Bench { Bench(Sketch.tidy(Structure.bare())) }

pub fn Bench.sketch(self) -> Sketch { @work.sketch }

pub fn Bench.structure(self) -> Structure { @work.sketch.structure }

pub fn Bench.selected(self) -> Int { @work.selected }

pub fn Bench.can_undo(self) -> Bool { @history.can_undo() }

pub fn Bench.is_at_start(self) -> Bool { @work.sketch == @start.sketch }

pub fn Bench.starting_structure(self) -> Structure { @start.sketch.structure }

// Replaces what's been built with a new start, which Restart then goes back to. It's a step of its
// own even if the atoms are the same, so that Undo always brings back just what was there.
pub fn Bench.start_from(edit self, sketch: Sketch) {
  claim @structure() == sketch.structure and @starting_structure() == sketch.structure

  @history.record(@work)
  self = Bench { ..Bench(sketch), history: @history }
}

// A command that's refused changes nothing, and leaves its reason in `refusal`.
pub fn Bench.run(edit self, command: Command) {
  claim if @refusal is not none {
    identical(@sketch(), old @sketch()) and identical(@history, old @history)
  }

  claim if command is :step(_) | :ring | :cancel { identical(@sketch(), old @sketch()) }
  claim @starting_structure() == old @starting_structure()

  @refusal = none
  @try_to_run(command) catch refusal { @refusal = refusal }
}

fn Bench.try_to_run(edit self, command: Command) {
  (sketch, selected) = (@sketch(), @selected())
  new_atom = sketch.points.size

  // Anything but moving the selection ends the wait for a ring's other end.
  ring_from = if command is :step(_) { @ring_from } else { @ring_from.take() }

  match command {
    :add(element) => @commit(edits.grown(sketch, selected, element), new_atom)
    :sprout(parent, toward) =>
      @commit(edits.grown(sketch, parent, :carbon, toward: toward), new_atom)
    :change(element) => @commit(edits.changed(sketch, selected, element), selected)
    :double => {
      newest =
        sketch.structure.bonds.last_where(bond => bond.touches(selected)) else fail Refusal.no_bond
      @commit(edits.bonded(sketch, newest.from, newest.to), selected)
    }
    :bond(a, b) => if a != b { @commit(edits.bonded(sketch, a, b), selected) }
    :erase => @erase_selected()
    :pick(atom) => if ring_from is some(from) and from != atom {
      @work.selected = from
      @commit(edits.bonded(sketch, from, atom), from)
    } else {
      @work.selected = atom
    }
    :step(by) => @work.selected = (selected + by).floor_mod(sketch.points.size)
    :ring => if ring_from is none { @ring_from = selected }
    :cancel => {}
    :undo => @history.undo(edit @work)
    :redo => @history.redo(edit @work)
    :restart => @commit(copy @start.sketch, @start.selected)
  }
}

// The selection falls back to the erased atom's earliest neighbor, so that erasing retraces a
// chain.
fn Bench.erase_selected(edit self) {
  atom = @selected()
  rest = edits.erased(@sketch(), atom)
  earlier = @structure().neighbors(atom).first_where(it => it < min(atom, rest.points.size))
  @commit(rest, earlier else alpha_carbon)
}

fn Bench.commit(edit self, take sketch: Sketch, selected: Int) {
  edits.check(sketch.structure)
  if sketch != @work.sketch { @history.record(@work) }
  @work = Work { sketch, selected }
}
