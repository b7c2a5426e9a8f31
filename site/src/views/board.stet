// The board that a side chain is built on.
import widgets/shortcuts
import ../building/bench { Bench, Command }
import ../building/edits { spot_for }
import ../building/gesture { Gesture, Held }
import ../drawing/camera { Camera, stage_height, stage_width }
import ../drawing/point { Point }
import ../drawing/sketch { Sketch }
import ./keys { board_keys }
import ./molecule { Backbone, Ball, Stick }
import ./spoken { atom_name, bond_name }

// Of two boards side by side, only the active one takes the tools and the keys.
pub view Board(
  bench: Bench,
  label: Str,
  is_active: Bool = true,
  is_close_up: Bool = false,
  on.command: Command,
  on.enter,
  on.submit,
) {
  var listener = shortcuts.Listener()
  var gesture = Gesture()

  live sketch = bench.sketch()
  live camera = Camera.showing(@sketch.points, is_close_up: is_close_up)

  fn hold(held: Held, event: PointerEvent) {
    @gesture.press(@sketch, held, event.id, pixel_of(event), event.button == 0)
  }

  fn follow(event: PointerEvent) {
    point = @camera.point_under(Point { x: event.x, y: event.y }, event.width, event.height)
    @gesture.move_to(event.id, point, pixel_of(event))
  }

  fn release(event: PointerEvent) {
    if @gesture.release(@sketch, event.id, event.touch) is some(command) { on.command(command) }
  }

  fn click(held: Held) {
    if @gesture.click(held) is some(command) { on.command(command) }
  }

  fn press(event: KeyEvent) {
    // Tab passes through a board on its way to the tools, so the focus alone doesn't choose one.
    if event.key is "Tab" | "Shift" { return }
    on.enter()

    if @listener.press(event, board_keys()) is some(command) { return on.command(command) }
    if event.key != "Enter" or event.repeat { return }

    // Otherwise this Enter would go on to press whichever button takes the focus next.
    event.prevent_default()
    if bench.ring_from is none { on.submit() } else { on.command(:pick(bench.selected())) }
  }

  <svg
    class="board"
    class.active={is_active}
    class.closing-ring={bench.ring_from is not none}
    id={if is_active { "board" }}
    viewBox="{-stage_width / 2.0} {-stage_height} {stage_width} {stage_height}"
    role="application"
    aria-label={label}
    tabindex="0"
    on.keydown={press(event)}
    on.pointermove={follow(event)}
    on.pointerup={release(event)}
    on.pointercancel={@gesture.cancel()}
    on.pointerleave={@gesture.cancel()}
  >
    <g
      class="scene"
      style.transform="translate({@camera.offset.x}px, {@camera.offset.y}px) scale({@camera.zoom})"
      style.--swell="{@camera.swell}"
    >
      <Backbone/>
      if @gesture.preview(@sketch) is some(command) {
        <Preview sketch={@sketch} command={command}/>
      }
      // An empty on.pointermove makes a bond or an atom hold the pointer once it's pressed, so it
      // still gets the click if the pointer slips off. The moves bubble up to the board's handler.
      for bond in @sketch.structure.bonds.sorted_by(it => (it.to, it.from))
          key (bond.from, bond.to) {
        <Stick
          from={@sketch.points[bond.from]}
          to={@sketch.points[bond.to]}
          order={bond.order}
          role="button"
          tabindex="-1"
          aria-label={bond_name(@sketch.structure, bond)}
          on.pointerdown={hold(:bond(bond.from, bond.to), event)}
          on.pointermove={}
          on.click={click(:bond(bond.from, bond.to))}
          on.keydown.space.prevent={on.command(:bond(bond.from, bond.to))}
        />
      }
      for atom, element in @sketch.structure.atoms key atom {
        <Ball
          atom={atom}
          element={element}
          point={@sketch.points[atom]}
          class.selected={is_active and atom == bench.selected()}
          class.waiting={bench.ring_from == atom}
          role="button"
          tabindex="-1"
          aria-label={atom_name(@sketch.structure, atom)}
          on.pointerdown={hold(:atom(atom), event)}
          on.pointermove={}
          on.click={click(:atom(atom))}
          on.keydown.space.prevent={on.command(:pick(atom))}
        />
      }
    </g>
  </svg>
}

fn pixel_of(event: PointerEvent) -> Point { Point { x: event.client_x, y: event.client_y } }

// Shows what letting go of a drag would do.
view Preview(sketch: Sketch, command: Command) {
  (from, to) = match command {
    :bond(a, b) => (sketch.points[a], sketch.points[b])
    :sprout(parent, toward) => (sketch.points[parent], spot_for(sketch, parent, toward))
    else => return
  }

  <g class="preview">
    <line x1={from.x} y1={from.y} x2={to.x} y2={to.y}/>
    <circle cx={to.x} cy={to.y} r={if command is :bond(_, _) { 0.42 } else { 0.28 }}/>
  </g>
}

// Says why a command was refused, or else what can be done next.
pub view Guidance(bench: Bench, nudge: Text? = none) {
  warning = nudge else bench.refusal?.message()

  <p class="guidance" class.refused={warning is not none} role="status">
    <span class="sr-only">"{atom_name(bench.structure(), bench.selected())} is selected. "</span>
    <span class="advice">{warning else advice(bench)}</span>
  </p>
}

fn advice(bench: Bench) -> Text {
  if bench.ring_from is not none { return "Now pick the atom at the ring's other end." }
  match bench.structure().side_size() {
    0 => "Add an atom to the glowing one. Leave hydrogens out."
    1 | 2 => "Pick any atom to branch from it, or a bond to double it."
    else => "To close a ring, drag from one atom to another."
  }
}
