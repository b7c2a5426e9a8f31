// The board that a side chain is built on.
import ../building/bench { Bench, Command }
import ../chemistry/structure { Structure, alpha_carbon, backbone_nitrogen, double }
import ../drawing/camera { Camera, stage_height, stage_width }
import ./molecule { Backbone, Ball, Stick }

// Of two boards side by side, only the active one takes the tools and the keys.
pub view Board(bench: Bench, label: Str, is_active: Bool = true, on.command: Command) {
  live sketch = bench.sketch()
  live camera = Camera.showing(@sketch.points)

  <svg
    class="board"
    class.active={is_active}
    class.closing-ring={bench.ring_from is not none}
    id={if is_active { "board" }}
    viewBox="{-stage_width / 2.0} {-stage_height} {stage_width} {stage_height}"
    role="application"
    aria-label={label}
    tabindex="0"
  >
    <g
      class="scene"
      style.transform="translate({@camera.offset.x}px, {@camera.offset.y}px) scale({@camera.zoom})"
    >
      <Backbone/>
      for bond in @sketch.structure.bonds.sorted_by(it => (it.to, it.from))
          key (bond.from, bond.to) {
        kind = if bond.order == double { "Double" } else { "Single" }
        <Stick
          from={@sketch.points[bond.from]}
          to={@sketch.points[bond.to]}
          order={bond.order}
          role="button"
          aria-label="{kind} bond from {atom_name(@sketch.structure, bond.from)} to {atom_name(@sketch.structure, bond.to)}"
          on.click={on.command(:bond(bond.from, bond.to))}
        />
      }
      for atom, element in @sketch.structure.atoms key atom {
        <Ball
          atom={atom}
          element={element}
          point={@sketch.points[atom]}
          class.selected={is_active and atom == bench.selected()}
          class.waiting={bench.ring_from == atom}
          role="button"
          aria-label={atom_name(@sketch.structure, atom)}
          on.click={on.command(:pick(atom))}
        />
      }
    </g>
  </svg>
}

pub fn atom_name(structure: Structure, atom: Int) -> Text {
  if atom == alpha_carbon { return "Alpha carbon" }
  if atom == backbone_nitrogen { return "Backbone nitrogen" }
  "{structure.atoms[atom].label} {atom - backbone_nitrogen}"
}

// Says why a command was refused, or else what can be done next.
pub view Guidance(bench: Bench) {
  <p class="guidance" class.refused={bench.refusal is not none} role="status">
    <span class="sr-only">"{atom_name(bench.structure(), bench.selected())} is selected. "</span>
    <span class="advice">{bench.refusal?.message() else advice(bench)}</span>
  </p>
}

fn advice(bench: Bench) -> Text {
  if bench.ring_from is not none { return "Now pick the atom at the ring's other end." }
  match bench.structure().side_size() {
    0 => "Add an atom to the glowing one. Leave hydrogens out."
    1 | 2 => "Pick any atom to branch from it, or a bond to double it."
    else => "To close a ring, drag from one atom to another."
  }
}
