// Draws a side chain in balls and sticks. These views go inside an <svg>, apart from `Molecule`.
import ../chemistry/difference { Marks }
import ../chemistry/structure { Element, alpha_carbon, backbone_size, double }
import ../drawing/layout { carbonyl_point }
import ../drawing/point { Frame, Point }
import ../drawing/pose { Pose }
import ../drawing/sketch { Sketch }

// Drawings that are shown together share a frame, so that they're at the same scale.
pub fn frame_for(sketches: [Sketch], least_height: F64 = 2.2) -> Frame {
  corners = [Point { x: -1.35, y: 0.6 }, Point { x: 1.35, y: -least_height }].list()
  Frame.around(sketches.flat_map(sketch => sketch.points) + corners, 0.55)
}

// Posed drawings are at one scale too, with each in the middle of its own frame.
pub fn posed_frames(sketches: [Sketch], poses: [Pose]) -> List<Frame> {
  frames = List.filled_by(sketches.size, at => poses[at].frame(sketches[at].points))
  var width = 4.0, height = 4.0
  for frame in frames {
    (width, height) = (max(width, frame.width()), max(height, frame.height()))
  }

  frames.map(frame => frame.resized(width, height))
}

// A pose moves each atom without turning it, so that its letter stays upright.
pub view Molecule(
  sketch: Sketch,
  frame: Frame,
  label: Str,
  marks: Marks = Marks {},
  pose: Pose = Pose {},
) {
  live points = sketch.points.map(point => pose.place(point))

  <svg
    class="molecule"
    viewBox="{frame.left} {frame.top} {frame.width()} {frame.height()}"
    role="img"
    aria-label={label}
  >
    <Backbone pose={pose}/>
    for bond in sketch.structure.bonds key (bond.from, bond.to) {
      <Stick
        from={@points[bond.from]}
        to={@points[bond.to]}
        order={bond.order}
        class.marked={marks.bonds.has(bond)}
      />
    }
    for atom, element in sketch.structure.atoms key atom {
      <Ball
        atom={atom}
        element={element}
        point={@points[atom]}
        class.marked={marks.atoms.has(atom)}
      />
    }
  </svg>
}

// The rest of the protein, as a ribbon that runs through the backbone's atoms.
pub view Backbone(pose: Pose = Pose {}) {
  (across, down) = (pose.place(Point { x: 1.0, y: 0.0 }), pose.place(Point { x: 0.0, y: 1.0 }))

  <g
    class="backbone"
    aria-hidden="true"
    style.transform="matrix({across.x}, {across.y}, {down.x}, {down.y}, 0, 0)"
  >
    <path
      class="ribbon"
      d="M -1.5 0.72 Q -1.15 0.66 -0.866 0.5 L 0 0 L 0.866 0.5 Q 1.15 0.66 1.5 0.72"
    />
    <path class="spine" d="M -0.866 0.5 L 0 0 L 0.866 0.5"/>
    <circle cx={carbonyl_point.x} cy={carbonyl_point.y} r="0.11"/>
  </g>
}

// A stick is drawn one unit long and then moved into place, so that CSS can animate the move.
pub view Stick(from: Point, to: Point, order: Int, ...g) {
  (dx, dy) = (to.x - from.x, to.y - from.y)
  length = max(from.distance_to(to), 0.001)

  <g
    class="stick"
    class.double={order == double}
    style.transform="matrix({dx}, {dy}, {-dy / length}, {dx / length}, {from.x}, {from.y})"
    ...
  >
    <line class="halo" x2="1"/>
    <line class="rod first" x2="1"/>
    <line class="rod second" x2="1"/>
  </g>
}

pub view Ball(atom: Int, element: Element, point: Point, ...g) {
  <g
    class="ball {element.name}"
    class.in-backbone={atom < backbone_size}
    style.transform="translate({point.x}px, {point.y}px)"
    ...
  >
    <circle class="halo" r="0.42"/>
    <g class="body">
      <circle class="sphere" r="0.28"/>
      <path class="shine" d="M -0.2 -0.07 A 0.21 0.21 0 0 1 -0.07 -0.2"/>
      // Browsers space text badly at a size below one pixel, so it's drawn large and scaled down.
      <text transform="scale(0.01)" y="1">
        if atom == alpha_carbon { "Cα" } else { {element.symbol} }
      </text>
    </g>
  </g>
}
