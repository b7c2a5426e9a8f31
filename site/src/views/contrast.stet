// Two side chains next to each other, with their differences marked.
import ../chemistry/comparison { Comparison }
import ../chemistry/difference { Difference, describe }
import ../drawing/sketch { Sketch }
import ./molecule { Molecule, frame_for }

// `subject` is what the sentence underneath calls the first of the two. If `is_even`, neither is a
// mistake, so their differences are marked in one color.
pub view Contrast(
  sketch: Sketch,
  caption: Str,
  comparison: Comparison,
  subject: Str = "Yours",
  is_even: Bool = false,
) {
  live real = real_sketch(sketch, comparison)
  live frame = frame_for([sketch, @real])
  live difference = describe(sketch.structure, comparison, subject: subject)

  <div class="contrast" class.even={is_even}>
    <figure class="built">
      <Molecule sketch={sketch} frame={@frame} label={caption} marks={@difference.built}/>
      <figcaption>{caption}</figcaption>
    </figure>
    <figure class="real">
      <Molecule
        sketch={@real}
        frame={@frame}
        label={comparison.acid.label}
        marks={@difference.real}
      />
      <figcaption>{comparison.acid.label}</figcaption>
    </figure>
    <p class="difference">{@difference.words}</p>
    if not is_even { <RingKey difference={@difference}/> }
  </div>
}

// If only double bonds are wrong, the real one is laid out as the learner's is. Otherwise a ring
// could be drawn the other way round, with its green bond where theirs should stay single.
fn real_sketch(sketch: Sketch, comparison: Comparison) -> Sketch {
  :slip(:double_bonds(wrong)) = comparison.closeness else return Sketch.tidy(comparison.real)
  Sketch { ..sketch, structure: sketch.structure.with_flipped(wrong) }
}

// It has just the colors that are in the picture.
view RingKey(difference: Difference) {
  (has_red, has_green) = (difference.built.atoms.size > 0, difference.real.atoms.size > 0)

  if has_red or has_green {
    <ul class="ring-key">
      if has_red { <li class="red">"Red ring: doesn't belong there"</li> }
      if has_green { <li class="green">"Green ring: belongs there"</li> }
    </ul>
  }
}
