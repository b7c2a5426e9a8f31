// Two side chains next to each other, with their differences marked.
import ../chemistry/acids { Acid }
import ../chemistry/comparison { Comparison, compare }
import ../chemistry/difference { Difference, describe }
import ../drawing/sketch { Sketch }
import ../learning/pair { Pair }
import ./molecule { Molecule, frame_for }

// `subject` is what the sentence underneath calls the first of the two. If `is_even`, neither is a
// mistake, so their differences are marked in one color.
pub view Contrast(
  sketch: Sketch,
  caption: Str,
  comparison: Comparison,
  subject: Str = "Yours",
  is_even: Bool = false,
) {
  live difference = describe(sketch.structure, comparison, subject: subject)
  live real = if @difference.is_atom_for_atom {
    Sketch { ..sketch, structure: @difference.real.structure }
  } else {
    Sketch.tidy(@difference.real.structure)
  }

  live frame = frame_for([sketch, @real])

  <div class="contrast" class.even={is_even}>
    <figure class="built">
      <Molecule sketch={sketch} frame={@frame} label={caption} marks={@difference.built.marks}/>
      <figcaption>{caption}</figcaption>
    </figure>
    <figure class="real">
      <Molecule
        sketch={@real}
        frame={@frame}
        label={comparison.acid.label}
        marks={@difference.real.marks}
      />
      <figcaption>{comparison.acid.label}</figcaption>
    </figure>
    <p class="difference">{@difference.words}</p>
    if not is_even { <RingKey difference={@difference}/> }
  </div>
}

// It has just the colors that are in the picture.
view RingKey(difference: Difference) {
  (has_red, has_green) =
    (difference.built.marks.atoms.size > 0, difference.real.marks.atoms.size > 0)

  if has_red or has_green {
    <ul class="ring-key">
      if has_red { <li class="red">"Red ring: doesn't belong there"</li> }
      if has_green { <li class="green">"Green ring: belongs there"</li> }
    </ul>
  }
}

// `sketch` is one of `acid`'s drawings.
pub view EvenContrast(acid: Acid, sketch: Sketch, other: Acid) {
  <Contrast
    sketch={sketch}
    caption={acid.label}
    subject={acid.label}
    comparison={compare(sketch.structure, other)}
    is_even={true}
  />
}

pub view PairContrast(pair: Pair) {
  <EvenContrast acid={pair.first} sketch={Sketch.of_acid(pair.first)} other={pair.second}/>
}
