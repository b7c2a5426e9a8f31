// Two side chains next to each other, with their differences marked.
import ../chemistry/comparison { Comparison }
import ../chemistry/difference { describe }
import ../drawing/sketch { Sketch }
import ./molecule { Molecule, frame_for }

// `subject` is what the sentence underneath calls the first of the two.
pub view Contrast(sketch: Sketch, caption: Str, comparison: Comparison, subject: Str = "Yours") {
  live real = Sketch.tidy(comparison.real)
  live frame = frame_for([sketch, @real])
  live difference = describe(sketch.structure, comparison, subject: subject)

  <div class="contrast">
    <figure class="built">
      <Molecule sketch={sketch} frame={@frame} label={caption} marks={@difference.built}/>
      <figcaption>{caption}</figcaption>
    </figure>
    <figure class="real">
      <Molecule
        sketch={@real}
        frame={@frame}
        label={comparison.acid.label}
        marks={@difference.real}
      />
      <figcaption>{comparison.acid.label}</figcaption>
    </figure>
    <p class="difference">{@difference.words}</p>
  </div>
}
