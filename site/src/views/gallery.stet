// All twenty side chains, to study.
import ../chemistry/acids { Acid, Family }
import ../chemistry/lore
import ../drawing/sketch { Sketch }
import ./molecule { Molecule, frame_for }

pub view Gallery() {
  <div class="gallery">
    for acid in Acid.all.sorted_by(it => (Int(it.family), it.usual_drawing().side_size())) {
      <Specimen acid={acid}/>
    }
  </div>
}

view Specimen(acid: Acid) {
  live sketch = Sketch.of_acid(acid)

  <article class="specimen panel {acid.family.name}">
    <header>
      <span class="letter">{acid.letter}</span>
      <hgroup><h2>{acid.label}</h2><p>"{acid.code} · {acid.family.label}"</p></hgroup>
    </header>
    <div class="picture">
      <Molecule
        sketch={@sketch}
        frame={frame_for([@sketch], least_height: 4.0)}
        label="The side chain of {acid.label}"
      />
    </div>
    <p>{lore.clue(acid)}</p>
    <p class="muted">{lore.in_a_fold(acid)}</p>
  </article>
}
