// All twenty side chains, to study.
import ../chemistry/acids { Acid, Family }
import ../chemistry/lore
import ../drawing/sketch { Sketch }
import ../learning/card { Standing }
import ../learning/schedule { Topic }
import ../session
import ./molecule { Molecule, frame_for }

pub view Gallery(on.practice: Topic) {
  <div class="gallery">
    for acid in Acid.all.sorted_by(it => (Int(it.family), it.usual_drawing().side_size())) {
      <Specimen acid={acid} on.practice={on.practice(:one(acid))}/>
    }
  </div>
}

view Specimen(acid: Acid, on.practice) {
  live sketch = Sketch.of_acid(acid)
  live card = session.progress.card(acid)

  <article class="specimen panel {acid.family.name}">
    <header>
      <span class="letter">{acid.letter}</span>
      <hgroup><h2>{acid.label}</h2><p>"{acid.code} · {acid.family.label}"</p></hgroup>
    </header>
    <div class="picture">
      <Molecule
        sketch={@sketch}
        frame={frame_for([@sketch], least_height: 4.0)}
        label="The side chain of {acid.label}"
      />
    </div>
    <p>{lore.clue(acid)}</p>
    <p class="muted">{lore.in_a_fold(acid)}</p>
    <footer>
      <span class="badge {tone(@card.standing())}">{@card.standing().label}</span>
      if session.progress.sight.knows(acid) { <span class="badge success">"Known on sight"</span> }
      if @card.tries > 0 {
        <span class="score muted">"{@card.rights} of {@card.tries}"</span>
      }
      <button class="small" aria-label="Practice {acid.label}" on.click={on.practice()}>
        "Practice"
      </button>
    </footer>
  </article>
}

table tone(standing: Standing) -> Literal {
  :known    => "success"
  :learning => "primary"
  :shaky    => "warning"
  :unseen   => "muted"
}
