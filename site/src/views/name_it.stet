// The Name it screen, which draws a side chain at an odd angle and asks what it is.
import widgets/shortcuts
import ../chemistry/acids { Acid }
import ../drawing/sketch { Sketch }
import ../learning/schedule { Topic }
import ../naming/question { Picture }
import ../naming/run { Run }
import ../quiz
import ../session
import ./keys { name_keys }
import ./molecule { Molecule, frame_for, posed_frames }
import ./naming_report { NamingReports }
import ./presses
import ./spoken { atoms_and_bonds }

var listener = shortcuts.Listener()

// These keys work wherever the focus is, and a held one counts once.
pub fn press(event: KeyEvent) {
  if event.repeat { return }
  if quiz.report is none {
    if @listener.press(event, name_keys()) is some(acid) { quiz.name(acid) }
  } else if event.key == "Enter" {
    // Otherwise this Enter would go on to press whichever button has the focus.
    event.prevent_default()
    quiz.next()
  }
}

pub view NameIt(on.practice: Topic) {
  // A run is saved as soon as it's seen, so that a reload can't deal another.
  task deal {
    run while quiz.run is none

    session.start_naming()
  }

  <section id="naming" aria-label="Name it" tabindex="-1">
    if quiz.run is some(run) {
      <ul class="counts muted">
        if not run.is_over() {
          <li>"{run.first_showings_left().with_noun("first showing", "first showings")} left"</li>
        }
        <li>"{session.progress.sight.count_known()} known on sight"</li>
      </ul>
      if quiz.report is some(report) {
        <NamingReports guesses={report.guesses} step={report.step} on.next={quiz.next()}/>
      } else if run.is_over() {
        <Summary run={run} on.practice={on.practice(:one(value))}/>
      } else {
        <Question pictures={quiz.pictures} names={quiz.names}/>
      }
    }
  </section>
}

view Question(pictures: List<Picture>, names: List<Acid>) {
  live sketches = pictures.map(picture => Sketch.tidy(picture.structure))
  live frames = posed_frames(@sketches, pictures.map(picture => picture.pose))

  <div class="question panel" class.pair={pictures.size == 2}>
    <h2 aria-live="polite">
      if pictures.size == 1 {
        "Name this side chain"
      } else if names.is_empty() {
        "Name the left one"
      } else {
        "Now name the right one"
      }
    </h2>
    <div class="pictures">
      for side, picture in pictures key side {
        <figure class.active={side == names.size}>
          <Molecule
            sketch={@sketches[side]}
            frame={@frames[side]}
            pose={picture.pose}
            label={atoms_and_bonds(picture.structure)}
          />
          if names.get(side) is some(name) { <figcaption>"You said {name.name}"</figcaption> }
        </figure>
      }
    </div>
    // `presses.once` sees to double clicks and taps, and the key to the keyboard. It gives the
    // right one new buttons, which don't have the focus, so a second Enter can't repeat the left's
    // name.
    <div class="names" role="group" aria-label="Names" key={names.size}>
      for acid in Acid.all.sorted_by(it => it.label) {
        <button
          disabled={not quiz.choices.has(acid)}
          on.click={presses.once(event, () => quiz.name(acid))}
        >
          <span>"{acid.label} "</span>
          <b>{acid.letter}</b>
        </button>
      }
    </div>
    <footer>
      <button class="ghost" on.click={presses.once(event, () => quiz.give_up())}>"Show me"</button>
    </footer>
  </div>
}

view Summary(run: Run, on.practice: Acid) {
  <div class="summary panel">
    <hgroup>
      <h2>"{run.right_on_sight()} of 20 on sight"</h2>
      <p class="muted">"Get one right first time in two runs in a row, and it's known on sight."</p>
    </hgroup>
    <button class="primary" on.click={quiz.again()}>"Again"</button>
    if not run.missed.is_empty() {
      <h3 id="missed">"Missed"</h3>
      <ul class="missed" aria-labelledby="missed">
        for acid in run.missed {
          sketch = Sketch.of_acid(acid)
          <li>
            <Molecule
              sketch={sketch}
              frame={frame_for([sketch], least_height: 4.0)}
              label="The side chain of {acid.label}"
            />
            <h4>"{acid.label} " <small class="muted">{acid.letter}</small></h4>
            <button class="small" aria-label="Practice {acid.label}" on.click={on.practice(acid)}>
              "Practice"
            </button>
          </li>
        }
      </ul>
    }
  </div>
}
