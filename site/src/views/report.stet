// The parts of a report, which the Drill and Name it share.
import ../chemistry/acids { Acid }
import ../drawing/sketch { Sketch }
import ../learning/feedback { Verdict }
import ./molecule { Molecule, frame_for }
import ./presses

// A round's reports, and the button that goes on. A screen reader is told `verdicts` there.
pub view Reports(verdicts: List<Verdict>, children: view(), on.next) {
  <div class="reports">children()</div>
  <div class="onward">
    <button
      class="primary"
      aria-description={verdicts.map(it => it.headline).join(" ")}
      autofocus
      on.click={presses.once(event, () => on.next())}
    >
      "Next"
    </button>
  </div>
}

// `children` go under the headline, and `aside` goes beside those where there's room.
pub view Report(verdict: Verdict, children: view(), aside: view() = view() {}) {
  <article class="report panel {verdict.tone.name}">
    <div class="story">
      <hgroup><h2>{verdict.headline}</h2><p>{verdict.consequence}</p></hgroup>
      children()
    </div>
    aside()
  </article>
}

pub view Portrait(acid: Acid, sketch: Sketch) {
  <div class="portrait">
    <Molecule sketch={sketch} frame={frame_for([sketch])} label="The side chain of {acid.label}"/>
  </div>
}
