// How a round of Name it went. Each picture is now upright.
import ../drawing/sketch { Sketch }
import ../naming/question { Guess }
import ../naming/run { Step }
import ../naming/verdict { findings_for }
import ./contrast { EvenContrast }
import ./report { Portrait, Report, Reports }

pub view NamingReports(guesses: List<Guess>, step: Step, on.next) {
  live findings = findings_for(guesses, step)

  <Reports verdicts={@findings.map(it => it.verdict)} on.next={on.next()}>
    for side, finding in @findings key side {
      (acid, sketch) = (finding.picture.acid, Sketch.tidy(finding.picture.structure))
      <Report verdict={finding.verdict}>
        if finding.beside is some(other) {
          <EvenContrast acid={acid} sketch={sketch} other={other}/>
        } else {
          <Portrait acid={acid} sketch={sketch}/>
        }
      </Report>
    }
  </Reports>
}
