// How a round went.
import ../chemistry/acids { Acid }
import ../chemistry/comparison { Comparison, compare, compare_with_all }
import ../chemistry/lore
import ../drawing/sketch { Sketch }
import ../learning/answer { Answer }
import ../learning/feedback { Verdict }
import ../learning/pair { pair_asked }
import ../naming/question { Guess }
import ../naming/run { Step }
import ../naming/verdict { verdicts }
import ../session
import ./contrast { Contrast }
import ./mix_ups { EvenContrast, PairContrast }
import ./molecule { Molecule, frame_for }
import ./presses
import ./ranking { Ranking }

pub view Reports(answers: List<Answer>) {
  <div class="reports">
    if pair_asked(answers) is some(pair)
        and feedback.pair_verdict(answers, pair, session.progress) is some(verdict) {
      <article class="report panel {verdict.tone.name}">
        <div class="story"><Headline verdict={verdict}/><PairContrast pair={pair}/></div>
      </article>
    } else {
      for board, answer in answers key board {
        <Report answer={answer} sketch={session.round.attempts[board].bench.sketch()}/>
      }
    }
  </div>
  <Onward
    verdicts={answers.map(it => feedback.verdict(it, session.progress))}
    on.next={session.next()}
  />
}

// How a round of Name it went. Each picture is now upright.
pub view NamingReports(guesses: List<Guess>, step: Step, on.next) {
  live given = verdicts(guesses, step)

  <div class="reports">
    for side, verdict in @given key side {
      picture = guesses[side].picture
      sketch = Sketch.tidy(picture.structure)
      beside = if @given.size < guesses.size {
        guesses[1].named
      } else {
        guesses[side].wrong_name()
      }
      <article class="report panel {verdict.tone.name}">
        <div class="story">
          <Headline verdict={verdict}/>
          if beside is some(other) {
            <EvenContrast acid={picture.acid} sketch={sketch} other={other}/>
          } else {
            <Portrait acid={picture.acid} sketch={sketch}/>
          }
        </div>
      </article>
    }
  </div>
  <Onward verdicts={@given} on.next={on.next()}/>
}

view Onward(verdicts: List<Verdict>, on.next) {
  <div class="onward">
    <button
      class="primary"
      aria-description={verdicts.map(it => it.headline).join(" ")}
      autofocus
      on.click={presses.once(event, () => on.next())}
    >
      "Next"
    </button>
  </div>
}

view Report(answer: Answer, sketch: Sketch) {
  var chosen: Acid? = none

  live asked = answer.question.acid
  live verdict = feedback.verdict(answer, session.progress)

  <article class="report panel {@verdict.tone.name}">
    <div class="story">
      <Headline verdict={@verdict}/>
      match @verdict.tone {
        :right => <Portrait acid={@asked} sketch={sketch}/>
        :shown => <Portrait acid={@asked} sketch={Sketch.of_acid(@asked)}/>
        :near | :wrong => <Contrast
          sketch={sketch}
          caption={
            if answer.outcome() is :mixed_up(other) {
              "Yours, which is {other.name}"
            } else {
              "Yours"
            }
          }
          comparison={compare(sketch.structure, @chosen else @asked)}
        />
      }
      <p class="lore">
        <b>"{@asked.label} ({@asked.code}, {@asked.letter}). "</b>
        if @verdict.tone == :right { {lore.in_a_fold(@asked)} } else { {lore.clue(@asked)} }
      </p>
    </div>
    if @verdict.tone is :near | :wrong {
      <section class="nearest">
        <h3>"Yours, compared with all twenty"</h3>
        <Ranking
          comparisons={compare_with_all(sketch.structure)}
          chosen={@chosen else @asked}
          on.choose={@chosen = value}
        />
      </section>
    }
  </article>
}

view Headline(verdict: Verdict) {
  <hgroup><h2>{verdict.headline}</h2><p>{verdict.consequence}</p></hgroup>
}

view Portrait(acid: Acid, sketch: Sketch) {
  <div class="portrait">
    <Molecule sketch={sketch} frame={frame_for([sketch])} label="The side chain of {acid.label}"/>
  </div>
}
