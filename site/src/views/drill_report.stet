// How a round of the Drill went.
import ../chemistry/acids { Acid }
import ../chemistry/comparison { compare, compare_with_all }
import ../chemistry/lore
import ../drawing/sketch { Sketch }
import ../learning/answer { Answer }
import ../learning/feedback
import ../learning/pair { pair_asked }
import ../session
import ./contrast { Contrast, PairContrast }
import ./ranking { Ranking }
import ./report { Portrait, Report, Reports }

pub view DrillReports(answers: List<Answer>) {
  <Reports
    verdicts={answers.map(it => feedback.verdict(it, session.progress))}
    on.next={session.next()}
  >
    if pair_asked(answers) is some(pair)
        and feedback.pair_verdict(answers, pair, session.progress) is some(verdict) {
      <Report verdict={verdict}><PairContrast pair={pair}/></Report>
    } else {
      for board, answer in answers key board {
        <BoardReport answer={answer} sketch={session.round.attempts[board].bench.sketch()}/>
      }
    }
  </Reports>
}

view BoardReport(answer: Answer, sketch: Sketch) {
  var chosen: Acid? = none

  live asked = answer.question.acid
  live verdict = feedback.verdict(answer, session.progress)

  <Report verdict={@verdict}>
    match @verdict.tone {
      :right => <Portrait acid={@asked} sketch={sketch}/>
      :shown => <Portrait acid={@asked} sketch={Sketch.of_acid(@asked)}/>
      :near | :wrong => <Contrast
        sketch={sketch}
        caption={
          if answer.outcome() is :mixed_up(other) {
            "Yours, which is {other.name}"
          } else {
            "Yours"
          }
        }
        comparison={compare(sketch.structure, @chosen else @asked)}
      />
    }
    <p class="lore">
      <b>"{@asked.label} ({@asked.code}, {@asked.letter}). "</b>
      if @verdict.tone == :right { {lore.in_a_fold(@asked)} } else { {lore.clue(@asked)} }
    </p>
    view aside() {
      if @verdict.tone is :near | :wrong {
        <section class="nearest">
          <h3>"Yours, compared with all twenty"</h3>
          <Ranking
            comparisons={compare_with_all(sketch.structure)}
            chosen={@chosen else @asked}
            on.choose={@chosen = value}
          />
        </section>
      }
    }
  </Report>
}
