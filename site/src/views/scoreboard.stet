// Where the learner stands, beside the drill. It has no amino acid's name, which would give away a
// question that's asked by its letter.
import widgets/dialog
import ../chemistry/acids { Acid }
import ../learning/card { Standing }
import ../learning/schedule { Asking }
import ../session
import ./presses { is_second_tap }

pub view Scoreboard() {
  live known = session.progress.count(:known)
  live unsettled =
    session.progress.confused_pairs().filter(pair => session.progress.is_unsettled(pair))

  <aside class="scoreboard panel">
    <h2>
      if @known == Acid.all.size { "You know all twenty!" } else { "You know {@known} of 20" }
    </h2>
    <ul class="tiles">
      for acid in Acid.all.sorted_by(it => it.letter) {
        standing = session.progress.card(acid).standing()
        <li class="tile {standing.name}" aria-label="{acid.letter}: {standing.label}">
          {acid.letter}
        </li>
      }
    </ul>
    <ul class="legend">
      for standing in Standing.all {
        <li>
          <span class="tile {standing.name}"></span>
          "{standing.label} "
          <b>{session.progress.count(standing)}</b>
        </li>
      }
    </ul>
    if not @unsettled.is_empty() {
      <section>
        <h3>"Coming back side by side"</h3>
        <ul class="pairs">
          for pair in @unsettled key pair {
            <li class="badge warning">"{pair.first.letter} and {pair.second.letter}"</li>
          }
        </ul>
      </section>
    }
    <section class="setting">
      <h3>"Ask by"</h3>
      <div class="segmented" role="group" aria-label="Ask by">
        for choice in Asking.all {
          <button
            aria-pressed={session.asking == choice}
            on.click={if not is_second_tap(event) { session.ask_by(choice) }}
          >
            {choice.label}
          </button>
        }
      </div>
    </section>
    if session.progress.has_anything_to_forget() {
      <footer>
        <span class="muted">"{session.progress.turn.with_noun("round", "rounds")} so far"</span>
        <button class="link" on.click={if not is_second_tap(event) { await confirm_start_over() }}>
          "Start over"
        </button>
      </footer>
    }
  </aside>
}

fn confirm_start_over() {
  is_sure = await dialog.confirm(
    "Start over?",
    detail: "This forgets which amino acids you know, all your mix-ups, and your run in Name it.",
    accept: "Forget it all",
    is_destructive: true,
  )
  if is_sure { session.start_over() }
}
