// The drill's screen, which shows a round and then how it went.
import icons { Icon }
import viewport
import ../chemistry/lore
import ../learning/answer { Question }
import ../learning/round { Attempt, Round }
import ../session
import ./board { Board, Guidance }
import ./drill_report { DrillReports }
import ./presses
import ./scoreboard { Scoreboard }
import ./toolbar { Toolbar }

// In pixels. drill.css calls it 40rem.
const widest_phone = 640

pub view Drill() {
  // A wrong structure is ranked against all twenty, which needs the scoreboard's room.
  is_ranking = (session.answers else []).any(it => it.built is not none and it.outcome() != :right)

  <div class.with-aside={not is_ranking}>
    if session.answers is some(answers) {
      <div><DrillReports answers={answers}/></div>
    } else {
      <Workbench round={session.round}/>
    }
    if not is_ranking { <Scoreboard/> }
  </div>
}

view Workbench(round: Round) {
  <section class="workbench round panel" class.pair={round.is_pair()}>
    if round.is_pair() {
      <p class="pair-notice">"You've mixed these two up. Build them side by side."</p>
    }
    <div class="seats">
      for board, attempt in round.attempts key attempt.question.acid {
        <Seat
          attempt={attempt}
          board={board}
          is_active={board == round.active}
          is_close_up={round.is_pair() and viewport.width <= widest_phone}
        />
      }
    </div>
    <Guidance bench={round.bench()} nudge={nudge(round)}/>
    <Toolbar bench={round.bench()} on.command={session.run(value)}/>
    <RoundButtons round={round}/>
  </section>
}

view RoundButtons(round: Round) {
  // After a click the keys go back to the board. Someone who tabbed to Hint keeps their place, for
  // as long as it can be pressed.
  fn hint(event: PointerEvent) {
    presses.once(event, () => session.hint())
    if event.click_count > 0 or not session.round.can_hint() { Window.focus("board") }
  }

  // In a pair the round may go on, and the keys are then the other board's.
  fn leave_bare(event: PointerEvent) {
    presses.once(event, () => session.leave_bare())
    if session.answers is none { Window.focus("board") }
  }

  <footer on.mousedown={if event.target_is_self { event.prevent_default() }}>
    <button class="ghost show-me" on.click={presses.once(event, () => session.give_up())}>
      {show_me_label(round)}
    </button>
    <button class="ghost hint" disabled={not round.can_hint()} on.click={hint(event)}>
      "Hint"
    </button>
    <button
      class="ghost"
      disabled={round.bench().structure().side_size() > 0}
      on.click={leave_bare(event)}
    >
      "No side chain"
    </button>
    // A second press of Check answers nothing, but one that lands on Next would skip the report.
    <button class="primary" on.click={presses.every_time(event, () => session.check())}>
      "Check"
    </button>
  </footer>
}

fn show_me_label(round: Round) -> Text {
  if round.has_checked_board() { return "Show me the other" }
  if round.is_pair() { "Show me both" } else { "Show me" }
}

fn nudge(round: Round) -> Text? {
  if not round.is_nudging { return none }
  if round.bench().structure().side_size() > 0 { return "That much was given. Add the rest first." }
  "Nothing is built yet. If that's your answer, press No side chain."
}

view Seat(attempt: Attempt, board: Int, is_active: Bool, is_close_up: Bool) {
  <div class="seat" role="presentation" class.active={is_active} on.click={session.activate(board)}>
    <Prompt question={attempt.question}/>
    if session.progress.turn == 0
        and attempt.bench.is_at_start()
        and not attempt.question.has_help() {
      <Welcome/>
    }
    if attempt.is_checked { <p class="checked">"Checked"</p> }
    if attempt.is_left_bare { <p class="bare">"No side chain"</p> }
    <Board
      bench={attempt.bench}
      label="Your side chain for {asked_for(attempt.question)}"
      is_active={is_active}
      is_close_up={is_close_up}
      on.enter={session.activate(board)}
      on.command={
        session.activate(board)
        session.run(value)
      }
      on.submit={session.check()}
    />
  </div>
}

view Welcome() {
  <div class="welcome">
    <p class="lead">
      "All twenty amino acids share this backbone. They differ only in the branch that grows from it."
    </p>
    <p>
      <span class="more">
        "Build it from memory, with the buttons or by typing C, N, O and S. "
      </span>
      "If you're stuck, press Hint or Show me."
    </p>
    <Icon name={icons.arrow_down}/>
  </div>
}

fn asked_for(question: Question) -> Text {
  if question.cue == :name { question.acid.label } else { question.acid.letter }
}

view Prompt(question: Question) {
  acid = question.acid

  <hgroup class="prompt">
    <p>
      if question.cue == :name {
        "Build the side chain of"
      } else {
        "Build the one whose letter is"
      }
    </p>
    <h2>
      {asked_for(question)}
      if question.cue == :name { " " <small>"{acid.code} · {acid.letter}"</small> }
    </h2>
  </hgroup>

  // This is there before any hint, so that a screen reader says each one.
  <div class="help-given" aria-live="polite" aria-atomic="true">
    if question.has_help() {
      <p class="clue">
        if question.help is :head_start(given) {
          <b>"{given} of {acid.usual_drawing().side_size()} atoms given. "</b>
        }
        {lore.clue(acid)}
      </p>
    }
  </div>
}
