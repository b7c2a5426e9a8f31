// The state of Name it. Its run is in the saved progress, so the round on screen follows from that.
import ./chemistry/acids { Acid }
import ./naming/question { Guess, choices_for, pictures_for }
import ./naming/run { Run, Step }
import ./session

pub data Report { step: Step, guesses: List<Guess> }

// Each of these is kept with the run as it stood, so Start over or another tab's answer ends it.
var last_report: (Run, Report)? = none
var last_left: (Run, Acid)? = none

pub live run = session.progress.sight.run
pub live pictures = @run.map(it => pictures_for(it)) else []
pub live choices = @run?.step().map(step => choices_for(step)) else []

pub live report: Report? = if @last_report is some((after, it)) and @run == after {
  it
} else {
  none
}

// The name that's been given to the left one of a pair, while the right one waits for its own.
pub live names: List<Acid> = if @last_left is some((seen, left)) and @run == seen {
  [left]
} else {
  []
}

pub fn name(acid: Acid) {
  seen = @run else return
  if not @choices.has(acid) or @report is not none { return }
  if @names.size + 1 < @pictures.size { @last_left = (seen, acid) } else { finish(@names + [acid]) }
}

pub fn give_up() {
  if @report is none { finish(@names) }
}

fn finish(given: List<Acid>) {
  seen = @run else return
  step = seen.step() else return
  guesses = session.record_naming(seen, given)
  if @run is some(after) and not guesses.is_empty() {
    @last_report = (after, Report { step, guesses })
  }
}

pub fn next() {
  @last_report = none
  Window.focus("naming")
  Window.scroll_to("top")
}

pub fn again() {
  session.start_naming()
  next()
}
