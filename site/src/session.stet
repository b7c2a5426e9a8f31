// The drill's state: the saved progress, and the round that's on screen.
import storage
import ./building/bench { Command }
import ./chemistry/acids { Acid }
import ./learning/answer { Answer }
import ./learning/progress { Progress }
import ./learning/round { Round }
import ./learning/schedule { Asking, Topic, next_topic }
import ./naming/question { Guess }
import ./naming/run { Run }

live saved_progress = storage.slot("progress", Progress())
live saved_asking = storage.slot("asking", Asking.mixed)

pub live progress = @saved_progress.value
pub live asking = @saved_asking.value

pub var round = Round(@progress, next_topic(@progress), @asking)

// Once a round has its answers it's over, so it can't be changed or recorded again.
pub var answers: List<Answer>? = none

// A report draws each board beside the verdict on its answer, so the two mustn't drift apart.
tested claim if @answers is some(given) {
  given.size == @round.attempts.size and every board, attempt in @round.attempts {
    given[board].question.acid == attempt.question.acid
      and (given[board].built is none or given[board].built == attempt.bench.structure())
  }
}

pub fn start(topic: Topic) {
  @round = Round(@progress, topic, @asking)
  @answers = none
  Window.focus("board")
  Window.scroll_to("top")
}

pub fn next() { start(next_topic(@progress)) }

pub fn run(command: Command) {
  if @answers is none { @round.run(command) }
}

pub fn hint() {
  if @answers is none { @round.hint() }
}

pub fn activate(board: Int) { @round.activate(board) }

pub fn check() {
  if @round.hand_in() is some(given) { finish(given) } else { Window.focus("board") }
}

pub fn leave_bare() {
  @round.leave_bare()
  check()
}

pub fn give_up() { finish(@round.give_up()) }

fn finish(given: List<Answer>) {
  if @answers is not none { return }
  @saved_progress.change(it => it.record_round(given))
  @answers = given
}

pub fn ask_by(choice: Asking) {
  @saved_asking.set(choice)
  @round.change_cues(@progress, choice)
}

pub fn start_naming() {
  seed = u32(Random.below(1 << 32))
  @saved_progress.change(it => it.start_naming(seed))
}

pub fn record_naming(seen: Run, names: List<Acid>) -> List<Guess> {
  @saved_progress.change(it => it.record_naming(seen, names))
}

pub fn start_over() {
  @saved_progress.set(Progress())
  next()
}
