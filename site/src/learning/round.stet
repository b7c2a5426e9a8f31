// A round of the drill while it's being answered: one board, or two side by side.
import ../building/bench { Bench, Command }
import ../chemistry/matching { are_same }
import ../drawing/sketch { Sketch }
import ./answer { Answer, Question }
import ./progress { Progress }
import ./schedule { Asking, Topic, question_for }

// Glycine's answer is an empty board, so the learner has to say that they mean to leave it bare.
pub data Attempt { question: Question, bench: Bench, is_left_bare: Bool = false }

// A head start can happen to be another amino acid, and so is an empty board. Neither is an answer,
// or a stray press of Check would record a mix-up that the learner never made.
pub fn Attempt.is_answered(self) -> Bool {
  built = @bench.structure()
  if built.side_size() == 0 {
    @is_left_bare
  } else {
    not are_same(built, @bench.starting_structure())
  }
}

// `is_nudging` is true after Check was pressed too early on the active board.
pub type Round {
  pub readonly attempts: List<Attempt>,
  pub readonly active: Int = 0,
  pub readonly is_nudging: Bool = false,
}

pub fn Round.new(progress: Progress, topic: Topic, asking: Asking) -> Round {
  questions = topic.acids().map(acid => question_for(progress, acid, asking))
  Round {
    attempts: questions.map(question => Attempt {
      question,
      bench: Bench(starting_sketch(question)),
    }),
  }
}

// The atoms that are given stand where they will in the finished side chain.
fn starting_sketch(question: Question) -> Sketch {
  whole = Sketch.of_acid(question.acid)
  structure = whole.structure.first_atoms(question.head_start else 0)
  Sketch { structure, points: whole.points[..structure.atoms.size].list() }
}

pub fn Round.is_pair(self) -> Bool { @attempts.size == 2 }

pub fn Round.bench(self) -> Bench { @attempts[@active].bench }

pub fn Round.activate(edit self, board: Int) {
  if board == @active { return }
  @attempts[@active].bench.run(:cancel)
  (@active, @is_nudging) = (board, false)
}

pub fn Round.run(edit self, command: Command) {
  edit attempt = @attempts[@active]
  attempt.bench.run(command)
  if attempt.bench.structure().side_size() > 0 { attempt.is_left_bare = false }
  @is_nudging = false
}

pub fn Round.leave_bare(edit self) { @attempts[@active].is_left_bare = true }

pub fn Round.change_cues(edit self, progress: Progress, asking: Asking) {
  for edit attempt in @attempts {
    attempt.question.cue = question_for(progress, attempt.question.acid, asking).cue
  }
}

// Returns the answers if every board has one, and otherwise moves to a board that doesn't.
pub fn Round.hand_in(edit self) -> List<Answer>? {
  claim (result is not none) == (old @attempts).all(attempt => attempt.is_answered())

  if not @attempts[@active].is_answered() {
    @is_nudging = true
    return none
  }

  if @attempts.find_where(attempt => not attempt.is_answered()) is some(board) {
    @activate(board)
    return none
  }

  @attempts.map(it => Answer { question: it.question, built: it.bench.structure() })
}

// Whatever is on the boards is unfinished, so it isn't judged.
pub fn Round.give_up(self) -> List<Answer> {
  @attempts.map(it => Answer { question: it.question, built: none })
}
