// A round of the drill while it's being answered: one board, or two side by side.
import ../building/bench { Bench, Command }
import ../chemistry/matching { are_same, are_same_molecule, is_same_as_itself }
import ../chemistry/structure { Structure }
import ../drawing/sketch { Sketch }
import ./answer { Answer, Question }
import ./progress { Progress }
import ./schedule { Asking, Topic, question_for }

// Glycine's answer is an empty board, so the learner has to say that they mean to leave it bare.
// `is_checked` is true if the answer was accepted while the other board had none, until it changes.
// `earlier_starts` are the head starts that hints have replaced, which Undo can bring back.
pub data Attempt {
  question: Question,
  bench: Bench,
  is_left_bare: Bool = false,
  is_checked: Bool = false,
  earlier_starts: List<Structure> = [],
}

// A head start can happen to be another amino acid, and so is an empty board. Neither is an answer,
// or a stray press of Check would record a mix-up that the learner never made.
pub fn Attempt.is_answered(self) -> Bool {
  claim result
    == if @bench.structure().atoms.size == 2 {
      @is_left_bare
    } else {
      not are_same_molecule(@bench.structure(), @bench.starting_structure())
        and every start in @earlier_starts { not are_same_molecule(@bench.structure(), start) }
    }

  built = @bench.structure()
  if built.side_size() == 0 {
    @is_left_bare
  } else {
    not are_same(built, @bench.starting_structure())
      and not @earlier_starts.any(start => are_same(built, start))
  }
}

// `is_nudging` is true after Check was pressed too early on the active board.
pub type Round {
  pub readonly attempts: List<Attempt>,
  pub readonly active: Int = 0,
  pub readonly is_nudging: Bool = false,
}
  claim 0 <= @active < @attempts.size

  // Being shown judges a checked board, so that's never a head start, or a board that's just empty.
  claim every attempt in @attempts { not attempt.is_checked or attempt.is_answered() }

pub fn Round.new(progress: Progress, topic: Topic, asking: Asking) -> Round {
  claim match topic {
    :one(acid) => result.attempts is [only] and only.question.acid == acid
    :two(pair) => result.attempts is [left, right]
      and (left.question.acid, right.question.acid) == (pair.first, pair.second)
  }

  // Each board has just the help that its question admits to, and can't be handed in untouched.
  claim every attempt in result.attempts {
    (question, given) = (attempt.question, attempt.bench.structure())
    question.has_help() == (progress.card(question.acid).standing() == :shaky)
      and given == question.acid.usual_drawing().first_atoms(question.help.atoms_given())
      and given == attempt.bench.starting_structure()
      and not attempt.is_left_bare
      and not attempt.is_checked
      and attempt.earlier_starts.is_empty()
  }

  questions = topic.acids().map(acid => question_for(progress, acid, asking))
  Round {
    attempts: questions.map(question => Attempt {
      question,
      bench: Bench(starting_sketch(question)),
    }),
  }
}

// The atoms that are given stand where they will in the finished side chain.
fn starting_sketch(question: Question) -> Sketch {
  whole = Sketch.of_acid(question.acid)
  structure = whole.structure.first_atoms(question.help.atoms_given())
  Sketch { structure, points: whole.points[..structure.atoms.size].list() }
}

pub fn Round.is_pair(self) -> Bool { @attempts.size == 2 }

pub fn Round.has_checked_board(self) -> Bool { @attempts.any(attempt => attempt.is_checked) }

pub fn Round.bench(self) -> Bench { @attempts[@active].bench }

// Whether a board still has the same question, and the same answer to it.
spec fn is_unchanged(before: Attempt, now: Attempt) -> Bool {
  now.question == before.question
    and now.bench.structure() == before.bench.structure()
    and now.bench.starting_structure() == before.bench.starting_structure()
    and now.earlier_starts == before.earlier_starts
    and now.is_left_bare == before.is_left_bare
}

spec fn are_unchanged(before: [Attempt], now: [Attempt]) -> Bool {
  now.size == before.size and every board in 0..now.size { is_unchanged(before[board], now[board]) }
}

pub fn Round.activate(edit self, board: Int) {
  require 0 <= board < @attempts.size
  claim @active == board and are_unchanged(old @attempts, @attempts)
  claim every at, attempt in @attempts { attempt.is_checked == (old @attempts)[at].is_checked }

  if board == @active { return }
  @attempts[@active].bench.run(:cancel)
  (@active, @is_nudging) = (board, false)
}

pub fn Round.run(edit self, command: Command) {
  // Building changes no question, and no board but the active one.
  claim @active == old @active
    and @attempts.map(it => it.question) == (old @attempts).map(it => it.question)
  claim every board, attempt in @attempts {
    board == @active or identical(attempt, (old @attempts)[board])
  }

  // Nor does it change what was given, so no head start can be made into an answer by Undo.
  claim @bench().starting_structure() == old @bench().starting_structure()
    and @attempts[@active].earlier_starts == old @attempts[@active].earlier_starts

  // Building never says "no side chain" for the learner, and an atom takes that answer back.
  claim @attempts[@active].is_left_bare
    == (old @attempts[@active].is_left_bare
      and @attempts[@active].bench.structure().atoms.size == 2)

  // Any change to a board's atoms or bonds takes its check back, and no other command does.
  claim @attempts[@active].is_checked
    == (old @attempts[@active].is_checked and @bench().structure() == old @bench().structure())

  edit attempt = @attempts[@active]
  before = attempt.bench.structure()
  attempt.bench.run(command)
  if attempt.bench.structure() != before { attempt.is_checked = false }
  if attempt.bench.structure().side_size() > 0 { attempt.is_left_bare = false }
  @is_nudging = false
}

pub fn Round.leave_bare(edit self) {
  // It answers for the active board, and for no other.
  claim @active == old @active and @attempts.size == old @attempts.size
  claim every board, attempt in @attempts {
    before = (old @attempts)[board]
    identical(attempt, Attempt { ..before, is_left_bare: before.is_left_bare or board == @active })
  }

  @attempts[@active].is_left_bare = true
}

pub fn Round.can_hint(self) -> Bool { @attempts[@active].question.next_hint() is not none }

// Whether each atom and bond of `part` is in that same place in `whole`, which has more atoms.
spec fn is_unfinished_part(part: Structure, whole: Structure) -> Bool {
  part.atoms.size < whole.atoms.size and every a in 0..part.atoms.size {
    part.atoms[a] == whole.atoms[a]
      and every b in 0..part.atoms.size { part.order(a, b) == whole.order(a, b) }
  }
}

// A hint goes into the question, so it counts as help however the board is changed afterward.
pub fn Round.hint(edit self) {
  spec before = (old @attempts)[old @active]
  spec step = before.question.help.next_step(before.question.acid)
  spec whole = before.question.acid.usual_drawing()

  // It never changes the other board of a pair.
  claim @active == old @active and @attempts.size == old @attempts.size
  claim every board, attempt in @attempts {
    board == @active or identical(attempt, (old @attempts)[board])
  }

  // It takes one step, which counts as help. Only a step that gives atoms touches the board.
  claim @attempts[@active].question.has_help()
  claim @attempts[@active].question
    == Question { ..before.question, help: step else before.question.help }

  claim if step is some(:head_start(given)) {
    now = @attempts[@active]
    now.bench.structure() == whole.first_atoms(given)
      and now.bench.starting_structure() == now.bench.structure()
      and now.earlier_starts == before.earlier_starts + [before.bench.starting_structure()]
      and not now.is_left_bare
      and not now.is_checked
  } else {
    identical(@attempts[@active], Attempt { ..before, question: @attempts[@active].question })
  }

  // It gives only atoms that belong where they're put, and never all of them.
  claim @bench().structure() == before.bench.structure()
    or is_unfinished_part(@bench().structure(), whole)

  // It never makes an answer, so whatever can be handed in is what the learner had built.
  claim if @attempts[@active].is_answered() {
    before.is_answered() and @bench().structure() == before.bench.structure()
  }

  edit attempt = @attempts[@active]
  attempt.question.help = attempt.question.next_hint() else return
  if attempt.question.help is :head_start(_) {
    attempt.earlier_starts.push(attempt.bench.starting_structure())
    attempt.bench.start_from(starting_sketch(attempt.question))
    (attempt.is_left_bare, attempt.is_checked) = (false, false)
    proof is_same_as_itself(attempt.bench.structure())
  }

  @is_nudging = false
}

pub fn Round.change_cues(edit self, progress: Progress, asking: Asking) {
  // Only the cues change, so help that was given can't be forgotten.
  claim @attempts.size == old @attempts.size and every board, attempt in @attempts {
    before = (old @attempts)[board]
    identical(attempt, Attempt {
      ..before,
      question: Question { ..before.question, cue: attempt.question.cue },
    })
  }

  for edit attempt in @attempts {
    attempt.question.cue = question_for(progress, attempt.question.acid, asking).cue
  }
}

// Returns the answers if every board has one, and otherwise moves to a board that doesn't.
pub fn Round.hand_in(edit self) -> List<Answer>? {
  claim (result is not none) == (old @attempts).all(attempt => attempt.is_answered())
  claim are_unchanged(old @attempts, @attempts)
  claim if result is none { not (old @attempts)[@active].is_answered() }

  // An answer that has to wait for the other board becomes checked, whether or not it's right.
  claim every board, before in old @attempts {
    is_accepted = board == old @active and before.is_answered() and result is none
    @attempts[board].is_checked == (before.is_checked or is_accepted)
  }

  // Each answer is what's on one board, with that board's own question.
  claim if result is some(answers) {
    answers.size == old @attempts.size and every board, attempt in old @attempts {
      answers[board].question == attempt.question
        and answers[board].built == attempt.bench.structure()
    }
  }

  if not @attempts[@active].is_answered() {
    @is_nudging = true
    return none
  }

  if @attempts.find_where(attempt => not attempt.is_answered()) is some(board) {
    @attempts[@active].is_checked = true
    @activate(board)
    return none
  }

  @attempts.map(it => Answer { question: it.question, built: it.bench.structure() })
}

// A board that isn't checked is unfinished, so whatever is on it isn't judged.
pub fn Round.give_up(self) -> List<Answer> {
  claim result.size == @attempts.size and every board, attempt in @attempts {
    result[board].question == attempt.question
      and result[board].built
        == if attempt.is_checked { some(attempt.bench.structure()) } else { none }
  }

  // Nobody is marked right, or as having mixed two up, for something that they didn't check.
  claim every board, answer in result { @attempts[board].is_checked or answer.outcome() == :missed }

  @attempts.map(it => Answer {
    question: it.question,
    built: if it.is_checked { some(it.bench.structure()) } else { none },
  })
}
