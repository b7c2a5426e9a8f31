import random
import ../chemistry/acids { Acid }
import ../chemistry/comparison { compare }
import ../chemistry/identity { is_exactly }
import ../chemistry/structure { Structure }
import ./pair { Pair }

fn shaky_round(acid: Acid, misses: Size) -> Round {
  var progress = Progress()
  for _ in 0..misses {
    progress.record_round([Answer { question: Question { acid }, built: none }])
  }

  Round(progress, :one(acid), :names)
}

test "a head start is a connected part of the real side chain, and never all of it" {
  for acid in Acid.all.filter(it => it != :glycine and it != :alanine) {
    for misses in 1..=3 {
      given = shaky_round(acid, misses).bench().structure()
      expect 0 < given.side_size() < acid.usual_drawing().side_size()
      expect compare(given, acid).shared.size == given.side_size()
    }
  }
}

test "a head start that's untouched, or put back as it was, can't be handed in" {
  var round = shaky_round(:serine, 1)
  expect is_exactly(round.bench().structure(), :alanine)
  expect round.hand_in() is none and round.is_nudging
  for command in [Command.add(:sulfur), :erase] { round.run(command) }
  expect round.hand_in() is none
  round.run(:erase)
  expect round.hand_in() is none
}

test "a pair is handed in once both boards have an answer" {
  var round = Round(Progress(), :two(Pair(:glycine, :alanine)), :names)
  round.run(:add(:carbon))
  expect round.hand_in() is none and round.active == 1 and not round.is_nudging
  expect round.hand_in() is none and round.is_nudging
  round.leave_bare()
  expect (round.hand_in() else []).map(answer => answer.outcome()) == [:right, :right]
}

test "building on a board that was left bare takes that answer back" {
  var round = Round(Progress(), :one(:glycine), :names)
  round.leave_bare()
  for command in [Command.add(:carbon), :undo] { round.run(command) }
  expect round.hand_in() is none
}

test "each board of a pair is judged against its own question, whichever was built first" {
  var progress = Progress(), round = Round(progress, :two(Pair(:serine, :valine)), :names)
  round.activate(1)
  for command in [Command.add(:carbon), :add(:oxygen)] { round.run(command) }
  round.activate(0)
  for command in [Command.add(:carbon), :add(:sulfur)] { round.run(command) }

  answers = round.hand_in() else []
  expect answers.map(it => (it.question.acid, it.outcome()))
    == [(:serine, :mixed_up(:cysteine)), (:valine, :mixed_up(:serine))]
  progress.record_round(answers)
  expect progress.confused_pairs() == [Pair(:serine, :cysteine), Pair(:serine, :valine)]
}

test "no head start can be handed in untouched, and nor can an empty board" {
  for acid in Acid.all {
    for misses in 0..=3 {
      var round = shaky_round(acid, misses)
      expect round.hand_in() is none
    }
  }
}

// Takes every hint, and returns how many atoms the board has after each.
fn hints(take round: Round) -> List<Int> {
  var sizes = List<Int>()
  while round.can_hint() {
    round.hint()
    sizes.push(round.bench().structure().side_size())
    question = copy round.attempts[0].question
    expect question.has_help() and question.help.atoms_given() == sizes.last()
    expect round.hand_in() is none
  }

  sizes
}

test "hints give the clue, a half and three quarters, and skip a step that gives nothing new" {
  for (acid, sizes) in [
    (Acid.glycine, [0].list()),
    (Acid.alanine, [0].list()),
    (Acid.serine, [0, 1].list()),
    (Acid.valine, [0, 1, 2].list()),
    (Acid.lysine, [0, 2, 3].list()),
    (Acid.tryptophan, [0, 5, 7].list()),
  ] {
    expect hints(shaky_round(acid, 0)) == sizes
  }
}

test "a shaky one's hints go on from what it came with" {
  expect hints(shaky_round(:tryptophan, 1)) == [7]
  expect hints(shaky_round(:serine, 1)) == [] and hints(shaky_round(:alanine, 1)) == []
  expect Acid.all.all(acid => hints(shaky_round(acid, 2)) == [])
}

test "a hint's atoms are laid out just as a shaky one's are" {
  for acid in Acid.all {
    var round = shaky_round(acid, 0)
    round.hint()
    for misses in 1..=2 {
      round.hint()
      shaky = shaky_round(acid, misses).bench()
      expect (round.bench().sketch(), round.bench().selected())
        == (shaky.sketch(), shaky.selected())
    }
  }
}

test "an earlier head start that Undo brings back can't be handed in" {
  var round = shaky_round(:valine, each(0, 1))
  while round.can_hint() { round.hint() }
  round.run(:undo)
  expect is_exactly(round.bench().structure(), :alanine)
  expect round.hand_in() is none and round.is_nudging
}

test "the learner's own atoms can be handed in after Undo, and have still had help" {
  var round = shaky_round(:serine, 0)
  for command in [Command.add(:carbon), :add(:oxygen)] { round.run(command) }
  for _ in 0..2 { round.hint() }
  round.run(:undo)
  expect (round.hand_in() else []).map(it => (it.outcome(), it.question.has_help()))
    == [(:right, true)]
}

test "the clue leaves a board checked, but atoms take that back, even if they're the same atoms" {
  var round = Round(Progress(), :two(Pair(:serine, :valine)), :names)
  if each(true, false) { round.leave_bare() } else { round.run(:add(:carbon)) }
  expect round.hand_in() is none
  round.activate(0)
  round.hint()
  expect round.has_checked_board()
  round.hint()
  expect not round.has_checked_board() and not round.attempts[0].is_left_bare
}

// Anything that a learner can do in a round, short of asking to be shown.
type Step = run(Command) | switch_boards | check | no_side_chain | ask_by(Asking) | hint

// Small side chains and frequent checks, so that a board is often checked and then touched again.
fn random_step(edit rng: random.Rng, atoms: Int) -> Step {
  (a, b) = (rng.below(atoms), rng.below(atoms))
  commands: List<Command> = [
    :add(:carbon), :add(:oxygen), :add(:sulfur), :change(:oxygen), :double, :bond(a, b), :erase,
    :pick(a), :step(1), :ring, :cancel, :undo, :redo, :restart,
  ]

  match rng.below(11) {
    0 | 1 => :switch_boards
    2 | 3 => :check
    4 => if atoms == 2 { :no_side_chain } else { :ask_by(Asking.all[rng.below(3)]) }
    5 => :hint
    else => :run(commands[rng.below(commands.size)])
  }
}

fn expect_undone(take round: Round, earlier: Bench) {
  round.run(:undo)
  expect (round.bench().sketch(), round.bench().selected())
    == (earlier.sketch(), earlier.selected())
}

// Plays a round until it's handed in, and asks after each step what being shown would judge.
fn expect_checked_answers_kept(progress: Progress, topic: Topic, edit rng: random.Rng) {
  var round = Round(progress, topic, :names)

  // What each board had on it when it was checked, for as long as that has stayed the same.
  var checked: List<Structure?> = round.attempts.map(_ => none)
  for _ in 0..40 {
    board = copy round.active
    step = random_step(edit rng, round.bench().structure().atoms.size)
    match step {
      :run(command) => round.run(command)
      :switch_boards => round.activate((board + 1) % checked.size)
      :ask_by(asking) => round.change_cues(progress, asking)
      :hint => {
        before = copy round
        round.hint()
        if before.can_hint() and before.attempts[board].question.has_help() {
          checked[board] = none
          expect_undone(round, before.bench())
        }
      }
      :check | :no_side_chain => {
        if step == :no_side_chain { round.leave_bare() }
        if round.attempts[board].is_answered() { checked[board] = round.bench().structure() }
        if round.hand_in() is some(answers) {
          expect answers.size == checked.size
          for at, built in checked { expect built is none or answers[at].built == built }
          return
        }
      }
    }

    for at, attempt in round.attempts {
      if checked[at] != attempt.bench.structure() { checked[at] = none }
    }

    expect round.give_up().map(it => it.built) == checked
    expect round.attempts.map(it => it.is_checked) == checked.map(it => it is not none)
  }
}

test "being shown judges just the answers that were checked and not changed since" (seed: Int) {
  var rng = random.new(seed), progress = Progress()
  progress.record_round([Answer { question: Question { acid: :serine }, built: none }])
  for topic in [Topic.two(Pair(:serine, :cysteine)), :two(Pair(:glycine, :valine)), :one(:serine)] {
    for _ in 0..3 { expect_checked_answers_kept(progress, topic, edit rng) }
  }
}
