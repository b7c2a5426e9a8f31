import ../chemistry/acids { Acid }
import ../chemistry/comparison { compare }
import ../chemistry/identity { is_exactly }
import ./progress { Pair }

fn shaky_round(acid: Acid, misses: Size) -> Round {
  var progress = Progress()
  for _ in 0..misses {
    progress.record_round([Answer { question: Question { acid }, built: none }])
  }

  Round(progress, :one(acid), :names)
}

test "a head start is a connected part of the real side chain, and never all of it" {
  for acid in Acid.all.filter(it => it != :glycine and it != :alanine) {
    for misses in 1..=3 {
      given = shaky_round(acid, misses).bench().structure()
      expect 0 < given.side_size() < acid.usual_drawing().side_size()
      expect compare(given, acid).shared.size == given.side_size()
    }
  }
}

test "a head start that's untouched, or put back as it was, can't be handed in" {
  var round = shaky_round(:serine, 1)
  expect is_exactly(round.bench().structure(), :alanine)
  expect round.hand_in() is none and round.is_nudging
  for command in [Command.add(:sulfur), :erase] { round.run(command) }
  expect round.hand_in() is none
  round.run(:erase)
  expect round.hand_in() is none
}

test "a pair is handed in once both boards have an answer" {
  var round = Round(Progress(), :two(Pair(:glycine, :alanine)), :names)
  round.run(:add(:carbon))
  expect round.hand_in() is none and round.active == 1 and not round.is_nudging
  expect round.hand_in() is none and round.is_nudging
  round.leave_bare()
  expect (round.hand_in() else []).map(answer => answer.outcome()) == [:right, :right]
}

test "building on a board that was left bare takes that answer back" {
  var round = Round(Progress(), :one(:glycine), :names)
  round.leave_bare()
  for command in [Command.add(:carbon), :undo] { round.run(command) }
  expect round.hand_in() is none
}

test "each board of a pair is judged against its own question, whichever was built first" {
  var progress = Progress(), round = Round(progress, :two(Pair(:serine, :valine)), :names)
  round.activate(1)
  for command in [Command.add(:carbon), :add(:oxygen)] { round.run(command) }
  round.activate(0)
  for command in [Command.add(:carbon), :add(:sulfur)] { round.run(command) }

  answers = round.hand_in() else []
  expect answers.map(it => (it.question.acid, it.outcome()))
    == [(:serine, :mixed_up(:cysteine)), (:valine, :mixed_up(:serine))]
  progress.record_round(answers)
  expect progress.confused_pairs() == [Pair(:serine, :cysteine), Pair(:serine, :valine)]
}

test "no head start can be handed in untouched, and nor can an empty board" {
  for acid in Acid.all {
    for misses in 0..=3 {
      var round = shaky_round(acid, misses)
      expect round.hand_in() is none
    }
  }
}
