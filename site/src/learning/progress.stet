// What the learner has shown so far. Time is counted in turns, one for each round of the drill.
import json { Json }
import ../chemistry/acids { Acid }
import ../naming/question { Guess, guesses_for }
import ../naming/run { Run }
import ../naming/sight { Sight, misnames, pair_misnamed }
import ./answer { Answer, is_from_memory, is_miss }
import ./card { Card, Standing, follows }
import ./pair { MixUp, Pair, confuses, pair_asked }

part progress_naming

// A confused pair comes back almost at once. If that doesn't settle it, it gets a longer rest.
const turns_until_pair = 2
const turns_between_pairs = 6

// Other files can't write these fields, so recording a round is the only way that they change.
pub type Progress {
  pub readonly turn: Size = 0,
  cards: Map<Acid, Card> = Map(),
  pub readonly mix_ups: Map<Pair, MixUp> = Map(),
  pub readonly sight: Sight = Sight(),
}
  // Nothing is dated far ahead, where the drill would never reach it. A saved copy is tested too.
  claim every _, card in @cards { card.asked_at <= @turn }
  claim every _, mix_up in @mix_ups { (mix_up.due else 0) <= @turn + 6 }

pub Progress is Json

pub fn Progress.new() -> Progress { Progress {} }

pub fn Progress.card(self, acid: Acid) -> Card { @cards.get(acid) else Card {} }

pub fn Progress.count(self, standing: Standing) -> Int {
  Acid.all.count(acid => @card(acid).standing() == standing)
}

pub fn Progress.times_confused(self, pair: Pair) -> Int { @mix_ups.get(pair)?.times else 0 }

pub fn Progress.pair_due(self, pair: Pair) -> Size? { @mix_ups.get(pair)?.due }

pub fn Progress.is_unsettled(self, pair: Pair) -> Bool { @pair_due(pair) is not none }

fn Progress.is_listed(self, pair: Pair) -> Bool { @mix_ups.has(pair) or @sight.misnamed.has(pair) }

pub fn Progress.has_anything_to_forget(self) -> Bool { @turn > 0 or @sight.has_had_a_round() }

spec fn answers_for(acid: Acid, answers: [Answer]) -> [Answer] {
  answers.filter(answer => answer.question.acid == acid)
}

// When a pair is due after a round with these answers. It's none if the pair is settled.
spec fn due_after_round(before: Progress, pair: Pair, answers: [Answer]) -> Int? {
  (was_due, is_asked) = (before.pair_due(pair), pair_asked(answers) == pair)

  // A confused pair is due after one other round, unless it's still waiting for an earlier turn.
  if answers.any(it => confuses(it, pair)) {
    return if is_asked { before.turn + 2 } else { no_later_than(before.turn + 2, was_due) }
  }

  // Asking a pair that's in Mix-ups settles it if both are built from memory, and otherwise opens
  // it.
  if is_asked and before.is_listed(pair) {
    return if answers.all(it => is_from_memory(it)) { none } else { before.turn + 6 }
  }

  was_due.map(due => Int(due))
}

spec fn no_later_than(turn: Int, due: Size?) -> Int { min(due else turn, turn) }

// A round has one answer, or two if a pair was asked side by side.
pub fn Progress.record_round(edit self, answers: [Answer]) {
  claim @turn == old @turn + 1 and identical(@sight, old @sight)

  // Each card takes in the answers for its own amino acid, and no others.
  claim every answer in answers { @card(answer.question.acid).asked_at == old @turn }
  claim every acid: Acid {
    follows(old @card(acid), answers_for(acid, answers), @card(acid))
  }

  // Each mix-up is counted once, between the right two names, and nothing else is counted as one.
  claim every pair: Pair {
    @times_confused(pair) == old @times_confused(pair) + answers.count(it => confuses(it, pair))
  }

  claim every pair: Pair { @pair_due(pair) == due_after_round(old self, pair, answers) }

  // Practice gives a pair that's only been misnamed its badge.
  claim if pair_asked(answers) is some(pair) and old @is_listed(pair) { @mix_ups.has(pair) }

  // This is the harm to rule out, whatever `due_after_round` says. A pair that's waiting is never
  // put off unless it's asked, and never let go unless both are built from memory.
  claim every pair: Pair {
    if old @pair_due(pair) is some(due) {
      if pair_asked(answers) == pair {
        @is_unsettled(pair) or answers.all(it => is_from_memory(it))
      } else {
        @pair_due(pair) is some(new_due) and new_due <= due
      }
    }
  }

  if pair_asked(answers) is some(pair) and @is_listed(pair) {
    is_told_apart = answers.all(it => it.outcome() == :right and not it.question.has_help())
    edit mix_up = @mix_ups.get_or_insert(pair, MixUp { times: 0, due: none })
    mix_up.due = if is_told_apart { none } else { @turn + turns_between_pairs }
  }

  spec before = self
  for at, answer in answers {
    invariant every pair: Pair {
      @times_confused(pair)
          == before.times_confused(pair) + answers[..at].count(it => confuses(it, pair))
        and @is_unsettled(pair)
          == (before.is_unsettled(pair) or answers[..at].any(it => confuses(it, pair)))
    }

    invariant every done in answers[..at] { @card(done.question.acid).asked_at == @turn }
    invariant every pair: Pair {
      if answers[..at].any(it => confuses(it, pair)) {
        @pair_due(pair) == no_later_than(@turn + 2, before.pair_due(pair))
      } else {
        @pair_due(pair) == before.pair_due(pair)
      }
    }

    invariant every acid: Acid {
      follows(before.card(acid), answers_for(acid, answers[..at]), @card(acid))
    }

    @record_answer(answer)
  }

  @turn += 1
}

fn Progress.record_answer(edit self, answer: Answer) {
  claim follows(old @card(answer.question.acid), [answer], @card(answer.question.acid))
  claim every other: Acid {
    other == answer.question.acid or @card(other) == old @card(other)
  }

  claim every pair: Pair {
    if confuses(answer, pair) {
      @times_confused(pair) == old @times_confused(pair) + 1 and @is_unsettled(pair)
    } else {
      @mix_ups.get(pair) == (old @mix_ups).get(pair)
    }
  }

  acid = answer.question.acid
  outcome = answer.outcome()
  @cards[acid] = @card(acid).after(outcome == :right, answer.question.has_help(), @turn)
  if outcome is :mixed_up(other) { @record_mix_up(Pair(acid, other)) }
}

fn Progress.record_mix_up(edit self, pair: Pair) {
  @mix_ups[pair] = MixUp { times: @times_confused(pair) + 1, due: @due_once_confused(pair, @turn) }
}

// A pair that's already waiting keeps its place, or confusing it often enough would keep it away.
fn Progress.due_once_confused(self, pair: Pair, confused_at: Int) -> Size {
  soon = confused_at + turns_until_pair
  min(@pair_due(pair) else soon, soon)
}

// Those that are still confused come first, and then the most often confused or misnamed.
pub fn Progress.confused_pairs(self) -> List<Pair> {
  only_misnamed = @sight.misnamed.keys().filter(pair => not @mix_ups.has(pair))
  (@mix_ups.keys() + only_misnamed).sorted_by(
    pair => (not @is_unsettled(pair), -(@times_confused(pair) + @sight.times_misnamed(pair)))
  )
}

// Records any rounds at all, from a fresh start. The page doesn't call this. It's here for its
// claims, which say what each standing means without looking at a card's counts.
pub fn standing_after(rounds: [List<Answer>], acid: Acid) -> Standing {
  spec given = answers_for(acid, rounds.flat_map(it => it))
  claim (result == :known)
    == (given.size >= 2
      and is_from_memory(given[given.size - 1])
      and is_from_memory(given[given.size - 2]))
  claim (result == :shaky) == (given.last() is some(last) and is_miss(last))
  claim (result == :unseen) == given.is_empty()

  var progress = Progress()
  for at, round in rounds {
    invariant follows(
      Card {},
      answers_for(acid, rounds[..at].flat_map(it => it)),
      progress.card(acid),
    )

    progress.record_round(round)
  }

  progress.card(acid).standing()
}
