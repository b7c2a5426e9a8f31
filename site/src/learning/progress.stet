// What the learner has shown so far. Time is counted in turns, one for each round of the drill.
import json { Json }
import ../chemistry/acids { Acid }
import ../naming/question { Guess, guesses_for }
import ../naming/run { Run }
import ../naming/sight { Sight, misnames, pair_misnamed }
import ./answer { Answer }

pub const streak_to_know = 2

// A confused pair comes back almost at once. If that doesn't settle it, it gets a longer rest.
const turns_until_pair = 2
const turns_between_pairs = 6

// `streak` counts the right answers in a row that had no help, and `misses` the wrong ones in a
// row.
pub data Card {
  tries: Size = 0,
  rights: Size = 0,
  streak: Size = 0,
  misses: Size = 0,
  asked_at: Size = 0,
}

pub table Standing | label: Str {
  known            | "Known"
  learning         | "Learning"
  shaky            | "Shaky"
  unseen           | "Not yet asked"
}

pub fn Card.standing(self) -> Standing {
  if @misses > 0 { return :shaky }
  if @tries == 0 { return :unseen }
  if @streak >= streak_to_know { :known } else { :learning }
}

// Two different amino acids, in a fixed order, so that it doesn't matter which was taken for which.
pub data Pair { first: Acid, second: Acid } where Int(first) < Int(second)

pub fn Pair.new(a: Acid, b: Acid) -> Pair {
  require a != b
  claim (result.first, result.second) == (a, b) or (result.first, result.second) == (b, a)

  if Int(a) < Int(b) { Pair { first: a, second: b } } else { Pair { first: b, second: a } }
}

// `due` is the turn at which the pair should come back. It's none once they've been told apart. A
// pair that's only been misnamed has no MixUp until it's opened or practiced.
pub data MixUp { times: Size, due: Size? }

// Other files can't write these fields, so recording a round is the only way that they change.
pub type Progress {
  pub readonly turn: Size = 0,
  cards: Map<Acid, Card> = Map(),
  pub readonly mix_ups: Map<Pair, MixUp> = Map(),
  pub readonly sight: Sight = Sight(),
}
  // Nothing is dated far ahead, where the drill would never reach it. A saved copy is tested too.
  claim every _, card in @cards { card.asked_at <= @turn }
  claim every _, mix_up in @mix_ups { (mix_up.due else 0) <= @turn + 6 }

pub Progress is Json

pub fn Progress.new() -> Progress { Progress {} }

pub fn Progress.card(self, acid: Acid) -> Card { @cards.get(acid) else Card {} }

pub fn Progress.count(self, standing: Standing) -> Int {
  Acid.all.count(acid => @card(acid).standing() == standing)
}

pub fn Progress.times_confused(self, pair: Pair) -> Int { @mix_ups.get(pair)?.times else 0 }

pub fn Progress.pair_due(self, pair: Pair) -> Size? { @mix_ups.get(pair)?.due }

pub fn Progress.is_unsettled(self, pair: Pair) -> Bool { @pair_due(pair) is not none }

fn Progress.is_listed(self, pair: Pair) -> Bool { @mix_ups.has(pair) or @sight.misnamed.has(pair) }

pub fn Progress.has_anything_to_forget(self) -> Bool { @turn > 0 or @sight.has_had_a_round() }

// Whether one of the pair was asked for, and the other was built.
spec fn confuses(answer: Answer, pair: Pair) -> Bool {
  (answer.question.acid == pair.first and answer.outcome() == :mixed_up(pair.second))
    or (answer.question.acid == pair.second and answer.outcome() == :mixed_up(pair.first))
}

pub spec fn is_from_memory(answer: Answer) -> Bool {
  answer.outcome() == :right and not answer.question.has_help()
}

spec fn is_miss(answer: Answer) -> Bool { answer.outcome() != :right }

spec fn answers_for(acid: Acid, answers: [Answer]) -> [Answer] {
  answers.filter(answer => answer.question.acid == acid)
}

// Whether `now` is what a card should say after these answers for its amino acid, the newest last.
spec fn follows(earlier: Card, answers: [Answer], now: Card) -> Bool {
  last = answers.last() else return now == earlier
  (was_from_memory, was_miss) = if answers.size == 1 {
    (earlier.streak >= 1, earlier.misses >= 1)
  } else {
    (is_from_memory(answers[answers.size - 2]), is_miss(answers[answers.size - 2]))
  }

  now.tries == earlier.tries + answers.size
    and now.rights == earlier.rights + answers.count(answer => not is_miss(answer))
    and (now.streak >= 1) == is_from_memory(last)
    and (now.streak >= 2) == (is_from_memory(last) and was_from_memory)
    and (now.misses >= 1) == is_miss(last)
    and (now.misses >= 2) == (is_miss(last) and was_miss)
}

// When a pair is due after a round with these answers. It's none if the pair is settled.
spec fn due_after_round(before: Progress, pair: Pair, answers: [Answer]) -> Int? {
  (was_due, is_asked) = (before.pair_due(pair), pair_asked(answers) == pair)

  // A confused pair is due after one other round, unless it's still waiting for an earlier turn.
  if answers.any(it => confuses(it, pair)) {
    return if is_asked { before.turn + 2 } else { no_later_than(before.turn + 2, was_due) }
  }

  // Asking a pair that's in Mix-ups settles it if both are built from memory, and otherwise opens
  // it.
  if is_asked and before.is_listed(pair) {
    return if answers.all(it => is_from_memory(it)) { none } else { before.turn + 6 }
  }

  was_due.map(due => Int(due))
}

spec fn no_later_than(turn: Int, due: Size?) -> Int { min(due else turn, turn) }

// A round has one answer, or two if a pair was asked side by side.
pub fn Progress.record_round(edit self, answers: [Answer]) {
  claim @turn == old @turn + 1 and identical(@sight, old @sight)

  // Each card takes in the answers for its own amino acid, and no others.
  claim every answer in answers { @card(answer.question.acid).asked_at == old @turn }
  claim every acid: Acid {
    follows(old @card(acid), answers_for(acid, answers), @card(acid))
  }

  // Each mix-up is counted once, between the right two names, and nothing else is counted as one.
  claim every pair: Pair {
    @times_confused(pair) == old @times_confused(pair) + answers.count(it => confuses(it, pair))
  }

  claim every pair: Pair { @pair_due(pair) == due_after_round(old self, pair, answers) }

  // Practice gives a pair that's only been misnamed its badge.
  claim if pair_asked(answers) is some(pair) and old @is_listed(pair) { @mix_ups.has(pair) }

  // This is the harm to rule out, whatever `due_after_round` says. A pair that's waiting is never
  // put off unless it's asked, and never let go unless both are built from memory.
  claim every pair: Pair {
    if old @pair_due(pair) is some(due) {
      if pair_asked(answers) == pair {
        @is_unsettled(pair) or answers.all(it => is_from_memory(it))
      } else {
        @pair_due(pair) is some(new_due) and new_due <= due
      }
    }
  }

  if pair_asked(answers) is some(pair) and @is_listed(pair) {
    is_told_apart = answers.all(it => it.outcome() == :right and not it.question.has_help())
    edit mix_up = @mix_ups.get_or_insert(pair, MixUp { times: 0, due: none })
    mix_up.due = if is_told_apart { none } else { @turn + turns_between_pairs }
  }

  spec before = self
  for at, answer in answers {
    invariant every pair: Pair {
      @times_confused(pair)
          == before.times_confused(pair) + answers[..at].count(it => confuses(it, pair))
        and @is_unsettled(pair)
          == (before.is_unsettled(pair) or answers[..at].any(it => confuses(it, pair)))
    }

    invariant every done in answers[..at] { @card(done.question.acid).asked_at == @turn }
    invariant every pair: Pair {
      if answers[..at].any(it => confuses(it, pair)) {
        @pair_due(pair) == no_later_than(@turn + 2, before.pair_due(pair))
      } else {
        @pair_due(pair) == before.pair_due(pair)
      }
    }

    invariant every acid: Acid {
      follows(before.card(acid), answers_for(acid, answers[..at]), @card(acid))
    }

    @record_answer(answer)
  }

  @turn += 1
}

pub fn pair_asked(answers: [Answer]) -> Pair? {
  claim every pair: Pair {
    (result == pair)
      == (answers.size == 2
        and answers.any(it => it.question.acid == pair.first)
        and answers.any(it => it.question.acid == pair.second))
  }

  [a, b] = answers else return none
  if a.question.acid == b.question.acid { none } else { Pair(a.question.acid, b.question.acid) }
}

fn Progress.record_answer(edit self, answer: Answer) {
  claim follows(old @card(answer.question.acid), [answer], @card(answer.question.acid))
  claim every other: Acid {
    other == answer.question.acid or @card(other) == old @card(other)
  }

  claim every pair: Pair {
    if confuses(answer, pair) {
      @times_confused(pair) == old @times_confused(pair) + 1 and @is_unsettled(pair)
    } else {
      @mix_ups.get(pair) == (old @mix_ups).get(pair)
    }
  }

  acid = answer.question.acid
  outcome = answer.outcome()
  @cards[acid] = @card(acid).after(outcome == :right, answer.question.has_help(), @turn)
  if outcome is :mixed_up(other) { @record_mix_up(Pair(acid, other)) }
}

fn Progress.record_mix_up(edit self, pair: Pair) {
  @mix_ups[pair] = MixUp { times: @times_confused(pair) + 1, due: @due_once_confused(pair, @turn) }
}

// A pair that's already waiting keeps its place, or confusing it often enough would keep it away.
fn Progress.due_once_confused(self, pair: Pair, confused_at: Int) -> Size {
  soon = confused_at + turns_until_pair
  min(@pair_due(pair) else soon, soon)
}

fn Card.after(self, is_right: Bool, had_help: Bool, turn: Size) -> Card {
  Card {
    tries: @tries + 1,
    rights: @rights + if is_right { 1 } else { 0 },
    streak: if is_right and not had_help { @streak + 1 } else { 0 },
    misses: if is_right { 0 } else { @misses + 1 },
    asked_at: turn,
  }
}

pub fn Progress.start_naming(edit self, seed: u32) {
  claim identical(self, Progress { ..old self, sight: @sight })

  @sight.start_run(seed)
}

// Records a round of Name it, and returns its guesses, as `Sight.record` does.
pub fn Progress.record_naming(edit self, seen: Run, names: [Acid]) -> List<Guess> {
  claim if old @sight.run == seen and not seen.is_over() { result == guesses_for(seen, names) }
  claim every pair: Pair {
    @sight.times_misnamed(pair)
      == old @sight.times_misnamed(pair) + result.count(it => misnames(it, pair))
  }

  // Naming never changes an amino acid's standing or rest in the drill, or counts as a mix-up.
  claim @turn == old @turn and identical(@cards, old @cards)
  claim every pair: Pair { @times_confused(pair) == old @times_confused(pair) }

  // It never settles a pair, or puts off its return.
  claim every pair: Pair {
    if old @pair_due(pair) is some(due) { @pair_due(pair) is some(new_due) and new_due <= due }
  }

  // A pair is opened just by a wrong name that isn't its first, once the drill has asked both. It's
  // then due after one other round, unless it was already due sooner.
  claim every pair: Pair {
    if result.any(it => misnames(it, pair))
        and @sight.times_misnamed(pair) >= 2
        and @card(pair.first).standing() != :unseen
        and @card(pair.second).standing() != :unseen {
      @pair_due(pair) == min(old @pair_due(pair) else @turn + 1, @turn + 1)
    } else {
      @mix_ups.get(pair) == (old @mix_ups).get(pair)
    }
  }

  guesses = @sight.record(seen, names)
  for guess in guesses {
    if pair_misnamed(guess) is some(pair) and @is_worth_building(pair) {
      due = @due_once_confused(pair, @turn - 1)
      @mix_ups[pair] = MixUp { times: @times_confused(pair), due }
    }
  }

  guesses
}

// One wrong name may be a slip, and the drill brings in each amino acid by itself first.
fn Progress.is_worth_building(self, pair: Pair) -> Bool {
  @sight.times_misnamed(pair) > 1
    and @card(pair.first).standing() != :unseen
    and @card(pair.second).standing() != :unseen
}

// Those that are still confused come first, and then the most often confused or misnamed.
pub fn Progress.confused_pairs(self) -> List<Pair> {
  only_misnamed = @sight.misnamed.keys().filter(pair => not @mix_ups.has(pair))
  (@mix_ups.keys() + only_misnamed).sorted_by(
    pair => (not @is_unsettled(pair), -(@times_confused(pair) + @sight.times_misnamed(pair)))
  )
}

// Records any rounds at all, from a fresh start. The page doesn't call this. It's here for its
// claims, which say what each standing means without looking at a card's counts.
pub fn standing_after(rounds: [List<Answer>], acid: Acid) -> Standing {
  spec given = answers_for(acid, rounds.flat_map(it => it))
  claim (result == :known)
    == (given.size >= 2
      and is_from_memory(given[given.size - 1])
      and is_from_memory(given[given.size - 2]))
  claim (result == :shaky) == (given.last() is some(last) and is_miss(last))
  claim (result == :unseen) == given.is_empty()

  var progress = Progress()
  for at, round in rounds {
    invariant follows(
      Card {},
      answers_for(acid, rounds[..at].flat_map(it => it)),
      progress.card(acid),
    )

    progress.record_round(round)
  }

  progress.card(acid).standing()
}
