// What the learner has shown of one amino acid in the drill.
import ./answer { Answer, is_from_memory, is_miss }

const streak_to_know = 2

// `streak` counts the right answers in a row that had no help, and `misses` the wrong ones in a
// row.
pub data Card {
  tries: Size = 0,
  rights: Size = 0,
  streak: Size = 0,
  misses: Size = 0,
  asked_at: Size = 0,
}

pub table Standing | label: Str {
  known            | "Known"
  learning         | "Learning"
  shaky            | "Shaky"
  unseen           | "Not yet asked"
}

pub fn Card.standing(self) -> Standing {
  if @misses > 0 { return :shaky }
  if @tries == 0 { return :unseen }
  if @streak >= streak_to_know { :known } else { :learning }
}

pub fn Card.after(self, is_right: Bool, had_help: Bool, turn: Size) -> Card {
  Card {
    tries: @tries + 1,
    rights: @rights + if is_right { 1 } else { 0 },
    streak: if is_right and not had_help { @streak + 1 } else { 0 },
    misses: if is_right { 0 } else { @misses + 1 },
    asked_at: turn,
  }
}

// Whether `now` is what a card should say after these answers for its amino acid, the newest last.
pub spec fn follows(earlier: Card, answers: [Answer], now: Card) -> Bool {
  last = answers.last() else return now == earlier
  (was_from_memory, was_miss) = if answers.size == 1 {
    (earlier.streak >= 1, earlier.misses >= 1)
  } else {
    (is_from_memory(answers[answers.size - 2]), is_miss(answers[answers.size - 2]))
  }

  now.tries == earlier.tries + answers.size
    and now.rights == earlier.rights + answers.count(answer => not is_miss(answer))
    and (now.streak >= 1) == is_from_memory(last)
    and (now.streak >= 2) == (is_from_memory(last) and was_from_memory)
    and (now.misses >= 1) == is_miss(last)
    and (now.misses >= 2) == (is_miss(last) and was_miss)
}
