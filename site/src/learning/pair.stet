// Two amino acids that have been taken for each other.
import ../chemistry/acids { Acid }
import ./answer { Answer }

// Two different amino acids, in a fixed order, so that it doesn't matter which was taken for which.
pub data Pair { first: Acid, second: Acid } where Int(first) < Int(second)

pub fn Pair.new(a: Acid, b: Acid) -> Pair {
  require a != b
  claim (result.first, result.second) == (a, b) or (result.first, result.second) == (b, a)

  if Int(a) < Int(b) { Pair { first: a, second: b } } else { Pair { first: b, second: a } }
}

// `due` is the turn at which the pair should come back. It's none once they've been told apart. A
// pair that's only been misnamed has no MixUp until it's opened or practiced.
pub data MixUp { times: Size, due: Size? }

// Whether one of the pair was asked for, and the other was built.
pub spec fn confuses(answer: Answer, pair: Pair) -> Bool {
  (answer.question.acid == pair.first and answer.outcome() == :mixed_up(pair.second))
    or (answer.question.acid == pair.second and answer.outcome() == :mixed_up(pair.first))
}

pub fn pair_asked(answers: [Answer]) -> Pair? {
  claim every pair: Pair {
    (result == pair)
      == (answers.size == 2
        and answers.any(it => it.question.acid == pair.first)
        and answers.any(it => it.question.acid == pair.second))
  }

  [a, b] = answers else return none
  if a.question.acid == b.question.acid { none } else { Pair(a.question.acid, b.question.acid) }
}
