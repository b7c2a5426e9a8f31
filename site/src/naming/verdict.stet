// What the learner is told about the names that they gave.
import ../chemistry/acids { Acid }
import ../learning/feedback { Verdict }
import ./question { Guess, Picture }
import ./run { Step }

// `side` is 0 for the left picture of a pair, and 1 for the right.
pub fn verdict(guess: Guess, step: Step, side: Int) -> Verdict {
  claim (result.tone == :right) == guess.is_right()
  claim (result.tone == :shown) == (guess.named is none)

  drawn = guess.picture.acid.name
  consequence = match step {
    :first_showing(_) => after_first_showing(guess)
    :return_of(miss) if miss.taken_for is none => "That was its second look in this run."
    :return_of(_) => if side == 0 { "It was on the left." } else { "It was on the right." }
  }

  named = guess.named
    else return Verdict { tone: :shown, headline: "This is {drawn}.", consequence }
  if guess.is_right() {
    return Verdict { tone: :right, headline: "Yes, that's {drawn}.", consequence }
  }

  Verdict { tone: :wrong, headline: "That's {drawn}, not {named.name}.", consequence }
}

fn after_first_showing(guess: Guess) -> Text {
  if guess.is_right() { return "You named it on sight." }
  if guess.named is none {
    return "It will come back soon, with four names to choose from."
  }

  "The two will come back side by side."
}

// What a report says of a picture, and which amino acid it draws beside that, if any.
pub data Finding { verdict: Verdict, picture: Picture, beside: Acid? }

// A round has a finding for each picture, except that a pair gets just one if both are right.
pub fn findings_for(guesses: [Guess], step: Step) -> List<Finding> {
  if guesses is [left, right] and left.is_right() and right.is_right() {
    both_right = Verdict {
      tone: :right,
      headline: "Yes, both are right.",
      consequence: "You told them apart on sight.",
    }

    return [Finding { verdict: both_right, picture: left.picture, beside: right.picture.acid }]
  }

  List.filled_by(guesses.size, side => Finding {
    verdict: verdict(guesses[side], step, side),
    picture: guesses[side].picture,
    beside: guesses[side].wrong_name(),
  })
}
