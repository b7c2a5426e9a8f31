// What the learner is told about an answer.
import ../chemistry/acids { Acid }
import ../chemistry/comparison { Tier, compare, compare_with_all, true_tier }
import ../chemistry/structure { Structure }
import ./answer { Answer }
import ./help { help_after_misses }
import ./pair { Pair }
import ./progress { Progress }

pub type Tone = right | near | wrong | shown

// `consequence` says what the drill will do about it.
pub data Verdict { tone: Tone, headline: Text, consequence: Text }

// The answer has already been recorded in `progress`.
pub fn verdict(answer: Answer, progress: Progress) -> Verdict {
  claim (result.tone == :right) == (answer.outcome() == :right)
  claim (result.tone == :shown) == (answer.built is none)
  claim (result.tone == :near)
    == (answer.outcome() == :missed
      and answer.built is some(built)
      and true_tier(built, answer.question.acid) != :far)

  asked = answer.question.acid
  built = answer.built else return Verdict {
    tone: :shown,
    headline: "This is {asked.name}.",
    consequence: return_with_help(asked),
  }

  match answer.outcome() {
    :right => Verdict {
      tone: :right,
      headline: "Yes, that's {asked.name}.",
      consequence: after_right(answer, progress),
    }
    :mixed_up(other) => Verdict {
      tone: :wrong,
      headline: "That's {other.name}, not {asked.name}.",
      consequence: after_mix_up(progress.times_confused(Pair(asked, other))),
    }
    :missed => {
      (tone, headline) = name_the_miss(built, asked)
      Verdict { tone, headline, consequence: return_with_help(asked) }
    }
  }
}

// A pair gets a single verdict if both were right or both were shown. Otherwise each gets its own.
pub fn pair_verdict(answers: [Answer], pair: Pair, progress: Progress) -> Verdict? {
  require answers.size == 2
  claim (result?.tone == :right) == answers.all(answer => answer.outcome() == :right)
  claim (result?.tone == :shown) == answers.all(answer => answer.built is none)
  claim result?.tone != :near and result?.tone != :wrong

  if answers.all(answer => answer.built is none) {
    headline = "Here are {pair.first.name} and {pair.second.name}."
    return Verdict { tone: :shown, headline, consequence: "They'll come back, with help." }
  }

  if answers.any(answer => answer.outcome() != :right) { return none }
  consequence = if progress.is_unsettled(pair) {
    "They'll come back together, for you to build with no help."
  } else {
    "You've told them apart, so that mix-up is settled."
  }

  Verdict { tone: :right, headline: "Yes, both are right.", consequence }
}

// A slip from the right answer is the kindest reading, so that's tried before a slip from another.
fn read_the_miss(built: Structure, asked: Acid) -> (Acid, Tier) {
  claim result.1 == true_tier(built, result.0)
  claim if true_tier(built, asked) != :far {
    result.0 == asked
  } else {
    every acid: Acid { Int(result.1) <= Int(true_tier(built, acid)) }
  }

  to_asked = compare(built, asked)
  nearest = if to_asked.closeness == :apart { compare_with_all(built)[0] } else { to_asked }
  (nearest.acid, nearest.closeness.tier())
}

fn name_the_miss(built: Structure, asked: Acid) -> (Tone, Text) {
  (nearest, tier) = read_the_miss(built, asked)
  match (tier, nearest == asked) {
    (:bonds_off, true) => (:near, "{asked.label}'s atoms, but not its bonds.")
    (:atom_off | :atom_traded, true) => (:near, "One atom off {asked.name}.")
    (:bonds_off, false) => (:wrong, "Not {asked.name}, but nearly {nearest.name}.")
    (:atom_off | :atom_traded, false) =>
      (:wrong, "Not {asked.name}, but one atom off {nearest.name}.")
    else => (:wrong, "That isn't {asked.name}.")
  }
}

fn after_right(answer: Answer, progress: Progress) -> Text {
  if answer.question.has_help() { return "Next time you'll get no help with it." }
  if progress.card(answer.question.acid).standing() == :known { return "You know this one." }
  "Once more from memory, and it counts as known."
}

fn after_mix_up(times: Int) -> Text {
  count = if times <= 1 { "Noted as a mix-up." } else { "You've mixed these up {times} times." }
  "{count} The two will come back side by side."
}

fn return_with_help(acid: Acid) -> Text {
  help = if help_after_misses(acid, 1) == :clue { "with a clue" } else { "partly built" }
  "It will come back soon, {help}."
}
