// A question, and how the answer to it is judged.
import ../chemistry/acids { Acid }
import ../chemistry/identity { identify, is_drawing_of, is_exactly }
import ../chemistry/structure { Structure }
import ./help { Help }

// What the learner is given to go on.
pub type Cue = name | letter

// `help` is what it came with, or what hints have raised that to.
pub data Question { key acid: Acid, cue: Cue = :name, help: Help = :unaided }

pub fn Question.has_help(self) -> Bool { @help != :unaided }

pub fn Question.next_hint(self) -> Help? { @help.next_step(@acid) }

// `built` is none if the learner asked to be shown.
pub data Answer { question: Question, built: Structure? }

pub type Outcome = right | mixed_up(other: Acid) | missed

pub fn Answer.outcome(self) -> Outcome {
  claim if @built is none { result == :missed }
  claim if @built is some(built) {
    match result {
      :right => is_drawing_of(built, @question.acid)
      :mixed_up(other) => is_drawing_of(built, other) and not is_drawing_of(built, @question.acid)
      :missed => every acid: Acid { not is_drawing_of(built, acid) }
    }
  }

  built = @built else return :missed
  if is_exactly(built, @question.acid) { return :right }
  if identify(built) is some(other) { :mixed_up(other) } else { :missed }
}

pub spec fn is_from_memory(answer: Answer) -> Bool {
  answer.outcome() == :right and not answer.question.has_help()
}

pub spec fn is_miss(answer: Answer) -> Bool { answer.outcome() != :right }
