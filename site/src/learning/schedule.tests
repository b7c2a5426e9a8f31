import ./answer { Answer }
import ./help { Help }

// Plays the next round. The learner builds whichever amino acid `recall` takes each question for.
fn play(edit progress: Progress, recall: fn(Acid) -> Acid?) -> Topic {
  topic = next_topic(progress)
  answers = topic.acids().map(acid => Answer {
    question: question_for(progress, acid, :mixed),
    built: recall(acid).map(it => it.usual_drawing()),
  })

  progress.record_round(answers)
  topic
}

test "a learner who's always right knows all twenty within 60 rounds, and never gets a repeat" {
  var progress = Progress(), topics = List<Topic>()
  for _ in 0..60 { topics.push(play(edit progress, acid => acid)) }
  expect progress.count(:known) == 20
  expect every at in 1..60 { topics[at] != topics[at - 1] }
}

test "a confused pair returns after one other round, and again until it's told apart unaided" {
  var progress = Progress()
  _ = play(edit progress, _ => :cysteine)

  pair = Pair(:serine, :cysteine)
  var pair_turns = List<Int>()
  for turn in 1..60 {
    if play(edit progress, acid => acid) == :two(pair) { pair_turns.push(turn) }
  }

  expect pair_turns == [2, 8]
}

test "a missed amino acid returns after two other rounds, with more help each time" {
  var progress = Progress(), helps = List<(Int, Help)>()
  for turn in 0..7 {
    question = question_for(progress, :serine, :mixed)
    if play(edit progress, acid => if acid == :serine { none } else { acid }) == :one(:serine) {
      helps.push((turn, question.help))
    }
  }

  expect helps == [(0, :unaided), (3, :head_start(1)), (6, :head_start(1))]
  expect [Size(1), 2, 9].map(misses => help_after_misses(:tryptophan, misses).atoms_given())
    == [5, 7, 7]
}

test "whatever went wrong before, right answers clear it all" (mistakes: List<Acid?>) {
  var progress = Progress()
  for mistake in mistakes.first_items(20) { _ = play(edit progress, _ => mistake) }
  for _ in 0..200 { _ = play(edit progress, acid => acid) }
  expect progress.count(:known) == 20
  expect not progress.mix_ups.keys().any(pair => progress.is_unsettled(pair))
}

test "a mixed drill asks by name and then by letter" {
  cues = [0, 1, 2].map(streak => cue_for(Card { streak }, :mixed))
  expect cues == [:name, :letter, :name]
}

test "a pair that keeps being confused comes back, however long the queue of reviews is" {
  var progress = Progress()
  queue = [Acid.leucine, :serine, :valine, :lysine, :isoleucine, :proline, :tyrosine, :alanine]
  for acid in queue {
    progress.record_round([Answer { question: Question { acid }, built: none }])
  }

  // Leucine and isoleucine are always swapped, and nothing else is remembered at all.
  var topics = List<Topic>()
  for _ in 0..40 {
    topics.push(play(edit progress, acid => match acid {
      :leucine => :isoleucine
      :isoleucine => :leucine
      else => none
    }))
  }

  // Six of the seven others fell due before it. It ties with alanine, and a pair wins a tie.
  expect topics.find(:two(Pair(:leucine, :isoleucine))) == 7
}

test "each right answer from memory lengthens the rest, and a miss starts it over" {
  var progress = Progress(), rests = List<Int>()
  for is_right in [true, true, true, true, false, true, true] {
    question = question_for(progress, :serine, :names)
    built = if is_right { some(Acid.serine.usual_drawing()) } else { none }
    asked_at = progress.turn
    progress.record_round([Answer { question, built }])
    rests.push((due_turn(progress, :one(:serine)) else panic("it was asked")) - asked_at)
  }

  expect rests == [10, 25, 60, 60, 3, 4, 10]
}

test "a pair's wait is just the reviews that fell due before it" {
  var progress = Progress()
  for acid in [Acid.valine, :lysine, :proline] {
    progress.record_round([answer_to(progress, acid, none)])
  }

  progress.record_round([answer_to(progress, :serine, Acid.cysteine.usual_drawing())])
  progress.record_round([answer_to(progress, :glycine, none)])
  expect asked_before(:two(Pair(:serine, :cysteine)), progress, List.filled(9, (none, none)))
    == [:one(:valine), :one(:lysine)]
}
