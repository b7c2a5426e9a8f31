// Chooses what to ask next, and how much help to give.
import json { Json }
import ../chemistry/acids { Acid }
import ../chemistry/structure { Structure }
import ./answer { Answer, Cue, Question }
import ./card { Card }
import ./help { help_after_misses }
import ./pair { Pair }
import ./progress { Progress }

pub type Topic = one(Acid) | two(Pair)

pub fn Topic.acids(self) -> List<Acid> {
  match self {
    :one(acid) => [acid]
    :two(pair) => [pair.first, pair.second]
  }
}

// The longer the streak, the more turns go by before an amino acid is asked again.
table rest_after(streak: Int) -> Int {
  0    => 4
  1    => 10
  2    => 25
  else => 60
}

const rest_when_shaky = 3

// It's none for an amino acid that's never been asked, and for a pair that isn't confused.
pub fn due_turn(progress: Progress, topic: Topic) -> Int? {
  claim if topic is :two(pair) { (result is not none) == progress.is_unsettled(pair) }
  claim if topic is :one(acid) {
    (result is none) == (progress.card(acid).standing() == :unseen)
  }

  // Nothing is ever far off, and the better an amino acid is known, the longer it rests.
  claim if result is some(due) {
    match topic {
      :two(pair) => due == progress.pair_due(pair) and due <= progress.turn + 6
      :one(acid) => {
        rest = due - progress.card(acid).asked_at
        due <= progress.turn + 60 and match progress.card(acid).standing() {
          :shaky => rest == 3
          :learning => 4 <= rest <= 10
          else => 25 <= rest <= 60
        }
      }
    }
  }

  match topic {
    :two(pair) => try progress.pair_due(pair)
    :one(acid) => {
      card = progress.card(acid)
      match card.standing() {
        :unseen => none
        :shaky => card.asked_at + rest_when_shaky
        else => card.asked_at + rest_after(card.streak)
      }
    }
  }
}

spec fn is_due(progress: Progress, topic: Topic) -> Bool {
  due_turn(progress, topic) is some(due) and due <= progress.turn
}

spec fn is_new(progress: Progress, acid: Acid) -> Bool { progress.card(acid).standing() == :unseen }

// Reviews come before anything new, so a learner who's struggling isn't given more to hold.
pub fn next_topic(progress: Progress) -> Topic {
  // Whatever is due is never passed over for something that has waited less.
  claim every topic: Topic {
    if due_turn(progress, topic) is some(due) and due <= progress.turn {
      due_turn(progress, result) is some(chosen) and chosen <= due
    }
  }

  claim if result is :two(pair) { progress.is_unsettled(pair) }

  // With nothing due, it's the first that's never been asked, or else the one asked longest ago.
  claim if every topic: Topic { not is_due(progress, topic) } {
    result is :one(chosen)
      and if any acid: Acid { is_new(progress, acid) } {
        is_new(progress, chosen)
          and every acid: Acid { Int(acid) >= Int(chosen) or not is_new(progress, acid) }
      } else {
        every acid: Acid {
          progress.card(chosen).asked_at <= progress.card(acid).asked_at
        }
      }
  }

  if earliest_due(progress) is some((topic, due)) and due <= progress.turn { return topic }
  unseen = Acid.all.first_where(acid => progress.card(acid).standing() == :unseen)
  longest_ago = Acid.all.min_by(acid => progress.card(acid).asked_at)
  :one(unseen else longest_ago else panic("there are twenty"))
}

// A pair wins a tie.
fn earliest_due(progress: Progress) -> (Topic, Int)? {
  claim if result is some((topic, due)) { due_turn(progress, topic) == due }
  claim every topic: Topic {
    if due_turn(progress, topic) is some(due) { result is some((_, earliest)) and earliest <= due }
  }

  topics =
    progress.mix_ups.keys().map(pair => Topic.two(pair)) + Acid.all.map(acid => Topic.one(acid))
  topic = try topics.min_by(it => due_turn(progress, it) else Int.max_value())
  (topic, try due_turn(progress, topic))
}

pub table Asking | label: Str {
  mixed          | "Both"
  names          | "Names"
  letters        | "Letters"
}

pub Asking is Json

pub fn question_for(progress: Progress, acid: Acid, asking: Asking) -> Question {
  claim result.acid == acid
  claim result.has_help() == (progress.card(acid).standing() == :shaky)

  // The help is half of its atoms, or three quarters after another miss, rounded down.
  claim if result.has_help() {
    (given, atoms) = (result.help.atoms_given(), acid.usual_drawing().side_size())
    given == if progress.card(acid).misses >= 2 { atoms * 3 / 4 } else { atoms / 2 }
  }

  card = progress.card(acid)
  Question { acid, cue: cue_for(card, asking), help: help_after_misses(acid, card.misses) }
}

// Names and letters take turns, so an amino acid that's known has been built from each.
fn cue_for(card: Card, asking: Asking) -> Cue {
  match asking {
    :names => :name
    :letters => :letter
    :mixed => if card.streak % 2 == 1 { :letter } else { :name }
  }
}

// Whether a round on `topic` brings `awaited` back. An amino acid comes back in a pair too.
fn brings_back(topic: Topic, awaited: Topic) -> Bool {
  topic == awaited or (awaited is :one(acid) and topic.acids().has(acid))
}

// Plays the drill until something that's due comes back, and returns what was asked before it. Each
// of `builds` is whatever the learner puts on a round's boards. The page doesn't call this. It's
// here for its claims: nothing is asked twice during the wait, so no learner can make it go on for
// ever.
pub fn asked_before(
  awaited: Topic,
  start: Progress,
  builds: [(Structure?, Structure?)],
) -> List<Topic> {
  require due_turn(start, awaited) is some(turn) and turn <= start.turn
  claim result.all_distinct(topic => topic)
  claim result.size < 210  // There are 20 amino acids, and 190 pairs.

  var progress = start, asked = List<Topic>()
  for (left, right) in builds {
    invariant progress.turn >= start.turn
    invariant due_turn(progress, awaited) is some(due) and due <= start.turn
    invariant every topic in asked { (due_turn(progress, topic) else start.turn + 1) > start.turn }
    invariant asked.all_distinct(topic => topic) and not asked.has(awaited)

    topic = next_topic(progress)
    if brings_back(topic, awaited) { break }
    answers = match topic {
      :one(acid) => [answer_to(progress, acid, left)].list()
      :two(pair) =>
        [answer_to(progress, pair.first, left), answer_to(progress, pair.second, right)].list()
    }

    progress.record_round(answers)
    asked.push(topic)
  }

  proof pigeonhole_in_range(asked + [awaited], topic => topic_number(topic), 0, 210)
  asked
}

fn answer_to(progress: Progress, acid: Acid, built: Structure?) -> Answer {
  Answer { question: question_for(progress, acid, :mixed), built }
}

// Gives each topic its own number below 210.
spec fn topic_number(topic: Topic) -> Int {
  (low, high) = match topic {
    :one(acid) => (Int(acid), Int(acid))
    :two(pair) => (Int(pair.first), Int(pair.second))
  }

  // This folds the triangle of pairs into a rectangle of 10 by 21.
  if high >= 10 { (high - 10) * 21 + low } else { (9 - high) * 21 + 20 - low }
}
