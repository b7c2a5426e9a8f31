// What the learner has shown in Name it. It's saved as part of their progress.
import json { Json }
import ../chemistry/acids { Acid }
import ../learning/pair { Pair }
import ./question { Guess, guesses_for }
import ./run { Run, Step }

const streak_to_know = 2

// A streak counts an amino acid's first showings in a row that were right.
pub type Sight {
  pub readonly run: Run? = none,
  streaks: Map<Acid, Size> = Map(),
  pub readonly misnamed: Map<Pair, Size> = Map(),
}

pub Sight is Json

pub fn Sight.new() -> Sight { Sight {} }

pub fn Sight.has_had_a_round(self) -> Bool { @streaks.size > 0 }

fn Sight.streak(self, acid: Acid) -> Int { @streaks.get(acid) else 0 }

pub fn Sight.knows(self, acid: Acid) -> Bool { @streak(acid) >= streak_to_know }

pub fn Sight.count_known(self) -> Int { Acid.all.count(acid => @knows(acid)) }

pub fn Sight.times_misnamed(self, pair: Pair) -> Int { @misnamed.get(pair) else 0 }

pub fn Sight.start_run(edit self, seed: u32) {
  // A run that's under way is never replaced, even from another tab.
  claim if old @run is some(run) and not run.is_over() {
    identical(self, old self)
  } else {
    @run is some(fresh) and fresh.rounds == 0 and identical(self, Sight { ..old self, run: @run })
  }

  if @run?.is_over() != false { @run = Run(seed) }
}

// Whether one of the pair was drawn, and it was given the other's name.
pub spec fn misnames(guess: Guess, pair: Pair) -> Bool {
  (guess.picture.acid == pair.first and guess.named == pair.second)
    or (guess.picture.acid == pair.second and guess.named == pair.first)
}

pub fn pair_misnamed(guess: Guess) -> Pair? {
  claim every pair: Pair { (result == pair) == misnames(guess, pair) }

  Pair(guess.picture.acid, try guess.wrong_name())
}

// Ends the round that was on screen, where the run was `seen`. It returns that round's guesses, or
// no guesses if the run has moved on since, as it may have in another tab.
pub fn Sight.record(edit self, seen: Run, names: [Acid]) -> List<Guess> {
  // A round is recorded once, since recording it moves the run on.
  claim if old @run == seen and not seen.is_over() {
    result == guesses_for(seen, names) and @run?.rounds == seen.rounds + 1
  } else {
    result.is_empty() and identical(self, old self)
  }

  // Each wrong name is counted once, between the right two names, and nothing else is counted.
  claim every pair: Pair {
    @times_misnamed(pair) == old @times_misnamed(pair) + result.count(it => misnames(it, pair))
  }

  // Only its own first showing changes whether one is known. That, and the last, have to be right.
  claim every acid: Acid {
    if not result.is_empty() and seen.step() == Step.first_showing(acid) {
      (@streak(acid) >= 1) == (names.first() == acid)
        and @knows(acid) == (names.first() == acid and old @streak(acid) >= 1)
    } else {
      @streak(acid) == old @streak(acid)
    }
  }

  // The run takes a first showing as missed just if it wasn't given its own name.
  claim if not result.is_empty() and seen.step() is some(:first_showing(acid)) {
    @run is some(now)
      and now.missed == if names.first() == acid { seen.missed } else { seen.missed + [acid] }
  }

  if @run != seen or seen.is_over() { return [] }
  guesses = guesses_for(seen, names)
  if seen.step() is some(:first_showing(acid)) {
    @streaks[acid] = if guesses[0].is_right() { @streak(acid) + 1 } else { 0 }
  }

  for guess in guesses {
    if pair_misnamed(guess) is some(pair) { @misnamed[pair] = @times_misnamed(pair) + 1 }
  }

  if edit @run is some(current) { current.advance(names.first()) }
  guesses
}
