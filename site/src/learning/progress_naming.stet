// What Name it does to the learner's progress. All that it can do to the drill is to open a pair.
part of progress

pub fn Progress.start_naming(edit self, seed: u32) {
  claim identical(self, Progress { ..old self, sight: @sight })

  @sight.start_run(seed)
}

// Records a round of Name it, and returns its guesses, as `Sight.record` does.
pub fn Progress.record_naming(edit self, seen: Run, names: [Acid]) -> List<Guess> {
  claim if old @sight.run == seen and not seen.is_over() { result == guesses_for(seen, names) }
  claim every pair: Pair {
    @sight.times_misnamed(pair)
      == old @sight.times_misnamed(pair) + result.count(it => misnames(it, pair))
  }

  // Naming never changes an amino acid's standing or rest in the drill, or counts as a mix-up.
  claim @turn == old @turn and identical(@cards, old @cards)
  claim every pair: Pair { @times_confused(pair) == old @times_confused(pair) }

  // It never settles a pair, or puts off its return.
  claim every pair: Pair {
    if old @pair_due(pair) is some(due) { @pair_due(pair) is some(new_due) and new_due <= due }
  }

  // A pair is opened just by a wrong name that isn't its first, once the drill has asked both. It's
  // then due after one other round, unless it was already due sooner.
  claim every pair: Pair {
    if result.any(it => misnames(it, pair))
        and @sight.times_misnamed(pair) >= 2
        and @card(pair.first).standing() != :unseen
        and @card(pair.second).standing() != :unseen {
      @pair_due(pair) == min(old @pair_due(pair) else @turn + 1, @turn + 1)
    } else {
      @mix_ups.get(pair) == (old @mix_ups).get(pair)
    }
  }

  guesses = @sight.record(seen, names)
  for guess in guesses {
    if pair_misnamed(guess) is some(pair) and @is_worth_building(pair) {
      due = @due_once_confused(pair, @turn - 1)
      @mix_ups[pair] = MixUp { times: @times_confused(pair), due }
    }
  }

  guesses
}

// One wrong name may be a slip, and the drill brings in each amino acid by itself first.
fn Progress.is_worth_building(self, pair: Pair) -> Bool {
  @sight.times_misnamed(pair) > 1
    and @card(pair.first).standing() != :unseen
    and @card(pair.second).standing() != :unseen
}
