import ../naming/question { pictures_for }
import ../naming/sight { run_of }

// Plays Name it rightly up to the next first showing of `drawn`, and gives that one this name.
fn misname(edit progress: Progress, drawn: Acid, named: Acid) {
  loop {
    progress.start_naming(1)
    run = run_of(progress.sight)
    is_wanted = run.step() is some(:first_showing(acid)) and acid == drawn
    _ = progress.record_naming(run, pictures_for(run)
      .map(it => if is_wanted { named } else { it.acid }))
    if is_wanted { return }
  }
}

test "a pair's second wrong name opens it, even if it's been mixed up and settled" {
  pair = Pair(:serine, :cysteine)
  var progress = Progress()
  progress.record_round([answer(:serine, "CS")])
  progress.record_round([answer(:serine, "CO"), answer(:cysteine, "CS")])
  misname(edit progress, :serine, :cysteine)
  expect not progress.is_unsettled(pair)
  misname(edit progress, :cysteine, :serine)
  expect progress.pair_due(pair) == 3 and progress.times_confused(pair) == 1
  expect json.try_decode<Progress>(json.encode(progress)) == progress
}

test "a wrong name brings a waiting pair forward, and never puts it off" {
  pair = Pair(:serine, :cysteine)
  var progress = Progress()
  progress.record_round([answer(:serine, "CS")])
  progress.record_round([answer(:serine, "CN"), answer(:cysteine, "CS")])
  misname(edit progress, :serine, :cysteine)
  expect progress.pair_due(pair) == 7
  misname(edit progress, :serine, :cysteine)
  expect progress.pair_due(pair) == 3
  for _ in 0..5 { progress.record_round([answer(:alanine, "C")]) }
  misname(edit progress, :serine, :cysteine)
  expect progress.pair_due(pair) == 3
}

test "a misnamed pair isn't opened by the drill's asking both, but by the next wrong name" {
  pair = Pair(:serine, :cysteine)
  var progress = Progress()
  progress.record_round([answer(:serine, "CO")])
  for _ in 0..2 { misname(edit progress, :serine, :cysteine) }
  progress.record_round([answer(:cysteine, "CS")])
  expect not progress.mix_ups.has(pair) and progress.confused_pairs() == [pair]
  misname(edit progress, :serine, :cysteine)
  expect progress.pair_due(pair) == 3
}

test "practice treats a pair that's only been misnamed as a settled one" {
  pair = Pair(:serine, :cysteine)
  for (built, times, due) in [("CO", 0, none), ("CN", 0, some(Size(6))), ("CS", 1, some(Size(2)))] {
    var progress = Progress()
    misname(edit progress, :serine, :cysteine)
    progress.record_round([answer(:serine, built), answer(:cysteine, "CS")])
    expect progress.mix_ups.get(pair) == MixUp { times: Size(times), due }
  }
}

test "pairs are sorted by the sum of their mix-ups and wrong names" {
  (built, named, both) =
    (Pair(:serine, :alanine), Pair(:valine, :leucine), Pair(:lysine, :arginine))
  var progress = Progress()
  progress.mix_ups[built] = MixUp { times: 2, due: none }
  progress.mix_ups[both] = MixUp { times: 2, due: none }
  for _ in 0..3 { misname(edit progress, :valine, :leucine) }
  for _ in 0..2 { misname(edit progress, :lysine, :arginine) }
  expect progress.confused_pairs() == [both, named, built]
}
