import ../chemistry/notation { parse }
import ../naming/question { pictures_for }
import ../naming/sight { run_of }
import ./answer { Question }

fn answer(asked: Acid, built: Str, head_start: Int? = none) -> Answer {
  Answer { question: Question { acid: asked, head_start }, built: parse(built) }
}

test "building another amino acid is a mix-up, whichever way round" {
  var progress = Progress {}
  progress.record_round([answer(:leucine, "C(C)CC")])
  progress.record_round([answer(:isoleucine, "CC(C)C")])
  expect progress.mix_ups.keys() == [Pair(:isoleucine, :leucine)]
  expect progress.times_confused(Pair(:leucine, :isoleucine)) == 2
}

test "a near miss and giving up make it shaky, and aren't mix-ups" {
  var progress = Progress {}
  progress.record_round([answer(:lysine, "CCCN")])
  progress.record_round([Answer { question: Question { acid: :serine }, built: none }])
  expect progress.mix_ups.size == 0
  expect Standing.all.map(standing => progress.count(standing)) == [0, 0, 2, 18]
}

test "a trade of places is a miss, whether it's near what was asked or near another" {
  expect [Acid.methionine, :lysine].map(asked => answer(asked, "CSCC").outcome())
    == [:missed, :missed]
}

test "it takes two right answers in a row, with no help, to know one" {
  var progress = Progress {}, standings = List<Standing>()
  for (built, help) in [("CO", none), ("CN", none), ("CO", some(1)), ("CO", none), ("CO", none)] {
    progress.record_round([answer(:serine, built, head_start: help)])
    standings.push(progress.card(:serine).standing())
  }

  expect standings == [:learning, :shaky, :learning, :learning, :known]
  expect (progress.card(:serine).rights, progress.card(:serine).tries) == (4, 5)
}

test "a pair is settled by building both side by side with no help, until it's confused again" {
  pair = Pair(:serine, :cysteine)
  var progress = Progress {}
  progress.record_round([answer(:serine, "CS")])
  progress.record_round([answer(:serine, "CO")])
  progress.record_round([answer(:serine, "CO", head_start: 1), answer(:cysteine, "CS")])
  progress.record_round([answer(:serine, "CO"), answer(:cysteine, "CN")])
  expect progress.is_unsettled(pair)

  progress.record_round([answer(:serine, "CO"), answer(:cysteine, "CS")])
  expect not progress.is_unsettled(pair) and progress.times_confused(pair) == 1

  progress.record_round([answer(:serine, "CS"), answer(:cysteine, "CO")])
  expect progress.is_unsettled(pair) and progress.times_confused(pair) == 3
  expect json.try_decode<Progress>(json.encode(progress)) == progress
}

test "pairs are listed with the unsettled ones first, and then the most often confused" {
  (once, twice, settled) =
    (Pair(:serine, :alanine), Pair(:valine, :leucine), Pair(:lysine, :arginine))
  var progress = Progress { turn: 5 }
  progress.mix_ups[settled] = MixUp { times: 5, due: none }
  progress.mix_ups[once] = MixUp { times: 1, due: 3 }
  progress.mix_ups[twice] = MixUp { times: 2, due: 9 }
  expect progress.confused_pairs() == [twice, once, settled]
}

fn can_be_read(asked_at: Int, due: Int) -> Bool {
  template = `{"turn":3,"cards":[["serine",{"tries":1,"misses":1,"asked_at":ASKED}]],`
    + `"mix_ups":[[{"first":"serine","second":"alanine"},{"times":1,"due":DUE}]]}`
  saved = template.replace("ASKED", "{asked_at}").replace("DUE", "{due}")
  json.try_decode<Progress>(saved) is not none
}

test "saved progress is refused if it's dated too far ahead for the drill to reach" {
  expect can_be_read(3, 9)
  expect not can_be_read(4, 9) and not can_be_read(3, 10)
}

test "practicing a settled pair opens it again if either needs help or is missed" {
  pair = Pair(:serine, :cysteine)
  for first in [answer(:serine, "CN"), answer(:serine, "CO", head_start: 1)] {
    var progress = Progress()
    progress.record_round([answer(:serine, "CS")])
    progress.record_round([answer(:serine, "CO"), answer(:cysteine, "CS")])
    progress.record_round([first, answer(:cysteine, "CS")])
    expect progress.pair_due(pair) == 8 and progress.times_confused(pair) == 1
  }
}

// Plays Name it rightly up to the next first showing of `drawn`, and gives that one this name.
fn misname(edit progress: Progress, drawn: Acid, named: Acid) {
  loop {
    progress.start_naming(1)
    run = run_of(progress.sight)
    is_wanted = run.step() is some(:first_showing(acid)) and acid == drawn
    _ = progress.record_naming(run, pictures_for(run)
      .map(it => if is_wanted { named } else { it.acid }))
    if is_wanted { return }
  }
}

test "a pair's second wrong name opens it, even if it's been mixed up and settled" {
  pair = Pair(:serine, :cysteine)
  var progress = Progress()
  progress.record_round([answer(:serine, "CS")])
  progress.record_round([answer(:serine, "CO"), answer(:cysteine, "CS")])
  misname(edit progress, :serine, :cysteine)
  expect not progress.is_unsettled(pair)
  misname(edit progress, :cysteine, :serine)
  expect progress.pair_due(pair) == 3 and progress.times_confused(pair) == 1
  expect json.try_decode<Progress>(json.encode(progress)) == progress
}

test "a wrong name brings a waiting pair forward, and never puts it off" {
  pair = Pair(:serine, :cysteine)
  var progress = Progress()
  progress.record_round([answer(:serine, "CS")])
  progress.record_round([answer(:serine, "CN"), answer(:cysteine, "CS")])
  misname(edit progress, :serine, :cysteine)
  expect progress.pair_due(pair) == 7
  misname(edit progress, :serine, :cysteine)
  expect progress.pair_due(pair) == 3
  for _ in 0..5 { progress.record_round([answer(:alanine, "C")]) }
  misname(edit progress, :serine, :cysteine)
  expect progress.pair_due(pair) == 3
}

test "a misnamed pair isn't opened by the drill's asking both, but by the next wrong name" {
  pair = Pair(:serine, :cysteine)
  var progress = Progress()
  progress.record_round([answer(:serine, "CO")])
  for _ in 0..2 { misname(edit progress, :serine, :cysteine) }
  progress.record_round([answer(:cysteine, "CS")])
  expect not progress.mix_ups.has(pair) and progress.confused_pairs() == [pair]
  misname(edit progress, :serine, :cysteine)
  expect progress.pair_due(pair) == 3
}

test "practice treats a pair that's only been misnamed as a settled one" {
  pair = Pair(:serine, :cysteine)
  for (built, times, due) in [("CO", 0, none), ("CN", 0, some(Size(6))), ("CS", 1, some(Size(2)))] {
    var progress = Progress()
    misname(edit progress, :serine, :cysteine)
    progress.record_round([answer(:serine, built), answer(:cysteine, "CS")])
    expect progress.mix_ups.get(pair) == MixUp { times: Size(times), due }
  }
}

test "pairs are sorted by the sum of their mix-ups and wrong names" {
  (built, named, both) =
    (Pair(:serine, :alanine), Pair(:valine, :leucine), Pair(:lysine, :arginine))
  var progress = Progress()
  progress.mix_ups[built] = MixUp { times: 2, due: none }
  progress.mix_ups[both] = MixUp { times: 2, due: none }
  for _ in 0..3 { misname(edit progress, :valine, :leucine) }
  for _ in 0..2 { misname(edit progress, :lysine, :arginine) }
  expect progress.confused_pairs() == [both, named, built]
}
