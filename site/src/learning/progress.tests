import ../chemistry/notation { parse }
import ./answer { Question }
import ./help { Help }

fn answer(asked: Acid, built: Str, help: Help = :unaided) -> Answer {
  Answer { question: Question { acid: asked, help }, built: parse(built) }
}

test "building another amino acid is a mix-up, whichever way round" {
  var progress = Progress {}
  progress.record_round([answer(:leucine, "C(C)CC")])
  progress.record_round([answer(:isoleucine, "CC(C)C")])
  expect progress.mix_ups.keys() == [Pair(:isoleucine, :leucine)]
  expect progress.times_confused(Pair(:leucine, :isoleucine)) == 2
}

test "a near miss and giving up make it shaky, and aren't mix-ups" {
  var progress = Progress {}
  progress.record_round([answer(:lysine, "CCCN")])
  progress.record_round([Answer { question: Question { acid: :serine }, built: none }])
  expect progress.mix_ups.size == 0
  expect Standing.all.map(standing => progress.count(standing)) == [0, 0, 2, 18]
}

test "a trade of places is a miss, whether it's near what was asked or near another" {
  expect [Acid.methionine, :lysine].map(asked => answer(asked, "CSCC").outcome())
    == [:missed, :missed]
}

test "it takes two right answers in a row, with no help, to know one" {
  var progress = Progress {}, standings = List<Standing>()
  for (built, help) in [
    ("CO", Help.unaided),
    ("CN", :unaided),
    ("CO", :head_start(1)),
    ("CO", :unaided),
    ("CO", :unaided),
  ] {
    progress.record_round([answer(:serine, built, help: help)])
    standings.push(progress.card(:serine).standing())
  }

  expect standings == [:learning, :shaky, :learning, :learning, :known]
  expect (progress.card(:serine).rights, progress.card(:serine).tries) == (4, 5)
}

test "a pair is settled by building both side by side with no help, until it's confused again" {
  pair = Pair(:serine, :cysteine)
  var progress = Progress {}
  progress.record_round([answer(:serine, "CS")])
  progress.record_round([answer(:serine, "CO")])
  progress.record_round([answer(:serine, "CO", help: :head_start(1)), answer(:cysteine, "CS")])
  progress.record_round([answer(:serine, "CO"), answer(:cysteine, "CN")])
  expect progress.is_unsettled(pair)

  progress.record_round([answer(:serine, "CO"), answer(:cysteine, "CS")])
  expect not progress.is_unsettled(pair) and progress.times_confused(pair) == 1

  progress.record_round([answer(:serine, "CS"), answer(:cysteine, "CO")])
  expect progress.is_unsettled(pair) and progress.times_confused(pair) == 3
  expect json.try_decode<Progress>(json.encode(progress)) == progress
}

test "pairs are listed with the unsettled ones first, and then the most often confused" {
  (once, twice, settled) =
    (Pair(:serine, :alanine), Pair(:valine, :leucine), Pair(:lysine, :arginine))
  var progress = Progress { turn: 5 }
  progress.mix_ups[settled] = MixUp { times: 5, due: none }
  progress.mix_ups[once] = MixUp { times: 1, due: 3 }
  progress.mix_ups[twice] = MixUp { times: 2, due: 9 }
  expect progress.confused_pairs() == [twice, once, settled]
}

fn can_be_read(asked_at: Int, due: Int) -> Bool {
  template = `{"turn":3,"cards":[["serine",{"tries":1,"misses":1,"asked_at":ASKED}]],`
    + `"mix_ups":[[{"first":"serine","second":"alanine"},{"times":1,"due":DUE}]]}`
  saved = template.replace("ASKED", "{asked_at}").replace("DUE", "{due}")
  json.try_decode<Progress>(saved) is not none
}

test "saved progress is refused if it's dated too far ahead for the drill to reach" {
  expect can_be_read(3, 9)
  expect not can_be_read(4, 9) and not can_be_read(3, 10)
}

test "practicing a settled pair opens it again if either needs help or is missed" {
  pair = Pair(:serine, :cysteine)
  for first in [answer(:serine, "CN"), answer(:serine, "CO", help: :head_start(1))] {
    var progress = Progress()
    progress.record_round([answer(:serine, "CS")])
    progress.record_round([answer(:serine, "CO"), answer(:cysteine, "CS")])
    progress.record_round([first, answer(:cysteine, "CS")])
    expect progress.pair_due(pair) == 8 and progress.times_confused(pair) == 1
  }
}
