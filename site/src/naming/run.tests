// A first showing is written as its place in the run's order, and its return as that with an r.
fn outline(seed: u32, missed_rounds: [Int]) -> Text {
  var run = Run(seed), words = List<Text>()
  while run.step() is some(step) {
    (acid, mark) = match step {
      :first_showing(acid) => (acid, "")
      :return_of(miss) => (miss.acid, "r")
    }

    words.push("{(run.order.find(acid) else panic("it has all twenty")) + 1}{mark}")
    run.advance(if missed_rounds.has(words.size) { none } else { acid })
  }

  words.join(" ")
}

test "a miss returns once, after three other rounds, even if it's missed again" (seed: u32) {
  expect outline(seed, []) == "1 2 3 4 5 6 7 8 9 10 11 12 13 14 15 16 17 18 19 20"
  expect outline(seed, [3, 7]) == "1 2 3 4 5 6 3r 7 8 9 10 11 12 13 14 15 16 17 18 19 20"
  expect outline(seed, [1, 3, 6]).starts_with("1 2 3 4 1r 5 3r 6 7 5r 8 9")
}

test "when no first showings are left, the returns follow at once, oldest first" (seed: u32) {
  expect outline(seed, [20]).ends_with("19 20 20r")
  expect outline(seed, [18, 20]).ends_with("17 18 19 20 18r 20r")
}

test "missing everything takes 40 rounds, in fours" {
  expect outline(1, List.filled_by(40, at => at + 1))
    == "1 2 3 4 1r 2r 3r 4r 5 6 7 8 5r 6r 7r 8r 9 10 11 12 9r 10r 11r 12r "
      + "13 14 15 16 13r 14r 15r 16r 17 18 19 20 17r 18r 19r 20r"
}

test "any amino acid can come first, or last" {
  orders = List.filled_by(300, seed => Run(u32(seed)).order)
  for at in [0, 19] { expect Set.of(orders.map(order => order[at])).size == 20 }
}

test "a run is the same if it's saved and read back after every round" (
  seed: u32,
  answers: List<Acid?>,
) {
  var run = Run(seed), steps = List<Step>()
  padded = answers + List.filled(41, none)
  while run.step() is some(step) {
    run.advance(padded[steps.size])
    steps.push(step)
    run = json.decode<Run>(json.encode(run))
  }

  expect steps == steps_taken(seed, padded) and steps.size == 20 + run.missed.size
  expect Acid.all.all(acid => steps.count(it => it == :first_showing(acid)) == 1)
}

test "a saved run is refused if it repeats an amino acid, or its counts don't add up" {
  saved = json.encode(Run(1))
  expect json.try_decode<Run>(saved) is not none
  for (good, bad) in [
    (`"serine"`, `"valine"`),
    (`"shown":0`, `"shown":1`),
    (`"rounds":0`, `"rounds":1`),
  ] {
    expect json.try_decode<Run>(saved.replace(good, bad)) is none
  }
}
