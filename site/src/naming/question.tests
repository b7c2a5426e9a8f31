import ../chemistry/identity { identify }
import ./run { Miss }

// The run at the return of its first amino acid, which was given this name.
fn at_return(seed: u32, name_for: fn(Acid) -> Acid?) -> Run {
  var run = Run(seed)
  run.advance(name_for(pictures_for(run)[0].acid))
  for _ in 0..3 { run.advance(pictures_for(run)[0].acid) }
  run
}

pub fn another(acid: Acid) -> Acid { Acid.all[(Int(acid) + 1) % 20] }

test "every accepted drawing is shown, and so is every pose" {
  var pictures = List<Picture>()
  for seed in 0..20 {
    var run = Run(u32(seed))
    while pictures_for(run) is [picture] {
      pictures.push(picture)
      run.advance(picture.acid)
    }
  }

  expect pictures.size == 400 and pictures.all(it => identify(it.structure) == it.acid)
  for drawing in Acid.all.flat_map(acid => acid.drawings()) {
    expect pictures.any(it => it.structure == drawing)
  }

  expect Set.of(pictures.map(it => it.pose)).size == 24
  expect pictures.all(it => 0 <= it.pose.notches < 12)
}

test "after a wrong name both return, and either may be on the left" {
  var on_the_left = 0
  for seed in 0..100 {
    missed = pictures_for(Run(u32(seed)))[0].acid
    shown = pictures_for(at_return(u32(seed), acid => another(acid))).map(it => it.acid)
    expect shown == [missed, another(missed)] or shown == [another(missed), missed]
    if shown[0] == missed { on_the_left += 1 }
  }

  expect 35 < on_the_left < 65
}

test "after Show me it returns alone" (seed: u32) {
  run = at_return(seed, _ => none)
  expect pictures_for(run).map(it => it.acid) == [pictures_for(Run(seed))[0].acid]
}

test "only a return after Show me has four choices, and the right name is always among them" {
  for acid in Acid.all {
    four = choices_for(:return_of(Miss { acid, taken_for: none, round: 0 }))
    expect Set.of(four).size == 4 and four.has(acid)
    if acid == :serine { expect four == [:serine, :threonine, :alanine, :cysteine] }
    expect choices_for(:first_showing(acid)).size == 20
    expect choices_for(:return_of(Miss { acid, taken_for: another(acid), round: 0 })).size == 20
  }
}

test "names go to the pictures from left to right, and one with no name isn't wrongly named" {
  run = at_return(1, acid => another(acid))
  [left, right] = pictures_for(run).map(it => it.acid) else panic("it's a pair")
  expect guesses_for(run, [left]).map(it => (it.is_right(), it.wrong_name()))
    == [(true, none), (false, none)]
  expect guesses_for(run, [right, left]).map(it => it.wrong_name()) == [right, left]
}
