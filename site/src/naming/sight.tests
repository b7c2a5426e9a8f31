import ./question { another, pictures_for }

pub fn run_of(sight: Sight) -> Run { sight.run else panic("a run has been started") }

// What's given to a picture: its own name, one of two fixed names, or none.
pub type Reply = right | serine | cysteine | show_me

pub fn names_for(run: Run, replies: [Reply]) -> List<Acid> {
  var names = List<Acid>()
  for at, picture in pictures_for(run) {
    names.push(match replies[at] {
      :right => picture.acid
      :serine => :serine
      :cysteine => :cysteine
      :show_me => break
    })
  }

  names
}

test "it agrees with a plain log of every answer, over several runs" (
  seed: u16,
  pattern: List<Reply>,
) {
  replies = pattern + [Reply.right, :right]
  var sight = Sight(), firsts = List<(Acid, Bool)>(), wrong = List<(Acid, Acid)>()
  for round in 0..70 {
    sight.start_run(u32(seed) + u32(round))
    run = run_of(sight)
    names = names_for(run, [round, round + 1].map(at => replies[at % replies.size]))
    for at, picture in pictures_for(run) {
      if run.step() is some(:first_showing(_)) {
        firsts.push((picture.acid, names.get(at) == picture.acid))
      }

      if names.get(at) is some(name) and name != picture.acid { wrong.push((picture.acid, name)) }
    }

    _ = sight.record(run, names)
  }

  for a in Acid.all {
    expect sight.knows(a) == firsts.filter(it => it.0 == a).map(it => it.1).ends_with([true, true])
    for b in Acid.all.filter(it => it != a) {
      expect sight.times_misnamed(Pair(a, b)) == wrong.count(it => it == (a, b) or it == (b, a))
    }
  }
}

test "a round that's already been recorded isn't recorded again, and a run isn't started twice" {
  var sight = Sight()
  sight.start_run(1)
  expect not sight.has_had_a_round()
  seen = run_of(sight)
  names = [another(pictures_for(seen)[0].acid)]
  expect sight.record(seen, names).size == 1 and sight.has_had_a_round()

  before = copy sight
  sight.start_run(2)
  expect sight.record(seen, names) == [] and sight == before
}
