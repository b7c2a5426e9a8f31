// A run of Name it: a first showing of each of the twenty, and one return of each that's missed.
import json { Json }
import random
import ../chemistry/acids { Acid }

const rounds_between = 3

// A first showing that was missed. `taken_for` is none if the learner asked to be shown.
pub data Miss { acid: Acid, taken_for: Acid?, round: Size } where taken_for != acid

pub type Step = first_showing(Acid) | return_of(Miss)

// The first `shown` of `order` have had their first showings, and `rounds` counts returns too. The
// seed decides how each round is drawn, so that a reload doesn't change the picture.
pub type Run {
  pub readonly seed: u32,
  order: List<Acid>,
  shown: Size = 0,
  pub readonly rounds: Size = 0,
  pub readonly missed: List<Acid> = [],
  waiting: List<Miss> = [],
}
  // A saved copy is tested against all of these.
  claim @order.size == 20 and Acid.all.all(acid => @order.count(it => it == acid) == 1)
  claim @waiting.size <= @missed.size <= @shown <= 20

  // Each round is a first showing or the one return of a miss, so there are 40 at most.
  claim @rounds + @waiting.size == @shown + @missed.size

  // The oldest miss is first, and none has waited for more than three other rounds.
  claim every at in 1..@waiting.size { @waiting[at - 1].round < @waiting[at].round }
  claim every miss in @waiting { miss.round < @rounds <= miss.round + 4 }

pub Run is Json

pub fn Run.new(seed: u32) -> Run {
  claim result.rounds == 0 and result.first_showings_left() == 20

  var rng = random.new(seed), order = Acid.all.list()
  rng.shuffle(edit order)
  Run { seed, order }
}

pub fn Run.first_showings_left(self) -> Int { @order.size - @shown }

pub fn Run.right_on_sight(self) -> Int { @shown - @missed.size }

// It's none once the run is over.
pub fn Run.step(self) -> Step? {
  claim (result is none) == (@shown == 20 and @waiting.is_empty())

  // A miss returns after just three other rounds, or sooner if no first showings are left.
  claim every miss in @waiting {
    if @rounds == miss.round + 4 { result == Step.return_of(miss) }
  }

  claim if result is some(:return_of(miss)) {
    miss == @waiting.first() and (@rounds == miss.round + 4 or @shown == 20)
  }

  upcoming = @order.get(@shown)
  if @waiting.first() is some(miss)
      and (upcoming is none or @rounds > miss.round + rounds_between) {
    return :return_of(miss)
  }

  :first_showing(try upcoming)
}

pub fn Run.is_over(self) -> Bool { @step() is none }

// Ends the round. `named` is the name that its first picture was given, if any.
pub fn Run.advance(edit self, named: Acid?) {
  require not @is_over()
  claim @rounds == old @rounds + 1 and @order == old @order and @seed == old @seed

  // A first showing joins those that are waiting just if it's missed, and a return never does.
  claim if old @step() is some(:first_showing(acid)) {
    @shown == old @shown + 1
      and if named == acid {
        @missed == old @missed and @waiting == old @waiting
      } else {
        @missed == old @missed + [acid]
          and @waiting == old @waiting + [Miss { acid, taken_for: named, round: old @rounds }]
      }
  } else {
    @shown == old @shown and @missed == old @missed and @waiting == (old @waiting)[1..]
  }

  if @step() is some(:first_showing(acid)) {
    @shown += 1
    if named != acid {
      @missed.push(acid)
      @waiting.push(Miss { acid, taken_for: named, round: @rounds })
    }
  } else {
    @waiting.remove(0)
  }

  @rounds += 1
}

// Plays a run with any answers at all, and returns the steps that it took. The page doesn't call
// this. It's here for its claims: a run ends within 40 rounds, and by then each of the twenty has
// had exactly one first showing.
pub fn steps_taken(seed: u32, answers: [Acid?]) -> List<Step> {
  claim result.size <= 40
  claim if result.size < answers.size {
    every acid: Acid { result.count(it => it == :first_showing(acid)) == 1 }
  }

  var run = Run(seed), steps = List<Step>()
  for named in answers {
    invariant steps.size == run.rounds
    invariant every acid: Acid {
      steps.count(it => it == :first_showing(acid))
        == run.order[..run.shown].count(it => it == acid)
    }

    steps.push(run.step() else break)
    run.advance(named)
  }

  prove if steps.size < answers.size { run.order[..run.shown] == run.order }
  steps
}
