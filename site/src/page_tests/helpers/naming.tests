// Plays Name it, for the tests to share.
import test_tabs { BrowserTab, css }
import ../../chemistry/acids { Acid }
import ../../naming/question { another }
import ../../views/spoken { atoms_and_bonds }

// Works out what the question draws, from left to right, by what a screen reader is told.
pub fn drawn(tab: BrowserTab) -> List<Acid> {
  List.filled_by(tab.count(css(".pictures figure")), side => {
    figure = ".pictures figure:nth-child({side + 1})"
    label = tab.name_of(css("{figure} svg"))
    acid =
      Acid.all.first_where(it => it.drawings().any(drawing => atoms_and_bonds(drawing) == label))
    acid else panic("{label} is none of the twenty")
  })
}

pub fn button_for(acid: Acid) -> Text { "{acid.label} {acid.letter}" }

pub fn type_name(tab: BrowserTab, acid: Acid) { tab.press(acid.letter.lower_ascii()) }

pub fn counts(tab: BrowserTab) -> List<Text> { tab.texts(css(".counts li")) }

pub fn summary(tab: BrowserTab) -> List<Text> { tab.texts(css(".summary h2, .summary h4")) }

// Looks at what Mix-ups says of its pairs, and comes back.
pub fn mix_ups(tab: BrowserTab) -> List<Text> {
  tab.click("Mix-ups")
  said = tab.texts(css(".mix-up h2, .mix-up footer span"))
  tab.click("Name it")
  said
}

pub fn answer_rightly(tab: BrowserTab, rounds: Int) {
  for _ in 0..rounds {
    for acid in drawn(tab) { type_name(tab, acid) }
    expect tab.count(css(".report.right")) == 1
    tab.press("enter")
  }
}

// Answers rightly until `wanted` is drawn alone, and returns how many rounds that took.
pub fn play_up_to(tab: BrowserTab, wanted: Acid) -> Int {
  var rounds = 0
  while drawn(tab) != [wanted] {
    answer_rightly(tab, 1)
    rounds += 1
  }

  rounds
}

// Answers rightly until a pair is drawn.
pub fn play_up_to_pair(tab: BrowserTab) -> (Acid, Acid) {
  loop {
    if drawn(tab) is [left, right] { return (left, right) }
    answer_rightly(tab, 1)
  }
}

// Answers rightly to the end of the run, and returns how many rounds that took.
pub fn finish_run(tab: BrowserTab) -> Int {
  var rounds = 0
  while summary(tab).is_empty() {
    answer_rightly(tab, 1)
    rounds += 1
  }

  rounds
}

// Goes to Name it, misnames the first picture, and plays on until it returns in a pair.
pub fn misname_to_pair(tab: BrowserTab) -> (Acid, Acid) {
  tab.click("Name it")
  type_name(tab, another(drawn(tab)[0]))
  tab.press("enter")
  play_up_to_pair(tab)
}
