import test_tabs { BoundingBox, BrowserTab, css, open_tab, wait }
import ../drawing/point { Point, full_turn }
import ../naming/question { another }
import ../page_tests/helpers/devices { middle, tap_twice }
import ../page_tests/helpers/readings { asked, headlines, legend }
import ../page_tests/helpers/steps { open_screen, practice_pair, type_keys }

with test_tabs

// Works out what the question draws, from left to right, by what a screen reader is told.
fn drawn(tab: BrowserTab) -> List<Acid> {
  List.filled_by(tab.count(css(".pictures figure")), side => {
    figure = ".pictures figure:nth-child({side + 1})"
    label = tab.name_of(css("{figure} svg"))
    acid =
      Acid.all.first_where(it => it.drawings().any(drawing => atoms_and_bonds(drawing) == label))
    acid else panic("{label} is none of the twenty")
  })
}

fn button_for(acid: Acid) -> Text { "{acid.label} {acid.letter}" }

fn type_name(tab: BrowserTab, acid: Acid) { tab.press(acid.letter.lower_ascii()) }

fn counts(tab: BrowserTab) -> List<Text> { tab.texts(css(".counts li")) }

fn answer_rightly(tab: BrowserTab, rounds: Int) {
  for _ in 0..rounds {
    for acid in drawn(tab) { type_name(tab, acid) }
    expect tab.count(css(".report.right")) == 1
    tab.press("enter")
  }
}

// Answers rightly until `wanted` is drawn alone, and returns how many rounds that took.
fn play_up_to(tab: BrowserTab, wanted: Acid) -> Int {
  var rounds = 0
  while drawn(tab) != [wanted] {
    answer_rightly(tab, 1)
    rounds += 1
  }

  rounds
}

// Answers rightly until a pair is drawn.
fn play_up_to_pair(tab: BrowserTab) -> (Acid, Acid) {
  loop {
    if drawn(tab) is [left, right] { return (left, right) }
    answer_rightly(tab, 1)
  }
}

fn open_naming_pair() -> (BrowserTab, Acid, Acid) {
  tab = open_screen("Name it")
  type_name(tab, another(drawn(tab)[0]))
  tab.press("enter")
  (left, right) = play_up_to_pair(tab)
  (tab, left, right)
}

test "it comes after Drill, and has twenty buttons in order of name" {
  tab = open_screen("Name it")
  expect tab.texts(css("[role=tab]"))[..3] == ["Drill", "Name it", "The twenty"]
  expect counts(tab) == ["20 first showings left", "0 known on sight"]
  expect tab.texts(css(".names button")).join(", ")
    == "Alanine A, Arginine R, Asparagine N, Aspartate D, Cysteine C, Glutamate E, Glutamine Q, "
      + "Glycine G, Histidine H, Isoleucine I, Leucine L, Lysine K, Methionine M, Phenylalanine F, "
      + "Proline P, Serine S, Threonine T, Tryptophan W, Tyrosine Y, Valine V"
}

test "a picture has the atoms and bonds that a screen reader is told of, and nothing names it" {
  set_time_limit(120s)
  tab = open_screen("Name it")
  for _ in 0..20 {
    [acid] = drawn(tab) else panic("it's a first showing")
    structure = acid.usual_drawing()
    expect tab.texts(css(".pictures .ball"))[1..].sorted()
      == structure.atoms[1..].map(it => copy it.symbol).sorted()
    expect tab.count(css(".pictures .stick")) == structure.bonds.size
    expect tab.count(css(".pictures .double")) == structure.bonds.count(it => it.order == 2)
    expect not tab.screen().replace(button_for(acid), "").lower_ascii().contains(" {acid.name}")
    if acid == :serine {
      expect tab.name_of(css(".pictures svg"))
        == "Single bond from Alpha carbon to Carbon 1. Single bond from Carbon 1 to Oxygen 2."
    }

    tab.click(button_for(acid))
    expect headlines(tab) == ["Yes, that's {acid.name}."] and tab.is_focused("Next")
    tab.click("Next")
  }
}

test "a wrong name draws both, with their differences in amber" {
  tab = open_screen("Name it")
  _ = play_up_to(tab, :cysteine)
  tab.press("shift+s")
  expect headlines(tab) == ["That's cysteine, not serine."]
  expect tab.texts(css(".contrast.even figcaption")) == ["Cysteine", "Serine"]
  expect tab.texts(css(".contrast.even .marked")) == ["S", "O"]
}

test "neither of a pair is judged until both are named" {
  (tab, left, right) = open_naming_pair()
  type_name(tab, right)
  expect tab.is_visible("Now name the right one") and tab.is_visible("You said {right.name}")
  expect headlines(tab) == [] and tab.count(css(".names button:disabled")) == 0
  type_name(tab, right)
  expect headlines(tab) == ["That's {left.name}, not {right.name}.", "Yes, that's {right.name}."]
}

test "Show me gives both of a pair if neither has been named" {
  (tab, left, right) = open_naming_pair()
  tab.click("Show me")
  expect headlines(tab) == ["This is {left.name}.", "This is {right.name}."]
}

test "a held letter answers once, and a held Enter doesn't skip a report or answer a question" {
  (tab, left, right) = open_naming_pair()
  for (key, shown) in [
    (left.letter.lower_ascii(), "Now name the right one"),
    ("enter", "Yes, both are right."),
    ("enter", "Name this side chain"),
  ] {
    if shown == "Yes, both are right." { tab.focus(button_for(right)) }
    tab.key_down(key)
    for _ in 0..3 { tab.key_repeat(key) }
    tab.key_up(key)
    expect tab.is_visible(shown)
  }
}

test "a letter does nothing during a report, or with Ctrl, or in the help" {
  tab = open_screen("Name it")
  tab.press("ctrl+c")
  tab.click("How it works")
  tab.press("c")
  tab.click("Close")
  tab.click("Show me")
  tab.press("c")
  expect headlines(tab)[0].starts_with("This is") and counts(tab)[0] == "19 first showings left"
}

test "Enter goes on wherever the focus is, except on the help's button" {
  tab = open_screen("Name it")
  tab.click("Show me")
  tab.press_in("How it works", "enter")
  tab.click("Close")
  expect headlines(tab).size == 1
  tab.click(css(".report h2"))
  tab.press("enter")
  expect tab.is_visible("Name this side chain")
}

test "a reload before any answer shows the same picture" {
  tab = open_screen("Name it")
  before = (drawn(tab), tab.attribute(css(".pictures .backbone"), "style"))
  tab.reload()
  tab.click("Name it")
  expect (drawn(tab), tab.attribute(css(".pictures .backbone"), "style")) == before
}

test "two tabs share one run, and a left one's name doesn't outlive its round" {
  (first, left, right) = open_naming_pair()
  second = open_screen("Name it")
  type_name(second, right)
  for acid in [left, right] { type_name(first, acid) }
  first.press("enter")
  expect drawn(second) == drawn(first) and second.is_visible("Name this side chain")
  answer_rightly(second, 1)
  expect counts(first)[0] == "15 first showings left"
}

test "an answer to a round that another tab has finished isn't counted" {
  tab = open_screen("Name it")
  before = tab.stored(:local, "progress")
  [first] = drawn(tab) else panic("it's a first showing")
  answer_rightly(tab, 1)
  (after, second) = (tab.stored(:local, "progress"), drawn(tab))

  // The page goes back to the first round, and then misses the other tab's save.
  tab.store(:local, "progress", before)
  expect drawn(tab) == [first]
  tab.store(:local, "progress", after, is_heard: false)
  type_name(tab, another(first))
  expect tab.stored(:local, "progress") == after and drawn(tab) == second
}

fn summary(tab: BrowserTab) -> List<Text> { tab.texts(css(".summary h2, .summary h4")) }

// Answers rightly to the end of the run, and returns how many rounds that took.
fn finish_run(tab: BrowserTab) -> Int {
  var rounds = 0
  while summary(tab).is_empty() {
    answer_rightly(tab, 1)
    rounds += 1
  }

  rounds
}

// Looks at what Mix-ups says of its pairs, and comes back.
fn mix_ups(tab: BrowserTab) -> List<Text> {
  tab.click("Mix-ups")
  said = tab.texts(css(".mix-up h2, .mix-up footer span"))
  tab.click("Name it")
  said
}

test "two right runs make all twenty known on sight, and a wrong name in a third takes one back" {
  set_time_limit(120s)
  tab = open_screen("Name it")
  expect finish_run(tab) == 20
  expect summary(tab) == ["20 of 20 on sight"] and counts(tab) == ["0 known on sight"]
  tab.click("The twenty")
  expect tab.texts(css(".specimen .badge")) == List<Text>.filled(20, "Not yet asked")
  for target in ["Name it", "Again"] { tab.click(target) }
  expect finish_run(tab) == 20 and counts(tab) == ["20 known on sight"]

  tab.click("The twenty")
  expect tab.texts(css(".specimen footer"))
    == List<Text>.filled(20, "Not yet asked Known on sight Practice")
  tab.click("Drill")
  expect asked(tab) == ["Serine Ser · S"] and tab.is_visible("You know 0 of 20")

  for target in ["Name it", "Again"] { tab.click(target) }
  rounds_before = play_up_to(tab, :leucine)
  tab.click("Isoleucine I")
  expect headlines(tab) == ["That's leucine, not isoleucine."]
  tab.click("Next")
  between = min(3, 19 - rounds_before)
  answer_rightly(tab, between)
  expect drawn(tab).sorted_by(it => it.label) == [:isoleucine, :leucine]
  for acid in drawn(tab) { tab.click(button_for(acid)) }
  expect headlines(tab) == ["Yes, both are right."]
  tab.click("Next")
  expect rounds_before + 1 + between + 1 + finish_run(tab) == 21
  expect summary(tab) == ["19 of 20 on sight", "Leucine L"] and tab.count(css(".summary svg")) == 1
  expect counts(tab) == ["19 known on sight"]
  expect mix_ups(tab) == ["Leucine and isoleucine", "1 misnamed"]
}

test "the summary says how one gets known on sight, and heads any drawings as missed" {
  set_time_limit(120s)
  line = "Get one right first time in two runs in a row, and it's known on sight."
  parts = css(".summary h2, .summary p, .summary h3, .summary h4")
  tab = open_screen("Name it")
  _ = play_up_to(tab, :tryptophan)
  for target in ["Show me", "Next"] { tab.click(target) }
  _ = finish_run(tab)
  expect tab.texts(parts) == ["19 of 20 on sight", line, "Missed", "Tryptophan W"]

  tab.click("Again")
  _ = finish_run(tab)
  expect tab.texts(parts) == ["20 of 20 on sight", line]
}

test "after Show me, serine returns alone with four names that work" {
  set_time_limit(120s)
  tab = open_screen("Name it")
  _ = play_up_to(tab, :serine)
  tab.click("Show me")
  expect headlines(tab) == ["This is serine."]
  tab.click("Next")
  _ = play_up_to(tab, :serine)
  expect tab.texts(css(".names button:not(:disabled)"))
    == ["Alanine A", "Cysteine C", "Serine S", "Threonine T"]
  type_keys(tab, "v x")
  expect drawn(tab) == [:serine]
  tab.press("s")
  expect headlines(tab) == ["Yes, that's serine."]
  tab.click("Next")
  _ = finish_run(tab)
  expect summary(tab) == ["19 of 20 on sight", "Serine S"]
  tab.click("Mix-ups")
  expect tab.is_visible("No mix-ups yet")
}

test "Show me in every round takes 40 rounds, in fours, even with a reload after each" {
  set_time_limit(120s)
  reloads = each(false, true)
  tab = open_screen("Name it")
  var shown = List<Acid>()
  for round in 0..40 {
    expect (tab.count(css(".names button:disabled")) == 16) == (round % 8 >= 4)
    shown += drawn(tab)
    tab.click("Show me")
    if reloads { tab.reload() }
    tab.click(if reloads { "Name it" } else { "Next" })
  }

  expect shown.chunks(8).all(it => it[..4] == it[4..]) and Set.of(shown).size == 20
  expect summary(tab)[0] == "0 of 20 on sight" and tab.count(css(".summary svg")) == 20

  tab.click("Practice Lysine")
  expect asked(tab) == ["Lysine Lys · K"] and tab.count(css(".clue")) == 0
}

// Calls serine cysteine, and gives each the other's name when they return. Returns what Mix-ups
// said, and how many pairs the Drill had coming back, after the first of those.
fn misname_serine_and_cysteine(tab: BrowserTab) -> (List<Text>, Int) {
  tab.click("Name it")
  _ = play_up_to(tab, :serine)
  type_keys(tab, "c enter")
  tab.click("Drill")
  coming_back = tab.count(css(".pairs li"))
  said = mix_ups(tab)

  (left, right) = play_up_to_pair(tab)
  for acid in [right, left] { type_name(tab, acid) }
  tab.press("enter")
  (said, coming_back)
}

test "a pair that's misnamed again comes back in the Drill, after its half-built round" {
  set_time_limit(120s)
  tab = open_tab("/")
  type_keys(tab, "c o enter enter c enter enter c s enter enter c")
  expect misname_serine_and_cysteine(tab) == (["Serine and cysteine", "1 misnamed"], 0)
  expect mix_ups(tab) == ["Serine and cysteine", "Coming back", "3 misnamed"]
  while summary(tab).is_empty() {
    expect drawn(tab).size == 1
    answer_rightly(tab, 1)
  }

  tab.click("Drill")
  expect asked(tab) == ["Valine Val · V"]
  expect tab.texts(css(".board .ball")) == ["Cα", "N", "C"] and tab.is_visible("3 rounds so far")
  expect legend(tab) == ["Known 0", "Learning 3", "Shaky 0", "Not yet asked 17"]
  tab.focus(css("#board"))
  type_keys(tab, "c left c enter enter")
  expect asked(tab) == ["S", "C"]
  expect tab.texts(css(".board .ball")) == ["Cα", "N", "Cα", "N"]
  type_keys(tab, "c o enter c s enter")
  expect mix_ups(tab) == ["Serine and cysteine", "Told apart", "3 misnamed"]
}

test "a pair that the Drill hasn't asked has no badge, until it's practiced" {
  set_time_limit(120s)
  tab = open_tab("/")
  type_keys(tab, "c o enter enter")
  _ = misname_serine_and_cysteine(tab)
  expect mix_ups(tab) == ["Serine and cysteine", "3 misnamed"]
  tab.click("Drill")
  expect tab.count(css(".pairs li")) == 0

  (keys, badge) = each(("c s", "Told apart"), ("c n", "Coming back"))
  practice_pair(tab, "Serine and cysteine")
  type_keys(tab, "c o enter {keys} enter")
  expect mix_ups(tab) == ["Serine and cysteine", badge, "3 misnamed"]
}

test "a run goes on after a reload, a double click names one of a pair, and Start over forgets it" {
  tab = open_screen("Name it")
  tab.click("Drill")
  expect not tab.is_visible("Start over")
  tab.click("Name it")
  answer_rightly(tab, 2)
  type_name(tab, another(drawn(tab)[0]))
  tab.press("enter")
  answer_rightly(tab, 2)
  sixth = drawn(tab)
  tab.reload()
  tab.click("Name it")
  expect drawn(tab) == sixth and counts(tab)[0] == "15 first showings left"
  answer_rightly(tab, 1)

  [left, right] = drawn(tab) else panic("round 7 is the pair")
  tab.double_click(button_for(left))
  expect tab.is_visible("Now name the right one") and headlines(tab) == []
  tab.click("Show me")
  expect headlines(tab) == ["Yes, that's {left.name}.", "This is {right.name}."]
  expect mix_ups(tab)[1..] == ["1 misnamed"]

  for target in ["Drill", "Start over", "Forget it all"] { tab.click(target) }
  expect not tab.is_visible("Start over") and mix_ups(tab) == []
  expect counts(tab) == ["20 first showings left", "0 known on sight"] and drawn(tab).size == 1
}

test "progress from before Name it still opens, and naming leaves its pair and its shaky one" {
  set_time_limit(120s)
  tab = open_tab("/")
  saved = `{"turn":2,"cards":[["serine",{"tries":1,"rights":0,"streak":0,"misses":1,"asked_at":0}],`
    + `["alanine",{"tries":1,"rights":1,"streak":1,"misses":0,"asked_at":1}]],`
    + `"mix_ups":[[{"first":"serine","second":"cysteine"},{"times":1,"due":2}]]}`
  tab.store(:local, "progress", saved)
  tab.reload()
  expect asked(tab) == ["Serine Ser · S", "Cysteine Cys · C"]
  expect mix_ups(tab) == ["Serine and cysteine", "Coming back", "1 mix-up"]

  _ = play_up_to(tab, :cysteine)
  type_keys(tab, "s enter")
  _ = play_up_to_pair(tab)
  answer_rightly(tab, 1)
  expect mix_ups(tab) == ["Serine and cysteine", "Coming back", "1 mix-up", "1 misnamed"]
  tab.click("Drill")
  expect tab.texts(css(".tiles .shaky")) == ["S"]
}

fn is_inside(part: BoundingBox, whole: BoundingBox, rim: F64 = 0.0) -> Bool {
  whole.x <= part.x - rim
    and part.x + part.width + rim <= whole.x + whole.width
    and whole.y <= part.y - rim
    and part.y + part.height + rim <= whole.y + whole.height
}

// Checks how a picture is drawn, and returns its pose, as measured from the backbone's atoms.
fn measure(tab: BrowserTab, picture: Str) -> (Int, Bool) {
  frame = tab.bounding_box(css(picture))
  balls = tab.bounding_boxes(css("{picture} .sphere"))
  (alpha, nitrogen) = (middle(balls[0]), middle(balls[1]))
  carbonyl = middle(tab.bounding_box(css("{picture} .backbone circle")))
  bond = alpha.distance_to(nitrogen)
  expect balls.all(ball => is_inside(ball, frame) and ball.width >= 12.0)

  // The ribbon turns with the atoms. Its ends are 0.72 of a bond wide.
  expect carbonyl.distance_to(nitrogen).is_near(1.732 * bond, 1.0)
  for end in [nitrogen, carbonyl] {
    other = if end == nitrogen { carbonyl } else { nitrogen }
    (along, down) = (
      other.angle_to(end),
      alpha.angle_to(Point { x: (end.x + other.x) / 2.0, y: (end.y + other.y) / 2.0 }),
    )
    tip = alpha.step(along, 1.5 * bond).step(down, 0.72 * bond)
    expect is_inside(
      BoundingBox { x: tip.x, y: tip.y, width: 0.0, height: 0.0 },
      frame,
      rim: 0.36 * bond,
    )
  }

  // A ball's shine is drawn with its letter, and stays at its upper left unless they've been
  // turned.
  if balls.size > 2 {
    for at, shine in tab.bounding_boxes(css("{picture} .ball:not(.in-backbone) .shine")) {
      expect middle(balls[at + 2]).angle_to(middle(shine)).is_near(-0.375 * full_turn, 0.1)
    }
  }

  notches = alpha.angle_to(nitrogen) / full_turn * 12.0
  expect notches.is_near(notches.round(), 0.05)
  is_mirrored = (nitrogen.x - alpha.x) * (carbonyl.y - alpha.y)
    > (nitrogen.y - alpha.y) * (carbonyl.x - alpha.x)
  ((notches.round().to_int() else panic("it's small")).floor_mod(12), is_mirrored)
}

test "on a phone, every question fits without scrolling, however its pictures are turned" {
  set_time_limit(180s)
  tab = open_screen("Name it")
  tab.resize(390, 800)
  window = BoundingBox { x: 0.0, y: 0.0, width: 390.0, height: 800.0 }
  var poses = Set<(Int, Bool)>()

  // Each is misnamed, so each is drawn alone and in a pair.
  for _ in 0..40 {
    acids = drawn(tab)
    for side, acid in acids {
      poses.add(measure(tab, ".pictures figure:nth-child({side + 1}) svg"))
      expect tab.bounding_boxes(css(".question svg, .question button"))
        .all(it => is_inside(it, window))
      expect tab.bounding_box(css("html")).height <= 800.0
      expect not tab.overflows_horizontally(css("html, .names button, [role=tablist]"))
      type_name(tab, another(acid))
    }

    tab.press("enter")
  }

  expect poses.size >= 18 and not tab.overflows_horizontally(css("html"))
}

test "a double click or tap on a name, Show me or Next doesn't go on to the next thing" {
  set_time_limit(120s)
  (tab, left, _) = open_naming_pair()
  tab.resize(390, 800)
  tap_twice(tab, button_for(left), 0ms)
  expect tab.is_visible("Now name the right one")
  for target in ["Show me", "Alanine A", "Glycine G", "Histidine H", "Lysine K"] {
    wait(1s)
    tab.double_click(target)
    expect headlines(tab).size > 0
    wait(1s)
    tab.double_click("Next")
    expect headlines(tab) == [] and not tab.is_visible("Now name the right one")
    while drawn(tab).size == 2 { answer_rightly(tab, 1) }
  }
}

test "random use of Name it never breaks the page" {
  set_time_limit(120s)
  (tab, _, _) = open_naming_pair()
  tab.run_random_steps(80)
}
