// A whole run of Name it, its summary, and what is known on sight.
import test_tabs { css }
import ../chemistry/acids { Acid }
import ../naming/question { another }
import ./helpers/naming {
  answer_rightly, button_for, counts, drawn, finish_run, mix_ups, play_up_to, summary, type_name,
}
import ./helpers/readings { asked, headlines }
import ./helpers/steps { open_screen }

with test_tabs

test "two right runs make all twenty known on sight, and a wrong name in a third takes one back" {
  set_time_limit(120s)
  tab = open_screen("Name it")
  expect finish_run(tab) == 20
  expect summary(tab) == ["20 of 20 on sight"] and counts(tab) == ["0 known on sight"]
  tab.click("The twenty")
  expect tab.texts(css(".specimen .badge")) == List<Text>.filled(20, "Not yet asked")
  for target in ["Name it", "Again"] { tab.click(target) }
  expect finish_run(tab) == 20 and counts(tab) == ["20 known on sight"]

  tab.click("The twenty")
  expect tab.texts(css(".specimen footer"))
    == List<Text>.filled(20, "Not yet asked Known on sight Practice")
  tab.click("Drill")
  expect asked(tab) == ["Serine Ser · S"] and tab.is_visible("You know 0 of 20")

  for target in ["Name it", "Again"] { tab.click(target) }
  rounds_before = play_up_to(tab, :leucine)
  tab.click("Isoleucine I")
  expect headlines(tab) == ["That's leucine, not isoleucine."]
  tab.click("Next")
  between = min(3, 19 - rounds_before)
  answer_rightly(tab, between)
  expect drawn(tab).sorted_by(it => it.label) == [:isoleucine, :leucine]
  for acid in drawn(tab) { tab.click(button_for(acid)) }
  expect headlines(tab) == ["Yes, both are right."]
  tab.click("Next")
  expect rounds_before + 1 + between + 1 + finish_run(tab) == 21
  expect summary(tab) == ["19 of 20 on sight", "Leucine L"] and tab.count(css(".summary svg")) == 1
  expect counts(tab) == ["19 known on sight"]
  expect mix_ups(tab) == ["Leucine and isoleucine", "1 misnamed"]
}

test "the summary says how one gets known on sight, and heads any drawings as missed" {
  set_time_limit(120s)
  line = "Get one right first time in two runs in a row, and it's known on sight."
  parts = css(".summary h2, .summary p, .summary h3, .summary h4")
  tab = open_screen("Name it")
  _ = play_up_to(tab, :tryptophan)
  for target in ["Show me", "Next"] { tab.click(target) }
  _ = finish_run(tab)
  expect tab.texts(parts) == ["19 of 20 on sight", line, "Missed", "Tryptophan W"]

  tab.click("Again")
  _ = finish_run(tab)
  expect tab.texts(parts) == ["20 of 20 on sight", line]
}

test "Show me in every round takes 40 rounds, in fours, even with a reload after each" {
  set_time_limit(120s)
  reloads = each(false, true)
  tab = open_screen("Name it")
  var shown = List<Acid>()
  for round in 0..40 {
    expect (tab.count(css(".names button:disabled")) == 16) == (round % 8 >= 4)
    shown += drawn(tab)
    tab.click("Show me")
    if reloads { tab.reload() }
    tab.click(if reloads { "Name it" } else { "Next" })
  }

  expect shown.chunks(8).all(it => it[..4] == it[4..]) and Set.of(shown).size == 20
  expect summary(tab)[0] == "0 of 20 on sight" and tab.count(css(".summary svg")) == 20

  tab.click("Practice Lysine")
  expect asked(tab) == ["Lysine Lys · K"] and tab.count(css(".clue")) == 0
}

test "a run goes on after a reload, a double click names one of a pair, and Start over forgets it" {
  tab = open_screen("Name it")
  tab.click("Drill")
  expect not tab.is_visible("Start over")
  tab.click("Name it")
  answer_rightly(tab, 2)
  type_name(tab, another(drawn(tab)[0]))
  tab.press("enter")
  answer_rightly(tab, 2)
  sixth = drawn(tab)
  tab.reload()
  tab.click("Name it")
  expect drawn(tab) == sixth and counts(tab)[0] == "15 first showings left"
  answer_rightly(tab, 1)

  [left, right] = drawn(tab) else panic("round 7 is the pair")
  tab.double_click(button_for(left))
  expect tab.is_visible("Now name the right one") and headlines(tab) == []
  tab.click("Show me")
  expect headlines(tab) == ["Yes, that's {left.name}.", "This is {right.name}."]
  expect mix_ups(tab)[1..] == ["1 misnamed"]

  for target in ["Drill", "Start over", "Forget it all"] { tab.click(target) }
  expect not tab.is_visible("Start over") and mix_ups(tab) == []
  expect counts(tab) == ["20 first showings left", "0 known on sight"] and drawn(tab).size == 1
}
