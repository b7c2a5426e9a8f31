// What wrong names in Name it do to the pairs of the Drill.
import test_tabs { BrowserTab, css, open_tab }
import ./helpers/naming {
  answer_rightly, drawn, mix_ups, play_up_to, play_up_to_pair, summary, type_name,
}
import ./helpers/readings { asked, legend }
import ./helpers/steps { practice_pair, type_keys }

with test_tabs

// Calls serine cysteine, and gives each the other's name when they return. Returns what Mix-ups
// said, and how many pairs the Drill had coming back, after the first of those.
fn misname_serine_and_cysteine(tab: BrowserTab) -> (List<Text>, Int) {
  tab.click("Name it")
  _ = play_up_to(tab, :serine)
  type_keys(tab, "c enter")
  tab.click("Drill")
  coming_back = tab.count(css(".pairs li"))
  said = mix_ups(tab)

  (left, right) = play_up_to_pair(tab)
  for acid in [right, left] { type_name(tab, acid) }
  tab.press("enter")
  (said, coming_back)
}

test "a pair that's misnamed again comes back in the Drill, after its half-built round" {
  set_time_limit(120s)
  tab = open_tab("/")
  type_keys(tab, "c o enter enter c enter enter c s enter enter c")
  expect misname_serine_and_cysteine(tab) == (["Serine and cysteine", "1 misnamed"], 0)
  expect mix_ups(tab) == ["Serine and cysteine", "Coming back", "3 misnamed"]
  while summary(tab).is_empty() {
    expect drawn(tab).size == 1
    answer_rightly(tab, 1)
  }

  tab.click("Drill")
  expect asked(tab) == ["Valine Val · V"]
  expect tab.texts(css(".board .ball")) == ["Cα", "N", "C"] and tab.is_visible("3 rounds so far")
  expect legend(tab) == ["Known 0", "Learning 3", "Shaky 0", "Not yet asked 17"]
  tab.focus(css("#board"))
  type_keys(tab, "c left c enter enter")
  expect asked(tab) == ["S", "C"]
  expect tab.texts(css(".board .ball")) == ["Cα", "N", "Cα", "N"]
  type_keys(tab, "c o enter c s enter")
  expect mix_ups(tab) == ["Serine and cysteine", "Told apart", "3 misnamed"]
}

test "a pair that the Drill hasn't asked has no badge, until it's practiced" {
  set_time_limit(120s)
  tab = open_tab("/")
  type_keys(tab, "c o enter enter")
  _ = misname_serine_and_cysteine(tab)
  expect mix_ups(tab) == ["Serine and cysteine", "3 misnamed"]
  tab.click("Drill")
  expect tab.count(css(".pairs li")) == 0

  (keys, badge) = each(("c s", "Told apart"), ("c n", "Coming back"))
  practice_pair(tab, "Serine and cysteine")
  type_keys(tab, "c o enter {keys} enter")
  expect mix_ups(tab) == ["Serine and cysteine", badge, "3 misnamed"]
}
