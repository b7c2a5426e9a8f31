// What is saved, and how two tabs share it.
import test_tabs { css, open_tab }
import ../naming/question { another }
import ./helpers/naming {
  answer_rightly, counts, drawn, misname_to_pair, mix_ups, play_up_to, play_up_to_pair, type_name,
}
import ./helpers/readings { asked }
import ./helpers/steps { answer, open_screen, type_keys }

with test_tabs

test "two tabs that answer in turn both count" {
  (first, second) = (open_tab("/"), open_tab("/"))
  type_keys(first, "c s")
  type_keys(second, "c s")
  for tab in [first, second] { tab.press("enter") }
  expect second.is_visible("You've mixed these up 2 times. The two will come back side by side.")
  first.click("Next")
  expect first.is_visible("2 rounds so far")
}

test "saved progress that can't be read gives a fresh drill" {
  tab = open_tab("/")
  tab.store(
    :local,
    "progress",
    `{"turn":3,"mix_ups":[[{"first":"serine","second":"serine"},{"times":1,"due":0}]]}`,
  )
  tab.reload()
  expect answer(tab, "c o") == "Yes, that's serine."
  expect tab.is_visible("1 round so far")
}

test "a reload before any answer shows the same picture" {
  tab = open_screen("Name it")
  before = (drawn(tab), tab.attribute(css(".pictures .backbone"), "style"))
  tab.reload()
  tab.click("Name it")
  expect (drawn(tab), tab.attribute(css(".pictures .backbone"), "style")) == before
}

test "two tabs share one run, and a left one's name doesn't outlive its round" {
  first = open_tab("/")
  (left, right) = misname_to_pair(first)
  second = open_screen("Name it")
  type_name(second, right)
  for acid in [left, right] { type_name(first, acid) }
  first.press("enter")
  expect drawn(second) == drawn(first) and second.is_visible("Name this side chain")
  answer_rightly(second, 1)
  expect counts(first)[0] == "15 first showings left"
}

test "an answer to a round that another tab has finished isn't counted" {
  tab = open_screen("Name it")
  before = tab.stored(:local, "progress")
  [first] = drawn(tab) else panic("it's a first showing")
  answer_rightly(tab, 1)
  (after, second) = (tab.stored(:local, "progress"), drawn(tab))

  // The page goes back to the first round, and then misses the other tab's save.
  tab.store(:local, "progress", before)
  expect drawn(tab) == [first]
  tab.store(:local, "progress", after, is_heard: false)
  type_name(tab, another(first))
  expect tab.stored(:local, "progress") == after and drawn(tab) == second
}

test "progress from before Name it still opens, and naming leaves its pair and its shaky one" {
  set_time_limit(120s)
  tab = open_tab("/")
  saved = `{"turn":2,"cards":[["serine",{"tries":1,"rights":0,"streak":0,"misses":1,"asked_at":0}],`
    + `["alanine",{"tries":1,"rights":1,"streak":1,"misses":0,"asked_at":1}]],`
    + `"mix_ups":[[{"first":"serine","second":"cysteine"},{"times":1,"due":2}]]}`
  tab.store(:local, "progress", saved)
  tab.reload()
  expect asked(tab) == ["Serine Ser · S", "Cysteine Cys · C"]
  expect mix_ups(tab) == ["Serine and cysteine", "Coming back", "1 mix-up"]

  _ = play_up_to(tab, :cysteine)
  type_keys(tab, "s enter")
  _ = play_up_to_pair(tab)
  answer_rightly(tab, 1)
  expect mix_ups(tab) == ["Serine and cysteine", "Coming back", "1 mix-up", "1 misnamed"]
  tab.click("Drill")
  expect tab.texts(css(".tiles .shaky")) == ["S"]
}
