// What is saved, and how two tabs share it.
import test_tabs { open_tab }
import ./helpers/steps { answer, type_keys }

with test_tabs

test "two tabs that answer in turn both count" {
  (first, second) = (open_tab("/"), open_tab("/"))
  type_keys(first, "c s")
  type_keys(second, "c s")
  for tab in [first, second] { tab.press("enter") }
  expect second.is_visible("You've mixed these up 2 times. The two will come back side by side.")
  first.click("Next")
  expect first.is_visible("2 rounds so far")
}

test "saved progress that can't be read gives a fresh drill" {
  tab = open_tab("/")
  tab.store(
    :local,
    "progress",
    `{"turn":3,"mix_ups":[[{"first":"serine","second":"serine"},{"times":1,"due":0}]]}`,
  )
  tab.reload()
  expect answer(tab, "c o") == "Yes, that's serine."
  expect tab.is_visible("1 round so far")
}
