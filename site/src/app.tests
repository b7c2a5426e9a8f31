import test_tabs { css, open_tab }

with test_tabs

test "the gallery draws all twenty, with the right atoms and bonds" {
  tab = open_tab("/")
  tab.click("The twenty")
  expect tab.count(css(".specimen")) == 20

  histidine = `[aria-label="The side chain of Histidine"]`
  expect tab.texts(css("{histidine} .ball")) == ["Cα", "N", "C", "C", "C", "N", "C", "N"]
  expect (tab.count(css("{histidine} .stick")), tab.count(css("{histidine} .double"))) == (7, 2)
}

test "every screen fits a phone, and the tools and Check are in view together" {
  tab = open_tab("/")
  tab.resize(360, 740)
  tab.click("No side chain")
  for target in [
    "Name it",
    "The twenty",
    "Free build",
    "Drill",
    "Mix-ups",
    "Practice Serine and glycine",
  ] {
    tab.click(target)
    expect not tab.overflows_horizontally(css("html"))
  }

  (erase, check) = (tab.bounding_box("Erase"), tab.bounding_box("Check"))
  expect erase.y + erase.height < check.y and check.y + check.height <= 740.0
}

test "a double click on Check doesn't skip the result" {
  tab = open_tab("/")
  tab.resize(360, 740)
  for target in ["Add carbon", "Add nitrogen"] { tab.click(target) }
  tab.double_click("Check")
  expect tab.is_visible("One atom off serine.")
}

test "random use never breaks the page" {
  set_time_limit(120s)
  tab = open_tab("/")
  tab.run_random_steps(150)
}

test "all five tabs are in view on a narrow phone" {
  tab = open_tab("/")
  tab.resize(each(320, 360, 375), 740)
  expect not tab.overflows_horizontally(css("[role=tablist]"))
}
