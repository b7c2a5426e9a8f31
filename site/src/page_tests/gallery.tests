// The twenty.
import test_tabs { css, open_tab }

with test_tabs

test "the gallery draws all twenty, with the right atoms and bonds" {
  tab = open_tab("/")
  tab.click("The twenty")
  expect tab.count(css(".specimen")) == 20

  histidine = `[aria-label="The side chain of Histidine"]`
  expect tab.texts(css("{histidine} .ball")) == ["Cα", "N", "C", "C", "C", "N", "C", "N"]
  expect (tab.count(css("{histidine} .stick")), tab.count(css("{histidine} .double"))) == (7, 2)
}
