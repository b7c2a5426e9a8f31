import test_tabs { BrowserTab, css, open_tab, wait }

with test_tabs

// Mixes the two up by typing `keys` for the first, and then practices them on a phone.
fn open_pair(first: Str, keys: Str, pair: Str, height: Int) -> BrowserTab {
  tab = open_tab("/")
  tab.resize(390, height)
  for target in ["The twenty", "Practice {first}"] { tab.click(target) }
  for key in "{keys} enter".split(' ') { tab.press(key) }
  for target in ["Mix-ups", "Practice {pair}"] { tab.click(target) }
  tab
}

test "on a phone, serine's atoms are 24 pixels across beside cysteine" {
  tab = open_pair("Serine", "c s", "Serine and cysteine", 844)
  tab.press("o")
  wait(1s)
  expect tab.bounding_box(css(".oxygen .sphere")).width >= 24.0
}
