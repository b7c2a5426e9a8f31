// What a learner does, for the tests to share.
import test_tabs { BrowserTab, open_tab }
import ./readings { headlines }

pub fn open_screen(label: Str) -> BrowserTab {
  tab = open_tab("/")
  tab.click(label)
  tab
}

pub fn type_keys(tab: BrowserTab, keys: Str) {
  for key in keys.split(' ') { tab.press(key) }
}

pub fn build_and_check(tab: BrowserTab, keys: Str) { type_keys(tab, "{keys} enter") }

// Builds with the keys and checks, then goes on. Returns the headline that came between.
pub fn answer(tab: BrowserTab, keys: Str) -> Text {
  build_and_check(tab, keys)
  headline = headlines(tab).join(" ")
  tab.press("enter")
  headline
}

pub fn tab_to(tab: BrowserTab, target: Str) {
  for _ in 0..15 {
    if not tab.is_focused(target) { tab.press("tab") }
  }

  expect tab.is_focused(target)
}

pub fn practice(tab: BrowserTab, label: Str) {
  for target in ["The twenty", "Practice {label}"] { tab.click(target) }
}

// `names` is the pair's heading in Mix-ups, such as "Serine and cysteine".
pub fn practice_pair(tab: BrowserTab, names: Str) {
  for target in ["Mix-ups", "Practice {names}"] { tab.click(target) }
}

// Mixes two up by typing `keys` when it's asked for `label`, and then practices them side by side.
pub fn mix_up_and_practice(tab: BrowserTab, label: Str, keys: Str, names: Str) {
  practice(tab, label)
  build_and_check(tab, keys)
  practice_pair(tab, names)
}

// Both boards are empty, and glycine's is on the left and active.
pub fn open_glycine_and_leucine(browser: Str = "tab") -> BrowserTab {
  tab = open_tab("/", browser: browser)
  mix_up_and_practice(tab, "Glycine", "c c c left c", "Glycine and leucine")
  tab
}

// From a fresh start, this leaves serine on the left and active, with its carbon given, and
// cysteine's board empty.
pub fn play_to_serine_and_cysteine(tab: BrowserTab) {
  for keys in ["c s", "c"] { _ = answer(tab, keys) }
}

// How a learner would type each side chain. These were written by hand, and not from the drawings.
pub table keys_for(letter: Str) -> Str {
  "A"  => "c"
  "C"  => "c s"
  "D"  => "c c o left o d"
  "E"  => "c c c o d left o"
  "F"  => "c c c c d c c d c r left left left left left enter d"
  "H"  => "c c n c d n c r left left left left enter d"
  "I"  => "c c left c c"
  "K"  => "c c c c n"
  "L"  => "c c c left c"
  "M"  => "c c s c"
  "N"  => "c c n left o d"
  "P"  => "c c c r left left left enter"
  "Q"  => "c c c o d left n"
  "R"  => "c c c n c d n left n"
  "S"  => "c o"
  "T"  => "c o left c"
  "V"  => "c c left c"
  "W"  => "c c c d n c c d r left left left left enter c c d c c d r left left left left left enter"
  "Y"  => "c c c d c c d c c d r left left left left left enter left left o"
  else => ""
}
