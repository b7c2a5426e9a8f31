// Reads back what the page shows, for the tests to share.
import test_tabs { BrowserTab, css }

// The heading of each board.
pub fn asked(tab: BrowserTab) -> List<Text> { tab.texts(css(".prompt h2")) }

pub fn clues(tab: BrowserTab) -> List<Text> { tab.texts(css(".clue")) }

// The active board's atoms beyond the backbone, such as "CO".
pub fn built(tab: BrowserTab) -> Text { tab.texts(css("#board .ball"))[2..].join("") }

pub fn picked(tab: BrowserTab) -> Text? { tab.attribute(css(".selected"), "aria-label") }

// How the left board is marked, and the right.
pub fn marks(tab: BrowserTab) -> (Text, Text) {
  (
    tab.texts(css(".seat:first-child .checked")).join(""),
    tab.texts(css(".seat:last-child .checked")).join(""),
  )
}

pub fn headlines(tab: BrowserTab) -> List<Text> { tab.texts(css(".report h2")) }

// The second line of each report.
pub fn consequences(tab: BrowserTab) -> List<Text> { tab.texts(css(".report hgroup p")) }

pub fn legend(tab: BrowserTab) -> List<Text> { tab.texts(css(".legend li")) }

// Goes on from a report, and returns the letters that are shaky and what Mix-ups says of its pairs.
pub fn recorded(tab: BrowserTab) -> (List<Text>, List<Text>) {
  tab.click("Next")
  shaky = tab.texts(css(".tiles .shaky"))
  tab.click("Mix-ups")
  (shaky, tab.texts(css(".mix-up footer span")))
}

// What Free build calls the side chain on its board.
pub fn name_shown(tab: BrowserTab) -> Text { asked(tab).join("") }
