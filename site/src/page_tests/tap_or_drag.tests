// Whether a press on a board is a tap or a drag, and what each does.
import test_tabs { BrowserTab }
import ../drawing/point { Point }
import ./helpers/devices { middle_at_rest, open_phone, tap_at }
import ./helpers/readings { built, marks, picked }
import ./helpers/steps { play_to_serine_and_cysteine }

with test_tabs

// Checks serine's board of a pair, and then touches it `left` pixels left of its carbon's middle.
fn touch_checked_serine(left: F64, slide: F64) -> BrowserTab {
  tab = open_phone()
  play_to_serine_and_cysteine(tab)
  for target in ["Add oxygen", "Check"] { tab.tap(target) }
  carbon = middle_at_rest(tab, "Carbon 1")
  tap_at(tab, Point { ..carbon, x: carbon.x - left }, dx: -slide)
  tab
}

test "a tap that slips at an atom's edge picks it, and leaves its board checked" {
  (left, slide) = each((21.0, 0.0), (21.0, 2.0), (14.0, 8.0))
  tab = touch_checked_serine(left, slide)
  expect (built(tab), marks(tab)) == ("CO", ("Checked", ""))
  expect picked(tab) == "Carbon 1"
  expect tab.is_visible("Show me the other")
}

test "a longer drag grows a carbon, and takes the check back" {
  tab = touch_checked_serine(0.0, 40.0)
  expect (built(tab), marks(tab)) == ("COC", ("", ""))
}
