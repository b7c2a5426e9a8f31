// Building and answering with the keys.
import test_tabs { css }
import ./helpers/steps { open_glycine_and_leucine, tab_to, type_keys }

with test_tabs

test "glycine on the left of a pair can be answered with the keys alone" {
  tab = open_glycine_and_leucine()
  tab_to(tab, "No side chain")
  type_keys(tab, "enter c c c left c enter")
  expect tab.is_visible("Yes, both are right.")
}

test "typing goes to whichever board of a pair has been tabbed to" {
  tab = open_glycine_and_leucine()
  type_keys(tab, "tab c c c left shift+tab o tab c")
  expect tab.texts(css(".seat .ball")) == ["Cα", "N", "O", "Cα", "N", "C", "C", "C", "C"]
  expect tab.texts(css(".seat.active h2")) == ["Leucine Leu · L"]
}

test "a button that's reached with Tab does just what a click on it does, on either board" {
  set_time_limit(120s)
  board = each("Glycine", "Leucine")
  button = each(
    "Add oxygen",
    "Double",
    "Ring",
    "Erase",
    "Undo",
    "Restart",
    "Hint",
    "No side chain",
    "Check",
  )
  (mouse, keyboard) = (open_glycine_and_leucine("mouse"), open_glycine_and_leucine("keyboard"))
  for tab in [mouse, keyboard] {
    tab.press_in(
      "Your side chain for {board}",
      if button == "No side chain" { "left" } else { "c" },
    )
  }

  // Glycine is shaky, so it came with its only hint.
  if (board, button) == ("Glycine", "Hint") {
    expect mouse.is_disabled(button)
    return
  }

  mouse.click(button)
  tab_to(keyboard, button)
  keyboard.press("enter")
  expect keyboard.screen() == mouse.screen()
  expect keyboard.texts(css(".seat.active")) == mouse.texts(css(".seat.active"))
}
