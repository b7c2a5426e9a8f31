// Building and answering with the keys.
import test_tabs { css }
import ./helpers/naming { counts }
import ./helpers/readings { headlines, name_shown }
import ./helpers/steps { open_glycine_and_leucine, open_screen, tab_to, type_keys }

with test_tabs

test "glycine on the left of a pair can be answered with the keys alone" {
  tab = open_glycine_and_leucine()
  tab_to(tab, "No side chain")
  type_keys(tab, "enter c c c left c enter")
  expect tab.is_visible("Yes, both are right.")
}

test "typing goes to whichever board of a pair has been tabbed to" {
  tab = open_glycine_and_leucine()
  type_keys(tab, "tab c c c left shift+tab o tab c")
  expect tab.texts(css(".seat .ball")) == ["Cα", "N", "O", "Cα", "N", "C", "C", "C", "C"]
  expect tab.texts(css(".seat.active h2")) == ["Leucine Leu · L"]
}

test "a button that's reached with Tab does just what a click on it does, on either board" {
  set_time_limit(120s)
  board = each("Glycine", "Leucine")
  button = each(
    "Add oxygen",
    "Double",
    "Ring",
    "Erase",
    "Undo",
    "Restart",
    "Hint",
    "No side chain",
    "Check",
  )
  (mouse, keyboard) = (open_glycine_and_leucine("mouse"), open_glycine_and_leucine("keyboard"))
  for tab in [mouse, keyboard] {
    tab.press_in(
      "Your side chain for {board}",
      if button == "No side chain" { "left" } else { "c" },
    )
  }

  // Glycine is shaky, so it came with its only hint.
  if (board, button) == ("Glycine", "Hint") {
    expect mouse.is_disabled(button)
    return
  }

  mouse.click(button)
  tab_to(keyboard, button)
  keyboard.press("enter")
  expect keyboard.screen() == mouse.screen()
  expect keyboard.texts(css(".seat.active")) == mouse.texts(css(".seat.active"))
}

test "tryptophan can be built with the keys alone" {
  tab = open_screen("Free build")
  five_ring = "c c c d n c c r left left left left enter"
  six_ring = "c d c c d c r left left left left left enter"
  type_keys(tab, "{five_ring} {six_ring}")
  expect name_shown(tab) == "None of the twenty"
  tab.press("d")
  expect name_shown(tab) == "Tryptophan"
}

test "the keys swap, erase and undo, but not from behind the help or the gallery" {
  tab = open_screen("Free build")
  var names = List<Text>()
  for key in ["c", "o", "shift+s", "backspace", "ctrl+z", "ctrl+shift+z"] {
    tab.press(key)
    names.push(name_shown(tab))
  }

  expect names == ["Alanine", "Serine", "Cysteine", "Alanine", "Cysteine", "Alanine"]
  tab.click("How it works")
  tab.press("o")
  tab.click("Close")
  tab.click("The twenty")
  tab.press("o")
  tab.click("Free build")
  expect name_shown(tab) == "Alanine"
}

test "a letter that's typed in the Swap menu doesn't add an atom behind it" {
  tab = open_screen("Free build")
  for target in ["Add carbon", "Swap"] { tab.click(target) }
  type_keys(tab, "o escape")
  expect name_shown(tab) == "Alanine" and not tab.is_visible("Make it oxygen")
}

test "the keys go on working after the atom that was clicked is erased" {
  tab = open_screen("Free build")
  for target in ["Add carbon", "Add carbon", "Carbon 2"] { tab.click(target) }
  type_keys(tab, "backspace o")
  expect name_shown(tab) == "Serine"
}

test "a letter does nothing during a report, or with Ctrl, or in the help" {
  tab = open_screen("Name it")
  tab.press("ctrl+c")
  tab.click("How it works")
  tab.press("c")
  tab.click("Close")
  tab.click("Show me")
  tab.press("c")
  expect headlines(tab)[0].starts_with("This is") and counts(tab)[0] == "19 first showings left"
}

test "Enter goes on wherever the focus is, except on the help's button" {
  tab = open_screen("Name it")
  tab.click("Show me")
  tab.press_in("How it works", "enter")
  tab.click("Close")
  expect headlines(tab).size == 1
  tab.click(css(".report h2"))
  tab.press("enter")
  expect tab.is_visible("Name this side chain")
}
