// A round of Name it: its picture, its names and its report.
import test_tabs { css, open_tab }
import ../naming/question { another }
import ./helpers/naming {
  button_for, counts, drawn, finish_run, misname_to_pair, play_up_to, summary, type_name,
}
import ./helpers/readings { consequences, headlines }
import ./helpers/steps { open_screen, type_keys }

with test_tabs

test "it comes after Drill, and has twenty buttons in order of name" {
  tab = open_screen("Name it")
  expect tab.texts(css("[role=tab]"))[..3] == ["Drill", "Name it", "The twenty"]
  expect counts(tab) == ["20 first showings left", "0 known on sight"]
  expect tab.texts(css(".names button")).join(", ")
    == "Alanine A, Arginine R, Asparagine N, Aspartate D, Cysteine C, Glutamate E, Glutamine Q, "
      + "Glycine G, Histidine H, Isoleucine I, Leucine L, Lysine K, Methionine M, Phenylalanine F, "
      + "Proline P, Serine S, Threonine T, Tryptophan W, Tyrosine Y, Valine V"
}

test "a picture has the atoms and bonds that a screen reader is told of, and nothing names it" {
  set_time_limit(120s)
  tab = open_screen("Name it")
  for _ in 0..20 {
    [acid] = drawn(tab) else panic("it's a first showing")
    structure = acid.usual_drawing()
    expect tab.texts(css(".pictures .ball"))[1..].sorted()
      == structure.atoms[1..].map(it => copy it.symbol).sorted()
    expect tab.count(css(".pictures .stick")) == structure.bonds.size
    expect tab.count(css(".pictures .double")) == structure.bonds.count(it => it.order == 2)
    expect not tab.screen().replace(button_for(acid), "").lower_ascii().contains(" {acid.name}")
    if acid == :serine {
      expect tab.name_of(css(".pictures svg"))
        == "Single bond from Alpha carbon to Carbon 1. Single bond from Carbon 1 to Oxygen 2."
    }

    tab.click(button_for(acid))
    expect headlines(tab) == ["Yes, that's {acid.name}."] and tab.is_focused("Next")
    tab.click("Next")
  }
}

test "a wrong name draws both, with their differences in amber" {
  tab = open_screen("Name it")
  _ = play_up_to(tab, :cysteine)
  tab.press("shift+s")
  expect headlines(tab) == ["That's cysteine, not serine."]
  expect tab.texts(css(".contrast.even figcaption")) == ["Cysteine", "Serine"]
  expect tab.texts(css(".contrast.even .marked")) == ["S", "O"]
}

test "neither of a pair is judged until both are named" {
  tab = open_tab("/")
  (left, right) = misname_to_pair(tab)
  type_name(tab, right)
  expect tab.is_visible("Now name the right one") and tab.is_visible("You said {right.name}")
  expect headlines(tab) == [] and tab.count(css(".names button:disabled")) == 0
  type_name(tab, right)
  expect headlines(tab) == ["That's {left.name}, not {right.name}.", "Yes, that's {right.name}."]
}

test "Show me gives both of a pair if neither has been named" {
  tab = open_tab("/")
  (left, right) = misname_to_pair(tab)
  tab.click("Show me")
  expect headlines(tab) == ["This is {left.name}.", "This is {right.name}."]
  expect consequences(tab) == ["It was on the left.", "It was on the right."]
}

test "after Show me, serine returns alone with four names that work" {
  set_time_limit(120s)
  tab = open_screen("Name it")
  _ = play_up_to(tab, :serine)
  tab.click("Show me")
  expect headlines(tab) == ["This is serine."]
  tab.click("Next")
  _ = play_up_to(tab, :serine)
  expect tab.texts(css(".names button:not(:disabled)"))
    == ["Alanine A", "Cysteine C", "Serine S", "Threonine T"]
  type_keys(tab, "v x")
  expect drawn(tab) == [:serine]
  tab.press("s")
  expect headlines(tab) == ["Yes, that's serine."]
  tab.click("Next")
  _ = finish_run(tab)
  expect summary(tab) == ["19 of 20 on sight", "Serine S"]
  tab.click("Mix-ups")
  expect tab.is_visible("No mix-ups yet")
}

test "a first showing's report says whether it will come back, and how" {
  tab = open_screen("Name it")
  type_name(tab, drawn(tab)[0])
  expect consequences(tab) == ["You named it on sight."]
  for target in ["Next", "Show me"] { tab.click(target) }
  expect consequences(tab) == ["It will come back soon, with four names to choose from."]
  tab.click("Next")
  type_name(tab, another(drawn(tab)[0]))
  expect consequences(tab) == ["The two will come back side by side."]
}

test "a return that's alone says that it was the second look" {
  tab = open_screen("Name it")
  [missed] = drawn(tab) else panic("it's a first showing")
  for target in ["Show me", "Next"] { tab.click(target) }
  _ = play_up_to(tab, missed)
  if each(true, false) { type_name(tab, missed) } else { tab.click("Show me") }
  expect consequences(tab) == ["That was its second look in this run."]
}

test "a pair that's named rightly gets one report, which draws both" {
  tab = open_tab("/")
  (left, right) = misname_to_pair(tab)
  for acid in [left, right] { type_name(tab, acid) }
  expect headlines(tab) == ["Yes, both are right."]
  expect consequences(tab) == ["You told them apart on sight."]
  expect tab.texts(css(".contrast.even figcaption")) == [left.label, right.label]
}
