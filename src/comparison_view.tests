import ./keyboard { click, down, home, left, right, up }
import ./samples { septa, spores }
import ./screens { after, app_for, closed_up, practice_app, screen_after, start }

const small = """
  Species,Surface,Color,Form,Notes
  Explanation,What it grows on.,The color when dry.,Whether it lifts off.,
  Alpha,bark,gray,leafy,
  Beta,bark,orange,crusty,Smells of oats.
  Gamma,rock,green,crusty,
  Delta,,orange|yellow,leafy,
  """

test "the first match is set beside its closest lookalike, with the differences first" {
  screen = closed_up(after(small, "2c"))
  expect screen.contains("Lookalike 1 of 3")
  expect screen.contains("1 trait tells these two apart. │ │ Beta Delta You said")
  expect screen.contains(
    "≠ Form crusty leafy │ │ ~ Color orange orange or yellow orange │ │ "
      + "? Surface bark not recorded │ │ Beta: Smells of oats."
  )
}

test "the arrows go round the other species" {
  expect closed_up(after(small, "2c{right}"))
    .contains("Beta Alpha You said │ │ a match a near miss")
  expect closed_up(after(small, "2c{left}")).contains("Beta Gamma")
    and after(small, "2c{right}{right}{right}") == after(small, "2c")
}

test "the arrows scroll a long comparison, and each lookalike starts at the top" {
  app = app_for("Species,Rim\nExplanation,Edge.\nA,{"lobe ".repeat(200)}\nB,flat\nC,raised")
  expect screen_after(app, "c{down}") != screen_after(app, "c")
  expect screen_after(app, "c{down}{right}") == screen_after(app, "c{right}")
  expect screen_after(app, "c{right}{down}") != screen_after(app, "c{right}")
}

test "any species that remains can be compared" {
  expect closed_up(after(small, "2\t{down}{down}\r")).contains("Alpha Delta You said")
}

test "a species that's ruled out is the last lookalike" {
  screen = closed_up(after(septa, "1{home}{down}1c{right}"))
  expect screen.contains("Lookalike 2 of 2") and screen.contains("3 traits tell these two apart.")
  expect screen.contains("Alpha Gamma You said │ │ a match ruled out")
}

test "a click picks the species to compare, and gives its list the arrows" {
  var run = start(app_for(septa))
  row = run.press("1").lines().find_where(line => line.contains("Gamma")) else panic("no Gamma")
  expect closed_up(run.press("{click(37, row + 1)}c"))
    .contains("Gamma Alpha You said │ │ a near miss a match")
  expect closed_up(run.press("c{up}c")).contains("2 traits tell these two apart. │ │ Beta Alpha")
}

test "comparing changes no answer" { expect after(small, "2c1sxc") == after(small, "2") }

test "twins are said to be twins" {
  expect after("Species,Color\nExplanation,Dry.\nA,gray\nB,gray", "c")
    .contains("No trait in this table is sure to tell these two apart.")
}

test "a table's only species has no lookalike" {
  expect after("Species,Color\nExplanation,Dry.\nA,gray", "c").contains("Traits")
}

test "the practice set is labeled here too" {
  screen = screen_after(practice_app(), "c")
  expect screen.starts_with(" INVENTED PRACTICE SET") and screen.contains("Lookalike 1 of 23")
}

// The unit of the spores wraps onto the next row.
test "measurements are compared by their numbers, and shown as written" {
  (steps, name, one, other) = each(
    (0, "Beta", "~ Spore length 10-15 12–18", "~ Lobe width [mm] 0.5-1.1 1,1 - 3"),
    (1, "Gamma", "~ Spore length 10-15 (14-)16-20(-22)", "= Lobe width [mm] 0.5-1.1 0.5-1.10"),
    (2, "Epsilon", "? Spore length 10-15 not recorded", "? Lobe width [mm] 0.5-1.1 not recorded"),
    (3, "Delta", "≠ Spore length 10-15 30", "≠ Form leafy crusty"),
  )

  screen = closed_up(after(spores, "\r{right.repeat(steps)}"))
  expect screen.contains("Alpha {name} You said")
    and screen.contains(one)
    and screen.contains(other)
}
