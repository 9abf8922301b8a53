// Checks how a choice is ruled out on the main screen.
import ./keyboard { backspace, delete, down, escape, up }
import ./samples { colors }
import ./screens { after, app_for, closed_up, heading, offered, panes, start, summary_on, title_on }

fn matches_on(screen: Str) -> Text { panes(screen).1.cut_text(" {heading}").0 }

test "a hyphen changes only the question's title" {
  expect title_on(after(colors, "-")) == "Rule out: Color"
  expect after(colors, "-").replace("Rule out: Color ", "Color {"─".repeat(10)}")
    == after(colors, "")
  expect after(colors, "-9") == after(colors, "-")
}

test "a digit then rules its choice out, and moves on to an ordinary question" {
  screen = after(colors, "-91")
  expect panes(screen).0.starts_with("✓ Color not orange")
  expect panes(screen).1
    == "Beta Gamma Epsilon {heading} Alpha Color: orange (you said not orange) "
      + "Delta Color: orange (you said not orange)"
  expect title_on(screen) == "Form"
  expect screen.contains("Suggested: Form. It should leave about 1.7 of 3 matches.")

  expect panes(after(colors, "-912")).0.contains("✓ Form crusty")
    and matches_on(after(colors, "-912")) == "Gamma"
}

test "two choices that are ruled out give the same result in either order" {
  screen = after(colors, "-1-2")
  expect panes(screen).1
    == "Beta Epsilon {heading} Alpha Color: orange (you said not orange) "
      + "Gamma Form: crusty (you said not crusty)"
  expect screen.contains("Suggested: Spore length [µm]. It should leave about 1.9 of 2 matches.")
  expect after(colors, "-1-2r{down}-2{up}{up}-1") == screen

  compared = closed_up(after(colors, "-1-2c"))
  expect compared.contains("You said")
  expect compared.contains("not orange │") and compared.contains("not crusty │")
}

test "it replaces the earlier reply, which one undo brings back" {
  back = up.repeat(3)
  expect title_on(after(colors, "2{back}")) == "Color: gray"
  expect title_on(after(colors, "2{back}-")) == "Rule out: Color"
  expect after(colors, "2{back}-1") == after(colors, "-1")

  twice = "2{back}-1{back}-3"
  expect panes(after(colors, twice)).0.starts_with("✓ Color not green")
  expect matches_on(after(colors, twice)) == "Alpha Beta Delta Epsilon"
  expect title_on(after(colors, "{twice}u")) == "Color: not orange"
  expect after(colors, "{twice}u") == after(colors, "-1{back}")
    and after(colors, "{twice}uu") == after(colors, "2{back}")
}

test "a second hyphen, Esc or a move switches back" {
  var run = start(app_for(colors))
  _ = run.press("-{each("-", escape, "{down}{up}")}")
  screen = run.press("1")
  expect panes(screen).0.starts_with("✓ Color orange")
  expect matches_on(screen) == "Alpha Delta Epsilon"
}

test "skipping, undoing, clearing and starting over switch back, and do their usual work" {
  expect panes(after(colors, "-s")).0.starts_with("- Color skipped")
    and title_on(after(colors, "-s")) == "Form"

  before = each("", "2{up.repeat(3)}")
  pressed = each("s", "u", backspace, "x", delete, "r")
  expect after(colors, "{before}-{pressed}") == after(colors, "{before}{pressed}")
}

test "keys that stay on the question leave it switched on" {
  expect title_on(after(colors, "-{each(up, "n", "\t", "\t{down}")}")) == "Rule out: Color"
}

test "a page or a terminal that's too small leaves it switched on" {
  var run = start(app_for(colors))
  before = run.press("-")
  for opener in ["e", "?", "c"] {
    for closer in [opener, "\r", escape] {
      expect not run.press("{opener}-").contains("Rule out: Color")
      expect run.press(closer) == before
    }
  }

  run.session.resize((40, 8))
  expect run.press(each("-1", escape)).contains("too small")
  run.session.resize((80, 24))
  expect run.screen() == before
  expect run.press("1") == after(colors, "-1")
}

test "a hyphen does nothing new on a question with one choice, or a measured one" {
  expect panes(after(colors, "{down.repeat(3)}-1")).0.ends_with("✓ Pegs yes")

  spores = down.repeat(2)
  expect after(colors, "{spores}-") == after(colors, spores)
  expect after(colors, "{spores}-1{backspace}s") == after(colors, "{spores}1{backspace}s")
  expect after(colors, "{spores}-1{backspace}s").contains("Esc\u{a0}cancel")
  expect matches_on(after(colors, "{spores}-1{backspace}s{backspace}17-18\r"))
    == "Beta Delta Epsilon"
}

test "a choice on a later page can be ruled out" {
  var text = "Species,Color\nExplanation,When dry."
  for number in 1..=11 { text.add("\nS{number},c{number}") }
  keys = each("-m", "m-")
  expect offered(after(text, keys)) == "1 c10 2 c11 m more choices"

  screen = after(text, "{keys}2")
  expect title_on(screen) == "Color: not c11" and screen.contains("10 matches, 1 near miss")
  expect panes(screen).1.ends_with("{heading} S11 Color: c11 (you said not c11)")
  expect summary_on(screen) == "A plain answer to Color could separate these 10 matches."
}

test "the summary says when a plain answer to that question could still separate the matches" {
  text = "Species,Color\nExplanation,When dry.\nAlpha,orange\nBeta,gray\nGamma,green"
  expect summary_on(after(text, "-1")) == "A plain answer to Color could separate these 2 matches."
  expect matches_on(after(text, "-12")) == "Beta"
  expect summary_on(after(text.replace("green", "orange|gray"), "-1"))
    == "Nothing left can separate these 2 matches."
}

// The specimen is a yellow, leafy Alpha, so only "crusty" is wrong.
test "a true \"not\" and one wrong answer don't lose a species that varies" {
  text = colors.replace("Alpha,orange", "Alpha,orange|yellow")
  expect matches_on(after(text, "{up}-1")) == "Alpha Beta Gamma Epsilon"
  expect panes(after(text, "{up}-1{up.repeat(3)}{down}2")).1
    .contains("Alpha Form: leafy (you said crusty)")
}
