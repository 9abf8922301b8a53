import random
import ./keyboard { backspace, down, end, escape, home, paste, up }
import ./model { Sheet }
import ./samples { septa }
import ./screens {
  after, app_for, closed_up, frame_after, heading, offered, panes, practice_app, screen_after,
  start, summary_on, title_on,
}
import ./wording

const small = """
  Species,Surface,Color,Form
  Explanation,What it grows on.,The color when dry.,Whether it lifts off.
  Alpha,bark,gray,leafy
  Beta,bark,orange,crusty
  Gamma,rock,green,crusty
  Delta,,orange|yellow,leafy
  """

test "the screen has traits on the left, species on the right, and the suggested question" {
  var run = start(app_for(small), (72, 17))
  expect run.press("2").replace("\u{a0}", " ") == """
     Lichen key: mine.csv
    ╭ Traits ────────────────────╮╭ Species: 2 matches, 2 near misses ─────╮
    │  Surface                   ││ Beta                                   │
    │✓ Color              orange ││ Delta                                  │
    │* Form            suggested ││     ── if one answer is wrong ──       │
    │                            ││ Alpha                                  │
    │                            ││   Color: gray (you said orange)        │
    │                            ││ Gamma                                  │
    │                            ││   Color: green (you said orange)       │
    ╰────────────────────────────╯╰────────────────────────────────────────╯
     Suggested: Form. It should leave about 1.0 of 2 matches.
    ╭ Form ────────────────────────────────────────────────────────────────╮
    │ Whether it lifts off.                                                │
    │ 1 leafy  2 crusty                                                    │
    ╰──────────────────────────────────────────────────────────────────────╯
     ↑↓ move  s skip  u undo  n suggested  e explain  c compare  ? help
     q quit
    """
}

test "the second group is dim, and the first isn't" {
  runs = frame_after(app_for(small), "2").runs().flat_map(row => copy row)
  for (word, is_dim) in [("Beta", false), ("Delta", false), ("Alpha", true), ("you said", true)] {
    expect runs.first_where(run => run.text.contains(word))?.style.dim == is_dim
  }
}

test "any trait can be answered first" {
  screen = after(small, "{up}2")
  expect screen.contains("2 matches, 2 near misses")
    and screen.contains("Surface: bark (you said rock)")
  expect after(small, "{down}2{up}{up}1") == after(small, "{up}1{down}{down}2{up}{up}n")
}

test "a skip moves on and rules nothing out" {
  screen = after(small, "s")
  expect screen.contains("skipped")
    and screen.contains("Suggested: Form")
    and screen.contains("4 matches")
}

test "a skip drops the question's answer, and an undo brings it back" {
  var run = start(app_for(septa))
  skipped = run.press("1{home}s")
  expect panes(skipped).0.starts_with("- Color skipped") and title_on(skipped) == "Septa"
  expect skipped.contains("3 matches, 0 near misses")

  undone = run.press("u")
  expect title_on(undone) == "Color: gray"
  expect summary_on(undone) == "One match: Alpha. Suggested: Septa, in case an answer is wrong."
}

test "a skipped question that would expose a wrong answer is named, unless another does more" {
  twins = app_for("""
    Species,Color,Form
    Explanation,When dry.,Its shape.
    Alpha,gray,leafy
    Beta,gray,leafy
    Gamma,green,crusty
    """)
  expect summary_on(screen_after(twins, "1s"))
    == "Nothing left can separate these 2 matches. What you skipped could help: Form."

  with_base = app_for("""
    Species,Color,Form,Base
    Explanation,When dry.,Its shape.,What it was on.
    Alpha,gray,leafy,bark
    Beta,gray,leafy,rock
    Gamma,green,crusty,bark
    """)
  expect summary_on(screen_after(with_base, "1ss"))
    == "Nothing left can separate these 2 matches. What you skipped could help: Base."
}

test "an answer can be taken back by undo, by clearing it or by starting over" {
  expect after(small, each("2u", "2{backspace}", "su", "21uu", "2{up}x", "21r", "u"))
    == after(small, "")
  expect after(small, "2ru{down}") == after(small, "2{up}")
}

test "n returns to the suggested question" { expect after(small, "{up}n") == after(small, "") }

test "a digit that isn't offered does nothing" {
  expect after(small, each("0", "5", "9")) == after(small, "")
}

test "every choice can be reached, however many there are" {
  var text = "Species,Host\nExplanation,The tree.\n"
  for number in 1..=20 { text.add("S{number},tree {number}\n") }
  expect after(text, "m1").contains("One match: S10.")
  expect after(text, "mm2").contains("One match: S20.")
  expect after(text, "mm3m9").contains("One match: S9.")
}

test "a trait that's blank throughout has nothing to choose" {
  screen = after("Species,Spores\nExplanation,Tiny.\nA,\nB,", "1")
  expect screen.contains("records nothing") and screen.contains("Nothing left can separate these 2")
}

test "a zero-width space, as pasted from a web page, doesn't count against a species" {
  text = "Species,Color,Form\nExplanation,Dry.,Shape.\nA,gray,leafy\nB,\u{200b},leafy\u{200b}\n"
    + "C,pink,crusty"
  expect after(text, "11").contains("2 matches, 0 near misses")
}

test "a value that the table doubts doesn't lose the right lichen" {
  app = app_for("""
    Species,Form,Color,Grows on
    Explanation,Its shape.,Its color when dry.,What it was on.
    Alpha,leafy,gray?,bark (?)
    Beta,leafy,gray,rock
    Gamma,crusty,orange,bark
    """)

  expect screen_after(app, "").contains("Suggested: Form. It should leave about 1.7 of 3 matches.")
  expect offered(screen_after(app, down)) == "1 gray 2 orange"
  expect offered(screen_after(app, down.repeat(2))) == "1 rock 2 bark"
  expect panes(screen_after(app, "{down}1{down.repeat(2)}2")).1
    == "Alpha {heading} Beta Grows on: rock (you said bark) "
      + "Gamma Color: orange (you said gray)"
}

test "a question mark is a doubt only in a value, and no word is one" {
  app = app_for("""
    Species,Powdery?,Lobes,Notes
    Explanation,Is it floury?,Their width.,
    Delta?,yes,??,Rare?
    Epsilon,no,wide|narrow?,
    Zeta,no,n/a,
    Eta,yes,unknown,
    """)

  first = screen_after(app, up)
  expect first.contains("╭ Powdery? ─") and first.contains("Is it floury?")
  expect offered(screen_after(app, down)) == "1 wide 2 n/a 3 unknown"
  expect panes(screen_after(app, "{down}2")).1
    == "Delta? Epsilon Zeta {heading} Eta Lobes: unknown (you said n/a)"

  compared = closed_up(screen_after(app, "{down}2c"))
  expect compared.contains("Lobes not recorded") and compared.contains("Delta?: Rare?")
}

test "a digit picks a choice by its place, even among numbers, unless the trait has a unit" {
  expect offered(after(septa, end)) == "1 3 2 1 3 2"
  expect panes(after(septa, "{end}3")).1.starts_with("Gamma {heading} Alpha Septa: 3 (you said 2)")

  counted = panes(after(septa.replace("Septa", "Septa [count]"), "{end}3\r")).1
  expect counted.starts_with("Alpha {heading}")
  expect counted.ends_with("Gamma Septa [count]: 2 (you said 3)")
}

test "a dash is a value, and so are two words with \"or\" between them" {
  var run = start(app_for(septa.replace("orange,crusty", "gray or green,-")))
  expect offered(run.screen()) == "1 gray 2 green 3 gray or green"
  expect panes(run.press("2")).1.ends_with("Gamma Color: gray or green (you said green)")
  expect offered(run.press("{home}{down}")) == "1 leafy 2 -"
  expect panes(run.press("1")).1 == "Beta {heading} Alpha Color: gray (you said green)"
}

test "each kind of dash spells a different value" {
  expect offered(after("Species,Test\nExplanation,A drop.\nA,K-\nB,K–\nC,K−", ""))
    == "1 K- 2 K– 3 K−"
}

test "pasted text neither answers nor quits" {
  var run = start(app_for(septa))
  first = run.screen()
  for text in ["1", "q"] { expect run.press(paste(text)) == first }
  expect not run.session.has_quit()
}

test "the species cursor steps over the heading" {
  for (keys, name) in [("2\t{down}{down}", "Alpha"), ("2\t{down}{down}{up}", "Delta")] {
    expect ui.highlighted_text(frame_after(app_for(small), keys)).trim().starts_with(name)
  }
}

test "whatever is pressed, the practice set stays labeled and nothing panics" (choices: List<u8>) {
  set_time_limit(120s)
  var run = start(practice_app())
  _ = run.frame()
  for choice in choices {
    events = run.session.active_events()
    run.session.send_event(events[choice % events.size])
    expect run.screen().starts_with(" INVENTED PRACTICE SET")
  }
}

test "no keys, clicks or resizing cause a panic, on any table" (seed: u64) {
  set_time_limit(120s)
  var rng = random.new(seed)
  var run = start(app_for(Sheet.random_with_measurements(edit rng, max_species: 30).csv()))
  for _ in 0..40 {
    if rng.below(5) == 0 { run.session.resize((rng.below(100), rng.below(30))) }
    _ = run.frame()
    events = run.session.active_events()
    run.session.send_event(events[rng.below(events.size)])

    // The keys for typing aren't among those events.
    run.session.send_keys(["", "", "", "1", "-", "\r", backspace, escape][rng.below(8)])
  }

  _ = run.frame()
  expect run.app.species_place.cursor < max(run.app.inquiry.field.rows().size, 1)
}

test "a screen of any size can be drawn" (columns: u8, rows: u8) {
  var run = start(app_for(small), (Int(columns), Int(rows)))
  run.session.send_keys("2")
  expect run.frame().rows == rows
}

test "the practice label comes first on every page, however small the terminal" {
  size = (each(10, 24, 40, 80), each(1, 2, 3, 8, 24))
  var run = start(practice_app(), size)
  expect run.press(each("", "1", "c", "e", "?")).starts_with(" INVENTED")
}

test "a long choice wraps between its words" {
  app = app_for("Species,Rim\nExplanation,The edge.\nA,{"crinkled ".repeat(12)}\nB,flat")
  expect screen_after(app, "").count("crinkled") == 12
}

test "the screen lists just the species that remain, and names each disagreement" (
  digits: [u8; 4],
) {
  var run = start(practice_app(), (160, 80))
  for digit in digits { run.session.send_keys("{digit % 3 + 1}") }
  screen = run.screen()
  right_side = screen.lines().filter_map(line => line.cut_text("││").1).join("\n")
  field = run.app.inquiry.field
  for row, one in run.app.inquiry.key.species {
    expect right_side.contains(" {one.name}") == field.rows().has(row)
  }

  for miss in field.near_misses {
    expect right_side.contains(wording.disagreement(run.app.inquiry, miss))
  }
}

test "control characters in a table don't reach the terminal" {
  app = app_for("Species,Co\x1b[31mlor\nExplanation,Ring\x07.\nA\x1b[2J,\x1b]0;x\nB,pink")
  expect screen_after(app, each("", "2", "c", "e")).bytes.all(byte => byte >= ' ' or byte == '\n')
}
