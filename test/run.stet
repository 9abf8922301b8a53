// Types into the built program, PROGRAM, on a terminal of its own, and checks what it draws.
//
// It runs on the practice set, and then on tables with about as many species as there are lichens.
import exec
import io
import net
import random
import settings
import tasks
import extra/tui

// Plays the program's output on `screen`, which is a terminal emulator, until that shows `text`.
fn wait_for(terminal: net.Conn, edit screen: tui.Pane, text: Str) {
  while not screen.frame(0).text().contains(text) {
    output = tasks.limit_waits(10s, () => terminal.next()) catch _ { none }
    _ = screen.push(output else panic("it didn't show {text}, but {screen.frame(0).text()}"))
  }
}

// Starts the program, and for each step types the keys and waits for the text. Then it quits.
fn play(command: Command, steps: [(Str, Str)]) {
  options = exec.Start {
    input: :terminal,
    output: :terminal,
    rows: 24,
    columns: 80,
    input_permit: exec.any_input(),
  }

  :started(child) = exec.start(command, options) else panic("it didn't start")
  terminal = Exec.stream(child, :input) else panic("it has no terminal")
  var screen = tui.Pane.new(80, 24, 0)
  for (keys, text) in steps {
    terminal.add(keys.bytes)
    wait_for(terminal, edit screen, text)
  }

  // Read to the end, since it can't end while the terminal's buffer is full.
  terminal.add("q".bytes)
  while tasks.limit_waits(10s, () => terminal.next()) is not none {}
  if not exec.wait_for_end(child) is :exited(0) { panic("it didn't end cleanly") }
}

// 20,000 species and 100 traits. S0 has the first choice for every trait, and the rest are random.
fn large_table() -> Text {
  var text = "Species", rng = random.new(1)
  for column in 0..100 { text.add(",Trait {column}") }
  text.add("\nExplanation{",Look closely.".repeat(100)}\nS0{",a".repeat(100)}")
  cells = ["a", "b", "c", "d", "e", "b|c", ""]
  for row in 1..20_000 {
    text.add("\nS{row}")
    for _ in 0..100 { text.add(",{cells[rng.below(cells.size)]}") }
  }

  text
}

// 20,000 species, of which half each have their own value for 100 traits. The others are alike, and
// all have `cell` for those, but for the first. Part tells the halves apart.
fn half_alike_table(cell: Str, first_cell: Str) -> Text {
  var text = "Species,Part"
  for column in 0..100 { text.add(",Trait {column}") }
  text.add("\nExplanation{",Look closely.".repeat(101)}")
  text.add("\nA0,alike{",{first_cell}".repeat(100)}")
  for row in 1..10_000 { text.add("\nA{row},alike{",{cell}".repeat(100)}") }
  for row in 0..10_000 { text.add("\nV{row},varied{",{row}".repeat(100)}") }
  text
}

// 20,000 species and 100 traits, of which the first 20 are measured. S0 measures 0, and the others
// have blanks or ranges from all over the rest of the scale.
fn measured_table() -> Text {
  var text = "Species", rng = random.new(2)
  for column in 0..20 { text.add(",Size {column} [mm]") }
  for column in 20..100 { text.add(",Trait {column}") }
  text.add("\nExplanation{",Look closely.".repeat(100)}\nS0{",0".repeat(20)}{",a".repeat(80)}")
  for row in 1..20_000 {
    text.add("\nS{row}")
    for _ in 0..20 {
      ends = List.filled_by(2, _ => 1 + rng.below(999_999)).sorted()
      range = ends.map(end => "{end / 100}.{(end % 100).zero_pad(2)}").join("-")
      text.add(if rng.below(10) == 0 { "," } else { ",{range}" })
    }

    for _ in 20..100 {
      text.add(if rng.below(20) == 0 { ",b" } else { ",a" })
    }
  }

  text
}

fn main() {
  program = settings.program("PROGRAM") else panic("PROGRAM isn't set")
  play(program, [
    ("", "INVENTED PRACTICE SET"),
    ("1", "8 matches, 16 near misses"),
    ("c", "Lookalike 1 of 23"),
    ("cu", "24 matches"),
  ])

  io.save("large.csv", large_table())
  play("{program} large.csv", [
    ("", "20,000 matches"),
    ("1".repeat(30), "One match: S0. No other species remains."),
    ("c", "Lookalike 1 of 19999"),

    // Ruling a choice out leaves most of the species, so there's more to score after it.
    ("cr-", "Rule out: Trait"),
    ("2{"-2".repeat(99)}", "One match: S0. No other species remains."),
  ])

  // The first answers leave every species, so each has all the open traits scored again.
  io.save("measured.csv", measured_table())
  play("{program} measured.csv", [
    ("", "20,000 matches"),
    ("{"0-9999.99\r".repeat(10)}1-\r", "That isn't a number or a range."),
    ("\x7f\x7f{"0\r".repeat(10)}", "One match: S0. No other species remains."),
    ("c", "Lookalike 1 of 19999"),
  ])

  // Finding that a trait can't separate the species mustn't take a pass for each of its values.
  for cell in ["a", "a|b", ""] {
    io.save("half.csv", half_alike_table(cell, first_cell: cell))
    play("{program} half.csv", [
      ("", "20,000 matches"),
      ("\x1b[H1", "Nothing left can separate these 10,000 matches."),
    ])
  }

  // Nor must finding that a plain answer can't, when they differ only in the choice that's ruled
  // out.
  io.save("half.csv", half_alike_table("b", first_cell: "a|b"))
  play("{program} half.csv", [
    ("", "20,000 matches"),
    ("\x1b[H1{"-1".repeat(100)}\x1b[F", "Trait 99: not a"),
    ("", "Nothing left can separate these 10,000 matches."),
  ])
}
