// Checks what happens to the list of species when the replies change.
import random
import extra/term_ui as ui
import ./keyboard { click, down, end, up }
import ./screens { app_for, heading, panes, start }

const sizes = """
  Species,Length [mm],Width [mm],Height [mm]
  Explanation,Measure it.,Measure it.,Measure it.
  Alpha,1,1,1
  Beta,2,2,2
  """

test "the species get the arrows back when an undo brings them back" {
  var run = start(app_for(sizes))
  expect run.press("\t9\r9\ru{down}").contains("╭ Width [mm] ─")
  expect ui.highlighted_text(run.frame()).trim().starts_with("Beta")
  expect panes(run.press("2\r")).0 == "✓ Length [mm] 9 ✓ Width [mm] 2 Height [mm]"
}

test "the traits keep the arrows if the user moved through them meanwhile" {
  var run = start(app_for(sizes))
  expect run.press("\t9\r9\r{up}u").contains("╭ Width [mm] ─")
  expect run.press(down).contains("╭ Height [mm] ─")
}

// The traits are on rows 3 to 5.
test "however species come back, the arrows go to the list that the user last chose" {
  set_time_limit(120s)
  had_arrows = each(true, false)
  (meanwhile, chooses_traits) = each(
    ("", false),
    ("\t", false),
    ("nee??", false),
    ("8\ru", false),
    ("1{up}{click(5, 3)}\x1b", false),
    (click(50, 3), false),
    (click(5, 9), false),
    ("{up}{down}", true),
    ("\x1b[<64;5;4M", true),  // a turn of the wheel
    (click(5, 3), true),
    (click(5, 4), true),
  )

  var run = start(app_for(sizes))
  _ = run.press(if had_arrows { "\t9\r9\r" } else { "9\r9\r" })
  expect run.press(meanwhile).contains("0 matches, 0 near misses")
  for size in [each((80, 24), (40, 8)), (80, 24)] {
    run.session.resize(size)
    _ = run.screen()
  }

  expect run.session.focused_name() == "traits"
  expect run.press(each("u", "x", "s", "r", "2\r")).contains("Beta")
  expect run.session.focused_name()
    == if had_arrows and not chooses_traits { "species" } else { "traits" }
}

test "an undo that goes to another question, and leaves no species, isn't a move by the user" {
  var run = start(app_for(sizes))
  expect run.press("\t9\r9\rru").contains("╭ Length [mm]: 9 ─")
  _ = run.press("u")
  expect run.session.focused_name() == "species"
}

// The species S1 to S10 measure 1 to 10. `more` is added to the trait's name.
fn ten_lengths(more: Str = "") -> Text {
  var text = "Species,Length{more} [mm]\nExplanation,Measure it."
  for number in 1..=10 { text.add("\nS{number},{number}") }
  text
}

test "with no matches, an answer or an undo brings the heading back into sight" {
  var run = start(app_for(ten_lengths()))
  expect panes(run.press("99\r\t{end}98\r")).1
    .starts_with("{heading} S1 Length [mm]: 1 (you said 98)")
  expect panes(run.press("{end}u")).1.starts_with("{heading} S1 Length [mm]: 1 (you said 99)")
}

// Some lists have just three rows, and some near misses are as tall as their list, or taller.
test "whenever a reply is given or taken back, the list starts at its very top" (seed: u64) {
  set_time_limit(120s)
  var rng = random.new(seed)
  lengths = ten_lengths(" of it".repeat(rng.below(3) * rng.below(20)))
  var run = start(app_for(lengths), (80, [13, 14, 15, 16, 17, 24][rng.below(6)]))
  _ = run.press("99\r")
  for _ in 0..8 {
    _ = run.press(["\t", "\t{end}\t", "{end}\t{end}", "\t{end}ee"][rng.below(4)])
    before = copy run.app.inquiry.replies
    keys = ["99\r", "99\r", "98\r", "1\r", "u", "u", "s", "x", "r"][rng.below(9)]
    shown = panes(run.press(keys)).1
    if keys == "u" and run.app.inquiry.replies == before { continue }

    if run.app.inquiry.field.matches.is_empty() {
      expect shown.starts_with("{heading} S1 Length") and shown.contains("(you said 9")
    } else {
      expect shown.starts_with("S1 ")
    }

    expect panes(run.press("??")).1 == shown
  }
}

test "a near miss that's cut short to make room for the heading is whole once the cursor moves" {
  var run = start(app_for(ten_lengths(" of a ripe spore in water")), (80, 13))
  expect panes(run.press("\t99\r")).1 == "{heading} S1 Length of a ripe spore … (you said 99)"
  expect panes(run.press(up)).1 == "S1 Length of a ripe spore in water [mm]: 1 (you said 99)"
}

test "the heading is in sight even if the answer's summary made the terminal too small" {
  var run = start(app_for(ten_lengths()), (76, 12))
  expect run.press("\t{end}99\r").contains("too small")
  run.session.resize((80, each(12, 24)))
  expect panes(run.screen()).1.starts_with("{heading} S1 Length [mm]: 1 (you")
  _ = run.press(down)
  expect run.app.species_place.cursor == 1
}
