// Checks that the soft hyphens in a table never change what's shown.
import random
import ./keyboard { down, escape }
import ./model { Sheet }
import ./samples { spores }
import ./screens { after, app_for, closed_up, heading, panes, screen_after, start }

// In these tables, each ~ stands for a soft hyphen.
const english = """
  Species,Color of up~per sur~face
  Explanation,Judge the col~or of the up~per sur~face in day~light when the spec~i~men is not wet.
  Alpha,or~ange
  Beta,gray
  """

const german = """
  Species,Far~be,Notes
  Explanation,Im Tages~licht.,
  Alpha,grau~grün mit un~re~gel~mä~ßi~gen Fle~cken,Auf nähr~stoff~rei~cher Rin~de.
  Xan~tho~par~me~lia con~sper~sa var. iso~di~a~ta agg.,gelb,
  """

fn pasted(marked: Str) -> Text { marked.replace("~", "\u{ad}") }

// After each of these keys, the screen is the same with the soft hyphens as without them.
fn expect_same_screens(marked: Str, size: (Int, Int), keys: [Str]) {
  var hyphenated = start(app_for(pasted(marked)), size)
  var plain = start(app_for(marked.replace("~", "")), size)
  for pressed in keys { expect hyphenated.press(pressed) == plain.press(pressed) }
}

test "an explanation with soft hyphens keeps every word" {
  app = app_for(pasted(english))
  expect closed_up(screen_after(app, each("", "e")).replace("│", " "))
    .contains("Judge the color of the upper surface in daylight when the specimen is not wet.")
  expect screen_after(app, "")
    .contains("Suggested: Color of upper surface. It should leave about 1.0 of 2 matches.")
}

test "names, disagreements and comparisons with soft hyphens keep every letter" {
  expect panes(after(pasted(german), "2")).1
    == "Xanthoparmelia conspersa var. isodiata agg. {heading} "
      + "Alpha Farbe: graugrün mit unregelmäßigen Flecken (you said gelb)"
  expect_same_screens(german, each((80, 24), (60, 20)), ["2", "c"])
}

// They go anywhere in the file, even beside its quotes and separators.
test "soft hyphens change no screen of any table, at any size" (seed: u64) {
  set_time_limit(120s)
  var rng = random.new(seed), marked = ""
  tables: List<Text> = [english, german, spores, Sheet.random_with_measurements(edit rng).csv()]
  for c in tables[rng.below(tables.size)].chars {
    while rng.below(4) == 0 { marked.push('~') }
    marked.push_char(c)
  }

  moves: List<Str> = ["1", "2", "-1", "1\r", "s", "u", "c", "e", escape, "\t", down]
  keys = List.filled_by(10, _ => moves[rng.below(moves.size)])
  expect_same_screens(marked, (20 + rng.below(80), 12 + rng.below(30)), keys)
}
