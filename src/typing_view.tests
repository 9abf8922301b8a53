import random
import ./field { Reply }
import ./key_file
import ./keyboard { backspace, down, end, escape, paste, up }
import ./samples { colors, measured, septa, spores }
import ./screens { after, app_for, frame_after, heading, offered, panes, screen_after, start }

const refusal = "That isn't a number or a range."
const lengths = "Species,Spore length [µm]\nExplanation,Ripe.\nAlpha,10-15\nBeta,16-20"

// Returns what the screen shows as typed.
fn typing_on(screen: Str) -> Text? {
  (try screen.cut_text(">\u{a0}").1).cut_text("│").0.replace(refusal, "").trim_end()
}

test "a measured question shows what's typed, and nothing follows from it until Enter" {
  var run = start(app_for(spores), (80, 16))
  expect run.press("14").replace("\u{a0}", " ") == """
     Lichen key: mine.csv
    ╭ Traits ───────────────────────╮╭ Species: 5 matches, 0 near misses ──────────╮
    │  Form                         ││ Alpha                                       │
    │* Spore length [µm]  suggested ││ Beta                                        │
    │  Lobe width [mm]              ││ Gamma                                       │
    │                               ││ Delta                                       │
    │                               ││ Epsilon                                     │
    │                               ││                                             │
    ╰───────────────────────────────╯╰─────────────────────────────────────────────╯
     Suggested: Spore length [µm]. It should leave about 2.5 of 5 matches.
    ╭ Spore length [µm] ───────────────────────────────────────────────────────────╮
    │ Measure a ripe spore.                                                        │
    │ Type a number or a range, then Enter.                                        │
    │ > 14                                                                         │
    ╰──────────────────────────────────────────────────────────────────────────────╯
     Enter answer  Backspace erase  Esc cancel  q quit
    """
}

test "Enter records one answer, which can be replaced and undone" {
  var run = start(app_for(spores))
  first = run.press("14\r")
  expect panes(first).1
    == "Alpha Beta Gamma Epsilon {heading} Delta Spore length [µm]: 30 (you said 14)"
  expect first.contains("╭ Form ─")
  expect run.press("1")
    .contains("Suggested: Lobe width [mm]. It should leave about 1.7 of 3 matches.")

  lobes = run.press("1,10\r")
  expect lobes.contains("╭ Lobe width [mm]: 1.1 ─") and typing_on(lobes) == ""
  expect lobes.contains("Nothing left can separate these 3 matches.")
  expect panes(run.press("1.11\r")).1
    .starts_with("Beta {heading} Alpha Lobe width [mm]: 0.5-1.1 (you said 1.11)")
  expect run.press("u") == lobes
}

test "a range agrees with each cell that it touches, and rare extremes count in full" {
  expect panes(after(spores, "19-30\r")).1
    == "Gamma Delta Epsilon {heading} Alpha Spore length [µm]: 10-15 (you said 19-30) "
      + "Beta Spore length [µm]: 12–18 (you said 19-30)"
  expect panes(after(spores, "19-30\ru22\r")).1.starts_with("Gamma Epsilon {heading}")

  beyond = panes(after(spores, "19-30\ru22\ru22.01\r")).1
  expect beyond.starts_with("Epsilon {heading}")
  expect beyond.contains("Gamma Spore length [µm]: (14-)16-20(-22) (you said 22.01)")
}

test "rare extremes count in full without their dashes too" {
  var run = start(app_for(colors))
  expect panes(run.press("{down}{down}8\r")).1.starts_with("Beta {heading}")

  beyond = panes(run.press("{up}{up}{down}{down}18.01\r")).1
  expect beyond.starts_with(heading)
  expect beyond.contains("Beta Spore length [µm]: (8)10-15(18) (you said 18.01)")
}

test "a measurement that's far off doesn't lose the right lichen" {
  expect panes(after(spores, "140\r1.5\r")).1
    == "{heading} Alpha Spore length [µm]: 10-15 (you said 140) "
      + "Gamma Spore length [µm]: (14-)16-20(-22) (you said 140) "
      + "Epsilon Form: crusty (you said leafy)"
}

test "what Enter refuses stays to be corrected, and so does the earlier answer" {
  var run = start(app_for(spores))
  answered = run.press("14\r{down}")
  refused = run.press("15-10\r")
  expect refused.contains(refusal) and typing_on(refused) == "15-10"
  expect refused.contains("╭ Spore length [µm]: 14 ─")
  for keys in ["\t", up] { expect run.press(keys) == refused }
  expect typing_on(run.press("surc")) == "15-10surc"

  erased = run.press(backspace.repeat(11))
  expect typing_on(erased) == "" and not erased.contains(refusal)
  expect run.press(escape) == answered

  _ = run.press("3")
  run.session.resize((40, 8))
  expect run.press(each("9", "\r", backspace, escape)).contains("too small")
  run.session.resize((80, 24))
  expect panes(run.press("0\r")).1.starts_with("Delta Epsilon {heading}")
  expect run.app.inquiry.replies[1] == measured("30")
}

test "a hyphen only adds to the typing, which stops at 20 characters" {
  expect after(spores, "-") == after(spores, "")
    and typing_on(after(spores, "-,5-a 6.")) == ",5-a 6."
  expect typing_on(after(spores, "1{"µ".repeat(20)}")) == "1{"µ".repeat(19)}"
  expect typing_on(after(spores, "{"1".repeat(20)}2")) == "1".repeat(20)
}

test "Enter compares and Backspace undoes only until typing starts" {
  expect after(spores, "\r").contains("Lookalike 1 of 4")
    and after(spores, "1{backspace}\r").contains(refusal)
  expect after(spores, "14\r{down}{backspace}") == after(spores, "")
}

test "pasted text isn't added to the typing" {
  var run = start(app_for(septa.replace("Septa", "Septa [count]")))
  expect typing_on(run.press("{end}1{paste("-3")}")) == "1"
  expect panes(run.press("\r")).1.starts_with("Beta {heading}")
  expect run.app.inquiry.replies[2] == measured("1")
}

test "q and Ctrl-C quit while a measurement is typed" {
  var run = start(app_for(spores))
  _ = run.press("1")
  run.session.resize(each((80, 24), (40, 8)))
  _ = run.press(each("q", "\x03"))
  expect run.session.has_quit()
}

test "a measured trait that's blank throughout can't be answered" {
  app = app_for("Species,Spores [µm]\nExplanation,Tiny.\nA,\nB,9?")
  expect screen_after(app, "").contains("The table records nothing for this trait.")
  expect screen_after(app, "1.") == screen_after(app, "")
}

test "with its unit in parentheses, a trait offers choices" {
  app = app_for(spores.replace("[µm]", "(µm)"))
  expect offered(screen_after(app, "")) == "1 10-15 2 12–18 3 (14-)16-20(-22) 4 30"
}

test "while a measurement is typed, the matches still stand out from the near misses" {
  runs = frame_after(app_for(spores), "14\r{down}1").runs().flat_map(row => copy row)
  for (word, is_dim) in [("Alpha", false), ("Delta", true), (">\u{a0}1", false)] {
    expect runs.first_where(run => run.text.contains(word))?.style.dim == is_dim
  }
}

test "the question takes the same rows whatever is typed" (
  picks: [u8; 20],
  width: u8,
  is_refused: Bool,
) {
  characters = ["1", "0", ".", ",", "-", "", " ", "x", "(", "–", "縁", "\u{ad}", "\u{2028}"]
  text = picks.map(pick => characters[pick % characters.size]).join("")
  columns = 4 + Int(width) % 60
  var shown = rows(Typing { text, is_refused }, columns)
  expect shown.size == rows(Typing {}, columns).size
  for edit row in shown {
    tui.trim_row_end(edit row)
    expect tui.row_width(row) <= columns
  }
}

test "less typing never takes more rows" {
  for columns in 4..60 {
    for count in 0..=20 {
      refused = Typing { text: "1".repeat(count), is_refused: true }
      expect rows(refused, columns).size == rows(Typing {}, columns).size
    }
  }
}

test "a range can be typed in any form that a cell may have" {
  range = each("12–14", "12 - 14", "12\u{a0}–\u{2009}14 ", "12\u{200b}-14")
  expect panes(after(lengths, "{range}\r")).1
    == "Alpha {heading} Beta Spore length [µm]: 16-20 (you said 12-14)"

  screen = after(lengths, "{range}\r10-15(18)\r")
  expect screen.contains("╭ Spore length [µm]: 10-18 ─") and panes(screen).1 == "Alpha Beta"
}

test "anything else is shown as it was typed, and refused" {
  text = each("12 14", "12 to 14", "12x5", "1/2", "14?", "14 µm", "(8)10-15(18)")
  var run = start(app_for(lengths))
  screen = run.press("{text}\r")
  expect typing_on(screen) == text.trim_prefix("(") and screen.contains(refusal)
  expect run.app.inquiry.replies == [:open]
}

test "a letter can be erased, and isn't a command while a measurement is typed" {
  var run = start(app_for(lengths))
  answered = run.press("12x5\r{backspace}{backspace}\r")
  expect answered.contains("╭ Spore length [µm]: 12 ─")
  expect typing_on(run.press("15surc")) == "15surc"
  expect run.press(escape) == answered
}

test "Enter records just what a cell with the same text would mean" (seed: u64) {
  var rng = random.new(seed)
  forms: List<Text> = ["1214", "1.5", "12-14", "1,5–20", "10-15(18)", "10(-12)"]
  var characters = forms[rng.below(forms.size)].char_list()
  extras = "   \u{a0}\u{3000}-–—.,()0/_+|?xsurcµ縁".char_list()
  for _ in 0..rng.below(3) {
    characters.insert(1 + rng.below(characters.size), extras[rng.below(extras.size)])
  }

  text = characters.map(c => "{c}").join("")
  as_cell = key_file.parse("{lengths}\nGamma,\"{text}\"").species[2].cells[0].span() catch _ {
    none
  }

  var run = start(app_for(lengths))
  expect run.press("{text}\r").contains(refusal) == (as_cell is none)
  expect run.app.inquiry.replies[0] == (as_cell.map(span => Reply.measured(span)) else Reply.open)
}

fn expect_kept_between_digits(c: Char, mods: tui.Mods = :plain) {
  var run = start(app_for(lengths))
  run.session.send_keys("12")
  run.session.send_event(:key(:char(c), mods))
  shown = typing_on(run.press("14")) else panic("nothing is typed")
  expect shown.char_list() is ['1', '2', _, '1', '4'] and tui.display_width(shown) == 5
  expect run.press("\r").contains(refusal) == (c is not '.' | ',' | '-' | '–')
}

test "no character that's typed between two digits is dropped" (c: Char, has_shift: Bool) {
  if c != 'q' {
    expect_kept_between_digits(c, if has_shift { :shift } else { :plain })
  }
}

test "nor is any on the keyboard, or one that can't be seen or isn't one column wide" {
  for code in u8(' ')..=u8('~') {
    if code != 'q' { expect_kept_between_digits(Char(code)) }
  }

  for c in "\u{ad}\u{200b}\u{200d}\u{202e}\u{2028}\u{301}\u{600}\u{fe0f}縁🇩".chars {
    expect_kept_between_digits(c)
  }
}
