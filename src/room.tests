// Checks what the main screen does when the terminal is short of room for it.
import random
import ./app { App }
import ./crowded
import ./keyboard { end, up }
import ./samples { spores }
import ./screens { after, app_for, offered, panes, practice_app, screen_after, squeezed, start }

const message = "The terminal is too small. Make it larger, or press q to quit."

fn is_too_small(screen: Str) -> Bool { squeezed(screen).ends_with(squeezed(message)) }

test "at 40 by 12 the key asks for a larger terminal, and takes no answer" {
  var run = start(practice_app(), (40, 12))
  expect is_too_small(run.screen())
  expect is_too_small(run.press("4s"))

  run.session.resize((80, 24))
  screen = run.screen()
  expect screen.contains("24 matches") and screen.contains("╭ Growth form ─")
  expect screen == screen_after(practice_app(), "")
}

test "the answers and the steps to undo outlast a terminal that's too small" {
  var run = start(practice_app())
  expect run.press("1").contains("1\u{a0}purple")
  _ = run.press("1")
  run.session.resize((40, 12))
  expect is_too_small(run.press("u"))

  run.session.resize((60, 20))
  screen = run.screen()
  expect screen.contains("2 matches, 11 near mi…") and screen.contains("╭ Color ─")
  expect offered(screen) == "1 orange 2 yellow 3 gray 4 green 5 brown"

  run.session.resize((80, 24))
  expect run.press("u") == screen_after(practice_app(), "1")
}

test "a choice of 1,000 columns is offered cut short, and compared in full" {
  app = app_for("Species,Form\nExplanation,Its shape.\nAlpha,{"lobe ".repeat(200)}\nBeta,crusty")
  screen = screen_after(app, "")
  expect offered(screen) == "1 {"lobe ".repeat(59)}lobe… 2 crusty"
  expect panes(screen).1 == "Alpha Beta"

  answered = screen_after(app, "1")
  expect answered.contains("1 match, 1 near miss") and answered.contains("One match: Alpha.")
  expect panes(answered).1.contains("Beta Form: crusty (you said lobe lobe")

  var tall = start(app, (80, 60))
  expect tall.press("c").count("lobe") == 200
}

test "a choice is cut only if it's over 300 columns, and then it counts as 300" {
  (long, shown) = each(
    ("x".repeat(300), "x".repeat(300)),
    ("x".repeat(301), "{"x".repeat(299)}…"),
    ("縁".repeat(151), "{"縁".repeat(149)}…"),
    ("\x01".repeat(301), "{"?".repeat(299)}…"),
  )

  for (columns, next) in [(20, "2{"y".repeat(20)}"), (21, "mmorechoices")] {
    app = app_for("Species,Form\nExplanation,Its shape.\nA,{long}\nB,{"y".repeat(columns)}")
    expect squeezed(offered(screen_after(app, ""))) == "1{shown}{next}"
  }
}

// Text that's awkward to lay out: how it's written, how it looks, and how many columns it takes.
const fillers: List<(Text, Text, Int)> = [
  (" lobe", " lobe", 5),
  ("x", "x", 1),
  ("縁", "縁", 2),
  (" {"x".repeat(38)}", " {"x".repeat(38)}", 39),
  ("\x01", "?", 1),
  ("a\u{ad}\u{ad}", "a", 1),
]

// A choice, and what has to be on the screen when it's offered.
type Awkward { written: Text, initial: Char, shown: Text }

fn Awkward.random(edit rng: random.Rng, initial: Char, max_columns: Int) -> Awkward {
  (written, looks, columns) = fillers[rng.below(fillers.size)]
  count = rng.below(max_columns / columns + 1)
  kept = if 1 + count * columns <= 300 { count } else { 298 / columns }
  Awkward {
    written: "{["", "\u{200b}"][rng.below(2)]}{initial}{written.repeat(count)}",
    initial,
    shown: "{initial}{looks.repeat(kept)}",
  }
}

// Opens a crowded table, and goes to Habitat, which has these choices. On the way it skips some
// questions and perhaps answers Form, which makes the summary longer.
fn at_habitat(more: Str, choices: [Text], skips: Size, form: Str) -> App {
  var app = app_for(crowded.table_text(more, choices))
  _ = screen_at((120, 40), edit app, "{crowded.skips(skips)}{end}{form}{end}{up}")
  app
}

// Goes to some page of the choices of a table with awkward names and choices.
fn at_awkward_question(edit rng: random.Rng) -> (App, List<Awkward>) {
  max_columns = [8, 40, 80, 160, 320, 1000][rng.below(6)]
  choices = List.filled_by(2 + rng.below(12), at => {
    Awkward.random(edit rng, Char(u8('A' + at)), max_columns)
  })

  more = fillers[rng.below(fillers.size)].0.repeat([0, 3, 70][rng.below(3)])
  written = choices.map(choice => choice.written)
  var app = at_habitat(more, written, rng.below(5), ["", "1", "2"][rng.below(3)])
  _ = screen_at((120, 40), edit app, "m".repeat(rng.below(3)))
  (app, choices)
}

// Carries on with `app` on a new terminal, and returns the screen without its zero-width spaces.
fn screen_at(size: (Int, Int), edit app: App, keys: Str = "") -> Text {
  var run = start(app, size)
  screen = run.press(keys)
  app = run.app
  screen.replace("\u{200b}", "")
}

test "at any size, a digit answers just when its choice is shown beside it" (seed: u64) {
  set_time_limit(120s)
  var rng = random.new(seed)
  var (app, choices) = at_awkward_question(edit rng)
  size = [(80, 24), (rng.below(100), rng.below(40)), (rng.below(16), 300)][rng.below(3)]
  screen = screen_at(size, edit app)
  for digit in 1..=9 {
    var answered = copy app
    _ = screen_at(size, edit answered, "{digit}")
    beside = choices.find_where(choice => screen.contains("{digit}\u{a0}{choice.initial}"))
    expect answered.inquiry.replies[4] == if beside is some(at) { :chose(at) } else { :open }
    if beside is some(at) {
      expect squeezed(screen).contains(squeezed("{digit}{choices[at].shown}"))
    }
  }
}

test "at any size, ruling out takes no more room, and a digit keeps its choice" (seed: u64) {
  set_time_limit(120s)
  var rng = random.new(seed)
  var (app, _) = at_awkward_question(edit rng)
  size = [(80, 24), (rng.below(100), rng.below(40)), (rng.below(16), 300)][rng.below(3)]
  var ruling_out = copy app
  expect offered(screen_at(size, edit ruling_out, "-")) == offered(screen_at(size, edit app))

  digit = "{1 + rng.below(4)}"
  _ = screen_at(size, edit app, digit)
  _ = screen_at(size, edit ruling_out, digit)
  expect ruling_out.inquiry.replies[4]
    == if app.inquiry.replies[4] is :chose(choice) { :excluded(choice) } else { :open }
}

// Returns how many rows are inside the lists, in the summary and in the choices of a main screen.
fn rows_in(screen: Str) -> (Int, Int, Int) {
  lines = screen.lines()
  lists_end = lines.find_where(line => line.starts_with("╰")) else panic("no lists")
  question = lines.find_last_where(line => line.starts_with("╭")) else panic("no question")
  choices = lines.find_where(line => line.starts_with("│ 1\u{a0}")) else panic("no choices")
  last = lines.find_last_where(line => line.starts_with("╰")) else panic("no border")
  (lists_end - 2, question - lists_end - 1, last - choices)
}

test "the key asks for a larger terminal just when something that it needs won't fit" (seed: u64) {
  set_time_limit(120s)
  var rng = random.new(seed)
  var (app, _) = at_awkward_question(edit rng)
  columns = 8 + rng.below(100)
  tall = screen_at((columns, 300), edit app)
  (_, summary_rows, choice_rows) = rows_in(tall)

  // The title, the lists, the summary, and the question with one row of its explanation.
  needed = 1 + (3 + 2) + summary_rows + (1 + choice_rows + 2)
  for rows in needed - 2..needed + 8 {
    screen = screen_at((columns, rows), edit app)
    expect is_too_small(screen) == (rows < needed)
    if rows < needed { continue }

    (list_rows, summary_shown, _) = rows_in(screen)
    expect list_rows >= 3 and summary_shown == summary_rows and screen.contains("│ Loo")
    expect offered(screen) == offered(tall)
  }
}

test "at 80 by 24 or larger, any table has room" (seed: u64) {
  set_time_limit(120s)
  var rng = random.new(seed)
  var (app, _) = at_awkward_question(edit rng)
  for size in [(80, 24), (80 + rng.below(40), 24 + rng.below(3))] {
    screen = screen_at(size, edit app)
    expect not is_too_small(screen) and rows_in(screen).0 >= 3
  }
}

// Words of just over half a row waste the most room.
test "80 by 24 has room for the longest summary and the tallest choices together" {
  set_time_limit(120s)
  letter = each("x", "\x01")
  word = letter.repeat(each(16, 34, 36, 75, 1000))
  choices = List.filled_by(12, number => "{number % 10}{word}{" {word}".repeat(number / 10)}")
  var app = at_habitat(letter.repeat(200), choices, skips: 4, form: "1")
  for _ in 0..4 {
    screen = screen_at((80, 24), edit app, "m")
    expect not is_too_small(screen) and rows_in(screen).0 >= 3
  }
}

test "80 by 24 has room for them when the summary also asks for a plain answer" {
  set_time_limit(120s)
  word = "x".repeat(each(16, 34, 36, 75, 1000))
  habitats = "A0123456789".chars.map(initial => "{initial}{word}")
  text = crowded.table_text("x".repeat(200), habitats, form_of_s1: "shrubby")
  screen = after(text, "{crowded.skips(4)}{end}-3")
  for part in ["A plain answer to Form", "and 1 more.", "Suggested: Habitat"] {
    expect squeezed(screen).contains(squeezed(part))
  }

  expect rows_in(screen).0 >= 3
}

test "while the terminal is too small, nothing works but quitting" (picks: [u8; 16]) {
  set_time_limit(120s)
  var run = start(practice_app())
  before = run.press("1s{up}")
  usual = run.session.active_events()
  run.session.resize((40, 12))
  for pick in picks {
    _ = run.frame()
    events = (usual + run.session.active_events()).filter(event => event is not :key(:char('q'), _))
    run.session.send_event(events[pick % events.size])
  }

  expect is_too_small(run.screen()) and not run.session.has_quit()
  run.session.resize((80, 24))
  expect run.screen() == before
  expect run.press("uu") == screen_after(practice_app(), "1suu")

  run.session.resize((40, 12))
  _ = run.press(each("q", "\x03"))
  expect run.session.has_quit()
}

test "at any size, typing works just when it can be seen, and never uses up the room" (seed: u64) {
  set_time_limit(120s)
  var rng = random.new(seed), app = app_for(spores)
  size = [
    (80, 24),
    (rng.below(100), 8 + rng.below(12)),
    (rng.below(24), 14 + rng.below(50)),
  ][rng.below(3)]
  characters = ["7", "0", ".", ",", "-", " ", "x", "(", "–"]
  text = "1{List.filled_by(rng.below(20), _ => characters[rng.below(characters.size)]).join("")}"
  has_room = screen_at(size, edit app).contains("╭")
  expect has_room or size != (80, 24)

  screen = squeezed(screen_at(size, edit app, text))
  expect app.typing?.text == if has_room { text } else { none }
  expect screen.contains(squeezed("Type a number or a range, then Enter. > {text}")) == has_room

  entered = squeezed(screen_at(size, edit app, "\r"))
  expect entered.contains(squeezed("> {text} That isn't a number or a range."))
    == (app.typing is not none)
}

test "a measured question needs rows for its prompt, the longest typing and its refusal" {
  set_time_limit(120s)
  (columns, needed) = each((80, 12), (40, 15), (20, 20), (12, 32))
  for keys in [
    "",
    "1".repeat(20),
    "{"1".repeat(20)}\r",
    "1-.11111111-.1111111\r",
    "1-.{"1".repeat(17)}\r",
  ] {
    var app = app_for(spores)
    expect not is_too_small(screen_at((columns, needed), edit app, keys))
    expect is_too_small(screen_at((columns, needed - 1), edit app))
  }
}
