// Checks that the user's place on the main screen is kept while something else is shown.
import random
import extra/term_ui as ui
import ./app { App }
import ./keyboard { delete, down, end, escape, page_down, right, shift_tab, up }
import ./model { Sheet }
import ./screens { Run, app_for, closed_up, practice_app, screen_after, start }

fn is_comparing(screen: Str, name: Str) -> Bool {
  closed_up(screen).contains("these two apart. │ │ {name}")
}

test "after a comparison, the arrows go on to the next species" {
  var run = start(practice_app())
  expect is_comparing(run.press("\t{down}c"), "Dragon's doormat")
  expect is_comparing(run.press("c{down}c"), "Phoenix dandruff")
  expect run.press("c").contains("╭ Growth form ─")
}

test "after the help or an explanation, the arrows belong to the list that had them" {
  expect is_comparing(screen_after(practice_app(), "\t{down}??ee{down}c"), "Phoenix dandruff")
  expect screen_after(practice_app(), "??{down}").contains("╭ Color ─")
}

test "the place outlasts other lookalikes, and a page that's closed on a small terminal" {
  var run = start(practice_app())
  _ = run.press("\t{down}c{each("", right)}")
  run.session.resize(each((80, 24), (40, 12)))
  _ = run.press("c")
  run.session.resize((80, 24))
  expect is_comparing(run.press("{down}c"), "Phoenix dandruff")
}

// Returns the screen, the cursor's entry and the list that has the arrows. The scroll bars are left
// out, since their length is an estimate that depends on earlier frames.
fn Run.place_after(edit self, keys: Str) -> (Text, Text, Text?) {
  @session.send_keys(keys)
  frame = @frame()
  (frame.text().replace("┃", " "), ui.highlighted_text(frame), @session.focused_name())
}

// Presses keys and clicks at random, apart from those that close a page or quit.
fn Run.fidget(edit self, edit rng: random.Rng) {
  for _ in 0..rng.below(6) {
    events =
      @session.active_events().filter(event => event is not :key(:char(_) | :enter | :escape, _))
    @session.send_event(events[rng.below(events.size)])
    _ = @press(["", "", "1", "-", "s", "u", down, page_down, "\t", shift_tab][rng.below(10)])
  }
}

fn random_move(edit rng: random.Rng) -> Text {
  arrows = 1 + rng.below(12)
  moves: List<Text> = [
    "\t",
    "\t",
    down.repeat(arrows),
    down.repeat(arrows),
    up.repeat(arrows / 3),
    page_down,
    "1",
    "2",
    "m",
    "-",
    "u",
  ]
  moves[rng.below(moves.size)]
}

// Both lists of the last table scroll, and some of its near misses are taller than their pane.
fn random_app(edit rng: random.Rng) -> App {
  var text = "Species{List.filled_by(30, column => ",T{column}").join("")}"
  text.add("\nExplanation{",Look.".repeat(30)}")
  for row in 0..30 {
    text.add("\nS{row}{",v{row}{" lobe".repeat(row % 4 * 40)}".repeat(30)}")
  }

  match rng.below(3) {
    0 => practice_app()
    1 => app_for(Sheet.random(edit rng, max_species: 40).csv())
    else => app_for(text)
  }
}

test "opening a page and closing it changes nothing, then or later" (seed: u64) {
  set_time_limit(120s)
  var rng = random.new(seed)
  app = random_app(edit rng)
  size = (80 + rng.below(20), 24 + rng.below(4))
  var plain = start(app, size), paged = start(app, size)
  for _ in 0..10 {
    keys = random_move(edit rng)
    screen = plain.place_after(keys)
    expect paged.place_after(keys) == screen

    opener = ["c", "\r", "e", "?"][rng.below(4)]
    _ = paged.press(opener)
    if paged.app.screen is :key { continue }
    paged.fidget(edit rng)
    expect paged.place_after([opener, "\r", escape][rng.below(3)]) == screen
  }
}

test "a spell of being too small leaves the arrows with their list" (seed: u64) {
  set_time_limit(120s)
  var rng = random.new(seed), run = start(random_app(edit rng))
  for _ in 0..10 {
    _ = run.press(random_move(edit rng))
    before = (run.session.focused_name(), run.app.column, run.app.species_place.cursor)
    run.session.resize((rng.below(100), rng.below(11)))
    _ = run.screen()
    run.fidget(edit rng)
    run.session.resize((80, 24))
    _ = run.screen()
    expect (run.session.focused_name(), run.app.column, run.app.species_place.cursor) == before
  }
}

// Both lists scroll, and every trait is measured.
fn measured_app() -> App {
  var text = "Species{List.filled_by(30, column => ",T{column} [mm]").join("")}"
  text.add("\nExplanation{",Measure.".repeat(30)}")
  for row in 0..30 { text.add("\nS{row}{",1-1.{row}".repeat(30)}") }
  app_for(text)
}

// A click, a drag or a turn of the wheel. Some are on the lists' scroll bars.
fn random_mouse(edit rng: random.Rng) -> Text {
  place = "{[33, 32, 79, 1 + rng.below(80), 1 + rng.below(80)][rng.below(5)]};{1 + rng.below(24)}"
  "\x1b[<{[0, 0, 2, 32, 64, 65][rng.below(6)]};{place}{["M", "M", "m"][rng.below(3)]}"
}

test "while a measurement is typed, no key or click does anything else" (seed: u64) {
  set_time_limit(120s)
  var rng = random.new(seed)
  app = measured_app()
  var plain = start(app), typist = start(app)
  others = "\t {shift_tab} {up} {down} {page_down} {delete} {end} \x1b[1;5B \x0e"
  for _ in 0..6 {
    move = random_move(edit rng)
    keys = if move.to_int() is none { move } else { "{move}\r" }
    screen = plain.place_after(keys)
    expect typist.place_after(keys) == screen

    typing = typist.place_after("1.5")
    for _ in 0..4 {
      expect typist.place_after(random_mouse(edit rng)) == typing
      expect typist.place_after(rng.choice(others.split(' ').list()) else panic("no keys"))
        == typing
    }

    expect typist.place_after("suxrncem?").0.contains("1.5suxrncem?")
    expect typist.place_after(escape) == screen and typist.app == plain.app
  }
}

test "the arrows return to their list after typing, even if the terminal was too small meanwhile" {
  (keys, name) = each(("", "traits"), ("\t", "species"))
  var run = start(measured_app())
  _ = run.press("{keys}1")
  run.session.resize(each((80, 24), (40, 8)))
  _ = run.press("\t")
  run.session.resize((80, 24))
  _ = run.screen()
  expect run.place_after(each("\r", escape)).2 == name
}
