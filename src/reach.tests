// Checks that nothing is out of reach on a terminal of 80 by 24, when it doesn't all fit at once.
import random
import extra/term_ui as ui
import extra/tui { Frame }
import ./crowded
import ./keyboard { down, end, page_down, up }
import ./model { Said, Sheet }
import ./screens {
  Run, after, app_for, closed_up, panes, practice_app, screen_after, squeezed, start,
}
import ./wording

// The practice label is highlighted too, so it's left out.
fn selected_text(frame: Frame) -> Text {
  highlighted = ui.highlighted_text(frame)
  closed_up(highlighted.lines().filter(line => not line.contains("INVENTED PRACTICE")).join(" "))
}

// Tabs to the species, and goes down through them and back up. Each entry has to be on the screen
// in full while the cursor is on it, and it's the one that c would compare.
fn expect_each_is_reached(edit run: Run, entries: [(Size, Text)]) {
  run.session.send_keys("\t")
  visits = entries + entries.reversed()
  for step, (row, entry) in visits {
    frame = run.frame()
    expect panes(frame.text()).1.contains(entry)
    expect selected_text(frame) == entry
    expect run.app.inquiry.field.rows()[run.app.species_place.cursor] == row

    // At the last entry this goes down once more, which should do nothing.
    run.session.send_keys(if step < entries.size { down } else { up })
  }
}

test "each species that remains can be reached, with its disagreement" (seed: u64) {
  set_time_limit(120s)
  var rng = random.new(seed)
  sheet = Sheet.random(edit rng, max_species: 40)
  var run = start(app_for(sheet.csv()))
  var said = List.filled(sheet.traits.size, Said.nothing)
  for column in 0..said.size {
    choices = sheet.choices(column).first_items(3)
    if choices.is_empty() or rng.below(3) == 0 { continue }
    choice = rng.below(choices.size)
    run.session.send_keys("{up.repeat(said.size)}{down.repeat(column)}{choice + 1}")
    said[column] = :value(choices[choice])
  }

  entries = sheet.rows_missing(said, 0).map(row => (row, sheet.species[row]))
    + sheet.rows_missing(said, 1).map(row => (row, sheet.near_miss_entry(said, row)))
  expect_each_is_reached(edit run, entries)
}

test "each practice species can be reached, whichever question is answered first" {
  var run = start(practice_app())
  _ = run.press("{down.repeat(each(0..10))}1")

  (key, field) = (run.app.inquiry.key, run.app.inquiry.field)
  entries = field.matches.map(row => (row, key.species[row].name)) + field.near_misses.map(miss => {
    (miss.row, "{key.species[miss.row].name} {wording.disagreement(run.app.inquiry, miss)}")
  })

  expect entries.size == 24
  expect_each_is_reached(edit run, entries)
}

// A table with one trait and a long explanation, whose species each have their own value.
fn table_of(values: [Text]) -> Text {
  var text = "Species,Rim\nExplanation,{"Look closely. ".repeat(30)}"
  for row, value in values { text.add("\nS{row},{value}") }
  text
}

// Choices of up to 300 columns, such as "c3 fringed fringed", some in characters of double width.
fn random_choices(edit rng: random.Rng) -> List<Text> {
  word = [" fringed", " 縁毛状"][rng.below(2)]
  max_words = [1, 3, 4, 6, 12, 37][rng.below(6)]
  List.filled_by(1 + rng.below(20), number => "c{number}{word.repeat(rng.below(max_words + 1))}.")
}

// Pages through the choices with m, and tries every digit on each page.
fn expect_each_is_offered(values: [Text]) {
  var run = start(app_for(table_of(values))), reached = 0
  while reached < values.size {
    screen = squeezed(run.screen())
    first = reached
    for digit in 1..=9 {
      var answered = start(run.app)
      _ = answered.press("{digit}")
      is_shown =
        values.get(first + digit - 1) is some(value) and screen.contains(squeezed("{digit}{value}"))
      expect answered.app.inquiry.replies[0]
        == if is_shown { :chose(first + digit - 1) } else { :open }
      if is_shown { reached += 1 }
    }

    expect reached > first
    expect screen.contains("mmorechoices") == (first > 0 or reached < values.size)
    _ = run.press("m")
  }

  expect run.app.first_choice == 0
}

test "a digit answers only with a choice that's shown in full, and each one is shown" (seed: u64) {
  set_time_limit(120s)
  var rng = random.new(seed)
  expect_each_is_offered(random_choices(edit rng))
}

test "nine long choices are offered a few at a time" {
  expect_each_is_offered(List.filled_by(9, number => "{"crinkled at the edge ".repeat(6)}{number}"))
}

// Answers with the first choice, and returns the screen with the cursor on the last species.
fn last_near_miss(values: [Text]) -> Text {
  after(table_of(values), "1\t{down.repeat(values.size)}")
}

test "a disagreement that's taller than the pane still names the trait and both sides" (seed: u64) {
  set_time_limit(120s)
  var rng = random.new(seed)
  choices = random_choices(edit rng)
  if choices.size < 2 { return }

  shown = panes(last_near_miss([choices[0], choices[1..].join("|")])).1
  expect shown.contains("S1 Rim: c1") and squeezed(shown).contains("(yousaidc0")
}

test "a species with very many values names its disagreement, and c shows them all" {
  hosts = List.filled_by(60, number => "Quercus number {number}.")
  values: List<Text> = ["rock", hosts.join("|")]
  shown = panes(last_near_miss(values)).1
  expect shown.starts_with("S1 Rim: Quercus number 0. or") and shown.ends_with("… (you said rock)")

  var seen = ""
  for pages in 0..8 {
    seen.add(after(table_of(values), "1\t{down}c{page_down.repeat(pages)}"))
  }

  for number in 0..hosts.size { expect seen.contains(" {number}. ") }
}

test "the answer stays in sight as a disagreement outgrows the pane" {
  values: List<Text> = ["rock", "ab ".repeat(each(90..150))]
  shown = panes(last_near_miss(values)).1
  expect shown.contains("S1 Rim: ab") and shown.ends_with("(you said rock)")
}

// Skips four traits that could separate the two matches, and answers the last. Then it goes to the
// last near miss, while Habitat is the suggested question. `more` is added to every name.
fn after_skipping(more: Str, habitats: [Text]) -> Text {
  keys = "{crowded.skips(4)}{end}1\t{down.repeat(habitats.size + 1)}"
  after(crowded.table_text(more, habitats), keys)
}

test "skipping traits that have long names leaves room to name a disagreement" {
  more = " of the upper surface near the center of the thallus when the specimen is dry and seen "
    + "under a hand lens"
  habitats = List.filled_by(7, number => "bark of broadleaved trees in old park {number}")
  expect panes(after_skipping(more, habitats)).1.ends_with("(you said leafy)")
}

test "however long the names, the summary, a choice and a disagreement are shown" (seed: u64) {
  set_time_limit(120s)
  var rng = random.new(seed)
  habitats = random_choices(edit rng)
  if habitats.size < 2 { return }

  screen = after_skipping(" of the lobes".repeat(rng.below(40)), habitats)
  expect closed_up(screen).contains("Nothing left can separate these 2 matches.")
  expect closed_up(screen).contains("What you skipped could help: K")
  expect closed_up(screen).contains("and 1 more. Suggested: Habitat")
  expect squeezed(screen).contains(squeezed("1{habitats[0]}"))

  shown = panes(screen).1
  expect shown.contains("N{habitats.size - 2}") and shown.contains("Form")
  expect shown.ends_with("(you said leafy)")
}

test "the species go back to the top when the answers change, so that the matches are in sight" {
  scrolled = "1\t{down.repeat(20)}"
  first = "Goblin's marmalade"
  expect not screen_after(practice_app(), scrolled).contains(first)
  expect panes(screen_after(practice_app(), scrolled + each("1", "s", "u", "r"))).1
    .starts_with(first)
}
