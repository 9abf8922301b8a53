// Types mixed keys into the view, and after each one compares the screen with the plain model.
import random
import ./keyboard { backspace, delete, down, escape, up }
import ./model { Said, Sheet, shortest_form }
import ./screens { app_for, closed_up, heading, panes, start }
import ./wording

// Repeats make a key likelier. The last two type into a page that should ignore them, and close it.
const keys: Text = "1 1 1 2 2 2 3 4 5 6 7 8 9 m m m s s u u {backspace} x {delete} r n "
  + "{up} {up} {down} {down} \t e1sue ?2xr?"

const measuring_keys: Text =
  "1 1 1 2 0 1,0 .98 0.95-1.0 -1.10 5 - . \r \r \r \r \r \r {escape} {escape} "
    + "{backspace} {backspace} s u x {delete} r n {up} {up} {down} {down} \t"

const ruling_out_keys: Text =
  "- - - - - - - - 1 1 1 2 2 2 3 9 m m s u u {backspace} x {delete} r n "
    + "{escape} {up} {up} {down} {down} \t e-1ue ?-2x?"

// What the user believes that they've told the key, and which trait they're at.
type Notebook {
  sheet: Sheet,
  said: List<Said>,
  column: Size = 0,
  is_on_species: Bool = false,
  typed: Text? = none,
  is_ruling_out: Bool = false,
  earlier: List<(List<Said>, Size)> = [],
}

fn Notebook.change_to(edit self, take said: List<Said>, column: Size) {
  if said != @said { @earlier.push((replace(edit @said, said), column)) }
}

fn Notebook.write(edit self, take given: Said) {
  var said = @said
  said[@column] = given
  @change_to(said, @column)
}

fn Notebook.move_on(edit self) { @column = @sheet.suggestion(@said) else @column }

fn Notebook.can_measure(self) -> Bool {
  @sheet.is_measured(@column) and not @sheet.choices(@column).is_empty()
}

fn Notebook.go_on_typing(edit self, typed: Str, pressed: Str) {
  if pressed == "\r" and shortest_form(typed) is some(value) {
    @typed = none
    @write(:value(value))
    @move_on()
  } else if pressed == escape {
    @typed = none
  } else if pressed == backspace {
    @typed = typed.first_bytes(max(typed.size - 1, 0))
  } else if pressed[0] >= ' ' {
    @typed = "{typed}{pressed.first_bytes(20 - typed.size)}"
  }
}

// A digit means whatever the screen showed beside it.
fn Notebook.press(edit self, pressed: Str, screen: Str) {
  asked = @column

  // With no species left, there's only one list.
  has_species = not @sheet.remaining(@said).is_empty()
  if @typed is some(typed) {
    @go_on_typing(typed, pressed)
  } else if @can_measure() and pressed != "-" and "0123456789.,-".bytes.has(pressed[0]) {
    @typed = pressed
  } else if shown_beside(screen, pressed) is some(value) and pressed.to_int() is not none {
    @write(if @is_ruling_out { :anything_but(value) } else { :value(value) })
    @move_on()
    @is_ruling_out = false
  } else if pressed == "-" {
    has_choices = not @sheet.is_measured(@column) and @sheet.choices(@column).size >= 2
    @is_ruling_out = has_choices and not @is_ruling_out
  } else if pressed == "s" {
    @write(:skipped)
    @move_on()
  } else if pressed == "x" or pressed == delete {
    @write(:nothing)
  } else if pressed == "u" or pressed == backspace {
    if @earlier.pop() is some(step) { (@said, @column) = step }
  } else if pressed == "r" {
    @change_to(List.filled(@said.size, Said.nothing), 0)
    @move_on()
  } else if pressed == "n" {
    @move_on()
  } else if pressed == "\t" and has_species {
    @is_on_species = not @is_on_species
  } else if (pressed == up or pressed == down) and not (@is_on_species and has_species) {
    @column = if pressed == up { max(@column - 1, 0) } else { min(@column + 1, @said.size - 1) }
    if @column != asked { @is_on_species = false }
  }

  if @column != asked
      or pressed == escape
      or pressed is "s" | "u" | "x" | "r"
      or pressed == backspace
      or pressed == delete {
    @is_ruling_out = false
  }
}

fn shown_beside(screen: Str, pressed: Str) -> Text? {
  word = try screen.words().first_where(word => word.starts_with("{pressed}\u{a0}"))
  word.trim_prefix("{pressed}\u{a0}")
}

fn Notebook.status(self, column: Size) -> Text {
  if @said[column].answer() is some(answer) { return answer }
  if @said[column] is :skipped { return "skipped" }
  if @sheet.suggestion(@said) == column { "suggested" } else { "" }
}

fn Notebook.title(self) -> Text {
  name = @sheet.traits[@column]
  if @is_ruling_out { return "Rule out: {name}" }
  if @said[@column] is :nothing { name } else { "{name}: {@status(@column)}" }
}

fn Notebook.traits_pane(self) -> Text {
  lines = List.filled_by(@said.size, column => {
    mark = match @said[column] {
      :value(_) | :anything_but(_) => "✓"
      :skipped => "-"
      :nothing => if @status(column).is_empty() { "" } else { "*" }
    }

    "{mark} {@sheet.traits[column]} {@status(column)}"
  })

  closed_up(lines.join(" "))
}

fn Notebook.species_pane(self) -> Text {
  if @sheet.remaining(@said).is_empty() {
    return "Every species disagrees with two answers or more."
  }

  var parts = @sheet.rows_missing(@said, 0).map(row => @sheet.species[row])
  for at, row in @sheet.rows_missing(@said, 1) {
    if at == 0 { parts.push(heading) }
    parts.push(@sheet.near_miss_entry(@said, row))
  }

  parts.join(" ")
}

test "after any keys, the screen shows what was typed and what follows from it" (seed: u64) {
  set_time_limit(120s)
  var rng = random.new(seed)
  sheet = Sheet.random(edit rng)
  expect_walk_agrees(edit rng, sheet, keys)
}

test "the screen follows measurements too, and only once Enter accepts them" (seed: u64) {
  set_time_limit(120s)
  var rng = random.new(seed)
  sheet = Sheet.random_with_measurements(edit rng)
  expect_walk_agrees(edit rng, sheet, measuring_keys)
}

test "the screen follows choices that are ruled out, and each way of switching back" (seed: u64) {
  set_time_limit(120s)
  var rng = random.new(seed)
  sheet = Sheet.random(edit rng)
  expect_walk_agrees(edit rng, sheet, ruling_out_keys)
}

fn expect_walk_agrees(edit rng: random.Rng, sheet: Sheet, key_list: Str) {
  var notebook = Notebook { sheet, said: List.filled(sheet.traits.size, Said.nothing) }
  notebook.move_on()

  // Every species fits on this screen. src/reach.tests scrolls through them on a smaller one.
  var run = start(app_for(sheet.csv()), (80, 48))
  typable = key_list.split(' ').list()
  for _ in 0..40 {
    screen = run.screen()
    (left, right) = panes(screen)
    expect left == notebook.traits_pane()
    expect right == notebook.species_pane()

    matches = sheet.rows_missing(notebook.said, 0).size.with_noun("match", "matches")
    expect screen.contains("Species: {matches}, {sheet.rows_missing(notebook.said, 1).size} near")
    expect closed_up(screen).contains(wording.summary(run.app.inquiry))

    name = sheet.traits[notebook.column]
    expect screen.contains("╭ {notebook.title()} ─") and screen.contains("│ About {name}.")
    expect shown_beside(screen, ">")
      == if notebook.can_measure() { notebook.typed else "" } else { none }

    // Enter would open a comparison, and a run of digits could answer several questions.
    pressed = typable[rng.below(typable.size)]
    if notebook.typed is none {
      if pressed is "\r" | "-1.10" { continue }
      if not notebook.can_measure() and (pressed.has('.') or pressed.has(',')) { continue }
    }

    notebook.press(pressed, screen)
    run.session.send_keys(pressed)
  }
}
