// Types mixed keys into the view, and after each one compares the screen with the plain model.
import random
import ./keyboard { backspace, delete, down, escape, up }
import ./model { Said, Sheet, shortest_form }
import ./screens { app_for, closed_up, heading, panes, start }
import ./wording

// Repeats make a key likelier. The last two type into a page that should ignore them, and close it.
const keys: Text = "1 1 1 2 2 2 3 4 5 6 7 8 9 m m m s s u u {backspace} x {delete} r n "
  + "{up} {up} {down} {down} \t e1sue ?2xr?"

const measuring_keys: Text =
  "1 1 1 2 0 1,0 .98 0.95-1.0 -1.10 5 - . \r \r \r \r \r \r {escape} {escape} "
    + "{backspace} {backspace} s u x {delete} r n {up} {up} {down} {down} \t"

const ruling_out_keys: Text =
  "- - - - - - - - 1 1 1 2 2 2 3 9 m m s u u {backspace} x {delete} r n "
    + "{escape} {up} {up} {down} {down} \t e-1ue ?-2x?"

// What the user means by a key, when no measurement is being typed.
type Intent =
  | start_typing
  | pick(Text)
  | switch_ruling_out
  | cancel
  | skip
  | clear
  | undo
  | start_over
  | go_to_suggested
  | switch_lists
  | step(Int)
  | nothing

const commands: List<(Str, Intent)> = [
  ("-", :switch_ruling_out),
  (escape, :cancel),
  ("s", :skip),
  ("x", :clear),
  (delete, :clear),
  ("u", :undo),
  (backspace, :undo),
  ("r", :start_over),
  ("n", :go_to_suggested),
  ("\t", :switch_lists),
  (up, :step(-1)),
  (down, :step(1)),
]

// What the user believes that they've told the key, and which trait they're at.
type Notebook {
  sheet: Sheet,
  said: List<Said>,
  column: Size = 0,
  is_on_species: Bool = false,
  typed: Text? = none,
  is_ruling_out: Bool = false,
  earlier: List<(List<Said>, Size)> = [],
}

fn Notebook.change_to(edit self, take said: List<Said>, column: Size) {
  if said != @said { @earlier.push((replace(edit @said, said), column)) }
}

fn Notebook.write(edit self, take given: Said) {
  var said = @said
  said[@column] = given
  @change_to(said, @column)
}

fn Notebook.move_on(edit self) { @column = @sheet.suggestion(@said) else @column }

fn Notebook.reply(edit self, take given: Said) {
  @write(given)
  @move_on()
}

fn Notebook.start_over(edit self) {
  @change_to(List.filled(@said.size, Said.nothing), 0)
  @move_on()
}

fn Notebook.has_species(self) -> Bool { not @sheet.remaining(@said).is_empty() }

// With no species left, there's only one list.
fn Notebook.step(edit self, rows: Int) {
  if @is_on_species and @has_species() { return }
  if 0 <= @column + rows < @said.size { (@column, @is_on_species) = (@column + rows, false) }
}

fn Notebook.can_rule_out(self) -> Bool {
  not @sheet.has_unit(@column) and @sheet.choices(@column).size >= 2
}

fn Notebook.can_measure(self) -> Bool {
  @sheet.has_unit(@column) and not @sheet.choices(@column).is_empty()
}

fn Notebook.go_on_typing(edit self, typed: Str, pressed: Str) {
  if pressed == "\r" and shortest_form(typed) is some(value) {
    @typed = none
    @reply(:value(value))
  } else if pressed == escape {
    @typed = none
  } else if pressed == backspace {
    @typed = typed.first_bytes(max(typed.size - 1, 0))
  } else if pressed[0] >= ' ' {
    @typed = "{typed}{pressed.first_bytes(20 - typed.size)}"
  }
}

fn Notebook.starts_typing(self, pressed: Str) -> Bool {
  @can_measure() and pressed[0] is '0'..='9' | '.' | ','
}

// A digit means whatever the screen showed beside it.
fn Notebook.intent(self, pressed: Str, screen: Str) -> Intent {
  if @starts_typing(pressed) { return :start_typing }
  if pressed.to_int() is not none and shown_beside(screen, pressed) is some(value) {
    return :pick(value)
  }

  (_, intent) = commands.first_where(command => command.0 == pressed) else return :nothing
  intent
}

fn Notebook.press(edit self, pressed: Str, screen: Str) {
  if @typed is some(typed) { return @go_on_typing(typed, pressed) }

  asked = @column
  intent = @intent(pressed, screen)
  match intent {
    :start_typing => @typed = pressed
    :pick(value) => @reply(if @is_ruling_out { :anything_but(value) } else { :value(value) })
    :skip => @reply(:skipped)
    :clear => @write(:nothing)
    :undo => if @earlier.pop() is some(step) { (@said, @column) = step }
    :start_over => @start_over()
    :go_to_suggested => @move_on()
    :switch_lists => if @has_species() { @is_on_species = not @is_on_species }
    :step(rows) => @step(rows)
    :switch_ruling_out | :cancel | :nothing => {}
  }

  @is_ruling_out = match intent {
    :switch_ruling_out => @can_rule_out() and not @is_ruling_out
    :pick(_) | :cancel | :skip | :clear | :undo | :start_over => false
    :start_typing | :go_to_suggested | :switch_lists | :step(_) | :nothing =>
      @is_ruling_out and @column == asked
  }
}

// Until typing starts, Enter would open a comparison. A number that doesn't start it would be taken
// as several keys, and the notebook follows one at a time.
fn Notebook.can_follow(self, pressed: Str) -> Bool {
  if @typed is not none or @starts_typing(pressed) { return true }
  pressed != "\r" and not pressed.has('.') and not pressed.has(',')
}

fn shown_beside(screen: Str, pressed: Str) -> Text? {
  word = try screen.words().first_where(word => word.starts_with("{pressed}\u{a0}"))
  word.trim_prefix("{pressed}\u{a0}")
}

fn Notebook.status(self, column: Size) -> Text {
  if @said[column].answer() is some(answer) { return answer }
  if @said[column] is :skipped { return "skipped" }
  if @sheet.suggestion(@said) == column { "suggested" } else { "" }
}

fn Notebook.title(self) -> Text {
  name = @sheet.traits[@column]
  if @is_ruling_out { return "Rule out: {name}" }
  if @said[@column] is :nothing { name } else { "{name}: {@status(@column)}" }
}

fn Notebook.traits_pane(self) -> Text {
  lines = List.filled_by(@said.size, column => {
    mark = match @said[column] {
      :value(_) | :anything_but(_) => "✓"
      :skipped => "-"
      :nothing => if @status(column).is_empty() { "" } else { "*" }
    }

    "{mark} {@sheet.traits[column]} {@status(column)}"
  })

  closed_up(lines.join(" "))
}

fn Notebook.species_pane(self) -> Text {
  if not @has_species() { return "Every species disagrees with two answers or more." }

  var parts = @sheet.rows_missing(@said, 0).map(row => @sheet.species[row])
  for at, row in @sheet.rows_missing(@said, 1) {
    if at == 0 { parts.push(heading) }
    parts.push(@sheet.near_miss_entry(@said, row))
  }

  parts.join(" ")
}

test "after any keys, the screen shows what was typed and what follows from it" (seed: u64) {
  set_time_limit(120s)
  var rng = random.new(seed)
  sheet = Sheet.random(edit rng)
  expect_walk_agrees(edit rng, sheet, keys)
}

test "the screen follows measurements too, and only once Enter accepts them" (seed: u64) {
  set_time_limit(120s)
  var rng = random.new(seed)
  sheet = Sheet.random_with_measurements(edit rng)
  expect_walk_agrees(edit rng, sheet, measuring_keys)
}

test "the screen follows choices that are ruled out, and each way of switching back" (seed: u64) {
  set_time_limit(120s)
  var rng = random.new(seed)
  sheet = Sheet.random(edit rng)
  expect_walk_agrees(edit rng, sheet, ruling_out_keys)
}

fn expect_walk_agrees(edit rng: random.Rng, sheet: Sheet, key_list: Str) {
  var notebook = Notebook { sheet, said: List.filled(sheet.traits.size, Said.nothing) }
  notebook.move_on()

  // Every species fits on this screen. src/reach.tests scrolls through them on a smaller one.
  var run = start(app_for(sheet.csv()), (80, 48))
  typable = key_list.split(' ').list()
  for _ in 0..40 {
    screen = run.screen()
    (left, right) = panes(screen)
    expect left == notebook.traits_pane()
    expect right == notebook.species_pane()

    matches = sheet.rows_missing(notebook.said, 0).size.with_noun("match", "matches")
    expect screen.contains("Species: {matches}, {sheet.rows_missing(notebook.said, 1).size} near")
    expect closed_up(screen).contains(wording.summary(run.app.inquiry))

    name = sheet.traits[notebook.column]
    expect screen.contains("╭ {notebook.title()} ─") and screen.contains("│ About {name}.")
    expect shown_beside(screen, ">")
      == if notebook.can_measure() { notebook.typed else "" } else { none }

    pressed = typable[rng.below(typable.size)]
    if not notebook.can_follow(pressed) { continue }
    notebook.press(pressed, screen)
    run.session.send_keys(pressed)
  }
}
