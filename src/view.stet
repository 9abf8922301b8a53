// What the screen shows, and what each key does.
import extra/term_ui as ui
import extra/tui { Run, Style }
import ./app { App, Source }
import ./comparison_view
import ./field { NearMiss }
import ./help_view
import ./inquiry { Inquiry }
import ./look
import ./room { Room, Rows }
import ./typing { Typing }
import ./typing_view
import ./wording

// A digit, a space and a character of double width.
const min_choice_columns = 4

const shortcuts: List<(Str, Str)> = [
  ("↑↓", "move"),
  ("s", "skip"),
  ("u", "undo"),
  ("n", "suggested"),
  ("e", "explain"),
  ("c", "compare"),
  ("?", "help"),
  ("q", "quit"),
]

// The room inside a panel.
type Pane { columns: Size, rows: Size }

// How the main screen fits the terminal. The rows that were counted are the ones that are drawn.
type Layout { room: Room, choices: List<List<Run>>, footer: List<List<Run>> }

// This runs again after every key, so the state changes only inside handlers.
pub fn show(edit app: App) {
  // No screen of the practice set is drawn without its label.
  claim if (old app).source is :practice { practice_label called }

  if app.typing is none { screen(edit app) } else { locked(() => screen(edit app)) }
}

// Shows the screen, but keeps all clicks from it, and all keys that it doesn't intercept. Only a
// dialog can do that. This one has no size, and as it dims what's behind it, the screen goes in
// front.
fn locked(content: fn()) {
  ui.dialog("lock", "", width: :fixed(0), height: :fixed(0), () => quit_on_q())
  ui.overlay(:top_left, width: :fill, height: :fill, content)
}

fn quit_on_q() {
  if ui.is_pressed(:char('q')) { ui.quit() }
}

fn screen(edit app: App) {
  title(app.source)
  ui.with_size((columns, rows) => {
    fitted = Layout.of(app, columns, rows)
    lists(edit app, fitted?.room.lists else 0, is_shown: app.screen is :key and fitted is not none)
    match app.screen {
      :key => if fitted is some(layout) { below_lists(edit app, layout) } else { too_small() }
      :comparison(comparison) => comparison_view.show(edit app, comparison)
      :explanation => help_view.explanation(edit app)
      :help => help_view.help(edit app)
    }
  })

  quit_on_q()
}

fn title(source: Source) {
  match source {
    :practice => practice_label()
    :file(name) => ui.label(" Lichen key: {name}", style: look.strong)
  }
}

fn practice_label() {
  ui.label(
    " INVENTED PRACTICE SET. Not real lichens: don't identify a specimen with it. ",
    style: look.warning,
  )
}

// Returns none if the main screen doesn't fit in this much room below the title.
fn Layout.of(app: App, columns: Size, rows: Size) -> Layout? {
  // Text has a margin of one column on each side, and the question has a border too.
  (outer, inner) = (columns - 2, columns - 4)
  if inner < min_choice_columns { return none }

  choices = choice_rows(app, inner)
  footer = look.key_rows(if app.typing is none { shortcuts } else { typing_view.shortcuts }, outer)
  wanted = Rows {
    summary: text_rows(app.summary, outer),
    explanation: text_rows(app.question().explanation, inner),
    choices: choices.size,
    footer: footer.size,
  }

  Layout { room: try room.share(rows, wanted), choices, footer }
}

fn text_rows(text: Str, columns: Size) -> Size { tui.wrap([Run { text }], columns).size }

fn too_small() {
  ui.text("The terminal is too small. Make it larger, or press q to quit.")

  // The hidden lists would take these.
  ui.intercept_keys(event => event is :key(:up | :down | :page_up | :page_down | :home | :end, _))
}

// A list that isn't drawn forgets how far it was scrolled, so these are always drawn, with no
// height while something else is shown. `rows` is the room inside each when they're shown.
fn lists(edit app: App, rows: Size, is_shown: Bool) {
  // A list that's hidden or empty gives up the focus, so it's handed back when that reappears.
  // Locked ones lack it too.
  has_species = app.inquiry.field.matches.size + app.inquiry.field.near_misses.size > 0
  if ui.has_changed("lists shown", "{is_shown} {has_species}") {
    if is_shown {
      ui.focus(if app.is_on_species and has_species { "species" } else { "traits" })
    }
  } else if is_shown and has_species and app.typing is none {
    app.is_on_species = ui.has_focus("species")
  }

  ui.row(height: if is_shown { :fill } else { :fixed(0) }, () => {
    ui.panel("Traits", width: :percent(42), () => traits(edit app, is_shown))
    field = app.inquiry.field
    counts = "{wording.matches(field.matches.size)}, {wording.near_misses(field.near_misses.size)}"
    ui.panel("Species: {counts}", width: :fill, () => {
      ui.with_size((columns, _) => species(edit app, Pane { columns, rows }, is_shown))
    })
  })
}

fn below_lists(edit app: App, layout: Layout) {
  indented(1, app.summary, look.strong)
  question(edit app, layout)
  ui.column(height: :fixed(layout.room.parts.footer), padding: (1, 0), () => {
    look.show_rows(layout.footer)
  })

  if ui.is_pressed(:char('s')) { app.skip() }
  if ui.is_pressed(:char('u')) or ui.is_pressed(:backspace) { app.undo() }
  if ui.is_pressed(:char('x')) or ui.is_pressed(:delete) { app.clear() }
  if ui.is_pressed(:char('n')) { app.ask_suggested() }
  if ui.is_pressed(:char('r')) { app.start_over() }
  if ui.is_pressed(:char('c')) or ui.is_pressed(:enter) { app.compare() }
  if ui.is_pressed(:char('e')) { app.explain() }
  if ui.is_pressed(:char('?')) { app.show_help() }
}

fn traits(edit app: App, takes_focus: Bool) {
  count = app.inquiry.replies.size
  var is_clicked = false
  selected = ui.list("traits", count, app.column, takes_focus, column => {
    trait_line(app.inquiry, column)
    ui.on_event(event => {
      if event is :mouse(mouse) and mouse.act is :press(:left) { is_clicked = true }
      false  // The list needs the click too.
    })
  })

  // With no species the traits have the focus anyway, so it can't show that the user chose them.
  if is_clicked or selected != app.column { app.is_on_species = false }
  app.ask(selected)
}

fn trait_line(inquiry: Inquiry, column: Size) {
  given = inquiry.replies[column]
  said = wording.reply(inquiry.key.value, column, given)
  (mark, status, style) = match given {
    :chose(_) | :excluded(_) | :measured(_) => ("✓", said, look.answered)
    :skipped => ("-", said, look.dim)
    :open if inquiry.advice.column() == column => ("*", "suggested", look.accent)
    :open => (" ", said, Style {})
  }

  ui.row(gap: 1, () => {
    ui.label("{mark} {inquiry.key.traits[column].name}", style: style, width: :fill)
    ui.label(status, style: style, width: :at_most(12))
  })
}

// The list has the matches, then a heading, and then the near misses.
fn species(edit app: App, pane: Pane, takes_focus: Bool) {
  field = app.inquiry.field
  heading = field.matches.size
  count = heading + if field.near_misses.is_empty() { 0 } else { 1 + field.near_misses.size }
  if count == 0 {
    return ui.text("Every species disagrees with two answers or more.")
  }

  before = app.species_cursor + if app.species_cursor >= heading { 1 } else { 0 }
  starts_with_heading = heading == 0 and app.species_scroll is not :moved and pane.rows > 0
  after = ui.list("species", count, before, takes_focus, item => {
    // The cursor's entry is kept in sight, and mustn't push the heading out.
    rows = if starts_with_heading and item == 1 { pane.rows - 1 } else { pane.rows }
    species_line(app.inquiry, item, Pane { ..pane, rows })
  })

  if app.species_scroll is :going_to_top {
    ui.scroll_to("species", 0)
    app.species_scroll = :at_top
  } else if after != before {
    app.species_scroll = :moved
  }

  // The cursor steps over the heading.
  is_past_heading = after > heading or (after == heading and before > heading and heading > 0)
  app.species_cursor = if is_past_heading { after - 1 } else { after }
}

fn species_line(inquiry: Inquiry, item: Size, pane: Pane) {
  heading = inquiry.field.matches.size
  if item < heading {
    indented(1, inquiry.key.species[inquiry.field.matches[item]].name, look.strong)
  } else if item == heading {
    ui.label("── if one answer is wrong ──", style: look.dim, align: :center)
  } else {
    near_miss(inquiry, inquiry.field.near_misses[item - heading - 1], pane)
  }
}

// The list scrolls by whole entries, so the end of one that's taller than the pane could never be
// seen. Each part of such an entry is cut short instead. The comparison has them in full.
fn near_miss(inquiry: Inquiry, miss: NearMiss, pane: Pane) {
  name = inquiry.key.species[miss.row].name
  whole = wording.disagreement(inquiry, miss)
  if pane.rows_for(1, name) + pane.rows_for(3, whole) <= pane.rows or pane.rows < 2 {
    indented(1, name, look.dim)
    indented(3, whole, look.dim)
    return
  }

  (recorded, said) = wording.two_sides(inquiry, miss)
  if pane.rows == 2 {
    indented(1, name, look.dim, :at_most(1))
    return ui.row(gap: 1, padding: (3, 0), () => {
      ui.label(recorded, style: look.dim, width: :fill)
      ui.label(said, style: look.dim, width: :at_most(pane.text_columns(3) / 2))
    })
  }

  name_rows = min(pane.rows_for(1, name), pane.rows / 3)
  said_rows = min(pane.rows_for(3, said), (pane.rows - name_rows) / 2)
  indented(1, name, look.dim, :at_most(name_rows))
  indented(3, recorded, look.dim, :at_most(pane.rows - name_rows - said_rows))
  indented(3, said, look.dim, :at_most(said_rows))
}

// Returns the room for text that's indented, beside the list's scroll bar.
fn Pane.text_columns(self, indent: Size) -> Size { max(@columns - 2 * indent - 1, 1) }

fn Pane.rows_for(self, indent: Size, text: Str) -> Size { text_rows(text, @text_columns(indent)) }

fn indented(columns: Size, text: Str, style: Style, height: ui.Length = :auto) {
  ui.column(height: height, padding: (columns, 0), () => ui.text(text, style: style))
}

fn question(edit app: App, layout: Layout) {
  asked = app.question()
  ui.panel(question_title(app), padding: (1, 0), () => {
    ui.column(height: :fixed(layout.room.parts.explanation), () => ui.text(asked.explanation))
    look.show_rows(layout.choices)
  })

  if app.question().has_measurements() { typing_view.take_keys(edit app) }
  if app.can_rule_out() and ui.is_pressed(:char('-')) { app.switch_ruling_out() }
  if app.is_ruling_out and ui.is_pressed(:escape) { app.switch_ruling_out() }
  if has_more_choices(app) and ui.is_pressed(:char('m')) { app.offer_more_choices() }
  for offered in 0..app.offered_choices().size {
    if ui.is_pressed(:char(Char(u8('1' + offered)))) { return app.answer(offered) }
  }
}

fn question_title(app: App) -> Text {
  name = app.question().name
  if app.is_ruling_out { return "Rule out: {name}" }
  said = wording.reply(app.inquiry.key.value, app.column, app.inquiry.replies[app.column])
  if said.is_empty() { name } else { "{name}: {said}" }
}

fn has_more_choices(app: App) -> Bool { app.question().choices.size > app.offered_choices().size }

fn choice_rows(app: App, columns: Size) -> List<List<Run>> {
  if app.question().has_measurements() {
    return typing_view.rows(app.typing else Typing {}, columns)
  }

  offered = app.offered_choices().map(value => wording.offer(value))
  if offered.is_empty() {
    note = Run { text: "The table records nothing for this trait.", style: look.dim }
    return tui.wrap([note], columns)
  }

  labels = List.filled_by(offered.size, at => "{at + 1}")
  var entries = List.filled_by(offered.size, at => (labels[at][..], offered[at][..]))
  if has_more_choices(app) { entries.push(("m", "more choices")) }
  look.key_rows(entries, columns)
}
