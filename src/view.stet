// What the screen shows, and what each key does.
import extra/term_ui as ui
import extra/tui { Run, Style }
import ./app { App, Source }
import ./comparison_view
import ./field { NearMiss }
import ./help_view
import ./inquiry { Inquiry }
import ./look
import ./wording

// A longer explanation would crowd out the species, so the rest is on a page of its own.
const max_explanation_rows = 4

// The room inside a panel.
type Pane { columns: Size, rows: Size }

// This runs again after every key, so the state changes only inside handlers.
pub fn show(edit app: App) {
  // No screen of the practice set is drawn without its label.
  claim if (old app).source is :practice { practice_label called }

  title(app.source)
  match app.screen {
    :key => key_screen(edit app)
    :comparison(comparison) => comparison_view.show(edit app, comparison)
    :explanation => help_view.explanation(edit app)
    :help => help_view.help(edit app)
  }

  if ui.is_pressed(:char('q')) { ui.quit() }
}

fn title(source: Source) {
  match source {
    :practice => practice_label()
    :file(name) => ui.label(" Lichen key: {name}", style: look.strong)
  }
}

fn practice_label() {
  ui.label(
    " INVENTED PRACTICE SET. Not real lichens: don't identify a specimen with it. ",
    style: look.warning,
  )
}

fn key_screen(edit app: App) {
  ui.row(height: :fill, () => {
    ui.panel("Traits", width: :percent(42), () => traits(edit app))
    field = app.inquiry.field
    counts = "{wording.matches(field.matches.size)}, {wording.near_misses(field.near_misses.size)}"
    ui.panel("Species: {counts}", width: :fill, () => {
      ui.with_size((columns, rows) => species(edit app, Pane { columns, rows }))
    })
  })

  indented(1, app.summary, look.strong)
  question(edit app)
  look.footer([
    ("↑↓", "move"),
    ("s", "skip"),
    ("u", "undo"),
    ("n", "suggested"),
    ("e", "explain"),
    ("c", "compare"),
    ("?", "help"),
    ("q", "quit"),
  ])

  if ui.is_pressed(:char('s')) { app.skip() }
  if ui.is_pressed(:char('u')) or ui.is_pressed(:backspace) { app.undo() }
  if ui.is_pressed(:char('x')) or ui.is_pressed(:delete) { app.clear() }
  if ui.is_pressed(:char('n')) { app.ask_suggested() }
  if ui.is_pressed(:char('r')) { app.start_over() }
  if ui.is_pressed(:char('c')) or ui.is_pressed(:enter) { app.compare() }
  if ui.is_pressed(:char('e')) { app.explain() }
  if ui.is_pressed(:char('?')) { app.show_help() }
}

fn traits(edit app: App) {
  count = app.inquiry.replies.size
  selected = ui.list("traits", count, app.column, column => trait_line(app.inquiry, column))
  app.ask(selected)
}

fn trait_line(inquiry: Inquiry, column: Size) {
  given = inquiry.replies[column]
  said = wording.reply(inquiry.key.value, column, given)
  (mark, status, style) = match given {
    :chose(_) => ("✓", said, look.answered)
    :skipped => ("-", said, look.dim)
    :open if inquiry.advice.column() == column => ("*", "suggested", look.accent)
    :open => (" ", said, Style {})
  }

  ui.row(gap: 1, () => {
    ui.label("{mark} {inquiry.key.traits[column].name}", style: style, width: :fill)
    ui.label(status, style: style, width: :at_most(12))
  })
}

// The list has the matches, then a heading, and then the near misses.
fn species(edit app: App, pane: Pane) {
  field = app.inquiry.field
  heading = field.matches.size
  count = heading + if field.near_misses.is_empty() { 0 } else { 1 + field.near_misses.size }
  if count == 0 {
    return ui.text("Every species disagrees with two answers or more.")
  }

  before = app.species_cursor + if app.species_cursor >= heading { 1 } else { 0 }
  after = ui.list("species", count, before, item => species_line(app.inquiry, item, pane))

  // The cursor steps over the heading.
  is_past_heading = after > heading or (after == heading and before > heading and heading > 0)
  app.species_cursor = if is_past_heading { after - 1 } else { after }
}

fn species_line(inquiry: Inquiry, item: Size, pane: Pane) {
  heading = inquiry.field.matches.size
  if item < heading {
    indented(1, inquiry.key.species[inquiry.field.matches[item]].name, look.strong)
  } else if item == heading {
    ui.label("── if one answer is wrong ──", style: look.dim, align: :center)
  } else {
    near_miss(inquiry, inquiry.field.near_misses[item - heading - 1], pane)
  }
}

// The list scrolls by whole entries, so the end of one that's taller than the pane could never be
// seen. Each part of such an entry is cut short instead. The comparison has them in full.
fn near_miss(inquiry: Inquiry, miss: NearMiss, pane: Pane) {
  name = inquiry.key.species[miss.row].name
  whole = wording.disagreement(inquiry, miss)
  if pane.rows_for(1, name) + pane.rows_for(3, whole) <= pane.rows or pane.rows < 3 {
    indented(1, name, look.dim)
    indented(3, whole, look.dim)
    return
  }

  (recorded, said) = wording.two_sides(inquiry, miss)
  name_rows = min(pane.rows_for(1, name), pane.rows / 3)
  said_rows = min(pane.rows_for(3, said), (pane.rows - name_rows) / 2)
  indented(1, name, look.dim, :at_most(name_rows))
  indented(3, recorded, look.dim, :at_most(pane.rows - name_rows - said_rows))
  indented(3, said, look.dim, :at_most(said_rows))
}

// Returns how many rows this text takes when it's indented, beside the list's scroll bar.
fn Pane.rows_for(self, indent: Size, text: Str) -> Size {
  tui.wrap([Run { text }], max(@columns - 2 * indent - 1, 1)).size
}

fn indented(columns: Size, text: Str, style: Style, height: ui.Length = :auto) {
  ui.column(height: height, padding: (columns, 0), () => ui.text(text, style: style))
}

fn question(edit app: App) {
  asked = app.question()
  has_more = asked.choices.size > app.offered_choices().size
  said = wording.reply(app.inquiry.key.value, app.column, app.inquiry.replies[app.column])
  ui.panel(
    if said.is_empty() { asked.name } else { "{asked.name}: {said}" },
    padding: (1, 0),
    () => {
      ui.column(height: :at_most(max_explanation_rows), () => ui.text(asked.explanation))
      choices(app, has_more)
    },
  )

  if has_more and ui.is_pressed(:char('m')) { app.offer_more_choices() }
  for offered in 0..app.offered_choices().size {
    if ui.is_pressed(:char(Char(u8('1' + offered)))) { return app.answer(offered) }
  }
}

fn choices(app: App, has_more: Bool) {
  offered = app.offered_choices()
  if offered.is_empty() {
    return ui.text("The table records nothing for this trait.", style: look.dim)
  }

  labels = List.filled_by(offered.size, at => "{at + 1}")
  shown = offered.map(value => wording.offer(value))
  var entries = List.filled_by(offered.size, at => (labels[at][..], shown[at][..]))
  if has_more { entries.push(("m", "more choices")) }
  look.keys(entries)
}
