// What the screen shows, and what each key does.
import extra/term_ui as ui
import extra/tui { Run }
import ./app { App, Source }
import ./comparison_view
import ./help_view
import ./lists_view
import ./look
import ./room { Room, Rows }
import ./typing { Typing }
import ./typing_view
import ./wording

// A digit, a space and a character of double width.
const min_choice_columns = 4

const shortcuts: List<(Str, Str)> = [
  ("↑↓", "move"),
  ("s", "skip"),
  ("u", "undo"),
  ("n", "suggested"),
  ("e", "explain"),
  ("c", "compare"),
  ("?", "help"),
  ("q", "quit"),
]

// How the main screen fits the terminal. The rows that were counted are the ones that are drawn.
type Layout { room: Room, choices: List<List<Run>>, footer: List<List<Run>> }

// This runs again after every key, so the state changes only inside handlers.
pub fn show(edit app: App) {
  // No screen of the practice set is drawn without its label.
  claim if (old app).source is :practice { practice_label called }

  if app.typing is none { screen(edit app) } else { locked(() => screen(edit app)) }
}

// Shows the screen, but keeps all clicks from it, and all keys that it doesn't intercept. Only a
// dialog can do that. This one has no size, and as it dims what's behind it, the screen goes in
// front.
fn locked(content: fn()) {
  ui.dialog("lock", "", width: :fixed(0), height: :fixed(0), () => quit_on_q())
  ui.overlay(:top_left, width: :fill, height: :fill, content)
}

fn quit_on_q() {
  if ui.is_pressed(:char('q')) { ui.quit() }
}

fn screen(edit app: App) {
  title(app.source)
  ui.with_size((columns, rows) => {
    fitted = Layout.of(app, columns, rows)
    is_shown = app.screen is :key and fitted is not none
    lists_view.show(edit app, fitted?.room.lists else 0, is_shown)
    match app.screen {
      :key => if fitted is some(layout) { below_lists(edit app, layout) } else { too_small() }
      :comparison(comparison) => comparison_view.show(edit app, comparison)
      :explanation => help_view.explanation(edit app)
      :help => help_view.help(edit app)
    }
  })

  quit_on_q()
}

fn title(source: Source) {
  match source {
    :practice => practice_label()
    :file(name) => ui.label(" Lichen key: {name}", style: look.strong)
  }
}

fn practice_label() {
  ui.label(
    " INVENTED PRACTICE SET. Not real lichens: don't identify a specimen with it. ",
    style: look.warning,
  )
}

// Returns none if the main screen doesn't fit in this much room below the title.
fn Layout.of(app: App, columns: Size, rows: Size) -> Layout? {
  // Text has a margin of one column on each side, and the question has a border too.
  (outer, inner) = (columns - 2, columns - 4)
  if inner < min_choice_columns { return none }

  choices = choice_rows(app, inner)
  footer = look.key_rows(if app.typing is none { shortcuts } else { typing_view.shortcuts }, outer)
  wanted = Rows {
    summary: look.text_rows(app.summary, outer),
    explanation: look.text_rows(app.question().explanation, inner),
    choices: choices.size,
    footer: footer.size,
  }

  Layout { room: try room.share(rows, wanted), choices, footer }
}

fn too_small() {
  ui.text("The terminal is too small. Make it larger, or press q to quit.")

  // The hidden lists would take these.
  ui.intercept_keys(event => event is :key(:up | :down | :page_up | :page_down | :home | :end, _))
}

fn below_lists(edit app: App, layout: Layout) {
  look.indented(1, app.summary, look.strong)
  question(edit app, layout)
  ui.column(height: :fixed(layout.room.parts.footer), padding: (1, 0), () => {
    look.show_rows(layout.footer)
  })

  if ui.is_pressed(:char('s')) { app.skip() }
  if ui.is_pressed(:char('u')) or ui.is_pressed(:backspace) { app.undo() }
  if ui.is_pressed(:char('x')) or ui.is_pressed(:delete) { app.clear() }
  if ui.is_pressed(:char('n')) { app.ask_suggested() }
  if ui.is_pressed(:char('r')) { app.start_over() }
  if ui.is_pressed(:char('c')) or ui.is_pressed(:enter) { app.compare() }
  if ui.is_pressed(:char('e')) { app.explain() }
  if ui.is_pressed(:char('?')) { app.show_help() }
}

fn question(edit app: App, layout: Layout) {
  asked = app.question()
  ui.panel(question_title(app), padding: (1, 0), () => {
    ui.column(height: :fixed(layout.room.parts.explanation), () => ui.text(asked.explanation))
    look.show_rows(layout.choices)
  })

  if app.question().has_measurements() { typing_view.take_keys(edit app) }
  if app.can_rule_out() and ui.is_pressed(:char('-')) { app.switch_ruling_out() }
  if app.is_ruling_out and ui.is_pressed(:escape) { app.switch_ruling_out() }
  if has_more_choices(app) and ui.is_pressed(:char('m')) { app.offer_more_choices() }
  for offered in 0..app.offered_choices().size {
    if ui.is_pressed(:char(Char(u8('1' + offered)))) { return app.answer(offered) }
  }
}

fn question_title(app: App) -> Text {
  name = app.question().name
  if app.is_ruling_out { return "Rule out: {name}" }
  said = wording.reply(app.inquiry.key.value, app.column, app.inquiry.replies[app.column])
  if said.is_empty() { name } else { "{name}: {said}" }
}

fn has_more_choices(app: App) -> Bool { app.question().choices.size > app.offered_choices().size }

fn choice_rows(app: App, columns: Size) -> List<List<Run>> {
  if app.question().has_measurements() {
    return typing_view.rows(app.typing else Typing {}, columns)
  }

  offered = app.offered_choices().map(value => wording.offer(value))
  if offered.is_empty() {
    note = Run { text: "The table records nothing for this trait.", style: look.dim }
    return tui.wrap([note], columns)
  }

  labels = List.filled_by(offered.size, at => "{at + 1}")
  var entries = List.filled_by(offered.size, at => (labels[at][..], offered[at][..]))
  if has_more_choices(app) { entries.push(("m", "more choices")) }
  look.key_rows(entries, columns)
}
