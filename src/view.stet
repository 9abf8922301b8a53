// Puts the screen together from its parts, and chooses which page is shown.
import extra/term_ui as ui
import ./app { App, Source }
import ./comparison_view
import ./help_view
import ./layout { Layout }
import ./lists_view
import ./look
import ./main_keys
import ./question_view

// This runs several times for each key, so an action belongs in a handler, which runs once. The
// lists have no handlers, so the question and the species' place also change as lists_view draws.
pub fn show(edit app: App) {
  // No screen of the practice set is drawn without its label.
  claim if (old app).source is :practice { practice_label called }

  if app.typing is none { screen(edit app) } else { locked(() => screen(edit app)) }
}

// Shows the screen, but keeps all clicks from it, and all keys that it doesn't intercept. Only a
// dialog can do that. This one has no size, and as it dims what's behind it, the screen goes in
// front.
fn locked(content: fn()) {
  ui.dialog("lock", "", width: :fixed(0), height: :fixed(0), () => quit_on_q())
  ui.overlay(:top_left, width: :fill, height: :fill, content)
}

fn quit_on_q() {
  if ui.is_pressed(:char('q')) { ui.quit() }
}

fn screen(edit app: App) {
  title(app.source)
  ui.with_size((columns, rows) => {
    fitted = Layout.of(app, columns, rows)
    is_shown = app.screen is :key and fitted is not none
    lists_view.show(edit app, fitted?.room.lists else 0, is_shown)
    match app.screen {
      :key => {
        layout = fitted else return too_small()
        below_lists(app, layout)
        main_keys.handle(edit app)
      }
      :comparison(comparison) => comparison_view.show(edit app, comparison)
      :explanation => help_view.explanation(edit app)
      :help => help_view.help(edit app)
    }
  })

  quit_on_q()
}

fn title(source: Source) {
  match source {
    :practice => practice_label()
    :file(name) => ui.label(" Lichen key: {name}", style: look.strong)
  }
}

fn practice_label() {
  ui.label(
    " INVENTED PRACTICE SET. Not real lichens: don't identify a specimen with it. ",
    style: look.warning,
  )
}

fn too_small() {
  ui.text("The terminal is too small. Make it larger, or press q to quit.")

  // The hidden lists would take these.
  ui.intercept_keys(event => event is :key(:up | :down | :page_up | :page_down | :home | :end, _))
}

fn below_lists(app: App, layout: Layout) {
  look.indented(1, app.summary, look.strong)
  question_view.show(app, layout.room.parts.explanation, layout.choices)
  ui.column(height: :fixed(layout.room.parts.footer), padding: (1, 0), () => {
    look.show_rows(layout.footer)
  })
}
