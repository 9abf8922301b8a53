// What each key does on the main screen. The lists take the arrows and Tab themselves.
import extra/term_ui as ui
import ./app { App }
import ./typing_view

pub const shortcuts: List<(Str, Str)> = [
  ("↑↓", "move"),
  ("s", "skip"),
  ("u", "undo"),
  ("n", "suggested"),
  ("e", "explain"),
  ("c", "compare"),
  ("?", "help"),
  ("q", "quit"),
]

pub fn handle(edit app: App) {
  handle_answers(edit app)
  if ui.is_pressed(:char('s')) { app.skip() }
  if ui.is_pressed(:char('u')) or ui.is_pressed(:backspace) { app.undo() }
  if ui.is_pressed(:char('x')) or ui.is_pressed(:delete) { app.clear() }
  if ui.is_pressed(:char('n')) { app.ask_suggested() }
  if ui.is_pressed(:char('r')) { app.start_over() }
  if ui.is_pressed(:char('c')) or ui.is_pressed(:enter) { app.compare() }
  if ui.is_pressed(:char('e')) { app.explain() }
  if ui.is_pressed(:char('?')) { app.show_help() }
}

fn handle_answers(edit app: App) {
  if app.question().has_measurements() { typing_view.take_keys(edit app) }
  if app.can_rule_out() and ui.is_pressed(:char('-')) { app.switch_ruling_out() }
  if app.is_ruling_out and ui.is_pressed(:escape) { app.switch_ruling_out() }
  if app.has_more_choices() and ui.is_pressed(:char('m')) { app.offer_more_choices() }
  for offered in 0..app.offered_choices().size {
    if ui.is_pressed(:char(Char(u8('1' + offered)))) { return app.answer(offered) }
  }
}
