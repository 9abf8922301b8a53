// Runs the view with no terminal, for the tests of each screen.
import extra/term_ui as ui
import extra/tui { Frame }
import ./app { App }
import ./key_file
import ./look
import ./practice
import ./view

pub const heading = "── if one answer is wrong ──"

pub fn practice_app() -> App { App.new(practice.key(), :practice) }

pub fn app_for(table_text: Str) -> App {
  App.new(key_file.parse(table_text) catch e { panic("{e}") }, :file("mine.csv"))
}

// A run of the program, on a terminal of its own.
pub data Run { app: App, session: ui.Session }

pub fn start(take app: App, size: (Int, Int) = (80, 24)) -> Run {
  Run { app, session: ui.Session.new(size, look.theme) }
}

// Handles the keys and clicks that have been sent to the session, and draws the screen.
pub fn Run.frame(edit self) -> Frame {
  @session.render((edit provider) => with ui.View = edit provider { view.show(edit @app) })
}

pub fn Run.screen(edit self) -> Text { @frame().text() }

// Returns the screen after these keys.
pub fn Run.press(edit self, keys: Str) -> Text {
  @session.send_keys(keys)
  @screen()
}

// These three start afresh on an ordinary terminal, and return what it shows after the keys.
pub fn frame_after(take app: App, keys: Str) -> Frame {
  var run = start(app)
  run.session.send_keys(keys)
  run.frame()
}

pub fn screen_after(take app: App, keys: Str) -> Text { frame_after(app, keys).text() }

pub fn after(table_text: Str, keys: Str) -> Text { screen_after(app_for(table_text), keys) }

// Returns the text on one line, with single spaces, so that it doesn't matter where it wrapped.
pub fn closed_up(text: Str) -> Text { text.words().list().join(" ") }

// Returns the screen as one line with no spaces, since text may wrap anywhere.
pub fn squeezed(text: Str) -> Text {
  text.replace("│", "").replace("\u{a0}", "").words().list().join("")
}

// Returns what the traits' pane and the species' pane show, without borders or scroll bars.
pub fn panes(screen: Str) -> (Text, Text) {
  var left = "", right = ""
  for line in screen.replace("┃", " ").replace("│", "|").lines() {
    if line.split('|').list() is [_, traits, _, species, _] {
      left.add(" {traits}")
      right.add(" {species}")
    }
  }

  (closed_up(left), closed_up(right))
}

// Returns the choices that the screen offers, on one line. They follow the explanation.
pub fn offered(screen: Str) -> Text {
  rest = screen.cut_text("│ 1\u{a0}").1 else return ""
  closed_up("1 {rest.cut_text("╰").0.replace("│", " ").replace("\u{a0}", " ")}")
}

// Returns the summary, on one line. It's between the lists and the question.
pub fn summary_on(screen: Str) -> Text {
  rest = screen.cut_text("╯\n").1 else return ""
  closed_up(rest.cut_text("╭").0)
}

// Returns the question's title.
pub fn title_on(screen: Str) -> Text {
  border = screen.lines().last_where(line => line.starts_with("╭")) else panic("no question")
  border.trim_prefix("╭ ").cut_text(" ─").0
}
