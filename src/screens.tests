// Runs the view with no terminal, for the tests of each screen.
import extra/term_ui as ui
import extra/tui { Frame }
import ./app { App }
import ./key_file
import ./look
import ./practice
import ./view

pub const heading = "── if one answer is wrong ──"

pub fn practice_app() -> App { App.new(practice.key(), :practice) }

pub fn app_for(table_text: Str) -> App {
  App.new(key_file.parse(table_text) catch e { panic("{e}") }, :file("mine.csv"))
}

pub fn render(edit session: ui.Session, edit app: App) -> Frame {
  session.render((edit provider) => with ui.View = edit provider { view.show(edit app) })
}

// Returns the screen after these keys are typed into a session that's under way.
pub fn typed(edit session: ui.Session, edit app: App, keys: Str) -> Text {
  session.send_keys(keys)
  render(edit session, edit app).text()
}

// Returns the screen of an ordinary terminal after these keys are typed.
pub fn frame_after(edit app: App, keys: Str) -> Frame {
  var session = ui.Session.new((80, 24), look.theme)
  session.send_keys(keys)
  render(edit session, edit app)
}

pub fn screen_after(take app: App, keys: Str) -> Text { frame_after(edit app, keys).text() }

// Returns the text on one line, with single spaces, so that it doesn't matter where it wrapped.
pub fn closed_up(text: Str) -> Text { text.words().list().join(" ") }

// Returns the screen as one line with no spaces, since text may wrap anywhere.
pub fn squeezed(text: Str) -> Text {
  text.replace("│", "").replace("\u{a0}", "").words().list().join("")
}

// Returns what the traits' pane and the species' pane show, without borders or scroll bars.
pub fn panes(screen: Str) -> (Text, Text) {
  var left = "", right = ""
  for line in screen.replace("┃", " ").replace("│", "|").lines() {
    if line.split('|').list() is [_, traits, _, species, _] {
      left.add(" {traits}")
      right.add(" {species}")
    }
  }

  (closed_up(left), closed_up(right))
}

// Returns the choices that the screen offers, on one line. They follow the explanation.
pub fn offered(screen: Str) -> Text {
  rest = screen.cut_text("│ 1\u{a0}").1 else return ""
  closed_up("1 {rest.cut_text("╰").0.replace("│", " ").replace("\u{a0}", " ")}")
}

// Returns the summary, on one line. It's between the lists and the question.
pub fn summary_on(screen: Str) -> Text {
  rest = screen.cut_text("╯\n").1 else return ""
  closed_up(rest.cut_text("╭").0)
}
