// Measures the parts of the main screen, to find how they fit the terminal.
import extra/tui { Run }
import ./app { App }
import ./look
import ./main_keys
import ./question_view
import ./room { Room, Rows }
import ./typing_view

// A digit, a space and a character of double width.
const min_choice_columns = 4

// How the main screen fits the terminal. The rows that were counted are the ones that are drawn.
pub data Layout { room: Room, choices: List<List<Run>>, footer: List<List<Run>> }

// Returns none if the main screen doesn't fit in this much room below the title.
pub fn Layout.of(app: App, columns: Size, rows: Size) -> Layout? {
  // Text has a margin of one column on each side, and the question has a border too.
  (outer, inner) = (columns - 2, columns - 4)
  if inner < min_choice_columns { return none }

  choices = question_view.choice_rows(app, inner)
  shortcuts = if app.typing is none { main_keys.shortcuts } else { typing_view.shortcuts }
  footer = look.key_rows(shortcuts, outer)
  wanted = Rows {
    summary: look.text_rows(app.summary, outer),
    explanation: look.text_rows(app.question().explanation, inner),
    choices: choices.size,
    footer: footer.size,
  }

  Layout { room: try room.share(rows, wanted), choices, footer }
}
