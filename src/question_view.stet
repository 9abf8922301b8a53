// The question that's being asked, with its explanation and its choices.
import extra/term_ui as ui
import extra/tui { Run }
import ./app { App }
import ./look
import ./typing { Typing }
import ./typing_view
import ./wording

// `choices` are the rows from `choice_rows` that the layout counted.
pub fn show(app: App, explanation_rows: Size, choices: [List<Run>]) {
  asked = app.question()
  ui.panel(title(app), padding: (1, 0), () => {
    ui.column(height: :fixed(explanation_rows), () => ui.text(asked.explanation))
    look.show_rows(choices)
  })
}

fn title(app: App) -> Text {
  name = app.question().name
  if app.is_ruling_out { return "Rule out: {name}" }
  said = wording.reply(app.inquiry.key.value, app.column, app.inquiry.replies[app.column])
  if said.is_empty() { name } else { "{name}: {said}" }
}

pub fn choice_rows(app: App, columns: Size) -> List<List<Run>> {
  if app.question().has_measurements() {
    return typing_view.rows(app.typing else Typing {}, columns)
  }

  offered = app.offered_choices().map(value => wording.offer(value))
  if offered.is_empty() {
    note = Run { text: "The table records nothing for this trait.", style: look.dim }
    return tui.wrap([note], columns)
  }

  labels = List.filled_by(offered.size, at => "{at + 1}")
  var entries = List.filled_by(offered.size, at => (labels[at][..], offered[at][..]))
  if app.has_more_choices() { entries.push(("m", "more choices")) }
  look.key_rows(entries, columns)
}
