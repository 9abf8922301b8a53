// The pages of text: help, and a trait's whole explanation.
import extra/term_ui as ui
import ./app { App }
import ./look

const keys: List<(Str, Str)> = [
  ("1 to 9", "Answer the question, or change its answer"),
  ("-", "Rule out: a digit then answers \"not\" its choice. Esc cancels"),
  ("m", "Show more choices, if they don't all fit"),
  ("↑ ↓", "Go to any trait, or move through the species"),
  ("Tab", "Switch between the traits and the species"),
  ("n", "Go to the suggested question"),
  ("s", "Skip the question, so that it isn't suggested"),
  ("u, Backspace", "Take back the last thing that you did"),
  ("x, Delete", "Take back this question's answer or skip"),
  ("e", "Read this trait's explanation in full"),
  ("c, Enter", "Compare a species with its lookalikes"),
  ("r", "Start over with a new specimen"),
  ("q", "Quit"),
]

pub fn help(edit app: App) {
  page(edit app, "Help", '?', () => {
    ui.text(
      "Start with whatever is easiest to see. A match agrees with every answer. A near miss "
        + "disagrees with just one, and stays in the dim group in case that answer is wrong. A "
        + "blank in the table never counts against a species."
    )
    ui.text(
      "For a measurement, type a number or a range in its [unit], such as 12-14.5 or 10-15(18), "
        + "then Enter. A comma is a decimal mark. Once you start, every character but q is typed. "
        + "Backspace erases, and Esc cancels."
    )
    for (pressed, meaning) in keys {
      ui.row(() => {
        ui.label(pressed, style: look.accent, width: :fixed(14))
        ui.text(meaning, width: :fill)
      })
    }

    ui.text("To use your own table, give its CSV file's name when you start the program.")
  })
}

pub fn explanation(edit app: App) {
  asked = copy app.question()
  page(edit app, "Explanation", 'e', () => {
    ui.text(asked.name, style: look.strong)
    ui.text(asked.explanation)
  })
}

// The key that opened a page also closes it.
fn page(edit app: App, title: Str, opened_by: Char, content: fn()) {
  ui.panel(title, height: :fill, padding: (1, 0), () => ui.scroll(title, content))
  look.footer([("↑↓", "scroll"), ("Esc", "back"), ("q", "quit")])
  if ui.is_pressed(:char(opened_by)) or ui.is_pressed(:escape) or ui.is_pressed(:enter) {
    app.go_back()
  }
}
