// The styles and small widgets that every screen shares.
import extra/term_ui as ui
import extra/tui { Run, Style }

pub const strong = Style { bold: true }
pub const dim = Style { dim: true }
pub const accent = Style { color: :cyan, bold: true }
pub const answered = Style { color: :green }
pub const warning = Style { color: :yellow, bold: true, reverse: true }

// A list without the focus marks nothing, so that no species looks more likely than another.
pub const theme = ui.Theme { inactive_selection: Style {} }

// Shows each key beside what it does. A line breaks only between entries, where it can.
pub fn keys(entries: [(Str, Str)]) {
  var runs = List<Run>()
  for (pressed, meaning) in entries {
    runs.push(Run { text: pressed, style: accent })
    runs.push(Run { text: "\u{a0}{meaning.replace(" ", "\u{a0}")}  " })
  }

  ui.styled_text(runs)
}

pub fn footer(entries: [(Str, Str)]) { ui.column(padding: (1, 0), () => keys(entries)) }
