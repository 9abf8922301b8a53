// The styles and small widgets that every screen shares.
import extra/term_ui as ui
import extra/tui { Run, Style }

pub const strong = Style { bold: true }
pub const dim = Style { dim: true }
pub const accent = Style { color: :cyan, bold: true }
pub const answered = Style { color: :green }
pub const warning = Style { color: :yellow, bold: true, reverse: true }

// A list without the focus marks nothing, so that no species looks more likely than another.
pub const theme = ui.Theme { inactive_selection: Style {} }

const max_unbroken = 30

// Shows each key beside what it does. No-break spaces keep a short entry on one line.
pub fn keys(entries: [(Str, Str)]) {
  var runs = List<Run>()
  for (pressed, meaning) in entries {
    runs.push(Run { text: pressed, style: accent })
    space = if meaning.char_count() <= max_unbroken { "\u{a0}" } else { " " }
    runs.push(Run { text: "\u{a0}{meaning.replace(" ", space)}  " })
  }

  ui.styled_text(runs)
}

pub fn footer(entries: [(Str, Str)]) { ui.column(padding: (1, 0), () => keys(entries)) }
