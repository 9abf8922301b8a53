// The styles and small widgets that every screen shares.
import extra/term_ui as ui
import extra/tui { Run, Style }

pub const strong = Style { bold: true }
pub const dim = Style { dim: true }
pub const accent = Style { color: :cyan, bold: true }
pub const answered = Style { color: :green }
pub const warning = Style { color: :yellow, bold: true, reverse: true }

// A list without the focus marks nothing, so that no species looks more likely than another.
pub const theme = ui.Theme { inactive_selection: Style {} }

const max_unbroken = 30

pub fn text_rows(text: Str, columns: Size) -> Size { tui.wrap([Run { text }], columns).size }

pub fn indented(columns: Size, text: Str, style: Style, height: ui.Length = :auto) {
  ui.column(height: height, padding: (columns, 0), () => ui.text(text, style: style))
}

// Puts a key beside what it does. No-break spaces keep a short entry on one line.
fn entry_runs(pressed: Str, meaning: Str) -> List<Run> {
  space = if meaning.char_count() <= max_unbroken { "\u{a0}" } else { " " }
  [Run { text: pressed, style: accent }, Run { text: "\u{a0}{meaning.replace(" ", space)}  " }]
}

// Wraps the entries into rows. No row ends between a key and the start of what it does.
pub fn key_rows(entries: [(Str, Str)], columns: Size) -> List<List<Run>> {
  var rows = List<List<Run>>()
  for (pressed, meaning) in entries {
    entry = entry_runs(pressed, meaning)
    last = rows.pop() else []
    joined = tui.wrap(last + entry, columns)
    key_end = tui.row_width(last) + tui.display_width(pressed) + 1
    if last.is_empty() or tui.row_width(joined[0]) > key_end {
      rows.append(joined)
    } else {
      rows.push(last)
      rows.append(tui.wrap(entry, columns))
    }
  }

  rows
}

pub fn show_rows(take rows: List<List<Run>>) {
  for edit row in rows {
    tui.trim_row_end(edit row)
    ui.styled_text(row, wraps: false)
  }
}

pub fn footer(entries: [(Str, Str)]) {
  runs = entries.flat_map(((pressed, meaning)) => entry_runs(pressed, meaning))
  ui.column(padding: (1, 0), () => ui.styled_text(runs))
}
