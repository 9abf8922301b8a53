// A near miss's entry in the list of species.
import extra/term_ui as ui
import ./field { NearMiss }
import ./inquiry { Inquiry }
import ./look
import ./wording

// The room inside a panel.
pub data Pane { columns: Size, rows: Size }

// The list scrolls by whole entries, so the end of one that's taller than the pane could never be
// seen. Each part of such an entry is cut short instead. The comparison has them in full.
pub fn show(inquiry: Inquiry, miss: NearMiss, pane: Pane) {
  name = inquiry.key.species[miss.row].name
  whole = wording.disagreement(inquiry, miss)
  if pane.rows_for(1, name) + pane.rows_for(3, whole) <= pane.rows or pane.rows < 2 {
    look.indented(1, name, look.dim)
    look.indented(3, whole, look.dim)
    return
  }

  (recorded, said) = wording.two_sides(inquiry, miss)
  if pane.rows == 2 {
    look.indented(1, name, look.dim, :at_most(1))
    return ui.row(gap: 1, padding: (3, 0), () => {
      ui.label(recorded, style: look.dim, width: :fill)
      ui.label(said, style: look.dim, width: :at_most(pane.text_columns(3) / 2))
    })
  }

  name_rows = min(pane.rows_for(1, name), pane.rows / 3)
  said_rows = min(pane.rows_for(3, said), (pane.rows - name_rows) / 2)
  look.indented(1, name, look.dim, :at_most(name_rows))
  look.indented(3, recorded, look.dim, :at_most(pane.rows - name_rows - said_rows))
  look.indented(3, said, look.dim, :at_most(said_rows))
}

// Returns the room for text that's indented, beside the list's scroll bar.
fn Pane.text_columns(self, indent: Size) -> Size { max(@columns - 2 * indent - 1, 1) }

fn Pane.rows_for(self, indent: Size, text: Str) -> Size {
  look.text_rows(text, @text_columns(indent))
}
