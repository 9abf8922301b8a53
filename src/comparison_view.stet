// The screen that sets a species beside one of its lookalikes.
import extra/term_ui as ui
import extra/tui { Style }
import ./app { App, Comparison }
import ./field { standing }
import ./inquiry { Inquiry }
import ./look
import ./lookalikes { Contrast }
import ./wording

pub fn show(edit app: App, comparison: Comparison) {
  place = "{comparison.at + 1} of {comparison.others.size}"
  ui.panel("Lookalike {place}", height: :fill, padding: (1, 0), () => {
    side_by_side(app.inquiry, comparison.row, comparison.others[comparison.at])
  })

  ui.label(" ≠ tells them apart   ~ partly shared   ? not recorded   = the same", style: look.dim)
  look.footer([("←→", "other lookalikes"), ("↑↓", "scroll"), ("c", "back"), ("q", "quit")])
  if ui.is_pressed(:right) { app.step_lookalike(1) }
  if ui.is_pressed(:left) { app.step_lookalike(-1) }
  if ui.is_pressed(:char('c')) or ui.is_pressed(:escape) or ui.is_pressed(:enter) { app.go_back() }
}

fn side_by_side(inquiry: Inquiry, one: Size, other: Size) {
  key = inquiry.key.value
  apart = lookalikes.traits_apart(key, one, other)
  ui.text(
    if apart == 0 {
      "No trait in this table is sure to tell these two apart."
    } else {
      "{apart.with_noun("trait tells", "traits tell")} these two apart."
    }
  )

  line(" ", "", key.species[one].name, key.species[other].name, "You said", look.accent)
  line(" ", "", standing_text(inquiry, one), standing_text(inquiry, other), "", look.dim)
  ui.separator()

  // The notes are the last item. Each pair has its own name, so that it starts at the top.
  contrasts = lookalikes.contrasts(key, one, other)
  ui.scroll_list("contrasts with {other}", contrasts.size + 1, item => {
    (column, contrast) = contrasts.get(item) else {
      notes(inquiry, one)
      notes(inquiry, other)
      return
    }

    (left, right) = (wording.cell(key, one, column), wording.cell(key, other, column))
    said = wording.reply(key, column, inquiry.replies[column])
    line(contrast.mark, key.traits[column].name, left, right, said, style_of(contrast))
  })
}

fn line(mark: Str, name: Str, left: Str, right: Str, said: Str, style: Style) {
  ui.row(gap: 1, () => {
    ui.label(mark, style: style, width: :fixed(1))
    ui.text(name, style: style, width: :weighted(4))
    ui.text(left, style: style, width: :weighted(5))
    ui.text(right, style: style, width: :weighted(5))
    ui.text(said, style: style, width: :weighted(3))
  })
}

fn notes(inquiry: Inquiry, row: Size) {
  species = inquiry.key.species[row]
  if not species.notes.is_empty() { ui.text("{species.name}: {species.notes}") }
}

fn standing_text(inquiry: Inquiry, row: Size) -> Str {
  match standing(inquiry.key.species[row], inquiry.replies) {
    :matches => "a match"
    :near_miss(_) => "a near miss"
    :ruled_out => "ruled out"
  }
}

table style_of(contrast: Contrast) -> Style {
  :apart                   => look.strong
  :overlapping or :unknown => Style {}
  :same                    => look.dim
}
