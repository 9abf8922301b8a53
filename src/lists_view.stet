// The two lists of the main screen: the traits, and the species that remain.
import extra/term_ui as ui
import extra/tui { Style }
import ./app { App }
import ./inquiry { Inquiry }
import ./look
import ./near_miss_view { Pane }
import ./wording

// A list that isn't drawn forgets how far it was scrolled, so these are always drawn, with no
// height while something else is shown. `rows` is the room inside each when they're shown.
pub fn show(edit app: App, rows: Size, is_shown: Bool) {
  // A list that's hidden or empty gives up the focus, so it's handed back when that reappears.
  // Locked ones lack it too.
  has_species = app.inquiry.field.matches.size + app.inquiry.field.near_misses.size > 0
  if ui.has_changed("lists shown", "{is_shown} {has_species}") {
    if is_shown {
      ui.focus(if app.is_on_species and has_species { "species" } else { "traits" })
    }
  } else if is_shown and has_species and app.typing is none {
    app.is_on_species = ui.has_focus("species")
  }

  ui.row(height: if is_shown { :fill } else { :fixed(0) }, () => {
    ui.panel("Traits", width: :percent(42), () => traits(edit app, is_shown))
    field = app.inquiry.field
    counts = "{wording.matches(field.matches.size)}, {wording.near_misses(field.near_misses.size)}"
    ui.panel("Species: {counts}", width: :fill, () => {
      ui.with_size((columns, _) => species(edit app, Pane { columns, rows }, is_shown))
    })
  })
}

fn traits(edit app: App, takes_focus: Bool) {
  count = app.inquiry.replies.size
  var is_clicked = false
  selected = ui.list("traits", count, app.column, takes_focus, column => {
    trait_line(app.inquiry, column)
    ui.on_event(event => {
      if event is :mouse(mouse) and mouse.act is :press(:left) { is_clicked = true }
      false  // The list needs the click too.
    })
  })

  // With no species the traits have the focus anyway, so it can't show that the user chose them.
  if is_clicked or selected != app.column { app.is_on_species = false }
  app.ask(selected)
}

fn trait_line(inquiry: Inquiry, column: Size) {
  given = inquiry.replies[column]
  said = wording.reply(inquiry.key.value, column, given)
  (mark, status, style) = match given {
    :chose(_) | :excluded(_) | :measured(_) => ("✓", said, look.answered)
    :skipped => ("-", said, look.dim)
    :open if inquiry.advice.column() == column => ("*", "suggested", look.accent)
    :open => (" ", said, Style {})
  }

  ui.row(gap: 1, () => {
    ui.label("{mark} {inquiry.key.traits[column].name}", style: style, width: :fill)
    ui.label(status, style: style, width: :at_most(12))
  })
}

// The list has the matches, then a heading, and then the near misses.
fn species(edit app: App, pane: Pane, takes_focus: Bool) {
  field = app.inquiry.field
  heading = field.matches.size
  count = heading + if field.near_misses.is_empty() { 0 } else { 1 + field.near_misses.size }
  if count == 0 {
    return ui.text("Every species disagrees with two answers or more.")
  }

  before = app.species_cursor + if app.species_cursor >= heading { 1 } else { 0 }
  starts_with_heading = heading == 0 and app.species_scroll is not :moved and pane.rows > 0
  after = ui.list("species", count, before, takes_focus, item => {
    // The cursor's entry is kept in sight, and mustn't push the heading out.
    rows = if starts_with_heading and item == 1 { pane.rows - 1 } else { pane.rows }
    species_line(app.inquiry, item, Pane { ..pane, rows })
  })

  if app.species_scroll is :going_to_top {
    ui.scroll_to("species", 0)
    app.species_scroll = :at_top
  } else if after != before {
    app.species_scroll = :moved
  }

  // The cursor steps over the heading.
  is_past_heading = after > heading or (after == heading and before > heading and heading > 0)
  app.species_cursor = if is_past_heading { after - 1 } else { after }
}

fn species_line(inquiry: Inquiry, item: Size, pane: Pane) {
  heading = inquiry.field.matches.size
  if item < heading {
    look.indented(1, inquiry.key.species[inquiry.field.matches[item]].name, look.strong)
  } else if item == heading {
    ui.label("── if one answer is wrong ──", style: look.dim, align: :center)
  } else {
    near_miss_view.show(inquiry, inquiry.field.near_misses[item - heading - 1], pane)
  }
}
