// The two lists of the main screen: the traits, and the species that remain.
import extra/term_ui as ui
import extra/tui { Style }
import ./app { App }
import ./inquiry { Inquiry }
import ./look
import ./near_miss_view { Pane }
import ./species_list { Item, Place }
import ./wording

// A list that isn't drawn forgets how far it was scrolled, so these are always drawn, with no
// height while something else is shown. `rows` is the room inside each when they're shown.
pub fn show(edit app: App, rows: Size, is_shown: Bool) {
  track_arrows(edit app, is_shown)
  ui.row(height: if is_shown { :fill } else { :fixed(0) }, () => {
    ui.panel("Traits", width: :percent(42), () => {
      if traits(app.inquiry, app.column, is_shown) is some(column) {
        // With no species the traits have the focus anyway, so it can't show that they were chosen.
        app.species_place.set_has_arrows(false)
        app.ask(column)
      }
    })

    field = app.inquiry.field
    counts = "{wording.matches(field.matches.size)}, {wording.near_misses(field.near_misses.size)}"
    ui.panel("Species: {counts}", width: :fill, () => ui.with_size((columns, _) => {
      species(app.inquiry, edit app.species_place, Pane { columns, rows }, is_shown)
    }))
  })
}

// The focus shows which list has the arrows, except that a list loses it while it's hidden, empty
// or locked. So it's handed back when the list reappears.
fn track_arrows(edit app: App, is_shown: Bool) {
  has_species = app.inquiry.field.size() > 0
  if ui.has_changed("lists shown", "{is_shown} {has_species}") {
    if is_shown {
      ui.focus(if app.species_place.has_arrows and has_species { "species" } else { "traits" })
    }
  } else if is_shown and has_species and app.typing is none {
    app.species_place.set_has_arrows(ui.has_focus("species"))
  }
}

// Returns the trait that the user has just moved to or clicked, if any.
fn traits(inquiry: Inquiry, asked: Size, takes_focus: Bool) -> Size? {
  var is_clicked = false
  selected = ui.list("traits", inquiry.replies.size, asked, takes_focus, column => {
    trait_line(inquiry, column)
    ui.on_event(event => {
      if event is :mouse(mouse) and mouse.act is :press(:left) { is_clicked = true }
      false  // The list needs the click too.
    })
  })

  if is_clicked or selected != asked { selected } else { none }
}

fn trait_line(inquiry: Inquiry, column: Size) {
  given = inquiry.replies[column]
  said = wording.reply(inquiry.key.value, column, given)
  (mark, status, style) = match given {
    :chose(_) | :excluded(_) | :measured(_) => ("✓", said, look.answered)
    :skipped => ("-", said, look.dim)
    :open if inquiry.advice.column() == column => ("*", "suggested", look.accent)
    :open => (" ", said, Style {})
  }

  ui.row(gap: 1, () => {
    ui.label("{mark} {inquiry.key.traits[column].name}", style: style, width: :fill)
    ui.label(status, style: style, width: :at_most(12))
  })
}

fn species(inquiry: Inquiry, edit place: Place, pane: Pane, takes_focus: Bool) {
  field = inquiry.field
  count = species_list.item_count(field)
  if count == 0 {
    return ui.text("Every species disagrees with two answers or more.")
  }

  selected = ui.list("species", count, place.position(field), takes_focus, position => {
    rows = place.max_rows(field, position, pane.rows)
    species_item(inquiry, species_list.item_at(field, position), Pane { ..pane, rows })
  })

  if place.is_going_to_top() { ui.scroll_to("species", 0) }
  place.follow(field, selected)
}

fn species_item(inquiry: Inquiry, item: Item, pane: Pane) {
  match item {
    :matching(row) => look.indented(1, inquiry.key.species[row].name, look.strong)
    :heading => ui.label("── if one answer is wrong ──", style: look.dim, align: :center)
    :near_miss(miss) => near_miss_view.show(inquiry, miss, pane)
  }
}
