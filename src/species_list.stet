// What's in the list of species, and the user's place in it.
import ./field { Field, NearMiss }

// The list has the matches, and then any near misses below a heading.
pub type Item = matching(row: Size) | heading | near_miss(NearMiss)

fn heading_position(field: Field) -> Size { field.matches.size }

pub fn item_count(field: Field) -> Size {
  field.size() + if field.near_misses.is_empty() { 0 } else { 1 }
}

pub fn item_at(field: Field, position: Size) -> Item {
  if position < heading_position(field) { return :matching(field.matches[position]) }
  if position == heading_position(field) { return :heading }
  :near_miss(field.near_misses[cursor_at(field, position) - field.matches.size])
}

// A position counts the list's items, and a cursor counts only the species.
fn position_of(field: Field, cursor: Size) -> Size {
  if cursor < heading_position(field) { cursor } else { cursor + 1 }
}

// The heading stands for the species below it.
fn cursor_at(field: Field, position: Size) -> Size {
  if position <= heading_position(field) { position } else { position - 1 }
}

// A reply or an undo sends the list to its top, where it stays until the user moves it.
type Scroll = going_to_top | at_top | moved

pub type Place {
  pub readonly cursor: Size = 0,          // an index into the field's rows
  pub readonly has_arrows: Bool = false,  // The traits borrow them while no species remain.
  scroll: Scroll = :at_top,
}

pub fn Place.new() -> Place { Place {} }

pub fn Place.position(self, field: Field) -> Size { position_of(field, @cursor) }

pub fn Place.set_has_arrows(edit self, has_arrows: Bool) { @has_arrows = has_arrows }

pub fn Place.go_to_top(edit self) { (@cursor, @scroll) = (0, :going_to_top) }

// The list can only be scrolled as it's drawn, so this is true until the next `follow`.
pub fn Place.is_going_to_top(self) -> Bool { @scroll is :going_to_top }

// Follows the list, which has just been drawn with the item at `selected` highlighted.
pub fn Place.follow(edit self, field: Field, selected: Size) {
  before = @position(field)
  if @is_going_to_top() { @scroll = :at_top } else if selected != before { @scroll = :moved }

  // The cursor steps over the heading, in the way that it was going if there's a species there.
  steps_up = selected == heading_position(field) and 0 < selected < before
  @cursor = cursor_at(field, if steps_up { selected - 1 } else { selected })
}

// Returns how many of the pane's rows an item may take. The cursor's item is kept in sight, so in a
// list that starts with the heading, the first near miss has to leave that a row.
pub fn Place.max_rows(self, field: Field, position: Size, pane_rows: Size) -> Size {
  shows_heading_first = heading_position(field) == 0 and @scroll is not :moved
  is_first = position == position_of(field, 0)
  if shows_heading_first and is_first and pane_rows > 0 { pane_rows - 1 } else { pane_rows }
}
