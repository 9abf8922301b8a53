// Puts the state of an inquiry into words.
import extra/tui
import ./field { NearMiss, Reply }
import ./hints
import ./inquiry { Inquiry }
import ./key { Key }
import ./scoring

// How many skipped traits the summary names. A longer list would push the species off the screen.
const max_named = 3

// So would long names. In the summary, these are the most columns that one may take.
const max_name_columns = 60
const max_hinted_name_columns = 30

// A choice that's wider than this is offered cut short.
const max_choice_columns = 300

// Returns a choice as it's offered beside its digit.
pub fn offer(value: Str) -> Text { tui.truncate(wrappable(value), max_choice_columns) }

// One that's cut short counts as the most, even if a wide character leaves it a column less.
pub fn offer_columns(value: Str) -> Size {
  min(tui.display_width(wrappable(value)), max_choice_columns)
}

// A zero-width space would let a row end between a choice and its digit.
fn wrappable(value: Str) -> Text { value.replace("\u{200b}", "") }

pub fn reply(key: Key, column: Size, given: Reply) -> Text {
  match given {
    :open => ""
    :skipped => "skipped"
    :chose(choice) => key.traits[column].choices[choice]
    :excluded(choice) => "not {key.traits[column].choices[choice]}"
    :measured(answer) => answer.text()
  }
}

pub fn cell(key: Key, row: Size, column: Size) -> Text {
  match key.species[row].cells[column] {
    :blank => "not recorded"
    :listed(choices) => choices.map(choice => key.traits[column].choices[choice]).join(" or ")
    :measured(_, written) => written
  }
}

// Returns what the table records, and what was answered.
pub fn two_sides(inquiry: Inquiry, miss: NearMiss) -> (Text, Text) {
  key = inquiry.key.value
  said = reply(key, miss.column, inquiry.replies[miss.column])
  ("{key.traits[miss.column].name}: {cell(key, miss.row, miss.column)}", "(you said {said})")
}

pub fn disagreement(inquiry: Inquiry, miss: NearMiss) -> Text {
  (recorded, said) = two_sides(inquiry, miss)
  "{recorded} {said}"
}

pub fn matches(count: Int) -> Text { count.with_noun("match", "matches") }
pub fn near_misses(count: Int) -> Text { count.with_noun("near miss", "near misses") }

// Says where things stand, and what to do next.
pub fn summary(inquiry: Inquiry) -> Text {
  key = inquiry.key.value
  found = inquiry.field.matches
  match inquiry.advice {
    :narrow(column) => {
      left = scoring.expected_left(key, found, column).to_fixed(1)
      name = shortened(key.traits[column].name)
      "Suggested: {name}. It should leave about {left} of {matches(found.size)}."
    }
    :double_check(column) => {
      why = if found.is_empty() {
        "to narrow the near misses"
      } else {
        "in case an answer is wrong"
      }

      name = shortened(key.traits[column].name)
      "{verdict(inquiry)}{skipped_hint(inquiry)} Suggested: {name}, {why}."
    }
    :exhausted => "{verdict(inquiry)}{dead_end(inquiry)}{skipped_hint(inquiry)}"
  }
}

fn shortened(name: Str, columns: Size = max_name_columns) -> Text { tui.truncate(name, columns) }

fn hinted_name(key: Key, column: Size) -> Text {
  shortened(key.traits[column].name, max_hinted_name_columns)
}

// For when no open question can separate the matches.
fn verdict(inquiry: Inquiry) -> Text {
  key = inquiry.key.value
  found = inquiry.field.matches
  match found {
    [] => "No species matches every answer."
    [row] => "One match: {shortened(key.species[row].name)}."
    _ if hints.first_to_answer_plainly(key, inquiry.replies, found) is some(column) =>
      "A plain answer to {hinted_name(key, column)} could separate these {matches(found.size)}."
    else => "Nothing left can separate these {matches(found.size)}."
  }
}

// For when no open question can separate anything, so that the verdict is all there is.
fn dead_end(inquiry: Inquiry) -> Text {
  misses = inquiry.field.near_misses.size
  match (inquiry.field.matches.size, misses) {
    (0, 0) => " Take one back, or the lichen may not be in this table."
    (0, 1) => " One near miss remains."
    (0, _) => " Nothing left can separate the {near_misses(misses)}."
    (1, 0) => " No other species remains."
    (1, _) => " Nothing left can separate it from the {near_misses(misses)}."
    else => ""
  }
}

fn skipped_hint(inquiry: Inquiry) -> Text {
  key = inquiry.key.value
  useful = hints.useful_skips(key, inquiry.replies, inquiry.field)
  if useful.is_empty() { return "" }

  var names = useful.first_items(max_named).map(column => hinted_name(key, column)).join(", ")
  if useful.size > max_named { names.add(" and {useful.size - max_named} more") }
  " What you skipped could help: {names}."
}
