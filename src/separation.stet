// Finds whether a question can separate some species.
import ./field { Reply, is_rising }
import ./key { Cell, Key, Trait, allows }
import ./measure { Span, any_number, share_a_number }

part proofs/measured_separation

// Some answer for this trait would count against one of these species and not against another.
pub spec fn can_separate(key: Key, rows: [Size], column: Int) -> Bool {
  if extent_at(key, column) is not none {
    return any answer: Span {
      (any row in rows { accepts_range(key, row, column, answer) })
        and (any row in rows { not accepts_range(key, row, column, answer) })
    }
  }

  a_choice_can_separate(key, rows, column, except: none)
}

pub spec fn a_choice_can_separate(key: Key, rows: [Size], column: Int, except: Size?) -> Bool {
  0 <= column < key.traits.size and any choice in 0..key.traits[column].choices.size {
    except != choice
      and (any row in rows { accepts(key, row, column, choice) })
      and (any row in rows { not accepts(key, row, column, choice) })
  }
}

pub spec fn cell_at(key: Key, row: Int, column: Int) -> [Size] {
  if not (0 <= row < key.species.size and 0 <= column < key.traits.size) { return [] }
  if key.species[row].cells[column] is :listed(choices) { choices } else { [] }
}

// This is none unless the trait has measurements, even if its heading has a unit.
pub spec fn extent_at(key: Key, column: Int) -> Span? { key.traits.get(column)?.extent }

pub spec fn span_at(key: Key, row: Int, column: Int) -> Span? {
  if not (0 <= row < key.species.size and 0 <= column < key.traits.size) { return none }
  if key.species[row].cells[column] is :measured(span, _) { span } else { none }
}

pub spec fn accepts_range(key: Key, row: Int, column: Int, answer: Span) -> Bool {
  if span_at(key, row, column) is some(span) { share_a_number(span, answer) } else { true }
}

pub spec fn accepts_number(key: Key, row: Int, column: Int, number: Int) -> Bool {
  if span_at(key, row, column) is some(span) { span.has(number) } else { true }
}

pub spec fn is_listed(cell: [Size], choice: Int) -> Bool {
  any listed in cell { listed == choice }
}

pub spec fn accepts(key: Key, row: Int, column: Int, choice: Int) -> Bool {
  cell_at(key, row, column).size == 0 or is_listed(cell_at(key, row, column), choice)
}

// Returns the traits that have this reply, and that can separate these species.
pub fn separating(key: Key, replies: [Reply], rows: [Size], reply: Reply) -> List<Size> {
  require replies.size == key.traits.size, rows.all(row => row < key.species.size)

  claim is_rising(result) and every column in result { column < replies.size }
  claim every column in 0..replies.size {
    result.has(column) == (replies[column] == reply and can_separate(key, rows, column))
  }

  var columns = List<Size>()
  for column in 0..replies.size {
    if replies[column] == reply and separates(key, rows, column) { columns.push(column) }
  }

  columns
}

fn separates(key: Key, rows: [Size], column: Size) -> Bool {
  require column < key.traits.size, rows.all(row => row < key.species.size)
  claim result == can_separate(key, rows, column)

  if key.traits[column].has_measurements() {
    measuring_separates(key, rows, column)
  } else {
    choosing_separates(key, rows, column, except: none)
  }
}

// `except` is a choice that isn't to be counted, such as one that's been ruled out.
pub fn choosing_separates(key: Key, rows: [Size], column: Size, except: Size?) -> Bool {
  proved require column < key.traits.size, every row in rows { row < key.species.size }
  claim result == a_choice_can_separate(key, rows, column, except)

  // If an answer separates any two of the species, it separates one of them from the first.
  if rows.is_empty() { return false }
  first = key.species[rows[0]].cells[column]
  for row in rows {
    cell = key.species[row].cells[column]
    if cell != first and cells_differ(key.traits[column], first, cell, except) { return true }
  }

  false
}

fn cells_differ(owner: Trait, a: Cell, b: Cell, except: Size?) -> Bool {
  proved require a.belongs_to(owner), b.belongs_to(owner)
  claim result == any choice in 0..owner.choices.size {
    except != choice and allows(a, choice) != allows(b, choice)
  }

  // Many cells may differ in just that one choice, so they mustn't each take a pass over all.
  if a is :listed(in_a) and b is :listed(in_b) { return lists_differ(in_a, in_b, except) }
  for choice in 0..owner.choices.size {
    if except != choice and allows(a, choice) != allows(b, choice) { return true }
  }

  false
}

// It goes along both together, to stop at the first difference even if one list has all of the
// other.
fn lists_differ(a: [Size], b: [Size], except: Size?) -> Bool {
  claim result
    == ((any choice in a { except != choice and not b.has(choice) })
      or any choice in b { except != choice and not a.has(choice) })

  for at in 0..max(a.size, b.size) {
    if a.get(at) is some(choice) and except != choice and not b.has(choice) { return true }
    if b.get(at) is some(choice) and except != choice and not a.has(choice) { return true }
  }

  false
}

fn measuring_separates(key: Key, rows: [Size], column: Size) -> Bool {
  proved require extent_at(key, column) is not none
  proved require every row in rows { row < key.species.size }
  claim result == can_separate(key, rows, column)

  if rows.is_empty() { return false }

  // An answer may lie outside all that the table records, and a blank agrees with it even then.
  first = key.species[rows[0]].cells[column].span() else any_number
  for row in rows {
    if (key.species[row].cells[column].span() else any_number) != first {
      proof unequal_spans_separate(key, rows, column, rows[0], row)
      return true
    }
  }

  proof equal_spans_never_separate(key, rows, column, first)
  false
}
