// Chooses the question to suggest.
import ./field { Field, Reply }
import ./key { Key, allows }

// Scores are whole numbers, so that equally good questions tie exactly. One species counts for this
// much. Every number up to 16 divides it, and a cell with more values than that is rounded by less
// than two millionths of a species.
const score_per_species = 720_720

pub type Advice =
  // This question is expected to leave the fewest matches.
  | narrow(column: Size)
  // No open question separates the matches, but this one best narrows both groups together.
  | double_check(column: Size)
  // No open question separates any of the species that remain.
  | exhausted

// Some answer for this trait would count against one of these species and not against another.
pub spec fn can_separate(key: Key, rows: [Size], column: Int) -> Bool {
  0 <= column < key.traits.size and any choice in 0..key.traits[column].choices.size {
    (any row in rows { accepts(key, row, column, choice) })
      and (any row in rows { not accepts(key, row, column, choice) })
  }
}

spec fn accepts(key: Key, row: Int, column: Int, choice: Int) -> Bool {
  0 <= row < key.species.size
    and 0 <= column < key.species[row].cells.size
    and (key.species[row].cells[column].size == 0 or key.species[row].cells[column].has(choice))
}

spec fn is_worth_asking(key: Key, replies: [Reply], rows: [Size], column: Int) -> Bool {
  0 <= column < replies.size and replies[column] is :open and can_separate(key, rows, column)
}

pub fn Advice.of(key: Key, replies: [Reply], field: Field) -> Advice {
  require replies.size == key.traits.size
  require field.rows().all(row => row < key.species.size)

  claim (result is :narrow(_))
    == any column in 0..replies.size { is_worth_asking(key, replies, field.matches, column) }
  claim (result is :exhausted)
    == every column in 0..replies.size { not is_worth_asking(key, replies, field.rows(), column) }
  claim if result is :narrow(column) { best_question(key, replies, field.matches) == column }
  claim if result is :double_check(column) { best_question(key, replies, field.rows()) == column }

  if best_question(key, replies, field.matches) is some(column) { return :narrow(column) }
  if best_question(key, replies, field.rows()) is some(column) { return :double_check(column) }
  :exhausted
}

pub fn Advice.column(self) -> Size? {
  match self {
    :narrow(column) | :double_check(column) => column
    :exhausted => none
  }
}

// A tie goes to the trait that comes first in the table.
fn best_question(key: Key, replies: [Reply], rows: [Size]) -> Size? {
  require replies.size == key.traits.size, rows.all(row => row < key.species.size)

  claim (result is none)
    == every column in 0..replies.size { not is_worth_asking(key, replies, rows, column) }
  claim if result is some(best) { is_worth_asking(key, replies, rows, best) }
  claim if result is some(best) {
    every other in 0..replies.size {
      if is_worth_asking(key, replies, rows, other) {
        score(key, rows, best) <= score(key, rows, other)
      }
    }
  }

  separating(key, replies, rows, :open).min_by(column => score(key, rows, column))
}

// Returns the traits that have this reply, and that can separate these species.
pub fn separating(key: Key, replies: [Reply], rows: [Size], reply: Reply) -> List<Size> {
  require replies.size == key.traits.size, rows.all(row => row < key.species.size)

  claim every column in result { column < replies.size }
  claim every column in 0..replies.size {
    result.has(column) == (replies[column] == reply and can_separate(key, rows, column))
  }

  var columns = List<Size>()
  for column in 0..replies.size {
    if replies[column] == reply and separates(key, rows, column) { columns.push(column) }
  }

  columns
}

fn separates(key: Key, rows: [Size], column: Size) -> Bool {
  require column < key.traits.size, rows.all(row => row < key.species.size)
  claim result == can_separate(key, rows, column)

  for choice in 0..key.traits[column].choices.size {
    if rows.any(row => allows(key.species[row].cells[column], choice))
        and rows.any(row => not allows(key.species[row].cells[column], choice)) {
      return true
    }
  }

  false
}

// Returns how many of these species are expected to agree with the answer for this trait.
pub fn expected_left(key: Key, rows: [Size], column: Size) -> F64 {
  require not rows.is_empty()

  F64(score(key, rows, column)) / F64(score_per_species) / F64(rows.size)
}

// Takes each species in turn as the specimen, and adds up how many would agree with its answer. A
// species that has several values gives each as often as the others, and a blank has them all.
fn score(key: Key, rows: [Size], column: Size) -> i128 {
  var listing = List.filled(key.traits[column].choices.size, 0), blanks = 0
  for row in rows {
    cell = key.species[row].cells[column]
    if cell.is_empty() { blanks += 1 }
    for choice in cell { listing[choice] += 1 }
  }

  // A species that's left blank agrees with every answer.
  var total: i128 = i128(rows.size) * blanks * score_per_species
  if not listing.is_empty() { total += blanks * average(listing.sum(), listing.size) }
  for row in rows {
    cell = key.species[row].cells[column]
    if not cell.is_empty() {
      total += average(cell.sum(choice => listing[choice]), cell.size)
    }
  }

  total
}

fn average(species: Int, answers: Size) -> i128 { i128(species) * score_per_species / answers }
