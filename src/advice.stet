// Chooses the question to suggest.
import ./coverage
import ./field { Field, Reply, is_rising }
import ./key { Cell, Key, Trait, allows }
import ./measure { Span, any_number, share_a_number }

part proofs/measured_score, proofs/score

// Scores are whole numbers, so that equally good questions tie exactly. One species counts for this
// much. Every number up to 16 divides it, and a cell with more values than that is rounded by less
// than two millionths of a species.
const score_per_species = 720_720

pub type Advice =
  // This question is expected to leave the fewest matches.
  | narrow(column: Size)
  // No open question separates the matches, but this one best narrows both groups together.
  | double_check(column: Size)
  // No open question separates any of the species that remain.
  | exhausted

// Some answer for this trait would count against one of these species and not against another.
pub spec fn can_separate(key: Key, rows: [Size], column: Int) -> Bool {
  if extent_at(key, column) is not none {
    return any answer: Span {
      (any row in rows { accepts_range(key, row, column, answer) })
        and (any row in rows { not accepts_range(key, row, column, answer) })
    }
  }

  a_choice_can_separate(key, rows, column, except: none)
}

spec fn a_choice_can_separate(key: Key, rows: [Size], column: Int, except: Size?) -> Bool {
  0 <= column < key.traits.size and any choice in 0..key.traits[column].choices.size {
    except != choice
      and (any row in rows { accepts(key, row, column, choice) })
      and (any row in rows { not accepts(key, row, column, choice) })
  }
}

spec fn cell_at(key: Key, row: Int, column: Int) -> [Size] {
  if not (0 <= row < key.species.size and 0 <= column < key.traits.size) { return [] }
  if key.species[row].cells[column] is :listed(choices) { choices } else { [] }
}

// This is none unless the trait has measurements, even if its heading has a unit.
spec fn extent_at(key: Key, column: Int) -> Span? { key.traits.get(column)?.extent }

spec fn span_at(key: Key, row: Int, column: Int) -> Span? {
  if not (0 <= row < key.species.size and 0 <= column < key.traits.size) { return none }
  if key.species[row].cells[column] is :measured(span, _) { span } else { none }
}

spec fn accepts_range(key: Key, row: Int, column: Int, answer: Span) -> Bool {
  if span_at(key, row, column) is some(span) { share_a_number(span, answer) } else { true }
}

spec fn accepts_number(key: Key, row: Int, column: Int, number: Int) -> Bool {
  if span_at(key, row, column) is some(span) { span.has(number) } else { true }
}

spec fn is_listed(cell: [Size], choice: Int) -> Bool {
  any listed in cell { listed == choice }
}

spec fn accepts(key: Key, row: Int, column: Int, choice: Int) -> Bool {
  cell_at(key, row, column).size == 0 or is_listed(cell_at(key, row, column), choice)
}

// How many of these species an answer would leave.
spec fn left_after(key: Key, rows: [Size], column: Int, choice: Int) -> Int {
  rows.count(row => accepts(key, row, column, choice))
}

// An average number of species, as a score.
spec fn mean(species: Int, answers: Int) -> Int {
  if answers > 0 { species * score_per_species / answers } else { 0 }
}

// How many are left on average, if the specimen is of this species. It gives each value in its cell
// equally often, or if that's blank, each of the trait's choices. A trait that has no choices can't
// be answered, and so leaves them all.
spec fn average_left(key: Key, rows: [Size], column: Int, specimen: Int) -> Int {
  cell = cell_at(key, specimen, column)
  choices = key.traits.get(column)?.choices.size else 0
  if cell.size > 0 {
    mean(cell.sum(choice => left_after(key, rows, column, choice)), cell.size)
  } else if choices > 0 {
    mean(range_list(0, choices).sum(choice => left_after(key, rows, column, choice)), choices)
  } else {
    mean(rows.size, 1)
  }
}

// The numbers that a specimen of this species may give.
spec fn given_by(key: Key, row: Int, column: Int, extent: Span) -> Span {
  span_at(key, row, column) else extent
}

// How many are left on average by a measurement, if the specimen gives each hundredth in `given`
// equally often.
spec fn average_left_within(key: Key, rows: [Size], column: Int, given: Span) -> Int {
  numbers = range_list(given.low, given.high + 1)
  mean(
    numbers.sum(number => rows.count(row => accepts_number(key, row, column, number))),
    numbers.size,
  )
}

// The expected number left, times the number of species, since each is as likely to be the
// specimen.
spec fn total_left(key: Key, rows: [Size], column: Int) -> Int {
  if extent_at(key, column) is some(extent) {
    return rows.sum(
      specimen => average_left_within(key, rows, column, given_by(key, specimen, column, extent))
    )
  }

  rows.sum(specimen => average_left(key, rows, column, specimen))
}

// An average over up to 16 answers is exact. Any other is rounded down, by less than two millionths
// of a species.
pub proof fn rounding_is_slight(species: Size, answers: Size) {
  require answers > 0
  claim mean(species, answers) * answers
    <= species * mean(1, 1)
    < (mean(species, answers) + 1) * answers
  claim mean(1, 1) > 500_000
  claim if answers <= 16 { mean(species, answers) * answers == species * mean(1, 1) }
}

spec fn is_worth_asking(key: Key, replies: [Reply], rows: [Size], column: Int) -> Bool {
  0 <= column < replies.size and replies[column] is :open and can_separate(key, rows, column)
}

// No open question is expected to leave fewer of these species, and no earlier one that's worth
// asking is as good.
spec fn is_best(key: Key, replies: [Reply], rows: [Size], best: Int) -> Bool {
  is_worth_asking(key, replies, rows, best)
    and (every other in 0..replies.size {
      if replies[other] is :open { total_left(key, rows, best) <= total_left(key, rows, other) }
    })
    and every earlier in 0..best {
      if is_worth_asking(key, replies, rows, earlier) {
        total_left(key, rows, best) < total_left(key, rows, earlier)
      }
    }
}

pub fn Advice.of(key: Key, replies: [Reply], field: Field) -> Advice {
  require replies.size == key.traits.size
  require field.rows().all(row => row < key.species.size)

  claim (result is :narrow(_))
    == any column in 0..replies.size { is_worth_asking(key, replies, field.matches, column) }
  claim (result is :exhausted)
    == every column in 0..replies.size { not is_worth_asking(key, replies, field.rows(), column) }
  claim if result is :narrow(column) { is_best(key, replies, field.matches, column) }
  claim if result is :double_check(column) { is_best(key, replies, field.rows(), column) }

  if best_question(key, replies, field.matches) is some(column) { return :narrow(column) }
  if best_question(key, replies, field.rows()) is some(column) { return :double_check(column) }
  :exhausted
}

pub fn Advice.column(self) -> Size? {
  claim (result is none) == (self is :exhausted)
  claim if self is :narrow(column) | :double_check(column) { result == column }

  match self {
    :narrow(column) | :double_check(column) => column
    :exhausted => none
  }
}

// A tie goes to the trait that comes first in the table.
fn best_question(key: Key, replies: [Reply], rows: [Size]) -> Size? {
  require replies.size == key.traits.size, rows.all(row => row < key.species.size)

  claim (result is none)
    == every column in 0..replies.size { not is_worth_asking(key, replies, rows, column) }
  claim if result is some(best) { is_best(key, replies, rows, best) }

  prove every column in 0..replies.size {
    total_left(key, rows, column) <= rows.size * mean(rows.size, 1)
      and (can_separate(key, rows, column)
        or total_left(key, rows, column) == rows.size * mean(rows.size, 1))
  } by {
    only_separating_narrows(key, rows, column)
  }

  separating(key, replies, rows, :open).min_by(column => score(key, rows, column))
}

// Returns the traits that have this reply, and that can separate these species.
fn separating(key: Key, replies: [Reply], rows: [Size], reply: Reply) -> List<Size> {
  require replies.size == key.traits.size, rows.all(row => row < key.species.size)

  claim is_rising(result) and every column in result { column < replies.size }
  claim every column in 0..replies.size {
    result.has(column) == (replies[column] == reply and can_separate(key, rows, column))
  }

  var columns = List<Size>()
  for column in 0..replies.size {
    if replies[column] == reply and separates(key, rows, column) { columns.push(column) }
  }

  columns
}

// Returns the skipped questions that can separate the matches, or if there are none, both groups
// together.
pub fn useful_skips(key: Key, replies: [Reply], field: Field) -> List<Size> {
  require replies.size == key.traits.size
  require field.rows().all(row => row < key.species.size)

  spec any_for_matches = any column in 0..replies.size {
    replies[column] is :skipped and can_separate(key, field.matches, column)
  }

  claim every column in 0..replies.size {
    result.has(column)
      == (replies[column] is :skipped
        and if any_for_matches {
          can_separate(key, field.matches, column)
        } else {
          can_separate(key, field.rows(), column)
        })
  }

  for_matches = separating(key, replies, field.matches, :skipped)
  prove if for_matches.size > 0 { for_matches.has(for_matches[0]) and any_for_matches }
  if for_matches.is_empty() {
    separating(key, replies, field.rows(), :skipped)
  } else {
    for_matches
  }
}

// This trait was answered with a "not", and one of its other choices would count against one of
// these species and not against another.
spec fn is_worth_answering_plainly(key: Key, replies: [Reply], rows: [Size], column: Int) -> Bool {
  0 <= column < min(replies.size, key.traits.size)
    and replies[column] is :excluded(excluded)
    and a_choice_can_separate(key, rows, column, except: excluded)
}

// Returns the first question whose "not" leaves a plain answer that can separate these species.
pub fn first_to_answer_plainly(key: Key, replies: [Reply], rows: [Size]) -> Size? {
  require replies.size == key.traits.size, rows.all(row => row < key.species.size)

  claim if result is some(column) { is_worth_answering_plainly(key, replies, rows, column) }
  claim every column in 0..(result else replies.size) {
    not is_worth_answering_plainly(key, replies, rows, column)
  }

  for column, reply in replies {
    if reply is :excluded(choice) and choosing_separates(key, rows, column, except: choice) {
      return column
    }
  }

  none
}

fn separates(key: Key, rows: [Size], column: Size) -> Bool {
  require column < key.traits.size, rows.all(row => row < key.species.size)
  claim result == can_separate(key, rows, column)

  if key.traits[column].has_measurements() {
    measuring_separates(key, rows, column)
  } else {
    choosing_separates(key, rows, column, except: none)
  }
}

// `except` is a choice that isn't to be counted, such as one that's been ruled out.
fn choosing_separates(key: Key, rows: [Size], column: Size, except: Size?) -> Bool {
  proved require column < key.traits.size, every row in rows { row < key.species.size }
  claim result == a_choice_can_separate(key, rows, column, except)

  // If an answer separates any two of the species, it separates one of them from the first.
  if rows.is_empty() { return false }
  first = key.species[rows[0]].cells[column]
  for row in rows {
    cell = key.species[row].cells[column]
    if cell != first and cells_differ(key.traits[column], first, cell, except) { return true }
  }

  false
}

fn cells_differ(owner: Trait, a: Cell, b: Cell, except: Size?) -> Bool {
  proved require a.belongs_to(owner), b.belongs_to(owner)
  claim result == any choice in 0..owner.choices.size {
    except != choice and allows(a, choice) != allows(b, choice)
  }

  // Many cells may differ in just that one choice, so they mustn't each take a pass over all.
  if a is :listed(in_a) and b is :listed(in_b) { return lists_differ(in_a, in_b, except) }
  for choice in 0..owner.choices.size {
    if except != choice and allows(a, choice) != allows(b, choice) { return true }
  }

  false
}

// It goes along both together, to stop at the first difference even if one list has all of the
// other.
fn lists_differ(a: [Size], b: [Size], except: Size?) -> Bool {
  claim result
    == ((any choice in a { except != choice and not b.has(choice) })
      or any choice in b { except != choice and not a.has(choice) })

  for at in 0..max(a.size, b.size) {
    if a.get(at) is some(choice) and except != choice and not b.has(choice) { return true }
    if b.get(at) is some(choice) and except != choice and not a.has(choice) { return true }
  }

  false
}

fn measuring_separates(key: Key, rows: [Size], column: Size) -> Bool {
  proved require extent_at(key, column) is not none
  proved require every row in rows { row < key.species.size }
  claim result == can_separate(key, rows, column)

  if rows.is_empty() { return false }

  // An answer may lie outside all that the table records, and a blank agrees with it even then.
  first = key.species[rows[0]].cells[column].span() else any_number
  for row in rows {
    if (key.species[row].cells[column].span() else any_number) != first {
      proof unequal_spans_separate(key, rows, column, rows[0], row)
      return true
    }
  }

  proof equal_spans_never_separate(key, rows, column, first)
  false
}

// Returns how many of these species are expected to agree with the answer for this trait.
pub fn expected_left(key: Key, rows: [Size], column: Size) -> F64 {
  require not rows.is_empty()

  F64(score(key, rows, column)) / F64(score_per_species) / F64(rows.size)
}

// Takes each species in turn as the specimen, and adds up how many would agree with its answer. A
// species that has several values gives each as often as the others, and a blank has them all.
fn score(key: Key, rows: [Size], column: Size) -> i128 {
  require column < key.traits.size, rows.all(row => row < key.species.size)
  claim result == total_left(key, rows, column)

  if key.traits[column].extent is some(extent) {
    score_measurements(key, rows, column, extent)
  } else {
    // The cells are far apart in memory, so they're looked up just once.
    cells = rows.map(row => key.species[row].cells[column].choices())
    score_choices(key, rows, column, cells)
  }
}

// No specimen gives a number outside the extent, so a blank can be taken to record just that.
fn score_measurements(key: Key, rows: [Size], column: Size, extent: Span) -> i128 {
  proved require extent_at(key, column) == extent, every row in rows { row < key.species.size }
  claim result == total_left(key, rows, column)

  spans = rows.map(row => key.species[row].cells[column].span() else extent)
  left = coverage.totals(spans, extent)
  var total: i128 = 0
  for at, span in spans {
    invariant total == rows[..at].sum(
      specimen => average_left_within(key, rows, column, given_by(key, specimen, column, extent))
    )

    proof average_from_spans(key, rows, column, extent, spans, span)
    total += average(left[at], span.size())
  }

  total
}

fn score_choices(key: Key, rows: [Size], column: Size, cells: [[Size]]) -> i128 {
  require column < key.traits.size, rows.all(row => row < key.species.size)
  proved require not key.traits[column].has_measurements(), cells.size == rows.size
  proved require every at, cell in cells { cell == cell_at(key, rows[at], column) }
  proved require every cell in cells {
    every choice in cell { choice < key.traits[column].choices.size }
  }

  claim result == total_left(key, rows, column)

  var listing = List.filled(key.traits[column].choices.size, 0), blanks = 0
  for at, cell in cells {
    invariant is_tally(key, rows[..at], column, listing, blanks)

    if cell.is_empty() { blanks += 1 }
    spec before = listing
    for done, choice in cell {
      invariant listing.size == before.size
      invariant every other in 0..listing.size {
        listing[other] == before[other] + Int(is_listed(cell[..done], other))
      }

      prove every earlier in 0..done { cell[earlier] < choice }
      listing[choice] += 1
    }
  }

  // A species that's left blank agrees with every answer.
  var total: i128 = i128(rows.size) * blanks * score_per_species
  if not listing.is_empty() { total += blanks * average(listing.sum(), listing.size) }
  spec from_blanks = total
  for at, cell in cells {
    invariant total == from_blanks + recorded_shares(key, rows[..at], column, listing)

    if not cell.is_empty() {
      prove cell.sum(choice => listing[choice]) == cell.sum(choice => listing.get(choice) else 0)
      total += average(cell.sum(choice => listing[choice]), cell.size)
    }
  }

  proof total_from_tally(key, rows, column, listing, blanks)
  total
}

fn average(species: Int, answers: Size) -> i128 { i128(species) * score_per_species / answers }
