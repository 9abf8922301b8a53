// Works out how many species a question is expected to leave.
import ./coverage
import ./key { Key }
import ./measure { Span }
import ./separation {
  accepts, accepts_number, can_separate, cell_at, extent_at, is_listed, span_at,
}

part proofs/measured_score, proofs/score

// Scores are whole numbers, so that equally good questions tie exactly. One species counts for this
// much. Every number up to 16 divides it, and a cell with more values than that is rounded by less
// than two millionths of a species.
const score_per_species = 720_720

// How many of these species an answer would leave.
spec fn left_after(key: Key, rows: [Size], column: Int, choice: Int) -> Int {
  rows.count(row => accepts(key, row, column, choice))
}

// An average number of species, as a score.
pub spec fn mean(species: Int, answers: Int) -> Int {
  if answers > 0 { species * score_per_species / answers } else { 0 }
}

// How many are left on average, if the specimen is of this species. It gives each value in its cell
// equally often, or if that's blank, each of the trait's choices. A trait that has no choices can't
// be answered, and so leaves them all.
spec fn average_left(key: Key, rows: [Size], column: Int, specimen: Int) -> Int {
  cell = cell_at(key, specimen, column)
  choices = key.traits.get(column)?.choices.size else 0
  if cell.size > 0 {
    mean(cell.sum(choice => left_after(key, rows, column, choice)), cell.size)
  } else if choices > 0 {
    mean(range_list(0, choices).sum(choice => left_after(key, rows, column, choice)), choices)
  } else {
    mean(rows.size, 1)
  }
}

// The numbers that a specimen of this species may give.
spec fn given_by(key: Key, row: Int, column: Int, extent: Span) -> Span {
  span_at(key, row, column) else extent
}

// How many are left on average by a measurement, if the specimen gives each hundredth in `given`
// equally often.
spec fn average_left_within(key: Key, rows: [Size], column: Int, given: Span) -> Int {
  numbers = range_list(given.low, given.high + 1)
  mean(
    numbers.sum(number => rows.count(row => accepts_number(key, row, column, number))),
    numbers.size,
  )
}

// The expected number left, times the number of species, since each is as likely to be the
// specimen.
pub spec fn total_left(key: Key, rows: [Size], column: Int) -> Int {
  if extent_at(key, column) is some(extent) {
    return rows.sum(
      specimen => average_left_within(key, rows, column, given_by(key, specimen, column, extent))
    )
  }

  rows.sum(specimen => average_left(key, rows, column, specimen))
}

// An average over up to 16 answers is exact. Any other is rounded down, by less than two millionths
// of a species.
pub proof fn rounding_is_slight(species: Size, answers: Size) {
  require answers > 0
  claim mean(species, answers) * answers
    <= species * mean(1, 1)
    < (mean(species, answers) + 1) * answers
  claim mean(1, 1) > 500_000
  claim if answers <= 16 { mean(species, answers) * answers == species * mean(1, 1) }
}

// Returns how many of these species are expected to agree with the answer for this trait.
pub fn expected_left(key: Key, rows: [Size], column: Size) -> F64 {
  require not rows.is_empty()

  F64(score(key, rows, column)) / F64(score_per_species) / F64(rows.size)
}

// Takes each species in turn as the specimen, and adds up how many would agree with its answer. A
// species that has several values gives each as often as the others, and a blank has them all.
pub fn score(key: Key, rows: [Size], column: Size) -> i128 {
  require column < key.traits.size, rows.all(row => row < key.species.size)
  claim result == total_left(key, rows, column)

  if key.traits[column].extent is some(extent) {
    score_measurements(key, rows, column, extent)
  } else {
    // The cells are far apart in memory, so they're looked up just once.
    cells = rows.map(row => key.species[row].cells[column].choices())
    score_choices(key, rows, column, cells)
  }
}

// No specimen gives a number outside the extent, so a blank can be taken to record just that.
fn score_measurements(key: Key, rows: [Size], column: Size, extent: Span) -> i128 {
  proved require extent_at(key, column) == extent, every row in rows { row < key.species.size }
  claim result == total_left(key, rows, column)

  spans = rows.map(row => key.species[row].cells[column].span() else extent)
  left = coverage.totals(spans, extent)
  var total: i128 = 0
  for at, span in spans {
    invariant total == rows[..at].sum(
      specimen => average_left_within(key, rows, column, given_by(key, specimen, column, extent))
    )

    proof average_from_spans(key, rows, column, extent, spans, span)
    total += average(left[at], span.size())
  }

  total
}

fn score_choices(key: Key, rows: [Size], column: Size, cells: [[Size]]) -> i128 {
  require column < key.traits.size, rows.all(row => row < key.species.size)
  proved require not key.traits[column].has_measurements(), cells.size == rows.size
  proved require every at, cell in cells { cell == cell_at(key, rows[at], column) }
  proved require every cell in cells {
    every choice in cell { choice < key.traits[column].choices.size }
  }

  claim result == total_left(key, rows, column)

  var listing = List.filled(key.traits[column].choices.size, 0), blanks = 0
  for at, cell in cells {
    invariant is_tally(key, rows[..at], column, listing, blanks)

    if cell.is_empty() { blanks += 1 }
    spec before = listing
    for done, choice in cell {
      invariant listing.size == before.size
      invariant every other in 0..listing.size {
        listing[other] == before[other] + Int(is_listed(cell[..done], other))
      }

      prove every earlier in 0..done { cell[earlier] < choice }
      listing[choice] += 1
    }
  }

  // A species that's left blank agrees with every answer.
  var total: i128 = i128(rows.size) * blanks * score_per_species
  if not listing.is_empty() { total += blanks * average(listing.sum(), listing.size) }
  spec from_blanks = total
  for at, cell in cells {
    invariant total == from_blanks + recorded_shares(key, rows[..at], column, listing)

    if not cell.is_empty() {
      prove cell.sum(choice => listing[choice]) == cell.sum(choice => listing.get(choice) else 0)
      total += average(cell.sum(choice => listing[choice]), cell.size)
    }
  }

  proof total_from_tally(key, rows, column, listing, blanks)
  total
}

fn average(species: Int, answers: Size) -> i128 { i128(species) * score_per_species / answers }
