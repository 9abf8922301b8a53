// Sorts the species by how well they agree with the answers.
import ./key { Cell, Key, Species, allows, allows_measurement, allows_other_than }
import ./measure { Span, share_a_number }

// What the user has said about one trait. A list of replies has one for each trait, in the table's
// order, so it doesn't record which was given first. `excluded` says "not" that choice.
pub type Reply = open | skipped | chose(Size) | excluded(Size) | measured(Span)

// A species that disagrees with just one answer, which is the one for the trait in `column`.
pub data NearMiss { row: Size, column: Size }

// The species that remain. Both groups are in the table's order.
pub data Field { matches: List<Size>, near_misses: List<NearMiss> }

pub type Standing = matches | near_miss(Size) | ruled_out

// The table records this trait for the species, and the answer isn't among the recorded values,
// rules out the only one, or shares no number with the recorded range.
spec fn counts_against(cell: Cell, reply: Reply) -> Bool {
  match (cell, reply) {
    (:listed(choices), :chose(choice)) => not choices.has(choice)
    (:listed(choices), :excluded(choice)) => choices.size == 1 and choices[0] == choice
    (:measured(span, _), :measured(answer)) => not share_a_number(span, answer)
    else => false
  }
}

pub spec fn contradicts(species: Species, replies: [Reply], column: Int) -> Bool {
  0 <= column < min(replies.size, species.cells.size)
    and counts_against(species.cells[column], replies[column])
}

pub spec fn fits_all(species: Species, replies: [Reply]) -> Bool {
  every column in 0..replies.size { not contradicts(species, replies, column) }
}

pub spec fn fits_all_but(species: Species, replies: [Reply], wrong: Int) -> Bool {
  every column in 0..replies.size { column == wrong or not contradicts(species, replies, column) }
}

pub spec fn misses_only(species: Species, replies: [Reply], column: Int) -> Bool {
  contradicts(species, replies, column) and fits_all_but(species, replies, column)
}

spec fn misses_one(species: Species, replies: [Reply]) -> Bool {
  any column in 0..replies.size { misses_only(species, replies, column) }
}

pub spec fn is_rising(positions: [Size]) -> Bool {
  every later in 0..positions.size {
    every earlier in 0..later { positions[earlier] < positions[later] }
  }
}

pub fn standing(species: Species, replies: [Reply]) -> Standing {
  require replies.size == species.cells.size
  claim (result is :matches) == fits_all(species, replies)
  claim if result is :near_miss(column) { misses_only(species, replies, column) }
  claim if result is :ruled_out {
    every wrong in 0..replies.size { not fits_all_but(species, replies, wrong) }
  }

  var missed: Size? = none
  for column, reply in replies {
    invariant every done in 0..column { contradicts(species, replies, done) == (missed == done) }
    invariant if missed is some(first) { first < column }

    if not agrees(species.cells[column], reply) {
      if missed is not none { return :ruled_out }
      missed = column
    }
  }

  if missed is some(column) { :near_miss(column) } else { :matches }
}

fn agrees(cell: Cell, reply: Reply) -> Bool {
  claim result == not counts_against(cell, reply)

  match reply {
    :open | :skipped => true
    :chose(choice) => allows(cell, choice)
    :excluded(choice) => allows_other_than(cell, choice)
    :measured(answer) => allows_measurement(cell, answer)
  }
}

pub fn Field.of(key: Key, replies: [Reply]) -> Field {
  require replies.size == key.traits.size

  // The first group is exactly the species that no answer contradicts.
  claim every row in result.matches {
    row < key.species.size and fits_all(key.species[row], replies)
  }

  claim every row, species in key.species {
    if fits_all(species, replies) { result.matches.has(row) }
  }

  // The second is exactly those that one answer contradicts, and it names that answer.
  claim every miss in result.near_misses {
    miss.row < key.species.size and misses_only(key.species[miss.row], replies, miss.column)
  }

  claim every row, species in key.species {
    every column in 0..replies.size {
      if misses_only(species, replies, column) { result.near_misses.has(NearMiss { row, column }) }
    }
  }

  // Each group is in the table's order, with no repeats, so its size is a count of species.
  claim is_rising(result.matches) and is_rising(result.near_misses.map(miss => miss.row))
  claim result.matches.size == key.species.count(species => fits_all(species, replies))
  claim result.near_misses.size == key.species.count(species => misses_one(species, replies))

  var matches = List<Size>(), near_misses = List<NearMiss>()
  for row, species in key.species {
    match standing(species, replies) {
      :matches => matches.push(row)
      :near_miss(column) => near_misses.push(NearMiss { row, column })
      :ruled_out => {}
    }
  }

  Field { matches, near_misses }
}

pub fn Field.size(self) -> Size { @matches.size + @near_misses.size }

// Returns the rows of both groups, with the matches first.
pub fn Field.rows(self) -> List<Size> {
  claim result.size == @matches.size + @near_misses.size
  claim every at, row in @matches { result[at] == row }
  claim every at, miss in @near_misses { result[@matches.size + at] == miss.row }

  @matches + @near_misses.map(miss => miss.row)
}

// No species is in both groups, or twice in one. The score would give it a double weight.
pub proof fn no_species_is_listed_twice(key: Key, replies: [Reply]) {
  require replies.size == key.traits.size
  claim Field.of(key, replies).rows().all_distinct(row => row)
}

// Whatever is said about a trait that's blank for a species, it stands where it did.
pub proof fn a_blank_never_counts(species: Species, before: [Reply], after: [Reply]) {
  require before.size == species.cells.size, after.size == species.cells.size
  require every column, cell in species.cells { cell is :blank or before[column] == after[column] }

  claim standing(species, before) == standing(species, after)
}

// A measurement that reaches a species' range, even at its very end, leaves it where it would stand
// with that question open.
pub proof fn touching_never_counts(species: Species, replies: [Reply], column: Size, answer: Span) {
  require replies.size == species.cells.size, column < replies.size
  require species.cells[column] is :measured(span, _)
    and answer.low <= span.high
    and span.low <= answer.high

  claim standing(species, replies.with_item_at(column, :measured(answer)))
    == standing(species, replies.with_item_at(column, :open))

  prove every other in 0..replies.size {
    contradicts(species, replies.with_item_at(column, :measured(answer)), other)
      == contradicts(species, replies.with_item_at(column, :open), other)
  } by {
    prove allows_measurement(species.cells[column], answer)
  }
}

// `specimen` has the choice that a real lichen shows for each trait, or what it measures in
// hundredths. If it's of the species in `row`, and every answer but one describes it truly, that
// species is still listed.
pub proof fn one_wrong_answer_is_forgiven(
  key: Key,
  row: Size,
  specimen: [Size],
  replies: [Reply],
  wrong: Size,
) {
  require row < key.species.size, specimen.size == key.traits.size, replies.size == key.traits.size
  require every column, cell in key.species[row].cells {
    match cell {
      :blank => true
      :listed(choices) => choices.has(specimen[column])
      :measured(span, _) => span.has(specimen[column])
    }
  }

  require every column, reply in replies {
    column == wrong or match reply {
      :open | :skipped => true
      :chose(choice) => choice == specimen[column]
      :excluded(choice) => choice != specimen[column]
      :measured(answer) => answer.has(specimen[column])
    }
  }

  claim Field.of(key, replies).rows().has(row)
}
