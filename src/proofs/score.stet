// Why `score_choices`, which tallies the species, equals `total_left`, which compares every pair.
//
// An answer leaves the species that list it, and the blanks. So each specimen's average is its
// share of the first kind, which comes from the tally, plus all of the second.
part of scoring

spec fn blanks_in(key: Key, rows: [Size], column: Int) -> Int {
  rows.count(row => cell_at(key, row, column).size == 0)
}

spec fn listed_by(key: Key, rows: [Size], column: Int, choice: Int) -> Int {
  rows.count(row => is_listed(cell_at(key, row, column), choice))
}

// `listing` says how many of these species list each choice, and `blanks` how many list none.
spec fn is_tally(key: Key, rows: [Size], column: Int, listing: [Int], blanks: Int) -> Bool {
  0 <= column < key.traits.size
    and listing.size == key.traits[column].choices.size
    and blanks == blanks_in(key, rows, column)
    and every choice in 0..listing.size { listing[choice] == listed_by(key, rows, column, choice) }
}

// How many species list a specimen's answer on average, if its cell is recorded, and otherwise 0.
spec fn recorded_share(cell: [Size], listing: [Int]) -> Int {
  mean(cell.sum(choice => listing.get(choice) else 0), cell.size)
}

spec fn recorded_shares(key: Key, rows: [Size], column: Int, listing: [Int]) -> Int {
  rows.sum(row => recorded_share(cell_at(key, row, column), listing))
}

// The same for any cell.
spec fn share(cell: [Size], listing: [Int]) -> Int {
  if cell.size > 0 { recorded_share(cell, listing) } else { mean(listing.sum(), listing.size) }
}

// Adding the blanks to every answer adds them to the average, with no more rounding.
proof fn mean_shifts(species: Int, blanks: Int, answers: Int) {
  require species >= 0, blanks >= 0, answers > 0
  claim mean(species + blanks * answers, answers)
    == mean(species, answers) + blanks * score_per_species
}

proof fn average_from_tally(
  key: Key,
  rows: [Size],
  column: Size,
  listing: [Int],
  blanks: Int,
  specimen: Size,
) {
  require is_tally(key, rows, column, listing, blanks)
  claim average_left(key, rows, column, specimen)
    == share(cell_at(key, specimen, column), listing) + blanks * score_per_species

  // Each answer leaves those that list it, and the blanks.
  prove every choice in 0..listing.size {
    left_after(key, rows, column, choice) == listing[choice] + blanks
  }

  cell = cell_at(key, specimen, column)
  if cell.size > 0 {
    listed = cell.sum(choice => listing.get(choice) else 0)
    prove cell.sum(choice => left_after(key, rows, column, choice)) == listed + blanks * cell.size
    mean_shifts(listed, blanks, cell.size)
  } else if listing.size > 0 {
    // A blank gives each choice once, so its sum is that of the whole tally.
    prove range_list(0, listing.size).sum(choice => left_after(key, rows, column, choice))
      == listing.sum() + blanks * listing.size
    mean_shifts(listing.sum(), blanks, listing.size)
  } else {
    prove blanks == rows.size  // With no choices, every cell is blank.
  }
}

proof fn shares_split(key: Key, rows: [Size], column: Size, listing: [Int]) {
  claim rows.sum(row => share(cell_at(key, row, column), listing))
    == blanks_in(key, rows, column) * share([], listing)
      + recorded_shares(key, rows, column, listing)

  if rows.size > 0 { shares_split(key, rows[..rows.size - 1], column, listing) }
}

proof fn total_from_tally(key: Key, rows: [Size], column: Size, listing: [Int], blanks: Int) {
  require is_tally(key, rows, column, listing, blanks), extent_at(key, column) is none
  claim total_left(key, rows, column)
    == rows.size * blanks * score_per_species
      + blanks * share([], listing)
      + recorded_shares(key, rows, column, listing)

  prove every row in rows {
    average_left(key, rows, column, row)
      == share(cell_at(key, row, column), listing) + blanks * score_per_species
  } by {
    average_from_tally(key, rows, column, listing, blanks, row)
  }

  shares_split(key, rows, column, listing)
}

proof fn average_is_at_most_all(key: Key, rows: [Size], column: Size, specimen: Size) {
  require column < key.traits.size, extent_at(key, column) is none, rows.has(specimen)
  claim average_left(key, rows, column, specimen) <= mean(rows.size, 1)
  claim can_separate(key, rows, column)
    or average_left(key, rows, column, specimen) == mean(rows.size, 1)

  cell = cell_at(key, specimen, column)
  choices = key.traits[column].choices.size
  is_idle = not can_separate(key, rows, column)

  // If the question can't separate them, every species accepts what the specimen does.
  prove every choice in 0..choices {
    if is_idle and accepts(key, specimen, column, choice) {
      left_after(key, rows, column, choice) == rows.size
    }
  }

  if cell.size > 0 {
    sum_bounds(
      cell,
      choice => left_after(key, rows, column, choice),
      if is_idle { rows.size } else { 0 },
      rows.size,
    )
  } else {
    sum_bounds(
      range_list(0, choices),
      choice => left_after(key, rows, column, choice),
      if is_idle { rows.size } else { 0 },
      rows.size,
    )
  }
}

// A question that can't separate the species leaves them all, and none leaves more. So nothing is
// lost by scoring only those that can.
pub proof fn only_separating_narrows(key: Key, rows: [Size], column: Size) {
  require column < key.traits.size
  claim total_left(key, rows, column) <= rows.size * mean(rows.size, 1)
  claim can_separate(key, rows, column)
    or total_left(key, rows, column) == rows.size * mean(rows.size, 1)

  all = mean(rows.size, 1)
  least = if can_separate(key, rows, column) { 0 } else { all }
  if extent_at(key, column) is some(extent) {
    prove every row in rows {
      least <= average_left_within(key, rows, column, given_by(key, row, column, extent)) <= all
    } by {
      measured_average_is_at_most_all(key, rows, column, extent, row)
    }

    sum_bounds(
      rows,
      row => average_left_within(key, rows, column, given_by(key, row, column, extent)),
      least,
      all,
    )
    return
  }

  prove every row in rows { least <= average_left(key, rows, column, row) <= all } by {
    average_is_at_most_all(key, rows, column, row)
  }

  sum_bounds(rows, row => average_left(key, rows, column, row), least, all)
}
