// Why `score_measurements` equals `total_left`, and what that can be at most.
part of scoring

// For numbers in the extent, it makes no difference if each blank is replaced by the extent.
proof fn average_from_spans(
  key: Key,
  rows: [Size],
  column: Size,
  extent: Span,
  spans: [Span],
  given: Span,
) {
  require spans == rows.map(row => given_by(key, row, column, extent)), extent.covers(given)
  claim average_left_within(key, rows, column, given)
    == mean(coverage.covering_all(spans, given.low, given.high + 1), given.size())

  prove every number in given.low..given.high + 1 {
    rows.count(row => accepts_number(key, row, column, number)) == coverage.covering(spans, number)
  }
}

proof fn measured_average_is_at_most_all(
  key: Key,
  rows: [Size],
  column: Size,
  extent: Span,
  specimen: Size,
) {
  require extent_at(key, column) == extent, rows.has(specimen)

  spec given = given_by(key, specimen, column, extent)
  claim 0 <= average_left_within(key, rows, column, given) <= mean(rows.size, 1)
  claim can_separate(key, rows, column)
    or average_left_within(key, rows, column, given) == mean(rows.size, 1)

  is_idle = not can_separate(key, rows, column)
  prove every number in given.low..given.high + 1 {
    if is_idle {
      rows.count(row => accepts_number(key, row, column, number)) == rows.size
    }
  } by {
    separation.number_separates_or_leaves_all(key, rows, column, specimen, number)
  }

  sum_bounds(
    range_list(given.low, given.high + 1),
    number => rows.count(row => accepts_number(key, row, column, number)),
    if is_idle { rows.size } else { 0 },
    rows.size,
  )
}
