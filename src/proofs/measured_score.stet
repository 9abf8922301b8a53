// Why `score_measurements` equals `total_left`, what that can be at most, and when a measured trait
// separates species.
part of advice

// For numbers in the extent, it makes no difference if each blank is replaced by the extent.
proof fn average_from_spans(
  key: Key,
  rows: [Size],
  column: Size,
  extent: Span,
  spans: [Span],
  given: Span,
) {
  require spans == rows.map(row => given_by(key, row, column, extent)), extent.covers(given)
  claim average_left_within(key, rows, column, given)
    == mean(coverage.covering_all(spans, given.low, given.high + 1), given.size())

  prove every number in given.low..given.high + 1 {
    rows.count(row => accepts_number(key, row, column, number)) == coverage.covering(spans, number)
  }
}

proof fn measured_average_is_at_most_all(
  key: Key,
  rows: [Size],
  column: Size,
  extent: Span,
  specimen: Size,
) {
  require extent_at(key, column) == extent, rows.has(specimen)

  spec given = given_by(key, specimen, column, extent)
  claim 0 <= average_left_within(key, rows, column, given) <= mean(rows.size, 1)
  claim can_separate(key, rows, column)
    or average_left_within(key, rows, column, given) == mean(rows.size, 1)

  is_idle = not can_separate(key, rows, column)
  prove every number in given.low..given.high + 1 {
    if is_idle {
      rows.count(row => accepts_number(key, row, column, number)) == rows.size
    }
  } by {
    number_separates_or_leaves_all(key, rows, column, specimen, number)
  }

  sum_bounds(
    range_list(given.low, given.high + 1),
    number => rows.count(row => accepts_number(key, row, column, number)),
    if is_idle { rows.size } else { 0 },
    rows.size,
  )
}

// The number can be typed as an answer.
proof fn number_separates_or_leaves_all(
  key: Key,
  rows: [Size],
  column: Size,
  specimen: Size,
  number: measure.Hundredths,
) {
  require extent_at(key, column) is not none, rows.has(specimen)
  require accepts_number(key, specimen, column, number)
  claim can_separate(key, rows, column)
    or every row in rows { accepts_number(key, row, column, number) }

  answer = Span { low: number, high: number }
  prove every row in rows {
    accepts_range(key, row, column, answer) == accepts_number(key, row, column, number)
  }
}

// One of the four ends is in just one of the spans.
proof fn unequal_spans_separate(key: Key, rows: [Size], column: Size, one: Size, other: Size) {
  spec ours = span_at(key, one, column) else any_number
  spec theirs = span_at(key, other, column) else any_number

  require extent_at(key, column) is not none, rows.has(one), rows.has(other), ours != theirs

  claim can_separate(key, rows, column)

  number_separates_or_leaves_all(key, rows, column, one, ours.low)
  number_separates_or_leaves_all(key, rows, column, one, ours.high)
  number_separates_or_leaves_all(key, rows, column, other, theirs.low)
  number_separates_or_leaves_all(key, rows, column, other, theirs.high)
}

proof fn equal_spans_never_separate(key: Key, rows: [Size], column: Size, span: Span) {
  require extent_at(key, column) is not none
  require every row in rows { (span_at(key, row, column) else any_number) == span }
  claim not can_separate(key, rows, column)

  prove every answer: Span {
    every row in rows {
      accepts_range(key, row, column, answer) == share_a_number(span, answer)
    }
  } by {
    prove any_number.overlaps(answer)
  }
}
