// Why a measured trait separates species exactly when their ranges aren't all equal.
part of separation

// The number can be typed as an answer.
pub proof fn number_separates_or_leaves_all(
  key: Key,
  rows: [Size],
  column: Size,
  specimen: Size,
  number: measure.Hundredths,
) {
  require extent_at(key, column) is not none, rows.has(specimen)
  require accepts_number(key, specimen, column, number)
  claim can_separate(key, rows, column)
    or every row in rows { accepts_number(key, row, column, number) }

  answer = Span { low: number, high: number }
  prove every row in rows {
    accepts_range(key, row, column, answer) == accepts_number(key, row, column, number)
  }
}

// One of the four ends is in just one of the spans.
proof fn unequal_spans_separate(key: Key, rows: [Size], column: Size, one: Size, other: Size) {
  spec ours = span_at(key, one, column) else any_number
  spec theirs = span_at(key, other, column) else any_number

  require extent_at(key, column) is not none, rows.has(one), rows.has(other), ours != theirs

  claim can_separate(key, rows, column)

  number_separates_or_leaves_all(key, rows, column, one, ours.low)
  number_separates_or_leaves_all(key, rows, column, one, ours.high)
  number_separates_or_leaves_all(key, rows, column, other, theirs.low)
  number_separates_or_leaves_all(key, rows, column, other, theirs.high)
}

proof fn equal_spans_never_separate(key: Key, rows: [Size], column: Size, span: Span) {
  require extent_at(key, column) is not none
  require every row in rows { (span_at(key, row, column) else any_number) == span }
  claim not can_separate(key, rows, column)

  prove every answer: Span {
    every row in rows {
      accepts_range(key, row, column, answer) == share_a_number(span, answer)
    }
  } by {
    prove any_number.overlaps(answer)
  }
}
