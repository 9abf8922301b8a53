// Counts how many ranges have each number, in a time that doesn't depend on how wide each one is.
import ./measure { Span }

pub spec fn covering(spans: [Span], number: Int) -> Int { spans.count(span => span.has(number)) }

// Adds that up for the numbers in `from..to`.
pub spec fn covering_all(spans: [Span], from: Int, to: Int) -> Int {
  range_list(from, to).sum(number => covering(spans, number))
}

// How many more spans have this number than the one before it.
spec fn change_at(spans: [Span], number: Int) -> Int {
  covering(spans, number) - covering(spans, number - 1)
}

// Returns, for each span, how many of the spans have each of its numbers, added up.
pub fn totals(spans: [Span], extent: Span) -> List<Int> {
  proved require every span in spans { extent.covers(span) }
  claim result.size == spans.size
  claim every at, span in spans { result[at] == covering_all(spans, span.low, span.high + 1) }

  below = totals_below(spans, extent)
  spans.map(span => below[span.high + 1 - extent.low] - below[span.low - extent.low])
}

// Item `at` of the result is the total for the first `at` numbers of the extent.
fn totals_below(spans: [Span], extent: Span) -> List<Int> {
  proved require every span in spans { extent.covers(span) }
  claim result.size == extent.size() + 1
  claim every at, total in result { total == covering_all(spans, extent.low, extent.low + at) }

  // There may be a million numbers, so the totals take the place of the changes.
  var items = changes(spans, extent), count = 0, total = 0
  for at in 0..items.size {
    invariant count == covering(spans, extent.low + at - 1)
    invariant total == covering_all(spans, extent.low, extent.low + at)

    count += items[at]
    items[at] = total
    total += count
  }

  items
}

// Returns the change at each number of the extent, and at the one after it.
fn changes(spans: [Span], extent: Span) -> List<Int> {
  proved require every span in spans { extent.covers(span) }
  claim result.size == extent.size() + 1
  claim every at, change in result { change == change_at(spans, extent.low + at) }

  var found = List.filled(extent.size() + 1, 0)
  for span in spans {
    found[span.low - extent.low] += 1
    found[span.high + 1 - extent.low] -= 1
  }

  found
}
