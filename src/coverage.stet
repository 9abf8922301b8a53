// Counts how many ranges have each number, in a time that doesn't depend on how wide each one is.
import ./measure { Span }

pub spec fn covering(spans: [Span], number: Int) -> Int { spans.count(span => span.has(number)) }

// Adds that up for the numbers in `from..to`.
pub spec fn covering_all(spans: [Span], from: Int, to: Int) -> Int {
  range_list(from, to).sum(number => covering(spans, number))
}

// Returns, for each span, how many of the spans have each of its numbers, added up.
pub fn totals(spans: [Span], extent: Span) -> List<Int> {
  require spans.all(span => extent.covers(span))

  below = totals_below(spans, extent)
  spans.map(span => below[span.high + 1 - extent.low] - below[span.low - extent.low])
}

// Item `at` of the result is the total for the first `at` numbers of the extent.
fn totals_below(spans: [Span], extent: Span) -> List<Int> {
  // There may be a million numbers, so the totals take the place of the changes.
  var items = changes(spans, extent), count = 0, total = 0
  for at in 0..items.size {
    count += items[at]
    items[at] = total
    total += count
  }

  items
}

// Returns how many more spans have each number than the one before, up to one past the extent.
fn changes(spans: [Span], extent: Span) -> List<Int> {
  var found = List.filled(extent.size() + 1, 0)
  for span in spans {
    found[span.low - extent.low] += 1
    found[span.high + 1 - extent.low] -= 1
  }

  found
}
