test "the totals are those of counting each number, at either end of the scale" (
  ends: List<(u8, u8)>,
) {
  base = each(0, 999_999 - 255)
  spans = ends.map(((a, b)) => Span { low: base + min(a, b), high: base + max(a, b) })
  counted = spans.map(one => {
    spans.sum(other => max(min(one.high, other.high) - max(one.low, other.low) + 1, 0))
  })

  expect totals(spans, Span { low: base, high: base + 255 }) == counted
}
