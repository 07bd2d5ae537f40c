type Small = Int where 0 <= it <= 12

fn spans_of(pairs: [(Small, Small)]) -> List<Span> {
  pairs.map(((a, b)) => Span { start: min(a, b), end: max(a, b) })
}

fn has_minute(spans: [Span], minute: Int) -> Bool {
  spans.any(span => span.start <= minute < span.end)
}

test "spans that touch are joined, and empty ones are dropped" {
  expect merged(spans_of([(5, 7), (9, 9), (1, 5), (2, 3)])) == spans_of([(1, 7)])
}

test "one meeting can cut into two spans" {
  expect without(spans_of([(0, 4), (6, 12)]), spans_of([(9, 10), (3, 7)]))
    == spans_of([(0, 3), (7, 9), (10, 12)])
}

test "the gaps are the open minutes that aren't busy" (
  open: List<(Small, Small)>,
  busy: List<(Small, Small)>,
) {
  gaps = without(spans_of(open), spans_of(busy))
  for i in 1..gaps.size { expect gaps[i - 1].end < gaps[i].start }
  for minute in 0..=12 {
    expect has_minute(gaps, minute)
      == (has_minute(spans_of(open), minute) and not has_minute(spans_of(busy), minute))
  }
}
