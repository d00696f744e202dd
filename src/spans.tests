type Minute = Int where 0 <= it <= 20

fn at(minute: Int) -> Moment { Moment.epoch() + minute * 1m }

fn spans_of(pairs: [(Minute, Minute)]) -> List<Span> {
  pairs.filter_map(((from, to)) => between(at(from), at(to)))
}

fn has_minute(spans: [Span], minute: Int) -> Bool {
  spans.any(span => span.start <= at(minute) < span.end)
}

test "merging keeps the same minutes, in order and with gaps between" (pairs: [(Minute, Minute)]) {
  spans = spans_of(pairs)
  merged = merge(spans)
  for minute in 0..20 {
    expect has_minute(merged, minute) == has_minute(spans, minute)
  }

  for i in 1..merged.size { expect merged[i - 1].end < merged[i].start }
}

test "a window splits the minutes between clip and without" (pairs: [(Minute, Minute)]) {
  spans = spans_of(pairs)
  window = Span { start: at(5), end: at(12) }
  for minute in 0..20 {
    is_inside = 5 <= minute < 12
    expect has_minute(clip(spans, window), minute) == (has_minute(spans, minute) and is_inside)
    expect has_minute(without(spans, window), minute)
      == (has_minute(spans, minute) and not is_inside)
  }
}

test "overlapping spans are cut only once, and a short end is left out" {
  blocks = cut_into_blocks(merge(spans_of([(14, 18), (3, 10), (0, 5), (11, 13)])), 4m)
  expect blocks == spans_of([(0, 4), (4, 8), (14, 18)])
}
