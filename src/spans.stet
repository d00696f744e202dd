// Stretches of time, and the few operations on them that a timetable needs.
import json { Json }

// The time from `start` up to, but not including, `end`.
pub data Span { start: Moment, end: Moment } where start < end, "must end after it starts"

pub Span is Json

// Returns none if there is no time between the two.
pub fn between(start: Moment, end: Moment) -> Span? {
  if start < end { Span { start, end } } else { none }
}

pub fn Span.length(self) -> Duration { @end - @start }

pub fn Span.covers(self, other: Span) -> Bool { @start <= other.start and other.end <= @end }

pub fn Span.overlaps(self, other: Span) -> Bool { @start < other.end and other.start < @end }

// The promises share these two tests with the code, so this says what each of them means.
pub proof fn spans_compare_by_moments(one: Span, other: Span) {
  claim one.covers(other) == every moment: Moment { not other.has(moment) or one.has(moment) }
  claim one.overlaps(other) == any moment: Moment { one.has(moment) and other.has(moment) }
}

spec fn Span.has(self, moment: Moment) -> Bool { @start <= moment < @end }

pub spec fn any_covers(spans: [Span], inner: Span) -> Bool {
  any span in spans { span.covers(inner) }
}

pub spec fn Span.is_whole_minutes(self) -> Bool {
  @start.micros().floor_mod(60_000_000) == 0 and @end.micros().floor_mod(60_000_000) == 0
}

// Returns the time that's in both spans, if there is any.
pub fn Span.shared_with(self, other: Span) -> Span? {
  between(max(@start, other.start), min(@end, other.end))
}

// Returns the part of the span that's whole minutes on the clock, if there is any.
pub fn Span.whole_minutes(self) -> Span? {
  claim if result is some(whole) { @covers(whole) }
  claim every inner: Span {
    if inner.is_whole_minutes() and @covers(inner) { result is some(whole) and whole.covers(inner) }
  }

  minute = (1m).micros()
  between(
    Moment.from_seconds(@start.micros().ceil_div(minute) * 60),
    Moment.from_seconds(@end.micros().floor_div(minute) * 60),
  )
}

// Returns the parts of the spans that lie within the window.
pub fn clip(spans: [Span], window: Span) -> List<Span> {
  claim every inner: Span {
    any_covers(result, inner) == (any_covers(spans, inner) and window.covers(inner))
  }

  spans.filter_map(span => span.shared_with(window))
}

// Returns the same time in order, with spans that overlap or touch joined into one.
pub fn merge(spans: [Span]) -> List<Span> {
  claim are_apart(result) and every at in 1..result.size { result[at - 1].end < result[at].start }

  var merged = List<Span>()
  for span in spans.sorted_by(each => each.start) {
    if merged.last() is some(last) and span.start <= last.end {
      merged[merged.size - 1] = Span { start: last.start, end: max(last.end, span.end) }
    } else {
      merged.push(span)
    }
  }

  merged
}

// Returns the parts of the spans that lie outside the gap.
pub fn without(spans: [Span], gap: Span) -> List<Span> {
  claim if are_apart(spans) { are_apart(result) }
  claim every inner: Span {
    any_covers(result, inner) == (any_covers(spans, inner) and not gap.overlaps(inner))
  }

  var parts = List<Span>()
  for at, span in spans {
    invariant if are_apart(spans) {
      are_apart(parts) and every part in parts { at > 0 and part.end <= spans[at - 1].end }
    }

    if between(span.start, min(span.end, gap.start)) is some(early) { parts.push(early) }
    if between(max(span.start, gap.end), span.end) is some(late) { parts.push(late) }
  }

  parts
}

// True if each span ends before any later one starts, so that no moment is in two of them.
pub spec fn are_apart(spans: [Span]) -> Bool {
  every j in 0..spans.size {
    every i in 0..j { spans[i].end <= spans[j].start }
  }
}

// Cuts unbroken stretches of time into blocks, from the start of each. What's left at the end of a
// stretch is too short to be useful, and is in no block.
pub fn cut_into_blocks(stretches: [Span], length: Duration) -> List<Span> {
  require length > 0s
  proved require are_apart(stretches)
  claim are_apart(result)
  claim every block in result { block.length() == length and any_covers(stretches, block) }

  var blocks = List<Span>()
  for stretch in stretches { blocks.append(stretch.blocks(length)) }

  blocks
}

// How many whole blocks fit between the two moments.
pub spec fn blocks_between(start: Moment, end: Moment, length: Duration) -> Int {
  if length > 0s { (end.micros() - start.micros()) / length.micros() } else { 0 }
}

// Cuts as many blocks as fit, from the span's start.
pub fn Span.blocks(self, length: Duration) -> List<Span> {
  require length > 0s
  claim are_apart(result) and result.size == blocks_between(@start, @end, length)
  claim every block in result { block.length() == length and @covers(block) }

  var blocks = List<Span>(), start = @start
  while @end - start >= length {
    blocks.push(Span { start, end: start + length })
    start += length
  }

  blocks
}

// True if the moments are a whole number of blocks apart.
pub fn are_in_step(one: Moment, other: Moment, length: Duration) -> Bool {
  length > 0s
    and one.micros().floor_mod(length.micros()) == other.micros().floor_mod(length.micros())
}

// The promises share that test with the code too.
pub proof fn steps_are_whole_blocks(one: Moment, other: Moment, length: Duration) {
  require length > 0s
  claim are_in_step(one, other, length) == ((other.micros() - one.micros()) % length.micros() == 0)
}

// Returns the first moment from `earliest` on that's in step with `origin`.
pub fn next_in_step(origin: Moment, earliest: Moment, length: Duration) -> Moment {
  require length > 0s
  claim earliest <= result
  claim are_in_step(origin, result, length) or every moment: Moment { moment <= result }
  claim every moment: Moment {
    if earliest <= moment < result { not are_in_step(origin, moment, length) }
  }

  wait = (origin.micros() - earliest.micros()).floor_mod(length.micros())
  proof waits_for_phase(origin.micros(), earliest.micros(), length.micros())
  next = earliest + wait * 1us
  prove every moment: Moment {
    if earliest <= moment < next { not are_in_step(origin, moment, length) }
  }

  next
}

proof fn waits_for_phase(origin: Int, from: Int, length: Int) {
  require length > 0
  claim (from + (origin - from).floor_mod(length)).floor_mod(length) == origin.floor_mod(length)
}

proof fn keeps_phase(from: Int, steps: Int, length: Int) {
  require length > 0
  claim (from + steps * length).floor_mod(length) == from.floor_mod(length)
}

// A block's ends are in step, and blocks that are in step are the same or don't overlap.
pub proof fn blocks_tile(length: Duration) {
  require length > 0s
  claim every span: Span {
    if span.length() == length { are_in_step(span.start, span.end, length) }
  } by {
    keeps_phase(span.start.micros(), 1, length.micros())
  }

  claim every one: Moment {
    every other: Moment {
      if one < other and are_in_step(one, other, length) { other - one >= length }
    }
  }
}
