// Keeps a request that fills its dates to one assistant at a time. If it takes several blocks, it's
// a Call in the timetable. Each search asks here for the time that a call has left, and the
// Matching keeps the rule among the usual blocks.
import ./bookings { Bookings, Held }
import ./spans { Span }
import ./timetable { Stretch, is_in_stretch }
import ./week { Request, Week }

// The request is a call, and another assistant has it for some of the span.
pub spec fn is_covered(booked: Bookings, request: Size, assistant: Size, span: Span) -> Bool {
  booked.table.calls.get(request) is some(some(_)) and has_another(booked, request, assistant, span)
}

pub spec fn has_another(booked: Bookings, request: Size, assistant: Size, span: Span) -> Bool {
  any other in 0..booked.diaries.size {
    other != assistant
      and any block in booked.all_blocks_for(request, other) { block.overlaps(span) }
  }
}

// Returns the request's blocks with these assistants that overlap the span, begun or not.
fn blocks_during(booked: Bookings, request: Size, span: Span, team: [Size]) -> List<Stretch> {
  claim are_during(result, booked, request, span, team)

  var found = List<Stretch>()
  for at, assistant in team {
    invariant are_during(found, booked, request, span, team[..at])

    found.append(spans_with(booked, request, span, assistant)
      .map(own => Stretch { assistant, span: own }))
  }

  found
}

spec fn are_during(
  places: [Stretch],
  booked: Bookings,
  request: Size,
  span: Span,
  team: [Size],
) -> Bool {
  every place: Stretch {
    places.has(place)
      == (team.has(place.assistant)
        and place.span.overlaps(span)
        and booked.all_blocks_for(request, place.assistant).has(place.span))
  }
}

fn spans_with(booked: Bookings, request: Size, span: Span, assistant: Size) -> List<Span> {
  require assistant < booked.diaries.size
  claim every own: Span {
    result.has(own) == (own.overlaps(span) and booked.all_blocks_for(request, assistant).has(own))
  }

  holders = booked.matching.holders
  booked.table.agreed.begun[assistant].spans_in(span, request, holders)
    + booked.diaries[assistant].spans_in(span, request, holders)
}

// Returns all of a call's blocks, and none for any other request.
pub fn blocks_of(booked: Bookings, request: Size) -> List<Stretch> {
  claim every block in result {
    booked.all_blocks_for(request, block.assistant).has(block.span)
  }

  call = booked.table.calls[request] else return []
  blocks_during(booked, request, call.dates, call.team)
}

// Returns the blocks that a call has with other assistants during this place.
pub fn in_the_way(booked: Bookings, request: Size, place: Stretch) -> List<Stretch> {
  blocks_of(booked, request)
    .filter(block => block.assistant != place.assistant and block.span.overlaps(place.span))
}

// Returns the parts of the stretches in which no other assistant has one of these blocks.
pub fn uncovered(stretches: [Stretch], blocks: [Stretch]) -> List<Stretch> {
  claim are_uncovered(result, stretches, blocks)

  var left = List<Stretch>()
  for stretch in stretches { left.append(uncovered_parts(stretch, blocks)) }

  left
}

fn uncovered_parts(stretch: Stretch, blocks: [Stretch]) -> List<Stretch> {
  claim are_uncovered(result, [stretch], blocks)

  var parts: List<Span> = [stretch.span]
  for block in blocks {
    if block.assistant != stretch.assistant { parts = spans.without(parts, block.span) }
  }

  parts.map(span => Stretch { ..stretch, span })
}

spec fn are_uncovered(parts: [Stretch], stretches: [Stretch], blocks: [Stretch]) -> Bool {
  every assistant: Size {
    every span: Span {
      is_in_stretch(parts, assistant, span)
        == (is_in_stretch(stretches, assistant, span) and is_clear(assistant, span, blocks))
    }
  }
}

spec fn is_clear(assistant: Size, span: Span, blocks: [Stretch]) -> Bool {
  every block in blocks {
    block.assistant == assistant or not block.span.overlaps(span)
  }
}

// Returns the time in which a request may have another block. A call's has to end by any `until`.
pub fn time_left(booked: Bookings, request: Size, until: Moment? = none) -> List<Stretch> {
  require request < booked.held.size
  claim every stretch in result {
    is_in_stretch(booked.table.openings[request].stretches, stretch.assistant, stretch.span)
  }

  claim until is not none or every assistant: Size {
    every span: Span {
      if booked.table.has_stretch(request, assistant, span) {
        is_in_stretch(result, assistant, span) or is_covered(booked, request, assistant, span)
      }
    }
  }

  stretches = booked.table.openings[request].stretches
  if booked.table.calls[request] is none { return stretches }
  left = uncovered(stretches, blocks_of(booked, request))
  end = until else return left
  left.filter_map(stretch => {
    Stretch { ..stretch, span: try spans.between(stretch.span.start, min(stretch.span.end, end)) }
  })
}

// A call's blocks can be in its own way, as one at 09:30 is for the hour from 09:15. This takes
// back those that haven't begun, to be placed again with one more. It returns the moment by which
// each has to end, so as to leave time for the rest. It returns none if that couldn't help.
pub fn start_over(edit booked: Bookings, request: Size) -> List<Moment>? {
  claim booked.table == old booked.table
  claim every other, count in booked.held {
    count
      == (old booked.held)[other]
        - if other == request and result is some(ends) { ends.size - 1 } else { 0 }
  }

  dates = try booked.table.calls[request]?.dates
  length = booked.table.block_length
  later = blocks_of(booked, request).filter(block => block.span.start >= booked.table.agreed.now)
  if later.is_empty() or (booked.held[request] + 1) * length > dates.length() { return none }
  for place in later { booked.release(Held { request, place }) }

  List.filled_by(later.size + 1, at => dates.end - (later.size - at) * length)
}

// If the request fills its dates, only blocks that have begun share their time with another of its.
pub spec fn is_single_file(
  booked: Bookings,
  request: Size,
  asked: Request,
  assistant: Size,
) -> Bool {
  not asked.fills_its_dates() or every span in booked.blocks_for(request, assistant) {
    not has_another(booked, request, assistant, span)
  }
}

// Panics if the searches have broken the rule.
pub fn check(booked: Bookings, week: Week) {
  require week.requests.size == booked.held.size
  claim every assistant in 0..booked.diaries.size {
    every at, request in week.requests { is_single_file(booked, at, request, assistant) }
  }

  for assistant, diary in booked.diaries {
    for done, block in diary.blocks {
      invariant every at, request in week.requests {
        every earlier in diary.blocks[..done] {
          if request.fills_its_dates() and earlier.is_held_by(at, booked.matching.holders) {
            not has_another(booked, at, assistant, earlier.span)
          }
        }
      }

      request = booked.request_in(block) else continue
      if week.requests[request].fills_its_dates()
          and is_shared(booked, request, assistant, block.span) {
        panic("a call has one assistant at a time")
      }
    }
  }
}

fn is_shared(booked: Bookings, request: Size, assistant: Size, span: Span) -> Bool {
  claim result or not has_another(booked, request, assistant, span)

  for other in 0..booked.diaries.size {
    if other != assistant and not spans_with(booked, request, span, other).is_empty() {
      return true
    }
  }

  false
}
