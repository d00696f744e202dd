// Keeps a request that fills its dates to one assistant at a time. If it takes several blocks, it's
// a Call in the timetable. Each search asks here for the time that a call has left, and the
// Matching keeps the rule among the usual blocks.
import ./schedule { Schedule, Held }
import ./spans { Span }
import ./timetable { Stretch, is_in_stretch }
import ./week { Request, Week }

// The request is a call, and another assistant has it for some of the span.
pub spec fn is_covered(schedule: Schedule, request: Size, assistant: Size, span: Span) -> Bool {
  schedule.table.calls.get(request) is some(some(_))
    and has_another(schedule, request, assistant, span)
}

pub spec fn has_another(schedule: Schedule, request: Size, assistant: Size, span: Span) -> Bool {
  any other in 0..schedule.diaries.size {
    other != assistant
      and any block in schedule.all_blocks_for(request, other) { block.overlaps(span) }
  }
}

// Returns the request's blocks with these assistants that overlap the span, begun or not.
fn blocks_during(schedule: Schedule, request: Size, span: Span, team: [Size]) -> List<Stretch> {
  claim are_during(result, schedule, request, span, team)

  var found = List<Stretch>()
  for at, assistant in team {
    invariant are_during(found, schedule, request, span, team[..at])

    found.append(spans_with(schedule, request, span, assistant)
      .map(own => Stretch { assistant, span: own }))
  }

  found
}

spec fn are_during(
  places: [Stretch],
  schedule: Schedule,
  request: Size,
  span: Span,
  team: [Size],
) -> Bool {
  every place: Stretch {
    places.has(place)
      == (team.has(place.assistant)
        and place.span.overlaps(span)
        and schedule.all_blocks_for(request, place.assistant).has(place.span))
  }
}

fn spans_with(schedule: Schedule, request: Size, span: Span, assistant: Size) -> List<Span> {
  require assistant < schedule.diaries.size
  claim every own: Span {
    result.has(own) == (own.overlaps(span) and schedule.all_blocks_for(request, assistant).has(own))
  }

  holders = schedule.matching.holders
  schedule.table.agreed.begun[assistant].spans_in(span, request, holders)
    + schedule.diaries[assistant].spans_in(span, request, holders)
}

// Returns all of a call's blocks, and none for any other request.
pub fn blocks_of(schedule: Schedule, request: Size) -> List<Stretch> {
  claim every block in result {
    schedule.all_blocks_for(request, block.assistant).has(block.span)
  }

  call = schedule.table.calls[request] else return []
  blocks_during(schedule, request, call.dates, call.team)
}

// Returns the blocks that a call has with other assistants during this place.
pub fn in_the_way(schedule: Schedule, request: Size, place: Stretch) -> List<Stretch> {
  blocks_of(schedule, request)
    .filter(block => block.assistant != place.assistant and block.span.overlaps(place.span))
}

// Returns the parts of the stretches in which no other assistant has one of these blocks.
pub fn uncovered(stretches: [Stretch], blocks: [Stretch]) -> List<Stretch> {
  claim are_uncovered(result, stretches, blocks)

  var left = List<Stretch>()
  for stretch in stretches { left.append(uncovered_parts(stretch, blocks)) }

  left
}

fn uncovered_parts(stretch: Stretch, blocks: [Stretch]) -> List<Stretch> {
  claim are_uncovered(result, [stretch], blocks)

  var parts: List<Span> = [stretch.span]
  for block in blocks {
    if block.assistant != stretch.assistant { parts = spans.without(parts, block.span) }
  }

  parts.map(span => Stretch { ..stretch, span })
}

spec fn are_uncovered(parts: [Stretch], stretches: [Stretch], blocks: [Stretch]) -> Bool {
  every assistant: Size {
    every span: Span {
      is_in_stretch(parts, assistant, span)
        == (is_in_stretch(stretches, assistant, span) and is_clear(assistant, span, blocks))
    }
  }
}

spec fn is_clear(assistant: Size, span: Span, blocks: [Stretch]) -> Bool {
  every block in blocks {
    block.assistant == assistant or not block.span.overlaps(span)
  }
}

// Returns the time in which a request may have another block. A call's has to end by any `until`.
pub fn time_left(schedule: Schedule, request: Size, until: Moment? = none) -> List<Stretch> {
  require request < schedule.held.size
  claim every stretch in result {
    is_in_stretch(schedule.table.openings[request].stretches, stretch.assistant, stretch.span)
  }

  claim until is not none or every assistant: Size {
    every span: Span {
      if schedule.table.has_stretch(request, assistant, span) {
        is_in_stretch(result, assistant, span) or is_covered(schedule, request, assistant, span)
      }
    }
  }

  stretches = schedule.table.openings[request].stretches
  if schedule.table.calls[request] is none { return stretches }
  left = uncovered(stretches, blocks_of(schedule, request))
  end = until else return left
  left.filter_map(stretch => {
    Stretch { ..stretch, span: try spans.between(stretch.span.start, min(stretch.span.end, end)) }
  })
}

// A call's blocks can be in its own way, as one at 09:30 is for the hour from 09:15. This takes
// back those that haven't begun, to be placed again with one more. It returns the moment by which
// each has to end, so as to leave time for the rest. It returns none if that couldn't help.
pub fn start_over(edit schedule: Schedule, request: Size) -> List<Moment>? {
  claim schedule.table == old schedule.table
  claim every other, count in schedule.held {
    count
      == (old schedule.held)[other]
        - if other == request and result is some(ends) { ends.size - 1 } else { 0 }
  }

  dates = try schedule.table.calls[request]?.dates
  length = schedule.table.block_length
  later =
    blocks_of(schedule, request).filter(block => block.span.start >= schedule.table.agreed.now)
  if later.is_empty() or (schedule.held[request] + 1) * length > dates.length() { return none }
  for place in later { schedule.release(Held { request, place }) }

  List.filled_by(later.size + 1, at => dates.end - (later.size - at) * length)
}

// If the request fills its dates, only blocks that have begun share their time with another of its.
pub spec fn is_single_file(
  schedule: Schedule,
  request: Size,
  asked: Request,
  assistant: Size,
) -> Bool {
  not asked.fills_its_dates() or every span in schedule.blocks_for(request, assistant) {
    not has_another(schedule, request, assistant, span)
  }
}

// Panics if the searches have broken the rule.
pub fn check(schedule: Schedule, week: Week) {
  require week.requests.size == schedule.held.size
  claim every assistant in 0..schedule.diaries.size {
    every at, request in week.requests { is_single_file(schedule, at, request, assistant) }
  }

  for assistant, diary in schedule.diaries {
    for done, block in diary.blocks {
      invariant every at, request in week.requests {
        every earlier in diary.blocks[..done] {
          if request.fills_its_dates() and earlier.is_held_by(at, schedule.matching.holders) {
            not has_another(schedule, at, assistant, earlier.span)
          }
        }
      }

      request = schedule.request_in(block) else continue
      if week.requests[request].fills_its_dates()
          and is_shared(schedule, request, assistant, block.span) {
        panic("a call has one assistant at a time")
      }
    }
  }
}

fn is_shared(schedule: Schedule, request: Size, assistant: Size, span: Span) -> Bool {
  claim result or not has_another(schedule, request, assistant, span)

  for other in 0..schedule.diaries.size {
    if other != assistant and not spans_with(schedule, request, span, other).is_empty() {
      return true
    }
  }

  false
}
