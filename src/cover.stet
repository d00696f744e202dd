// The call rule: a request that fills its dates has one assistant at a time. If it takes several
// blocks it's a call, and those have to follow one another. Only this module knows which requests
// are calls. The timetable, the Matching and the searches ask here what each of them may do.
import ./schedule { Held, Schedule }
import ./spans { Span }
import ./timetable { Stretch, is_in_stretch }
import ./week { Request, Week }

// Such a request wants somebody throughout, so two assistants at once are no use to it.
pub fn fills_its_dates(request: Request) -> Bool {
  (some(from), some(to)) = (request.not_before, request.due) else return false
  to - from == request.minutes * 1m
}

// `team` has the assistants who are trained for it.
data Call { dates: Span, team: List<Size> }

// The week's calls. The Timetable and the Matching share one copy.
pub type Calls {
  by_request: List<Call?>,
  starts: List<Moment>,  // For each usual block.
}

pub fn Calls.empty() -> Calls { Calls { by_request: [], starts: [] } }

// `trained` has the assistants who are trained on each client's account.
pub fn Calls.new(week: Week, trained: Map<Text, List<Size>>, usual_blocks: [Span]) -> Calls {
  claim result.is_for(week)

  Calls {
    by_request: week.requests.map(request => {
      Call { dates: try call_dates(request, week), team: trained.get(request.client) else [] }
    }),
    starts: usual_blocks.map(block => block.start),
  }
}

pub spec fn Calls.is_for(self, week: Week) -> Bool {
  @by_request.size == week.requests.size
    and every at, call in @by_request { call is none or fills_its_dates(week.requests[at]) }
}

// Returns the dates of a request that fills them, if it takes more than one block.
fn call_dates(request: Request, week: Week) -> Span? {
  claim result is none or fills_its_dates(request)

  if not fills_its_dates(request) or request.minutes <= week.block_minutes { return none }
  spans.between(try request.not_before, try request.due)
}

// True if the request's blocks keep one another out, even with different assistants, as only a
// call's do. Then where one of them can go says nothing of the others, so a search can't treat them
// as one.
pub fn Calls.blocks_interfere(self, request: Size) -> Bool {
  @by_request.get(request) is some(some(_))
}

// Leaves a call only usual blocks that start together or don't overlap at all, so that the Matching
// can tell them apart. Those in step with its dates go first. It can still cut any other time.
pub fn Calls.keep_apart(
  self,
  request: Size,
  edit numbers: List<Size>,
  usual_blocks: [Span],
  length: Duration,
) {
  claim every number in numbers { (old numbers).has(number) }

  call = @by_request[request] else return
  var times =
    numbers.map(number => usual_blocks[number]).filter(span => span.whole_minutes() == span)
  times.dedup()
  var kept = Set.of(times.filter(span => spans.are_in_step(call.dates.start, span.start, length)))
  for span in times {
    if not kept.has(span) and not kept.any(other => other.overlaps(span)) { kept.add(span) }
  }

  numbers.retain(number => kept.has(usual_blocks[number]))
}

// True if `keep_apart` leaves the request all of the usual blocks in a row from this start.
pub fn Calls.keeps_row_from(self, request: Size, start: Moment, length: Duration) -> Bool {
  call = @by_request[request] else return true
  spans.are_in_step(call.dates.start, start, length)
}

// Returns the starts of a call's usual blocks, apart from any that it's `giving` up. The Matching
// gives it no other block that starts then.
pub fn Calls.starts_kept(
  self,
  request: Size,
  options: [Size],
  holders: [Size?],
  giving: Size?,
) -> Set<Moment> {
  claim @blocks_interfere(request) or result.is_empty()

  var kept = Set<Moment>()
  if not @blocks_interfere(request) { return kept }
  for block in options {
    if holders[block] == request and giving != block { kept.add(@starts[block]) }
  }

  kept
}

pub fn Calls.starts_at(self, block: Size, starts: Set<Moment>) -> Bool {
  not starts.is_empty() and starts.has(@starts[block])
}

// Returns those of a request's given blocks that may be booked. If it fills its dates, each has to
// start after its begun work and the last one that's kept. The blocks are in order.
pub fn bookable(
  request: Request,
  take blocks: List<Stretch>,
  begun_until: Moment,
) -> List<Stretch> {
  claim every block in result { (old blocks).has(block) }

  if not fills_its_dates(request) { return blocks }
  var kept = List<Stretch>()
  for block in blocks {
    if block.span.start >= (kept.last()?.span.end else begun_until) { kept.push(block) }
  }

  kept
}

// The request is a call, and another assistant has it for some of the span.
pub spec fn is_covered(schedule: Schedule, request: Size, assistant: Size, span: Span) -> Bool {
  schedule.table.calls.blocks_interfere(request) and has_another(schedule, request, assistant, span)
}

pub spec fn has_another(schedule: Schedule, request: Size, assistant: Size, span: Span) -> Bool {
  any other in 0..schedule.diaries.size {
    other != assistant
      and any block in schedule.all_blocks_for(request, other) { block.overlaps(span) }
  }
}

// Returns the request's blocks with these assistants that overlap the span, begun or not.
fn blocks_during(schedule: Schedule, request: Size, span: Span, team: [Size]) -> List<Stretch> {
  claim are_during(result, schedule, request, span, team)

  var found = List<Stretch>()
  for at, assistant in team {
    invariant are_during(found, schedule, request, span, team[..at])

    found.append(spans_with(schedule, request, span, assistant)
      .map(own => Stretch { assistant, span: own }))
  }

  found
}

spec fn are_during(
  places: [Stretch],
  schedule: Schedule,
  request: Size,
  span: Span,
  team: [Size],
) -> Bool {
  every place: Stretch {
    places.has(place)
      == (team.has(place.assistant)
        and place.span.overlaps(span)
        and schedule.all_blocks_for(request, place.assistant).has(place.span))
  }
}

fn spans_with(schedule: Schedule, request: Size, span: Span, assistant: Size) -> List<Span> {
  require assistant < schedule.diaries.size
  claim every own: Span {
    result.has(own) == (own.overlaps(span) and schedule.all_blocks_for(request, assistant).has(own))
  }

  holders = schedule.matching.holders
  schedule.table.agreed.begun[assistant].spans_in(span, request, holders)
    + schedule.diaries[assistant].spans_in(span, request, holders)
}

// Returns all of a call's blocks, and none for any other request.
pub fn blocks_of(schedule: Schedule, request: Size) -> List<Stretch> {
  claim every block in result {
    schedule.all_blocks_for(request, block.assistant).has(block.span)
  }

  call = schedule.table.calls.by_request[request] else return []
  blocks_during(schedule, request, call.dates, call.team)
}

// The Matching knows nothing of a call's cut or begun blocks, so one that has any keeps out of it.
pub fn may_take_usual(schedule: Schedule, request: Size) -> Bool {
  not schedule.table.calls.blocks_interfere(request)
    or usual_count(schedule, request) == schedule.held[request]
}

// For the same reason, a call that gets a cut block has to have all of its blocks cut. This returns
// them, if the Matching has any.
pub fn blocks_to_fix(schedule: Schedule, request: Size) -> List<Stretch> {
  has_usual = schedule.table.calls.blocks_interfere(request) and usual_count(schedule, request) > 0
  if has_usual { blocks_of(schedule, request) } else { [] }
}

fn usual_count(schedule: Schedule, request: Size) -> Int {
  schedule.table.openings[request].blocks.count(
    number => schedule.matching.holders[number] == request
  )
}

// Nor can a call's blocks go back to the Matching unless they all can, and booked ones never do.
pub fn may_loosen(schedule: Schedule, request: Size) -> Bool {
  table = schedule.table
  if not table.calls.blocks_interfere(request) { return true }
  table.agreed.begun_counts[request] == 0 and blocks_of(schedule, request).all(place => {
    table.diaries[place.assistant].blocks_in(place.span) is [only]
      and only.span == place.span
      and only.use is :usual(number)
      and table.openings[request].blocks.has(number)
      and not schedule.is_as_booked(Held { request, place })
  })
}

// Returns the blocks that a call has with other assistants during this place.
pub fn in_the_way(schedule: Schedule, request: Size, place: Stretch) -> List<Stretch> {
  blocks_of(schedule, request)
    .filter(block => block.assistant != place.assistant and block.span.overlaps(place.span))
}

// True if a call would have two assistants at once, were one block moved to make room for another.
pub fn would_double_up(schedule: Schedule, added: Held, moved: Held) -> Bool {
  is_same_call =
    moved.request == added.request and schedule.table.calls.blocks_interfere(moved.request)
  is_same_call and moved.place.span.overlaps(added.place.span)
    or in_the_way(schedule, moved.request, moved.place)
      .any(block => not added.place.overlaps(block.assistant, block.span))
}

// The blocks that a request would lose and gain, by moves that haven't been made yet.
pub data Moves { lost: List<Stretch> = [], gained: List<Stretch> = [] }

// Returns the parts of the stretches in which the request could have another block, after its
// moves.
pub fn time_left_after(
  schedule: Schedule,
  request: Size,
  moves: Moves,
  stretches: [Stretch],
) -> List<Stretch> {
  if not schedule.table.calls.blocks_interfere(request) { return copy stretches }
  var blocks = blocks_of(schedule, request)
  blocks.retain(block => not moves.lost.has(block))
  blocks.extend(moves.gained)
  uncovered(stretches, blocks)
}

// Returns the parts of the stretches in which no other assistant has one of these blocks.
fn uncovered(stretches: [Stretch], blocks: [Stretch]) -> List<Stretch> {
  claim are_uncovered(result, stretches, blocks)

  var left = List<Stretch>()
  for stretch in stretches { left.append(uncovered_parts(stretch, blocks)) }

  left
}

fn uncovered_parts(stretch: Stretch, blocks: [Stretch]) -> List<Stretch> {
  claim are_uncovered(result, [stretch], blocks)

  var parts: List<Span> = [stretch.span]
  for block in blocks {
    if block.assistant != stretch.assistant { parts = spans.without(parts, block.span) }
  }

  parts.map(span => Stretch { ..stretch, span })
}

spec fn are_uncovered(parts: [Stretch], stretches: [Stretch], blocks: [Stretch]) -> Bool {
  every assistant: Size {
    every span: Span {
      is_in_stretch(parts, assistant, span)
        == (is_in_stretch(stretches, assistant, span) and is_clear(assistant, span, blocks))
    }
  }
}

spec fn is_clear(assistant: Size, span: Span, blocks: [Stretch]) -> Bool {
  every block in blocks {
    block.assistant == assistant or not block.span.overlaps(span)
  }
}

// Returns the time in which a request may have another block. A call's has to end by any `until`.
pub fn time_left(schedule: Schedule, request: Size, until: Moment? = none) -> List<Stretch> {
  require request < schedule.held.size
  claim every stretch in result {
    is_in_stretch(schedule.table.openings[request].stretches, stretch.assistant, stretch.span)
  }

  claim until is not none or every assistant: Size {
    every span: Span {
      if schedule.table.has_stretch(request, assistant, span) {
        is_in_stretch(result, assistant, span) or is_covered(schedule, request, assistant, span)
      }
    }
  }

  stretches = schedule.table.openings[request].stretches
  if not schedule.table.calls.blocks_interfere(request) { return stretches }
  left = uncovered(stretches, blocks_of(schedule, request))
  end = until else return left
  left.filter_map(stretch => {
    Stretch { ..stretch, span: try spans.between(stretch.span.start, min(stretch.span.end, end)) }
  })
}

// True if the request is a call that has blocks already.
pub fn may_be_in_own_way(schedule: Schedule, request: Size) -> Bool {
  not blocks_of(schedule, request).is_empty()
}

// A call's blocks can be in its own way, as one at 09:30 is for the hour from 09:15. This places
// those that haven't begun again, with one more. `add` is the caller's search for a block that ends
// by a moment. If that fails the call may be left with fewer, so the caller has to keep a copy.
pub fn place_again(
  edit schedule: Schedule,
  request: Size,
  add: fn(edit Schedule, Moment) -> Bool,
) -> Bool {
  dates = schedule.table.calls.by_request[request]?.dates else return false
  length = schedule.table.block_length
  had = schedule.held[request]
  if (had + 1) * length > dates.length() or not release_later(edit schedule, request) {
    return false
  }

  // Each block has to leave time for the rest.
  while schedule.held[request] <= had {
    if not add(edit schedule, dates.end - (had - schedule.held[request]) * length) { return false }
  }

  true
}

// Takes back the call's blocks that haven't begun, and returns true if it had any.
fn release_later(edit schedule: Schedule, request: Size) -> Bool {
  claim schedule.table == old schedule.table
  claim every other, count in schedule.held {
    other == request or count == (old schedule.held)[other]
  }

  later =
    blocks_of(schedule, request).filter(block => block.span.start >= schedule.table.agreed.now)
  for place in later { schedule.release(Held { request, place }) }

  not later.is_empty()
}

// If the request fills its dates, only blocks that have begun share their time with another of its.
pub spec fn is_single_file(
  schedule: Schedule,
  request: Size,
  asked: Request,
  assistant: Size,
) -> Bool {
  not fills_its_dates(asked) or every span in schedule.blocks_for(request, assistant) {
    not has_another(schedule, request, assistant, span)
  }
}

// Panics if the searches have broken the rule.
pub fn check(schedule: Schedule, week: Week) {
  require week.requests.size == schedule.held.size
  claim every assistant in 0..schedule.diaries.size {
    every at, request in week.requests { is_single_file(schedule, at, request, assistant) }
  }

  for assistant, diary in schedule.diaries {
    for done, block in diary.blocks {
      invariant every at, request in week.requests {
        every earlier in diary.blocks[..done] {
          if fills_its_dates(request) and earlier.is_held_by(at, schedule.matching.holders) {
            not has_another(schedule, at, assistant, earlier.span)
          }
        }
      }

      request = schedule.request_in(block) else continue
      if fills_its_dates(week.requests[request])
          and is_shared(schedule, request, assistant, block.span) {
        panic("a call has one assistant at a time")
      }
    }
  }
}

fn is_shared(schedule: Schedule, request: Size, assistant: Size, span: Span) -> Bool {
  claim result or not has_another(schedule, request, assistant, span)

  for other in 0..schedule.diaries.size {
    if other != assistant and not spans_with(schedule, request, span, other).is_empty() {
      return true
    }
  }

  false
}
