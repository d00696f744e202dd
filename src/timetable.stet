// The week's blocks of working time, and which of them each request can use.
part openings

import ./agreed { Agreed }
import ./cover { Calls }
import ./diary { Block, Diary, times_used }
import ./promises { could_serve, is_available, suits }
import ./rushes
import ./spans { Span, any_covers }
import ./week { Assistant, Calendar, Request, Week }

// A span of the time of the assistant of this number. In an Opening it's time that a request could
// use. Where it's named a `place` or a `block`, it's just one block, or a few in a row.
pub data Stretch { assistant: Size, span: Span }

pub fn Stretch.overlaps(self, assistant: Size, span: Span) -> Bool {
  @assistant == assistant and @span.overlaps(span)
}

pub fn Stretch.covers(self, other: Stretch) -> Bool {
  @assistant == other.assistant and @span.covers(other.span)
}

// Where a request could still be served, if nobody else asked for anything.
pub data Opening {
  // The blocks of trained assistants that lie within both the client's business hours and the
  // request's window, earliest first.
  blocks: List<Size>,
  // The same time, for blocks that may start at any minute. Each is at least a block long.
  stretches: List<Stretch>,
  // Whether the client left room for a block at all. If so, not serving it is down to the agency.
  is_feasible: Bool,
  // Whether anybody could have served a block, even in time that has passed.
  is_staffed: Bool,
}

// Blocks are numbered from 0 through all of the diaries, in order.
pub type Timetable {
  pub readonly block_length: Duration,
  pub readonly at_work: List<List<Span>>,  // For each assistant.
  pub readonly diaries: List<Frozen<Diary>>,
  pub readonly blocks: List<Span>,
  pub readonly openings: List<Opening>,
  pub readonly calls: Frozen<Calls>,
  // For each request, the `due` that rushes.stet has given it. Its opening ends there.
  pub readonly deadlines: List<Moment?>,
  pub readonly agreed: Agreed,
  // Every stretch starts with a usual block, so any work that fits between them also fits in them.
  pub readonly is_aligned: Bool,
}
  claim @block_length > 0s and are_numbered(@diaries, @blocks, @block_length)
  claim @agreed.begun.size == @diaries.size and @agreed.begun_counts.size == @openings.size
  claim @deadlines.size == @openings.size
  // A request can always have its booked blocks.
  claim every request, places in @agreed.booked {
    every place in places { @has_stretch(request, place.assistant, place.span) }
  }

// The diaries have each of the usual blocks once, and nothing else.
spec fn are_numbered(diaries: [Frozen<Diary>], usual: [Span], length: Duration) -> Bool {
  (every number: Size {
    times_used(diaries, :usual(number)) == Int(number < usual.size)
  })
    and every diary in diaries {
      every block in diary.blocks {
        block.use is :usual(number)
          and usual.get(number) == block.span
          and block.span.length() == length
      }
    }
}

pub spec fn Timetable.has_stretch(self, request: Size, assistant: Size, span: Span) -> Bool {
  request < @openings.size
    and assistant < @diaries.size
    and is_in_stretch(@openings[request].stretches, assistant, span)
}

pub fn Timetable.is_open_to(self, request: Size, place: Stretch) -> Bool {
  claim result == @has_stretch(request, place.assistant, place.span)

  place.assistant < @diaries.size
    and @openings[request].stretches.any(stretch => stretch.covers(place))
}

// The span is in one of the request's stretches, or is one of its usual blocks, with the assistant.
pub spec fn Opening.offers(self, assistant: Size, span: Span, diaries: [Frozen<Diary>]) -> Bool {
  is_in_stretch(@stretches, assistant, span)
    or any number in @blocks { has_usual(diaries, assistant, number, span) }
}

pub spec fn is_in_stretch(stretches: [Stretch], assistant: Size, span: Span) -> Bool {
  any stretch in stretches { stretch.assistant == assistant and stretch.span.covers(span) }
}

spec fn has_usual(diaries: [Frozen<Diary>], assistant: Size, number: Size, span: Span) -> Bool {
  assistant < diaries.size and diaries[assistant].blocks.has(Block { span, use: :usual(number) })
}

// The opening offers only time in which the request could be served. Its stretches miss no block of
// that time, and it's feasible if any block suits the request.
pub spec fn Opening.is_for(
  self,
  request: Request,
  diaries: [Frozen<Diary>],
  week: Week,
  calendar: Calendar,
) -> Bool {
  (every assistant: Size {
    every span: Span {
      if @offers(assistant, span, diaries) { could_serve(assistant, request, span, week, calendar) }
    }
  })
    and (every assistant: Size {
      every span: Span {
        if week.is_block(span)
            and span.is_whole_minutes()
            and could_serve(assistant, request, span, week, calendar) {
          is_in_stretch(@stretches, assistant, span)
        }
      }
    })
    and every span: Span {
      if week.is_block(span) and suits(request, span, calendar) { @is_feasible }
    }
}

// The same, of just the time that's still free. With a deadline, it may miss some of that.
pub spec fn Opening.is_left_for(
  self,
  request: Request,
  deadline: Moment?,
  diaries: [Frozen<Diary>],
  agreed: Agreed,
  week: Week,
  calendar: Calendar,
) -> Bool {
  (every assistant: Size {
    every span: Span {
      if @offers(assistant, span, diaries) {
        could_serve(assistant, request, span, week, calendar)
          and agreed.leaves_free(assistant, span)
      }
    }
  })
    and (every assistant: Size {
      every span: Span {
        if week.is_block(span)
            and span.is_whole_minutes()
            and could_serve(assistant, request, span, week, calendar)
            and agreed.leaves_free(assistant, span)
            and deadline is none {
          is_in_stretch(@stretches, assistant, span)
        }
      }
    })
    and every span: Span {
      if week.is_block(span) and suits(request, span, calendar) { @is_feasible }
    }
}

pub spec fn Timetable.is_for(self, week: Week, calendar: Calendar) -> Bool {
  @block_length == week.block_length()
    and @diaries.size == week.assistants.size
    and @openings.size == week.requests.size
    and @agreed.is_for(week, calendar)
    and @agreed.has_the_past(week)
    and @calls.is_for(week)
    and every at, opening in @openings {
      opening.is_left_for(week.requests[at], @deadlines[at], @diaries, @agreed, week, calendar)
    }
}

// The `unhurried` rushes have the whole week.
pub fn Timetable.new(week: Week, unhurried: Set<Size> = Set()) -> Timetable {
  proved require week.has_distinct_names()
  claim if week.replan is none and week.calendar() succeeds { succeeds }
  claim if succeeds {
    week.calendar() returns calendar and result.is_for(week, calendar)
  }

  calendar = week.calendar()
  staff = Staff(week, calendar)
  var agreed = Agreed(week, calendar)
  deadlines = rushes.deadlines(week, calendar, agreed, unhurried)
  agreed.drop_overdue(deadlines)
  is_free = free_blocks(staff, agreed)
  trained = trained_by_client(week)
  calls = Calls(week, trained, staff.blocks)
  var times = Map<Text, ClientTime>(), openings = List<Opening>()
  for number, request in week.requests {
    invariant every name: Text {
      if times.get(name) is some(time) { time.is_for(name, staff) }
    }

    invariant every at, opening in openings {
      opening.is_left_for(week.requests[at], deadlines[at], staff.diaries, agreed, week, calendar)
    }

    invariant every at, opening in openings { opening.has_all(agreed.booked[at]) }

    client = request.client
    if not times.has(client) {
      times[client] = ClientTime(client, trained.get(client) else [], staff)
    }

    whole = times[client].opening_for(request, staff)
    var opening = if week.replan is none {
      whole
    } else {
      whole.still_open(number, is_free, agreed, staff)
    }

    calls.keep_apart(number, edit opening.blocks, staff.blocks, week.block_length())
    if deadlines[number] is some(due) { opening.end_by(due, staff) }
    opening.admit_booked(number, deadlines[number], agreed, staff)
    openings.push(opening)
  }

  Timetable {
    is_aligned: are_aligned(openings, calls, staff),
    block_length: week.block_length(),
    at_work: staff.at_work,
    diaries: staff.diaries,
    blocks: staff.blocks,
    openings,
    calls: Frozen.of(calls),
    deadlines,
    agreed,
  }
}

fn are_aligned(openings: [Opening], calls: Calls, staff: Staff) -> Bool {
  length = staff.week.block_length()
  for request, opening in openings {
    for stretch in opening.stretches {
      start = stretch.span.start
      if not staff.diaries[stretch.assistant].has_start(start)
          or not calls.keeps_row_from(request, start, length) {
        return false
      }
    }
  }

  true
}
