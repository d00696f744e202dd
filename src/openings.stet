// Works out where each request could be served, from its client's hours and trained assistants.
part of timetable

// When each assistant is at work, and the usual blocks that are cut from that time.
type Staff {
  week: read Week,
  calendar: read Calendar,
  at_work: List<List<Span>>,
  diaries: List<Frozen<Diary>>,
  blocks: List<Span>,
}
  claim @at_work.size == @week.assistants.size
    and @at_work.size == @calendar.shifts.size
    and @diaries.size == @at_work.size
  claim are_numbered(@diaries, @blocks, @week.block_length()) and are_within(@diaries, @at_work)
  claim is_working_time(@at_work, @week, @calendar)

spec fn is_working_time(at_work: [List<Span>], week: Week, calendar: Calendar) -> Bool {
  at_work.size <= min(week.assistants.size, calendar.shifts.size) and every at, worked in at_work {
    every span: Span {
      any_covers(worked, span) == week.assistants[at].is_at_work(calendar.shifts[at], span)
    }
  }
}

spec fn are_within(diaries: [Frozen<Diary>], at_work: [List<Span>]) -> Bool {
  diaries.size == at_work.size and every at, usual in diaries {
    every block in usual.blocks { any_covers(at_work[at], block.span) }
  }
}

fn Staff.new(week: Week, calendar: Calendar) -> Staff {
  require calendar.shifts.size == week.assistants.size
  claim result.week == week and identical(result.calendar, calendar)

  var at_work = List<List<Span>>(), diaries = List<Frozen<Diary>>(), blocks = List<Span>()
  for at, assistant in week.assistants {
    worked = assistant.at_work(calendar.shifts[at])
    usual = Diary(worked, week.block_length(), blocks.size)
    blocks.append(usual.blocks.map(block => block.span))
    diaries.push(Frozen.of(usual))
    at_work.push(worked)
  }

  Staff { week, calendar, at_work, diaries, blocks }
}

// Returns, for each client that has any, the numbers of the assistants who are trained on it.
fn trained_by_client(week: Week) -> Map<Text, List<Size>> {
  claim every client: Text {
    lists_trained(result.get(client) else [], client, week.assistants)
  }

  var trained = Map<Text, List<Size>>()
  for at, assistant in week.assistants {
    invariant every client: Text {
      lists_trained(trained.get(client) else [], client, week.assistants[..at])
    }

    for done, name in assistant.trained_on {
      invariant every client: Text {
        every number: Size {
          (trained.get(client) else []).has(number)
            == (number < at and week.assistants[number].trained_on.has(client)
              or number == at and assistant.trained_on[..done].has(client))
        }
      }

      edit numbers = trained.get_or_insert(name, [])
      if numbers.last() != at { numbers.push(at) }
    }
  }

  trained
}

spec fn lists_trained(numbers: [Size], client: Text, assistants: [Assistant]) -> Bool {
  every number: Size {
    numbers.has(number) == (number < assistants.size and assistants[number].trained_on.has(client))
  }
}

// What a client's requests have in common.
type ClientTime { open: List<Span>, blocks: List<Size>, stretches: List<Stretch> }

spec fn Staff.could_help(self, assistant: Size, client: Text, open: [Span], span: Span) -> Bool {
  any_covers(open, span) and is_available(assistant, client, span, @week, @calendar)
}

spec fn Staff.are_blocks_for(self, blocks: [Size], client: Text, open: [Span]) -> Bool {
  every number in blocks {
    every assistant: Size {
      every span: Span {
        if has_usual(@diaries, assistant, number, span) {
          @could_help(assistant, client, open, span)
        }
      }
    }
  }
}

spec fn Staff.are_stretches_for(self, stretches: [Stretch], client: Text, open: [Span]) -> Bool {
  every assistant: Size {
    every span: Span {
      if is_in_stretch(stretches, assistant, span) {
        @could_help(assistant, client, open, span)
      } else {
        not (span.is_whole_minutes() and @could_help(assistant, client, open, span))
      }
    }
  }
}

spec fn ClientTime.is_for(self, client: Text, staff: Staff) -> Bool {
  staff.calendar.open.get(client) == @open
    and staff.are_blocks_for(@blocks, client, @open)
    and staff.are_stretches_for(@stretches, client, @open)
}

fn ClientTime.new(client: Text, trained: [Size], staff: Staff) -> ClientTime {
  proved require lists_trained(trained, client, staff.week.assistants)
  claim result.is_for(client, staff)

  open = staff.calendar.open.get(client) else panic("check_names found every client")
  var blocks = List<Size>(), stretches = List<Stretch>()
  for at, assistant in trained {
    invariant staff.are_blocks_for(blocks, client, open)
    invariant every other: Size {
      every span: Span {
        if is_in_stretch(stretches, other, span) {
          staff.could_help(other, client, open, span)
        } else {
          not (trained[..at].has(other)
            and span.is_whole_minutes()
            and staff.could_help(other, client, open, span))
        }
      }
    }

    prove trained.has(assistant)
    for block in staff.diaries[assistant].blocks {
      invariant staff.are_blocks_for(blocks, client, open)

      if block.use is :usual(number) and open.any(span => span.covers(block.span)) {
        prove staff.could_help(assistant, client, open, block.span)
        prove every other: Size {
          every span: Span {
            if has_usual(staff.diaries, other, number, span) {
              other == assistant and span == block.span
            }
          }
        } by {
          has_one_owner(staff, number, assistant, block.span, other, span)
        }

        blocks.push(number)
      }
    }

    stretches.append(stretches_with(assistant, staff.at_work[assistant], open))
  }

  prove staff.are_stretches_for(stretches, client, open)
  blocks.sort_by_int(block => staff.blocks[block].start.micros())
  spec unsorted = stretches
  stretches.sort_by_int(stretch => stretch.span.start.micros())
  prove every assistant: Size {
    every span: Span {
      is_in_stretch(stretches, assistant, span) == is_in_stretch(unsorted, assistant, span)
    }
  }

  ClientTime { open, blocks, stretches }
}

proof fn has_one_owner(
  staff: Staff,
  number: Size,
  one: Size,
  span: Span,
  other: Size,
  other_span: Span,
) {
  require has_usual(staff.diaries, one, number, span),
    has_usual(staff.diaries, other, number, other_span)
  claim one == other and span == other_span

  later = max(one, other)
  prove times_used(staff.diaries[later..], :usual(number)) > 0
  prove one == other or times_used(staff.diaries[..later], :usual(number)) > 0
}

// Returns the whole minutes that are in both the assistant's working time and the business hours.
fn stretches_with(assistant: Size, at_work: [Span], open: [Span]) -> List<Stretch> {
  claim are_shared(result, assistant, at_work, open)

  var stretches = List<Stretch>()
  for shift in at_work {
    shared = spans.clip(open, shift)
    more = shared.filter_map(span => Stretch { assistant, span: try span.whole_minutes() })

    stretches.append(more)
  }

  stretches
}

spec fn are_shared(stretches: [Stretch], assistant: Size, at_work: [Span], open: [Span]) -> Bool {
  every other: Size {
    every span: Span {
      is_shared = other == assistant and any_covers(at_work, span) and any_covers(open, span)
      if is_in_stretch(stretches, other, span) {
        is_shared
      } else {
        not (is_shared and span.is_whole_minutes())
      }
    }
  }
}

fn ClientTime.opening_for(self, request: Request, staff: Staff) -> Opening {
  proved require @is_for(request.client, staff)
  claim result.is_for(request, staff.diaries, staff.week, staff.calendar)

  length = staff.week.block_length()
  window = request.window(staff.calendar.whole_week)
    else return Opening { blocks: [], stretches: [], is_feasible: false, is_staffed: false }

  blocks = @blocks.filter(block => window.covers(staff.blocks[block]))
  stretches = @stretches_in(window, length)
  Opening {
    is_staffed: not (blocks.is_empty() and stretches.is_empty()),
    blocks,
    stretches,
    is_feasible: spans.clip(@open, window).any(span => span.length() >= length),
  }
}

fn ClientTime.stretches_in(self, window: Span, block_length: Duration) -> List<Stretch> {
  claim every assistant: Size {
    every span: Span {
      if is_in_stretch(result, assistant, span) {
        is_in_stretch(@stretches, assistant, span) and window.covers(span)
      }
    }
  }

  claim every assistant: Size {
    every span: Span {
      if is_in_stretch(@stretches, assistant, span)
          and window.covers(span)
          and span.is_whole_minutes()
          and span.length() == block_length {
        is_in_stretch(result, assistant, span)
      }
    }
  }

  minutes = window.whole_minutes() else return []
  @stretches.filter_map(stretch => {
    span = try stretch.span.shared_with(minutes)
    if span.length() >= block_length { Stretch { ..stretch, span } } else { none }
  })
}

// Leaves out the time after the deadline.
fn Opening.end_by(edit self, deadline: Moment, staff: Staff) {
  claim @is_feasible == old @is_feasible
  claim every number in @blocks { (old @blocks).has(number) }
  claim every assistant: Size {
    every span: Span {
      if is_in_stretch(@stretches, assistant, span) {
        is_in_stretch(old @stretches, assistant, span)
      }
    }
  }

  @blocks.retain(number => staff.blocks[number].end <= deadline)
  @stretches = @stretches.filter_map(stretch => {
    if stretch.span.end <= deadline { return stretch }
    span = try (try spans.between(stretch.span.start, deadline)).whole_minutes()
    if span.length() >= staff.week.block_length() { Stretch { ..stretch, span } } else { none }
  })
}

// For each usual block, whether it's in neither the past nor its assistant's begun work.
fn free_blocks(staff: Staff, agreed: Agreed) -> List<Bool> {
  claim marks_free(result, staff.diaries, agreed)

  var is_free = List.filled(staff.blocks.size, true)
  for assistant, diary in staff.diaries {
    free_from = agreed.free_from(assistant)
    for block in diary.blocks {
      if block.use is :usual(number) and block.span.start < free_from { is_free[number] = false }
    }
  }

  is_free
}

spec fn marks_free(is_free: [Bool], diaries: [Frozen<Diary>], agreed: Agreed) -> Bool {
  every assistant, diary in diaries {
    every block in diary.blocks { is_marked(block, is_free, assistant, agreed) }
  }
}

spec fn is_marked(block: Block, is_free: [Bool], assistant: Size, agreed: Agreed) -> Bool {
  if block.use is :usual(number) and is_free.get(number) == true {
    agreed.leaves_free(assistant, block.span)
  }
}

// Returns the opening of the request of this number, without the time that has passed or begun.
fn Opening.still_open(
  self,
  request: Size,
  is_free: [Bool],
  agreed: Agreed,
  staff: Staff,
) -> Opening {
  proved require agreed.is_for(staff.week, staff.calendar) and request < staff.week.requests.size
  proved require marks_free(is_free, staff.diaries, agreed)
  proved require @is_for(staff.week.requests[request], staff.diaries, staff.week, staff.calendar)
  claim result.is_left_for(
    staff.week.requests[request],
    none,
    staff.diaries,
    agreed,
    staff.week,
    staff.calendar,
  )

  Opening {
    ..self,
    blocks: @blocks.filter(number => is_free.get(number) == true),
    stretches: still_free(@stretches, agreed, staff.week.block_length()),
  }
}

// Stretches are whole minutes, so a booked block that starts between two can be outside them all.
// This adds any such block. It has to come last, after all that narrows the opening.
fn Opening.admit_booked(edit self, request: Size, deadline: Moment?, agreed: Agreed, staff: Staff) {
  spec week = staff.week

  proved require agreed.is_for(week, staff.calendar) and request < week.requests.size
  proved require @is_left_for(
    week.requests[request],
    deadline,
    staff.diaries,
    agreed,
    week,
    staff.calendar,
  )
  claim @is_left_for(week.requests[request], deadline, staff.diaries, agreed, week, staff.calendar)
  claim @has_all(agreed.booked[request])

  for block in agreed.booked[request] {
    if block.span.start < agreed.free_from(block.assistant) { panic("given work doesn't overlap") }
    if not @stretches.any(stretch => stretch.covers(block)) { @stretches.push(block) }
  }
}

spec fn Opening.has_all(self, places: [Stretch]) -> Bool {
  every place in places { is_in_stretch(@stretches, place.assistant, place.span) }
}

// Returns the whole minutes of each stretch that are still free, if they're enough for a block.
fn still_free(stretches: [Stretch], agreed: Agreed, block_length: Duration) -> List<Stretch> {
  claim are_free_parts(result, stretches, agreed, block_length)

  var left = List<Stretch>()
  for stretch in stretches {
    start = max(stretch.span.start, agreed.free_from(stretch.assistant))
    later = spans.between(start, stretch.span.end) else continue
    span = later.whole_minutes() else continue
    if span.length() >= block_length { left.push(Stretch { ..stretch, span }) }
  }

  left
}

spec fn are_free_parts(
  parts: [Stretch],
  whole: [Stretch],
  agreed: Agreed,
  length: Duration,
) -> Bool {
  every assistant: Size {
    every span: Span {
      is_free = is_in_stretch(whole, assistant, span) and agreed.leaves_free(assistant, span)
      if is_in_stretch(parts, assistant, span) {
        is_free
      } else {
        not (is_free and span.is_whole_minutes() and span.length() == length)
      }
    }
  }
}
