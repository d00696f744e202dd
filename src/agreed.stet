// What still stands of the last plan. A week with no `replan` has nothing agreed.
import ./begun
import ./cover
import ./diary { Block, Diary, times_used }
import ./promises { could_serve, was_worked }
import ./replan { are_given }
import ./rota { Assignment }
import ./spans { Span }
import ./timetable { Stretch }
import ./week { Assistant, Calendar, InvalidWeek, Request, Week }

pub type Agreed {
  pub readonly now: Moment,
  pub readonly begun: List<Frozen<Diary>>,   // For each assistant.
  pub readonly begun_counts: List<Int>,      // For each request, how many of its blocks have begun.
  pub readonly begun_minutes: List<Int>,     // And the minutes that they're charged for.
  pub readonly booked: List<List<Stretch>>,  // For each request, its booked blocks, earliest first.
}
  claim every request, count in @begun_counts { count == times_used(@begun, :cut(request)) }
  claim every diary in @begun {
    every block in diary.blocks { block.use is :cut(_) and block.span.start < @now }
  }

// All of the work is whole blocks that keep to training, hours and dates.
pub spec fn Agreed.is_for(self, week: Week, calendar: Calendar) -> Bool {
  @now == (week.replan?.now else calendar.whole_week.start)
    and @begun.size == week.assistants.size
    and @begun_counts.size == week.requests.size
    and @booked.size == week.requests.size
    and (every assistant, diary in @begun { is_possible(diary, assistant, week, calendar) })
    and every request, places in @booked { are_possible(places, request, week, calendar) }
}

// The blocks that have begun are just those that were worked of the given rotas.
pub spec fn Agreed.has_the_past(self, week: Week) -> Bool {
  asked = week.replan else return true
  @begun.size == week.assistants.size and every at, assistant in week.assistants {
    (every work: Assignment {
      if promises.was_given(work, assistant.name, asked.rotas) {
        has_all_of(@begun[at], work, assistant, asked.now, week)
      }
    })
      and every block in @begun[at].blocks {
        any work: Assignment {
          promises.was_given(work, assistant.name, asked.rotas)
            and is_from(block, work, assistant, asked.now, week)
        }
      }
  }
}

spec fn has_all_of(
  diary: Diary,
  work: Assignment,
  worker: Assistant,
  now: Moment,
  week: Week,
) -> Bool {
  every span: Span {
    if was_worked(work, span, worker, now, week.block_length()) {
      has_block(diary, span, work, week)
    }
  }
}

spec fn has_block(diary: Diary, span: Span, work: Assignment, week: Week) -> Bool {
  any block in diary.blocks { block.span == span and is_for_request_of(block, work, week) }
}

spec fn is_from(
  block: Block,
  work: Assignment,
  worker: Assistant,
  now: Moment,
  week: Week,
) -> Bool {
  is_for_request_of(block, work, week)
    and was_worked(work, block.span, worker, now, week.block_length())
}

spec fn is_for_request_of(block: Block, work: Assignment, week: Week) -> Bool {
  block.use is :cut(request) and request < week.requests.size and work.names(week.requests[request])
}

spec fn has_just(
  diary: Diary,
  given: [Assignment],
  worker: Assistant,
  now: Moment,
  week: Week,
) -> Bool {
  (every work in given { has_all_of(diary, work, worker, now, week) })
    and every block in diary.blocks {
      any work in given { is_from(block, work, worker, now, week) }
    }
}

spec fn is_possible(diary: Diary, assistant: Size, week: Week, calendar: Calendar) -> Bool {
  every block in diary.blocks {
    block.use is :cut(request)
      and request < week.requests.size
      and block.span.length() == week.block_length()
      and could_serve(assistant, week.requests[request], block.span, week, calendar)
  }
}

spec fn are_possible(places: [Stretch], request: Size, week: Week, calendar: Calendar) -> Bool {
  request < week.requests.size and every place in places {
    could_serve(place.assistant, week.requests[request], place.span, week, calendar)
  }
}

// Fails with an InvalidWeek if the rotas are malformed, or the week's edits have undone begun work.
pub fn Agreed.new(week: Week, calendar: Calendar) -> Agreed {
  proved require week.has_distinct_names()
  claim if week.replan is none { succeeds }
  claim if succeeds { result.is_for(week, calendar) and result.has_the_past(week) }

  now = week.replan?.now else return Agreed {
    now: calendar.whole_week.start,
    begun: List.filled(week.assistants.size, Frozen.of(Diary.empty())),
    begun_counts: List.filled(week.requests.size, 0),
    begun_minutes: List.filled(week.requests.size, 0),
    booked: List.filled(week.requests.size, List<Stretch>()),
  }

  given = replan.given_work(week)
  reading = Reading { week, calendar, now, numbers: number_requests(week) }
  var diaries = List<Frozen<Diary>>()
  for assistant, assignments in given {
    invariant diaries.size == assistant
      and every at, diary in diaries { has_just(diary, given[at], week.assistants[at], now, week) }

    diaries.push(Frozen.of(reading.begun_of(assistant, assignments)))
  }

  counts = count_blocks(diaries, week.requests.size)
  begun_minutes = begun.minutes_for(counts, week)
  booked = reading.booked_of(given, diaries, counts)
  Agreed { now, begun: diaries, begun_counts: counts, begun_minutes, booked }
}

// A block that ends after its request's deadline isn't booked. Work that has begun stays.
pub fn Agreed.drop_overdue(edit self, deadlines: [Moment?]) {
  claim identical(self, Agreed { ..old self, booked: @booked }) and @booked.size == old @booked.size
  claim every request, places in @booked {
    every place in places { (old @booked)[request].has(place) }
  }

  for request, deadline in deadlines {
    if deadline is some(due) { @booked[request].retain(place => place.span.end <= due) }
  }
}

// How many of the request's blocks have begun or are booked.
pub fn Agreed.count_for(self, request: Size) -> Int {
  @begun_counts[request] + @booked[request].size
}

pub fn Agreed.has_booked(self) -> Bool { @booked.any(blocks => not blocks.is_empty()) }

pub fn Agreed.is_booked(self, request: Size, place: Stretch) -> Bool {
  blocks = @booked[request]
  from = blocks.partition_point(block => block.span.start < place.span.start)
  to = blocks.partition_point(block => block.span.start <= place.span.start)
  blocks[from..to].has(place)
}

// The span is in neither the past nor the assistant's begun work.
pub spec fn Agreed.leaves_free(self, assistant: Size, span: Span) -> Bool {
  @now <= span.start
    and assistant < @begun.size
    and every block in @begun[assistant].blocks { block.span.end <= span.start }
}

// The assistant's time can be claimed from this moment on.
pub fn Agreed.free_from(self, assistant: Size) -> Moment {
  claim every span: Span { (result <= span.start) == @leaves_free(assistant, span) }

  max(@now, @begun[assistant].blocks.last()?.span.end else @now)
}

fn number_requests(week: Week) -> Map<Text, Size> {
  var numbers = Map<Text, Size>()
  for at, request in week.requests { numbers[request.id] = at }

  numbers
}

fn count_blocks(diaries: [Frozen<Diary>], request_count: Size) -> List<Int> {
  claim result.size == request_count
  claim every request, count in result { count == times_used(diaries, :cut(request)) }

  var counts = List.filled(request_count, 0)
  for done, diary in diaries {
    invariant every request, count in counts { count == times_used(diaries[..done], :cut(request)) }

    for at, block in diary.blocks {
      invariant every request, count in counts {
        count
          == times_used(diaries[..done], :cut(request))
            + diary.blocks[..at].count(each => each.use == :cut(request))
      }

      if block.use is :cut(request) { counts[request] += 1 }
    }
  }

  counts
}

// What the given assignments are judged by.
type Reading { week: read Week, calendar: read Calendar, now: Moment, numbers: Map<Text, Size> }

fn Reading.request_of(self, work: Assignment) -> Size? {
  number = try @numbers.get(work.request)
  request = @week.requests[number]
  if request.id == work.request and request.client == work.client { number } else { none }
}

fn Reading.begun_of(self, assistant: Size, given: [Assignment]) -> Diary {
  require assistant < @week.assistants.size
  claim if succeeds {
    is_possible(result, assistant, @week, @calendar)
      and has_just(result, given, @week.assistants[assistant], @now, @week)
  }

  var diary = Diary.empty()
  for work in given { @add_begun(edit diary, assistant, work) }

  diary
}

fn Reading.add_begun(self, edit diary: Diary, assistant: Size, work: Assignment) {
  require assistant < @week.assistants.size
  proved require is_possible(diary, assistant, @week, @calendar)
  claim is_possible(diary, assistant, @week, @calendar)
  claim if succeeds {
    has_all_of(diary, work, @week.assistants[assistant], @now, @week)
  }

  claim every block in (old diary).blocks { diary.blocks.has(block) }
  claim every block in diary.blocks {
    (old diary).blocks.has(block) or is_from(block, work, @week.assistants[assistant], @now, @week)
  }

  worker = @week.assistants[assistant]
  length = @week.block_length()
  var from = work.start
  loop {
    invariant every span: Span {
      if span.start < from and was_worked(work, span, worker, @now, length) {
        has_block(diary, span, work, @week)
      }
    }

    span = next_worked(work, from, @now, worker, length) else return
    request = @request_of(work) else fail InvalidWeek.gone(worker.name, work.request)
    if not @can_serve(assistant, @week.requests[request], span) {
      fail InvalidWeek.misplaced(worker.name, work.request)
    }

    diary.push(Block { span, use: :cut(request) })
    from = span.end
  }
}

// Returns the assignment's first block from `from` on that has begun, outside time off.
fn next_worked(
  work: Assignment,
  from: Moment,
  now: Moment,
  worker: Assistant,
  length: Duration,
) -> Span? {
  proved require work.start <= from and spans.are_in_step(work.start, from, length)
  claim if result is some(span) {
    was_worked(work, span, worker, now, length) and spans.are_in_step(work.start, span.end, length)
  }

  claim every other: Span {
    if from <= other.start and was_worked(work, other, worker, now, length) {
      result is some(span) and (other == span or span.end <= other.start)
    }
  }

  proof spans.blocks_tile(length)
  var start = from
  while start < now and work.end - start >= length {
    invariant from <= start and (start >= work.end or spans.are_in_step(work.start, start, length))
    invariant every other: Span {
      not (from <= other.start < start and was_worked(work, other, worker, now, length))
    }

    span = Span { start, end: start + length }
    gap = worker.time_off.first_where(each => each.overlaps(span)) else return span

    // Time off can be of any length, so all of its blocks are skipped at once.
    start = spans.next_in_step(start, gap.end, length)
  }

  none
}

// `counts` has how many of each request's blocks have begun.
fn Reading.booked_of(
  self,
  given: [List<Assignment>],
  begun_work: [Frozen<Diary>],
  counts: [Int],
) -> List<List<Stretch>> {
  claim result.size == @week.requests.size
  claim every request, places in result { are_possible(places, request, @week, @calendar) }

  var booked = List.filled(@week.requests.size, List<Stretch>())
  for assistant, assignments in given {
    for work in assignments {
      request = @request_of(work) else continue
      for span in still_to_come(work, @now, @calendar.whole_week, @week.block_length()) {
        if @can_serve(assistant, @week.requests[request], span) {
          booked[request].push(Stretch { assistant, span })
        }
      }
    }
  }

  var begun_until = List.filled(@week.requests.size, @now)
  for diary in begun_work {
    for block in diary.blocks {
      if block.use is :cut(at) { begun_until[at] = max(begun_until[at], block.span.end) }
    }
  }

  for at, request in @week.requests {
    booked[at].sort_by(block => block.span.start)
    booked[at] = cover.bookable(request, replace(edit booked[at], []), begun_until[at])
    booked[at].truncate(request.minutes.ceil_div(@week.block_minutes) - counts[at])
  }

  booked
}

// Returns the assignment's blocks that haven't begun, and are within the week.
fn still_to_come(work: Assignment, now: Moment, week: Span, block_length: Duration) -> List<Span> {
  first = spans.next_in_step(work.start, max(work.start, max(now, week.start)), block_length)
  later = spans.between(first, min(work.end, week.end)) else return []
  later.blocks(block_length)
}

// True if the span keeps to training, hours and dates.
fn Reading.can_serve(self, assistant: Size, request: Request, span: Span) -> Bool {
  claim result == could_serve(assistant, request, span, @week, @calendar)

  worker = @week.assistants[assistant]
  shifts = @calendar.shifts[assistant]
  request.window(@calendar.whole_week) is some(window)
    and window.covers(span)
    and @calendar.open[request.client].any(open => open.covers(span))
    and shifts.any(shift => shift.covers(span))
    and not worker.time_off.any(gap => gap.overlaps(span))
    and worker.trained_on.has(request.client)
}
