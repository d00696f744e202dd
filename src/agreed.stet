// What still stands of the last plan. A week with no `replan` has nothing agreed.
import ./begun
import ./diary { Block, Diary }
import ./replan
import ./rota { Assignment }
import ./spans { Span }
import ./timetable { Stretch }
import ./week { Calendar, InvalidWeek, Request, Week }

pub type Agreed {
  pub readonly now: Moment,
  pub readonly begun: List<Diary>,           // For each assistant.
  pub readonly begun_counts: List<Int>,      // For each request, how many of its blocks have begun.
  pub readonly begun_minutes: List<Int>,     // And the minutes that they're charged for.
  pub readonly booked: List<List<Stretch>>,  // For each request, its booked blocks, earliest first.
}

// Fails with an InvalidWeek if the rotas are malformed, or the week's edits have undone begun work.
pub fn Agreed.new(week: Week, calendar: Calendar) -> Agreed {
  now = week.replan?.now else calendar.whole_week.start
  numbers = number_requests(week)
  var diaries = List<Diary>(), counts = List.filled(week.requests.size, 0)
  var booked = List.filled(week.requests.size, List<Stretch>())
  for assistant, given in replan.given_work(week) {
    name = week.assistants[assistant].name
    var diary = Diary.empty()
    for work in given {
      var start = work.start
      while next_worked(work, start, now, week.assistants[assistant].time_off, week) is some(span) {
        request = number_of(work, numbers, week) else fail InvalidWeek.gone(name, work.request)
        if not can_serve(assistant, week.requests[request], span, week, calendar) {
          fail InvalidWeek.misplaced(name, work.request)
        }

        diary.push(Block { span, use: :cut(request) })
        counts[request] += 1
        start = span.end
      }

      request = number_of(work, numbers, week) else continue
      for span in still_to_come(work, now, calendar.whole_week, week.block_length()) {
        if can_serve(assistant, week.requests[request], span, week, calendar) {
          booked[request].push(Stretch { assistant, span })
        }
      }
    }

    diaries.push(diary)
  }

  begun_minutes = begun.minutes_for(counts, week)
  for at, request in week.requests {
    booked[at].sort_by(block => block.span.start)
    booked[at].truncate(request.minutes.ceil_div(week.block_minutes) - counts[at])
  }

  Agreed { now, begun: diaries, begun_counts: counts, begun_minutes, booked }
}

// How many of the request's blocks have begun or are booked.
pub fn Agreed.count_for(self, request: Size) -> Int {
  @begun_counts[request] + @booked[request].size
}

pub fn Agreed.has_booked(self) -> Bool { @booked.any(blocks => not blocks.is_empty()) }

pub fn Agreed.is_booked(self, request: Size, place: Stretch) -> Bool {
  blocks = @booked[request]
  from = blocks.partition_point(block => block.span.start < place.span.start)
  to = blocks.partition_point(block => block.span.start <= place.span.start)
  blocks[from..to].has(place)
}

// The assistant's time can be claimed from this moment on.
pub fn Agreed.free_from(self, assistant: Size) -> Moment {
  max(@now, @begun[assistant].blocks.last()?.span.end else @now)
}

fn number_requests(week: Week) -> Map<Text, Size> {
  var numbers = Map<Text, Size>()
  for at, request in week.requests { numbers[request.id] = at }

  numbers
}

fn number_of(work: Assignment, numbers: Map<Text, Size>, week: Week) -> Size? {
  number = try numbers.get(work.request)
  if week.requests[number].client == work.client { number } else { none }
}

// Returns the assignment's first block from `from` on that has begun, outside time off.
fn next_worked(work: Assignment, from: Moment, now: Moment, time_off: [Span], week: Week) -> Span? {
  var start = from
  while start < min(work.end, now) {
    span = Span { start, end: start + week.block_length() }
    gap = time_off.first_where(each => each.overlaps(span)) else return span
    start += (gap.end - start).round_up(week.block_length())
  }

  none
}

// Returns the assignment's blocks that haven't begun, and are within the week.
fn still_to_come(work: Assignment, now: Moment, week: Span, block_length: Duration) -> List<Span> {
  passed = max(max(now, week.start) - work.start, 0s).round_up(block_length)
  later = spans.between(work.start + passed, min(work.end, week.end)) else return []
  later.blocks(block_length)
}

// True if the span keeps to training, hours and dates.
fn can_serve(
  assistant: Size,
  request: Request,
  span: Span,
  week: Week,
  calendar: Calendar,
) -> Bool {
  worker = week.assistants[assistant]
  request.window(calendar.whole_week) is some(window)
    and window.covers(span)
    and calendar.open[request.client].any(open => open.covers(span))
    and calendar.shifts[assistant].any(shift => shift.covers(span))
    and not worker.time_off.any(gap => gap.overlaps(span))
    and worker.trained_on.has(request.client)
}
