// Rushes that have no `due`. Clients are open 09:00-17:00 from Monday to Friday, and times count on
// from Monday's, with 2400 for each day.
import ./hours { Hours }
import ./mornings { again, at, changed, extras, fresh, guaranteed, listed, wants }
import ./planner { plan }
import ./replan { Replan }
import ./samples { assistant, on_monday, request }
import ./spans { Span }
import ./week { Assistant, Client, Name, Positive, Request, Week }

const tue = 2400
const wed = 4800
const thu = 7200
const fri = 9600

fn weekdays() -> List<Hours> {
  [Hours { ..on_monday(9, 17), days: [:mon, :tue, :wed, :thu, :fri] }]
}

fn undated(id: Name, minutes: Positive) -> Request {
  Request { ..request(id.cut('/').0, minutes), id, is_rush: true }
}

// Extras that are due on Thursday.
fn filing(minutes: Positive) -> Request { wants("x", minutes, 900, thu + 1700) }

// Ann works an hour from each of these times.
fn week_with(starts: [Int], requests: List<Request>, now: Int? = none, lines: [Str] = []) -> Week {
  var time_off: List<Span> = [Span { start: at(0), end: at(fri + 2400) }]
  for start in starts {
    time_off = spans.without(time_off, Span { start: at(start), end: at(start + 100) })
  }

  ann = Assistant { ..assistant("ann", 9, 17, []), hours: weekdays(), time_off }
  clients = [guaranteed("a"), guaranteed("b"), extras("x")].map(each => Client {
    ..each,
    hours: weekdays(),
  })

  clock = now else return fresh([ann], clients, requests)
  again([ann], clients, requests, clock, lines)
}

test "a rush gets Monday, ahead of extras that are due on Thursday" {
  expect listed(plan(week_with([900, fri + 1400], [undated("a", 60), filing(60)])))
    == ["ann 900-1000 a"]
}

test "one that would then go short has the whole week" {
  expect listed(plan(week_with([900, fri + 1400], [undated("a", 120)])))
    == ["ann 900-1000 a", "ann 11000-11100 a"]
}

test "booked work moves to Friday for a rush that's asked on Monday" {
  requests = [request("b", 120), Request { ..undated("a", 60), asked_at: at(1000) }]
  expect changed(week_with([900, 1000, fri + 1400], requests, 1000, ["ann 900-1100 b"]))
    == ["-ann 1000-1100 b", "+ann 1000-1100 a", "+ann 11000-11100 b"]
}

test "the 24 hours begin with the first business minute in which it may start" {
  (ready, first) = each((0, 900), (1659, 1659), (1700, tue + 900), (tue + 1030, tue + 1030))
  is_late = each(false, true)
  start = if first == 900 { 1600 } else if first == tue + 900 { tue + 1600 } else { first + 2300 }
  rush = Request { ..undated("a", 60), not_before: at(ready) }
  slot = if not is_late { start } else if start % 2400 == 1600 { start + 1700 } else { start + 1 }
  made = plan(week_with([slot, fri + 1400], [rush, filing(60)]))
  expect made.outcomes.map(outcome => outcome.unserved) == [0, if is_late { 0 } else { 60 }]
}

test "its client's minutes go to it before a rush that's due later" {
  later = Request { ..undated("a/later", 60), due: at(wed + 1700) }
  var given = week_with([900, 1000], [later, undated("a", 60)])
  given.clients[0].balance[0].minutes = 60
  expect listed(plan(given)) == ["ann 900-1000 a"]
}

test "a rush that can't be done in a day doesn't cost another its own" {
  made = plan(
    week_with([900, fri + 1400, fri + 1500], [undated("a", 120), undated("b", 60), filing(60)])
  )
  expect listed(made) == ["ann 900-1000 b", "ann 11000-11200 a"]
}

test "given work that's later than that moves forward, or stays if it has begun or can't" {
  requests = [undated("a", 60)]
  lines = ["ann 11000-11100 a"]
  expect changed(week_with([900, fri + 1400], requests, 800, lines))
    == ["+ann 900-1000 a", "-ann 11000-11100 a"]
  expect changed(week_with([900, fri + 1400], requests, each(1000, fri + 1410, fri + 1600), lines))
    == []
}

test "in midweek a new rush counts from now, but one that's booked and past its day is left alone" {
  starts = [wed + 1000, fri + 1400]
  expect changed(week_with(starts, [undated("a", 60), filing(60)], wed + 900, ["ann 5800-5900 x"]))
    == ["-ann 5800-5900 x", "+ann 5800-5900 a"]
  expect changed(week_with(starts, [undated("a", 60)], wed + 900, ["ann 11000-11100 a"])) == []
}

test "a booked block that starts between whole minutes is kept, if it ends just within the hours" {
  var given = week_with([tue + 900, tue + 1000], [undated("a", 60)])
  given.assistants[0].time_off.push(Span { start: at(tue + 900), end: at(tue + 900) + 30s })
  given.replan = Replan(at(1000) + each(29s, 30s, 45s, 60s), plan(given).rotas)
  expect changed(given) == []
}

type Hour = Int where 0 <= it < 40  // The week's business hours, in order.
type Few = Int where 1 <= it <= 3

data Job { is_extras: Bool, hours: Few, due: Hour }

fn clock_at(number: Hour) -> Int { number / 8 * 2400 + 900 + number % 8 * 100 }

test "whatever else is asked for or booked, the only rush is done in its day if Ann has the time" (
  worked: [Hour; 12],
  jobs: [Job; 4],
  ready: Hour,
  hours: Few,
  is_replan: Bool,
) {
  starts = Set.of(worked).keys().map(number => clock_at(number))
  others = List.filled_by(4, number => {
    job = jobs[number]
    id = "{if job.is_extras { "x" } else { "b" }}/{number}"
    wants(id, 60 * job.hours, 900, clock_at(job.due) + 100)
  })

  from = clock_at(ready)
  var given =
    week_with(starts, others + [Request { ..undated("a", 60 * hours), not_before: at(from) }])
  if is_replan {
    given.replan = Replan(at(800), plan(week_with(starts, others)).rotas)
  }

  made = plan(given)
  expect made.outcomes[4].served.total() == 60 * min(hours, starts.count(start => start >= from))
  if starts.count(start => from <= start < from + 2400) >= hours {
    expect made.rotas[0].assignments.all(work => work.request != "a" or work.end <= at(from + 2400))
  }
}
