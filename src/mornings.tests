// Builders for small weeks, and for planning them again. Times are on Monday, with 915 for 09:15,
// and blocks are half an hour. A request's id is its client's name, or that and a slash and a word.
import ./planner { Plan }
import ./replan { GivenRota, Replan }
import ./rota { Assignment }
import ./samples { assistant, client, hour, lot, request, week_of }
import ./spans { Span }
import ./week { Assistant, Client, Name, Positive, Request, Week }

pub fn at(clock: Int) -> Moment { hour(clock / 100) + clock % 100 * 1m }

fn clock_of(moment: Moment) -> Int {
  minutes = (moment - hour(0)) / 1m
  minutes / 60 * 100 + minutes % 60
}

// The assistant takes the rest of the day off.
pub fn works_shifts(name: Name, shifts: [(Int, Int)]) -> Assistant {
  var time_off: List<Span> = [Span { start: at(0), end: at(2400) }]
  for (from, to) in shifts {
    time_off = spans.without(time_off, Span { start: at(from), end: at(to) })
  }

  Assistant { ..assistant(name, 0, 0, []), time_off }
}

pub fn works(name: Name, from: Int, to: Int) -> Assistant { works_shifts(name, [(from, to)]) }

pub fn guaranteed(name: Name, minutes: Positive = 600) -> Client {
  client(name, [lot(:guaranteed, minutes)])
}

pub fn rollover(name: Name) -> Client { client(name, [lot(:rollover, 600)]) }

pub fn extras(name: Name) -> Client { client(name, [], true) }

pub fn wants(id: Name, minutes: Positive, from: Int = 900, to: Int = 1700) -> Request {
  Request { ..request(id.cut('/').0, minutes), id, not_before: at(from), due: at(to) }
}

pub fn rush(id: Name, minutes: Positive, from: Int = 900, to: Int = 1700) -> Request {
  Request { ..wants(id, minutes, from, to), is_rush: true }
}

// Reads a line such as "ann 900-1000 acme/inbox".
fn parse(line: Str) -> (Text, Assignment) {
  [name, times, id] = line.words().list() else panic("three words")
  [start, end] =
    times.split('-').map(clock => at(clock.to_int() else panic("a time"))) else panic("two times")
  (name, Assignment { start, end, client: id.cut('/').0, request: id })
}

fn line_for(name: Str, work: Assignment) -> Text {
  "{name} {clock_of(work.start)}-{clock_of(work.end)} {work.request}"
}

// Returns a week that has no plan yet. An assistant who lists no accounts is trained on them all.
pub fn fresh(
  take assistants: List<Assistant>,
  clients: List<Client>,
  requests: List<Request>,
) -> Week {
  for edit each in assistants {
    if each.trained_on.is_empty() { each.trained_on = clients.map(account => account.name) }
  }

  Week { ..week_of(assistants, clients, requests), block_minutes: 30 }
}

// Returns the same week, to be planned again at `now` from the assignments in these lines.
pub fn again(
  assistants: List<Assistant>,
  clients: List<Client>,
  requests: List<Request>,
  now: Int,
  lines: [Str],
) -> Week {
  var rotas = Map<Text, GivenRota>()
  for line in lines {
    (name, work) = parse(line)
    rotas.get_or_insert(name, GivenRota { assistant: name, assignments: [] }).assignments.push(work)
  }

  Week {
    ..fresh(assistants, clients, requests),
    replan: Replan { now: at(now), rotas: rotas.values() },
  }
}

pub fn listed(made: Plan) -> List<Text> {
  made.rotas.flat_map(each => each.assignments.map(work => line_for(each.assistant, work)))
}

// Each line begins with - if it was dropped, or + if it was added.
pub fn changed(given: Week) -> List<Text> {
  found = planner.plan(given).changes else panic("the week has `replan`")
  found.map(
    each => "{if each.change is :added { "+" } else { "-" }}{line_for(each.assistant, each.work())}"
  )
}
