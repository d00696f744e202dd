// What the agency knows at the start of a week: its assistants, its clients and their requests.
import json { Json }
import time { Date }
import tzdata
import zone { Zone }
import ./hours { Hours }
import ./ledger { Lot, Minutes, Term }
import ./replan { Replan }
import ./spans { Span }

pub type Name = Text where not it.is_blank(), "can't be blank"
pub type Positive = Int where 1 <= it < 1 << 32

pub data Week {
  starts: Date,  // The week is seven days from the start of this date, on the agency's clock.
  zone: Text,  // Every zone is an IANA name, such as Europe/London.
  cutoff: Moment,  // A request that was asked by then is in time.
  block_minutes: Positive = 30,  // The shortest stretch of work that's useful.
  extension_days: Positive = 28,
  assistants: List<Assistant>,
  clients: List<Client>,
  requests: List<Request>,
  replan: Replan? = none,  // The balances are still those that the week opened with.
}

pub data Assistant {
  name: Name,
  zone: Text,
  hours: List<Hours>,
  time_off: List<Span> = [],
  trained_on: List<Text>,
}

pub data Client {
  name: Name,
  zone: Text,
  hours: List<Hours>,
  balance: List<Lot> = [],
  buys_extras: Bool = false,
  rollover_cap: Minutes? = none,  // The most unused rollover that's carried into next week.
}

pub data Request {
  id: Name,
  client: Text,
  minutes: Positive,
  asked_at: Moment,
  not_before: Moment? = none,
  due: Moment? = none,
  is_rush: Bool = false,
}

pub Week is Json

pub type InvalidWeek =
  | duplicate_assistant(Text)
  | duplicate_client(Text)
  | duplicate_request(Text)
  | unknown_client(Text)
  | unknown_zone(Text)
  | outside_calendar
  // The rest are about the rotas in `replan`.
  | unknown_assistant(Text)
  | duplicate_rota(Text)
  | overlapping_work(assistant: Text, request: Text, other: Text)
  | broken_block(assistant: Text, request: Text)
  // And these are about work that has begun.
  | gone(assistant: Text, request: Text)
  | misplaced(assistant: Text, request: Text)
  | overworked(request: Text)
  | unpaid(client: Text, requests: Text)

pub InvalidWeek is Shown {
  fn text(self) -> LogLine {
    match self {
      :duplicate_assistant(name) => "two assistants are named {name}"
      :duplicate_client(name) => "two clients are named {name}"
      :duplicate_request(id) => "two requests have the id {id}"
      :unknown_client(name) => "no client is named {name}"
      :unknown_zone(name) => "no time zone is named {name}"
      :outside_calendar => "the week and its extensions must be within the years 1 to 9998"
      :unknown_assistant(name) => "no assistant is named {name}"
      :duplicate_rota(name) => "two rotas are for {name}"
      :overlapping_work(name, id, other) => "assignments for {id} and {other} overlap for {name}"
      :broken_block(name, id) => "an assignment of {name} to {id} isn't whole blocks"
      :gone(name, id) => "the request {id} is gone, but {name} has begun it"
      :misplaced(name, id) => "work that {name} has begun on {id} breaks training, hours or dates"
      :overworked(id) => "more blocks of {id} have begun than it needs"
      :unpaid(name, ids) => "more blocks of {ids} have begun than {name} can pay for"
    }
  }
}

pub spec fn Week.has_distinct_names(self) -> Bool {
  (every j in 0..@assistants.size {
    every i in 0..j { @assistants[i].name != @assistants[j].name }
  })
    and (every j in 0..@clients.size {
      every i in 0..j { @clients[i].name != @clients[j].name }
    })
    and every j in 0..@requests.size {
      every i in 0..j { @requests[i].id != @requests[j].id }
    }
}

spec fn Week.names_only_clients(self) -> Bool {
  (every request in @requests { @has_client(request.client) }) and every assistant in @assistants {
    every name in assistant.trained_on { @has_client(name) }
  }
}

spec fn Week.has_client(self, name: Str) -> Bool {
  any client in @clients { client.name == name }
}

// Fails unless each name stands for exactly one thing. An assistant who was listed twice would be
// given work twice, and a misspelled account would leave its client with nobody.
pub fn Week.check_names(self) {
  claim succeeds == (@has_distinct_names() and @names_only_clients())

  if repeated(@assistants.map(assistant => assistant.name)) is some(name) {
    fail InvalidWeek.duplicate_assistant(name)
  }

  clients = @clients.map(client => client.name)
  if repeated(clients) is some(name) { fail InvalidWeek.duplicate_client(name) }
  if repeated(@requests.map(request => request.id)) is some(id) {
    fail InvalidWeek.duplicate_request(id)
  }

  known = Set.of(clients)
  for request in @requests {
    if not known.has(request.client) { fail InvalidWeek.unknown_client(request.client) }
  }

  for assistant in @assistants {
    for name in assistant.trained_on {
      if not known.has(name) { fail InvalidWeek.unknown_client(name) }
    }
  }
}

fn repeated(names: [Name]) -> Text? {
  claim (result is none) == every j in 0..names.size {
    every i in 0..j { names[i] != names[j] }
  }

  var seen = Set<Text>()
  for at, name in names {
    invariant every other: Text {
      seen.has(other) == any before in 0..at { names[before] == other }
    }

    if seen.has(name) { return name }
    seen.add(name)
  }

  none
}

// The years 0 and 9999 are refused, so that every zone has a date for the days around the week.
pub fn Week.term(self) -> Term {
  claim if succeeds {
    result.first_day == @starts
      and result.last_day.day_number() == @starts.day_number() + 6
      and result.extended_until.day_number() == result.last_day.day_number() + @extension_days
  }

  last_day = @starts.plus_days(6) else fail InvalidWeek.outside_calendar
  extended_until = last_day.plus_days(@extension_days) else fail InvalidWeek.outside_calendar
  if @starts.year == 0 or extended_until.year == 9999 { fail InvalidWeek.outside_calendar }
  Term { first_day: @starts, last_day, extended_until }
}

pub fn Week.span(self) -> Span {
  clocks = find_zone(@zone)
  next_week = @term().last_day.plus_days(1) else panic("an extension ends after the week does")
  Span { start: clocks.start_of_day(@starts), end: clocks.start_of_day(next_week) }
}

pub fn Week.block_length(self) -> Duration {
  claim result.micros() == @block_minutes * 60_000_000

  @block_minutes * 1m
}

pub spec fn Week.is_block(self, span: Span) -> Bool { span.end - span.start == @block_minutes * 1m }

pub fn Week.is_in_time(self, request: Request) -> Bool { request.asked_at <= @cutoff }

// The week, and everybody's weekly hours within it, as moments.
pub type Calendar {
  pub readonly whole_week: Span,
  pub readonly shifts: List<List<Span>>,     // For each assistant.
  pub readonly open: Map<Text, List<Span>>,  // Each client's business hours, by name.
}
  claim every worked in @shifts { spans.are_apart(worked) }

pub fn Week.calendar(self) -> Calendar {
  claim if succeeds { result.shifts.size == @assistants.size }

  whole_week = @span()
  var shifts = List<List<Span>>(), open = Map<Text, List<Span>>()
  for assistant in @assistants {
    shifts.push(hours.occurrences(assistant.hours, find_zone(assistant.zone), whole_week))
  }

  for client in @clients {
    open[client.name] = hours.occurrences(client.hours, find_zone(client.zone), whole_week)
  }

  Calendar { whole_week, shifts, open }
}

pub spec fn Assistant.is_at_work(self, shifts: [Span], span: Span) -> Bool {
  spans.any_covers(shifts, span) and every gap in @time_off { not gap.overlaps(span) }
}

pub fn Assistant.at_work(self, shifts: [Span]) -> List<Span> {
  claim if spans.are_apart(shifts) { spans.are_apart(result) }
  claim every span: Span { spans.any_covers(result, span) == @is_at_work(shifts, span) }

  var left = copy shifts
  for gap in @time_off { left = spans.without(left, gap) }

  left
}

// Returns the part of the week in which the work may be done, if there is any.
pub fn Request.window(self, week: Span) -> Span? {
  opens = max(@asked_at, @not_before else week.start)
  spans.between(max(opens, week.start), min(@due else week.end, week.end))
}

pub fn find_zone(name: Str) -> Zone { tzdata.load(name) else fail InvalidWeek.unknown_zone(name) }
