// Small builders for tests. The week is that of Monday 2027-01-11, in UTC, with one-hour blocks.
import time { Date, TimeOfDay }
import ./hours { Hours }
import ./ledger { Kind, Lot, Minutes }
import ./spans { Span }
import ./week { Assistant, Client, Name, Positive, Request, Week }

pub fn date(text: Str) -> Date { Date.parse(text) else panic("not a date") }

// Returns the moment this many hours into the week, so 9 is Monday at 09:00.
pub fn hour(count: Int) -> Moment { date("2027-01-11").start_of_day() + count * 1h }

pub fn span_of(from: Int, to: Int) -> Span { Span { start: hour(from), end: hour(to) } }

pub fn on_monday(from: Int, to: Int) -> Hours {
  clock_time = TimeOfDay.of(from, 0, 0) else panic("not an hour")
  Hours { days: [:mon], from: clock_time, to: TimeOfDay.of(to, 0, 0) else panic("not an hour") }
}

pub fn lot(kind: Kind, minutes: Minutes, expires: Str = "2027-01-17") -> Lot {
  Lot { kind, minutes, expires: date(expires) }
}

pub fn assistant(name: Name, from: Int, to: Int, trained_on: List<Text>) -> Assistant {
  Assistant { name, zone: "UTC", hours: [on_monday(from, to)], trained_on }
}

// The client is open on Monday from 09:00 to 17:00.
pub fn client(name: Name, balance: List<Lot> = [], buys_extras: Bool = false) -> Client {
  Client { name, zone: "UTC", hours: [on_monday(9, 17)], balance, buys_extras }
}

// The request is in time, and its id is its client's name.
pub fn request(client_name: Name, minutes: Positive) -> Request {
  Request { id: client_name, client: client_name, minutes, asked_at: hour(-48) }
}

pub fn week_of(
  assistants: List<Assistant>,
  clients: List<Client>,
  requests: List<Request>,
) -> Week {
  starts = date("2027-01-11")
  Week { starts, zone: "UTC", cutoff: hour(-24), block_minutes: 60, assistants, clients, requests }
}
