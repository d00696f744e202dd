// Builders for generated mornings. Time is counted in ticks of ten minutes from Monday at 09:00,
// and a block is three. Assistants, clients and requests are named by their numbers.
import ./ledger { Minutes }
import ./samples { assistant, client, hour, lot, request, week_of }
import ./spans { Span }
import ./week { Assistant, Client, Positive, Request, Week }

pub fn moment_of(tick: Int) -> Moment { hour(9) + tick * 10m }

fn ticks(from: Int, to: Int) -> Span { Span { start: moment_of(from), end: moment_of(to) } }

// A block of an ask's, or a place for one.
pub data Piece { worker: Int, start: Int, ask: Int }

pub fn Piece.overlaps(self, other: Piece) -> Bool {
  @worker == other.worker and (@start - other.start).abs() < 3
}

// The assistant works from one tick to another, but for some time off.
pub data Shift { from: Int, to: Int, off_from: Int, off_to: Int, untrained: Int? }
pub data Retainer { guaranteed: Minutes, rollover: Minutes, buys_extras: Bool }
pub data Job { id: Int, who: Int, minutes: Positive, from: Int, to: Int, is_rush: Bool }

pub fn week_in_ticks(shifts: [Shift], retainers: [Retainer], jobs: [Job]) -> Week {
  clients = List.filled_by(retainers.size, who => retainers[who].client(who))
  assistants = List.filled_by(shifts.size, at => shifts[at].assistant(at, clients))
  Week { ..week_of(assistants, clients, jobs.map(job => job.request())), block_minutes: 30 }
}

fn Shift.assistant(self, number: Int, clients: [Client]) -> Assistant {
  var trained = List<Text>()
  for who, each in clients {
    if @untrained != who { trained.push(each.name) }
  }

  time_off: List<Span> = [ticks(-9, @from), ticks(@off_from, @off_to), ticks(@to, 99)]
  Assistant { ..assistant("{number}", 8, 17, trained), time_off }
}

fn Retainer.client(self, number: Int) -> Client {
  client("{number}", [lot(:guaranteed, @guaranteed), lot(:rollover, @rollover)], @buys_extras)
}

fn Job.request(self) -> Request {
  Request {
    ..request("{@who}", @minutes),
    id: "{@id}",
    not_before: moment_of(@from),
    due: moment_of(@to),
    is_rush: @is_rush,
  }
}
