// Makes room for a block that displaces several, as one between the usual blocks does. Each
// place is tried on a copy of the schedule, with a chain for each block that it displaces.
part of booked_week

// Blocks in a row for the asker, which are one more than it has there, and all that they displace.
data Takeover { place: Stretch, displaced: List<Held> }

// Returns the schedule after the cheapest takeover, and its cost, if any costs less than `to_beat`.
fn BookedSearch.cheapest_takeover(edit self, attempt: Attempt, to_beat: Cost) -> (Schedule, Cost)? {
  claim if result is some((tried, _)) { tried.table == attempt.schedule.table }

  schedule = attempt.schedule
  var best: Schedule? = none, least = to_beat
  for stretch in attempt.time_left(attempt.asker.request) {
    diary = schedule.diaries[stretch.assistant]
    for first in diary.places_in(stretch.span, schedule.table.block_length) {
      takeover =
        @takeover_from(first, stretch, Attempt { ..attempt, level: least.level }) else continue
      cost = Cost { moves: takeover.displaced.count(block => schedule.is_as_booked(block)) }
      may_tie = cost.plus(Cost.of_loss(least.level)) < least
      cheaper = Attempt { ..attempt, level: min(least.level - Int(not may_tie), rehearsed - 1) }
      if cheaper.level < free or not @is_worth_trying(takeover, cheaper) { continue }
      (tried, more) = @try_takeover(takeover, cheaper) else continue
      if cost.plus(more) < least {
        best = tried
        least = cost.plus(more)
      }
    }
  }

  (try best, least)
}

// Returns the shortest takeover that begins with this block, unless a chain would have found it or
// work that's known to stay put is in its way.
fn BookedSearch.takeover_from(self, first: Span, stretch: Stretch, attempt: Attempt) -> Takeover? {
  claim if result is some(takeover) { stretch.covers(takeover.place) }

  length = attempt.schedule.table.block_length
  diary = attempt.schedule.diaries[stretch.assistant]
  if diary.blocks_in(first).size < 2 and diary.has_start(first.start) { return none }

  var place = Stretch { ..stretch, span: first }
  while stretch.covers(place) {
    displaced = attempt.schedule.held_in(place)
    if displaced.any(block => @stays_put(block, place, attempt)) { return none }
    if displaced.count(block => attempt.is_askers(block)) < place.span.length() / length {
      return if displaced.size > 1 { Takeover { place, displaced } } else { none }
    }

    place.span = Span { ..place.span, end: place.span.end + length }
  }

  none
}

spec fn Attempt.is_open(self, place: Stretch) -> Bool {
  @schedule.table.has_stretch(@asker.request, place.assistant, place.span)
}

fn Attempt.is_askers(self, block: Held) -> Bool { block.request == @asker.request }

fn BookedSearch.stays_put(self, block: Held, wanted: Stretch, attempt: Attempt) -> Bool {
  if not @purpose.may_move(block, attempt.schedule) { return true }
  if not attempt.is_askers(block) and not @purpose.makes_way(block, wanted, attempt.schedule) {
    return @stake_in(block.request, attempt) is none
  }

  @stuck[block.request] >= min(attempt.level, rehearsed - 1)
    and @needs_other_time(block, wanted, attempt)
}

// False if the block is the asker's own, or may be taken, or could slide out of the wanted time.
fn BookedSearch.needs_other_time(self, block: Held, wanted: Stretch, attempt: Attempt) -> Bool {
  if attempt.is_askers(block) or @stake_in(block.request, attempt) is not none { return false }
  length = attempt.schedule.table.block_length
  not [wanted.span.start - length, wanted.span.end].any(start => {
    beside = Stretch { ..wanted, span: Span { start, end: start + length } }
    beside.span.overlaps(block.place.span)
      and attempt.schedule.held_in(beside).size == 1
      and attempt.schedule.table.is_open_to(block.request, beside)
  })
}

// A trial is slow, so each block that it would displace has to have a chain by itself.
fn BookedSearch.is_worth_trying(edit self, takeover: Takeover, attempt: Attempt) -> Bool {
  if takeover.displaced.any(block => @stays_put(block, takeover.place, attempt)) { return false }
  takeover.displaced.all(block => {
    // A block that's in its own request's way may have no chain until the trial has taken it.
    attempt.schedule.table.calls.blocks_interfere(block.request)
      or not @needs_other_time(block, takeover.place, attempt)
      or @cheapest_chain(block.request, attempt) is not none
  })
}

// Returns the schedule after the takeover, and what it costs to find room for the displaced work.
fn BookedSearch.try_takeover(self, takeover: Takeover, attempt: Attempt) -> (Schedule, Cost)? {
  proved require attempt.is_open(takeover.place)
  claim if result is some((tried, _)) { tried.table == attempt.schedule.table }

  asker = attempt.asker.request
  var schedule = copy attempt.schedule, trial = copy self, cost = Cost {}
  schedule.cut(asker, takeover.place)
  losers = takeover.displaced.map(block => block.request).filter(loser => loser != asker)
  for done, loser in losers {
    // The takeover may have left idle time beside it, so what has failed before is tried again.
    trial.stuck[loser] = free - 1
    last = schedule.held[loser] + losers[done + 1..].count(other => other == loser)
    stake = @stake_at(loser, last, attempt)
    level = if stake is some(own) { own.level - 1 } else { attempt.level }
    if trial.cheapest_chain(loser, Attempt { ..attempt, schedule, level }) is some(chain) {
      chain.make(edit schedule)
      cost = cost.plus(chain.cost)
    } else {
      cost = cost.plus(Cost.of_loss((try stake).level))
    }
  }

  (schedule, cost)
}
