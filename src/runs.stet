// Makes room for a block that displaces several, as a call between the usual blocks does. Each
// place is tried on a copy of the schedule, with a chain for each block that it displaces.
part of room

// Blocks in a row for one request, which are one more than it has there, and all that they
// displace.
data Run { request: Size, place: Stretch, displaced: List<Held> }

// Returns the schedule after the cheapest run, and its cost, if any costs less than `to_beat`.
fn Room.cheapest_run(
  edit self,
  schedule: Schedule,
  charges: Charges,
  request: Size,
  to_beat: Cost,
) -> (Schedule, Cost)? {
  claim if result is some((tried, _)) { tried.table == schedule.table }

  var best: Schedule? = none, least = to_beat
  for stretch in @time_left(request, schedule) {
    diary = schedule.diaries[stretch.assistant]
    for first in diary.places_in(stretch.span, schedule.table.block_length) {
      run = @run_from(first, stretch, request, Search { schedule, charges, level: least.level })
        else continue
      cost = Cost { moves: run.displaced.count(block => schedule.is_as_booked(block)) }
      may_tie = cost.plus(Cost.of_loss(least.level)) < least
      level = min(least.level - Int(not may_tie), rehearsed - 1)
      search = Search { schedule, charges, level }
      if level < free or not @is_worth_trying(run, search) { continue }
      (tried, more) = @try_run(run, search) else continue
      if cost.plus(more) < least {
        best = tried
        least = cost.plus(more)
      }
    }
  }

  (try best, least)
}

// Returns the shortest run that begins with this block, unless a chain would have found it or work
// that's known to stay put is in its way.
fn Room.run_from(self, first: Span, stretch: Stretch, request: Size, search: Search) -> Run? {
  length = search.schedule.table.block_length
  diary = search.schedule.diaries[stretch.assistant]
  if diary.blocks_in(first).size < 2 and diary.has_start(first.start) { return none }

  var place = Stretch { ..stretch, span: first }
  while stretch.covers(place) {
    displaced = search.schedule.held_in(place)
    if displaced.any(block => @stays_put(block, place, request, search)) { return none }
    if displaced.count(block => block.request == request) < place.span.length() / length {
      return if displaced.size > 1 { Run { request, place, displaced } } else { none }
    }

    place.span = Span { ..place.span, end: place.span.end + length }
  }

  none
}

fn Room.stays_put(self, block: Held, run: Stretch, asker: Size, search: Search) -> Bool {
  if not @may_move(block.request, block.place, search) { return true }
  if block.request != asker and not @makes_way(block, run, search) {
    return @stake_in(block.request, search) is none
  }

  @stuck[block.request] >= min(search.level, rehearsed - 1)
    and @needs_other_time(block, run, asker, search)
}

// False if the block is the asker's own, or may be taken, or could slide out of the run's way.
fn Room.needs_other_time(self, block: Held, run: Stretch, asker: Size, search: Search) -> Bool {
  if block.request == asker or @stake_in(block.request, search) is not none { return false }
  length = search.schedule.table.block_length
  not [run.span.start - length, run.span.end].any(start => {
    beside = Stretch { ..run, span: Span { start, end: start + length } }
    beside.span.overlaps(block.place.span)
      and search.schedule.held_in(beside).size == 1
      and search.schedule.table.is_open_to(block.request, beside)
  })
}

// A trial is slow, so each block that it would displace has to have a chain by itself.
fn Room.is_worth_trying(edit self, run: Run, search: Search) -> Bool {
  if run.displaced.any(block => @stays_put(block, run.place, run.request, search)) { return false }
  run.displaced.all(block => {
    // A call's block may have no chain until its time is given up, so it's left to the trial.
    search.schedule.table.calls[block.request] is not none
      or not @needs_other_time(block, run.place, run.request, search)
      or @cheapest_chain(search.schedule, search.charges, block.request, search.level) is not none
  })
}

// Returns the schedule with the run, and what it costs to find room for the work that it displaces.
fn Room.try_run(self, run: Run, search: Search) -> (Schedule, Cost)? {
  claim if result is some((tried, _)) { tried.table == search.schedule.table }

  var schedule = copy search.schedule, room = copy self, cost = Cost {}
  schedule.pin(run.request, run.place)
  losers = run.displaced.map(block => block.request).filter(loser => loser != run.request)
  for done, loser in losers {
    // The run may have left idle time beside it, so what has failed before is tried again.
    room.stuck[loser] = free - 1
    last = schedule.held[loser] + losers[done + 1..].count(other => other == loser)
    stake = @stake_at(loser, last, search)
    highest = if stake is some(own) { own.level - 1 } else { search.level }
    if room.cheapest_chain(schedule, search.charges, loser, highest) is some(chain) {
      for move in chain.moves { schedule.pin(move.request, move.place) }
      cost = cost.plus(chain.cost)
    } else {
      cost = cost.plus(Cost.of_loss((try stake).level))
    }
  }

  (schedule, cost)
}

fn Cost.plus(self, more: Cost) -> Cost {
  Cost { level: max(@level, more.level), losses: @losses + more.losses, moves: @moves + more.moves }
}
