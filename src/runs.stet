// Makes room for a block that displaces several, as a call between the usual blocks does. Each
// place is tried on a copy of the bookings, with a chain for each block that it displaces.
part of room

// Blocks in a row for one request, which are one more than it has there, and the others that they
// displace.
data Run { place: Stretch, losers: List<Size> }

// Returns the bookings after the cheapest run, if any costs less than `to_beat`.
fn Room.cheapest_run(
  edit self,
  booked: Bookings,
  charges: Charges,
  request: Size,
  to_beat: Cost,
) -> Bookings? {
  var best: Bookings? = none, least = to_beat
  for stretch in booked.table.openings[request].stretches {
    for first in booked.diaries[stretch.assistant].places_in(
      stretch.span, booked.table.block_length,
    ) {
      search = Search { booked, charges, level: min(least.level, rehearsed - 1) }
      run = @run_from(first, stretch, request, search) else continue
      (tried, cost) = @try_run(run, request, search) else continue
      if cost < least {
        best = tried
        least = cost
      }
    }
  }

  best
}

// Returns the shortest run that begins with this block, unless work that can't give way is in it.
fn Room.run_from(edit self, first: Span, stretch: Stretch, request: Size, search: Search) -> Run? {
  length = search.booked.table.block_length
  var span = first
  loop {
    place = Stretch { ..stretch, span }
    var losers = List<Size>(), own = 0
    for block in search.booked.diaries[stretch.assistant].blocks_in(span) {
      holder = search.booked.request_in(block) else continue
      if not @may_move(holder, Stretch { ..stretch, span: block.span }, search) { return none }
      if holder == request {
        // Nothing is gained by starting at one of the request's own blocks.
        if block.span == first { return none }
        own += 1
      } else if @may_give_way(holder, block.span, place, search) {
        losers.push(holder)
      } else {
        return none
      }
    }

    // A chain would have found a single block that displaces just one.
    if own < span.length() / length {
      return if own + losers.size > 1 { Run { place, losers } } else { none }
    }

    if stretch.span.end - span.end < length { return none }
    span = Span { ..span, end: span.end + length }
  }
}

// A trial is slow, so this rules out a block that can't be taken, or moved, or slid aside.
fn Room.may_give_way(edit self, holder: Size, held: Span, run: Stretch, search: Search) -> Bool {
  if @stake_in(holder, search) is not none { return true }
  length = search.booked.table.block_length
  [run.span.start - length, run.span.end].any(start => {
    beside = Span { start, end: start + length }
    beside.overlaps(held)
      and search.booked.requests_in(run.assistant, beside).size == 1
      and search.booked.table.is_open_to(holder, Stretch { ..run, span: beside })
  }) or @cheapest_chain(search.booked, search.charges, holder, search.level) is not none
}

fn Room.try_run(self, run: Run, request: Size, search: Search) -> (Bookings, Cost)? {
  var booked = copy search.booked, room = copy self
  diary = search.booked.diaries[run.place.assistant]
  var cost = Cost {
    moves: diary.blocks_in(run.place.span).count(block => {
      holder = search.booked.request_in(block) else return false
      booked.is_as_booked(Held {
        request: holder,
        place: Stretch { ..run.place, span: block.span },
      })
    }),
  }

  booked.pin(request, run.place)
  for done, loser in run.losers {
    // The run may have left idle time beside it, so what has failed before is tried again.
    room.stuck[loser] = free - 1
    stake = @stake_at(
      loser,
      booked.held[loser] + run.losers[done + 1..].count(other => other == loser),
      search,
    )
    highest = if stake is some(own) { own.level - 1 } else { search.level }
    if room.cheapest_chain(booked, search.charges, loser, highest) is some(chain) {
      for move in chain.moves { booked.pin(move.request, move.place) }
      cost = cost.plus(chain.cost)
    } else {
      cost = cost.plus(Cost { level: (try stake).level, losses: 1 })
    }
  }

  (booked, cost)
}

fn Cost.plus(self, more: Cost) -> Cost {
  Cost { level: max(@level, more.level), losses: @losses + more.losses, moves: @moves + more.moves }
}
