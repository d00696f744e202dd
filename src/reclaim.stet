// The last word on the order of the tiers. A request's blocks are alike, so once a lower tier has
// given it another, it may no longer need the one for which somebody was refused. This search looks
// at the finished week for such time. It moves no other work, and remembers nothing.
import ./bookings { Bookings }
import ./charges { Charges }
import ./spans { Span }
import ./tiers { Tier }
import ./timetable { Stretch }

// Gives a block to each request that's short in this tier, if there's time that is idle or that
// only lower tiers need. Returns true if any got one, and the lower tiers then have to be redone.
pub fn reclaim(edit charges: Charges, edit booked: Bookings, tier: Tier, order: [Size]) -> Bool {
  proved require charges.fit_in(booked.held, tier)
  claim charges.week == old charges.week and charges.term == old charges.term
  claim booked.table == old booked.table and charges.fit_in(booked.held, tier)
  claim result or identical(charges, old charges) and booked == old booked

  var has_reclaimed = false
  for request in order {
    invariant charges.week == old charges.week and charges.term == old charges.term
    invariant booked.table == old booked.table and charges.fit_in(booked.held, tier)
    invariant has_reclaimed or identical(charges, old charges) and booked == old booked

    if charges.waits_in(request) != tier { continue }
    room = Claimant { charges, booked, request, tier }.find_room() else continue
    spec before = booked
    booked.cut(request, room.assistant, room.span)
    prove booked.held[request] > before.held[request]
    prove charges.fit_in(booked.held, tier)
    _ = charges.serve(request, charges.week.block_minutes)
    has_reclaimed = true
  }

  has_reclaimed
}

// A request that's short in a tier, and the week as it stands.
type Claimant { charges: read Charges, booked: read Bookings, request: Size, tier: Tier }

// The request would gain by a cut of the span, and the others can spare what they'd lose.
spec fn Claimant.may_take(self, assistant: Size, span: Span) -> Bool {
  @booked.table.has_stretch(@request, assistant, span)
    and @booked.count_in(assistant, span, @request)
      < spans.blocks_between(span.start, span.end, @booked.table.block_length)
    and every other in 0..@booked.held.size {
      other == @request or not @needs(other, @booked.count_in(assistant, span, other))
    }
}

// The request needs some of that many blocks for its minutes of this tier or a higher one.
spec fn Claimant.needs(self, request: Size, count: Int) -> Bool {
  count > 0
    and request < @booked.held.size
    and request < @charges.served.size
    and @charges.served[request].minutes_down_to(@tier)
      > (@booked.held[request] - count) * @charges.week.block_minutes
}

// A block that has room anywhere also has it at the start of its stretch or at the end of another
// block, since it can slide back to there without overlapping anything new.
fn Claimant.find_room(self) -> Stretch? {
  claim if result is some(room) { @may_take(room.assistant, room.span) }

  for stretch in @booked.table.openings[@request].stretches {
    diary = @booked.diaries[stretch.assistant]
    var start = stretch.span.start, at = diary.first_after(start)
    while start < stretch.span.end {
      invariant stretch.span.start <= start
        and every later in at..diary.blocks.size { start < diary.blocks[later].span.end }

      is_taken = diary.blocks.get(at) is some(block)
        and block.span.start <= start
        and @booked.request_in(block) is some(holder)
        and not @can_spare(holder, 1)
      if not is_taken and @run_from(stretch, start) is some(span) {
        return Stretch { ..stretch, span }
      }

      if at == diary.blocks.size { break }
      start = diary.blocks[at].span.end
      at += 1
    }
  }

  none
}

// Returns the shortest run of blocks from this start that has more than the request's own there.
fn Claimant.run_from(self, stretch: Stretch, start: Moment) -> Span? {
  proved require @booked.table.has_stretch(@request, stretch.assistant, stretch.span)
  proved require stretch.span.start <= start
  claim if result is some(span) { @may_take(stretch.assistant, span) }

  length = @booked.table.block_length
  var end = start
  while stretch.span.end - end >= length {
    end += length
    span = Span { start, end }
    losers = @booked.requests_in(stretch.assistant, span)
    if losers.any(
      loser => loser != @request and not @can_spare(loser, losers.count(other => other == loser))
    ) {
      return none
    }

    if losers.count(loser => loser == @request) < span.length() / length { return span }
  }

  none
}

// True if the request would still have blocks for all its minutes of this tier and the higher ones.
fn Claimant.can_spare(self, request: Size, count: Int) -> Bool {
  claim if count > 0 { result == not @needs(request, count) }

  @charges.served[request].down_to(@tier).total()
    <= (@booked.held[request] - count) * @charges.week.block_minutes
}
