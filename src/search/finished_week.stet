// The search of the finished week, after all the turns (see search.stet). It's the last word on the
// order of the tiers. A request's blocks are alike, so once a lower tier has given it another, it
// may no longer need the one for which somebody was refused. This search reclaims such time. Unlike
// the other two, it skips nothing that has failed before.
part finished_moves

import ../charges { Charges }
import ../cover { is_covered }
import ../schedule { Held, Schedule }
import ../spans { Span }
import ../tiers { Tier }
import ../timetable { Stretch, Timetable, is_in_stretch }

// Gives a block to each request that's short in this tier, if there's time that is idle or that
// only lower tiers need. Returns true if any got one, and the lower tiers then have to be redone.
pub fn reclaim(edit charges: Charges, edit schedule: Schedule, tier: Tier, order: [Size]) -> Bool {
  proved require charges.fit_in(schedule.held, tier)
  claim charges.week == old charges.week and charges.term == old charges.term
  claim schedule.table == old schedule.table and charges.fit_but_for_top_ups(schedule.held, tier)
  claim result or identical(charges, old charges) and schedule == old schedule
  claim result or every request in order { has_no_room(charges, schedule, request, tier) }

  var has_reclaimed = false, leeway = Leeway(charges, schedule, tier)
  for request in order {
    invariant schedule.table == old schedule.table
      and charges.fit_but_for_top_ups(schedule.held, tier)

    if charges.waits_in(request) != tier { continue }
    room = make_room(charges, edit schedule, edit leeway, request, tier) else continue
    spec before = schedule
    schedule.cut(request, room)
    prove schedule.held[request] > before.held[request]
    prove charges.fit_but_for_top_ups(schedule.held, tier)
    _ = charges.serve(request, charges.week.block_minutes)
    has_reclaimed = true
  }

  has_reclaimed
}

// Returns time that the request may take, after moving one block if there's none without that.
fn make_room(
  charges: Charges,
  edit schedule: Schedule,
  edit leeway: Leeway,
  request: Size,
  tier: Tier,
) -> Stretch? {
  proved require charges.fit_but_for_top_ups(schedule.held, tier) and leeway.table == schedule.table
  claim schedule.table == old schedule.table and leeway.table == schedule.table
  claim charges.fit_but_for_top_ups(schedule.held, tier)
  claim if result is some(room) {
    Claimant { charges, schedule, request, tier }.may_take(room.assistant, room.span)
  } else {
    schedule == old schedule and has_no_room(charges, schedule, request, tier)
  }

  claimant = Claimant { charges, schedule, request, tier }
  if claimant.find_room() is some(room) { return room }
  (mover, place, wanted) = try claimant.find_move(edit leeway)
  schedule.cut(mover, place)
  prove charges.fit_but_for_top_ups(schedule.held, tier)

  // A call may have moved to another assistant at the same time, so it has to lose that very block.
  after = Claimant { charges, schedule, request, tier }
  is_particular = schedule.table.calls.blocks_interfere(mover)
  room = if is_particular { after.room_at(wanted) } else { after.find_room() }
  room else panic("the move was to leave room")
}

// If the request waits in this tier, any block in its stretches would overlap one that's needed.
// That's apart from time in which a call already has somebody.
pub spec fn has_no_room(charges: Charges, schedule: Schedule, request: Size, tier: Tier) -> Bool {
  not charges.is_waiting(request, tier) or every assistant: Size {
    every span: Span {
      if span.length() == schedule.table.block_length
          and schedule.table.has_stretch(request, assistant, span)
          and not is_covered(schedule, request, assistant, span) {
        Claimant { charges, schedule, request, tier }.is_blocked(assistant, span)
      }
    }
  }
}

// A request that's short in a tier, and the week as it stands.
type Claimant { charges: read Charges, schedule: read Schedule, request: Size, tier: Tier }

// The request would gain by a cut of the span, and the others can spare what they'd lose.
spec fn Claimant.may_take(self, assistant: Size, span: Span) -> Bool {
  @schedule.table.has_stretch(@request, assistant, span)
    and @schedule.count_in(assistant, span, @request)
      < spans.blocks_between(span.start, span.end, @schedule.table.block_length)
    and every other in 0..@schedule.held.size {
      other == @request or not @needs(other, @schedule.count_in(assistant, span, other))
    }
}

// The request needs some of that many blocks for its minutes of this tier or a higher one.
spec fn Claimant.needs(self, request: Size, count: Int) -> Bool {
  if count <= 0 or request >= min(@schedule.held.size, @charges.served.size) { return false }
  kept = (@schedule.held[request] - count) * @charges.week.block_minutes
  served = @charges.served[request]
  served.minutes_down_to(@tier) > kept
    and not (@tier is :guaranteed
      and served.extra > 0
      and served.minutes_down_to(:rollover) < kept + @charges.week.block_minutes
      and @has_guarantee_over(served.guaranteed - kept))
}

spec fn Claimant.has_guarantee_over(self, minutes: Int) -> Bool {
  @charges.week.requests.get(@request) is some(asked)
    and @charges.allowances.get(asked.client) is some(allowance)
    and allowance.guaranteed - allowance.used.guaranteed > minutes
}

// The span overlaps one of the request's own blocks, or blocks that another can't spare.
spec fn Claimant.is_blocked(self, assistant: Size, span: Span) -> Bool {
  any other in 0..@schedule.held.size {
    lost = @schedule.count_in(assistant, span, other)
    if other == @request { lost > 0 } else { @needs(other, lost) }
  }
}

// No block of the stretch that starts before the moment has room.
spec fn Claimant.is_blocked_until(self, stretch: Stretch, moment: Moment) -> Bool {
  every span: Span {
    if span.start < moment
        and span.length() == @schedule.table.block_length
        and stretch.span.covers(span) {
      @is_blocked(stretch.assistant, span)
    }
  }
}

fn Claimant.find_room(self) -> Stretch? {
  claim if result is some(room) {
    @may_take(room.assistant, room.span)
  } else {
    has_no_room(@charges, @schedule, @request, @tier)
  }

  for stretch in cover.time_left(@schedule, @request) {
    if @room_in(stretch) is some(span) { return Stretch { ..stretch, span } }
  }

  none
}

fn Claimant.room_at(self, place: Stretch) -> Stretch? {
  claim if result is some(room) { @may_take(room.assistant, room.span) }

  if not @schedule.table.is_open_to(@request, place) { return none }
  Stretch { ..place, span: try @room_in(place) }
}

// A block that has room anywhere also has it at the start of its stretch or at the end of another
// block, since it can slide back to there without overlapping anything new.
fn Claimant.room_in(self, stretch: Stretch) -> Span? {
  proved require @request < @schedule.held.size
    and is_in_stretch(@schedule.table.openings[@request].stretches, stretch.assistant, stretch.span)
  claim if result is some(span) {
    @may_take(stretch.assistant, span)
  } else {
    @is_blocked_until(stretch, stretch.span.end)
  }

  diary = @schedule.diaries[stretch.assistant]
  var start = stretch.span.start, at = diary.first_after(start)
  while start < stretch.span.end {
    // No earlier start has been missed.
    invariant stretch.span.start <= start and @is_blocked_until(stretch, start)
    invariant start == stretch.span.end
      or every other, block in diary.blocks { (other < at) == (block.span.end <= start) }

    if not @starts_in_needed(stretch.assistant, at, start)
        and @run_from(stretch, start) is some(span) {
      return span
    }

    next = diary.blocks.get(at)?.span.end else stretch.span.end
    proof stays_blocked(self, stretch, start, next)
    start = next
    at += 1
  }

  none
}

// A quick test that spares most starts in a crowded week from a search.
fn Claimant.starts_in_needed(self, assistant: Size, at: Size, start: Moment) -> Bool {
  claim every span: Span {
    if result and span.start == start { @is_blocked(assistant, span) }
  }

  block = @schedule.diaries[assistant].blocks.get(at) else return false
  holder = @schedule.request_in(block) else return false
  block.span.start <= start < block.span.end and not @can_spare(holder, 1)
}

// Until the next block ends, a later start overlaps all that this one does.
proof fn stays_blocked(claimant: Claimant, stretch: Stretch, start: Moment, next: Moment) {
  spec schedule = claimant.schedule
  spec length = schedule.table.block_length

  require stretch.assistant < schedule.diaries.size, claimant.is_blocked_until(stretch, start)
  require every block in schedule.diaries[stretch.assistant].blocks {
    block.span.end <= start or next <= block.span.end
  }

  require claimant.is_blocked_at(stretch, start)

  claim claimant.is_blocked_until(stretch, next)

  prove every span: Span {
    if start <= span.start < next and span.length() == length and stretch.span.covers(span) {
      claimant.is_blocked(stretch.assistant, span)
    }
  } by {
    first = Span { start, end: start + length }
    prove claimant.is_blocked(stretch.assistant, first)
    prove every other: Size {
      schedule.count_in(stretch.assistant, first, other)
        <= schedule.count_in(stretch.assistant, span, other)
    }
  }
}

spec fn Claimant.is_blocked_at(self, stretch: Stretch, start: Moment) -> Bool {
  every span: Span {
    if span.start == start
        and span.length() == @schedule.table.block_length
        and span.end <= stretch.span.end {
      @is_blocked(stretch.assistant, span)
    }
  }
}

// Returns the shortest run of blocks from this start that has more than the request's own there.
fn Claimant.run_from(self, stretch: Stretch, start: Moment) -> Span? {
  proved require @schedule.table.has_stretch(@request, stretch.assistant, stretch.span)
  proved require stretch.span.start <= start
  claim if result is some(span) {
    @may_take(stretch.assistant, span)
  } else {
    @is_blocked_at(stretch, start)
  }

  length = @schedule.table.block_length
  var end = start
  while stretch.span.end - end >= length {
    invariant start <= end and (end == start or @is_blocked_at(stretch, start))

    end += length
    span = Span { start, end }
    losers = @schedule.requests_in(stretch.assistant, span)
    if losers.any(
      loser => loser != @request and not @can_spare(loser, losers.count(other => other == loser))
    ) {
      return none
    }

    if losers.count(loser => loser == @request) < span.length() / length { return span }
    prove if span.length() == length { span.length() / length == 1 }
    prove if span.length() == length { @schedule.count_in(stretch.assistant, span, @request) > 0 }
    prove if span.length() == length { @is_blocked(stretch.assistant, span) }
  }

  none
}

// True if the request would still have blocks for all its minutes of this tier and the higher ones.
// It must also spare a block that was topped up with extras, if the claimant has more guarantee
// left than that block holds, as such a client would also have had the earlier turn.
fn Claimant.can_spare(self, request: Size, count: Int) -> Bool {
  claim if count > 0 { result == not @needs(request, count) }

  served = @charges.served[request]
  kept = (@schedule.held[request] - count) * @charges.week.block_minutes
  if served.down_to(@tier).total() <= kept { return true }
  is_top_up = served.extra > 0 and served.prepaid() < kept + @charges.week.block_minutes
  @tier is :guaranteed
    and is_top_up
    and served.guaranteed - kept < @charges.allowance_for(@request).guarantee_left()
}
