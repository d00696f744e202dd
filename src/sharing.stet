// Decides how much each request gets. Clients take turns for one block at a time, and a tier is
// finished before the next begins. A block that was won may move, but only a higher tier can take
// it away. Booked work holds its blocks from the start, but hasn't won them until its turn comes.
import ./agreed { Agreed }
import ./search/fresh_week { FreshSearch }
import ./schedule { Schedule }
import ./charges { Charges }
import ./cover
import ./search/finished_week { has_no_room, reclaim }
import ./search/booked_week { BookedSearch }
import ./search { Search }
import ./stakes { Stakes }
import ./tidy { tidy }
import ./tiers { Tier }
import ./timetable { Timetable }
import ./turns {
  Queue, Standing, Turn, Want, client_queues, comes_first, most_urgent_first, next_want,
}
import ./week { Request, Week }

// Returns the minutes that each request is served. `schedule` ends up with the blocks for them.
pub fn share(week: Week, edit schedule: Schedule) -> Charges {
  proved require week.has_distinct_names() and schedule.held.size == week.requests.size
  claim if succeeds {
    result.week == week and week.term() returns term and result.term == term
  }

  claim if week.term() succeeds and week.span() succeeds { succeeds }
  claim schedule.table == old schedule.table
  claim if succeeds { agree(result, schedule) and is_full(result, schedule) }

  order = most_urgent_first(week, schedule.table.deadlines)
  term = week.term()
  table = copy schedule.table
  var charges = Charges(week, term), highest = Tier.guaranteed
  pay_for_begun(edit charges, schedule, order)

  // Each pass after the first keeps all that the higher tiers have. In its own it has another
  // block, or has swapped a topped-up one for one with a better claim.
  loop {
    invariant schedule.table == old schedule.table and charges.fit_in(schedule.held, :extra)

    var shares = Shares { queues: client_queues(charges, table, order, highest), charges }
    shares.drop_unwanted(edit schedule)
    for tier in Tier.all[Int(highest)..] { shares.serve_tier(tier, edit schedule) }
    charges = take shares.charges
    drop_unpaid(charges, edit schedule)
    if table.agreed.has_booked() { tidy(edit schedule, charges) }
    schedule.lay_out(week.requests)

    claimants =
      order.sorted_by(request => Int(next_want(charges, table.agreed, request).standing(week)))
    highest = reclaim_highest(edit charges, edit schedule, claimants) else return charges
    charges.refund_below(highest)
    charges.refund_unheld(schedule.held)
    pay_for_begun(edit charges, schedule, order)
  }
}

// Each request has just the blocks that its minutes take.
pub spec fn agree(charges: Charges, schedule: Schedule) -> Bool {
  charges.fit_in(schedule.held, :extra)
    and every request, count in schedule.held { count == charges.blocks_for(request) }
}

// No request that waits in a tier has room in time that's idle, or that only lower tiers need.
pub spec fn is_full(charges: Charges, schedule: Schedule) -> Bool {
  every tier: Tier {
    every request in 0..charges.served.size { has_no_room(charges, schedule, request, tier) }
  }
}

// Work that has begun draws before any other does, and draws the same minutes again after a refund.
fn pay_for_begun(edit charges: Charges, schedule: Schedule, order: [Size]) {
  proved require charges.fit_in(schedule.held, :extra)
  claim carries_on(charges, schedule, old charges, schedule)

  for request in order {
    want = Want { request, minutes: schedule.table.agreed.begun_minutes[request], is_booked: true }
    if want.minutes > 0 { _ = charges.serve(request, want.room_in(schedule, charges)) }
  }
}

fn drop_unpaid(charges: Charges, edit schedule: Schedule) {
  proved require charges.fit_in(schedule.held, :extra)
  claim schedule.table == old schedule.table and agree(charges, schedule)

  schedule.keep_only(charges.blocks_paid_for())
}

// Returns the highest tier that had any time to reclaim.
fn reclaim_highest(edit charges: Charges, edit schedule: Schedule, order: [Size]) -> Tier? {
  proved require every request in 0..charges.served.size { order.has(request) }
  proved require charges.fit_in(schedule.held, :extra)
  claim charges.week == old charges.week and charges.term == old charges.term
  claim schedule.table == old schedule.table
  claim if result is some(tier) {
    charges.fit_but_for_top_ups(schedule.held, tier)
  } else {
    identical(charges, old charges) and schedule == old schedule and is_full(charges, schedule)
  }

  for at, tier in Tier.all {
    invariant every higher: Tier {
      every request in 0..charges.served.size {
        Int(higher) >= at or has_no_room(charges, schedule, request, higher)
      }
    }

    if reclaim(edit charges, edit schedule, tier, order) { return tier }
  }

  none
}

// What each request has been served so far, and what each client still wants.
type Shares {
  charges: Charges,
  queues: List<Queue>,
  lowest_booked: Tier = :extra,  // Below this tier, booked work gives up its blocks.
}

// It's still the same week, and every minute that's served has a block.
spec fn carries_on(
  charges: Charges,
  schedule: Schedule,
  earlier: Charges,
  before: Schedule,
) -> Bool {
  charges.week == earlier.week
    and charges.term == earlier.term
    and schedule.table == before.table
    and charges.fit_in(schedule.held, :extra)
}

fn Shares.serve_tier(edit self, tier: Tier, edit schedule: Schedule) {
  proved require @charges.fit_in(schedule.held, :extra)
  claim carries_on(@charges, schedule, old @charges, old schedule)

  // If no cut could help anybody, there's nothing to rehearse or to try again.
  if schedule.table.is_aligned and @charges.week.replan is none {
    var usual = Search.usual_only
    _ = @take_turns(Round { tier, standing: :rest }, edit schedule, edit usual)
    return
  }

  if not @may_have_booked_below(tier, schedule.table.agreed) {
    _ = @play_rounds(tier, edit schedule)
    return
  }

  // A search among the lower tiers' booked work can miss room that it would find without it. So if
  // anybody is refused, the tier is shared again with that work cleared. The better share stands.
  var alone = Shares { ..self, lowest_booked: tier }, cleared = copy schedule
  if not @play_rounds(tier, edit schedule) { return }
  alone.drop_unwanted(edit cleared)
  _ = alone.play_rounds(tier, edit cleared)
  if alone.worth(tier) <= @worth(tier) { return }
  self = Shares { ..alone, lowest_booked: :extra }
  schedule = cleared
  @restore_booked(edit schedule)
}

// True if any client who has booked work could pay for it in a lower tier.
fn Shares.may_have_booked_below(self, tier: Tier, agreed: Agreed) -> Bool {
  for request, places in agreed.booked {
    allowance = @charges.allowance_for(request)
    if not places.is_empty() and allowance.left_down_to(:extra) > allowance.left_down_to(tier) {
      return true
    }
  }

  false
}

// The minutes that are served in this tier and the higher ones, and how many of those are rushes'.
fn Shares.worth(self, tier: Tier) -> (Int, Int) {
  var all = 0, rushed = 0
  for at, served in @charges.served {
    all += served.down_to(tier).total()
    if @charges.week.requests[at].is_rush { rushed += served.down_to(tier).total() }
  }

  (all, rushed)
}

// Gives the work whose turn hasn't come its booked blocks again, wherever they're still idle.
fn Shares.restore_booked(self, edit schedule: Schedule) {
  proved require @charges.fit_in(schedule.held, :extra)
  claim schedule.table == old schedule.table and @charges.fit_in(schedule.held, :extra)

  table = copy schedule.table
  for request, places in table.agreed.booked {
    for place in places {
      if schedule.held[request] < table.agreed.count_for(request)
          and schedule.held_in(place).is_empty()
          and cover.in_the_way(schedule, request, place).is_empty() {
        schedule.pin(request, place)
      }
    }
  }

  if not @charges.have_blocks(schedule.held) { panic("taking idle time costs nobody a block") }

  @drop_unwanted(edit schedule)
}

// Plays the tier's rounds, and returns true if anybody was refused in them.
fn Shares.play_rounds(edit self, tier: Tier, edit schedule: Schedule) -> Bool {
  proved require @charges.fit_in(schedule.held, :extra)
  claim carries_on(@charges, schedule, old @charges, old schedule)

  for standing in Standing.all {
    if @charges.week.replan is none and standing != :rest { continue }

    // A cut can leave room for a request that was refused before it, so those try again.
    while @play_round(Round { tier, standing }, edit schedule) {
      for edit queue in @queues {
        while queue.refused.pop() is some(want) { queue.wants.push_front(want) }
      }
    }
  }

  // Lower tiers only make the week fuller, so the refused needn't try in those.
  has_refused = @queues.any(queue => not queue.refused.is_empty())
  for edit queue in @queues { queue.refused.clear() }
  has_refused
}

// The turns of a tier, as far as those of this standing.
data Round { tier: Tier, standing: Standing }

// Serves as much of the round as has room. Returns true if it's worth playing again.
fn Shares.play_round(edit self, round: Round, edit schedule: Schedule) -> Bool {
  proved require @charges.fit_in(schedule.held, :extra)
  claim carries_on(@charges, schedule, old @charges, old schedule)

  // A rehearsal takes what the usual blocks give this tier, so that no cut can take that time. The
  // exception is a few guaranteed minutes topped up with extras, which mustn't keep out a call.
  var rehearsal = copy self, usual = Search.usual_only
  topped_up = rehearsal.take_turns(round, edit schedule, edit usual)
  var protected = rehearsal.charges.blocks_paid_for()
  for request in topped_up { protected[request] -= 1 }

  // Whatever the rehearsal did, the blocks that are already paid for or booked stay.
  paid = @with_booked(schedule).blocks_paid_for()
  prove @charges.fit_in(paid, :extra)
  counts = List<Size>.filled_by(paid.size, at => max(protected[at], paid[at]))
  prove @charges.fit_in(counts, :extra)
  prove @charges.fit_in(schedule.held, :extra)
  schedule.keep_only(counts)

  var search = @search_for(round, schedule)
  _ = @take_turns(round, edit schedule, edit search)

  // A client's call may have used the minutes that the rehearsal spent on their less urgent work.
  @drop_unwanted(edit schedule)
  search.is_worth_repeating()
}

fn Shares.search_for(self, round: Round, schedule: Schedule) -> Search {
  if not schedule.table.agreed.has_booked() { return :fresh(FreshSearch(schedule.table)) }
  :booked(BookedSearch(Stakes(@queues, @charges, schedule), round.tier, schedule.held.size))
}

// Drops the blocks that aren't paid for, apart from booked ones that their clients can still pay
// for.
fn Shares.drop_unwanted(self, edit schedule: Schedule) {
  proved require @charges.fit_in(schedule.held, :extra)
  claim schedule.table == old schedule.table and @charges.fit_in(schedule.held, :extra)

  schedule.keep_only(@with_booked(schedule).blocks_paid_for())
}

// Returns the charges as they'd be if the booked work that still has its blocks had its turns now.
fn Shares.with_booked(self, schedule: Schedule) -> Charges {
  claim result.week == @charges.week and result.has_at_least(@charges)

  var charges = copy @charges
  for queue in @queues {
    for want in queue.wants {
      if want.is_booked {
        affordable = charges.allowance_for(want.request).left_down_to(@lowest_booked)
        _ = charges.serve(want.request, min(want.room_in(schedule, charges), affordable))
      }
    }
  }

  charges
}

// Takes all of the round's turns, and returns the requests whose guarantee was topped up with
// extras.
fn Shares.take_turns(
  edit self,
  round: Round,
  edit schedule: Schedule,
  edit search: Search,
) -> List<Size> {
  proved require @charges.fit_in(schedule.held, :extra)
  claim carries_on(@charges, schedule, old @charges, old schedule)
  claim @charges.has_at_least(old @charges)

  var turns = Heap<Turn>(), topped_up = List<Size>()
  for at in 0..@queues.size {
    if @queues[at].next_turn(@charges, at) is some(turn) { turns.push(turn, comes_first) }
  }

  while turns.pop(comes_first) is some(turn)
      and turn.tier == Int(round.tier)
      and turn.standing <= Int(round.standing) {
    invariant carries_on(@charges, schedule, old @charges, old schedule)
    invariant @charges.has_at_least(old @charges)

    edit queue = @queues[turn.client]
    block_minutes = @charges.week.block_minutes
    so_far = @charges.served[turn.request].total()
    has_block = so_far < schedule.held[turn.request] * block_minutes
      or search.add_block(edit schedule, @charges, turn.request)

    if has_block {
      // A refund can leave a block part filled.
      drawn = @charges.serve(turn.request, block_minutes - so_far % block_minutes)
      if drawn.guaranteed > 0 and drawn.extra > 0 { topped_up.push(turn.request) }
    } else {
      queue.refused.push(queue.wants.pop_front() else panic("the turn was this want's"))
    }

    if queue.next_turn(@charges, turn.client) is some(next) { turns.push(next, comes_first) }
  }

  topped_up
}
