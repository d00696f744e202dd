// Decides how much each request gets. Clients take turns for one block at a time, and a tier is
// finished before the next begins. A block that was won may move, but only a higher tier can take
// it away. Booked work holds its blocks from the start, but hasn't won them until its turn comes.
part rounds, second_share

import ./agreed { Agreed }
import ./charges { Charges }
import ./cover
import ./schedule { Schedule }
import ./search { Search }
import ./search/booked_week { BookedSearch }
import ./search/finished_week { has_no_room, reclaim }
import ./search/fresh_week { FreshSearch }
import ./stakes { Stakes }
import ./tidy { tidy }
import ./tiers { Tier }
import ./timetable { Timetable }
import ./turns {
  Queue, Standing, Turn, Want, client_queues, comes_first, most_urgent_first, next_want,
}
import ./week { Request, Week }

// Returns the minutes that each request is served. `schedule` ends up with the blocks for them.
pub fn share(week: Week, edit schedule: Schedule) -> Charges {
  proved require week.has_distinct_names() and schedule.held.size == week.requests.size
  claim if succeeds {
    result.week == week and week.term() returns term and result.term == term
  }

  claim if week.term() succeeds and week.span() succeeds { succeeds }
  claim schedule.table == old schedule.table
  claim if succeeds { agree(result, schedule) and is_full(result, schedule) }

  order = most_urgent_first(week, schedule.table.deadlines)
  term = week.term()
  table = copy schedule.table
  var charges = Charges(week, term), highest = Tier.guaranteed
  pay_for_begun(edit charges, schedule, order)

  // Each pass after the first keeps all that the higher tiers have. In its own it has another
  // block, or has swapped a topped-up one for one with a better claim.
  loop {
    invariant schedule.table == old schedule.table and charges.fit_in(schedule.held, :extra)

    var shares = Shares { queues: client_queues(charges, table, order, highest), charges }
    shares.drop_unwanted(edit schedule, :extra)
    for tier in Tier.all[Int(highest)..] { shares.serve_tier(tier, edit schedule) }
    charges = take shares.charges
    drop_unpaid(charges, edit schedule)
    if table.agreed.has_booked() { tidy(edit schedule, charges) }
    schedule.lay_out(week.requests)

    claimants =
      order.sorted_by(request => Int(next_want(charges, table.agreed, request).standing(week)))
    highest = reclaim_highest(edit charges, edit schedule, claimants) else return charges
    charges.refund_below(highest)
    charges.refund_unheld(schedule.held)
    pay_for_begun(edit charges, schedule, order)
  }
}

// Each request has just the blocks that its minutes take.
pub spec fn agree(charges: Charges, schedule: Schedule) -> Bool {
  charges.fit_in(schedule.held, :extra)
    and every request, count in schedule.held { count == charges.blocks_for(request) }
}

// No request that waits in a tier has room in time that's idle, or that only lower tiers need.
pub spec fn is_full(charges: Charges, schedule: Schedule) -> Bool {
  every tier: Tier {
    every request in 0..charges.served.size { has_no_room(charges, schedule, request, tier) }
  }
}

// Work that has begun draws before any other does, and draws the same minutes again after a refund.
fn pay_for_begun(edit charges: Charges, schedule: Schedule, order: [Size]) {
  proved require charges.fit_in(schedule.held, :extra)
  claim carries_on(charges, schedule, old charges, schedule)

  for request in order {
    want = Want { request, minutes: schedule.table.agreed.begun_minutes[request], is_booked: true }
    if want.minutes > 0 { _ = charges.serve(request, want.room_in(schedule, charges)) }
  }
}

fn drop_unpaid(charges: Charges, edit schedule: Schedule) {
  proved require charges.fit_in(schedule.held, :extra)
  claim schedule.table == old schedule.table and agree(charges, schedule)

  schedule.keep_only(charges.blocks_paid_for())
}

// Returns the highest tier that had any time to reclaim.
fn reclaim_highest(edit charges: Charges, edit schedule: Schedule, order: [Size]) -> Tier? {
  proved require every request in 0..charges.served.size { order.has(request) }
  proved require charges.fit_in(schedule.held, :extra)
  claim charges.week == old charges.week and charges.term == old charges.term
  claim schedule.table == old schedule.table
  claim if result is some(tier) {
    charges.fit_but_for_top_ups(schedule.held, tier)
  } else {
    identical(charges, old charges) and schedule == old schedule and is_full(charges, schedule)
  }

  for at, tier in Tier.all {
    invariant every higher: Tier {
      every request in 0..charges.served.size {
        Int(higher) >= at or has_no_room(charges, schedule, request, higher)
      }
    }

    if reclaim(edit charges, edit schedule, tier, order) { return tier }
  }

  none
}

// What each request has been served so far, and what each client still wants.
type Shares { charges: Charges, queues: List<Queue> }

// It's still the same week, and every minute that's served has a block.
spec fn carries_on(
  charges: Charges,
  schedule: Schedule,
  earlier: Charges,
  before: Schedule,
) -> Bool {
  charges.week == earlier.week
    and charges.term == earlier.term
    and schedule.table == before.table
    and charges.fit_in(schedule.held, :extra)
}

fn Shares.serve_tier(edit self, tier: Tier, edit schedule: Schedule) {
  proved require @charges.fit_in(schedule.held, :extra)
  claim carries_on(@charges, schedule, old @charges, old schedule)

  if schedule.table.is_aligned and @charges.week.replan is none {
    // No cut could help anybody, so there's nothing to rehearse or to try again.
    _ = @take_usual_turns(Round { tier, standing: :rest }, edit schedule)
  } else if @may_have_booked_below(tier, schedule.table.agreed) {
    @keep_better_share(tier, edit schedule)
  } else {
    _ = @play_rounds(tier, edit schedule, :extra)
  }
}
