// The search for room in a week that has booked work, in that week's turns (see search.stet). It
// uses idle time if it can, then moves as few booked blocks as it can, and only then takes a block
// whose turn hasn't come.
part booked_chains, booked_takeovers

import ../charges { Charges }
import ../cover
import ../schedule { Held, Schedule }
import ../spans { Span }
import ../stakes { Stake, Stakes, free, rehearsed }
import ../tiers { Tier }
import ../timetable { Stretch }

pub type BookedSearch {
  stakes: Frozen<Stakes>,
  purpose: Purpose,

  // The highest level at which a search has failed from each request, and each particular swap.
  // Remembering them keeps a crowded week fast.
  stuck: List<Int>,
  stuck_swaps: Map<Swap, Int> = Map(),
}

// What room is being made for, which decides how far booked work has to give way.
type Purpose = prepaid | extras | tidying

// Tidying moves a booked block only to another that was booked for the same request.
fn Purpose.may_move(self, block: Held, schedule: Schedule) -> Bool {
  self is not :tidying or not schedule.is_as_booked(block)
}

// To sell extras, booked work moves only out of a usual block. Sliding whole rows of it along, for
// a block between those, takes far longer than it's worth.
fn Purpose.makes_way(self, block: Held, wanted: Stretch, schedule: Schedule) -> Bool {
  self is not :extras
    or schedule.table.diaries[wanted.assistant].has_start(wanted.span.start)
    or not schedule.is_as_booked(block)
}

pub fn BookedSearch.new(take stakes: Stakes, tier: Tier, request_count: Size) -> BookedSearch {
  BookedSearch {
    stakes: Frozen.of(stakes),
    purpose: if tier is :extra { :extras } else { :prepaid },
    stuck: List.filled(request_count, free - 1),
  }
}

// This takes any block that's neither booked nor paid for, as if it were idle.
pub fn BookedSearch.for_tidying(request_count: Size) -> BookedSearch {
  BookedSearch {
    stakes: Frozen.of(Stakes.all_free(request_count)),
    purpose: :tidying,
    stuck: List.filled(request_count, free - 1),
  }
}

// Gives the request one more block. Others may move, but keep as many as they've paid for.
pub fn BookedSearch.add(
  edit self,
  edit schedule: Schedule,
  charges: Charges,
  request: Size,
) -> Bool {
  claim schedule.table == old schedule.table
  claim if result {
    request < schedule.held.size
      and schedule.held[request] > (old schedule.held)[request]
      and charges.fit_in(schedule.held, :extra)
  } else {
    schedule == old schedule
  }

  had = schedule.held[request]
  if not @place(edit schedule, charges, request) { return false }
  if schedule.held[request] <= had or not charges.have_blocks(schedule.held) {
    panic("a search takes only blocks that aren't paid for")
  }

  true
}

// Finds other time for a request that has just lost a block. Others may still be short of one too.
pub fn BookedSearch.relocate(
  edit self,
  edit schedule: Schedule,
  charges: Charges,
  request: Size,
) -> Bool {
  claim schedule.table == old schedule.table and (result or schedule == old schedule)

  @take_cheapest(edit schedule, charges, Asker { request }) is not none
}

// Adds a block to those that the request has, or places them all again if that costs less.
fn BookedSearch.place(edit self, edit schedule: Schedule, charges: Charges, request: Size) -> Bool {
  claim schedule.table == old schedule.table and (result or schedule == old schedule)

  if not cover.may_be_in_own_way(schedule, request) {
    return @take_cheapest(edit schedule, charges, Asker { request }) is not none
  }

  var added = copy schedule
  cost = @take_cheapest(edit added, charges, Asker { request })
  if cost != Cost {}
      and @placed_again(schedule, charges, request) is some((tried, other_cost))
      and (cost is not some(to_beat) or other_cost < to_beat) {
    schedule = tried
    return true
  }

  schedule = added
  cost is not none
}

// Returns the schedule with all of a call's blocks placed again, and one more, and what that costs.
fn BookedSearch.placed_again(
  self,
  before: Schedule,
  charges: Charges,
  request: Size,
) -> (Schedule, Cost)? {
  claim if result is some((tried, _)) { tried.table == before.table }

  var schedule = copy before, trial = copy self, cost = Cost {}
  is_placed = cover.place_again(edit schedule, request, (edit tried, until) => {
    more = trial.take_cheapest(edit tried, charges, Asker { request, until }) else return false
    cost = cost.plus(more)
    true
  })

  if not is_placed { return none }
  kept = cover.blocks_of(schedule, request)
  moves = cover.blocks_of(before, request)
    .count(place => before.is_as_booked(Held { request, place }) and not kept.has(place))
  (schedule, cost.plus(Cost { moves }))
}

// Gives the asker a block by the cheapest chain or takeover, and returns what that cost.
fn BookedSearch.take_cheapest(
  edit self,
  edit schedule: Schedule,
  charges: Charges,
  asker: Asker,
) -> Cost? {
  claim schedule.table == old schedule.table and (result is not none or schedule == old schedule)

  attempt = Attempt { schedule, charges, asker, level: rehearsed }
  chain = @cheapest_chain(asker.request, attempt)
  to_beat = chain?.cost else Cost { level: rehearsed }
  if to_beat != Cost {} and @cheapest_takeover(attempt, to_beat) is some((tried, cost)) {
    schedule = tried
    return cost
  }

  (try chain).make(edit schedule)
  to_beat
}

// The level of the best block that's lost, and how many are lost and how many booked ones move.
data Cost { level: Int = free, losses: Int = 0, moves: Int = 0 }

Cost is Ordered

fn Cost.of_loss(level: Int) -> Cost { Cost { level, losses: Int(level > free) } }

fn Cost.plus(self, more: Cost) -> Cost {
  Cost { level: max(@level, more.level), losses: @losses + more.losses, moves: @moves + more.moves }
}

// The request that room is being made for. While a call is placed again, its block has to end by
// `until`.
data Asker { request: Size, until: Moment? = none }

// The week as it stands, who is asking, and the highest level of the blocks that may be taken.
data Attempt { schedule: read Schedule, charges: read Charges, asker: Asker, level: Int }

fn Attempt.time_left(self, request: Size) -> List<Stretch> {
  cover.time_left(@schedule, request, if request == @asker.request { @asker.until } else { none })
}

// Returns the stake in the request's last block, if the search may take a block of theirs.
fn BookedSearch.stake_in(self, request: Size, attempt: Attempt) -> Stake? {
  @stake_at(request, attempt.schedule.held[request] - 1, attempt)
}

// The same, for the request's block of this number, counting from 0.
fn BookedSearch.stake_at(self, request: Size, number: Int, attempt: Attempt) -> Stake? {
  is_paid = attempt.charges.served[request].total() > number * attempt.charges.week.block_minutes

  // A trial mustn't take back the block that it has just given the asker.
  if is_paid or attempt.asker.request == request { return none }
  stake = @stakes.in_block(request, number)
  if stake.level <= attempt.level { stake } else { none }
}
