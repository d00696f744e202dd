// Makes room for one more block in a week that has booked work. It uses idle time if it can, then
// moves as few booked blocks as it can, and only then takes a block whose turn hasn't come.
part runs

import ./schedule { Schedule, Held }
import ./charges { Charges }
import ./cover
import ./spans { Span }
import ./tiers { Tier }
import ./timetable { Stretch }

// What it would cost to take a block that isn't paid for yet. A search at one level may take any
// block of that level or a lower one, and prefers the least.
pub data Stake { level: Int = free, urgency: Int = 0 }

pub Stake is Ordered

// A search at this level costs nobody a block.
const free = 0

// The level of a block that a rehearsal has given to new work. Only the whole of it can be taken,
// as the usual blocks are shared before any calls.
const rehearsed = 100

pub type Room {
  stakes: Frozen<List<List<Stake>>>,             // For each request's blocks.
  unlisted: Stake = Stake { level: rehearsed },  // For any more blocks than those.
  moves_booked: Bool = true,
  is_for_extras: Bool = false,
  levels: List<Int>,  // Those that are worth a search, lowest first.
  asker: Size? = none,  // A trial mustn't take back the block that it has just given this request.
  until: Moment? = none,  // When the asker's block has to end, while a call's are placed again.

  // The highest level at which a search has failed from each request, and each particular swap.
  // Remembering them keeps a crowded week fast.
  stuck: List<Int>,
  stuck_swaps: Map<Swap, Int> = Map(),
}

pub fn Room.new(take stakes: List<List<Stake>>, tier: Tier) -> Room {
  var levels = Set.of([free, rehearsed])
  for theirs in stakes {
    for stake in theirs { levels.add(stake.level) }
  }

  Room {
    is_for_extras: tier is :extra,
    levels: levels.keys().sorted(),
    stuck: List.filled(stakes.size, free - 1),
    stakes: Frozen.of(stakes),
  }
}

// This takes any block that's neither booked nor paid for, as if it were idle. It moves a booked
// block only to another that was booked for the same request.
pub fn Room.for_new_work(request_count: Size) -> Room {
  Room {
    stakes: Frozen.of(List.filled(request_count, List<Stake>())),
    unlisted: Stake {},
    moves_booked: false,
    levels: [free],
    stuck: List.filled(request_count, free - 1),
  }
}

// Gives the request one more block. Others may move, but keep as many as they've paid for.
pub fn Room.make(edit self, edit schedule: Schedule, charges: Charges, request: Size) -> Bool {
  claim schedule.table == old schedule.table
  claim if result {
    request < schedule.held.size
      and schedule.held[request] > (old schedule.held)[request]
      and charges.fit_in(schedule.held, :extra)
  } else {
    schedule == old schedule
  }

  had = schedule.held[request]
  if not @place(edit schedule, charges, request) { return false }
  if schedule.held[request] <= had or not charges.have_blocks(schedule.held) {
    panic("a search takes only blocks that aren't paid for")
  }

  true
}

// The same, for a schedule in which others may be short of a block too.
pub fn Room.place(edit self, edit schedule: Schedule, charges: Charges, request: Size) -> Bool {
  claim schedule.table == old schedule.table and (result or schedule == old schedule)

  @asker = request
  if schedule.table.calls[request] is none or not @moves_booked {
    return @take_cheapest(edit schedule, charges, request) is not none
  }

  var added = copy schedule
  cost = @take_cheapest(edit added, charges, request)
  if cost != Cost {}
      and @placed_again(schedule, charges, request) is some((tried, other_cost))
      and (cost is not some(to_beat) or other_cost < to_beat) {
    schedule = tried
    return true
  }

  schedule = added
  cost is not none
}

// Returns the schedule with all of a call's blocks placed again, and one more, and what that costs.
fn Room.placed_again(self, before: Schedule, charges: Charges, request: Size) -> (Schedule, Cost)? {
  claim if result is some((tried, _)) { tried.table == before.table }

  var schedule = copy before, room = copy self, cost = Cost {}
  for until in try cover.start_over(edit schedule, request) {
    room.until = until
    cost = cost.plus(try room.take_cheapest(edit schedule, charges, request))
  }

  kept = cover.blocks_of(schedule, request)
  moves = cover.blocks_of(before, request)
    .count(place => before.is_as_booked(Held { request, place }) and not kept.has(place))
  (schedule, cost.plus(Cost { moves }))
}

// Gives the request a block by the cheapest chain or run, and returns what that cost.
fn Room.take_cheapest(
  edit self,
  edit schedule: Schedule,
  charges: Charges,
  request: Size,
) -> Cost? {
  claim schedule.table == old schedule.table and (result is not none or schedule == old schedule)

  chain = @cheapest_chain(schedule, charges, request, rehearsed)
  to_beat = chain?.cost else Cost { level: rehearsed }
  if to_beat != Cost {}
      and @cheapest_run(schedule, charges, request, to_beat) is some((tried, cost)) {
    schedule = tried
    return cost
  }

  for move in try chain?.moves { schedule.pin(move.request, move.place) }

  to_beat
}

// Each move but the last takes the block of the next one's request.
data Chain { moves: List<Held>, cost: Cost }

// The level of the best block that's lost, and how many are lost and how many booked ones move.
data Cost { level: Int = free, losses: Int = 0, moves: Int = 0 }

Cost is Ordered

fn Cost.of_loss(level: Int) -> Cost { Cost { level, losses: Int(level > free) } }

fn Room.cheapest_chain(
  edit self,
  schedule: Schedule,
  charges: Charges,
  request: Size,
  highest: Int,
) -> Chain? {
  for level in copy @levels {
    if level > highest or @stuck[request] >= level { continue }
    if @chain_at(Search { schedule, charges, level }, request) is some(chain) { return chain }
  }

  none
}

// The week as it stands, and the level of the blocks that may be taken.
data Search { schedule: read Schedule, charges: read Charges, level: Int }

// A new block, and the only one that it displaces. What's left for that one depends on the time
// between its neighbors, which earlier moves may have changed.
data Swap { place: Stretch, lost: Stretch, hole: Span, is_from_call: Bool }

// A block that's displaced only in part may slide along, though its request has room nowhere else.
fn Swap.is_shift(self) -> Bool { @place != @lost }

// What's open to such a block, or to a call's, isn't open to the request's other blocks.
fn Swap.is_particular(self) -> Bool { @is_shift() or @is_from_call }

// The request of the step at `parent` makes this swap.
data Cause { parent: Size, swap: Swap }

// `request` needs a block. Unless it's the one that asked, that's because of `cause`.
data Step { request: Size, booked_moves: Int = 0, cause: Cause? = none }

// The steps of one search. It's breadth first in the booked blocks that they move, and other work
// moves for nothing.
type Trail {
  steps: List<Step>,
  waiting: Deque<Size>,
  fewest_moves: List<Int>,    // For each request, to displace one of its blocks whole.
  is_searched: List<Bool>,    // For each request, whether a step has searched all of its time.
  swaps: Set<Swap> = Set(),   // The particular ones that have a step.
  scanned: List<List<Span>>,  // For each assistant, the time that steps have searched.
}

fn Trail.new(request: Size, schedule: Schedule) -> Trail {
  request_count = schedule.held.size
  var fewest_moves = List.filled(request_count, Int.max_value())
  fewest_moves[request] = 0
  is_searched = List.filled_by(request_count, other => other == request)
  Trail {
    steps: [Step { request }],
    waiting: Deque<Size>.of([0]),
    fewest_moves,
    is_searched,
    scanned: List.filled(schedule.diaries.size, List<Span>()),
  }
}

// Adds a step for a displaced request, unless one that's as good has been added.
fn Trail.displace(edit self, request: Size, cause: Cause, search: Search) {
  // Nothing is gained by taking its own block, and a call would be left no time for that one.
  if request == @steps[cause.parent].request and not cause.swap.is_shift() { return }
  so_far = @steps[cause.parent].booked_moves
  if not cause.swap.is_particular() and @fewest_moves[request] <= so_far { return }
  is_booked = search.schedule.table.agreed.is_booked(request, cause.swap.lost)
  booked_moves = so_far + Int(is_booked)
  if cause.swap.is_particular() {
    if @swaps.has(cause.swap) { return }
    @swaps.add(cause.swap)
  } else {
    if @fewest_moves[request] <= booked_moves { return }
    @fewest_moves[request] = booked_moves
  }

  if is_booked { @waiting.push_back(@steps.size) } else { @waiting.push_front(@steps.size) }
  @steps.push(Step { request, booked_moves, cause })
}

// Returns the stretches that may show the step at `last` something new, and notes them as scanned.
// Many requests share their time, and only a shift can open up more of it.
fn Trail.unscanned(edit self, stretches: [Stretch], last: Size) -> List<Stretch> {
  var touched = List<Size>(), shifted = List<Size>(), at = last, left = List<Stretch>()
  while @steps[at].cause is some(cause) {
    touched.push_unique(cause.swap.place.assistant)
    if cause.swap.is_shift() { shifted.push_unique(cause.swap.place.assistant) }
    at = cause.parent
  }

  for stretch in stretches {
    edit scanned = @scanned[stretch.assistant]
    if not shifted.has(stretch.assistant) and scanned.any(span => span.covers(stretch.span)) {
      continue
    }

    // A block that the chain has placed can't be displaced again, so this scan won't see all of it.
    if not touched.has(stretch.assistant) { scanned.push(stretch.span) }
    left.push(stretch)
  }

  left
}

fn Room.chain_at(edit self, search: Search, request: Size) -> Chain? {
  var trail = Trail(request, search.schedule)
  while trail.waiting.pop_front() is some(at) {
    if @try_step(at, edit trail, search) is some(chain) { return chain }
  }

  for step in trail.steps {
    if search.schedule.table.calls[step.request] is not none { continue }
    @stuck[step.request] = max(@stuck[step.request], search.level)
  }

  for swap in trail.swaps { @stuck_swaps[swap] = search.level }

  none
}

// Ends the chain if the step's request can have a block that's idle or may be taken. Otherwise,
// adds a step for each block that it could displace.
fn Room.try_step(self, at: Size, edit trail: Trail, search: Search) -> Chain? {
  var least: (Stake, Stretch)? = none
  table = search.schedule.table
  for stretch in @stretches_for(at, edit trail, search) {
    pieces = search.pieces_in(stretch, trail.steps, at)
    if search.idle_place(stretch, pieces) is some(place) { return trail.chain_to(at, place, free) }
    for number, piece in pieces {
      holder = piece.holder else continue
      hole = search.between(number - 1, number + 1, pieces, stretch) else continue
      for found in starts_over(piece.span, hole) {
        start = found else continue
        place = Stretch { ..stretch, span: Span { start, end: start + table.block_length } }
        lost = Stretch { ..stretch, span: piece.span }
        swap = Swap { place, lost, hole, is_from_call: table.calls[holder] is not none }
        if swap.is_shift() and search.level == rehearsed { continue }
        if @stake_in(holder, search) is some(stake) {
          if not @may_move(holder, swap.lost, search) { continue }
          if least is not some((best, _)) or stake < best { least = (stake, place) }
        } else if @makes_way(Held { request: holder, place: swap.lost }, place, search)
            and not @is_stuck(holder, swap, search.level) {
          trail.displace(holder, Cause { parent: at, swap }, search)
        }
      }
    }
  }

  (stake, place) = try least
  trail.chain_to(at, place, stake.level)
}

// Returns the time that's worth searching for the step at `at`.
fn Room.stretches_for(self, at: Size, edit trail: Trail, search: Search) -> List<Stretch> {
  table = search.schedule.table
  request = trail.steps[at].request
  stretches = table.openings[request].stretches
  swap = trail.steps[at].cause?.swap else return @time_left(request, search.schedule)
  if not @may_move(request, swap.lost, search) {
    return cover.uncovered(table.agreed.booked[request], trail.call_blocks(at, search.schedule))
  }

  if swap.is_from_call {
    return trail.unscanned(cover.uncovered(stretches, trail.call_blocks(at, search.schedule)), at)
  }

  if not replace(edit trail.is_searched[request], true) and @stuck[request] < search.level {
    return trail.unscanned(stretches, at)
  }

  // Only the time around the displaced block and its neighbors is different from the last time.
  reach = 2 * table.block_length
  around = Span { start: swap.lost.span.start - reach, end: swap.lost.span.end + reach }
  stretches.filter_map(stretch => {
    if stretch.assistant != swap.lost.assistant { return none }
    Stretch { ..stretch, span: try stretch.span.shared_with(around) }
  })
}

fn Room.time_left(self, request: Size, schedule: Schedule) -> List<Stretch> {
  cover.time_left(schedule, request, if @asker == request { @until } else { none })
}

// If the step at `last` is a call's, returns its blocks after the moves that lead there.
fn Trail.call_blocks(self, last: Size, schedule: Schedule) -> List<Stretch> {
  request = @steps[last].request
  if schedule.table.calls[request] is none { return [] }
  var blocks = cover.blocks_of(schedule, request), at = last
  while @steps[at].cause is some(cause) {
    if @steps[at].request == request { blocks.retain(block => block != cause.swap.lost) }
    at = cause.parent
    if @steps[at].request == request { blocks.push(cause.swap.place) }
  }

  blocks
}

fn Room.may_move(self, request: Size, place: Stretch, search: Search) -> Bool {
  @moves_booked or not search.schedule.is_as_booked(Held { request, place })
}

// To sell extras, booked work moves only out of a usual block. Sliding whole rows of it along, for
// a block between those, takes far longer than it's worth.
fn Room.makes_way(self, block: Held, wanted: Stretch, search: Search) -> Bool {
  not @is_for_extras
    or search.schedule.table.diaries[wanted.assistant].has_start(wanted.span.start)
    or not search.schedule.is_as_booked(block)
}

fn Room.is_stuck(self, request: Size, swap: Swap, level: Int) -> Bool {
  if not swap.is_particular() { return @stuck[request] >= level }
  @stuck_swaps.get(swap) is some(failed) and failed >= level
}

// Returns the stake in the request's last block, if the search may take a block of theirs.
fn Room.stake_in(self, request: Size, search: Search) -> Stake? {
  @stake_at(request, search.schedule.held[request] - 1, search)
}

// The same, for the request's block of this number, counting from 0.
fn Room.stake_at(self, request: Size, number: Int, search: Search) -> Stake? {
  is_paid = search.charges.served[request].total() > number * search.charges.week.block_minutes
  if is_paid or @asker == request { return none }
  stake = @stakes[request].get(number) else @unlisted
  if stake.level <= search.level { stake } else { none }
}

// Returns the moves that end with the step at `last` taking this place, at this level.
fn Trail.chain_to(self, last: Size, place: Stretch, level: Int) -> Chain {
  var moves: List<Held> = [Held { request: @steps[last].request, place }], at = last
  while @steps[at].cause is some(cause) {
    moves.push(Held { request: @steps[cause.parent].request, place: cause.swap.place })
    at = cause.parent
  }

  cost = Cost { ..Cost.of_loss(level), moves: @steps[last].booked_moves }
  Chain { moves: moves.reversed(), cost }
}

// A block of work. It has no holder if it can't be displaced.
data Piece { span: Span, holder: Size? }

// Returns the work that would overlap the stretch, after the moves that lead to the step at `last`.
fn Search.pieces_in(self, stretch: Stretch, steps: [Step], last: Size) -> List<Piece> {
  var pieces = List<Piece>(), at = last
  blocks = @schedule.diaries[stretch.assistant].blocks_in(stretch.span)
  pieces.reserve(blocks.size)
  for block in blocks {
    if @schedule.request_in(block) is some(holder) {
      pieces.push(Piece { span: block.span, holder })
    }
  }

  while steps[at].cause is some(cause) {
    at = cause.parent
    if cause.swap.place.assistant != stretch.assistant { continue }
    pieces.retain(piece => piece.span != cause.swap.lost.span)
    if cause.swap.place.span.overlaps(stretch.span) {
      before = pieces.count(piece => piece.span.start < cause.swap.place.span.start)
      pieces.insert(before, Piece { span: cause.swap.place.span, holder: none })
    }
  }

  pieces
}

// Returns the stretch's time between the pieces at two positions, if a block fits in it.
fn Search.between(self, before: Int, after: Int, pieces: [Piece], stretch: Stretch) -> Span? {
  start = pieces.get(before)?.span.end else stretch.span.start
  end = pieces.get(after)?.span.start else stretch.span.end
  if end - start >= @schedule.table.block_length { Span { start, end } } else { none }
}

// Returns the first idle block. It's one of the usual ones, unless that would leave room for fewer.
fn Search.idle_place(self, stretch: Stretch, pieces: [Piece]) -> Stretch? {
  length = @schedule.table.block_length
  for after in 0..=pieces.size {
    gap = @between(after - 1, after, pieces, stretch) else continue
    left_over = gap.length() - gap.length().round_down(length)
    usual = @schedule.table.diaries[stretch.assistant].blocks_in(gap)
      .first_where(block => gap.start <= block.span.start <= gap.start + left_over)
    return Stretch {
      ..stretch,
      span: usual?.span else Span { start: gap.start, end: gap.start + length },
    }
  }

  none
}

// Returns the starts of the blocks that would displace just this piece: its own, and the earliest
// and the latest.
fn starts_over(piece: Span, hole: Span) -> [Moment?; 3] {
  own = piece.start
  last = hole.end - piece.length()
  [
    if hole.start <= own <= last { own } else { none },
    if hole.start != own { hole.start } else { none },
    if last != own and last != hole.start { last } else { none },
  ]
}
