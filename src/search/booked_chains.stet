// Finds a chain of moves, in which each block displaces just one other.
part of booked_week

// Each move but the last takes the block of the next one's request.
data Chain { moves: List<Held>, cost: Cost }

// Nothing proves that a chain's places suit their requests, so that's checked as it's made.
fn Chain.make(self, edit schedule: Schedule) {
  claim schedule.table == old schedule.table

  for move in @moves {
    if not schedule.table.is_open_to(move.request, move.place) {
      panic("each move is to open time")
    }

    schedule.cut(move.request, move.place)
  }
}

// Returns a chain that gives the request a block, at the lowest level that has one.
fn BookedSearch.cheapest_chain(edit self, request: Size, attempt: Attempt) -> Chain? {
  for level in copy @stakes.levels {
    if level > attempt.level or @stuck[request] >= level { continue }
    if @chain_at(Attempt { ..attempt, level }, request) is some(chain) { return chain }
  }

  none
}

// A new block, and the only one that it displaces. What's left for that one depends on the time
// between its neighbors, which earlier moves may have changed.
data Swap { place: Stretch, lost: Stretch, hole: Span, does_interfere: Bool }

// A block that's displaced only in part may slide along, though its request has room nowhere else.
fn Swap.is_shift(self) -> Bool { @place != @lost }

// What's open to such a block, or to one that interferes with its request's others, isn't open to
// those others.
fn Swap.is_particular(self) -> Bool { @is_shift() or @does_interfere }

// The request of the step at `parent` makes this swap.
data Cause { parent: Size, swap: Swap }

// `request` needs a block. Unless it's the one that asked, that's because of `cause`.
data Step { request: Size, booked_moves: Int = 0, cause: Cause? = none }

// The steps of one search. It's breadth first in the booked blocks that they move, and other work
// moves for nothing.
type Trail {
  steps: List<Step>,
  waiting: Deque<Size>,
  fewest_moves: List<Int>,    // For each request, to displace one of its blocks whole.
  is_searched: List<Bool>,    // For each request, whether a step has searched all of its time.
  swaps: Set<Swap> = Set(),   // The particular ones that have a step.
  scanned: List<List<Span>>,  // For each assistant, the time that steps have searched.
}

fn Trail.new(request: Size, schedule: Schedule) -> Trail {
  request_count = schedule.held.size
  var fewest_moves = List.filled(request_count, Int.max_value())
  fewest_moves[request] = 0
  is_searched = List.filled_by(request_count, other => other == request)
  Trail {
    steps: [Step { request }],
    waiting: Deque<Size>.of([0]),
    fewest_moves,
    is_searched,
    scanned: List.filled(schedule.diaries.size, List<Span>()),
  }
}

// Adds a step for a displaced request, unless one that's as good has been added.
fn Trail.displace(edit self, request: Size, cause: Cause, attempt: Attempt) {
  // Nothing is gained by taking its own block, and a call would be left no time for that one.
  if request == @steps[cause.parent].request and not cause.swap.is_shift() { return }
  so_far = @steps[cause.parent].booked_moves
  if not cause.swap.is_particular() and @fewest_moves[request] <= so_far { return }
  is_booked = attempt.schedule.table.agreed.is_booked(request, cause.swap.lost)
  booked_moves = so_far + Int(is_booked)
  if cause.swap.is_particular() {
    if @swaps.has(cause.swap) { return }
    @swaps.add(cause.swap)
  } else {
    if @fewest_moves[request] <= booked_moves { return }
    @fewest_moves[request] = booked_moves
  }

  if is_booked { @waiting.push_back(@steps.size) } else { @waiting.push_front(@steps.size) }
  @steps.push(Step { request, booked_moves, cause })
}

// Returns the stretches that may show the step at `last` something new, and notes them as scanned.
// Many requests share their time, and only a shift can open up more of it.
fn Trail.unscanned(edit self, stretches: [Stretch], last: Size) -> List<Stretch> {
  var touched = List<Size>(), shifted = List<Size>(), at = last, left = List<Stretch>()
  while @steps[at].cause is some(cause) {
    touched.push_unique(cause.swap.place.assistant)
    if cause.swap.is_shift() { shifted.push_unique(cause.swap.place.assistant) }
    at = cause.parent
  }

  for stretch in stretches {
    edit scanned = @scanned[stretch.assistant]
    if not shifted.has(stretch.assistant) and scanned.any(span => span.covers(stretch.span)) {
      continue
    }

    // A block that the chain has placed can't be displaced again, so this scan won't see all of it.
    if not touched.has(stretch.assistant) { scanned.push(stretch.span) }
    left.push(stretch)
  }

  left
}

fn BookedSearch.chain_at(edit self, attempt: Attempt, request: Size) -> Chain? {
  var trail = Trail(request, attempt.schedule)
  while trail.waiting.pop_front() is some(at) {
    if @try_step(at, edit trail, attempt) is some(chain) { return chain }
  }

  for step in trail.steps {
    if attempt.schedule.table.calls.blocks_interfere(step.request) { continue }
    @stuck[step.request] = max(@stuck[step.request], attempt.level)
  }

  for swap in trail.swaps { @stuck_swaps[swap] = attempt.level }

  none
}

// Ends the chain if the step's request can have a block that's idle or may be taken. Otherwise,
// adds a step for each block that it could displace.
fn BookedSearch.try_step(self, at: Size, edit trail: Trail, attempt: Attempt) -> Chain? {
  var least: (Stake, Stretch)? = none
  table = attempt.schedule.table
  for stretch in @stretches_for(at, edit trail, attempt) {
    pieces = attempt.pieces_in(stretch, trail.steps, at)
    if attempt.idle_place(stretch, pieces) is some(place) { return trail.chain_to(at, place, free) }
    for number, piece in pieces {
      holder = piece.holder else continue
      hole = attempt.between(number - 1, number + 1, pieces, stretch) else continue
      lost = Stretch { ..stretch, span: piece.span }
      block = Held { request: holder, place: lost }
      does_interfere = table.calls.blocks_interfere(holder)
      at_stake = @stake_in(holder, attempt)
      for found in starts_over(piece.span, hole) {
        start = found else continue
        place = Stretch { ..stretch, span: Span { start, end: start + table.block_length } }
        swap = Swap { place, lost, hole, does_interfere }
        if swap.is_shift() and attempt.level == rehearsed { continue }
        if at_stake is some(stake) {
          if not @purpose.may_move(block, attempt.schedule) { continue }
          if least is not some((best, _)) or stake < best { least = (stake, place) }
        } else if @purpose.makes_way(block, place, attempt.schedule)
            and not @is_stuck(holder, swap, attempt.level) {
          trail.displace(holder, Cause { parent: at, swap }, attempt)
        }
      }
    }
  }

  (stake, place) = try least
  trail.chain_to(at, place, stake.level)
}

// Returns the time that's worth searching for the step at `at`.
fn BookedSearch.stretches_for(
  self,
  at: Size,
  edit trail: Trail,
  attempt: Attempt,
) -> List<Stretch> {
  table = attempt.schedule.table
  request = trail.steps[at].request
  stretches = table.openings[request].stretches
  swap = trail.steps[at].cause?.swap else return attempt.time_left(request)
  if not @purpose.may_move(Held { request, place: swap.lost }, attempt.schedule) {
    booked = table.agreed.booked[request]
    return cover.time_left_after(attempt.schedule, request, trail.moves_of(at), booked)
  }

  if swap.does_interfere {
    left = cover.time_left_after(attempt.schedule, request, trail.moves_of(at), stretches)
    return trail.unscanned(left, at)
  }

  if not replace(edit trail.is_searched[request], true) and @stuck[request] < attempt.level {
    return trail.unscanned(stretches, at)
  }

  // Only the time around the displaced block and its neighbors is different from the last time.
  reach = 2 * table.block_length
  around = Span { start: swap.lost.span.start - reach, end: swap.lost.span.end + reach }
  stretches.filter_map(stretch => {
    if stretch.assistant != swap.lost.assistant { return none }
    Stretch { ..stretch, span: try stretch.span.shared_with(around) }
  })
}

// Returns what the moves that lead to the step at `last` do to its request's blocks.
fn Trail.moves_of(self, last: Size) -> cover.Moves {
  request = @steps[last].request
  var moves = cover.Moves {}, at = last
  while @steps[at].cause is some(cause) {
    if @steps[at].request == request { moves.lost.push(cause.swap.lost) }
    at = cause.parent
    if @steps[at].request == request { moves.gained.push(cause.swap.place) }
  }

  moves
}

fn BookedSearch.is_stuck(self, request: Size, swap: Swap, level: Int) -> Bool {
  if not swap.is_particular() { return @stuck[request] >= level }
  @stuck_swaps.get(swap) is some(failed) and failed >= level
}

// Returns the moves that end with the step at `last` taking this place, at this level.
fn Trail.chain_to(self, last: Size, place: Stretch, level: Int) -> Chain {
  var moves: List<Held> = [Held { request: @steps[last].request, place }], at = last
  while @steps[at].cause is some(cause) {
    moves.push(Held { request: @steps[cause.parent].request, place: cause.swap.place })
    at = cause.parent
  }

  cost = Cost { ..Cost.of_loss(level), moves: @steps[last].booked_moves }
  Chain { moves: moves.reversed(), cost }
}

// A block of work. It has no holder if it can't be displaced.
data Piece { span: Span, holder: Size? }

// Returns the work that would overlap the stretch, after the moves that lead to the step at `last`.
fn Attempt.pieces_in(self, stretch: Stretch, steps: [Step], last: Size) -> List<Piece> {
  var pieces = List<Piece>(), at = last
  blocks = @schedule.diaries[stretch.assistant].blocks_in(stretch.span)
  pieces.reserve(blocks.size)
  for block in blocks {
    if @schedule.request_in(block) is some(holder) {
      pieces.push(Piece { span: block.span, holder })
    }
  }

  while steps[at].cause is some(cause) {
    at = cause.parent
    if cause.swap.place.assistant != stretch.assistant { continue }
    pieces.retain(piece => piece.span != cause.swap.lost.span)
    if cause.swap.place.span.overlaps(stretch.span) {
      before = pieces.count(piece => piece.span.start < cause.swap.place.span.start)
      pieces.insert(before, Piece { span: cause.swap.place.span, holder: none })
    }
  }

  pieces
}

// Returns the stretch's time between the pieces at two positions, if a block fits in it.
fn Attempt.between(self, before: Int, after: Int, pieces: [Piece], stretch: Stretch) -> Span? {
  start = pieces.get(before)?.span.end else stretch.span.start
  end = pieces.get(after)?.span.start else stretch.span.end
  if end - start >= @schedule.table.block_length { Span { start, end } } else { none }
}

// Returns the first idle block. It's one of the usual ones, unless that would leave room for fewer.
fn Attempt.idle_place(self, stretch: Stretch, pieces: [Piece]) -> Stretch? {
  length = @schedule.table.block_length
  for after in 0..=pieces.size {
    gap = @between(after - 1, after, pieces, stretch) else continue
    left_over = gap.length() - gap.length().round_down(length)
    usual = @schedule.table.diaries[stretch.assistant].blocks_in(gap)
      .first_where(block => gap.start <= block.span.start <= gap.start + left_over)
    return Stretch {
      ..stretch,
      span: usual?.span else Span { start: gap.start, end: gap.start + length },
    }
  }

  none
}

// Returns the starts of the blocks that would displace just this piece: its own, and the earliest
// and the latest.
fn starts_over(piece: Span, hole: Span) -> [Moment?; 3] {
  own = piece.start
  last = hole.end - piece.length()
  [
    if hole.start <= own <= last { own } else { none },
    if hole.start != own { hole.start } else { none },
    if last != own and last != hole.start { last } else { none },
  ]
}
