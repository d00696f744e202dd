// Plays one tier's turns, in rounds. Each round is first rehearsed on the usual blocks alone.
part of sharing

// The turns of a tier, as far as those of this standing.
data Round { tier: Tier, standing: Standing }

// When planning again, each standing has a round of its own, so that even between the usual blocks
// a rush goes before booked work. A first plan has just one round for all of the tier's turns, so
// that not even a rush takes time that the usual blocks give to its own tier.
fn rounds_of(tier: Tier, week: Week) -> List<Round> {
  if week.replan is none { return [Round { tier, standing: :rest }] }
  Standing.all.map(standing => Round { tier, standing })
}

// Plays the tier's rounds, and returns true if anybody was refused in them. Booked work that would
// be paid for below the tier `lowest_booked` gives up its blocks.
fn Shares.play_rounds(edit self, tier: Tier, edit schedule: Schedule, lowest_booked: Tier) -> Bool {
  proved require @charges.fit_in(schedule.held, :extra)
  claim carries_on(@charges, schedule, old @charges, old schedule)

  for round in rounds_of(tier, @charges.week) {
    // A cut can leave room for a request that was refused before it, so those try again.
    while @play_round(round, edit schedule, lowest_booked) {
      for edit queue in @queues {
        while queue.refused.pop() is some(want) { queue.wants.push_front(want) }
      }
    }
  }

  // Lower tiers only make the week fuller, so the refused needn't try in those.
  has_refused = @queues.any(queue => not queue.refused.is_empty())
  for edit queue in @queues { queue.refused.clear() }
  has_refused
}

// Serves as much of the round as has room. Returns true if it's worth playing again.
fn Shares.play_round(
  edit self,
  round: Round,
  edit schedule: Schedule,
  lowest_booked: Tier,
) -> Bool {
  proved require @charges.fit_in(schedule.held, :extra)
  claim carries_on(@charges, schedule, old @charges, old schedule)

  @rehearse(round, edit schedule, lowest_booked)
  var search = @search_for(round, schedule)
  _ = @take_turns(round, edit schedule, edit search)

  // Work between the usual blocks may have used the minutes that the rehearsal spent on its
  // client's less urgent work.
  @drop_unwanted(edit schedule, lowest_booked)
  search.is_worth_repeating()
}

// Takes what the usual blocks give the round, without paying for it, so that no cut can take that
// time. The exception is a few guaranteed minutes topped up with extras, which mustn't keep out
// guaranteed work between the usual blocks.
fn Shares.rehearse(self, round: Round, edit schedule: Schedule, lowest_booked: Tier) {
  proved require @charges.fit_in(schedule.held, :extra)
  claim schedule.table == old schedule.table and @charges.fit_in(schedule.held, :extra)

  var rehearsal = copy self
  topped_up = rehearsal.take_usual_turns(round, edit schedule)
  var protected = rehearsal.charges.blocks_paid_for()
  for request in topped_up { protected[request] -= 1 }

  // Whatever the rehearsal did, the blocks that are already paid for or booked stay.
  paid = @with_booked(schedule, lowest_booked).blocks_paid_for()
  prove @charges.fit_in(paid, :extra)
  counts = List<Size>.filled_by(paid.size, at => max(protected[at], paid[at]))
  prove @charges.fit_in(counts, :extra)
  prove @charges.fit_in(schedule.held, :extra)
  schedule.keep_only(counts)
}

fn Shares.search_for(self, round: Round, schedule: Schedule) -> Search {
  if not schedule.table.agreed.has_booked() { return :fresh(FreshSearch(schedule.table)) }
  :booked(BookedSearch(Stakes(@queues, @charges, schedule), round.tier, schedule.held.size))
}

// Drops the blocks that aren't paid for, apart from booked ones that their clients can still pay
// for in the tier `lowest_booked` or a higher one.
fn Shares.drop_unwanted(self, edit schedule: Schedule, lowest_booked: Tier) {
  proved require @charges.fit_in(schedule.held, :extra)
  claim schedule.table == old schedule.table and @charges.fit_in(schedule.held, :extra)

  schedule.keep_only(@with_booked(schedule, lowest_booked).blocks_paid_for())
}

// Returns the charges as they'd be if the booked work that still has its blocks had its turns now.
fn Shares.with_booked(self, schedule: Schedule, lowest_booked: Tier) -> Charges {
  claim result.week == @charges.week and result.has_at_least(@charges)

  var charges = copy @charges
  for queue in @queues {
    for want in queue.wants {
      if want.is_booked {
        affordable = charges.allowance_for(want.request).left_down_to(lowest_booked)
        _ = charges.serve(want.request, min(want.room_in(schedule, charges), affordable))
      }
    }
  }

  charges
}

fn Shares.take_usual_turns(edit self, round: Round, edit schedule: Schedule) -> List<Size> {
  proved require @charges.fit_in(schedule.held, :extra)
  claim carries_on(@charges, schedule, old @charges, old schedule)
  claim @charges.has_at_least(old @charges)

  var search = Search.usual_only
  @take_turns(round, edit schedule, edit search)
}

// Takes all of the round's turns, and returns the requests whose guarantee was topped up with
// extras.
fn Shares.take_turns(
  edit self,
  round: Round,
  edit schedule: Schedule,
  edit search: Search,
) -> List<Size> {
  proved require @charges.fit_in(schedule.held, :extra)
  claim carries_on(@charges, schedule, old @charges, old schedule)
  claim @charges.has_at_least(old @charges)

  var turns = Heap<Turn>(), topped_up = List<Size>()
  for at in 0..@queues.size {
    if @queues[at].next_turn(@charges, at) is some(turn) { turns.push(turn, comes_first) }
  }

  while turns.pop(comes_first) is some(turn)
      and turn.tier == Int(round.tier)
      and turn.standing <= Int(round.standing) {
    invariant carries_on(@charges, schedule, old @charges, old schedule)

    edit queue = @queues[turn.client]
    block_minutes = @charges.week.block_minutes
    so_far = @charges.served[turn.request].total()
    has_block = so_far < schedule.held[turn.request] * block_minutes
      or search.add_block(edit schedule, @charges, turn.request)

    if has_block {
      // A refund can leave a block part filled.
      drawn = @charges.serve(turn.request, block_minutes - so_far % block_minutes)
      if drawn.guaranteed > 0 and drawn.extra > 0 { topped_up.push(turn.request) }
    } else {
      queue.refused.push(queue.wants.pop_front() else panic("the turn was this want's"))
    }

    if queue.next_turn(@charges, turn.client) is some(next) { turns.push(next, comes_first) }
  }

  topped_up
}
