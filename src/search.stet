// The searches for room, and which of them runs when.
//
// A turn first asks the Matching (matching.stet) for one of the usual blocks. If those have no
// room, it uses one of the first two searches below. The third runs when all the turns are over.
// - search/fresh_week is for a week with nothing booked, as every first plan is. It cuts a block
//   between the usual ones, and costs nobody a block.
// - search/booked_week is for a week that has booked work. It moves as little of that as it can,
//   and may take a block whose turn hasn't come.
// - search/finished_week is for every week. It takes back time that only lower tiers need, and
//   those are then shared again. Rule 2 in NOTES.md is proved of this search.
//
// Each of these words has one meaning throughout the program.
// - The *usual* blocks are counted from the start of each stretch of an assistant's work. The
//   Matching moves work among them freely.
// - A *cut* block is written in its assistant's diary, so that the Matching can't move it.
// - A request *holds* the blocks that it has in the Schedule now, usual or cut.
// - A *booked* block is one that the last plan gave, that hasn't begun and that still fits.
// - A *call* is a request of several blocks that fills its dates (cover.stet).
import ./charges { Charges }
import ./schedule { Schedule }
import ./search/booked_week { BookedSearch }
import ./search/fresh_week { FreshSearch }

// Where a round's turns may look, if the usual blocks have no room.
pub type Search = usual_only | fresh(FreshSearch) | booked(BookedSearch)

// Gives the request one more block. Others may move, but keep as many as they've paid for.
pub fn Search.add_block(
  edit self,
  edit schedule: Schedule,
  charges: Charges,
  request: Size,
) -> Bool {
  require request < schedule.held.size
  proved require charges.fit_in(schedule.held, :extra)
  claim schedule.table == old schedule.table and charges.fit_in(schedule.held, :extra)
  claim if result { schedule.held[request] > (old schedule.held)[request] }

  if schedule.add_usual(request) { return true }
  match edit self {
    :usual_only => false
    :fresh(search) => search.add(edit schedule, request)
    :booked(search) => search.add(edit schedule, charges, request)
  }
}

// True if a fresh search has cut a block, which can leave room for a request that it had refused.
pub fn Search.is_worth_repeating(self) -> Bool { self is :fresh(search) and search.has_cut }
