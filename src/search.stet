// Chooses how a turn looks for its block.
import ./board { FreshSearch }
import ./charges { Charges }
import ./room { Room }
import ./schedule { Schedule }

// Where a round's turns may look, if the usual blocks have no room.
pub type Search = usual_only | fresh(FreshSearch) | booked(Room)

// Gives the request one more block. Others may move, but keep as many as they've paid for.
pub fn Search.add_block(
  edit self,
  edit schedule: Schedule,
  charges: Charges,
  request: Size,
) -> Bool {
  proved require charges.fit_in(schedule.held, :extra)
  claim schedule.table == old schedule.table and charges.fit_in(schedule.held, :extra)
  claim if result {
    request < schedule.held.size and schedule.held[request] > (old schedule.held)[request]
  }

  if schedule.add_usual(request) { return true }
  match edit self {
    :usual_only => false
    :fresh(search) => search.add(edit schedule, request)
    :booked(search) => search.make(edit schedule, charges, request)
  }
}

// True if a request that was refused may have room by now. Only a fresh search's cuts count.
pub fn Search.is_worth_repeating(self) -> Bool { self is :fresh(search) and search.has_cut }
