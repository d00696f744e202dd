// What it would cost to take each block that's held but isn't paid for yet. A BookedSearch at one
// level may take any block of that level or a lower one, and prefers the least stake.
import ./charges { Charges }
import ./schedule { Schedule }
import ./tiers { Tier }
import ./turns { Queue, Standing, Turn }

pub data Stake { level: Int = free, urgency: Int = 0 }

pub Stake is Ordered

// The lowest level. A search at this one costs nobody a block.
pub const free = 0

// The highest level, of a block that a rehearsal has given to new work. Only the whole of it can be
// taken, as the usual blocks are shared before any time between them.
pub const rehearsed = 100

// Booked work has the levels between those two, and the sooner its turn, the higher its level.
fn booked_level(tier: Tier, standing: Standing) -> Int {
  claim free < result < rehearsed

  (Tier.all.size - Int(tier)) * Standing.all.size - Int(standing)
}

pub type Stakes {
  listed: List<List<Stake>>,       // For each request's blocks.
  unlisted: Stake,                 // For any more blocks than those.
  pub readonly levels: List<Int>,  // Those that are worth a search, lowest first.
}

// Ranks the blocks that booked work holds, by the turns in which it would be paid for.
pub fn Stakes.new(queues: [Queue], charges: Charges, schedule: Schedule) -> Stakes {
  // The blocks that are paid for can't be taken, so their stakes are never read.
  block_minutes = charges.week.block_minutes
  var listed = charges.served.map(served => List.filled(served.total() / block_minutes, Stake {}))
  var levels = Set.of([free, rehearsed])
  for at, turn in booked_turns(queues, charges, schedule).sorted() {
    level = booked_level(Tier.all[turn.tier], Standing.all[turn.standing])
    listed[turn.request].push(Stake { level, urgency: -at })
    levels.add(level)
  }

  Stakes { listed, unlisted: Stake { level: rehearsed }, levels: levels.keys().sorted() }
}

// Any block that isn't paid for may be taken, as if it were idle.
pub fn Stakes.all_free(request_count: Size) -> Stakes {
  Stakes { listed: List.filled(request_count, List<Stake>()), unlisted: Stake {}, levels: [free] }
}

// Returns the stake in the request's block of this number, counting from 0.
pub fn Stakes.in_block(self, request: Size, number: Int) -> Stake {
  @listed[request].get(number) else @unlisted
}

// Returns the turns that are still to come for the booked work that holds its blocks.
fn booked_turns(queues: [Queue], before: Charges, schedule: Schedule) -> List<Turn> {
  block_minutes = before.week.block_minutes
  var charges = copy before, found = List<Turn>()
  for client, queue in queues {
    for want in queue.wants {
      while want.is_booked and want.room_in(schedule, charges) > 0 {
        found.push(want.next_turn(charges, client) else break)
        so_far = charges.served[want.request].total()
        _ = charges.serve(want.request, block_minutes - so_far % block_minutes)
      }
    }
  }

  found
}
