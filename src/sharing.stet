// Decides how much each request gets. Clients take turns for one block at a time. The matching may
// move a block that was won but never takes it away, so no turn is hurt by a later one.
import ./matching { Matching }
import ./tiers { Allowance, Served, Tier }
import ./week { Client, Request, Week }

// Returns the minutes that each request is served. `matching` ends up with the blocks for them.
pub fn share(week: Week, edit matching: Matching) -> List<Served> {
  var served = List.filled(week.requests.size, Served {})
  var queues = client_queues(week), turns = Heap<Turn>()
  for at, queue in queues {
    if queue.next_turn(week, at) is some(turn) { turns.push(turn, comes_first) }
  }

  while turns.pop(comes_first) is some(turn) {
    edit queue = queues[turn.client]
    asked = week.requests[turn.request].minutes
    edit so_far = served[turn.request]
    has_block = matching.add(turn.request) is not none
    if has_block {
      so_far = so_far.plus(queue.allowance.draw(min(week.block_minutes, asked - so_far.total())))
    }

    // Later turns only make the week fuller, so a request that found no room needn't try again.
    if not has_block or so_far.total() == asked { queue.requests.pop_front() }
    if queue.next_turn(week, turn.client) is some(next) { turns.push(next, comes_first) }
  }

  served
}

// A client's bid for one block. Turns are compared field by field, and the least goes first.
type Turn {
  tier: Int,
  // How far the tier's last minutes are from filling a block. Such a block may be topped up from a
  // lower tier, so it waits for all of the whole ones.
  shortfall: Int,
  urgency: Int,
  expiry: Int,          // For rollover, its last day.
  minutes_so_far: Int,  // This is what shares a tier evenly among clients.
  asked_at: Moment,
  id: Text,
  client: Size,
  request: Size,
}

Turn is Ordered

fn comes_first(a: Turn, b: Turn) -> Bool {
  claim if a.tier < b.tier { result }
  claim if a.tier > b.tier { not result }

  a < b
}

type Urgency = rush | in_time | late

fn urgency_of(request: Request, week: Week) -> Urgency {
  if request.is_rush { :rush } else if week.is_in_time(request) { :in_time } else { :late }
}

// A client's allowance, and their requests that may still get a block, most urgent first.
type Queue { allowance: Allowance, requests: Deque<Size> }

fn client_queues(week: Week) -> List<Queue> {
  term = week.term()
  week_end = week.span().end
  var order = List<Size>.filled_by(week.requests.size, at => at)
  order.sort_by(at => {
    request = week.requests[at]
    (Int(urgency_of(request, week)), request.due else week_end, request.asked_at, request.id[..])
  })

  var queues = Map.of(
    week.clients,
    client => (client.name, Queue { allowance: Allowance(client, term), requests: Deque() }),
  )
  for at in order {
    edit queue = queues.get(week.requests[at].client) else panic("check_names found every client")
    queue.requests.push_back(at)
  }

  queues.values()
}

// Returns none if the client has nothing more to ask for, or nothing more to pay with.
fn Queue.next_turn(self, week: Week, client: Size) -> Turn? {
  at = try @requests.first()
  (tier, minutes) = try @allowance.next_tier(week.block_minutes)
  request = week.requests[at]
  Turn {
    tier: Int(tier),
    shortfall: week.block_minutes - minutes,
    urgency: Int(urgency_of(request, week)),
    expiry: if tier is :rollover and @allowance.next_expiry() is some(day) {
      day.day_number()
    } else {
      0
    },
    minutes_so_far: @allowance.used.total(),
    asked_at: request.asked_at,
    id: request.id,
    client,
    request: at,
  }
}
