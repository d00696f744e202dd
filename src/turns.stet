// The order in which clients bid for blocks, and in which each one's requests are served.
import ./agreed { Agreed }
import ./charges { Charges }
import ./schedule { Schedule }
import ./tiers { Tier }
import ./timetable { Timetable }
import ./week { Request, Week }

// A client's bid for one block. Turns are compared field by field, and the least goes first.
pub data Turn {
  tier: Int,
  standing: Int,
  // How far the tier's last minutes are from filling a block. Such a block may be topped up from a
  // lower tier, so it waits for all of the whole ones, unless it finishes a rush with no top-up.
  shortfall: Int,
  is_new: Bool,  // False if it's for booked work.
  urgency: Int,
  expiry: Int,          // For rollover, its last day.
  minutes_so_far: Int,  // This is what shares a tier evenly among clients.
  asked_at: Moment,
  id: Text,
  client: Size,
  request: Size,
}

pub Turn is Ordered

pub fn comes_first(a: Turn, b: Turn) -> Bool {
  claim if a.tier < b.tier { result }
  claim if a.tier > b.tier { not result }

  a < b
}

type Urgency = rush | in_time | late

fn urgency_of(request: Request, week: Week) -> Urgency {
  if request.is_rush { :rush } else if week.is_in_time(request) { :in_time } else { :late }
}

pub type Standing = booked_rush | rush | booked | rest

fn standing_of(is_booked: Bool, is_rush: Bool) -> Standing {
  match (is_booked, is_rush) {
    (true, true) => :booked_rush
    (false, true) => :rush
    (true, false) => :booked
    (false, false) => :rest
  }
}

// A request's wish to be served this many minutes in all. Its booked work is a want of its own.
pub data Want {
  request: Size,
  minutes: Int,
  is_booked: Bool,
  // A rush that waits holds up its client's booked work, so it doesn't if nobody could serve it.
  may_wait: Bool = true,
}

pub fn Want.standing(self, week: Week) -> Standing {
  standing_of(@is_booked, week.requests[@request].is_rush)
}

// How many more of the wanted minutes would fit in the blocks that the request already has.
pub fn Want.room_in(self, schedule: Schedule, charges: Charges) -> Int {
  fits = min(@minutes, schedule.held[@request] * charges.week.block_minutes)
  max(fits - charges.served[@request].total(), 0)
}

pub fn next_want(charges: Charges, agreed: Agreed, request: Size) -> Want {
  asked = charges.week.requests[request].minutes
  booked = min(agreed.count_for(request) * charges.week.block_minutes, asked)
  is_booked = charges.served[request].total() < booked
  Want { request, minutes: if is_booked { booked } else { asked }, is_booked }
}

// A client's wants that may still get a block, most urgent first.
pub data Queue { wants: Deque<Want> = Deque(), refused: List<Want> = [] }

// A request that has one of the `deadlines` counts as due then.
pub fn most_urgent_first(week: Week, deadlines: [Moment?]) -> List<Size> {
  claim if week.span() succeeds { succeeds }
  claim if succeeds {
    every request in 0..week.requests.size { result.has(request) }
  }

  week_end = week.span().end
  var order = List<Size>.filled_by(week.requests.size, at => at)
  order.sort_by(at => {
    request = week.requests[at]
    due = (request.due else deadlines[at]) else week_end
    (Int(urgency_of(request, week)), due, request.asked_at, request.id[..])
  })

  order
}

// Queues the requests that wait in this tier or a lower one.
pub fn client_queues(
  charges: Charges,
  table: Timetable,
  order: [Size],
  highest: Tier,
) -> List<Queue> {
  week = charges.week
  has_booked = table.agreed.has_booked()
  var wants = List<Want>()
  for request in order {
    tier = charges.waits_in(request) else continue
    if Int(tier) < Int(highest) { continue }
    opening = table.openings[request]
    may_wait = not (has_booked and opening.blocks.is_empty() and opening.stretches.is_empty())
    next = Want { ..next_want(charges, table.agreed, request), may_wait }
    wants.push(next)
    minutes = week.requests[request].minutes
    if next.minutes < minutes { wants.push(Want { ..next, minutes, is_booked: false }) }
  }

  var queues = Map.of(week.clients, client => (client.name, Queue {}))
  for want in wants.sorted_by(each => Int(each.standing(week))) {
    edit queue =
      queues.get(week.requests[want.request].client) else panic("check_names found every client")
    queue.wants.push_back(want)
  }

  queues.values()
}

// Returns none if the client has nothing more to ask for, or nothing more to pay with.
pub fn Queue.next_turn(edit self, charges: Charges, client: Size) -> Turn? {
  while @wants.first() is some(want) and charges.served[want.request].total() >= want.minutes {
    @wants.pop_front()
  }

  (try @wants.first()).next_turn(charges, client)
}

pub fn Want.next_turn(self, charges: Charges, client: Size) -> Turn? {
  week = charges.week
  allowance = charges.allowance_for(@request)
  (tier, minutes) = try allowance.next_tier(week.block_minutes)
  request = week.requests[@request]
  unserved = charges.unserved(@request)
  goes_at_once = request.is_rush and (unserved <= minutes or not @may_wait)
  shortfall = if goes_at_once { 0 } else { week.block_minutes - minutes }

  // Being booked doesn't carry extras past a guaranteed block.
  is_top_up = tier is :guaranteed and allowance.needs_extras_for(min(unserved, week.block_minutes))
  Turn {
    tier: Int(tier),
    standing: Int(standing_of(@is_booked and not is_top_up, request.is_rush and shortfall == 0)),
    shortfall,
    is_new: not @is_booked,
    urgency: Int(urgency_of(request, week)),
    expiry: if tier is :rollover and allowance.next_expiry() is some(day) {
      day.day_number()
    } else {
      0
    },
    minutes_so_far: allowance.used.total(),
    asked_at: request.asked_at,
    id: request.id,
    client,
    request: @request,
  }
}
