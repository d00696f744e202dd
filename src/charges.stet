// The minutes that each request has been served so far, and what that leaves each client.
import ./ledger { Term }
import ./tiers { Allowance, Served, Tier }
import ./week { Request, Week }

pub type Charges {
  pub readonly week: read Week,
  pub readonly term: Term,
  pub readonly served: List<Served>,              // For each request.
  pub readonly allowances: Map<Text, Allowance>,  // By the client's name.
}
  claim @served.size == @week.requests.size
  claim every at, minutes in @served {
    minutes.has_no_negatives()
      and at < @week.requests.size
      and minutes.minutes_down_to(:extra) <= @week.requests[at].minutes
  }
  claim every client in @week.clients {
    @allowances.get(client.name) is some(allowance) and allowance.is_for(client, @term)
  }
  // What a client has used is just what their requests were served.
  claim every name: Text {
    if @allowances.get(name) is some(allowance) {
      every tier: Tier {
        allowance.used.minutes_down_to(tier) == total_for(name, tier, @week.requests, @served)
      }
    }
  }

// The minutes of this tier and the higher ones that the client's requests were served.
pub spec fn total_for(client: Str, tier: Tier, requests: [Request], served: [Served]) -> Int {
  last = served.last() else return 0
  is_theirs = requests.get(served.size - 1) is some(request) and request.client == client
  total_for(client, tier, requests, served[..served.size - 1])
    + if is_theirs { last.minutes_down_to(tier) } else { 0 }
}

proof fn total_after_change(
  client: Str,
  tier: Tier,
  requests: [Request],
  before: [Served],
  after: [Served],
  at: Size,
) {
  require at < before.size and before.size == after.size and at < requests.size
  require every other, minutes in after { other == at or minutes == before[other] }
  claim total_for(client, tier, requests, after)
    == total_for(client, tier, requests, before)
      + if requests[at].client == client {
        after[at].minutes_down_to(tier) - before[at].minutes_down_to(tier)
      } else {
        0
      }

  last = before.size - 1
  if at < last {
    total_after_change(client, tier, requests, before[..last], after[..last], at)
  }
}

pub fn Charges.new(week: Week, term: Term) -> Charges {
  proved require week.has_distinct_names()
  claim result.week == week and result.term == term
  claim every minutes in result.served { minutes == Served {} }

  var allowances = Map<Text, Allowance>()
  for client in week.clients { allowances[client.name] = Allowance(client, term) }

  served = List.filled(week.requests.size, Served {})
  Charges { week, term, served, allowances }
}

pub fn Charges.allowance_for(self, request: Size) -> read Allowance {
  @allowances[@week.requests[request].client]
}

pub fn Charges.unserved(self, request: Size) -> Int {
  @week.requests[request].minutes - @served[request].total()
}

pub spec fn Charges.is_waiting(self, request: Size, tier: Tier) -> Bool {
  request < @served.size
    and @served[request].minutes_down_to(:extra) < @week.requests[request].minutes
    and @allowances.get(@week.requests[request].client) is some(allowance)
    and allowance.next_tier(1) is some((next, _))
    and next == tier
}

// Returns the tier of the request's next minute, if it wants one and its client can pay.
pub fn Charges.waits_in(self, request: Size) -> Tier? {
  claim every tier: Tier { (result == tier) == @is_waiting(request, tier) }

  if @unserved(request) == 0 { return none }
  (try @allowance_for(request).next_tier(1)).0
}

// Each request has enough blocks for its minutes of this tier and the higher ones.
pub spec fn Charges.fit_in(self, blocks: [Int], tier: Tier) -> Bool {
  blocks.size == @served.size and every at, minutes in @served {
    minutes.minutes_down_to(tier) <= blocks[at] * @week.block_minutes
  }
}

// The same, but a request may lack the block in which its guarantee was topped up with extras.
pub spec fn Charges.fit_but_for_top_ups(self, blocks: [Int], tier: Tier) -> Bool {
  blocks.size == @served.size and every at, minutes in @served {
    room = blocks[at] * @week.block_minutes
    minutes.minutes_down_to(tier) <= room
      or tier is :guaranteed
        and minutes.extra > 0
        and minutes.guaranteed < room + @week.block_minutes
  }
}

// The same test as `fit_in`, for work of every tier.
pub fn Charges.have_blocks(self, blocks: [Int]) -> Bool {
  require blocks.size == @served.size
  claim result == @fit_in(blocks, :extra)

  for at, minutes in @served {
    if minutes.total() > blocks[at] * @week.block_minutes { return false }
  }

  true
}

pub spec fn Charges.has_at_least(self, other: Charges) -> Bool {
  other.served.size == @served.size and every at, minutes in @served {
    minutes.minutes_down_to(:extra) >= other.served[at].minutes_down_to(:extra)
  }
}

pub spec fn Charges.blocks_for(self, request: Size) -> Int {
  if request < @served.size {
    @served[request].minutes_down_to(:extra).ceil_div(@week.block_minutes)
  } else {
    0
  }
}

pub fn Charges.blocks_paid_for(self) -> List<Size> {
  claim result.size == @served.size and every at, count in result { count == @blocks_for(at) }

  @served.map(minutes => Size(minutes.total().ceil_div(@week.block_minutes)))
}

// Serves up to `limit` more minutes of the request, as far as its client can pay.
pub fn Charges.serve(edit self, request: Size, limit: Int) -> Served {
  require limit >= 0
  claim @week == old @week and @term == old @term
  claim every other, minutes in @served { other == request or minutes == (old @served)[other] }
  claim request < @served.size and @served[request].extra >= (old @served)[request].extra
  claim @has_at_least(old self)
  claim request < @served.size and every tier: Tier {
    @served[request].minutes_down_to(tier) <= (old @served)[request].minutes_down_to(tier) + limit
  }

  wanted = min(limit, @unserved(request))
  drawn = @allowances[@week.requests[request].client].draw(wanted)
  @served[request] = @served[request].plus(drawn)
  prove every name: Text {
    every tier: Tier {
      total_for(name, tier, @week.requests, @served)
        == total_for(name, tier, @week.requests, old @served)
          + if @week.requests[request].client == name { drawn.minutes_down_to(tier) } else { 0 }
    }
  } by {
    total_after_change(name, tier, @week.requests, old @served, @served, request)
  }

  drawn
}

pub fn Charges.refund_below(edit self, tier: Tier) {
  claim @week == old @week and @term == old @term
  claim every at, minutes in @served { minutes == (old @served)[at].down_to(tier) }

  for edit minutes in @served { minutes = minutes.down_to(tier) }
  for _, edit allowance in @allowances { allowance.refund_below(tier) }
  prove every name: Text {
    every asked: Tier {
      total_for(name, asked, @week.requests, @served)
        == total_for(name, higher_of(tier, asked), @week.requests, old @served)
    }
  }
}

// Refunds any guaranteed minutes that no longer have a block, after the lower tiers' refund.
pub fn Charges.refund_unheld(edit self, blocks: [Int]) {
  require blocks.size == @served.size
  claim @week == old @week and @term == old @term and @fit_in(blocks, :extra)

  for request, count in blocks {
    unheld = @served[request].total() - count * @week.block_minutes
    if unheld > 0 { @refund_guaranteed(request, unheld) }
  }
}

fn Charges.refund_guaranteed(edit self, request: Size, minutes: Int) {
  require request < @served.size, 0 <= minutes <= @served[request].guaranteed
  claim @week == old @week and @term == old @term
  claim every other, each in @served { other == request or each == (old @served)[other] }
  claim @served[request].minutes_down_to(:extra)
    == (old @served)[request].minutes_down_to(:extra) - minutes

  @allowances[@week.requests[request].client].refund_guaranteed(minutes)
  @served[request].guaranteed -= minutes
  prove every name: Text {
    every tier: Tier {
      total_for(name, tier, @week.requests, @served)
        == total_for(name, tier, @week.requests, old @served)
          - if @week.requests[request].client == name { minutes } else { 0 }
    }
  } by {
    total_after_change(name, tier, @week.requests, old @served, @served, request)
  }
}

spec fn higher_of(one: Tier, other: Tier) -> Tier {
  if Int(one) < Int(other) { one } else { other }
}
