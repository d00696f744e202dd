// The minutes that each request has been served so far, and what that leaves each client.
import ./ledger { Term }
import ./tiers { Allowance, Served, Tier }
import ./week { Week }

pub type Charges {
  pub readonly week: read Week,
  pub readonly served: List<Served>,              // For each request.
  pub readonly allowances: Map<Text, Allowance>,  // By the client's name.
}

pub fn Charges.new(week: Week, term: Term) -> Charges {
  var allowances = Map<Text, Allowance>()
  for client in week.clients { allowances[client.name] = Allowance(client, term) }
  Charges { week, served: List.filled(week.requests.size, Served {}), allowances }
}

pub fn Charges.allowance_for(self, request: Size) -> read Allowance {
  @allowances[@week.requests[request].client]
}

pub fn Charges.unserved(self, request: Size) -> Int {
  @week.requests[request].minutes - @served[request].total()
}

// Returns the tier of the request's next minute, if it wants one and its client can pay.
pub fn Charges.waits_in(self, request: Size) -> Tier? {
  if @unserved(request) == 0 { return none }
  (try @allowance_for(request).next_tier(1)).0
}

pub fn Charges.blocks_paid_for(self) -> List<Size> {
  @served.map(minutes => Size(minutes.total().ceil_div(@week.block_minutes)))
}

// Serves up to `limit` more minutes of the request, as far as its client can pay.
pub fn Charges.serve(edit self, request: Size, limit: Int) -> Served {
  require limit >= 0

  wanted = min(limit, @unserved(request))
  drawn = @allowances[@week.requests[request].client].draw(wanted)
  @served[request] = @served[request].plus(drawn)
  drawn
}

pub fn Charges.refund_below(edit self, tier: Tier) {
  for edit minutes in @served { minutes = minutes.down_to(tier) }
  for _, edit allowance in @allowances { allowance.refund_below(tier) }
}
