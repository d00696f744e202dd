// Which tier a client's minutes fall in: guaranteed first, then rollover, then paid extras.
import json { Json }
import time { Date }
import ./ledger { Kind, Lot, Term }
import ./week { Client }

pub type Tier = guaranteed | rollover | extra

pub data Served { guaranteed: Int = 0, rollover: Int = 0, extra: Int = 0 }

pub Served is Json

pub fn Served.prepaid(self) -> Int { @guaranteed + @rollover }

pub fn Served.total(self) -> Int { @prepaid() + @extra }

// Returns the minutes of this tier and the higher ones.
pub fn Served.down_to(self, tier: Tier) -> Served {
  match tier {
    :guaranteed => Served { guaranteed: @guaranteed }
    :rollover => Served { ..self, extra: 0 }
    :extra => self
  }
}

pub spec fn Served.minutes_down_to(self, tier: Tier) -> Int {
  match tier {
    :guaranteed => @guaranteed
    :rollover => @guaranteed + @rollover
    :extra => @guaranteed + @rollover + @extra
  }
}

pub spec fn Served.has_no_negatives(self) -> Bool {
  @guaranteed >= 0 and @rollover >= 0 and @extra >= 0
}

pub fn Served.plus(self, more: Served) -> Served {
  Served {
    guaranteed: @guaranteed + more.guaranteed,
    rollover: @rollover + more.rollover,
    extra: @extra + more.extra,
  }
}

// What a client may be served this week, and has been so far.
pub type Allowance {
  pub readonly guaranteed: Int,
  pub readonly rollover: Int,
  pub readonly buys_extras: Bool,
  pub readonly used: Served = Served {},
  rollover_lots: List<Lot>,  // Those that expire soonest are first.
}
  claim 0 <= @used.guaranteed <= @guaranteed
    and 0 <= @used.rollover <= @rollover
    and @used.extra >= 0
  claim @used.rollover == 0 or @used.guaranteed == @guaranteed
  // Nobody pays for extras without agreeing to, or while they have prepaid minutes.
  claim @used.extra == 0
    or (@buys_extras and @used.guaranteed == @guaranteed and @used.rollover == @rollover)

pub spec fn guarantee_of(client: Client, term: Term) -> Int {
  client.balance.sum(lot => if lot.kind is :guaranteed and lot.expires >= term.first_day {
    lot.minutes
  } else {
    0
  })
}

pub spec fn Allowance.is_for(self, client: Client, term: Term) -> Bool {
  @buys_extras == client.buys_extras
    and @guaranteed == guarantee_of(client, term)
    and @guaranteed + @rollover == ledger.total_good_on(client.balance, term.first_day)
}

pub fn Allowance.new(client: Client, term: Term) -> Allowance {
  claim result.is_for(client, term) and result.used == Served {}

  rollover_lots =
    client.balance.filter(lot => lot.kind is :rollover and lot.usable_minutes(term) > 0)
  Allowance {
    guaranteed: usable_of_kind(client.balance, :guaranteed, term),
    rollover: usable_of_kind(client.balance, :rollover, term),
    buys_extras: client.buys_extras,
    rollover_lots: rollover_lots.sorted_by(lot => lot.expires),
  }
}

fn usable_of_kind(lots: [Lot], kind: Kind, term: Term) -> Int {
  lots.sum(lot => if lot.kind == kind { Int(lot.usable_minutes(term)) } else { 0 })
}

// Returns the tier of the client's next minute, and how many minutes up to `limit` are left in that
// tier. Returns none if the client can't pay for any more.
pub fn Allowance.next_tier(self, limit: Int) -> (Tier, Int)? {
  claim (result is some((:guaranteed, _))) == (@used.guaranteed < @guaranteed)

  if @used.guaranteed < @guaranteed {
    (:guaranteed, min(limit, @guaranteed - @used.guaranteed))
  } else if @used.rollover < @rollover {
    (:rollover, min(limit, @rollover - @used.rollover))
  } else if @buys_extras {
    (:extra, limit)
  } else {
    none
  }
}

// Returns the last day of the next rollover minute, if one is left.
pub fn Allowance.next_expiry(self) -> Date? {
  var passed = 0
  for lot in @rollover_lots {
    passed += lot.minutes
    if passed > @used.rollover { return lot.expires }
  }

  none
}

// Uses as many of the wanted minutes as the client can pay for.
pub fn Allowance.draw(edit self, wanted: Int) -> Served {
  require wanted >= 0
  claim result.has_no_negatives() and result.minutes_down_to(:extra) <= wanted
  claim result.minutes_down_to(:extra) == wanted
    or @used.minutes_down_to(:rollover) == @guaranteed + @rollover and not @buys_extras
  claim identical(self, Allowance { ..old self, used: (old @used).plus(result) })

  guaranteed = min(wanted, @guaranteed - @used.guaranteed)
  rollover = min(wanted - guaranteed, @rollover - @used.rollover)
  extra = if @buys_extras { wanted - guaranteed - rollover } else { 0 }
  drawn = Served { guaranteed, rollover, extra }
  @used = @used.plus(drawn)
  drawn
}

pub fn Allowance.needs_extras_for(self, minutes: Int) -> Bool {
  @buys_extras and @guaranteed + @rollover - @used.prepaid() < minutes
}

pub fn Allowance.guarantee_left(self) -> Int { @guaranteed - @used.guaranteed }

// The most minutes that could still be drawn from this tier and the higher ones.
pub fn Allowance.left_down_to(self, tier: Tier) -> Int {
  match tier {
    :guaranteed => @guarantee_left()
    :extra if @buys_extras => Int.max_value()
    :rollover | :extra => @guaranteed + @rollover - @used.prepaid()
  }
}

// The lower tiers have to be refunded first, since they're only used once the guarantee is.
pub fn Allowance.refund_guaranteed(edit self, minutes: Int) {
  require 0 <= minutes <= @used.guaranteed, @used.rollover == 0, @used.extra == 0

  @used.guaranteed -= minutes
}

pub fn Allowance.refund_below(edit self, tier: Tier) { @used = @used.down_to(tier) }
