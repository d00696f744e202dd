// Checks whole plans of small generated weeks against the spec's rules. The checks use only the
// drawn numbers and the plan, and none of the library's own helpers.
import ./ledger { Lot }
import ./planner { Plan }
import ./samples { assistant, date, hour, lot, on_monday, request, span_of, week_of }
import ./week { Assistant, Client, Request, Week }

// Hours of Monday. Few values, so that requests often collide.
type Early = Int where 8 <= it <= 10
type Late = Int where 11 <= it <= 13
type Who = Int where 0 <= it < 3

table Amount      | minutes: Int {
  nothing         | 0
  odd             | 25
  one_hour        | 60
  hour_and_a_half | 90
  three_hours     | 180
}

data Worker { from: Early, to: Late, hour_off: Late, is_untrained: [Bool; 3] }
data Buyer { from: Early, to: Late, guaranteed: Amount, rollover: Amount, buys_extras: Bool }

data Ask { who: Who, amount: Amount, from: Early, hours: Int, is_rush: Bool, is_late: Bool }
  where amount != :nothing and 0 <= hours <= 5

data World { workers: [Worker; 2], buyers: [Buyer; 3], asks: [Ask; 5] }

// Everything prepaid expires with the week, so what isn't spent or extended is lost.
fn World.week(self) -> Week {
  assistants = List.filled_by(2, at => {
    worker = @workers[at]
    trained = [0, 1, 2].filter(who => not worker.is_untrained[who]).map(who => "{who}")
    time_off = [span_of(worker.hour_off, worker.hour_off + 1)]
    Assistant { ..assistant("{at}", worker.from, worker.to, trained), time_off }
  })

  clients = List.filled_by(3, at => {
    buyer = @buyers[at]
    Client {
      name: "{at}",
      zone: "UTC",
      hours: [on_monday(buyer.from, buyer.to)],
      balance: [lot(:rollover, buyer.rollover.minutes), lot(:guaranteed, buyer.guaranteed.minutes)],
      buys_extras: buyer.buys_extras,
    }
  })

  requests = List.filled_by(5, at => {
    ask = @asks[at]
    Request {
      ..request("{ask.who}", ask.amount.minutes),
      id: "{at}",
      asked_at: hour(if ask.is_late { 0 } else { -48 }),
      not_before: hour(ask.from),
      due: hour(ask.from + ask.hours),
      is_rush: ask.is_rush,
    }
  })

  week_of(assistants, clients, requests)
}

// One assistant's hour.
data Slot { worker: Int, at: Int }

fn World.client_allows(self, ask: Ask, at: Int) -> Bool {
  @buyers[ask.who].from <= at < @buyers[ask.who].to and ask.from <= at < ask.from + ask.hours
}

fn World.slots_for(self, ask: Ask) -> List<Slot> {
  var slots = List<Slot>()
  for number, worker in @workers {
    for at in worker.from..worker.to {
      if at != worker.hour_off and not worker.is_untrained[ask.who] and @client_allows(ask, at) {
        slots.push(Slot { worker: number, at })
      }
    }
  }

  slots
}

// True if the slot is taken, or the ask fills its dates and already has that hour.
fn World.is_barred(self, number: Int, slot: Slot, taken: [(Int, Slot)]) -> Bool {
  fills_its_dates = 60 * @asks[number].hours == @asks[number].amount.minutes
  taken.any(
    ((holder, other)) => other == slot
      or fills_its_dates and holder == number and other.at == slot.at
  )
}

// Tries every way to give each entry of `wanted`, an ask's number, a slot of its own.
fn World.can_fit(self, wanted: [Int], taken: [(Int, Slot)]) -> Bool {
  number = wanted.first() else return true
  @slots_for(@asks[number]).any(
    slot => not @is_barred(number, slot, taken) and @can_fit(wanted[1..], taken + [(number, slot)])
  )
}

fn minutes_in(lots: [Lot]) -> Int { lots.sum(each_lot => Int(each_lot.minutes)) }

fn World.sum_for(self, who: Int, amount: fn(Int) -> Int) -> Int {
  [0, 1, 2, 3, 4].sum(number => if @asks[number].who == who { amount(number) } else { 0 })
}

fn expect_sound_rotas(world: World, made: Plan) {
  var taken = List<(Int, Slot)>(), hours_of = [0; 5]
  for worker, rota in made.rotas {
    for assignment in rota.assignments {
      number = assignment.request.to_int() else panic("an id is a number")
      expect assignment.client == "{world.asks[number].who}"
      from = (assignment.start - hour(0)) / 1h
      to = (assignment.end - hour(0)) / 1h
      expect assignment.start == hour(from) and assignment.end == hour(to) and from < to
      for at in from..to {
        slot = Slot { worker, at }
        expect not world.is_barred(number, slot, taken)
          and world.slots_for(world.asks[number]).has(slot)
        taken.push((number, slot))
        hours_of[number] += 1
      }
    }
  }

  for number, outcome in made.outcomes {
    minutes = outcome.served.guaranteed + outcome.served.rollover + outcome.served.extra
    expect hours_of[number] == minutes.ceil_div(60)
    expect outcome.unserved >= 0 and minutes + outcome.unserved == world.asks[number].amount.minutes
  }
}

// An unserved request mustn't fit even if every block of a lower tier is dropped, and all the rest
// are rearranged. Tiers are numbered from 0 for guaranteed.
fn expect_nothing_displaced(world: World, made: Plan, tier: Int) {
  var kept = List<Int>(), minutes = List<Int>()
  for number, outcome in made.outcomes {
    served = outcome.served
    minutes.push([served.guaranteed, served.rollover, served.extra][..tier + 1].sum())
    kept.grow_by(minutes[number].ceil_div(60), number)
  }

  for number, ask in world.asks {
    buyer = world.buyers[ask.who]
    balance = buyer.guaranteed.minutes + if tier > 0 { buyer.rollover.minutes } else { 0 }
    can_pay = world.sum_for(ask.who, at => minutes[at]) < balance or tier == 2 and buyer.buys_extras
    if can_pay and made.outcomes[number].unserved > 0 {
      expect not world.can_fit([number] + kept, [])
    }
  }
}

fn expect_fair_accounts(world: World, made: Plan) {
  for who, buyer in world.buyers {
    prepaid = buyer.guaranteed.minutes + buyer.rollover.minutes
    guaranteed = world.sum_for(who, at => made.outcomes[at].served.guaranteed)
    rollover = world.sum_for(who, at => made.outcomes[at].served.rollover)
    extra = world.sum_for(who, at => made.outcomes[at].served.extra)
    expect guaranteed == min(guaranteed + rollover + extra, buyer.guaranteed.minutes)
    expect guaranteed + rollover == min(guaranteed + rollover + extra, prepaid)
    expect made.accounts[who].extra_minutes == extra and (extra == 0 or buyer.buys_extras)

    // An agency with endless staff would also have served what was asked in time.
    would_serve = world.sum_for(who, at => {
      ask = world.asks[at]
      has_room = [8, 9, 10, 11, 12].any(from => world.client_allows(ask, from))
      ask.amount.minutes - if has_room and not ask.is_late { 0 } else { made.outcomes[at].unserved }
    })

    statement = made.accounts[who].statement
    expect minutes_in(statement.spent) == guaranteed + rollover
    expect minutes_in(statement.expired) == max(prepaid - would_serve, 0)
    expect minutes_in(statement.spent + statement.expired + statement.balance) == prepaid
    expect statement.balance == statement.extended
    expect statement.balance.all(kept => kept.expires == date("2027-02-14"))
  }
}

test "a plan keeps every rule" (world: World) {
  made = planner.plan(world.week())
  expect_sound_rotas(world, made)
  for tier in 0..3 { expect_nothing_displaced(world, made, tier) }
  expect_fair_accounts(world, made)
}

// A rush that its client's minutes of a tier would cover has no room, even without all the work of
// that tier that's for clients with no rush. Tiers are numbered from 0 for guaranteed.
fn expect_rushes_first(world: World, made: Plan, tier: Int) {
  var kept = List<Int>(), minutes = List<Int>()
  for number, outcome in made.outcomes {
    served = [outcome.served.guaranteed, outcome.served.rollover, outcome.served.extra]
    minutes.push(served[..tier + 1].sum())
    has_rush = world.asks.any(ask => ask.is_rush and ask.who == world.asks[number].who)
    kept.grow_by(served[..tier + Int(has_rush)].sum().ceil_div(60), number)
  }

  for number, ask in world.asks {
    buyer = world.buyers[ask.who]
    balance = [
      buyer.guaranteed.minutes,
      buyer.rollover.minutes,
      if buyer.buys_extras { 9999 } else { 0 },
    ]
    left = min(balance[tier], balance[..tier + 1].sum() - world.sum_for(ask.who, at => minutes[at]))

    // A client's rushes are served one by one, so any of them can keep the others waiting.
    uncovered = world.sum_for(
      ask.who,
      at => Int(world.asks[at].is_rush and min(made.outcomes[at].unserved, 60) > left),
    )
    if ask.is_rush and made.outcomes[number].unserved > 0 and uncovered == 0 {
      expect not world.can_fit([number] + kept, [])
    }
  }
}

test "a rush that its tier can pay for goes before that tier's other work" (world: World) {
  made = planner.plan(world.week())
  for tier in 0..3 { expect_rushes_first(world, made, tier) }
}

test "selling extras changes nobody's prepaid minutes" (world: World) {
  var closed = world.week()
  for edit client in closed.clients { client.buys_extras = false }
  without_extras = planner.plan(closed).outcomes
  for number, outcome in planner.plan(world.week()).outcomes {
    expect outcome.served.guaranteed == without_extras[number].served.guaranteed
    expect outcome.served.rollover == without_extras[number].served.rollover
  }
}

test "the order of the lists doesn't change who is served" (world: World) {
  forward = world.week()
  backward = Week {
    ..forward,
    assistants: forward.assistants.reversed(),
    clients: forward.clients.reversed(),
    requests: forward.requests.reversed(),
  }

  expect planner.plan(backward).outcomes.reversed() == planner.plan(forward).outcomes
}
