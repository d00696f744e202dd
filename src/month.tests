// Carries clients' balances through generated months, and compares them with endless staff.
import json
import time { Date }
import ./ledger { Kind, Lot, Statement }
import ./planner { Plan }
import ./replan { Replan }
import ./samples { assistant, client, date, hour, request, week_of }
import ./week { Client, Request, Week }

type Hours = Int where 1 <= it <= 4
type Staffing = Int where 0 <= it <= 3
type Days = Int where 0 <= it <= 45

data Purchase { kind: Kind, hours: Hours, lasts: Days }
data Trial { purchases: [Purchase; 2], asked: Hours, staffed: Staffing }

// Returns what's bought in the week of this number.
fn Trial.lots(self, number: Int) -> List<Lot> {
  @purchases[..].map(purchase => Lot {
    kind: purchase.kind,
    minutes: 60 * purchase.hours,
    expires: day_of_month(7 * number + purchase.lasts),
  })
}

fn minutes_in(lots: [Lot]) -> Int { lots.sum(lot => Int(lot.minutes)) }

fn paying_key(lot: Lot) -> (Int, Bool, Bool) {
  (lot.expires.day_number(), not lot.is_extended, lot.kind is :rollover)
}

fn is_in_paying_order(lots: [Lot]) -> Bool { lots.map(paying_key).is_sorted() }

// The first week's extensions last until the end of the fifth.
test "for as long as extensions last, a client loses no more than with endless staff" (
  month: [Trial; 4],
) {
  // With endless staff, `hours_left` has the last day of each unspent hour, counted from the start.
  var hours_left = List<Int>(), lost_anyway = 0
  var balance = List<Lot>(), lost = 0
  for number, trial in month {
    starts = day_of_month(7 * number)
    balance.append(trial.lots(number))
    for purchase in trial.purchases {
      hours_left.grow_by(purchase.hours, 7 * number + purchase.lasts)
    }

    hours_left.sort()
    hours_left.remove_range(0, min(trial.asked, hours_left.size))
    lost_anyway += 60 * hours_left.count(day => day < 7 * number + 7)
    hours_left.retain(day => day >= 7 * number + 7)

    // The client opens at 09:00.
    ann = assistant("ann", 8, 9 + trial.staffed, ["acme"])
    given = week_of([ann], [client("acme", balance)], [request("acme", 60 * trial.asked)])
    statement = planner.plan(Week { ..given, starts }).accounts[0].statement
    lost += minutes_in(statement.expired)
    expect lost <= lost_anyway
    for lots in [statement.spent, statement.expired, statement.balance, statement.extended] {
      expect is_in_paying_order(lots)
    }

    balance = copy statement.balance
  }
}

type Who = Int where 0 <= it < 3
type Units = Int where 1 <= it <= 9  // A unit is 25 minutes, so most amounts end within a block.

data Sale { kind: Kind, units: Units, lasts: Days }

// With `fixed_at`, an ask has just one block's time, that many quarters of an hour after 09:00.
data Ask { who: Who, units: Units, fixed_at: Units?, is_rush: Bool }
data Crowd { sales: [[Sale; 2]; 3], asks: [Ask; 6], staffed: [Staffing; 2] }

fn Crowd.week(self, number: Int, clients: List<Client>) -> Week {
  assistants: List<week.Assistant> = [
    assistant("ann", 8, 9 + @staffed[0], ["0", "1", "2"]),
    assistant("bo", 8, 9 + 2 * @staffed[1], ["0", "1"]),
  ]
  requests = List.filled_by(6, at => {
    ask = @asks[at]
    opens = ask.fixed_at.map(quarters => hour(168 * number + 9) + quarters * 15m)
    Request {
      ..request("{ask.who}", 25 * ask.units),
      id: "{at}",
      not_before: opens,
      due: opens.map(start => start + 1h),
      is_rush: ask.is_rush,
    }
  })

  Week { ..week_of(assistants, clients, requests), starts: day_of_month(7 * number) }
}

// Adds this week's sales to each client's balance.
fn Crowd.sell(self, number: Int, edit clients: List<Client>) {
  for who, sales in @sales {
    for sale in sales {
      expires = day_of_month(7 * number + sale.lasts)
      clients[who].balance.push(Lot { kind: sale.kind, minutes: 25 * sale.units, expires })
    }
  }
}

fn day_of_month(number: Int) -> Date {
  date("2027-01-11").plus_days(number) else panic("a day in 2027")
}

// One client's month in minutes. With endless staff, `units_left` has each unspent unit's last day.
type History {
  bought: Int = 0,
  spent: Int = 0,
  lost: Int = 0,
  lost_anyway: Int = 0,
  units_left: List<Int> = [],
}

test "clients who compete all month lose no more than with endless staff, and no minute strays" (
  month: [Crowd; 4],
  buys_extras: [Bool; 3],
) {
  var clients = List.filled_by(3, who => client("{who}", [], buys_extras[who]))
  var histories = List.filled(3, History {})
  for number, crowd in month {
    crowd.sell(number, edit clients)
    for who, sales in crowd.sales {
      for sale in sales {
        histories[who].units_left.grow_by(sale.units, 7 * number + sale.lasts)
        histories[who].bought += 25 * sale.units
      }
    }

    made = planner.plan(crowd.week(number, clients))
    for who, account in made.accounts {
      edit history = histories[who]
      asked = crowd.asks.filter(ask => ask.who == who).sum(ask => Int(ask.units))
      history.units_left.sort()
      history.units_left.remove_range(0, min(asked, history.units_left.size))
      history.lost_anyway += 25 * history.units_left.count(day => day < 7 * number + 7)
      history.units_left.retain(day => day >= 7 * number + 7)

      statement = account.statement
      history.spent += minutes_in(statement.spent)
      history.lost += minutes_in(statement.expired)
      expect history.lost <= history.lost_anyway
      expect history.bought == history.spent + history.lost + minutes_in(statement.balance)

      outcomes = made.outcomes.filter(outcome => outcome.client == account.client)
      expect minutes_in(statement.spent) + account.extra_minutes
        == 25 * asked - outcomes.sum(outcome => outcome.unserved)
      expect account.extra_minutes == 0 or buys_extras[who] and statement.balance.is_empty()
      clients[who].balance = statement.balance
    }
  }
}

type Cap = Int where 0 <= it <= 300

fn capped_clients(caps: [Cap?], buys_extras: [Bool]) -> List<Client> {
  List.filled_by(3, who => Client {
    ..client("{who}", [], buys_extras[who]),
    rollover_cap: caps[who].map(cap => ledger.Minutes(cap)),
  })
}

// Marks the next unextended minute for each extended one that's spent or extended again.
fn slowly_passed_on(take statement: Statement, opening: [Lot]) -> Statement {
  paying = by_the_minute(opening.sorted_by(paying_key))
  var minutes = by_the_minute(statement.balance)
  for used in paying[..minutes_in(statement.spent + statement.extended)] {
    if used.is_extended and minutes.find_where(kept => not kept.is_extended) is some(at) {
      minutes[at].is_extended = true
    }
  }

  statement.balance = minutes.sorted_by(paying_key)
  statement
}

// Takes the soonest minute of unused rollover, until the rest is within the cap.
fn slowly_capped(take statement: Statement, cap: Int) -> Statement {
  loop {
    unused = statement.balance.filter(kept => kept.kind is :rollover and not kept.is_extended)
    if minutes_in(unused) <= cap { return statement }

    soonest = unused.min_by(kept => kept.expires) else panic("some are above the cap")
    at = statement.balance.find(soonest) else panic("it's from the balance")
    statement.expired.push(Lot { ..soonest, minutes: 1 })
    statement.balance[at].minutes -= 1
    statement.balance.retain(kept => kept.minutes > 0)
  }
}

fn by_the_minute(lots: [Lot]) -> List<Lot> {
  lots.flat_map(whole => List.filled(whole.minutes, Lot { ..whole, minutes: 1 }))
}

// Returns the week's plan, which has to be the plan without caps, less what a slow model takes.
fn capped_plan(given: Week) -> Plan {
  made = planner.plan(given)
  clients = given.clients.map(each => Client { ..each, rollover_cap: none })
  free = planner.plan(Week { ..given, clients })
  expect json.encode(Plan { ..made, accounts: [] }) == json.encode(Plan { ..free, accounts: [] })
  for who, account in made.accounts {
    uncapped = free.accounts[who].statement
    expect account.extra_minutes == free.accounts[who].extra_minutes
    cap = given.clients[who].rollover_cap else {
      expect account.statement == uncapped
      continue
    }

    model = slowly_capped(slowly_passed_on(uncapped, given.clients[who].balance), cap)
    expect account.statement.spent == model.spent and account.statement.extended == model.extended
    expect by_the_minute(account.statement.balance) == model.balance
    expect by_the_minute(account.statement.expired) == by_the_minute(model.expired)
    expect is_in_paying_order(account.statement.expired)
  }

  made
}

test "a cap takes what a slow model does and changes nothing else, even when planning again" (
  month: [Crowd; 4],
  caps: [Cap?; 3],
  buys_extras: [Bool; 3],
  now: Hours,
) {
  var clients = capped_clients(caps, buys_extras)
  for number, crowd in month {
    crowd.sell(number, edit clients)
    given = crowd.week(number, clients)
    replan = Replan(hour(168 * number + 8 + now), capped_plan(given).rotas)
    for who, account in capped_plan(Week { ..given, replan }).accounts {
      clients[who].balance = account.statement.balance
    }
  }
}

// Returns Acme's running total of expired minutes. What's refused is asked for again next week.
fn losses(month: [Trial], cap: Cap, has_endless_staff: Bool) -> List<Int> {
  var balance = List<Lot>(), refused = 0, lost = 0, totals = List<Int>()
  for number, trial in month {
    balance.append(trial.lots(number))
    ann = assistant("ann", 8, if has_endless_staff { 17 } else { 9 + trial.staffed }, ["acme"])
    acme = Client { ..client("acme", balance), rollover_cap: cap }
    given = week_of([ann], [acme], [request("acme", 60 * trial.asked + refused)])
    made = planner.plan(Week { ..given, starts: day_of_month(7 * number) })
    statement = made.accounts[0].statement
    refused = minutes_in(statement.extended)
    lost += minutes_in(statement.expired)
    totals.push(lost)
    balance = copy statement.balance
  }

  totals
}

test "a capped client who asks again for what was refused loses no more than with endless staff" (
  month: [Trial; 4],
  cap: Cap,
) {
  lost_anyway = losses(month, cap, true)
  for number, lost in losses(month, cap, false) { expect lost <= lost_anyway[number] }
}

// Returns each client's running totals of expired minutes. Nothing that's refused is asked again.
fn losses_in_crowd(month: [Crowd], caps: [Cap?], has_endless_staff: Bool) -> List<List<Int>> {
  var clients = capped_clients(caps, [false; 3]), totals = List.filled(3, List<Int>())
  for number, crowd in month {
    crowd.sell(number, edit clients)
    var given = crowd.week(number, clients)
    if has_endless_staff {
      given.assistants = List.filled_by(24, at => assistant("{at}", 9, 17, ["0", "1", "2"]))
    }

    for who, account in planner.plan(given).accounts {
      totals[who].push((totals[who].last() else 0) + minutes_in(account.statement.expired))
      clients[who].balance = account.statement.balance
    }
  }

  totals
}

test "capped or not, and whatever they ask for next, nobody loses more than with endless staff" (
  month: [Crowd; 4],
  caps: [Cap?; 3],
) {
  lost_anyway = losses_in_crowd(month, caps, true)
  for who, totals in losses_in_crowd(month, caps, false) {
    for number, lost in totals { expect lost <= lost_anyway[who][number] }
  }
}
