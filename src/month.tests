// Carries clients' balances through generated months, and compares them with endless staff.
import time { Date }
import ./ledger { Kind, Lot }
import ./planner
import ./samples { assistant, client, date, hour, request, week_of }
import ./week { Client, Request, Week }

type Hours = Int where 1 <= it <= 4
type Staffing = Int where 0 <= it <= 3
type Days = Int where 0 <= it <= 45

data Purchase { kind: Kind, hours: Hours, lasts: Days }
data Trial { purchases: [Purchase; 2], asked: Hours, staffed: Staffing }

fn minutes_in(lots: [Lot]) -> Int { lots.sum(lot => Int(lot.minutes)) }

fn is_in_paying_order(lots: [Lot]) -> Bool {
  lots
    .map(lot => (lot.expires.day_number(), not lot.is_extended, lot.kind is :rollover))
    .is_sorted()
}

// The first week's extensions last until the end of the fifth.
test "for as long as extensions last, a client loses no more than with endless staff" (
  month: [Trial; 4],
) {
  // With endless staff, `hours_left` has the last day of each unspent hour, counted from the start.
  var hours_left = List<Int>(), lost_anyway = 0
  var balance = List<Lot>(), lost = 0
  for number, trial in month {
    starts = date("2027-01-11").plus_days(7 * number) else panic("a day in 2027")
    for purchase in trial.purchases {
      expires = starts.plus_days(purchase.lasts) else panic("a day in 2027")
      balance.push(Lot { kind: purchase.kind, minutes: 60 * purchase.hours, expires })
      hours_left.grow_by(purchase.hours, 7 * number + purchase.lasts)
    }

    hours_left.sort()
    hours_left.remove_range(0, min(trial.asked, hours_left.size))
    lost_anyway += 60 * hours_left.count(day => day < 7 * number + 7)
    hours_left.retain(day => day >= 7 * number + 7)

    // The client opens at 09:00.
    ann = assistant("ann", 8, 9 + trial.staffed, ["acme"])
    given = week_of([ann], [client("acme", balance)], [request("acme", 60 * trial.asked)])
    statement = planner.plan(Week { ..given, starts }).accounts[0].statement
    lost += minutes_in(statement.expired)
    expect lost <= lost_anyway
    for lots in [statement.spent, statement.expired, statement.balance, statement.extended] {
      expect is_in_paying_order(lots)
    }

    balance = copy statement.balance
  }
}

type Who = Int where 0 <= it < 3
type Units = Int where 1 <= it <= 9  // A unit is 25 minutes, so most amounts end within a block.

data Sale { kind: Kind, units: Units, lasts: Days }

// A call has just a block's length of time, which starts that many quarters of an hour after 09:00.
data Ask { who: Who, units: Units, call_at: Units?, is_rush: Bool }
data Crowd { sales: [[Sale; 2]; 3], asks: [Ask; 6], staffed: [Staffing; 2] }

fn Crowd.week(self, number: Int, clients: List<Client>) -> Week {
  assistants: List<week.Assistant> = [
    assistant("ann", 8, 9 + @staffed[0], ["0", "1", "2"]),
    assistant("bo", 8, 9 + 2 * @staffed[1], ["0", "1"]),
  ]
  requests = List.filled_by(6, at => {
    ask = @asks[at]
    opens = ask.call_at.map(quarters => hour(168 * number + 9) + quarters * 15m)
    Request {
      ..request("{ask.who}", 25 * ask.units),
      id: "{at}",
      not_before: opens,
      due: opens.map(start => start + 1h),
      is_rush: ask.is_rush,
    }
  })

  Week { ..week_of(assistants, clients, requests), starts: day_of_month(7 * number) }
}

fn day_of_month(number: Int) -> Date {
  date("2027-01-11").plus_days(number) else panic("a day in 2027")
}

// One client's month in minutes. With endless staff, `units_left` has each unspent unit's last day.
type History {
  bought: Int = 0,
  spent: Int = 0,
  lost: Int = 0,
  lost_anyway: Int = 0,
  units_left: List<Int> = [],
}

test "clients who compete all month lose no more than with endless staff, and no minute strays" (
  month: [Crowd; 4],
  buys_extras: [Bool; 3],
) {
  var clients = List.filled_by(3, who => client("{who}", [], buys_extras[who]))
  var histories = List.filled(3, History {})
  for number, crowd in month {
    for who, sales in crowd.sales {
      for sale in sales {
        last_day = 7 * number + sale.lasts
        minutes = 25 * sale.units
        clients[who].balance.push(Lot { kind: sale.kind, minutes, expires: day_of_month(last_day) })
        histories[who].units_left.grow_by(sale.units, last_day)
        histories[who].bought += minutes
      }
    }

    made = planner.plan(crowd.week(number, clients))
    for who, account in made.accounts {
      edit history = histories[who]
      asked = crowd.asks.filter(ask => ask.who == who).sum(ask => Int(ask.units))
      history.units_left.sort()
      history.units_left.remove_range(0, min(asked, history.units_left.size))
      history.lost_anyway += 25 * history.units_left.count(day => day < 7 * number + 7)
      history.units_left.retain(day => day >= 7 * number + 7)

      statement = account.statement
      history.spent += minutes_in(statement.spent)
      history.lost += minutes_in(statement.expired)
      expect history.lost <= history.lost_anyway
      expect history.bought == history.spent + history.lost + minutes_in(statement.balance)

      outcomes = made.outcomes.filter(outcome => outcome.client == account.client)
      expect minutes_in(statement.spent) + account.extra_minutes
        == 25 * asked - outcomes.sum(outcome => outcome.unserved)
      expect account.extra_minutes == 0 or buys_extras[who] and statement.balance.is_empty()
      clients[who].balance = statement.balance
    }
  }
}
