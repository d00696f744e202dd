// Carries a client's balance through a generated month, and compares it with endless staff.
import ./ledger { Kind, Lot }
import ./planner
import ./samples { assistant, client, date, request, week_of }
import ./week { Week }

type Hours = Int where 1 <= it <= 4
type Staffing = Int where 0 <= it <= 3
type Days = Int where 0 <= it <= 45

data Purchase { kind: Kind, hours: Hours, lasts: Days }
data Trial { purchases: [Purchase; 2], asked: Hours, staffed: Staffing }

fn minutes_in(lots: [Lot]) -> Int { lots.sum(lot => Int(lot.minutes)) }

fn is_in_paying_order(lots: [Lot]) -> Bool {
  lots
    .map(lot => (lot.expires.day_number(), not lot.is_extended, lot.kind is :rollover))
    .is_sorted()
}

// The first week's extensions last until the end of the fifth.
test "for as long as extensions last, a client loses no more than with endless staff" (
  month: [Trial; 4],
) {
  // With endless staff, `hours_left` has the last day of each unspent hour, counted from the start.
  var hours_left = List<Int>(), lost_anyway = 0
  var balance = List<Lot>(), lost = 0
  for number, trial in month {
    starts = date("2027-01-11").plus_days(7 * number) else panic("a day in 2027")
    for purchase in trial.purchases {
      expires = starts.plus_days(purchase.lasts) else panic("a day in 2027")
      balance.push(Lot { kind: purchase.kind, minutes: 60 * purchase.hours, expires })
      hours_left.grow_by(purchase.hours, 7 * number + purchase.lasts)
    }

    hours_left.sort()
    hours_left.remove_range(0, min(trial.asked, hours_left.size))
    lost_anyway += 60 * hours_left.count(day => day < 7 * number + 7)
    hours_left.retain(day => day >= 7 * number + 7)

    // The client opens at 09:00.
    ann = assistant("ann", 8, 9 + trial.staffed, ["acme"])
    given = week_of([ann], [client("acme", balance)], [request("acme", 60 * trial.asked)])
    statement = planner.plan(Week { ..given, starts }).accounts[0].statement
    lost += minutes_in(statement.expired)
    expect lost <= lost_anyway
    for lots in [statement.spent, statement.expired, statement.balance, statement.extended] {
      expect is_in_paying_order(lots)
    }

    balance = copy statement.balance
  }
}
