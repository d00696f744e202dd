import ./hours { Hours, Weekday }
import ./ledger { Lot }
import ./rota { Assignment }
import ./samples { assistant, client, date, hour, lot, on_monday, request, week_of }
import ./week { Assistant, Client, Request }

fn extended(kind: ledger.Kind, minutes: ledger.Minutes) -> Lot {
  Lot { kind, minutes, expires: date("2027-02-14"), is_extended: true }
}

// Ann has three hours. Acme's guarantee takes two, which leaves one for Birch's rollover.
fn crowded_week(from_birch: Request) -> Week {
  clients = [client("acme", [lot(:guaranteed, 120)]), client("birch", [lot(:rollover, 240)])]
  week_of([assistant("ann", 9, 12, ["acme", "birch"])], clients, [request("acme", 120), from_birch])
}

test "rollover that the agency was too full to serve is extended" {
  made = plan(crowded_week(request("birch", 180)))
  expect made.rotas[0].assignments == [
    Assignment { start: hour(9), end: hour(11), client: "acme", request: "acme" },
    Assignment { start: hour(11), end: hour(12), client: "birch", request: "birch" },
  ]
  expect made.outcomes.map(outcome => outcome.reason) == [none, :agency_full]
  expect made.accounts[1].statement == Statement {
    spent: [lot(:rollover, 60)],
    expired: [lot(:rollover, 60)],
    balance: [extended(:rollover, 120)],
    extended: [extended(:rollover, 120)],
  }
}

test "a request at the cutoff is in time, and one just after it earns no extension" {
  on_time = plan(crowded_week(Request { ..request("birch", 180), asked_at: hour(-24) }))
  expect on_time.accounts[1].statement.extended == [extended(:rollover, 120)]
  late = plan(crowded_week(Request { ..request("birch", 180), asked_at: hour(-24) + 1s }))
  expect late.accounts[1].statement.extended.is_empty() and not late.outcomes[1].is_in_time
}

test "the agency owes for having nobody at work, but not for the client's being closed" {
  afternoon = plan(crowded_week(Request { ..request("birch", 180), not_before: hour(14) }))
  expect afternoon.outcomes[1].reason == :no_assistant
  expect afternoon.accounts[1].statement.extended == [extended(:rollover, 180)]
  evening = plan(crowded_week(Request { ..request("birch", 180), not_before: hour(17) }))
  expect evening.outcomes[1].reason == :no_business_hours
  expect evening.accounts[1].statement.extended.is_empty()
}

test "work beyond the balance is only done for a client who buys extras" {
  clients = [client("acme", [lot(:guaranteed, 50)]), client("birch", [lot(:guaranteed, 50)], true)]
  ann = assistant("ann", 9, 17, ["acme", "birch"])
  made = plan(week_of([ann], clients, [request("acme", 90), request("birch", 90)]))
  expect made.outcomes.map(outcome => (outcome.unserved, outcome.reason))
    == [(40, :no_balance), (0, none)]
  expect made.accounts.map(account => account.extra_minutes) == [0, 40]
}

test "extended minutes pay for the same work next week, ahead of a new guarantee" {
  first = crowded_week(request("birch", 180))
  february = lot(:guaranteed, 600, "2027-02-28")
  birch = client("birch", [february] + plan(first).accounts[1].statement.balance)
  clients = [client("acme"), birch]
  next = Week { ..first, starts: date("2027-01-18"), clients, requests: [request("birch", 120)] }
  expect plan(next).accounts[1].statement
    == Statement { spent: [extended(:rollover, 120)], balance: [february] }
}

// Ann works from 09:00 until `to` on Monday 25 January, for Acme alone.
fn last_week_of_january(to: Int, balance: List<Lot>, minutes: week.Positive) -> Statement {
  ann = assistant("ann", 9, to, ["acme"])
  given = week_of([ann], [client("acme", balance)], [request("acme", minutes)])
  plan(Week { ..given, starts: date("2027-01-25"), block_minutes: 30 }).accounts[0].statement
}

fn extended_until(expires: Str, kind: ledger.Kind, minutes: ledger.Minutes) -> Lot {
  Lot { ..lot(kind, minutes, expires), is_extended: true }
}

test "an extension isn't spent while minutes that run out sooner are left" {
  kept = extended_until("2027-02-21", :guaranteed, 120)
  january = lot(:guaranteed, 480, "2027-01-31")
  expect last_week_of_january(17, [kept, january], 480)
    == Statement { spent: [january], balance: [kept] }
}

test "rollover doesn't lapse while a guarantee that lasts longer is spent or extended" {
  february = lot(:guaranteed, 600, "2027-02-28")
  kept = extended_until("2027-02-28", :rollover, 240)
  expect last_week_of_january(10, [february, lot(:rollover, 300, "2027-01-31")], 300) == Statement {
    spent: [lot(:rollover, 60, "2027-01-31")],
    balance: [kept, february],
    extended: [kept],
  }
}

test "on the same last day, extended minutes pay first, and then guaranteed before rollover" {
  rollover = lot(:rollover, 60, "2027-02-21")
  renewed = extended_until("2027-02-21", :rollover, 30)
  january = lot(:guaranteed, 30, "2027-01-31")
  half = lot(:guaranteed, 30, "2027-02-21")
  expect last_week_of_january(17, [rollover, Lot { ..half, minutes: 60 }, renewed, january], 90)
    == Statement { spent: [january, renewed, half], balance: [half, rollover] }
}

test "an empty week has an empty plan" {
  expect plan(week_of([], [], [])) == Plan { rotas: [], outcomes: [], accounts: [] }
}

test "work between blocks that a higher tier needs isn't served, and is extended" {
  odd = Request { ..request("birch", 60), not_before: hour(9) + 30m, due: hour(10) + 30m }
  made = plan(crowded_week(odd))
  expect made.outcomes[1].reason == :agency_full
  expect made.accounts[1].statement.extended == [extended(:rollover, 60)]
}

test "the largest amounts and smallest blocks work at both ends of the calendar" {
  starts = date(each("0001-01-01", "9998-11-27"))
  zone = each("Etc/GMT+12", "Etc/GMT-14")
  most = (1 << 32) - 1
  all_week = [Hours { ..on_monday(0, 0), days: Weekday.all }]
  balance = [lot(:guaranteed, most, "9999-12-31"), lot(:rollover, most, "9999-12-31")]
  asked_at = date("0000-01-01").start_of_day()
  week = week_of(
    [Assistant { name: "ann", zone, hours: all_week, trained_on: ["acme"] }],
    [Client { name: "acme", zone, hours: all_week, balance }],
    ["1", "2"].map(id => Request { ..request("acme", most), id, asked_at }),
  )
  made = plan(Week { ..week, starts, block_minutes: 1 })
  expect made.outcomes.map(outcome => outcome.served.guaranteed) == [7 * 24 * 60, 0]
  expect made.accounts[0].statement.extended.map(each_lot => Int(each_lot.minutes))
    == [most - 7 * 24 * 60, most]
}
