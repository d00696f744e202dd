// The cap on banked rollover. The week is that of Monday 2027-01-25, and ends on the 31st.
import ./ledger { Lot, Minutes, Statement }
import ./planner { Plan, plan }
import ./replan { Replan }
import ./samples { assistant, client, date, hour, lot, request, week_of }
import ./week { Client, Request, Week }

fn rollover(minutes: Minutes, expires: Str = "02-28") -> Lot {
  lot(:rollover, minutes, "2027-{expires}")
}

fn guaranteed(minutes: Minutes, expires: Str) -> Lot { lot(:guaranteed, minutes, "2027-{expires}") }

fn extended(minutes: Minutes, expires: Str = "02-28") -> Lot {
  Lot { ..rollover(minutes, expires), is_extended: true }
}

fn capped(name: week.Name, cap: Minutes, balance: List<Lot>) -> Client {
  Client { ..client(name, balance), rollover_cap: cap }
}

// Ann has four hours, on Monday morning.
fn last_week(clients: List<Client>, requests: List<Request>) -> Week {
  ann = assistant("ann", 9, 13, ["acme"])
  Week { ..week_of([ann], clients, requests), starts: date("2027-01-25"), block_minutes: 30 }
}

fn statements(made: Plan) -> List<Statement> { made.accounts.map(account => account.statement) }

// Acme asks in time for this many minutes.
fn settled(clients: List<Client>, minutes: week.Positive) -> List<Statement> {
  statements(plan(last_week(clients, [request("acme", minutes)])))
}

test "rollover above the cap expires, and a client with no cap keeps it all" {
  expect settled([capped("acme", 120, [rollover(300)]), client("birch", [rollover(300)])], 60) == [
    Statement { spent: [rollover(60)], expired: [rollover(120)], balance: [rollover(120)] },
    Statement { balance: [rollover(300)] },
  ]
}

test "the rollover that would run out soonest goes first, and a lot is split" {
  kept = guaranteed(200, "03-31")
  lots: List<Lot> = [rollover(100, "04-30"), kept, rollover(90), rollover(80, "03-31")]
  expect settled([capped("acme", 130, lots)], 30)[0] == Statement {
    spent: [rollover(30)],
    expired: [rollover(60), rollover(50, "03-31")],
    balance: [kept, rollover(30, "03-31"), rollover(100, "04-30")],
  }
}

test "a client can spend more than the cap, and can keep just as much as it" {
  clients = [
    Client { ..capped("acme", 60, [rollover(180)]), buys_extras: true },
    capped("birch", 60, [rollover(60)]),
    capped("cedar", 60, [rollover(61)]),
  ]
  expect settled(clients, 150) == [
    Statement { spent: [rollover(150)], balance: [rollover(30)] },
    Statement { balance: [rollover(60)] },
    Statement { expired: [rollover(1)], balance: [rollover(60)] },
  ]
}

test "a cap of nothing takes no guaranteed minutes" {
  expect settled([capped("acme", 0, [guaranteed(120, "02-28"), rollover(90, "03-31")])], 30)[0]
    == Statement {
      spent: [guaranteed(30, "02-28")],
      expired: [rollover(90, "03-31")],
      balance: [guaranteed(90, "02-28")],
    }
}

test "minutes that run out with the week don't count, and are listed first" {
  clients = [
    capped("acme", 60, [rollover(90, "01-31"), rollover(60, "02-01")]),
    capped("birch", 75, [rollover(100), guaranteed(40, "01-31")]),
  ]
  expect settled(clients, 30) == [
    Statement {
      spent: [rollover(30, "01-31")],
      expired: [rollover(60, "01-31")],
      balance: [rollover(60, "02-01")],
    },
    Statement { expired: [guaranteed(40, "01-31"), rollover(25)], balance: [rollover(75)] },
  ]
}

test "planning again caps the whole week's account" {
  inbox = request("acme", 60)
  travel = Request { ..inbox, id: "travel" }
  first = last_week([capped("acme", 90, [rollover(210)])], [inbox, travel])
  replan = Replan(hour(14 * 24 + 10), plan(first).rotas)
  expect statements(plan(Week { ..first, requests: [inbox], replan }))
    == [Statement { spent: [rollover(60)], expired: [rollover(60)], balance: [rollover(90)] }]
}

test "minutes that the agency was too full to serve neither count nor go" {
  expect settled([capped("acme", 60, [rollover(500)])], 400)[0] == Statement {
    spent: [rollover(240)],
    expired: [rollover(40)],
    balance: [extended(160), rollover(60)],
    extended: [extended(160)],
  }
}

test "minutes that an earlier week extended neither count nor go" {
  acme = capped("acme", 60, [rollover(100), extended(160, each("02-01", "12-31"))])
  statement = plan(last_week([acme], [])).accounts[0].statement
  expect statement.expired == [rollover(40)] and statement.balance.has(acme.balance[1])
}

test "extended minutes that pay for work leave as much rollover out of the cap's reach" {
  expect settled([capped("acme", 0, [extended(60, "02-21"), rollover(60, "03-31")])], 60)[0]
    == Statement { spent: [extended(60, "02-21")], balance: [extended(60, "03-31")] }
}

test "so do those that are extended again, with either kind, but only under a cap" {
  kept = Lot { ..guaranteed(30, "02-21"), is_extended: true }
  lots: List<Lot> = [rollover(100, "04-30"), guaranteed(20, "03-31"), Lot { ..kept, minutes: 60 }]
  clients = [
    capped("acme", 45, lots),
    client("birch", [extended(30, "02-21"), rollover(60, "03-31")]),
  ]
  var given = last_week(clients, [
    Request { ..request("acme", 60), due: hour(14 * 24 + 9) + 30m },
    request("birch", 30),
  ])
  given.assistants[0].trained_on.push("birch")
  renewed = Lot { ..kept, expires: date("2027-02-28") }
  expect statements(plan(given)) == [
    Statement {
      spent: [kept],
      expired: [rollover(15, "04-30")],
      balance: [
        renewed,
        Lot { ..lots[1], is_extended: true },
        extended(40, "04-30"),
        rollover(45, "04-30"),
      ],
      extended: [renewed],
    },
    Statement { spent: [extended(30, "02-21")], balance: [rollover(60, "03-31")] },
  ]
}

test "minutes that run out with the week don't use up that protection" {
  lots = [extended(60, "01-28"), rollover(60, "01-31"), rollover(60)]
  expect settled([capped("acme", 0, lots)], 60)[0]
    == Statement { spent: [lots[0]], expired: [lots[1]], balance: [extended(60)] }
}

test "a late request that isn't served doesn't shield rollover from the cap" {
  late = Request { ..request("acme", 400), asked_at: hour(0) }
  expect statements(plan(last_week([capped("acme", 60, [rollover(500)])], [late])))
    == [Statement { spent: [rollover(240)], expired: [rollover(200)], balance: [rollover(60)] }]
}
