// Whole weeks, and the very tables that are printed for them. Unless a test says otherwise, the
// week is that of Monday 2027-01-25, and clients are open 09:00-17:00 from Monday to Friday.
import time { TimeOfDay }
import ./hours { Hours, Weekday }
import ./replan { GivenRota, Replan }
import ./samples { date, lot }
import ./week { Assistant, Client, Name, Positive, Request, Week }

// Returns a moment in January, with 915 for 09:15.
fn january(day: Int, clock: Int) -> Moment {
  date("2027-01-01").start_of_day() + (day - 1) * 24h + clock / 100 * 1h + clock % 100 * 1m
}

fn time_of(clock: Int) -> TimeOfDay {
  TimeOfDay.of(clock / 100, clock % 100, 0) else panic("a time")
}

fn on(days: List<Weekday>, from: Int, to: Int) -> Hours {
  Hours { days, from: time_of(from), to: time_of(to) }
}

fn worker(name: Name, hours: List<Hours>, trained_on: List<Text>) -> Assistant {
  Assistant { name, zone: "UTC", hours, trained_on }
}

fn office(name: Name, balance: List<Lot> = [], buys_extras: Bool = false) -> Client {
  hours: List<Hours> = [on([:mon, :tue, :wed, :thu, :fri], 900, 1700)]
  Client { name, zone: "UTC", hours, balance, buys_extras }
}

fn retained(name: Name, minutes: Positive) -> Client {
  office(name, [lot(:guaranteed, minutes, "2027-01-31")])
}

fn asks(client: Name, id: Name, minutes: Positive) -> Request {
  Request { id, client, minutes, asked_at: january(20, 1000) }
}

fn last_week(assistants: List<Assistant>, clients: List<Client>, requests: List<Request>) -> Week {
  starts = date("2027-01-25")
  Week { starts, zone: "UTC", cutoff: january(22, 1700), assistants, clients, requests }
}

fn expect_tables(given: Week, tables: Str) {
  expect describe(planner.plan(given), week.find_zone(given.zone)) == "{tables}\n"
}

test "a shift loses the hour that the clocks skip, and the week sets its blocks and extensions" {
  ann = Assistant { ..worker("Ann", [on([:sun], 0, 300)], ["Acme"]), zone: "Europe/London" }
  acme = Client {
    ..office("Acme", [lot(:guaranteed, 180, "2027-03-28")]),
    zone: "Asia/Manila",
    hours: [on([:sun], 800, 1700)],
  }

  given = Week {
    ..last_week([ann], [acme], [asks("Acme", "inbox", 180)]),
    starts: date("2027-03-22"),
    zone: "Europe/London",
    cutoff: date("2027-03-19").start_of_day() + 17h,
    block_minutes: 60,
    extension_days: 7,
  }

  expect_tables(given, """
    Assignments
    assistant  from              to             client  request
    Ann        Sun 28 Mar 00:00  Sun 03:00 BST  Acme    inbox

    Requests, in minutes
    request  client  guaranteed  rollover  extra  unserved  why
    inbox    Acme           120         0      0        60  agency full

    Accounts, in minutes
    client  spent  extra  expired  balance  of which extended
    Acme      120      0        0       60  60 guaranteed until 2027-04-04
    """)
}

test "a tier is shared evenly, and a late request gets neither time nor an extension" {
  given = last_week(
    [worker("Ann", [on([:mon], 900, 1100)], ["Acme", "Birch", "Cedar"])],
    [retained("Acme", 240), retained("Birch", 120), retained("Cedar", 60)],
    [
      asks("Acme", "inbox", 240),
      asks("Birch", "invoices", 120),
      Request { ..asks("Cedar", "travel", 60), asked_at: january(22, 1701) },
    ],
  )
  expect_tables(given, """
    Assignments
    assistant  from              to             client  request
    Ann        Mon 25 Jan 09:00  Mon 10:00 UTC  Acme    inbox
    Ann        Mon 25 Jan 10:00  Mon 11:00 UTC  Birch   invoices

    Requests, in minutes
    request   client  guaranteed  rollover  extra  unserved  why
    inbox     Acme            60         0      0       180  agency full
    invoices  Birch           60         0      0        60  agency full
    travel    Cedar            0         0      0        60  agency full (asked late)

    Accounts, in minutes
    client  spent  extra  expired  balance  of which extended
    Acme       60      0        0      180  180 guaranteed until 2027-02-28
    Birch      60      0        0       60  60 guaranteed until 2027-02-28
    Cedar       0      0       60        0
    """)
}

test "only the minutes asked for are charged, and only the agency's lack of staff is extended" {
  clients = [
    retained("Acme", 60),
    office("Birch", [lot(:rollover, 60, "2027-01-31")]),
    retained("Cedar", 60),
    Client { ..retained("Dune", 10), buys_extras: true },
  ]
  requests = [
    asks("Acme", "inbox", 40),
    asks("Birch", "invoices", 60),
    Request { ..asks("Cedar", "weekend", 60), not_before: january(30, 900) },
    asks("Dune", "travel", 30),
  ]
  ann = worker("Ann", [on([:mon], 900, 1200)], ["Acme", "Cedar", "Dune"])
  expect_tables(last_week([ann], clients, requests), """
    Assignments
    assistant  from              to             client  request
    Ann        Mon 25 Jan 09:00  Mon 10:00 UTC  Acme    inbox
    Ann        Mon 25 Jan 10:00  Mon 10:30 UTC  Dune    travel

    Requests, in minutes
    request   client  guaranteed  rollover  extra  unserved  why
    inbox     Acme            40         0      0         0
    invoices  Birch            0         0      0        60  no trained assistant's block fits
    weekend   Cedar            0         0      0        60  no block fits the client's hours
    travel    Dune            10         0     20         0

    Accounts, in minutes
    client  spent  extra  expired  balance  of which extended
    Acme       40      0       20        0
    Birch       0      0        0       60  60 rollover until 2027-02-28
    Cedar       0      0       60        0
    Dune       10     20        0        0
    """)
}

test "rollover that expires sooner goes first, and a rush for extras waits for all of it" {
  clients = [
    office("Acme", [lot(:rollover, 60, "2027-03-31")]),
    office("Birch", [lot(:rollover, 60, "2027-01-31")]),
    office("Cedar", [], true),
  ]
  requests = [
    asks("Acme", "inbox", 60),
    asks("Birch", "invoices", 60),
    Request { ..asks("Cedar", "rush", 30), is_rush: true, due: january(25, 1700) },
  ]
  ann = worker("Ann", [on([:mon], 900, 1030)], ["Acme", "Birch", "Cedar"])
  expect_tables(last_week([ann], clients, requests), """
    Assignments
    assistant  from              to             client  request
    Ann        Mon 25 Jan 09:00  Mon 09:30 UTC  Acme    inbox
    Ann        Mon 25 Jan 09:30  Mon 10:30 UTC  Birch   invoices

    Requests, in minutes
    request   client  guaranteed  rollover  extra  unserved  why
    inbox     Acme             0        30      0        30  agency full
    invoices  Birch            0        60      0         0
    rush      Cedar            0         0      0        30  agency full

    Accounts, in minutes
    client  spent  extra  expired  balance  of which extended
    Acme       30      0        0       30  30 rollover until 2027-03-31
    Birch      60      0        0        0
    Cedar       0      0        0        0
    """)
}

test "a call passes to the next shift, and one of 45 minutes gets a single block" {
  staff = [
    worker("Ann", [on([:mon], 900, 945)], ["Acme", "Birch"]),
    worker("Bo", [on([:mon], 945, 1245)], ["Acme", "Birch"]),
  ]
  requests = [
    Request { ..asks("Acme", "call", 60), not_before: january(25, 915), due: january(25, 1015) },
    Request {
      ..asks("Birch", "standup", 45),
      not_before: january(25, 1115),
      due: january(25, 1200),
    },
  ]
  given = last_week(staff, [retained("Acme", 60), retained("Birch", 45)], requests)
  expect_tables(given, """
    Assignments
    assistant  from              to             client  request
    Ann        Mon 25 Jan 09:15  Mon 09:45 UTC  Acme    call
    Bo         Mon 25 Jan 09:45  Mon 10:15 UTC  Acme    call
    Bo         Mon 25 Jan 11:15  Mon 11:45 UTC  Birch   standup

    Requests, in minutes
    request  client  guaranteed  rollover  extra  unserved  why
    call     Acme            60         0      0         0
    standup  Birch           30         0      0        15  agency full

    Accounts, in minutes
    client  spent  extra  expired  balance  of which extended
    Acme       60      0        0        0
    Birch      30      0        0       15  15 guaranteed until 2027-02-28
    """)
}

test "a new rush's 24 hours count from now, and a booked one that's past its own day stays" {
  hours = [on([:wed], 1000, 1100), on([:thu, :fri], 1400, 1500)]
  var given = last_week(
    [worker("Ann", hours, ["Acme", "Birch", "Cedar"])],
    [retained("Acme", 60), retained("Birch", 60), office("Cedar", [], true)],
    [
      Request { ..asks("Acme", "old-rush", 60), is_rush: true },
      Request { ..asks("Birch", "new-rush", 60), is_rush: true, asked_at: january(25, 1000) },
      Request { ..asks("Cedar", "filing", 60), due: january(27, 1700) },
    ],
  )
  assignments: List<Assignment> = [
    Assignment {
      start: january(27, 1000),
      end: january(27, 1100),
      client: "Cedar",
      request: "filing",
    },
    Assignment {
      start: january(29, 1400),
      end: january(29, 1500),
      client: "Acme",
      request: "old-rush",
    },
  ]
  given.replan = Replan {
    now: january(27, 900),
    rotas: [GivenRota { assistant: "Ann", assignments }],
  }

  expect_tables(given, """
    Assignments
    assistant  from              to             client  request
    Ann        Wed 27 Jan 10:00  Wed 11:00 UTC  Birch   new-rush
    Ann        Fri 29 Jan 14:00  Fri 15:00 UTC  Acme    old-rush

    Requests, in minutes
    request   client  guaranteed  rollover  extra  unserved  why
    old-rush  Acme            60         0      0         0
    new-rush  Birch           60         0      0         0
    filing    Cedar            0         0      0        60  agency full

    Accounts, in minutes
    client  spent  extra  expired  balance  of which extended
    Acme       60      0        0        0
    Birch      60      0        0        0
    Cedar       0      0        0        0

    Changes
    change   assistant  from              to             client  request
    dropped  Ann        Wed 27 Jan 10:00  Wed 11:00 UTC  Cedar   filing
    added    Ann        Wed 27 Jan 10:00  Wed 11:00 UTC  Birch   new-rush
    """)
}

test "a rush that its client can't pay for in full has the whole week" {
  given = last_week(
    [worker("Ann", [on([:mon], 900, 1000), on([:fri], 1400, 1500)], ["Acme", "Birch"])],
    [retained("Acme", 30), office("Birch", [], true)],
    [
      Request { ..asks("Acme", "rush", 60), is_rush: true },
      Request { ..asks("Birch", "filing", 60), due: january(28, 1700) },
    ],
  )
  expect_tables(given, """
    Assignments
    assistant  from              to             client  request
    Ann        Mon 25 Jan 09:00  Mon 10:00 UTC  Birch   filing
    Ann        Fri 29 Jan 14:00  Fri 14:30 UTC  Acme    rush

    Requests, in minutes
    request  client  guaranteed  rollover  extra  unserved  why
    rush     Acme            30         0      0        30  no prepaid minutes left
    filing   Birch            0         0     60         0

    Accounts, in minutes
    client  spent  extra  expired  balance  of which extended
    Acme       30      0        0        0
    Birch       0     60        0        0
    """)
}
