fn day(text: Str) -> Date { Date.parse("2027-{text}") else panic("not a date") }

fn term() -> Term {
  Term { first_day: day("01-11"), last_day: day("01-17"), extended_until: day("02-14") }
}

fn lot(kind: Kind, minutes: Minutes, expires: Str, is_extended: Bool = false) -> Lot {
  Lot { kind, minutes, expires: day(expires), is_extended }
}

test "on one last day the guarantee pays first, and only what was asked for is extended" {
  lots = [lot(:rollover, 120, "01-15"), lot(:guaranteed, 60, "01-15")]
  expect settle(lots, 90, 50, term()) == Statement {
    spent: [lot(:guaranteed, 60, "01-15"), lot(:rollover, 30, "01-15")],
    expired: [lot(:rollover, 40, "01-15")],
    balance: [lot(:rollover, 50, "02-14", true)],
    extended: [lot(:rollover, 50, "02-14", true)],
  }
}

test "guaranteed minutes that weren't served outlive their month" {
  statement = settle([lot(:guaranteed, 60, "01-17")], 0, 500, term())
  expect statement.balance == [lot(:guaranteed, 60, "02-14", true)]
}

test "the minutes that expire soonest pay first, even before extended ones" {
  lots = [
    lot(:guaranteed, 30, "02-28"),
    lot(:guaranteed, 30, "01-31"),
    lot(:rollover, 30, "03-01", true),
  ]
  expect settle(lots, 60, 0, term()).balance == [lot(:rollover, 30, "03-01", true)]
}

test "lots are listed by the last day that they have after the extension" {
  lots = [lot(:rollover, 10, "01-15"), lot(:guaranteed, 30, "01-31")]
  renewed = [lot(:guaranteed, 10, "02-14", true), lot(:rollover, 10, "02-14", true)]
  expect settle(lots, 0, 20, term())
    == Statement { balance: [lot(:guaranteed, 20, "01-31")] + renewed, extended: renewed }
}

test "an extension never brings a date forward" {
  statement = settle([lot(:rollover, 60, "12-31")], 0, 60, term())
  expect statement.balance == [lot(:rollover, 60, "12-31", true)]
}

test "minutes that expired before the week neither pay nor come back" {
  lots = [lot(:rollover, 60, "01-10"), lot(:rollover, 30, "01-11")]
  expect settle(lots, 30, 60, term())
    == Statement { spent: [lot(:rollover, 30, "01-11")], expired: [lot(:rollover, 60, "01-10")] }
}

test "minutes are kept only if they are good after the week's last day" {
  lots = [lot(:rollover, 60, "01-17"), lot(:rollover, 30, "01-18")]
  expect settle(lots, 0, 0, term())
    == Statement { expired: [lot(:rollover, 60, "01-17")], balance: [lot(:rollover, 30, "01-18")] }
}
