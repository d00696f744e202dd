import ./samples { client, date, lot, week_of }

fn allowance_of(balance: List<Lot>, buys_extras: Bool) -> Allowance {
  Allowance(client("acme", balance, buys_extras), week_of([], [], []).term())
}

test "minutes are drawn from the guarantee, then rollover, then extras" {
  var allowance = allowance_of([lot(:rollover, 20), lot(:guaranteed, 70)], true)
  expect allowance.next_tier(60) == (:guaranteed, 60)
  expect allowance.draw(60) == Served { guaranteed: 60 }
  expect allowance.next_tier(60) == (:guaranteed, 10)
  expect allowance.draw(60) == Served { guaranteed: 10, rollover: 20, extra: 30 }
  expect allowance.next_tier(60) == (:extra, 60)
}

test "a client who doesn't buy extras stops at their usable balance" {
  var allowance = allowance_of([lot(:rollover, 20), lot(:guaranteed, 70, "2027-01-10")], false)
  expect allowance.draw(60) == Served { rollover: 20 }
  expect allowance.next_tier(60) is none
}

test "the rollover that expires soonest is next" {
  var allowance = allowance_of([lot(:rollover, 20, "2027-03-01"), lot(:rollover, 30)], false)
  expect allowance.next_expiry() == date("2027-01-17")
  _ = allowance.draw(30)
  expect allowance.next_expiry() == date("2027-03-01")
  _ = allowance.draw(30)
  expect allowance.next_expiry() is none
}
