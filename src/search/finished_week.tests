import ../samples { assistant, client, hour, lot, request, span_of, week_of }
import ../timetable { Timetable }
import ../week { Request }

// Ann's three hours go to Birch, Acme and Birch, and Acme wants the two from 09:30.
test "a request's own block shifts, but only if the other can spare both of those beside it" {
  birch_guarantee = each(0, 1, 59, 60)
  clients = [
    client("acme", [lot(:guaranteed, 120)]),
    client("birch", [lot(:guaranteed, birch_guarantee)], true),
  ]
  call = Request { ..request("acme", 120), not_before: hour(9) + 30m, due: hour(11) + 30m }
  given =
    week_of([assistant("ann", 9, 12, ["acme", "birch"])], clients, [call, request("birch", 120)])
  var charges = Charges(given, given.term()), schedule = Schedule(Timetable(given))
  for at, holder in [1, 0, 1] {
    schedule.cut(holder, Stretch { assistant: 0, span: span_of(9 + at, 10 + at) })
    _ = charges.serve(holder, 60)
  }

  expect reclaim(edit charges, edit schedule, :guaranteed, [0, 1]) == (birch_guarantee < 60)
  expect schedule.held == if birch_guarantee < 60 { [2, 0] } else { [1, 2] }
  expect charges.served[0].guaranteed == 60 * schedule.held[0]
}

// Acme takes one of Birch's two blocks. Until Birch is refunded, the other seems to hold too much.
test "a request that has just lost its topped-up block isn't moved for a smaller guarantee" {
  clients = [
    client("acme", [lot(:guaranteed, 60)]),
    client("birch", [lot(:guaranteed, 65)], true),
    client("cedar", [lot(:guaranteed, 5)]),
  ]
  requests = [
    Request { ..request("acme", 60), due: hour(10) },
    request("birch", 120),
    Request { ..request("cedar", 60), not_before: hour(10), due: hour(11) },
  ]
  given = week_of([assistant("ann", 9, 12, ["acme", "birch", "cedar"])], clients, requests)
  var charges = Charges(given, given.term()), schedule = Schedule(Timetable(given))
  schedule.cut(1, Stretch { assistant: 0, span: span_of(9, 11) })
  _ = charges.serve(1, 120)

  expect reclaim(edit charges, edit schedule, :guaranteed, [0, 1, 2])
  expect schedule.held == [1, 1, 0]

  charges.refund_below(:guaranteed)
  charges.refund_unheld(schedule.held)
  expect reclaim(edit charges, edit schedule, :guaranteed, [2])
  expect schedule.held == [1, 1, 1]
}
