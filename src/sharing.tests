import ./ledger
import ./samples { assistant, client, hour, lot, request, week_of }
import ./tiers { Served }
import ./timetable { Timetable }
import ./week { Client }

// Shares the hours of one assistant, who works from 09:00 and is trained on every account.
fn share_hours(count: Int, clients: List<Client>, requests: List<Request>) -> List<Served> {
  ann = assistant("ann", 9, 9 + count, clients.map(each_client => each_client.name))
  week = week_of([ann], clients, requests)
  var schedule = Schedule.as_booked(Timetable(week))
  share(week, edit schedule).served
}

fn totals(served: [Served]) -> List<Int> { served.map(minutes => minutes.total()) }

fn retained(name: Text) -> Client { client(name, [lot(:guaranteed, 600)]) }

test "guaranteed hours come first, then rollover, and then even a rush for extras" {
  clients = [client("a", [], true), client("b", [lot(:rollover, 120)]), retained("c")]
  requests = [Request { ..request("a", 120), is_rush: true }, request("b", 120), request("c", 120)]
  expect totals(share_hours(2, clients, requests)) == [0, 0, 120]
  expect totals(share_hours(3, clients, requests)) == [0, 60, 120]
  expect share_hours(5, clients, requests)
    == [Served { extra: 60 }, Served { rollover: 120 }, Served { guaranteed: 120 }]
}

test "a tier is shared evenly, and a tie goes to whoever asked first" {
  early = Request { ..request("c", 600), asked_at: hour(-99) }
  requests = [request("a", 600), request("b", 60), early]
  expect totals(share_hours(6, [retained("a"), retained("b"), retained("c")], requests))
    == [120, 60, 180]
}

test "splitting a request doesn't win a larger share" {
  requests = ["1", "2", "3"].map(id => Request { ..request("a", 60), id }) + [request("b", 600)]
  expect totals(share_hours(4, [retained("a"), retained("b")], requests)) == [60, 60, 0, 120]
}

test "within a tier, a rush goes first and a late request last" {
  late = Request { ..request("a", 120), asked_at: hour(0) }
  rush = Request { ..request("c", 120), asked_at: hour(1), is_rush: true }
  clients = [retained("a"), retained("b"), retained("c")]
  expect totals(share_hours(3, clients, [late, request("b", 120), rush])) == [0, 60, 120]
}

test "a rush goes first even if the last minutes of its tier are what pay for it" {
  kind = each(ledger.Kind.all)
  clients = [client("a", [lot(kind, 600)]), client("b", [lot(kind, 90)], each(false, true))]
  requests = [request("a", 600), Request { ..request("b", 90), is_rush: true }]
  expect totals(share_hours(4, clients, requests)) == [120, 90]
}

test "the rollover that expires soonest is served first" {
  clients = [client("a", [lot(:rollover, 120, "2027-03-01")]), client("b", [lot(:rollover, 120)])]
  expect totals(share_hours(3, clients, [request("a", 120), request("b", 120)])) == [60, 120]
}

test "a few guaranteed minutes don't carry extras past somebody's guaranteed block" {
  clients = [client("a", [lot(:guaranteed, 5)], true), retained("b")]
  requests = [Request { ..request("a", 60), is_rush: true }, request("b", 120)]
  expect totals(share_hours(2, clients, requests)) == [0, 120]
  expect share_hours(3, clients, requests)[0] == Served { guaranteed: 5, extra: 55 }
}

test "a request that can't be served doesn't use up its client's guarantee" {
  clients = [client("a", [lot(:guaranteed, 60)], true), client("b", [], true)]
  evening = Request { ..request("a", 60), id: "evening", not_before: hour(16), is_rush: true }
  expect share_hours(1, clients, [evening, request("a", 60), request("b", 60)])
    == [Served {}, Served { guaranteed: 60 }, Served {}]
}

test "flexible work moves over for a deadline, and doesn't leave its place to extras" {
  clients = [retained("a"), retained("b"), client("c", [], true)]
  requests = [request("a", 60), Request { ..request("b", 60), due: hour(10) }, request("c", 60)]
  expect totals(share_hours(2, clients, requests)) == [60, 60, 0]
}

test "a client's own requests go by deadline, then by when they were asked, and then by id" {
  requests: List<Request> = [
    Request { ..request("a", 60), id: "2" },
    Request { ..request("a", 60), id: "1" },
    Request { ..request("a", 60), id: "3", asked_at: hour(-99) },
    Request { ..request("a", 60), id: "4", due: hour(17) },
  ]
  expect totals(share_hours(1, [retained("a")], requests)) == [0, 0, 0, 60]
  expect totals(share_hours(2, [retained("a")], requests)) == [0, 0, 60, 60]
  expect totals(share_hours(3, [retained("a")], requests)) == [0, 60, 60, 60]
}
