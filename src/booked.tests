// Which booked blocks stay, when nobody has to be moved or to lose time to another.
import ./mornings { again, at, changed, extras, fresh, guaranteed, rush, wants, works }
import ./planner { plan }
import ./replan { Replan }
import ./samples { client, lot }
import ./spans { Span }
import ./tiers { Served }
import ./week { Assistant }

fn ann(to: Int) -> List<Assistant> { [works("ann", 900, to)] }

test "booked work stays where it is, on the usual blocks or between them" {
  lines = ["ann 1000-1030 acme", "ann 1045-1115 acme"]
  expect changed(again(ann(1200), [guaranteed("acme")], [wants("acme", 60)], 800, lines)) == []
}

test "even a rush takes idle time before a lower tier's" {
  requests = [wants("birch", 60), rush("acme", 30)]
  clients = [extras("birch"), guaranteed("acme")]
  expect changed(again(ann(1030), clients, requests, 800, ["ann 900-1000 birch"]))
    == ["+ann 1000-1030 acme"]
}

test "booked work keeps its time against new work of its tier, however uneven that is" {
  clients = [guaranteed("acme", each(50, 600)), guaranteed("birch")]
  requests = [wants("birch", 60), wants("acme", 60)]
  expect changed(again(ann(1000), clients, requests, 800, ["ann 900-1000 acme"])) == []
}

test "a shortened request keeps its earliest blocks, and so does a shortened balance" {
  staff = [works("ann", 900, 1200), works("bo", 900, 1200)]
  lines = ["ann 900-930 acme", "ann 1100-1130 acme", "bo 1000-1100 acme"]
  (balance, minutes) = each((600, 45), (45, 120))
  expect changed(again(staff, [guaranteed("acme", balance)], [wants("acme", minutes)], 800, lines))
    == ["-ann 1100-1130 acme", "-bo 1030-1100 acme"]
}

test "a block that no longer fits is dropped, and its work competes as new" {
  requests = [wants("acme", 60, 930), wants("birch", 30, 1000)]
  clients = [guaranteed("acme"), guaranteed("birch")]
  lines = ["ann 900-1000 acme", "ann 1000-1030 birch"]
  expect changed(again(ann(1030), clients, requests, 800, lines)) == ["-ann 900-930 acme"]
  expect changed(again(ann(1100), clients, requests, 800, lines))
    == ["-ann 900-930 acme", "+ann 1030-1100 acme"]
}

test "a client's minutes go to a booked rush, a new rush, booked work and then the rest" {
  requests = [
    wants("acme/new", 30, 900, 1100),
    wants("acme/booked", 30),
    rush("acme/rush", 30, 900, 1100),
    rush("acme/first", 30),
  ]
  lines = ["ann 900-930 acme/booked", "ann 930-1000 acme/first"]
  blocks = each(1..5)
  made = plan(again(ann(1200), [guaranteed("acme", 30 * blocks)], requests, 800, lines))
  expect made.outcomes.map(outcome => outcome.unserved == 0)
    == [4, 3, 2, 1].map(place => place <= blocks)
}

test "what a request wants beyond its booked blocks comes after the client's other booked work" {
  clients = [client("acme", [lot(:guaranteed, 60)], true)]
  requests = [wants("acme/a", 60), wants("acme/b", 30)]
  made =
    plan(again(ann(1200), clients, requests, 800, ["ann 900-930 acme/a", "ann 930-1000 acme/b"]))
  expect made.outcomes.map(outcome => outcome.served)
    == [Served { guaranteed: 30, extra: 30 }, Served { guaranteed: 30 }]
}

test "blocks that start between whole minutes are taken back as they are" {
  var first = fresh(ann(1100), [guaranteed("acme")], [wants("acme", 90)])
  first.assistants[0].time_off.push(Span { start: at(800), end: at(900) + 1us })
  rotas = plan(first).rotas
  first.replan = Replan(at(each(800, 945, 1200)), rotas)
  expect changed(first) == []
}
