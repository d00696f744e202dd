// Who moves, and who loses a block, when work needs time that's booked.
import time
import ../mornings { again, changed, extras, guaranteed, listed, rollover, rush, wants, works }
import ../planner { plan }
import ../samples { client, lot, on_monday }
import ../week { Assistant, Client }

fn ann(to: Int) -> List<Assistant> { [works("ann", 900, to)] }

fn retained() -> List<Client> { ["a", "b", "c", "d"].map(name => guaranteed(name)) }

test "idle time between the usual blocks is used before any booked block moves" {
  staff = [works("ann", 900, 1000), works("bo", 915, 1100)]
  requests = [wants("a", 30), rush("b", 30, 915, 945)]
  expect changed(again(staff, retained(), requests, 800, ["bo 915-945 a"])) == ["+ann 915-945 b"]
}

test "booked work moves, even for a lower tier, before anybody loses a block" {
  clients = [guaranteed("a"), extras("b"), each(guaranteed("c"), extras("c"))]
  requests = [wants("a", 30), wants("b", 30, 930, 1000), wants("c", 30, 900, 1000)]
  expect changed(again(ann(1030), clients, requests, 800, ["ann 900-930 a", "ann 930-1000 b"]))
    == ["-ann 900-930 a", "+ann 900-930 c", "+ann 1000-1030 a"]
}

test "several blocks move in a chain, but not if one move would do" {
  lines = ["ann 900-930 a", "ann 930-1000 b", "ann 1000-1030 c"]
  asked = [wants("a", 30, 900, 1000), wants("b", 30, 930, 1100), wants("c", 30, 1000, 1030)]
  expect changed(again(ann(1100), retained(), asked + [wants("d", 30, 900, 930)], 800, lines)) == [
    "-ann 900-930 a", "+ann 900-930 d", "-ann 930-1000 b", "+ann 930-1000 a", "+ann 1030-1100 b",
  ]
  expect changed(again(ann(1100), retained(), asked + [wants("d", 30, 900, 1000)], 800, lines))
    == ["-ann 930-1000 b", "+ann 930-1000 d", "+ann 1030-1100 b"]
}

test "a row of blocks slides along to make room" {
  requests = [wants("a", 60), wants("b", 30), wants("c", 30, 900, 930)]
  expect changed(again(ann(1100), retained(), requests, 800, ["ann 915-1015 a", "ann 1015-1045 b"]))
    == [
      "+ann 900-930 c",
      "-ann 915-1015 a",
      "+ann 930-1030 a",
      "-ann 1015-1045 b",
      "+ann 1030-1100 b",
    ]
}

test "the lowest tier loses first, even if another has to move for that" {
  clients = [guaranteed("a"), rollover("b"), extras("c"), guaranteed("d")]
  lines = ["ann 900-930 a", "ann 930-1000 b", "ann 1000-1030 c"]
  booked = [wants("a", 30), wants("b", 30), wants("c", 30)]
  expect changed(again(ann(1030), clients, booked + [wants("d", 60)], 800, lines))
    == ["-ann 930-1000 b", "+ann 930-1030 d", "-ann 1000-1030 c"]
  expect changed(again(ann(1030), clients, booked + [wants("d", 30, 930, 1000)], 800, lines))
    == ["-ann 930-1000 b", "+ann 930-1000 d", "-ann 1000-1030 c", "+ann 1000-1030 b"]
}

test "a rush takes booked work of its tier, but not a booked rush or a higher tier" {
  lines = ["ann 900-930 a"]
  expect changed(again(ann(930), retained(), [wants("a", 30), rush("b", 30)], 800, lines))
    == ["-ann 900-930 a", "+ann 900-930 b"]
  expect changed(again(ann(930), retained(), [rush("b", 30), rush("a", 30)], 800, lines)) == []
  clients = [guaranteed("a"), rollover("b")]
  expect changed(again(ann(930), clients, [wants("a", 30), rush("b", 30)], 800, lines)) == []
}

test "among booked work, the client who has had most loses" {
  requests = [wants("a", 30), wants("b", 60), rush("c", 30, 900, 1000)]
  expect changed(again(ann(1030), retained(), requests, 800, ["ann 900-930 a", "ann 930-1030 b"]))
    == ["-ann 930-1000 b", "+ann 930-1000 c"]
}

test "a rush that its tier's last minutes don't finish still waits for whole blocks" {
  clients = [guaranteed("a"), guaranteed("b", 20)]
  expect changed(again(ann(930), clients, [wants("a", 30), rush("b", 30)], 800, ["ann 900-930 a"]))
    == []
}

test "a booked block that's topped up with extras gives way only to more guaranteed minutes" {
  left = each(10, 11, 30)
  clients = [client("a", [lot(:guaranteed, 10)], true), guaranteed("b", left)]
  found =
    changed(again(ann(930), clients, [wants("b", 30), wants("a", 30)], 800, ["ann 900-930 a"]))
  expect found.is_empty() == (left == 10)
}

test "a block between the usual ones moves both of those that it overlaps" {
  requests = [wants("a", 60), wants("b", 30, 915, 945)]
  expect changed(again(ann(1045), retained(), requests, 800, ["ann 900-1000 a"]))
    == ["-ann 900-1000 a", "+ann 915-945 b", "+ann 945-1045 a"]
}

test "for extras, booked work moves out of a usual block but not out of time between those" {
  clients = [guaranteed("a"), extras("b")]
  asked = [wants("a", 60), wants("b", 30, 915, 945)]
  expect changed(again(ann(1045), clients, asked, 800, ["ann 900-1000 a"])) == []
  usual = [wants("a", 60), wants("b", 30, 930, 1000)]
  expect changed(again(ann(1100), clients, usual, 800, ["ann 915-1015 a"])).has("+ann 930-1000 b")
}

test "an hour's rush between the usual blocks takes three, but an ordinary call takes none" {
  lines = ["ann 900-1030 a"]
  expect changed(
    again(ann(1030), retained(), [wants("a", 90), rush("b", 60, 915, 1015)], 800, lines)
  ) == ["-ann 900-1030 a", "+ann 915-1015 b"]
  expect changed(
    again(ann(1030), retained(), [wants("a", 90), wants("b", 60, 915, 1015)], 800, lines)
  ) == []
}

test "a block between the usual ones takes two of extras before one of a higher tier" {
  staff = [works("ann", 915, 945), works("bo", 900, 1000)]
  clients = [rollover("a"), extras("b"), guaranteed("c")]
  requests = [wants("a", 30, 915, 945), wants("b", 60), wants("c", 30, 915, 945)]
  expect changed(again(staff, clients, requests, 800, ["ann 915-945 a", "bo 900-1000 b"]))
    == ["-bo 900-1000 b", "+bo 915-945 c"]
}

test "a block between the usual ones goes where fewest are lost" {
  staff = [works("ann", 900, 1000), works("bo", 900, 1015)]
  clients = [extras("a"), extras("b"), guaranteed("c")]
  requests = [wants("a", 60, 900, 1000), wants("b", 60), wants("c", 30, 915, 945)]
  expect changed(again(staff, clients, requests, 800, ["ann 900-1000 a", "bo 900-1000 b"]))
    == ["-bo 900-1000 b", "+bo 915-945 c", "+bo 945-1015 b"]
}

test "booked work doesn't lose its place behind its client's rush that nobody could serve" {
  clients = [guaranteed("a", 20), guaranteed("b")]
  requests = [wants("a", 20), wants("b", 30), rush("a/rush", 30, 1400)]
  expect changed(again(ann(930), clients, requests, 800, ["ann 900-930 a"])) == []
}

test "work slides past a lower tier's, so that neither loses a block" {
  clients = [guaranteed("a"), guaranteed("b"), rollover("c")]
  requests = [wants("a", 30, 1030, 1120), wants("b", 30, 1040, 1210), wants("c", 30, 900, 1150)]
  lines = ["ann 1050-1120 b", "ann 1120-1150 c"]
  expect changed(again([works("ann", 1030, 1200)], clients, requests, 800, lines))
      .filter(line => line.starts_with("+"))
    == ["+ann 1030-1100 a", "+ann 1100-1130 c", "+ann 1130-1200 b"]
}

test "a rush waits for whole blocks even if its client's last minutes were booked" {
  clients = [guaranteed("a", 20), guaranteed("b")]
  requests = [wants("a", 20, 900, 930), wants("b", 30, 930), rush("a/rush", 30, 930)]
  expect changed(again(ann(1000), clients, requests, 800, ["ann 900-930 a"])) == ["+ann 930-1000 b"]
}

test "booked extras give way to a standup that has to move for other guaranteed work" {
  clients = [
    guaranteed("acme", 30),
    extras("birch"),
    guaranteed("cedar", 30),
    guaranteed("dune", 60),
  ]
  requests = [
    wants("birch", 90),
    wants("acme", 30, 1000, 1030),
    wants("cedar", 30, 1005, 1035),
    wants("dune", 60),
  ]
  staff = [works("ann", 910, 1040), works("bo", 930, 1105)]
  var given = again(staff, clients, requests, 800, ["ann 910-1040 birch", "bo 1000-1030 acme"])
  given.assistants[0].trained_on = ["acme", "birch"]
  given.assistants[1].trained_on = ["acme", "cedar", "dune"]
  given.clients[3].hours = [on_monday(9, 10), on_monday(10, 17)]
  given.clients[3].hours[1].from = time.TimeOfDay.of(10, 30, 0) else panic("a time of day")
  expect listed(plan(given)) == [
    "ann 910-940 birch", "ann 1000-1030 acme", "bo 930-1000 dune", "bo 1005-1035 cedar",
    "bo 1035-1105 dune",
  ]
}

test "booked extras give way to a rush that has to change assistants for other guaranteed work" {
  clients = [extras("b"), guaranteed("c", 90), extras("d"), guaranteed("e", 30)]
  requests = [
    wants("b", 60),
    wants("d", 60, 1010),
    rush("c", 90, 1020, 1150),
    wants("e", 30, 1030, 1100),
  ]
  staff = [works("ann", 940, 1100), works("bo", 940, 1210)]
  var given = again(staff, clients, requests, 820, ["ann 940-1040 b", "bo 1010-1110 d"])
  given.assistants[0].trained_on = ["b", "c", "e"]
  given.assistants[1].trained_on = ["c", "d"]
  expect listed(plan(given)) == ["ann 940-1010 b", "ann 1030-1100 e", "bo 1020-1150 c"]
}
