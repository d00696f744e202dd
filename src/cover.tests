// Requests that fill their dates exactly, and so want one assistant at a time.
import ./mornings { again, at, changed, extras, fresh, guaranteed, listed, rush, wants, works }
import ./planner { Plan, plan }
import ./replan { Replan }
import ./week { Assistant, Client, Request }

fn retained() -> List<Client> { ["a", "b", "c"].map(name => guaranteed(name)) }

fn first_plan(staff: List<Assistant>, requests: List<Request>) -> Plan {
  plan(fresh(staff, retained(), requests))
}

test "an hour's call has somebody throughout" {
  var staff: List<Assistant> = [works("ann", 900, 1700), works("bo", 930, 1000)]
  if each(false, true) { staff.reverse() }
  expect listed(first_plan(staff, [wants("a", 60, 915, 1015)])) == ["ann 915-1015 a"]
}

test "a call goes short before it has two at once, which other requests still may" {
  staff = ["ann", "bo", "cy", "di"].map(name => works(name, 900, 930))
  requests = [rush("a", 60, 900, 1000), wants("b", 30), wants("c", 60, 800, 1000)]
  var given = fresh(staff, retained(), requests)
  for at, names in ["a", "a b", "c", "c"] {
    given.assistants[at].trained_on = names.words().map(name => "{name}")
  }

  made = plan(given)
  expect listed(made) == ["ann 900-930 a", "bo 900-930 b", "cy 900-930 c", "di 900-930 c"]
  expect made.outcomes.map(outcome => outcome.reason) == [:agency_full, none, none]
  expect made.accounts[0].statement.extended.map(kept => Int(kept.minutes)) == [30]
}

test "a call passes from one assistant to another, and leaves one who has only its middle" {
  staff = [works("ann", 900, 945), works("bo", 945, 1100), works("cy", 930, 1000)]
  requests = [wants("a", 60, 915, 1015)]
  whole: List<Text> = ["ann 915-945 a", "bo 945-1015 a"]
  expect listed(first_plan(staff, requests)) == whole
  expect listed(plan(again(staff, retained(), requests, 800, ["cy 930-1000 a"]))) == whole
}

test "a call that isn't whole blocks gets only those that fit one after another" {
  made = first_plan([works("ann", 900, 1100), works("bo", 900, 1100)], [wants("a", 45, 900, 945)])
  expect listed(made) == ["ann 900-930 a"] and made.outcomes[0].unserved == 15
}

test "either half of a call moves to another assistant, for work that only the first can do" {
  from = each(900, 930)
  to = if from == 900 { 930 } else { 1000 }
  staff = [works("ann", 900, 1000), works("bo", from, to)]
  var given = fresh(staff, retained(), [rush("a", 60, 900, 1000), wants("b", 30)])
  given.assistants[1].trained_on = ["a"]
  if each(false, true) { given.replan = Replan(at(800), []) }
  expect plan(given).outcomes.all(outcome => outcome.unserved == 0)
}

test "in given rotas a call's begun work stays, and later blocks that overlap move or go" {
  staff = [works("ann", 900, 1100), works("bo", 900, 1100)]
  requests = [wants("a", 60, 915, 1015)]
  both = ["ann 930-1000 a", "bo 930-1000 a"]
  expect listed(plan(again(staff, retained(), requests, 800, both))) == ["ann 915-1015 a"]
  expect changed(again(staff, retained(), requests, 931, both)) == []
  expect changed(again(staff, retained(), requests, 920, ["ann 915-945 a", "bo 930-1000 a"]))
    == ["+ann 945-1015 a", "-bo 930-1000 a"]
  expect changed(again(staff, retained(), requests, 930, ["ann 920-950 a", "bo 930-1000 a"]))
    == ["-bo 930-1000 a"]
}

test "a call leaves the assistant who has its middle for an idle one, before anybody loses a block" {
  staff = [works("ann", 900, 1030), works("bo", 915, 1015)]
  requests = [wants("a", 60, 915, 1015), wants("b/early", 30, 900, 930), wants("b", 30, 1000, 1030)]
  lines = ["ann 900-930 b/early", "ann 930-1000 a", "ann 1000-1030 b"]
  expect changed(again(staff, [guaranteed("a"), extras("b")], requests, 800, lines))
    == ["-ann 930-1000 a", "+bo 915-1015 a"]
}
