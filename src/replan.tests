import ./mornings { again, at, changed, guaranteed, rush, wants, works }
import ./planner { Plan, plan }
import ./samples { client, lot }
import ./week { Request }

fn given(lines: [Str]) -> Week {
  again([works("ann", 900, 1200)], [guaranteed("acme")], [wants("acme", 120)], 800, lines)
}

test "a rota has to be for one of the week's assistants, and their only one" {
  expect plan(given(["bo 900-930 acme"])) fails InvalidWeek.unknown_assistant("bo")

  var twice = given(["ann 900-930 acme"])
  edit asked = twice.replan else panic("it has one")
  asked.rotas.push(GivenRota { assistant: "ann", assignments: [] })
  expect plan(twice) fails InvalidWeek.duplicate_rota("ann")
}

test "an assignment has to be one or more whole blocks" {
  line = each("ann 900-945 acme", "ann 900-900 acme", "ann 930-900 acme", "ann 900-901 acme")
  expect plan(given([line])) fails InvalidWeek.broken_block("ann", "acme")
}

test "assignments may be in any order, but mustn't overlap" {
  expect plan(given(["ann 1000-1030 acme", "ann 900-1000 acme"])) succeeds
  expect plan(given([
    "ann 1000-1030 acme", "ann 1100-1130 acme", "ann 901-1001 acme",
  ])) fails InvalidWeek.overlapping_work("ann", "acme", "acme")
}

// The rest are the edits that an agency makes most often. Another is in examples/midweek.json.

fn extended(made: Plan) -> List<Int> {
  made.accounts.map(account => account.statement.extended.sum(kept => Int(kept.minutes)))
}

fn late(asked: Request, clock: Int) -> Request { Request { ..asked, asked_at: at(clock) } }

test "a rush takes idle time, and nothing else changes" {
  clients = [guaranteed("acme", 120), guaranteed("birch", 60), guaranteed("cedar", 60)]
  requests = [wants("acme", 120), wants("birch", 60), late(rush("cedar", 60), 1010)]
  lines = ["ann 900-1100 acme", "ann 1100-1200 birch"]
  expect changed(again([works("ann", 900, 1300)], clients, requests, 1010, lines))
    == ["+ann 1200-1300 cedar"]
}

test "booked work moves over for a rush" {
  clients = [guaranteed("acme", 120), guaranteed("birch", 30)]
  requests = [wants("acme", 120), late(rush("birch", 30, 1000, 1030), 940)]
  expect changed(again([works("ann", 900, 1130)], clients, requests, 940, ["ann 900-1100 acme"]))
    == ["-ann 1000-1030 acme", "+ann 1000-1030 birch", "+ann 1100-1130 acme"]
}

test "work that a rush bumps is extended, and other new work bumps nobody" {
  clients = [guaranteed("acme", 120), guaranteed("birch", 30), guaranteed("cedar", 30)]
  requests = [wants("acme", 120), wants("cedar", 30), late(rush("birch", 30, 1030, 1100), 940)]
  edited = again([works("ann", 900, 1100)], clients, requests, 940, ["ann 900-1100 acme"])
  expect changed(edited) == ["-ann 1030-1100 acme", "+ann 1030-1100 birch"]
  expect extended(plan(edited)) == [30, 0, 30]
}

test "an ill assistant's work goes to idle time, and the rest is extended" {
  staff = [works("ann", 900, 930), works("bo", 900, 1200)]
  clients = [guaranteed("acme", 120), guaranteed("birch", 120)]
  lines = ["ann 900-1100 acme", "bo 900-1100 birch"]
  edited = again(staff, clients, [wants("acme", 120), wants("birch", 120)], 1000, lines)
  expect changed(edited) == ["-ann 930-1100 acme", "+bo 1100-1200 acme"]
  expect extended(plan(edited)) == [30, 0]
}

test "a canceled request's time goes to others, unless it has begun" {
  staff = [works("ann", 900, 1100)]
  clients = [guaranteed("acme", 120), client("birch", [lot(:rollover, 120)])]
  requests = [wants("acme", 30), wants("birch", 120)]
  lines = ["ann 900-930 acme", "ann 930-1100 acme/slides"]
  edited = again(staff, clients, requests, 930, lines)
  expect changed(edited) == ["-ann 930-1100 acme/slides", "+ann 930-1100 birch"]
  expect extended(plan(edited)) == [0, 30]
  expect plan(again(staff, clients, requests, 931, lines)) fails InvalidWeek.gone(
    "ann",
    "acme/slides",
  )
}

test "a client's rush has their minutes before their booked work, but not before what has begun" {
  requests = [wants("acme", 60), late(rush("acme/rush", 60, 1000, 1100), 915)]
  edited =
    again([works("ann", 900, 1030)], [guaranteed("acme", 60)], requests, 915, ["ann 900-1000 acme"])
  expect changed(edited) == ["-ann 930-1000 acme", "+ann 1000-1030 acme/rush"]
  expect plan(edited).outcomes.map(outcome => outcome.reason) == [:no_balance, :no_balance]
}
