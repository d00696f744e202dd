import ./mornings { again, guaranteed, wants, works }
import ./planner { plan }

fn given(lines: [Str]) -> Week {
  again([works("ann", 900, 1200)], [guaranteed("acme")], [wants("acme", 120)], 800, lines)
}

test "a rota has to be for one of the week's assistants, and their only one" {
  expect plan(given(["bo 900-930 acme"])) fails InvalidWeek.unknown_assistant("bo")

  var twice = given(["ann 900-930 acme"])
  edit asked = twice.replan else panic("it has one")
  asked.rotas.push(GivenRota { assistant: "ann", assignments: [] })
  expect plan(twice) fails InvalidWeek.duplicate_rota("ann")
}

test "an assignment has to be one or more whole blocks" {
  line = each("ann 900-945 acme", "ann 900-900 acme", "ann 930-900 acme", "ann 900-901 acme")
  expect plan(given([line])) fails InvalidWeek.broken_block("ann", "acme")
}

test "assignments may be in any order, but mustn't overlap" {
  expect plan(given(["ann 1000-1030 acme", "ann 900-1000 acme"])) succeeds
  expect plan(given([
    "ann 1000-1030 acme", "ann 1100-1130 acme", "ann 901-1001 acme",
  ])) fails InvalidWeek.overlapping_work("ann", "acme", "acme")
}
