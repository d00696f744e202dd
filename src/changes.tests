import ./mornings { again, at, changed, fresh, guaranteed, wants, works }
import ./planner { plan }
import ./replan { GivenRota, Replan }
import ./report
import ./samples { date }

// Acme's request can only be Ann's hour from 10:00.
fn given(lines: [Str]) -> Week {
  staff = [works("bo", 1300, 1400), works("ann", 900, 1200)]
  again(staff, [guaranteed("acme")], [wants("acme", 60, 1000, 1100)], 800, lines)
}

test "only a week with replan has changes, even if there are none" {
  same = given(["ann 1000-1030 acme", "ann 1030-1100 acme"])
  expect plan(same).changes == some([])
  expect plan(fresh(same.assistants, same.clients, same.requests)).changes is none
}

test "only the blocks that differ are listed, joined where they touch" {
  expect changed(given([])) == ["+ann 1000-1100 acme"]
  expect changed(given(["ann 830-900 acme", "ann 900-1130 acme"]))
    == ["-ann 830-1000 acme", "-ann 1100-1130 acme"]
}

test "a block that shifts is dropped and added whole" {
  expect changed(given(["ann 945-1015 acme"])) == ["-ann 945-1015 acme", "+ann 1000-1100 acme"]
}

test "changes go by the week's assistants, then by start, with what's dropped first" {
  expect changed(given(["ann 1030-1100 acme/b", "ann 1000-1030 acme/a", "bo 1300-1330 acme"])) == [
    "-bo 1300-1330 acme",
    "-ann 1000-1030 acme/a",
    "+ann 1000-1100 acme",
    "-ann 1030-1100 acme/b",
  ]
}

test "an assignment that's ten thousand years long is dropped at once" {
  start = date("0000-01-01").start_of_day()
  end = date("9999-12-31").start_of_day()
  assignments: List<Assignment> = [Assignment { start, end, client: "acme", request: "acme" }]
  asked = Replan { now: start, rotas: [GivenRota { assistant: "ann", assignments }] }
  made = plan(Week { ..given([]), block_minutes: 1, replan: asked })
  expect made.changes.map(listed => listed.map(one => (one.start, one.end)))
    == some([(start, at(1000)), (at(1100), end)])
  expect report.describe(made, week.find_zone(each("Etc/GMT+12", "Etc/GMT-14"))).contains("dropped")
}
