import ./samples { assistant, client, hour, request, span_of, week_of }
import ./week { Client, Request }

test "a request can use trained assistants' blocks in business hours, earliest first" {
  assistants = [
    assistant("ann", 15, 19, ["acme", "acme"]),
    assistant("bo", 9, 11, []),
    assistant("cy", 8, 10, ["acme"]),
  ]
  timetable = Timetable(week_of(assistants, [client("acme")], [request("acme", 60)]))
  stretches: List<Stretch> = [
    Stretch { assistant: 2, span: span_of(9, 10) },
    Stretch { assistant: 0, span: span_of(15, 17) },
  ]
  expect timetable.openings
    == [Opening { blocks: [7, 0, 1], stretches, is_feasible: true, is_staffed: true }]
  expect timetable.blocks[7] == span_of(9, 10)
}

test "a block has to fit within the request's window" {
  urgent = Request { ..request("acme", 60), not_before: hour(10) + 1m, due: hour(13) }
  timetable = Timetable(week_of([assistant("ann", 9, 17, ["acme"])], [client("acme")], [urgent]))
  expect timetable.openings[0].blocks == [2, 3]
}

test "a stretch is the whole minutes of the window, if they are enough for a block" {
  requests = [hour(11) + 16m + 30s, hour(11) + 16m - 1s].map(due => Request {
    ..request("acme", 60),
    asked_at: hour(10) + 15m + 1s,
    due,
  })

  openings =
    Timetable(week_of([assistant("ann", 9, 17, ["acme"])], [client("acme")], requests)).openings
  span = Span { start: hour(10) + 16m, end: hour(11) + 16m }
  expect openings.map(opening => opening.stretches) == [[Stretch { assistant: 0, span }], []]
}

test "business hours are those of the client's zone" {
  acme = Client { ..client("acme"), zone: "America/New_York" }
  week = week_of([assistant("ann", 9, 17, ["acme"])], [acme], [request("acme", 60)])
  expect Timetable(week).openings[0].blocks == [5, 6, 7]
}

test "a request is feasible if the client left room for a block, even with nobody to serve it" {
  requests = [hour(10), hour(10) - 1m, hour(-1)].map(due => Request { ..request("acme", 60), due })
  timetable = Timetable(week_of([], [client("acme")], requests))
  expect timetable.openings.map(opening => opening.is_feasible) == [true, false, false]
}
