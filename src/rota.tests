import ./samples { assistant, hour, request, span_of, week_of }
import ./week { Assistant }

// Two requests that have taken turns for four blocks in a row.
fn taken_in_turns() -> Matching {
  var won = Matching([[0, 1, 2, 3], [0, 1, 2, 3]], 4)
  for turn in 0..4 { _ = won.add(turn % 2) }
  won
}

test "blocks that were won in turns are put in a row, with a rush first" {
  blocks = [9, 10, 11, 12].map(from => span_of(from, from + 1))
  calm = request("a", 120)
  rush = Request { ..request("b", 120), is_rush: true }
  expect taken_in_turns().holders == [0, 1, 0, 1]
  expect lay_out(taken_in_turns(), [calm, request("b", 120)], blocks).holders == [0, 0, 1, 1]
  expect lay_out(taken_in_turns(), [calm, rush], blocks).holders == [1, 1, 0, 0]
}

test "work stays with one assistant when two are free" {
  blocks = [9, 10, 9, 10].map(from => span_of(from, from + 1))
  var won = Matching([[0, 2, 1, 3]], 4)
  expect won.add(0) == 0 and won.add(0) == 2
  expect lay_out(won, [request("a", 120)], blocks).holders == [0, 0, none, none]
}

test "a request's blocks in a row are one assignment, but not across a break" {
  ann = Assistant { ..assistant("ann", 9, 15, []), time_off: [span_of(11, 12)] }
  diary = Diary(ann.at_work([span_of(9, 15)]), 1h, 0)
  given = week_of([], [], [request("a", 180), request("b", 60)])
  expect Rota("ann", diary, [0, 0, 0, 1, none], given).assignments == [
    Assignment { start: hour(9), end: hour(11), client: "a", request: "a" },
    Assignment { start: hour(12), end: hour(13), client: "a", request: "a" },
    Assignment { start: hour(13), end: hour(14), client: "b", request: "b" },
  ]
}
