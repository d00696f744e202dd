import ./mornings { again, changed, extras, guaranteed, rush, wants, works }

test "nothing moves for a rush that can have the time that its client's other work gives up" {
  clients = [guaranteed("a", 30), guaranteed("b")]
  requests = [wants("a", 30), wants("b", 30), rush("a/rush", 30, 900, 1000)]
  lines = ["ann 900-930 b", "ann 930-1000 a"]
  expect changed(again([works("ann", 900, each(1000, 1030))], clients, requests, 800, lines))
    == ["-ann 930-1000 a", "+ann 930-1000 a/rush"]
}

test "new work that takes booked time has its blocks in a row" {
  clients = [extras("a"), guaranteed("b"), guaranteed("c")]
  requests = [wants("a", 120), wants("b", 60), wants("c", 60)]
  expect changed(again([works("ann", 900, 1100)], clients, requests, 800, ["ann 900-1100 a"]))
    == ["-ann 900-1100 a", "+ann 900-1000 b", "+ann 1000-1100 c"]
}

test "a request that has to lose a block loses the one that saves another from moving" {
  clients = [guaranteed("a", 60), guaranteed("b"), guaranteed("c")]
  requests = [
    wants("a", 60, 900, 1030),
    wants("b", 30, 930, 1100),
    wants("c", 30, 900, 1100),
    rush("a/rush", 30, 930, 1100),
  ]
  lines = ["ann 900-930 a", "ann 930-1000 b", "ann 1000-1030 a", "ann 1030-1100 c"]
  expect changed(again([works("ann", 900, 1100)], clients, requests, 800, lines))
    == ["-ann 1000-1030 a", "+ann 1000-1030 a/rush"]
}
