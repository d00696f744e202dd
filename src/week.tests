import ./samples { assistant, client, date, hour, request, span_of, week_of }

test "each name has to stand for exactly one thing" {
  ann = assistant("ann", 9, 17, ["acme"])
  acme = client("acme")
  inbox = request("acme", 60)
  expect week_of([ann], [acme], [inbox]).check_names() succeeds
  expect week_of([ann, ann], [acme], []).check_names() fails :duplicate_assistant("ann")
  expect week_of([], [acme, acme], []).check_names() fails :duplicate_client("acme")
  expect week_of([], [acme], [inbox, inbox]).check_names() fails :duplicate_request("acme")
  expect week_of([], [], [inbox]).check_names() fails :unknown_client("acme")
  expect week_of([ann], [], []).check_names() fails :unknown_client("acme")
}

test "the week is seven days on the agency's clock" {
  empty = week_of([], [], [])
  expect Week { ..empty, zone: "America/New_York" }.span() == span_of(5, 173)
  expect Week { ..empty, zone: "Mars/Olympus" }.span() fails :unknown_zone("Mars/Olympus")
  expect empty.term().last_day == date("2027-01-17")
  expect empty.term().extended_until == date("2027-02-14")
}

test "dates at the ends of the calendar are refused" {
  empty = week_of([], [], [])
  starts = date(each("0000-12-31", "9998-12-01", "9999-12-31"))
  expect Week { ..empty, starts }.term() fails :outside_calendar
  expect Week { ..empty, extension_days: 4_000_000_000 }.term() fails :outside_calendar
}

test "time off is taken out of working hours" {
  ann = Assistant { ..assistant("ann", 9, 17, []), time_off: [span_of(12, 13), span_of(16, 99)] }
  expect ann.at_work(week_of([ann], [], []).calendar().shifts[0])
    == [span_of(9, 12), span_of(13, 16)]
}

test "work waits until it's asked for and ready, and ends when it's due" {
  whole = span_of(0, 168)
  inbox = request("acme", 60)
  expect inbox.window(whole) == whole
  expect Request { ..inbox, not_before: hour(5), due: hour(9) }.window(whole) == span_of(5, 9)
  expect Request { ..inbox, asked_at: hour(7), not_before: hour(5), due: hour(999) }.window(whole)
    == span_of(7, 168)
  expect Request { ..inbox, due: hour(-1) }.window(whole) is none
}
