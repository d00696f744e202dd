import tzdata

fn utc(text: Str) -> Moment { time.parse("{text}:00Z") else panic("not a time") }

fn span(start: Str, end: Str) -> Span { Span { start: utc(start), end: utc(end) } }

fn on(days: List<Weekday>, from: Str, to: Str) -> Hours {
  clock_time = TimeOfDay.parse(from) else panic("not a time")
  Hours { days, from: clock_time, to: TimeOfDay.parse(to) else panic("not a time") }
}

// Returns the occurrences in the seven days that begin at midnight UTC on this date.
fn in_week(weekly: [Hours], zone_name: Str, date: Str) -> List<Span> {
  start = utc("{date}T00:00")
  clocks = tzdata.load(zone_name) else panic("not a zone")
  occurrences(weekly, clocks, Span { start, end: start + 7 * 24h })
}

test "hours are read on the local clock" {
  expect in_week([on([:tue, :mon], "09:00", "17:00")], "Asia/Kolkata", "2027-01-11")
    == [span("2027-01-11T03:30", "2027-01-11T11:30"), span("2027-01-12T03:30", "2027-01-12T11:30")]
}

test "a night shift is cut at both ends of the week" {
  expect in_week([on([:sun], "22:00", "06:00")], "UTC", "2027-01-11")
    == [span("2027-01-11T00:00", "2027-01-11T06:00"), span("2027-01-17T22:00", "2027-01-18T00:00")]
}

test "whole days in a row are one span" {
  expect in_week([on([:tue, :wed], "00:00", "00:00")], "UTC", "2027-01-11")
    == [span("2027-01-12T00:00", "2027-01-14T00:00")]
}

test "a shift is shorter when the clocks go forward, and longer when they go back" {
  night = [on([:sat], "22:00", "06:00")]
  expect in_week(night, "America/New_York", "2027-03-08")
    == [span("2027-03-14T03:00", "2027-03-14T10:00")]
  expect in_week(night, "America/New_York", "2027-11-01")
    == [span("2027-11-07T02:00", "2027-11-07T11:00")]
}

test "a time that the clocks skip counts at the jump" {
  expect in_week([on([:sun], "02:30", "04:00")], "America/New_York", "2027-03-08")
    == [span("2027-03-14T07:00", "2027-03-14T08:00")]
  expect in_week([on([:sun], "02:00", "02:30")], "America/New_York", "2027-03-08").is_empty()
}
