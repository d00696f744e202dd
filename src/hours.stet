// Hours that repeat each week on a local clock, such as a shift or a business day.
import json { Json }
import time { Date, TimeOfDay }
import zone { LocalTime, Zone }
import ./spans { Span }

pub type Weekday = mon | tue | wed | thu | fri | sat | sun

// If `to` isn't after `from`, the hours end on the next day. So 22:00 to 06:00 is a night shift,
// and 00:00 to 00:00 is a whole day.
pub data Hours { days: List<Weekday>, from: TimeOfDay, to: TimeOfDay }

pub Hours is Json

// Returns the times within the window at which the zone's clocks are within any of the hours. They
// are in order, and hours that overlap or touch are joined.
pub fn occurrences(weekly: [Hours], clocks: Zone, window: Span) -> List<Span> {
  claim spans.are_apart(result)

  first_day = clocks.to_local(window.start).date
  last_day = clocks.to_local(window.end).date

  // A night shift that began the day before may reach into the window.
  var found = List<Span>()
  for day in days_after(first_day, -1).through(last_day) {
    for hours in weekly {
      if not hours.days.has(Weekday.all[day.weekday() - 1]) { continue }
      end_day = if hours.to > hours.from { day } else { days_after(day, 1) }
      start = moment_at(clocks, day, hours.from)
      if spans.between(start, moment_at(clocks, end_day, hours.to)) is some(span) {
        found.push(span)
      }
    }
  }

  spans.merge(spans.clip(found, window))
}

fn days_after(day: Date, count: Int) -> Date {
  day.plus_days(count) else panic("a window is well within the years 0 to 9999")
}

// A time that the clocks show twice counts the first time. One that they skip counts at the jump,
// so that a later time on the clock is never an earlier moment.
fn moment_at(clocks: Zone, date: Date, shown: TimeOfDay) -> Moment {
  match clocks.to_moment(LocalTime { date, time: shown }) {
    :unique(moment) | :ambiguous(moment, _) => moment
    :skipped(earlier, _) => clocks.next_change(earlier) else panic("a jump skipped this time")
  }
}
