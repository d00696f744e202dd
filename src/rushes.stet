// A rush with no `due` is planned as if it had one. If it then goes short, the week is planned
// again with that rush unhurried, so that it has the whole week.
import ./agreed { Agreed }
import ./charges { Charges }
import ./spans
import ./week { Calendar, Week }

// Returns, for each request, when it's treated as due if it's such a rush.
pub fn deadlines(
  week: Week,
  calendar: Calendar,
  agreed: Agreed,
  unhurried: Set<Size>,
) -> List<Moment?> {
  claim result.size == week.requests.size

  List.filled_by(week.requests.size, at => {
    request = week.requests[at]
    if not request.is_rush or request.due is not none or unhurried.has(at) { return none }
    open = spans.clip(calendar.open[request.client], try request.window(calendar.whole_week))

    // Work that the last plan gave isn't hurried again once its day is over.
    if agreed.count_for(at) > 0 and (try open.first()).start + 24h <= agreed.now { return none }
    max((try open.first_where(span => span.end > agreed.now)).start, agreed.now) + 24h
  })
}

// Returns the rushes that have gone short of a deadline that they didn't ask for.
pub fn gone_short(charges: Charges, hurried: [Moment?]) -> List<Size> {
  claim if result.is_empty() { are_all_served(charges, hurried) }

  var short = List<Size>()
  for at, deadline in hurried {
    if deadline is not none and charges.unserved(at) > 0 { short.push(at) }
  }

  short
}

pub spec fn are_all_served(charges: Charges, hurried: [Moment?]) -> Bool {
  every at, deadline in hurried {
    deadline is none
      or at < charges.served.size
        and charges.served[at].minutes_down_to(:extra) >= charges.week.requests[at].minutes
  }
}

// Rushes can leave one another short, so the smaller half of them get another try. Each try plans
// the whole week, so that's only if no more than this many are short.
const few = 8

// Returns those of the short rushes that now get the whole week.
pub fn to_unhurry(short: [Size], week: Week) -> List<Size> {
  smallest_first = short.sorted_by(at => {
    request = week.requests[at]
    (Int(request.minutes), request.asked_at, request.id[..])
  })

  spared = if short.size <= few { short.size / 2 } else { 0 }
  copy smallest_first[spared..]
}
