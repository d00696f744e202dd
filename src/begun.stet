// Works out what each request is charged for the blocks of it that have begun.
import ./tiers { Allowance }
import ./turns { most_urgent_first }
import ./week { InvalidWeek, Week }

// `counts` has each request's begun blocks. Fails if they're more than it needs or can be paid for.
pub fn minutes_for(counts: [Int], week: Week) -> List<Int> {
  var minutes = List<Int>()
  for at, request in week.requests {
    if counts[at] > request.minutes.ceil_div(week.block_minutes) {
      fail InvalidWeek.overworked(request.id)
    }

    minutes.push(min(counts[at] * week.block_minutes, request.minutes))
  }

  // No rush is hurried here. Its deadline depends on the work that has begun and changes from one
  // try to the next, and neither a refusal nor the amounts for that work may depend on it.
  no_deadlines = List<Moment?>.filled(counts.size, none)
  var by_client = Map<Text, List<Size>>()
  for at in most_urgent_first(week, no_deadlines) {
    if counts[at] > 0 {
      by_client.get_or_insert(week.requests[at].client, []).push(at)
    }
  }

  for client in week.clients {
    theirs = by_client.get(client.name) else continue
    if not fit_balance(edit minutes, theirs, Allowance(client, week.term()), week.block_minutes) {
      fail InvalidWeek.unpaid(client.name, theirs.map(at => week.requests[at].id).join(", "))
    }
  }

  minutes
}

// Takes what a client can't pay for off their requests' last blocks, but leaves each of those some
// minutes. Returns false if no plan could have given them so many blocks.
fn fit_balance(
  edit minutes: List<Int>,
  requests: [Size],
  allowance: Allowance,
  block_minutes: Int,
) -> Bool {
  lacking = requests.sum(at => minutes[at]) - allowance.guaranteed - allowance.rollover
  if lacking <= 0 or allowance.buys_extras { return true }

  // One block has the balance's last minutes.
  if requests.last_where(at => can_forgo(minutes[at], block_minutes) >= lacking) is some(last) {
    minutes[last] -= lacking
    return true
  }

  // If the rollover was shared out twice, another can be left with just the guarantee's last ones.
  most = [allowance.guaranteed, allowance.rollover].map(each => each.ceil_div(block_minutes))
  if most.has(0) or requests.sum(at => minutes[at] / block_minutes) > most.sum() { return false }
  [.., other, last] =
    requests.sorted_by(at => can_forgo(minutes[at], block_minutes)) else return false
  rest = lacking - can_forgo(minutes[last], block_minutes)
  if can_forgo(minutes[other], block_minutes) < rest { return false }
  minutes[last] -= lacking - rest
  minutes[other] -= rest
  true
}

// The most of these minutes that can go without their taking fewer blocks.
fn can_forgo(minutes: Int, block_minutes: Int) -> Int { (minutes - 1) % block_minutes }
