// The rules in NOTES.md, stated of a week and its plan. `plan` claims each of them. Nothing here is
// built, and nothing here calls the code that shares, places or settles.
import time { Date }
import ./changes { Change, Direction }
import ./ledger { Kind, Term, total, total_bankable, total_ending, total_good_on, total_of_kind }
import ./planner { Account, Outcome, Plan }
import ./replan { GivenRota }
import ./rota { Assignment, Rota }
import ./spans { Span }
import ./tiers { Served, Tier, guarantee_of }
import ./week { Assistant, Calendar, Client, Request, Week }

// Each assistant, request and client is listed in order, and a request's minutes add up to what it
// asked for. The other promises read their amounts from these lists.
pub spec fn lists_everybody(week: Week, plan: Plan) -> Bool {
  plan.outcomes.size == week.requests.size
    and plan.accounts.size == week.clients.size
    and plan.rotas.size == week.assistants.size
    and (every at, each in plan.rotas { each.assistant == week.assistants[at].name })
    and (every at, account in plan.accounts { account.client == week.clients[at].name })
    and every at, outcome in plan.outcomes { reports_on(outcome, week.requests[at], week.cutoff) }
}

pub spec fn reports_on(outcome: Outcome, request: Request, cutoff: Moment) -> Bool {
  outcome.request == request.id
    and outcome.client == request.client
    and outcome.is_in_time == (request.asked_at <= cutoff)
    and outcome.served.has_no_negatives()
    and outcome.unserved >= 0
    and outcome.served.minutes_down_to(:extra) + outcome.unserved == request.minutes
}

// The minutes that the client was served in this tier and the higher ones.
pub spec fn served_to(client: Str, tier: Tier, outcomes: [Outcome]) -> Int {
  outcomes.sum(outcome => if outcome.client == client {
    outcome.served.minutes_down_to(tier)
  } else {
    0
  })
}

// The minutes that the client asked for in time, with room in their own hours, and didn't get.
pub spec fn denied_to(client: Str, outcomes: [Outcome]) -> Int {
  outcomes.sum(outcome => {
    is_owed = outcome.is_in_time and outcome.reason != :no_business_hours
    if outcome.client == client and is_owed { outcome.unserved } else { 0 }
  })
}

// Rule 3. Whatever would have paid for the work that was denied lasts to the extension's date, and
// until then no more minutes run out than if all of that work had been done.
pub spec fn loses_nothing(
  client: Client,
  account: Account,
  outcomes: [Outcome],
  term: Term,
) -> Bool {
  statement = account.statement
  left = total_good_on(client.balance, term.first_day) - total(statement.spent)
  denied = denied_to(client.name, outcomes)
  total(statement.extended) == min(denied, left)
    and total_good_on(statement.balance, term.extended_until) >= min(denied, left)
    and every day: Date {
      if term.last_day <= day < term.extended_until {
        statement.left_to_end(term, day)
          == max(total_ending(client.balance, term, day) - total(statement.spent) - denied, 0)
      }
    }
}

// Rules 5 and 6. The client pays for just what they were served, for extras only by agreement and
// with no prepaid minutes left, and the rest of their balance is kept until it expires or is
// capped.
pub spec fn is_charged_fairly(
  client: Client,
  account: Account,
  outcomes: [Outcome],
  term: Term,
) -> Bool {
  statement = account.statement
  served = served_to(client.name, :extra, outcomes)
  total(statement.spent) == min(served, total_good_on(client.balance, term.first_day))
    and total(statement.spent) == served_to(client.name, :rollover, outcomes)
    and served_to(client.name, :guaranteed, outcomes) == min(served, guarantee_of(client, term))
    and account.extra_minutes == served - total(statement.spent)
    and (account.extra_minutes == 0 or client.buys_extras)
    and statement.accounted_for() == total(client.balance)
    and every lot in statement.expired {
      lot.expires <= term.last_day or client.rollover_cap is not none and lot.is_bankable(term)
    }
}

// Rule 6. No minute changes its kind, and those that aren't spent last at least as long as they
// did. Those that a cap takes keep their last day.
pub spec fn keeps_kinds_and_dates(client: Client, account: Account, term: Term) -> Bool {
  statement = account.statement
  left = total_good_on(client.balance, term.first_day) - total(statement.spent)
  (every kind: Kind {
    statement.accounted_as(kind) == total_of_kind(client.balance, kind)
  })
    and every day: Date {
      if day > term.last_day {
        total_good_on(statement.balance, day) + total_good_on(statement.expired, day)
          >= min(total_good_on(client.balance, day), left)
      }
    }
}

// Rule 7. No more is banked than the cap, and if it takes anything it leaves just that much. What
// it takes would have run out soonest.
pub spec fn keeps_to_cap(client: Client, account: Account, term: Term) -> Bool {
  cap = client.rollover_cap else return true
  statement = account.statement
  banked = total_bankable(statement.balance, term)
  banked <= cap
    and (banked == cap or total_bankable(statement.expired, term) == 0)
    and statement.takes_only_soonest(term)
}

// The harm that a cap could do: a client who was refused, this week or earlier, finds that those
// minutes are no longer set apart from it. Other minutes may be marked in their place, but no more
// are marked in all than came in so or were extended this week.
pub spec fn keeps_extensions(client: Client, account: Account, term: Term) -> Bool {
  statement = account.statement
  earlier = ledger.total_extended(client.balance)
  ledger.total_extended_to(statement.balance, term.extended_until) >= total(statement.extended)
    and statement.accounted_as_extended() >= earlier
    and ledger.total_extended(statement.balance) <= earlier + total(statement.extended)
}

// Rule 3 under a cap. Each minute that was ever extended stands for one that endless staff would
// have spent. So until it runs out, it or another in its place is set apart, or no others are left.
pub spec fn keeps_what_is_owed(client: Client, account: Account, term: Term) -> Bool {
  statement = account.statement
  set_apart = ledger.total_extended(statement.balance) + ledger.total_extended(statement.expired)
  client.rollover_cap is none
    or set_apart == ledger.total_extended(client.balance) + total(statement.extended)
    or ledger.total_extended(statement.balance) == total(statement.balance)
      and every lot in statement.expired { lot.expires <= term.last_day }
}

// The span is within the week, the request's dates and its client's business hours.
pub spec fn suits(request: Request, span: Span, calendar: Calendar) -> Bool {
  calendar.whole_week.covers(span)
    and request.asked_at <= span.start
    and (if request.not_before is some(ready) { ready <= span.start })
    and (if request.due is some(due) { span.end <= due })
    and calendar.open.get(request.client) is some(open)
    and spans.any_covers(open, span)
}

// The span suits the request, and the assistant of this number is trained for it and at work.
pub spec fn could_serve(
  assistant: Size,
  request: Request,
  span: Span,
  week: Week,
  calendar: Calendar,
) -> Bool {
  suits(request, span, calendar) and is_available(assistant, request.client, span, week, calendar)
}

pub spec fn is_available(
  assistant: Size,
  client: Text,
  span: Span,
  week: Week,
  calendar: Calendar,
) -> Bool {
  assistant < week.assistants.size
    and assistant < calendar.shifts.size
    and week.assistants[assistant].trained_on.has(client)
    and week.assistants[assistant].is_at_work(calendar.shifts[assistant], span)
}

// Rule 4. Every assignment is whole blocks, each in time in which its assistant could serve it.
pub spec fn keeps_to_hours(week: Week, rotas: [Rota], calendar: Calendar) -> Bool {
  every assistant, each in rotas {
    (every assignment in each.assignments { assignment.is_for(week) })
      and every request in week.requests {
        every block in each.blocks_for(request, week) {
          could_serve(assistant, request, block, week, calendar)
        }
      }
  }
}

pub spec fn block_count(request: Request, week: Week, rotas: [Rota]) -> Int {
  rotas.sum(each => each.blocks_for(request, week).size)
}

// Each request has just the blocks that the minutes it's charged for take.
pub spec fn gives_what_it_charges(week: Week, plan: Plan) -> Bool {
  plan.outcomes.size == week.requests.size and every at, request in week.requests {
    block_count(request, week, plan.rotas)
      == plan.outcomes[at].served.minutes_down_to(:extra).ceil_div(week.block_minutes)
  }
}

// The request's dates are just its minutes apart, and another assistant has it for some of the
// span.
pub spec fn has_somebody_else(
  request: Request,
  assistant: Size,
  span: Span,
  week: Week,
  rotas: [Rota],
) -> Bool {
  request.not_before is some(from)
    and request.due is some(to)
    and to - from == request.minutes * 1m
    and any other, each in rotas {
      other != assistant and any block in each.blocks_for(request, week) { block.overlaps(span) }
    }
}

// Rule 11. Such a request has two assistants at once only in blocks that have both begun.
pub spec fn never_doubles_up(week: Week, rotas: [Rota]) -> Bool {
  every assistant, each in rotas {
    every request in week.requests {
      every block in each.blocks_for(request, week) {
        if has_somebody_else(request, assistant, block, week, rotas) {
          week.replan is some(asked) and block.start < asked.now
        }
      }
    }
  }
}

// A request is told that its client's hours had no room, and so earns no extension, only if so.
pub spec fn blames_truly(week: Week, outcomes: [Outcome], calendar: Calendar) -> Bool {
  outcomes.size == week.requests.size and every at, outcome in outcomes {
    every span: Span {
      if week.is_block(span) and suits(week.requests[at], span, calendar) {
        outcome.reason != :no_business_hours
      }
    }
  }
}

// The tier that the client's next minute would be in, if they could pay for one.
pub spec fn next_tier(client: Client, outcomes: [Outcome], term: Term) -> Tier? {
  served = served_to(client.name, :extra, outcomes)
  if served < guarantee_of(client, term) { return :guaranteed }
  if served < total_good_on(client.balance, term.first_day) { return :rollover }
  if client.buys_extras { :extra } else { none }
}

pub spec fn guarantee_left(client: Client, outcomes: [Outcome], term: Term) -> Int {
  guarantee_of(client, term) - served_to(client.name, :guaranteed, outcomes)
}

// Rule 2, and the same for rollover. A request that's short while its client has minutes in a tier
// fits no block, at any whole minute, into time that's idle or that only lower tiers need.
pub spec fn passes_nobody_over(week: Week, plan: Plan, term: Term, calendar: Calendar) -> Bool {
  plan.outcomes.size == week.requests.size and every client in week.clients {
    every at, request in week.requests {
      if request.client == client.name
          and plan.outcomes[at].unserved > 0
          and next_tier(client, plan.outcomes, term) is some(tier) {
        fits_nowhere(at, tier, guarantee_left(client, plan.outcomes, term), week, plan, calendar)
      }
    }
  }
}

pub spec fn fits_nowhere(
  at: Size,
  tier: Tier,
  unused: Int,
  week: Week,
  plan: Plan,
  calendar: Calendar,
) -> Bool {
  at < week.requests.size and every assistant, each in plan.rotas {
    every span: Span {
      if week.is_block(span)
          and span.is_whole_minutes()
          and could_serve(assistant, week.requests[at], span, week, calendar)
          and not has_passed(each, span, week)
          and not has_somebody_else(week.requests[at], assistant, span, week, plan.rotas) {
        is_taken(each, span, at, tier, unused, week, plan)
      }
    }
  }
}

// The week is being planned again, and the span starts in the past or overlaps a block that does.
pub spec fn has_passed(worked: Rota, span: Span, week: Week) -> Bool {
  week.replan is some(asked)
    and (span.start < asked.now or any request in week.requests {
      any block in worked.blocks_for(request, week) {
        block.start < asked.now and block.overlaps(span)
      }
    })
}

// Clearing the span would cost the request one of its own blocks, or leave another with too few for
// its minutes of this tier and the higher ones. `unused` is the guarantee that its client has left.
pub spec fn is_taken(
  worked: Rota,
  span: Span,
  at: Size,
  tier: Tier,
  unused: Int,
  week: Week,
  plan: Plan,
) -> Bool {
  plan.outcomes.size == week.requests.size and any other, request in week.requests {
    lost = worked.blocks_for(request, week).count(block => block.overlaps(span))
    minutes_left = (block_count(request, week, plan.rotas) - lost) * week.block_minutes
    served = plan.outcomes[other].served
    is_needed = minutes_left < served.minutes_down_to(tier)
      and not (tier is :guaranteed and is_top_up(served, minutes_left, unused, week))
    lost > 0 and (other == at or is_needed)
  }
}

// The block after the first `kept` minutes has extras, and fewer guaranteed minutes than `unused`.
spec fn is_top_up(served: Served, kept: Int, unused: Int, week: Week) -> Bool {
  served.extra > 0
    and served.guaranteed + served.rollover < kept + week.block_minutes
    and served.guaranteed - kept < unused
}

pub spec fn was_given(work: Assignment, assistant: Text, given: [GivenRota]) -> Bool {
  any each in given { each.assistant == assistant and each.assignments.has(work) }
}

// The span is a block of the assignment that has begun, outside the assistant's time off.
pub spec fn was_worked(
  work: Assignment,
  span: Span,
  assistant: Assistant,
  now: Moment,
  length: Duration,
) -> Bool {
  work.has_block(span, length)
    and span.start < now
    and every gap in assistant.time_off { not gap.overlaps(span) }
}

// Rule 8. Every block that was worked keeps its assistant, time and request, and no other block
// starts before `now`.
pub spec fn keeps_the_past(week: Week, rotas: [Rota]) -> Bool {
  asked = week.replan else return true
  rotas.size == week.assistants.size and every at, assistant in week.assistants {
    (every work: Assignment {
      every span: Span {
        if was_given(work, assistant.name, asked.rotas)
            and was_worked(work, span, assistant, asked.now, week.block_length()) {
          any request in week.requests {
            work.names(request) and rotas[at].blocks_for(request, week).has(span)
          }
        }
      }
    })
      and every request in week.requests {
        every span in rotas[at].blocks_for(request, week) {
          span.start >= asked.now or any work: Assignment {
            work.names(request)
              and was_given(work, assistant.name, asked.rotas)
              and was_worked(work, span, assistant, asked.now, week.block_length())
          }
        }
      }
  }
}

// Rule 9. The changes are whole blocks: those that only the given rotas have are dropped, and those
// that only the new ones have are added.
pub spec fn lists_changes(week: Week, rotas: [Rota], found: List<Change>?) -> Bool {
  asked = week.replan else return found is none
  listed = found else return false
  length = week.block_length()
  (every one in listed {
    one.work().is_in_step(length) and any each in rotas { each.assistant == one.assistant }
  })
    and every each in rotas {
      every block: Assignment {
        had = any work: Assignment {
          was_given(work, each.assistant, asked.rotas) and work.includes(block, length)
        }

        has = rota.any_includes(each.assignments, block, length)
        is_listed(block, :dropped, each.assistant, listed, length) == (had and not has)
          and is_listed(block, :added, each.assistant, listed, length) == (has and not had)
      }
    }
}

pub spec fn is_listed(
  block: Assignment,
  change: Direction,
  assistant: Text,
  listed: [Change],
  length: Duration,
) -> Bool {
  any one in listed {
    one.change == change and one.assistant == assistant and one.work().includes(block, length)
  }
}
