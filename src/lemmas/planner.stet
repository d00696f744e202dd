// Carries what's proved of the charges and the schedule over to the plan's own lists.
part of planner

spec fn are_outcomes_of(outcomes: [Outcome], charges: Charges) -> Bool {
  outcomes.size == charges.served.size and every at, outcome in outcomes {
    outcome.served == charges.served[at]
      and promises.reports_on(outcome, charges.week.requests[at], charges.week.cutoff)
  }
}

// The rotas so far show just the blocks that the schedule has.
spec fn are_rotas_of(rotas: [Rota], week: Week, schedule: Schedule) -> Bool {
  every assistant, each in rotas {
    (every assignment in each.assignments { assignment.is_for(week) })
      and every at, request in week.requests {
        each.blocks_for(request, week) == schedule.all_blocks_for(at, assistant)
      }
  }
}

spec fn is_settled(client: Client, account: Account, outcomes: [Outcome], term: Term) -> Bool {
  account.client == client.name
    and promises.loses_nothing(client, account, outcomes, term)
    and promises.is_charged_fairly(client, account, outcomes, term)
    and promises.keeps_kinds_and_dates(client, account, term)
    and promises.keeps_to_cap(client, account, term)
    and promises.keeps_extensions(client, account, term)
    and promises.keeps_what_is_owed(client, account, term)
}

proof fn outcomes_add_up(
  client: Str,
  tier: Tier,
  requests: [Request],
  served: [Served],
  outcomes: [Outcome],
) {
  require outcomes.size == served.size and served.size <= requests.size
  require every at, outcome in outcomes {
    outcome.served == served[at] and outcome.client == requests[at].client
  }

  claim promises.served_to(client, tier, outcomes) == total_for(client, tier, requests, served)

  if served.size > 0 {
    outcomes_add_up(client, tier, requests, served[..served.size - 1], outcomes[..served.size - 1])
  }
}

proof fn rotas_have_all_held(week: Week, schedule: Schedule, rotas: [Rota], at: Size) {
  require are_rotas_of(rotas, week, schedule), rotas.size == schedule.diaries.size
  require at < week.requests.size, at < schedule.held.size
  claim promises.block_count(week.requests[at], week, rotas) == schedule.held[at]

  diaries_have_all_held(schedule, at)
}

proof fn rotas_keep_to_hours(week: Week, schedule: Schedule, rotas: [Rota], calendar: Calendar) {
  require are_rotas_of(rotas, week, schedule), rotas.size == schedule.diaries.size
  require schedule.table.is_for(week, calendar)
  claim promises.keeps_to_hours(week, rotas, calendar)

  prove every assistant in 0..rotas.size {
    every at, request in week.requests {
      every span in schedule.blocks_for(at, assistant) {
        promises.could_serve(assistant, request, span, week, calendar)
      }
    }
  } by {
    blocks_are_offered(schedule, assistant)
  }
}

proof fn rotas_never_double_up(week: Week, schedule: Schedule, rotas: [Rota], calendar: Calendar) {
  require are_rotas_of(rotas, week, schedule), rotas.size == schedule.diaries.size
  require schedule.table.is_for(week, calendar)
  require every assistant in 0..schedule.diaries.size {
    every at, request in week.requests { cover.is_single_file(schedule, at, request, assistant) }
  }

  claim promises.never_doubles_up(week, rotas)

  prove every assistant in 0..rotas.size {
    every at, request in week.requests {
      every span in rotas[assistant].blocks_for(request, week) {
        if promises.has_somebody_else(request, assistant, span, week, rotas) {
          week.replan is some(asked) and span.start < asked.now
        }
      }
    }
  } by {
    prove cover.fills_its_dates(request) and cover.has_another(schedule, at, assistant, span)
    prove schedule.begun_for(at, assistant).has(span)
  }
}

// The plan's lists are those of these charges and this schedule.
spec fn shows(made: Plan, charges: Charges, schedule: Schedule, calendar: Calendar) -> Bool {
  week = charges.week
  schedule.table.is_for(week, calendar)
    and rushes.are_all_served(charges, schedule.table.deadlines)
    and are_outcomes_of(made.outcomes, charges)
    and are_rotas_of(made.rotas, week, schedule)
    and made.rotas.size == schedule.diaries.size
    and every at, request in week.requests {
      promises.block_count(request, week, made.rotas) == schedule.held[at]
    }
}

proof fn nobody_is_passed_over(
  charges: Charges,
  schedule: Schedule,
  made: Plan,
  calendar: Calendar,
) {
  spec week = charges.week

  require shows(made, charges, schedule, calendar), sharing.is_full(charges, schedule)

  claim promises.passes_nobody_over(week, made, charges.term, calendar)

  prove every client in week.clients {
    every at, request in week.requests {
      if request.client == client.name
          and made.outcomes[at].unserved > 0
          and promises.next_tier(client, made.outcomes, charges.term) is some(tier) {
        unused = promises.guarantee_left(client, made.outcomes, charges.term)
        promises.fits_nowhere(at, tier, unused, week, made, calendar)
      }
    }
  } by {
    outcomes_add_up(client.name, :extra, week.requests, charges.served, made.outcomes)
    outcomes_add_up(client.name, :guaranteed, week.requests, charges.served, made.outcomes)
    if promises.next_tier(client, made.outcomes, charges.term) is some(next) {
      spec left = promises.guarantee_left(client, made.outcomes, charges.term)
      rotas_have_no_room(charges, schedule, made, calendar, at, next, left)
    }
  }
}

proof fn rotas_have_no_room(
  charges: Charges,
  schedule: Schedule,
  made: Plan,
  calendar: Calendar,
  at: Size,
  tier: Tier,
  unused: Int,
) {
  spec week = charges.week

  require shows(made, charges, schedule, calendar)
  require charges.is_waiting(at, tier), has_no_room(charges, schedule, at, tier)
  require charges.allowances.get(week.requests[at].client) is some(allowance)
    and unused == allowance.guaranteed - allowance.used.guaranteed

  claim promises.fits_nowhere(at, tier, unused, week, made, calendar)

  prove every assistant, each in made.rotas {
    every span: Span {
      if week.is_block(span)
          and span.is_whole_minutes()
          and promises.could_serve(assistant, week.requests[at], span, week, calendar)
          and not promises.has_passed(each, span, week)
          and not promises.has_somebody_else(week.requests[at], assistant, span, week, made.rotas) {
        promises.is_taken(each, span, at, tier, unused, week, made)
      }
    }
  } by {
    begun_is_past(charges.week, schedule, made.rotas, calendar, assistant, span)
    prove schedule.table.has_stretch(at, assistant, span)
    prove not cover.is_covered(schedule, at, assistant, span)
    prove every other, request in week.requests {
      each.blocks_for(request, week).count(block => block.overlaps(span))
        == schedule.count_in(assistant, span, other)
    } by {
      prove schedule.begun_for(other, assistant).count(block => block.overlaps(span)) == 0
      diary.counts_spans_held(
        schedule.diaries[assistant].blocks,
        span,
        other,
        schedule.matching.holders,
      )
    }
  }
}

// A span that the rota shows to be neither past nor begun is one that the timetable left free.
proof fn begun_is_past(
  week: Week,
  schedule: Schedule,
  rotas: [Rota],
  calendar: Calendar,
  assistant: Size,
  span: Span,
) {
  require schedule.table.is_for(week, calendar), are_rotas_of(rotas, week, schedule)
  require assistant < rotas.size, assistant < schedule.diaries.size
  require calendar.whole_week.covers(span), not promises.has_passed(rotas[assistant], span, week)
  claim schedule.table.agreed.leaves_free(assistant, span)

  prove every block in schedule.table.agreed.begun[assistant].blocks {
    block.span.end <= span.start
  } by {
    if block.use is :cut(request) { prove schedule.begun_for(request, assistant).has(block.span) }
  }
}

proof fn rotas_keep_the_past(week: Week, schedule: Schedule, rotas: [Rota], calendar: Calendar) {
  spec agreed = schedule.table.agreed

  require are_rotas_of(rotas, week, schedule), rotas.size == schedule.diaries.size
  require schedule.table.is_for(week, calendar)

  claim promises.keeps_the_past(week, rotas)

  prove every assistant in 0..rotas.size {
    every block in agreed.begun[assistant].blocks {
      if block.use is :cut(at) {
        rotas[assistant].blocks_for(week.requests[at], week).has(block.span)
      }
    }
  } by {
    if block.use is :cut(at) { prove schedule.begun_for(at, assistant).has(block.span) }
  }

  prove every assistant in 0..rotas.size {
    every at, request in week.requests {
      every span in rotas[assistant].blocks_for(request, week) {
        span.start >= agreed.now or any block in agreed.begun[assistant].blocks {
          block.span == span and block.use == :cut(at)
        }
      }
    }
  } by {
    blocks_are_offered(schedule, assistant)
    prove schedule.begun_for(at, assistant).has(span)
      or schedule.blocks_for(at, assistant).has(span)
  }
}
