// The library's entry point: `plan` takes a Week and returns its Plan. It uses no ports.
part lemmas/planner

import json { Json }
import ./changes { Change }
import ./charges { Charges, total_for }
import ./cover
import ./diary { spans_held }
import ./ledger { Statement, Term }
import ./promises
import ./rota { Rota }
import ./rushes
import ./schedule { Schedule, blocks_are_offered, diaries_have_all_held }
import ./search/finished_week { has_no_room }
import ./sharing
import ./spans { Span }
import ./tiers { Allowance, Served, Tier }
import ./timetable { Opening, Timetable }
import ./week { Calendar, Client, Request, Week }

// The lists are in the order of the week's assistants, requests and clients.
pub data Plan {
  rotas: List<Rota>,
  outcomes: List<Outcome>,
  accounts: List<Account>,
  changes: List<Change>? = none,  // This is none unless the week has `replan`.
}

pub data Outcome {
  request: Text,
  client: Text,
  is_in_time: Bool,
  served: Served,
  unserved: Int,
  reason: Reason?,  // This is none if the request was served in full.
}

// Why a request wasn't served in full. If several apply, the first is given.
pub table Reason    | description: Str {
  no_business_hours | "no block fits the client's hours"
  no_balance        | "no prepaid minutes left"
  no_assistant      | "no trained assistant's block fits"
  agency_full       | "agency full"
}

pub data Account { client: Text, extra_minutes: Int, statement: Statement }

pub Plan is Json

// Fails with an InvalidWeek if a name, a zone, a date or the last plan can't be used.
pub fn plan(week: Week) -> Plan uses nothing {
  // A week with no `replan` is refused only for its names, its dates or its zones.
  claim if week.replan is none and week.check_names() succeeds and week.term() succeeds {
    if week.span() succeeds and week.calendar() succeeds { succeeds }
  }

  // Each assistant has just one rota, and a Rota never gives a minute twice.
  claim if succeeds {
    result.rotas.size == week.assistants.size and every j in 0..result.rotas.size {
      every i in 0..j { result.rotas[i].assistant != result.rotas[j].assistant }
    }
  }

  // The rest are the promises. They take `week.calendar()` at its word, and that's only tested.
  claim if succeeds { promises.lists_everybody(week, result) }
  claim if succeeds {
    week.term() returns term and every at, client in week.clients {
      promises.loses_nothing(client, result.accounts[at], result.outcomes, term)
        and promises.is_charged_fairly(client, result.accounts[at], result.outcomes, term)
        and promises.keeps_kinds_and_dates(client, result.accounts[at], term)
        and promises.keeps_to_cap(client, result.accounts[at], term)
        and promises.keeps_extensions(client, result.accounts[at], term)
        and promises.keeps_what_is_owed(client, result.accounts[at], term)
    }
  }

  claim if succeeds { promises.gives_what_it_charges(week, result) }
  claim if succeeds {
    week.calendar() returns calendar
      and promises.keeps_to_hours(week, result.rotas, calendar)
      and promises.blames_truly(week, result.outcomes, calendar)
  }

  claim if succeeds {
    week.term() returns term
      and week.calendar() returns calendar
      and promises.passes_nobody_over(week, result, term, calendar)
  }

  claim if succeeds { promises.never_doubles_up(week, result.rotas) }
  claim if succeeds { promises.keeps_the_past(week, result.rotas) }
  claim if succeeds { promises.lists_changes(week, result.rotas, result.changes) }

  week.check_names()
  term = week.term()
  (charges, schedule) = shared_out(week)
  cover.check(schedule, week)
  table = schedule.table
  outcomes = outcomes_of(charges, table.openings)
  accounts = accounts_of(charges, outcomes)
  rotas = rotas_of(week, schedule)
  prove every at, request in week.requests {
    promises.block_count(request, week, rotas) == schedule.held[at]
  } by {
    rotas_have_all_held(week, schedule, rotas, at)
  }

  prove every calendar: Calendar {
    if table.is_for(week, calendar) { promises.keeps_to_hours(week, rotas, calendar) }
  } by {
    rotas_keep_to_hours(week, schedule, rotas, calendar)
  }

  prove every calendar: Calendar {
    if table.is_for(week, calendar) { promises.blames_truly(week, outcomes, calendar) }
  }

  prove every calendar: Calendar {
    if table.is_for(week, calendar) { promises.keeps_the_past(week, rotas) }
  } by {
    rotas_keep_the_past(week, schedule, rotas, calendar)
  }

  prove every calendar: Calendar {
    if table.is_for(week, calendar) { promises.never_doubles_up(week, rotas) }
  } by {
    rotas_never_double_up(week, schedule, rotas, calendar)
  }

  made = Plan { rotas, outcomes, accounts, changes: changes.since_last_plan(week, rotas) }
  prove every calendar: Calendar {
    if table.is_for(week, calendar) { promises.passes_nobody_over(week, made, term, calendar) }
  } by {
    nobody_is_passed_over(charges, schedule, made, calendar)
  }

  made
}

// Shares the week as often as it takes, until no rush is short for being hurried.
fn shared_out(week: Week) -> (Charges, Schedule) {
  proved require week.has_distinct_names()
  claim if week.replan is none and week.term() succeeds {
    if week.span() succeeds and week.calendar() succeeds { succeeds }
  }

  claim if succeeds {
    result.0.week == week
      and week.term() returns term
      and result.0.term == term
      and week.calendar() returns calendar
      and result.1.table.is_for(week, calendar)
  }

  claim if succeeds {
    sharing.agree(result.0, result.1)
      and sharing.is_full(result.0, result.1)
      and rushes.are_all_served(result.0, result.1.table.deadlines)
  }

  var unhurried = Set<Size>()
  loop {
    var schedule = Schedule.as_booked(Timetable(week, unhurried))
    charges = sharing.share(week, edit schedule)
    short = rushes.gone_short(charges, schedule.table.deadlines)
    if short.is_empty() { return (charges, schedule) }
    unhurried.extend(rushes.to_unhurry(short, week))
  }
}

fn rotas_of(week: Week, schedule: Schedule) -> List<Rota> {
  proved require week.has_distinct_names() and schedule.table.block_length == week.block_length()
  proved require schedule.diaries.size == week.assistants.size
    and schedule.held.size == week.requests.size
  proved require schedule.offers_only_free_time()
  proved require every diary in schedule.table.agreed.begun {
    every block in diary.blocks { block.span.length() == week.block_length() }
  }

  claim are_rotas_of(result, week, schedule)
  claim result.size == week.assistants.size
  claim every at in 0..result.size { result[at].assistant == week.assistants[at].name }

  var rotas = List<Rota>()
  for at, assistant in week.assistants {
    invariant rotas.size == at and are_rotas_of(rotas, week, schedule)

    rotas.push(Rota(assistant.name, schedule.whole_diary(at), schedule.matching.holders, week))
  }

  rotas
}

fn outcomes_of(charges: Charges, openings: [Opening]) -> List<Outcome> {
  claim are_outcomes_of(result, charges)
  claim every at, outcome in result {
    if at < openings.size and openings[at].is_feasible { outcome.reason != :no_business_hours }
  }

  List.filled_by(charges.served.size, at => outcome_of(charges, at, openings[at]))
}

fn outcome_of(charges: Charges, at: Size, opening: Opening) -> Outcome {
  request = charges.week.requests[at]
  unserved = charges.unserved(at)
  Outcome {
    request: request.id,
    client: request.client,
    is_in_time: charges.week.is_in_time(request),
    served: charges.served[at],
    unserved,
    reason: if unserved > 0 { reason_for(opening, charges.allowance_for(at)) } else { none },
  }
}

fn reason_for(opening: Opening, allowance: Allowance) -> Reason {
  if not opening.is_feasible { return :no_business_hours }
  if allowance.next_tier(1) is none { return :no_balance }
  if opening.is_staffed { :agency_full } else { :no_assistant }
}

// The minutes that were asked for in time, and not served although the client's hours had room.
fn Outcome.owed(self) -> Int {
  if @is_in_time and @reason != :no_business_hours { @unserved } else { 0 }
}

fn accounts_of(charges: Charges, outcomes: [Outcome]) -> List<Account> {
  proved require are_outcomes_of(outcomes, charges)
  claim result.size == charges.week.clients.size
  claim every at, account in result {
    is_settled(charges.week.clients[at], account, outcomes, charges.term)
  }

  var owed = Map<Text, Int>()
  for at, outcome in outcomes {
    invariant every name: Text {
      (owed.get(name) else 0) == promises.denied_to(name, outcomes[..at])
    }

    owed.get_or_insert(outcome.client, 0) += outcome.owed()
  }

  var accounts = List<Account>()
  for client in charges.week.clients {
    invariant every at, account in accounts {
      is_settled(charges.week.clients[at], account, outcomes, charges.term)
    }

    used = charges.allowances[client.name].used
    prove every tier: Tier {
      used.minutes_down_to(tier) == promises.served_to(client.name, tier, outcomes)
    } by {
      outcomes_add_up(client.name, tier, charges.week.requests, charges.served, outcomes)
    }

    var statement =
      ledger.settle(client.balance, used.prepaid(), owed.get(client.name) else 0, charges.term)
    if client.rollover_cap is some(cap) {
      statement.pass_on_extensions(client.balance, charges.term)
      statement.apply_cap(cap, charges.term)
    }

    account = Account { client: client.name, extra_minutes: used.extra, statement }
    prove promises.loses_nothing(client, account, outcomes, charges.term)
    prove promises.is_charged_fairly(client, account, outcomes, charges.term)
    prove promises.keeps_kinds_and_dates(client, account, charges.term)
    prove promises.keeps_to_cap(client, account, charges.term)
    prove promises.keeps_extensions(client, account, charges.term)
    prove promises.keeps_what_is_owed(client, account, charges.term)
    accounts.push(account)
  }

  accounts
}
