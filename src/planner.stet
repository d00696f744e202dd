// The library's entry point: `plan` takes a Week and returns its Plan. It uses no ports.
import json { Json }
import ./board { Board }
import ./bookings { Bookings }
import ./ledger { Statement, Term }
import ./rota { Rota }
import ./sharing
import ./tiers { Served }
import ./timetable { Opening, Timetable }
import ./week { Client, Week }

// The lists are in the order of the week's assistants, requests and clients.
pub data Plan { rotas: List<Rota>, outcomes: List<Outcome>, accounts: List<Account> }

pub data Outcome {
  request: Text,
  client: Text,
  is_in_time: Bool,
  served: Served,
  unserved: Int,
  reason: Reason?,  // This is none if the request was served in full.
}

// Why a request wasn't served in full. If several apply, the first is given.
pub table Reason    | description: Str {
  no_business_hours | "no block fits the client's hours"
  no_balance        | "no prepaid minutes left"
  no_assistant      | "no trained assistant's block fits"
  agency_full       | "agency full"
}

pub data Account { client: Text, extra_minutes: Int, statement: Statement }

pub Plan is Json

// Fails with an InvalidWeek if a name, a zone or a date can't be used.
pub fn plan(week: Week) -> Plan uses nothing {
  // Each assistant has just one rota, and a Rota never gives a minute twice.
  claim if succeeds {
    result.rotas.size == week.assistants.size and every j in 0..result.rotas.size {
      every i in 0..j { result.rotas[i].assistant != result.rotas[j].assistant }
    }
  }

  week.check_names()
  term = week.term()
  var board = Board(Timetable(week))
  served = sharing.share(week, edit board)
  booked = board.booked
  table = booked.table
  holders = rota.lay_out(booked.matching, week.requests, table.blocks)
  usage = usage_by_client(week, table.openings, served)
  Plan {
    rotas: rotas_of(week, booked, holders),
    outcomes: outcomes_of(week, table.openings, served, usage),
    accounts: week.clients.map(client => usage[client.name].settle(client, term)),
  }
}

// A client's week in total. `owed` is the minutes that they asked for in time, and that the agency
// didn't serve although their hours had room.
type Usage { prepaid: Int, buys_extras: Bool, served: Served = Served {}, owed: Int = 0 }

fn usage_by_client(week: Week, openings: [Opening], served: [Served]) -> Map<Text, Usage> {
  term = week.term()
  var by_client = Map<Text, Usage>()
  for client in week.clients {
    prepaid = client.balance.sum(lot => Int(lot.usable_minutes(term)))
    by_client[client.name] = Usage { prepaid, buys_extras: client.buys_extras }
  }

  for at, request in week.requests {
    edit usage = by_client[request.client]
    usage.served = usage.served.plus(served[at])
    if week.is_in_time(request) and openings[at].is_feasible {
      usage.owed += request.minutes - served[at].total()
    }
  }

  by_client
}

fn Usage.can_pay_for_more(self) -> Bool { @buys_extras or @served.prepaid() < @prepaid }

fn Usage.settle(self, client: Client, term: Term) -> Account {
  statement = ledger.settle(client.balance, @served.prepaid(), @owed, term)
  Account { client: client.name, extra_minutes: @served.extra, statement }
}

fn rotas_of(week: Week, booked: Bookings, holders: [Size?]) -> List<Rota> {
  claim result.size == week.assistants.size
  claim every at in 0..result.size { result[at].assistant == week.assistants[at].name }

  var rotas = List<Rota>()
  for at, assistant in week.assistants {
    rotas.push(Rota(assistant.name, booked.diaries[at], holders, week.requests))
  }

  rotas
}

fn outcomes_of(
  week: Week,
  openings: [Opening],
  served: [Served],
  usage: Map<Text, Usage>,
) -> List<Outcome> {
  List.filled_by(week.requests.size, at => {
    request = week.requests[at]
    unserved = request.minutes - served[at].total()
    Outcome {
      request: request.id,
      client: request.client,
      is_in_time: week.is_in_time(request),
      served: served[at],
      unserved,
      reason: if unserved > 0 { reason_for(openings[at], usage[request.client]) } else { none },
    }
  })
}

fn reason_for(opening: Opening, usage: Usage) -> Reason {
  if not opening.is_feasible { return :no_business_hours }
  if not usage.can_pay_for_more() { return :no_balance }
  if opening.blocks.is_empty() and opening.stretches.is_empty() {
    :no_assistant
  } else {
    :agency_full
  }
}
