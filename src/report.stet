// Writes a plan as tables for people to read.
import unicode { Align }
import zone { Zone }
import ./changes { Change }
import ./ledger { Lot }
import ./planner { Account, Outcome, Plan }
import ./rota { Assignment, Rota }

// Times are shown on the given zone's clocks.
pub fn describe(plan: Plan, clocks: Zone) -> Text {
  var tables: List<Text> = [
    "Assignments\n{assignments_table(plan.rotas, clocks)}",
    "Requests, in minutes\n{outcomes_table(plan.outcomes)}",
    "Accounts, in minutes\n{accounts_table(plan.accounts)}",
  ]
  if plan.changes is some(listed) { tables.push("Changes\n{changes_table(listed, clocks)}") }
  tables.join("\n")
}

fn assignments_table(rotas: [Rota], clocks: Zone) -> Text {
  var rows: List<List<Text>> = [["assistant", "from", "to", "client", "request"]]
  for rota in rotas {
    for assignment in rota.assignments { rows.push(cells_for(rota.assistant, assignment, clocks)) }
  }

  unicode.format_table(rows, [])
}

fn changes_table(listed: [Change], clocks: Zone) -> Text {
  var rows: List<List<Text>> = [["change", "assistant", "from", "to", "client", "request"]]
  for each in listed {
    var row = cells_for(each.assistant, each.work(), clocks)
    row.insert(0, each.change.name)
    rows.push(row)
  }

  unicode.format_table(rows, [])
}

fn cells_for(assistant: Text, work: Assignment, clocks: Zone) -> List<Text> {
  from = clocks.format("%a %-d %b %H:%M", work.start)
  to = clocks.format("%a %H:%M %Z", work.end)
  [assistant, from, to, work.client, work.request]
}

fn outcomes_table(outcomes: [Outcome]) -> Text {
  var rows: List<List<Text>> = [
    ["request", "client", "guaranteed", "rollover", "extra", "unserved", "why"],
  ]
  for outcome in outcomes {
    served = outcome.served
    var row: List<Text> = [outcome.request, outcome.client]
    for minutes in [served.guaranteed, served.rollover, served.extra, outcome.unserved] {
      row.push("{minutes}")
    }

    if outcome.reason is some(reason) {
      row.push(reason.description + if outcome.is_in_time { "" } else { " (asked late)" })
    }

    rows.push(row)
  }

  unicode.format_table(rows, [:left, :left, :right, :right, :right, :right])
}

fn accounts_table(accounts: [Account]) -> Text {
  var rows: List<List<Text>> = [
    ["client", "spent", "extra", "expired", "balance", "of which extended"],
  ]
  for account in accounts {
    statement = account.statement
    rows.push([
      account.client,
      total_of(statement.spent),
      "{account.extra_minutes}",
      total_of(statement.expired),
      total_of(statement.balance),
      statement.extended.map(lot => "{lot.minutes} {lot.kind.name} until {lot.expires}").join(", "),
    ])
  }

  unicode.format_table(rows, [:left, :right, :right, :right, :right])
}

fn total_of(lots: [Lot]) -> Text { "{lots.sum(lot => Int(lot.minutes))}" }
