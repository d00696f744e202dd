// Work that starts between an assistant's usual blocks, in a first plan.
import ./ledger
import ./mornings { extras, fresh, guaranteed, listed, rush, wants, works, works_shifts }
import ./planner { Plan }
import ./samples { client, hour, lot, request }
import ./week { Assistant, Client, Request }

// Birch buys extras, and has nothing prepaid.
fn planned(assistants: List<Assistant>, others: List<Client>, requests: List<Request>) -> Plan {
  planner.plan(fresh(assistants, others + [extras("birch")], requests))
}

test "guaranteed work gets time that extras would have had" {
  clients = [guaranteed("acme", 30), client("cedar")]
  requests = [wants("acme", 30, 1100, 1130), request("birch", 120)]
  made = planned([works("ann", 910, 1130)], clients, requests)
  expect listed(made) == ["ann 910-1040 birch", "ann 1100-1130 acme"]
  expect made.outcomes.map(outcome => outcome.reason) == [none, :agency_full]
}

test "a call's own block moves, so that the whole hour fits" {
  clients = [client("acme", [lot(:rollover, 60)]), client("cedar")]
  requests = [wants("acme", 60, 915, 1015), request("birch", 90)]
  expect listed(planned([works("ann", 900, 1030)], clients, requests)) == ["ann 915-1015 acme"]
}

test "work of the same tier moves elsewhere for a call" {
  clients = [guaranteed("acme", 60), guaranteed("cedar", 90)]
  travel = Request { ..request("cedar", 90), asked_at: hour(-99) }
  requests = [wants("acme", 60, 915, 1015), request("birch", 90), travel]
  expect listed(planned([works_shifts("ann", [(900, 1030), (1400, 1530)])], clients, requests))
    == ["ann 915-1015 acme", "ann 1400-1530 cedar"]
}

test "work of the same tier that can't move keeps its minutes" {
  clients = [guaranteed("acme", 60), guaranteed("cedar", 90)]
  requests = [wants("acme", 60, 915, 1015), Request { ..request("cedar", 90), asked_at: hour(-99) }]
  expect listed(planned([works("ann", 900, 1030)], clients, requests))
    == ["ann 900-930 cedar", "ann 930-1000 acme", "ann 1000-1030 cedar"]
}

test "work that an assistant could serve, but for a higher tier's, finds the agency full" {
  clients = [client("acme"), guaranteed("cedar", 60)]
  requests = [rush("birch", 30, 915, 945), request("cedar", 60)]
  made = planned([works("ann", 900, 1000)], clients, requests)
  expect listed(made) == ["ann 900-1000 cedar"]
  expect made.outcomes[0].reason == :agency_full
}

test "even a rush doesn't take time that the usual blocks give to its own tier" {
  clients = [guaranteed("acme", 30), guaranteed("cedar", each(20, 60))]
  requests = [rush("acme", 30, 915, 945), request("cedar", 60)]
  made = planned([works("ann", 900, 1000)], clients, requests)
  expect made.outcomes[0].unserved == 30 and made.accounts[1].statement.balance.is_empty()
}

test "a few guaranteed minutes don't carry extras past somebody's guaranteed half hour" {
  clients = [guaranteed("acme", 30), client("cedar", [lot(:guaranteed, 5)], true)]
  requests = [wants("acme", 30, 915, 945), request("cedar", 60)]
  expect listed(planned([works("ann", 900, 1000)], clients, requests)) == ["ann 915-945 acme"]
}

// Cedar's guarantee would have filled the block from 10:15, but their earlier work uses most of it.
test "a block that turns out to be mostly extras gives way to guaranteed work" {
  clients = [guaranteed("acme", 60), client("cedar", [lot(:guaranteed, 35)], true)]
  requests = [
    wants("acme", 30, 1000, 1030),
    Request { ..wants("cedar", 30, 930, 1000), id: "phone" },
    Request { ..wants("cedar", 30, 1000, 1045), id: "inbox" },
  ]
  made = planned([works("ann", 915, 1100)], clients, requests)
  expect listed(made) == ["ann 930-1000 phone", "ann 1000-1030 acme"]
  expect made.accounts[1].extra_minutes == 0
  expect made.accounts[1].statement.extended.map(kept => Int(kept.minutes)) == [5]
}

test "a topped-up block gives way only to a client who has more of their guarantee left" {
  left = each(5, 6)
  clients = [guaranteed("acme", left), client("cedar", [lot(:guaranteed, 35)], true)]
  requests = [
    wants("acme", 30, 1000, 1030),
    Request { ..wants("cedar", 30, 930, 1000), id: "phone" },
    Request { ..wants("cedar", 30, 1000, 1045), id: "inbox" },
  ]
  made = planned([works("ann", 915, 1100)], clients, requests)
  expect made.outcomes.map(outcome => outcome.served.guaranteed)
    == if left == 5 { [0, 30, 5] } else { [6, 30, 0] }
}

test "last guaranteed minutes that are topped up with rollover keep their block" {
  clients = [guaranteed("acme", 30), client("cedar", [lot(:guaranteed, 20), lot(:rollover, 10)])]
  requests = [wants("acme", 30, 915, 945), request("cedar", 60)]
  expect listed(planned([works("ann", 900, 1000)], clients, requests)) == ["ann 900-930 cedar"]
}

test "work that shifted for its client's other request is dropped if that used up the balance" {
  clients = [guaranteed("acme", 30), client("cedar")]
  requests = [wants("acme", 30, 915, 945), Request { ..wants("acme", 30, 915, 1015), id: "later" }]
  expect listed(planned([works("ann", 900, 1100)], clients, requests)) == ["ann 915-945 acme"]
}

test "blocks between the usual ones follow each other with no gap" {
  clients = [guaranteed("acme", 30), guaranteed("cedar", 30)]
  requests = [wants("acme", 30, 945, 1015), wants("cedar", 30, 915, 945)]
  expect listed(planned([works("ann", 900, 1030)], clients, requests))
    == ["ann 915-945 cedar", "ann 945-1015 acme"]
}

test "a client's rush is served before their other work, whose block goes to the same tier" {
  clients = [guaranteed("acme", 30), guaranteed("cedar", 30)]
  requests = [
    rush("acme", 30, 1015, 1045),
    Request { ..wants("acme", 30, 900, 930), id: "inbox", asked_at: hour(-99) },
    wants("birch", 30, 900, 930),
    wants("cedar", 30, 900, 930),
  ]
  made = planned([works("ann", 900, 1100)], clients, requests)
  expect listed(made) == ["ann 900-930 cedar", "ann 1015-1045 acme"]
  expect made.outcomes[1].reason == :no_balance
}

test "all of a request's blocks shift at once, but only if that serves more" {
  ann = works("ann", 900, 1700)
  clients = [guaranteed("acme", 600), client("cedar")]
  expect listed(planned([ann], clients, [wants("acme", 120, 915, 1115)])) == ["ann 915-1115 acme"]
  expect listed(planned([ann], clients, [wants("acme", 120, 915, 1114)])) == ["ann 930-1100 acme"]
  expect listed(planned([ann], clients, [wants("acme", 90, 915, 1115)])) == ["ann 930-1100 acme"]
}

test "a call swaps assistants with other work, to get the one who has the whole hour" {
  var assistants: List<Assistant> = [works("ann", 900, 1030), works("bo", 930, 1000)]
  if each(false, true) { assistants.reverse() }
  clients = [guaranteed("acme", 60), guaranteed("cedar", 30)]
  requests = [wants("acme", 60, 915, 1015), wants("cedar", 30, 930, 1000), request("birch", 90)]
  expect listed(planned(assistants, clients, requests)).sorted()
    == ["ann 915-1015 acme", "bo 930-1000 cedar"]
}

test "other work shifts either way for a fixed half hour, if that's the only room for both" {
  ann = works("ann", 900, 1100)
  clients = [guaranteed("acme", 30), guaranteed("cedar", 30)]
  later = [wants("acme", 30, 915, 945), wants("cedar", 30, 915, 1015), request("birch", 120)]
  expect listed(planned([ann], clients, later))
    == ["ann 915-945 acme", "ann 945-1015 cedar", "ann 1030-1100 birch"]
  earlier = [wants("acme", 30, 940, 1020), wants("cedar", 30, 915, 1000)]
  expect listed(planned([ann], clients, earlier)) == ["ann 915-945 cedar", "ann 950-1020 acme"]
}

test "a fixed half hour moves to another assistant, for work that only the first can do" {
  bo = Assistant { ..works("bo", 900, 1000), trained_on: ["acme"] }
  clients = [guaranteed("acme", 30), client("cedar", [lot(:rollover, 60)])]
  requests = [wants("acme", 30, 915, 945), request("cedar", 60)]
  expect listed(planned([works("ann", 900, 1000), bo], clients, requests))
    == ["ann 900-1000 cedar", "bo 915-945 acme"]
}

test "work moves into the end of a shift, when a fixed half hour needs both of its blocks" {
  clients = [guaranteed("acme", 30), guaranteed("cedar", 30)]
  requests = [wants("acme", 30, 910, 940), request("cedar", 30)]
  expect listed(planned([works("ann", 900, 1010)], clients, requests))
    == ["ann 910-940 acme", "ann 940-1010 cedar"]
}

test "work that went short itself still shifts for a lower tier's fixed half hour" {
  clients = [guaranteed("acme", 60), client("cedar")]
  requests = [wants("acme", 60, 1030, 1115), wants("birch", 30, 1100, 1130)]
  expect listed(planned([works("ann", 915, 1145)], clients, requests))
    == ["ann 1030-1100 acme", "ann 1100-1130 birch"]
}

// Acme's block overlaps two of Cedar's blocks with Bo, and their guarantee can spare only one.
test "extras give way to guaranteed work for which one other block has to move" {
  assistants: List<Assistant> = [works("ann", 910, 950), works("bo", 910, 1150)]
  clients = [guaranteed("acme", 60), client("cedar", [lot(:guaranteed, 90)], true)]
  made =
    planned(assistants, clients, [wants("cedar", 120, 920, 1120), wants("acme", 15, 950, 1030)])
  expect made.outcomes.map(outcome => outcome.served.guaranteed) == [90, 15]
}

// The last request needs both of the others to shift at once, which only Acme's extras bring about.
test "time that extras win by shifting guaranteed work goes to a request that was refused" {
  clients = [client("acme", [lot(:guaranteed, 30)], true), guaranteed("cedar", 60)]
  requests = [
    wants("acme", 60, 915, 1015),
    wants("cedar", 30, 1000, 1045),
    Request { ..wants("cedar", 30, 945, 1015), id: "last" },
  ]
  expect listed(planned([works("ann", 900, 1100)], clients, requests))
    == ["ann 915-945 acme", "ann 945-1015 last", "ann 1015-1045 cedar"]
}

// Cedar's extra block is with Bo, which leaves Cedar's guarantee with no need of the one with Ann.
test "a request that has both guaranteed and extra blocks gives up the one that another needs" {
  assistants: List<Assistant> = [works("ann", 850, 1020), works("bo", 850, 1000)]
  clients = [guaranteed("acme", 45), client("cedar", [lot(:guaranteed, 30)], true)]
  requests = [
    wants("cedar", 60, 930, 1130),
    Request { ..wants("acme", 30, 940, 1020), id: "phone" },
    Request { ..wants("acme", 15, 900, 1050), id: "inbox" },
  ]
  made = planned(assistants, clients, requests)
  expect listed(made) == ["ann 920-950 inbox", "ann 950-1020 phone", "bo 930-1000 cedar"]
  expect made.accounts[1].extra_minutes == 0
}

test "rollover whose block guaranteed work takes back is extended, and not spent" {
  assistants: List<Assistant> = [works("ann", 900, 1040), works("bo", 910, 1050)]
  clients = [guaranteed("acme", 90), client("cedar", [lot(:guaranteed, 30), lot(:rollover, 30)])]
  requests = [
    rush("acme", 60, 940, 1030),
    wants("cedar", 60, 1010, 1100),
    Request { ..wants("acme", 30, 1020, 1200), id: "phone" },
  ]
  made = planned(assistants, clients, requests)
  expect listed(made)
    == ["ann 940-1010 acme", "ann 1010-1040 cedar", "bo 940-1010 acme", "bo 1020-1050 phone"]
  expect made.accounts[1].statement.spent == [lot(:guaranteed, 30)]
  expect made.accounts[1].statement.extended.map(kept => Int(kept.minutes)) == [30]
}

test "a request that has one block gets its second from another's extras" {
  ann = Assistant { ..works("ann", 850, 1040), trained_on: ["cedar", "dune"] }
  bo = Assistant { ..works("bo", 900, 1100), trained_on: ["acme", "cedar", "dune"] }
  clients = [
    guaranteed("acme", 45),
    client("cedar", [lot(:guaranteed, 45)], true),
    guaranteed("dune", 60),
  ]
  requests = [
    wants("acme", 45, 940, 1100),
    wants("dune", 60, 910, 1000),
    rush("cedar", 90, 940, 1100),
  ]
  expect planned([ann, bo], clients, requests).outcomes.map(outcome => outcome.unserved)
    == [0, 0, 30]
}

// Dune and Elm compete for the afternoon in the next tier down. Fir's guarantee can't be served.
test "after a request takes time back, the lower tiers are shared again in their turns" {
  kind = each(ledger.Kind.all)
  lower: List<ledger.Lot> = if kind is :guaranteed { [lot(:rollover, 90)] } else { [] }
  cy = Assistant { ..works("cy", 1400, 1600), trained_on: ["dune", "elm"] }
  clients = [
    client("acme", [lot(kind, 45)]),
    client("cedar", [lot(kind, 30)], true),
    client("dune", lower, true),
    client("elm", lower, true),
    guaranteed("fir", 30),
  ]
  requests = [
    wants("cedar", 60, 930, 1130),
    Request { ..wants("acme", 30, 940, 1020), id: "phone" },
    Request { ..wants("acme", 15, 900, 1050), id: "inbox" },
    request("dune", 90),
    Request { ..request("elm", 90), is_rush: true },
    request("fir", 30),
  ]
  staff = [works("ann", 850, 1020), works("bo", 850, 1000)].map(each => Assistant {
    ..each,
    trained_on: ["acme", "cedar"],
  })

  made = planned(staff + [cy], clients, requests)
  expect made.outcomes.map(outcome => outcome.unserved) == [30, 0, 0, 60, 0, 30]
}
