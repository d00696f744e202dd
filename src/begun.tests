import ./mornings { again, at, changed, extras, guaranteed, listed, rush, wants, works }
import ./planner { plan }
import ./samples { client, lot }
import ./spans { Span }
import ./tiers { Served }
import ./week { Assistant, Client, Request }
import ./ledger

fn ann() -> List<Assistant> { [works("ann", 900, 1100)] }

fn totals(given: Week) -> List<Int> { plan(given).outcomes.map(outcome => outcome.served.total()) }

test "a block that has begun stays whatever its tier, and nothing else starts before now" {
  clients = [extras("birch"), guaranteed("acme")]
  requests = [wants("birch", 30), rush("acme", 120)]
  expect listed(plan(again(ann(), clients, requests, 931, ["ann 930-1000 birch"])))
    == ["ann 930-1000 birch", "ann 1000-1100 acme"]
  expect listed(plan(again(ann(), clients, requests, 930, ["ann 930-1000 birch"])))
    == ["ann 930-1100 acme"]
}

test "blocks are counted from their assignment's start, and work may follow at once" {
  requests = [wants("acme", 60), wants("acme/phone", 30, 900, 1050)]
  expect changed(again(ann(), [guaranteed("acme")], requests, 950, ["ann 915-1015 acme"]))
    == ["+ann 1015-1045 acme/phone"]
}

test "a block that overlaps time off is dropped and not charged, even if its request is gone" {
  var ill = ann()
  ill[0].time_off.push(Span { start: at(959), end: at(1001) })
  lines = ["ann 900-1000 acme", "ann 1000-1030 acme/gone"]
  given = again(ill, [guaranteed("acme")], [wants("acme", 60)], 1200, lines)
  expect changed(given) == ["-ann 930-1000 acme", "-ann 1000-1030 acme/gone"]
  expect plan(given).accounts[0].statement.spent == [lot(:guaranteed, 30)]
  expect plan(given).accounts[0].statement.extended.map(kept => Int(kept.minutes)) == [30]
}

test "begun work has its client's guarantee, even before their rush" {
  clients = [client("acme", [lot(:guaranteed, 40)], true)]
  given =
    again(ann(), clients, [rush("acme/rush", 30), wants("acme", 30)], 910, ["ann 900-930 acme"])
  expect plan(given).outcomes.map(outcome => outcome.served)
    == [Served { guaranteed: 10, extra: 20 }, Served { guaranteed: 30 }]
}

test "begun work counts in the even shares" {
  requests = [wants("acme", 600), wants("birch", 600)]
  given =
    again(ann(), [guaranteed("acme"), guaranteed("birch")], requests, 950, ["ann 900-1000 acme"])
  expect totals(given) == [60, 60]
}

test "reasons and extensions go by the whole week, including what has passed" {
  requests = [
    wants("acme", 30, 900, 930),
    wants("acme/noon", 30, 1200, 1230),
    wants("acme/no", 30, 800, 900),
  ]
  made = plan(again(ann(), [guaranteed("acme")], requests, each(901, 99_900), []))
  expect made.outcomes.map(outcome => outcome.reason)
    == [:agency_full, :no_assistant, :no_business_hours]
  expect made.accounts[0].statement.extended.map(kept => Int(kept.minutes)) == [60]
}

fn begun_hour(payer: Client, asked: Request) -> Week {
  again(ann(), [payer, extras("birch")], [asked], 931, ["ann 900-1100 acme"])
}

test "begun work needs a request that wants it, and a client who can pay for it" {
  acme = guaranteed("acme")
  expect plan(begun_hour(acme, wants("acme/other", 60))) fails InvalidWeek.gone("ann", "acme")
  expect plan(begun_hour(acme, Request {
    ..wants("acme", 60),
    client: "birch",
  })) fails InvalidWeek.gone("ann", "acme")

  expect plan(begun_hour(acme, wants("acme", 30))) fails InvalidWeek.overworked("acme")
  expect totals(begun_hour(acme, wants("acme", 31))) == [31]
  expect plan(begun_hour(guaranteed("acme", 30), wants("acme", 60))) fails InvalidWeek.unpaid(
    "acme",
    "acme",
  )
  expect totals(begun_hour(guaranteed("acme", 31), wants("acme", 60))) == [31]
}

test "begun work has to keep to training, hours and dates" {
  var given = begun_hour(guaranteed("acme"), wants("acme", 60))
  match each(0..7) {
    0 => given.assistants[0].trained_on = ["birch"]
    1 => given.assistants[0].hours = [samples.on_monday(10, 17)]
    2 => given.clients[0].hours = [samples.on_monday(10, 17)]
    3 => given.requests[0].not_before = at(901)
    4 => given.requests[0].asked_at = at(901)
    5 => given.requests[0].due = at(959)
    else => given.starts = samples.date("2027-01-12")
  }

  expect plan(given) fails InvalidWeek.misplaced("ann", "acme")
}

// Each of Acme's requests has had one block, in the order in which they draw.
fn one_block_each(
  guarantee: week.Positive,
  rollover: ledger.Minutes,
  sizes: [week.Positive],
) -> Week {
  clients = [client("acme", [lot(:guaranteed, guarantee), lot(:rollover, rollover)])]
  lines = ["ann 900-930 acme/0", "ann 930-1000 acme/1", "ann 1000-1030 acme/2"]
  requests = List.filled_by(sizes.size, number => wants("acme/{number}", sizes[number]))
  again(ann(), clients, requests, 1100, lines[..sizes.size])
}

test "the balance's last minutes are in the last begun block that they leave something for" {
  expect totals(one_block_each(40, 0, [60, 60])) == [30, 10]
  expect totals(one_block_each(30, 0, [60, 10])) == [20, 10]
  expect plan(one_block_each(30, 0, [30, 30])) fails InvalidWeek.unpaid("acme", "acme/0, acme/1")
  expect plan(one_block_each(30, 30, [30, 30, 30])) fails InvalidWeek.unpaid(_, _)
}

test "another begun block may have just the guarantee's last minutes" {
  expect totals(one_block_each(15, 15, [30, 30])) == [29, 1]
  expect plan(one_block_each(1, 1, [30, 30, 1])) fails InvalidWeek.unpaid(_, _)
}
