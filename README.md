# Retainer Hour Claims

An agency of virtual assistants sells prepaid hours, and in a crowded week its clients ask for more
than it can do. This library decides who gets the time, and a small command drives it. You give it
the week's assistants, clients and requests. It returns each assistant's assignments and each
client's balance for next week, in which the minutes that the agency couldn't serve last longer.

## Three words

A **block** is the shortest piece of work that's useful, which is 30 minutes unless you choose
another length. All work is given in whole blocks. The *usual* blocks follow one another from the
start of a shift, but a request that doesn't fit those can get a block that starts at any minute.

A **tier** is the kind of minutes that a client's work draws on. Guaranteed minutes are served
first, then rollover, and then extras, which a client can agree to buy when the other two run out.

A **call** is a request of several blocks whose `not_before` and `due` are exactly its minutes
apart. It wants somebody throughout, so it never has two assistants at once, though it may pass from
one to another. Any other request may have several at once.

## Plan a week

In this week, which is examples/small-week.json, Ann has two hours and is asked for three.

```json
{
  "starts": "2027-01-25", "zone": "UTC", "cutoff": "2027-01-22T17:00:00Z",
  "assistants": [
    {"name": "Ann", "zone": "UTC", "hours": [{"days": ["mon"], "from": "09:00", "to": "11:00"}],
     "trained_on": ["Acme", "Birch"]}
  ],
  "clients": [
    {"name": "Acme", "zone": "UTC", "hours": [{"days": ["mon"], "from": "09:00", "to": "17:00"}],
     "balance": [{"kind": "guaranteed", "minutes": 60, "expires": "2027-01-31"}],
     "buys_extras": true},
    {"name": "Birch", "zone": "UTC", "hours": [{"days": ["mon"], "from": "09:00", "to": "17:00"}],
     "balance": [{"kind": "rollover", "minutes": 120, "expires": "2027-01-31"}]}
  ],
  "requests": [
    {"id": "inbox", "client": "Acme", "minutes": 90, "asked_at": "2027-01-20T10:00:00Z"},
    {"id": "invoices", "client": "Birch", "minutes": 90, "asked_at": "2027-01-21T10:00:00Z"}
  ]
}
```

Build the command and run it:

    stet build
    tmp/main examples/small-week.json

```text
Assignments
assistant  from              to             client  request
Ann        Mon 25 Jan 09:00  Mon 10:00 UTC  Acme    inbox
Ann        Mon 25 Jan 10:00  Mon 11:00 UTC  Birch   invoices

Requests, in minutes
request   client  guaranteed  rollover  extra  unserved  why
inbox     Acme            60         0      0        30  agency full
invoices  Birch            0        60      0        30  agency full

Accounts, in minutes
client  spent  extra  expired  balance  of which extended
Acme       60      0        0        0
Birch      60      0       30       30  30 rollover until 2027-02-28
```

Acme's guarantee is served first, and Birch's rollover has the other hour, so Acme gets no extras.
Birch asked in time for 30 minutes that the agency was too full to do, so those are extended. The 30
that Birch never asked for expire.

Within a tier, clients take turns for one block at a time. Rushes go first and late requests last,
rollover that expires sooner goes before the rest, and otherwise the client who has had least is
next. Work is moved to another time or assistant if that makes room for more. A rush with no `due`
is done within 24 hours if all of it can be. NOTES.md has the finer rules.

With no file, the command reads standard input, and `--json` prints the plan for another program. It
exits with 1 for an invalid week, 2 for a wrong option or a file that can't be read, and 3 if output
was lost. It saves nothing. To plan the next week, pass back each account's `statement.balance` just
as `--json` printed it, along with any newly sold hours and the work that's still wanted.

### The fields of a week

Zones are IANA names, such as `Europe/London`. Fields in brackets can be left out, and unknown
fields are refused. There's a week with several zones in examples/crowded-week.json.

| Part | Fields |
|-|-|
| week | `starts`, `zone`, `cutoff` for asking in time, [`block_minutes`, 30], [`extension_days`, 28], `assistants`, `clients`, `requests`, [`replan`] |
| assistant | `name`, `zone`, `hours`, `trained_on` (clients' names), [`time_off`, each with `start` and `end`] |
| client | `name`, `zone`, `hours`, [`balance`, a list of lots], [`buys_extras`, false], [`rollover_cap`, the most unused rollover minutes to carry into next week] |
| hours | a list of `days` (`mon` to `sun`), `from` and `to`, on the local clock. `22:00` to `02:00` ends on the next day |
| lot | `kind` (`guaranteed` or `rollover`), `minutes`, `expires` (its last day), [`is_extended`, which the library sets] |
| request | `id`, `client`, `minutes`, `asked_at`, [`not_before`], [`due`], [`is_rush`, false] |
| replan | `now`, and `rotas` as `--json` printed them |

### Plan it again in midweek

Edit the same week, keep its opening balances, and add `replan`, as examples/midweek.json does. Work
that has begun stays. The later blocks that are still wanted and still fit are *booked*. New work
takes idle time if it can, and failing that booked work moves. Only then does anybody lose a block,
lowest tier first. The answer covers the whole week, and can be planned again in turn. It ends with
the changes, in which a block that moved is listed as both `dropped` and `added`.

### Use it from Stet

Build a `Week` (src/week.stet) and pass it to `plan` (src/planner.stet). To plan it again, set
`week.replan = Replan(now, last_plan.rotas)`, which is from src/replan.stet.

```stet
import json
import ./planner
import ./week { Week }

pub fn print_extensions(week_json: Str) {
  plan = planner.plan(json.decode_strict<Week>(week_json))
  for account in plan.accounts {
    for lot in account.statement.extended {
      Console.print("{account.client} keeps {lot.minutes} minutes until {lot.expires}")
    }
  }
}
```

The library isn't a package. Another project copies src/ to a folder of its own, and deletes
main.stet and the .tests files there. If you mean to change how it finds room, start with the map at
the top of src/search.stet.

## Limits and known gaps

- Between the usual blocks, the plan isn't always the best packing. Guaranteed work can be refused
  while extras have its time, if several other blocks would have had to shift for it.
- One rollover minute can carry a block of extras past somebody else's expiring rollover.
- A request whose dates hold no whole block in the week is neither served nor extended. That happens
  to a quarter of an hour at a fixed time, and to half an hour that spans the turn of the week.
- A call gets only the whole blocks that fit one after another, so one of 45 minutes gets 30. The
  rest counts as "agency full", and is extended.
- Extended minutes stay outside a cap even after the refused work is done. A client can bring that
  about by asking for more than could be done by their deadline.
- A client who is still being refused when their first extension would have ended can lose minutes.
- A rush with no `due` that would go short has the whole week, and may wait behind other work. If
  many would go short together they all do, though some might have fitted.
- Planning again can change a week that wasn't edited. A client's last minutes may go to their begun
  work or to another booked request, so they can lose a booked block and be charged as much.
- Planning again can move many booked blocks to serve a few more, and may sell fewer extras than
  would have fitted. Very rarely, booked extras cost somebody a guaranteed block.
- A week of 200 assistants and 10,000 requests usually takes a second or two, or several if
  everybody is trained on every account. It can take a minute or more with five-minute blocks, calls
  that last for days, hundreds of rushes that go short, or much booked work that has to slide along.

## What's proved

These are proved of every plan that `plan` returns. The exact words are in src/promises.stet and in
the claims on `plan` and `Rota`.

- **No assistant's minute is given to two clients.**
- **Extras never displace guaranteed hours that the same assistant could serve,** with the other
  guaranteed work left where it is. If a request goes short while its client has guaranteed minutes,
  clearing others' rollover and extras would free no block for it. Likewise extras don't keep out
  rollover, and nobody who can pay is refused an idle block. This leaves out time that has passed or
  begun, and time in which a call already has somebody. A block that mixes tiers counts as its
  highest, unless it has extras and fewer guaranteed minutes than the refused client has left.
- **A client who asked in time doesn't lose prepaid minutes in that week because the agency was
  full.** As many minutes are extended as they asked for in time and didn't get, up to all that they
  have left, provided that a block fits the request's dates and their own hours.
- **Work keeps to training, hours and dates,** and is whole blocks.
- **Blocks match charges.** A client pays for just the minutes that they were served, and never for
  more than they asked. They pay for extras only by agreement, and with no prepaid minutes left.
- **Every minute of a balance is spent, kept or expired.** None expires early, except under a cap.
- **A cap leaves no more unused rollover than it allows, and takes no more than it has to.** It
  takes the minutes that would run out soonest, and never guaranteed or extended ones.
- **Planning again keeps the work that has begun, outside time off, and adds none in the past.** The
  given rotas, less what's dropped and plus what's added, are exactly the new ones.
- **A week with no `replan` is refused only for its names, dates or zones.**

A few rules are checked each time that a week is planned, and the program would panic sooner than
break them. A call has one assistant at a time, except in work that has begun. All begun work is
paid for, and making room among booked work takes no block that's paid for.

## What's only tested

The proofs begin after everybody's weekly hours have been turned into moments, and end at the plan.
So zones, clock changes, JSON, the tables and the command are only tested, and so is that planning
finishes without a panic. So are these:

- On the usual blocks, no rearrangement has room for refused work, and selling extras changes
  nobody's prepaid minutes (src/model.tests). Between them, moving any one block wouldn't help
  (src/any_minute.tests).
- Over a month, clients lose no more than they would with endless staff. A cap changes no assignment
  or charge, and the minutes that run out soonest pay first (src/month.tests).
- A printed plan is accepted back at any `now`, and on the usual blocks no booked work moves
  needlessly. A call with no rival is served throughout if it can be (src/edited.tests).
- A lone rush with no `due` is done within its 24 hours if there's time (src/rushes.tests).
- Weeks of 10,000 requests keep the main rules, and are planned again in good time (test/).
- Examples cover the order of turns within a tier, which booked work moves or is lost between the
  usual blocks, how the changes are listed, and the refusal of malformed rotas.
