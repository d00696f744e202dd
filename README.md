# Retainer Hour Claims

A library that shares virtual assistants' weekly hours among clients with prepaid retainers, and a
small command that drives it. It serves guaranteed hours first, then rollover, then paid extras, in
whole blocks within each client's business day. It returns each assistant's assignments and each
client's balance for next week, with the minutes that the agency couldn't serve extended.

## Run it

    stet build
    tmp/main examples/crowded-week.json           # tables, as in examples/crowded-week.txt
    tmp/main --json examples/crowded-week.json    # the same plan, for another program

With no file, it reads standard input. It exits with 1 for an invalid week, 2 for a wrong option or
a file that can't be read, and 3 if output was lost. It saves nothing: to plan the next week, pass
each account's `statement.balance` back in, along with any newly sold hours and the work that's
still wanted.

## Call it

From a module in src/, build a `Week` (src/week.stet) and pass it to `plan` (src/planner.stet):

```stet
import json
import ./planner
import ./week { Week }

pub fn print_extensions(week_json: Str) {
  plan = planner.plan(json.decode_strict<Week>(week_json))
  for account in plan.accounts {
    for lot in account.statement.extended {
      Console.print("{account.client} keeps {lot.minutes} minutes until {lot.expires}")
    }
  }
}
```

## A week

Zones are IANA names, dates are as `2027-01-25`, and moments are as `2027-01-22T17:00:00Z`. Fields in
brackets can be left out, and unknown fields are refused.

| Part | Fields |
|-|-|
| week | `starts`, `zone`, `cutoff` for asking in time, [`block_minutes`, 30], [`extension_days`, 28], `assistants`, `clients`, `requests` |
| assistant | `name`, `zone`, `hours`, `trained_on` (clients' names), [`time_off`, each with `start` and `end`] |
| client | `name`, `zone`, `hours`, [`balance`, a list of lots], [`buys_extras`, false] |
| hours | a list of `days` (`mon` to `sun`), `from` and `to`, on the local clock. `22:00` to `02:00` ends on the next day |
| lot | `kind` (`guaranteed` or `rollover`), `minutes`, `expires` (its last day), [`is_extended`, which the library sets] |
| request | `id`, `client`, `minutes`, `asked_at`, [`not_before`], [`due`], [`is_rush`] |

Clients take turns for one block at a time. Within a tier, rush requests go first and late ones
last, rollover that expires sooner goes before the rest, and otherwise the client who has had least
is next. Work that already has a block is moved, to another time or assistant, whenever that makes
room. NOTES.md has the finer rules.

On our machine, a crowded week of 200 assistants and 10,000 requests takes under a second with five
assistants trained on each account, and about five seconds and 600 MB with all of them trained.

## What's proved, and what's tested

Proved for every input:
- **No assistant's minute is given to two clients.** A plan has one rota for each assistant's name,
  and no two assignments in a rota overlap.
- Settling an account extends as many minutes as it's told the agency owed, up to all that are left
  to use, and the new balance has at least that many that last to the extension's date. What's
  spent, kept and expired adds up to the old balance, and nothing expires that's good after the
  week. Working out what was used and owed is only tested.
- A client's allowance gives extras only if they buy them, and only once all of their usable prepaid
  minutes are drawn. Carrying those amounts into the plan is only tested.
- Making room for a request takes nothing from the number of blocks that any other has, and moves
  none to a block that isn't among its options. A request is refused only if it belongs to a group
  that already holds every block that any of them could use.

Only tested, by brute force on small generated weeks (src/model.tests) and by a separate checker on
a large one (test/large_week.py):
- **Paid extras never displace guaranteed hours.** No rearrangement of the week's blocks, even with
  all rollover and extras dropped, has room for a guaranteed block that went unserved.
- **A client who asked in time never loses prepaid minutes because the agency was full.** They lose
  just what they would have lost at an agency with endless staff.
- Assignments keep to training, working hours, business hours and deadlines.

Clock changes, the order of turns within a tier, keeping blocks in a row and the command are tested
by examples.
