# Retainer Hour Claims

A library that shares virtual assistants' weekly hours among clients with prepaid retainers, and a
small command that drives it. It serves guaranteed hours first, then rollover, then paid extras, in
whole blocks within each client's business day. It returns each assistant's assignments and each
client's balance for next week, with the minutes that the agency couldn't serve extended.

## Run it

    stet build
    tmp/main examples/crowded-week.json           # tables, as in examples/crowded-week.txt
    tmp/main --json examples/crowded-week.json    # the same plan, for another program

With no file, it reads standard input. It exits with 1 for an invalid week, 2 for a wrong option or
a file that can't be read, and 3 if output was lost. It saves nothing: to plan the next week, pass
each account's `statement.balance` back in, along with any newly sold hours and the work that's
still wanted.

## Call it

From a module in src/, build a `Week` (src/week.stet) and pass it to `plan` (src/planner.stet):

```stet
import json
import ./planner
import ./week { Week }

pub fn print_extensions(week_json: Str) {
  plan = planner.plan(json.decode_strict<Week>(week_json))
  for account in plan.accounts {
    for lot in account.statement.extended {
      Console.print("{account.client} keeps {lot.minutes} minutes until {lot.expires}")
    }
  }
}
```

## A week

Zones are IANA names, dates are as `2027-01-25`, and moments are as `2027-01-22T17:00:00Z`. Fields in
brackets can be left out, and unknown fields are refused.

| Part | Fields |
|-|-|
| week | `starts`, `zone`, `cutoff` for asking in time, [`block_minutes`, 30], [`extension_days`, 28], `assistants`, `clients`, `requests` |
| assistant | `name`, `zone`, `hours`, `trained_on` (clients' names), [`time_off`, each with `start` and `end`] |
| client | `name`, `zone`, `hours`, [`balance`, a list of lots], [`buys_extras`, false] |
| hours | a list of `days` (`mon` to `sun`), `from` and `to`, on the local clock. `22:00` to `02:00` ends on the next day |
| lot | `kind` (`guaranteed` or `rollover`), `minutes`, `expires` (its last day), [`is_extended`, which the library sets] |
| request | `id`, `client`, `minutes`, `asked_at`, [`not_before`], [`due`], [`is_rush`] |

Clients take turns for one block at a time. Within a tier, rush requests go first and late ones
last, rollover that expires sooner goes before the rest, and otherwise the client who has had least
is next. Work that already has a block is moved, to another time or assistant, whenever that makes
room. The minutes that run out soonest pay first. NOTES.md has the finer rules.

On our machine, a crowded week of 200 assistants and 10,000 requests, a tenth of them calls between
the usual blocks, takes under a second with five assistants trained on each account. With all of
them trained it takes about five seconds and 700 MB, or up to fifteen seconds if each of them also
has time off at odd minutes every day.

## Calls between the usual blocks

The usual blocks are cut from the start of each unbroken stretch of an assistant's work. Each tier
gets what those can give it first. Then, in their turns and before any lower tier, its requests that
are still short get blocks that start at other minutes, at the first time that has room. To make
room, work in usual blocks moves to other usual blocks, and the request's own blocks shift. If that
fails, one block of one other request may be moved to any time that has room for it. Nobody else
loses a block by it.

That isn't always the best packing. Its limits are:
- Two blocks of other requests are never shifted off the usual ones for the same new block, and a
  block that's displaced can't displace another. Where time is tight, even one such move can be
  missed, because searches that failed aren't repeated.
- Blocks are placed one at a time, and an earlier choice can leave a gap that's too short to use.
- Blocks in time that a higher tier's request was refused don't shift for a lower tier, even for the
  same request. That keeps extras out of such time.

## What's proved, and what's tested

Proved for every input:
- **No assistant's minute is given to two clients.** A plan has one rota for each assistant's name,
  and no two assignments in a rota overlap.
- Settling an account extends as many minutes as it's told the agency owed, up to all that are left
  to use, and the new balance has at least that many that last to the extension's date. What's
  spent, kept and expired adds up to the old balance, and nothing expires that's good after the
  week. For each day from the week's last until the extension ends, as few minutes are left to run
  out by then as if all that work had been done and paid for soonest first. Working out what was
  used and owed is only tested.
- A client's allowance gives extras only if they buy them, and only once all of their usable prepaid
  minutes are drawn. Carrying those amounts into the plan is only tested.
- Giving a request a usual block takes nothing from the number that any other has, and moves none to
  a block that isn't among its options. It's refused only if it belongs to a group that already
  holds every usual block that any of them could use, apart from those closed for calls. Making room
  between the usual blocks is only tested.

Only tested, by brute force on small generated weeks (src/model.tests, src/any_minute.tests) and by
a separate checker on large ones (test/large_week.py):
- **Paid extras never displace guaranteed hours.** A guaranteed block that went unserved fits, at
  any start, in no time that's idle or held by requests with only lower tiers' minutes. In a week
  that keeps to the usual blocks, no rearrangement has room for it, even with all rollover and
  extras dropped.
- **A client who asked in time never loses prepaid minutes because the agency was full.** They lose
  just what they would have lost at an agency with endless staff. Over a generated month
  (src/month.tests), with the balance carried forward, they lose no more.
- Assignments keep to training, working hours, business hours and deadlines.

Clock changes, the order of turns within a tier, keeping blocks in a row and the command are tested
by examples.
