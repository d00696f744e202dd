# Retainer Hour Claims

A library that shares virtual assistants' weekly hours among clients with prepaid retainers, and a
small command that drives it. It serves guaranteed hours first, then rollover, then paid extras, in
whole blocks within each client's business day. It returns each assistant's assignments and each
client's balance for next week, with the minutes that the agency couldn't serve extended.

## Run it

    stet build
    tmp/main examples/crowded-week.json           # tables, as in examples/crowded-week.txt
    tmp/main --json examples/crowded-week.json    # the same plan, for another program
    tmp/main examples/midweek.json                # planning again, as in examples/midweek.txt

With no file, it reads standard input. It exits with 1 for an invalid week, 2 for a wrong option or
a file that can't be read, and 3 if output was lost. It saves nothing: to plan the next week, pass
each account's `statement.balance` back in, along with any newly sold hours and the work that's
still wanted.

## Call it

From a module in src/, build a `Week` (src/week.stet) and pass it to `plan` (src/planner.stet):

```stet
import json
import ./planner
import ./week { Week }

pub fn print_extensions(week_json: Str) {
  plan = planner.plan(json.decode_strict<Week>(week_json))
  for account in plan.accounts {
    for lot in account.statement.extended {
      Console.print("{account.client} keeps {lot.minutes} minutes until {lot.expires}")
    }
  }
}
```

Another Stet project takes the library in as source, since it isn't a package. Copy src/ to a folder
such as src/retainers/, delete main.stet and the .tests files there, and write
`import ./retainers/planner` and `import ./retainers/week { Week }`. It needs no limits or grants,
and that project's `stet prove` proves its claims again. Any other program can run the command with
`--json`.

## A week

Zones are IANA names, dates are as `2027-01-25`, and moments are as `2027-01-22T17:00:00Z`. Fields
in brackets can be left out, and unknown fields are refused.

| Part | Fields |
|-|-|
| week | `starts`, `zone`, `cutoff` for asking in time, [`block_minutes`, 30], [`extension_days`, 28], `assistants`, `clients`, `requests`, [`replan`] |
| assistant | `name`, `zone`, `hours`, `trained_on` (clients' names), [`time_off`, each with `start` and `end`] |
| client | `name`, `zone`, `hours`, [`balance`, a list of lots], [`buys_extras`, false], [`rollover_cap`, in minutes] |
| hours | a list of `days` (`mon` to `sun`), `from` and `to`, on the local clock. `22:00` to `02:00` ends on the next day |
| lot | `kind` (`guaranteed` or `rollover`), `minutes`, `expires` (its last day), [`is_extended`, which the library sets] |
| request | `id`, `client`, `minutes`, `asked_at`, [`not_before`], [`due`], [`is_rush`] |
| replan | `now`, and `rotas` as `--json` printed them |

Clients take turns for one block at a time. Within a tier, rush requests go first and late ones
last, rollover that expires sooner goes before the rest, and otherwise the client who has had least
is next. Work that already has a block is moved, to another time or assistant, whenever that makes
room. The minutes that run out soonest pay first. NOTES.md has the finer rules.

On our machine, a crowded week of 200 assistants and 10,000 requests, a tenth of them calls between
the usual blocks, takes under a second with five assistants trained on each account. It takes two
seconds with 20, and about six seconds and 700 MB with all of them. In five-minute blocks, where each
call has many to place, it takes about 40 seconds.

## Capping rollover

A client's `rollover_cap` is the most unused rollover that they carry into next week, in whole
minutes from 0 to 2^32 - 1. It applies after the week's work is paid for, so they can still spend
all that they came in with. What's above it goes, soonest to run out first, and is counted under
`expired` with its own last day.

The cap neither counts nor takes guaranteed minutes, rollover that runs out by the week's last day,
or minutes that this week or an earlier one extended. So keep `is_extended` when you pass a balance
back in, and expect a client who was refused to have more rollover than their cap.

A week can't tell new work from work that's asked for again, so it favors the client. When a capped
client's extended minutes are spent or extended again, as many of the unextended minutes left in
their balance become `is_extended`, before the cap applies. They're the next in paying order, of
either kind. They keep their last day, and aren't listed under `extended`. So a client who was
refused once can stay above their cap for as long as they keep spending those minutes, even after
the refused work is done.

## Calls between the usual blocks

The usual blocks are cut from the start of each unbroken stretch of an assistant's work. Each tier
gets what those can give it first. Then, in their turns and before any lower tier, its requests that
are still short get blocks that start at other minutes, at the first time that has room. To make
room, work in usual blocks moves to other usual blocks, and the request's own blocks shift. If that
fails, one block of one other request may be moved to any time that has room for it. Nobody else
loses a block by it.

Last, the finished week is searched again. A request that's still short takes any time that's idle,
or that others can give up and still have blocks for all their minutes of its tier and the higher
ones. If there's none, it tries each block in its way at every other time that suits that block. The
lower tiers are then shared again.

That isn't always the best packing. Its limits are:
- Two blocks of other requests are never shifted off the usual ones for the same new block, and a
  block that's displaced can't displace another of its tier. So extras can get time that would have
  served a guaranteed call, had several blocks shifted at once.
- Blocks are placed one at a time, and an earlier choice can leave a gap that's too short to use.

## Requests that fill their dates

A request whose `not_before` and `due` are exactly its minutes apart wants somebody throughout. It
never has two blocks at once, even if it then goes short, but it may pass from one assistant to
another. In given rotas its begun work stays, and later blocks that overlap move or go. Any other
request, even with a minute to spare, may have several assistants at once.

- It gets only the whole blocks that fit one after another. So a 45-minute call gets 30 minutes, and
  is told "agency full" for the rest, which is extended.
- It can still be served in part, and is charged for that part.
- If its own blocks are in its way, they're placed again one at a time. That happens in its turn,
  while the last search only shifts them with the same assistant, or moves one.
- The work grows quickly with its number of blocks. A whole day in five-minute blocks takes a
  moment, but several rivals of six days each take seconds, and minutes to plan again.

## Rushes with no `due`

Such a rush is planned as if it were due 24 hours after the first of its client's business minutes,
this week, in which it may start. If it would then go short, it has the whole week. This makes no
given rotas invalid: begun work stays wherever it is, and later blocks move forward if they can.

- It's all or nothing. A rush that would go short for any reason, even its client's balance, has the
  whole week for all of its minutes, and may then wait behind other work.
- One that fits keeps its 24 hours, as if it had a `due`, even if other work of its tier or a lower
  one then goes short.
- If up to eight would go short together, the larger half get the whole week and the rest try again.
  If more would, they all get it, though some might have fitted.
- When planning again, the hours count from `now` at the earliest. But a rush that has begun or
  booked work has the whole week once its own first 24 hours are over.
- The week is planned once more each time that any go short. So with hundreds of those it takes
  several times as long.

## Planning again in midweek

Edit the same week, keeping its opening balances, and add `replan`. From Stet, that's
`week.replan = Replan(now, last_plan.rotas)`, from src/replan.stet. The answer is the whole week's
plan and accounts, and can be planned again in turn. It ends with a table, Changes, or in JSON a
list, `changes`, of the blocks that were `dropped` or `added`. A move is one of each.

- A block that starts before `now` has begun. It stays, and is charged first, unless it overlaps its
  assistant's time off. If the edits leave no place for begun work, the week is invalid.
- A later block is booked if it's still wanted and still fits. Within a tier, booked rushes go
  first, then other rushes, then other booked work, then the rest.
- Work takes idle time if it can. Failing that, booked blocks move, several in a chain if need be.
  Only then does anybody lose one, lowest tier first. Last, any that needn't have moved go back.
- Booked work needn't move for extras between the usual blocks. So those get idle time, or what a
  single move in the last search frees, and fewer may be sold than would have fitted.
- If a tier refuses anybody, it's shared again with the lower tiers' booked work cleared away, and
  the share that serves more stands. So booked extras give way even where other work has to move
  too.

Between the usual blocks this isn't always the best packing either, and it may move two blocks where
one other would have done. Even an unedited week can change: begun work may take a guarantee that
later work had, a rush call goes before booked work, and this search finds some room that the first
one misses.

The crowded week above is planned again in a second or two after hundreds of edits in midweek, and
in about five seconds from Monday or with everybody trained on every account. A plain office week of
200 assistants and 9,600 requests, with 20 trained on each account, takes under a second, unedited
or after a rush. It's slower when booked work has to slide along for many prepaid calls between the
usual blocks: with 100 assistants, 10 to 15 seconds after 100 such rushes and 10 illnesses, or if
rollover pays for the last blocks. Five-minute blocks take longer still.

## Known gaps

REVIEWS.md has a case for each of these, under the same number.
- (2) Extended minutes stay outside a cap even after the refused work is done. A client can bring
  that about, by asking for more than could be done by their deadline.
- (3) In a first plan, extras can have the time of a refused guaranteed call, if two blocks would
  have had to shift for it.
- (4) One rollover minute can carry a block of extras past somebody's expiring rollover.
- (5) A call that's shorter than a block is neither served nor extended.
- (6) Planning an unedited week again can charge as much for less work, as begun work draws first.
- (8) An unedited week can lose a booked request though nothing has begun, if the balance's last
  minutes go to another of the client's booked requests.
- (9) Planning again can move many booked blocks to serve a few more. The review's week no longer
  does, but it can still happen for prepaid minutes, or for extras in the usual blocks.
- (11) A call that spans the turn of the week is neither served nor extended, in either week.

## What's proved, and what's tested

These are proved of every plan that `plan` returns. The first is a claim on `Rota` and on `plan`,
and src/promises.stet has the exact words of the others.
- **No assistant's minute is given to two clients.** A plan has one rota for each assistant's name,
  and no two assignments in a rota overlap.
- **Paid extras never displace guaranteed hours that the same assistant could serve.** This is
  proved only with the other guaranteed work left where the plan put it: if my request goes short
  while I have guaranteed minutes, clearing others' rollover and extras would free no block for it,
  starting at any whole minute. Likewise extras don't keep out rollover, and nobody who can pay is
  refused an idle block. Time that has passed or begun doesn't count, and nor does time in which a
  request that fills its dates already has somebody.
  - Where other work would have to move as well, a guaranteed call is sometimes refused while
    extras are served (gap 3). When planning again, booked extras still cost a guaranteed block in
    about 2 of 100,000 small, crowded weeks, as the search then takes another path.
  - A block that's part guaranteed and part extras may stay if it has at least as many guaranteed
    minutes as I have left. Against rollover, one prepaid minute is enough to keep a block.
- **A client who asked in time never loses prepaid minutes because the agency was full.** This is
  proved of one week at a time. As many minutes are extended as they asked for in time and didn't
  get, up to all that they have left, and those last at least to the extension's date. Until then,
  no more minutes reach their last day than if all that work had been done.
  - A request earns no extension if no whole block fits its dates and its client's hours.
  - Under a cap, each extended minute that's spent or extended again sets another apart, unless no
    other is left and the cap takes nothing. Which ones, and what that adds up to over several
    weeks, is only tested.
  - A client who is refused until their first extension would have ended can still lose more than
    with endless staff.
- **A request that fills its dates exactly never has two assistants at once, except in work that has
  begun.** This is checked on every call, and `plan` would panic sooner than break it. That the
  searches keep to it, and that such a request is served throughout if it can be, is only tested.
- **Work keeps to training, hours and dates.** Every assignment is whole blocks. Each block, usual
  or not, is with a trained assistant who is on shift and not off, in the client's business hours,
  and within the week and the request's dates.
- **Blocks match charges.** A request has just as many blocks as its served minutes take, and is
  never served more than it asked for. A client is charged for just those minutes, and for extras
  only if they buy them and all of their usable prepaid minutes are spent.
- **Every minute is accounted for.** What's spent, kept and expired adds up to the old balance, for
  each kind. Nothing expires that's good after the week, except unused rollover of a client with a
  cap, and no last day is brought forward.
- **A client never banks more unused rollover than their cap, and it takes no more than it has to.**
  If it takes any, just the cap is left, and none of that runs out sooner than what went. It neither
  counts nor takes guaranteed minutes, or minutes that this week or an earlier one extended, so a
  balance can hold more rollover than the cap. That a cap changes no assignment or charge is only
  tested.
- **Planning again never changes work that has begun, outside time off, and never adds work in the
  past.** The new blocks that start before `now` are just the given ones that do and that overlap no
  time off, with the same assistant, time and request.
- **The given rotas, less what's dropped and plus what's added, are exactly the new rotas.** A block
  is listed as dropped just if only the given rotas have it, and as added just if only the new ones
  do. Joining and ordering the changes is only tested.

Also proved:
- `plan` refuses a week with no `replan` only for its names, dates or zones, and for its names only
  if one is repeated or unknown.
- Giving a request a usual block costs nobody else one. It's refused only if it belongs to a group
  that already holds every usual block that any of them could use, apart from those closed for
  calls. That last part says nothing of the blocks that a request that fills its dates could use.
- With nothing booked, a turn's search for room between the usual blocks costs nobody a block
  either, even if it fails. One step of that, for a request that fills its dates, is checked on
  every call. The last search of the finished week can take a lower tier's blocks, or one that's
  topped up with extras.

Where the proofs stop:
- They start from `Week.calendar`, which turns the week and everybody's weekly hours into moments.
  That step, with its zones and clock changes, is only tested.
- They end at the `Plan`. Reading and writing JSON, the tables and the command are tested by
  examples.
- They don't show that `plan` finishes. It repeats its last search until that finds nothing, and the
  whole week until no hurried rush is short. A few steps, such as fitting the same blocks together
  again in a row or finding room after a move, are checked on every call and would panic. So it's
  checked that making room among booked work takes no block that's paid for, and that all begun
  blocks are paid for. That it neither hangs nor panics is only tested.

Only tested, on generated weeks:
- If a week keeps to the usual blocks, no rearrangement has room for an unserved block, even with
  all lower tiers dropped. There, neither selling extras nor the order of the lists changes whose
  prepaid minutes are served, and a rush that its tier's minutes cover goes before other clients'
  ordinary work in that tier (src/model.tests).
- A request can't gain a block by shifting its own with one assistant, or by moving any one block to
  time that's idle or a lower tier's (src/any_minute.tests).
- The rules above hold over seven days, in four zones, with night shifts and clock changes
  (src/whole_week.tests), and for 10,000 requests through the built command (test/large_week.py).
- Over a month, with balances carried forward, clients who compete lose no more than they would
  with endless staff, and statements are in paying order (src/month.tests). That's with or without
  caps, and whether or not a capped client asks again for what was refused.
- A plan with caps, made once or again, is the plan without them, apart from the minutes that a slow
  model marks as extended or moves to `expired` (src/month.tests).
- A printed plan is accepted back at any `now`, and an edited week is refused only for begun work
  that the edits undid. On the usual blocks, with whole blocks' amounts, time and minutes go in the
  order above, and no block that moved could have stayed with the other booked ones left as they are
  (src/edited.tests). The large weeks are planned again too, and office weeks against the clock
  (test/office_weeks.py).
- With whole blocks' amounts, planning again serves as many guaranteed minutes as it would if nobody
  bought extras, in 4,000 crowded mornings (src/edited.tests).
- A lone rush with no `due` is done within its 24 hours if its assistant works enough of them, and
  is never served less for that (src/rushes.tests). Nothing is proved of those 24 hours, but all
  that's proved above holds whether or not a rush had them.

Only tested, by examples: the rest of the order of turns within a tier, moving several usual blocks
for one call, keeping blocks in a row, refusing malformed rotas, rushes that leave one another
short, and which booked work moves or is lost for a call between the usual blocks.
