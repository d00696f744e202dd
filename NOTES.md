# Notes

## Rules that must always hold
1. No assistant's minute is given to two clients.
2. Paid extras, booked or not, never displace guaranteed hours that the same assistant could serve,
   wherever in the hour they would start.
3. A client who asked in time never loses prepaid minutes because the agency was full.
4. I only get whole blocks, in my business day, before my deadline, from an assistant who is at
   work and trained on my account.
5. I'm never charged for more than I asked for, or for extras that I didn't agree to, or for extras
   while I have prepaid minutes.
6. Every minute of my balance is accounted for: it's spent, kept, extended or expired.
7. With my balance carried from week to week, and everything asked in time, I lose no more minutes
   than I would with endless staff, capped or not, for as long as my extensions last.
8. Planning again never changes work that has begun, outside time off, and never adds work in the
   past. Rules 1 to 7 hold of the new plan, except that nobody can claim time that has passed or
   begun.
9. The given rotas, less what's dropped and plus what's added, are exactly the new rotas.
10. A printed plan is accepted back with its own week, at any `now`.
11. I never bank more unused rollover than my cap, and the cap takes no more than it has to.
    Extended minutes aren't unused.
12. A cap never changes this week's assignments, or what anybody is charged for them.
13. A request whose `not_before` and `due` are exactly its minutes apart never has two assistants at
    once, except in work that has begun. Nobody could serve it at a time that it already has.

## Other rules
The owner has settled these:
- A request is in time if it was asked at or before the week's `cutoff`.
- An extension lasts until 28 days after the planned week's last day, unless the week gives another
  `extension_days`. Guaranteed minutes are extended, as well as rollover.
- A rush goes first within its tier, and never jumps to a higher one.
- A rush with no `due` is planned as if it were due 24 hours after the first of its client's
  business minutes, this week, in which it may start. When planning again, they count from `now`,
  unless it has work and its own first day is over. If it would then go short, even because its
  client can't pay for all of it, it has the whole week.
- A tight deadline is no exception: whatever was asked in time and not served is extended.
- The minutes that run out soonest pay first, whatever their kind. On the same last day, extended
  minutes pay first, and then guaranteed before rollover. The minutes that are extended are the next
  in that order, and each list in a statement is in that order.
- An assistant could serve a request if they're trained on the account, and at work for a block's
  length within the request's dates and the client's business day, starting at any minute. "No
  trained assistant's block fits" is given only if none could.
- A guaranteed call may take a block that has a client's last guaranteed minutes, topped up with
  extras, if its client has more guaranteed minutes left than the block holds. Otherwise the block
  can stay.
- A rush waits for its tier's whole blocks if that tier's last minutes cover only part of its next
  block. So a 30-minute rush with 20 guaranteed minutes left can get nothing.
- A client's guarantee doesn't move to their other request to free time for somebody else's.
- A request's extras are whichever of its blocks would let somebody's guarantee be served. So even a
  rush can lose its earlier block and keep the one that it got for extras. So it is for rollover.
- Rule 2 means a whole block's length. If other guaranteed work has part of a refused call's time,
  extras may have the rest.
- A call goes before its client's less urgent work if the balance can't pay for both, provided that
  it has room while that work is still in place.
- Minutes that were already extended are extended again if they are next to pay. So a client who is
  refused week after week can lose other minutes, though not before the week in which their first
  extension would have ended.
- The library needs no package of its own.
- A cap applies after the week's work is paid for, and with `replan` to the whole week's account.
  Guaranteed minutes, and rollover that runs out by the week's last day, don't count towards it.
- A cap takes the minutes that would run out soonest, and splits a lot if need be. They're listed as
  expired, with their own last day.
- Extended minutes neither count towards a cap nor go, in this week or a later one.
- When a capped client's extended minutes are spent or extended again, as many of their other
  minutes become extended in their place. Those that run out with the week are passed over.

And these, for planning again:
- Blocks are counted from each assignment's start, and one has begun if it starts before `now`. It
  stays as it is, unless it overlaps its assistant's time off. Then it's dropped and not charged.
- Begun work draws on its client's minutes and tiers first, and counts in the even shares.
- A later block is booked if its request still wants it, and it still fits training, hours and
  dates. A shortened request keeps its earliest. What's wanted of the others competes as new work.
- Within a tier, booked rushes go first, then other rushes, then other booked work, then the rest,
  both for time and for a client's own minutes. The usual order settles ties.
- Work takes idle time if any suits it. Failing that, booked work moves. Only then does anybody lose
  a block, lowest tier first. But booked work needn't move for extras between the usual blocks.
- A booked block changes only to make room for work that would otherwise go short, or because its
  client can no longer pay for it.
- A booked block that has a tier's last minutes keeps its time against new work, unless it's
  guaranteed minutes topped up with extras. That block still waits, since rule 2 outranks it. It
  also waits if its own client's new rush is waiting for the same minutes.
- Planning an unedited week again may change it. Begun work draws first, so it can take the
  guarantee or the last minutes that a later block had, and that block may then be lost. And a rush
  call that the first plan refused now goes before booked work of its tier.
- Reasons and extensions go by the whole week, including the part that has passed.
- The week is invalid if its rotas have an unknown or repeated assistant, or assignments that
  overlap or aren't whole blocks. So it is if begun work is for a request that's gone, has more
  blocks than the request needs or its client can pay for, or breaks training, hours or dates.

These are our own choices:
- Minutes that expire during the week are good for all of it. A lot has no first day, so list only
  those that may be used now.
- Unused guaranteed minutes don't become rollover by themselves. They are listed as expired, for the
  agency's contracts to roll over.
- The last minutes of a request, or of a balance, take a whole block of the assistant's time, but
  only those minutes are charged. Requests never share a block.
- A tier's last minutes that don't fill a block wait for that tier's whole usual blocks, unless they
  are enough to finish a rush. Their block is then topped up from the client's lower tiers.
- For a block between the usual ones, dates and hours that have seconds are narrowed to whole
  minutes.
- A client's own requests are served rush first and late last, and otherwise by deadline. A tie
  goes to the request that was asked first, and then to the lowest id.
- Time that's taken back from a lower tier goes a block at a time to the requests that are short, in
  that same order, whichever client has had more.
- A request may be served in part, and by several assistants, even at the same time unless it fills
  its dates. No work begins before `asked_at`.
- One that fills its dates and isn't whole blocks always goes short, as 45 minutes do of 15. That
  counts as "agency full", so the rest is extended.
- Rush requests choose their times first, but may be moved later, within their deadline, to make
  room for others. A rush that's asked after the cutoff earns no extension.
- If up to eight rushes with no `due` would go short together, the larger half get the whole week
  and the rest try again. A tie favors the one that was asked first. If more would, all of them get
  it.
- Having no trained assistant at work counts as the agency being full. A request whose dates leave
  no block's length of the client's business hours in this week earns no extension.
- Minutes can be extended again, and an extension never brings a date forward.
- Work has the tier that the client's balance gives it, whichever minutes pay for it. So a request
  can count as guaranteed while the statement spends rollover.
- A local time that the clocks show twice counts the first time, and one that they skip counts at
  the jump.
- Names are compared exactly. A repeated name, or a request or training for an unknown client, makes
  the whole week invalid. So does an amount of 2^32 minutes or more, or a week or extension outside
  the years 1 to 9998.
- Given rotas and their assignments may be in any order, and an assistant may be left out.
- An assignment is for a request only if it has both its id and its client. Otherwise that request
  counts as gone.
- A client's begun requests draw in the usual order of their requests. They can pay for a block that
  has their balance's last minutes, however few, but not for one with none. If they have both kinds
  of minutes, a second block may be short too, since a printed plan can have one for the guarantee.
- A booked rush that has to wait for whole blocks goes after whole booked ones, but before the rest.
- A client who can't pay for all of a request's booked blocks keeps its earliest.
- If a tier refuses anybody, it's shared again without the lower tiers' booked work. That share
  stands if it serves more minutes, or as many with more for rushes. The lower tiers then keep the
  booked blocks that are still idle, and look for other time in their turns.
- Of the later blocks that overlap for a request that fills its dates, the earliest is booked, or on
  a tie the first assistant's.
- A later block that's past the 24 hours of a rush with no `due` isn't booked, unless the rush gets
  the whole week.
- Only a block with the same start is unchanged, so one that shifts by a few minutes is dropped and
  added whole.
