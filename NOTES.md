# Notes

## Rules that must always hold
1. No assistant's minute is given to two clients.
2. Paid extras, booked or not, never displace a whole block of guaranteed work that the same
   assistant could serve, wherever in the hour it would start.
3. A client who asked in time never loses prepaid minutes because the agency was full. With their
   balance carried from week to week, capped or not, they lose no more than they would with endless
   staff, for as long as their extensions last.
4. A client gets only whole blocks, in their business day and the request's dates, from an assistant
   who is at work and trained on their account.
5. A client is never charged for more than they asked for, for extras that they didn't agree to, or
   for extras while they have prepaid minutes.
6. Every minute of a balance is accounted for: it's spent, kept, extended or expired.
7. A client never banks more unused rollover than their cap. The cap takes no more than it has to,
   and changes none of the week's assignments or charges. Extended minutes aren't unused.
8. Planning again never changes work that has begun, outside time off, and never adds work in the
   past. The other rules hold of the new plan, but nobody can claim time that has passed or begun.
9. The given rotas, less what's dropped and plus what's added, are exactly the new rotas.
10. A printed plan is accepted back with its own week, at any `now`.
11. A request whose `not_before` and `due` are exactly its minutes apart never has two assistants at
    once, except in work that has begun. Nobody could serve it at a time that it already has.

## Other rules

### The week
- A request is in time if it was asked at or before the `cutoff`. No work begins before `asked_at`.
- A local time that the clocks show twice counts the first time, and one that they skip counts at
  the jump.
- Names are compared exactly. A week is invalid if a name is repeated, a request or training is for
  an unknown client, an amount or a cap is 2^32 minutes or more, or the week or its extension is
  outside the years 1 to 9998.

### Blocks and turns
- The usual blocks start again after time off. For a block between them, dates and hours that have
  seconds are narrowed to whole minutes.
- A request may be served in part, and requests never share a block. The last minutes of a request
  or a balance take a whole block, but only those minutes are charged.
- A client's own requests are served rush first and late last, and otherwise by deadline. A tie goes
  to the one that was asked first, and then to the lowest id. Time that's taken back from a lower
  tier goes in that same order, a block at a time, whichever client has had more.
- A tier gets what the usual blocks can give it first. Then, before any lower tier, its requests
  that are still short get the first time between those that has room. Such a request goes before
  its client's less urgent work if the balance can't pay for both, provided that it has room while
  that work is still in place.
- A tier's last minutes that don't fill a block wait for that tier's whole usual blocks, unless they
  finish a rush. So a 30-minute rush with 20 guaranteed minutes left can get nothing. Their block is
  topped up from the client's lower tiers.
- A request's rollover or extras are whichever of its blocks would let a higher tier be served, so
  even a rush can lose its earlier block. But a client's guarantee doesn't move to their other
  request to free time for somebody else's.
- "No trained assistant's block fits" is given only if no trained assistant is at work for a block's
  length, from any minute, within the request's dates and its client's hours.

### Rushes
- A rush never jumps to a higher tier. It chooses its time first, but may be moved later, within its
  deadline, to make room for others.
- A rush with no `due` is planned as if it were due 24 hours after the first of its client's
  business minutes, this week, in which it may start. It keeps that deadline even if other work of
  its tier or a lower one then goes short. If it would go short itself, even because its client
  can't pay for all of it, it has the whole week.
- If up to eight would go short together, the larger half get the whole week and the rest try again.
  A tie favors the one that was asked first. If more would, all of them get it.
- When planning again, those 24 hours count from `now` at the earliest. But a rush that has begun or
  booked work has the whole week once its own first 24 hours are over. A later block that's past a
  rush's 24 hours isn't booked, and never makes the rotas invalid.

### Balances, extensions and caps
- The minutes that run out soonest pay first, whatever their kind. On the same last day, extended
  minutes pay first, and then guaranteed before rollover. Each list in a statement is in that order.
  So work can have the guaranteed tier while the statement spends rollover.
- Minutes that expire during the week are good for all of it. A lot has no first day, so list only
  those that may be used now.
- Unused guaranteed minutes don't become rollover. They're listed as expired, for the agency's
  contracts to roll over.
- The minutes that are extended are the next in paying order, of either kind, even if they were
  extended before. They last until `extension_days` after the week's last day, or keep a later date.
- A tight deadline still earns an extension, and so does having no trained assistant at work. A late
  request earns none, even if it's a rush.
- A cap applies after the week's work is paid for. It doesn't count rollover that runs out by the
  week's last day. It splits a lot if need be, and what it takes is listed as expired, with its own
  last day.
- When a capped client's extended minutes are spent or extended again, as many of the unextended
  minutes that outlast the week become `is_extended`, in paying order, before the cap applies. They
  keep their last day, and aren't listed under `extended`.

### Planning again
- Blocks are counted from each assignment's start, and one has begun if it starts before `now`. If
  it overlaps its assistant's time off, it's dropped and not charged.
- Begun work draws on its client's minutes and tiers first, in the usual order of their requests,
  and counts in the even shares. A client can pay for a block that has their last minutes, however
  few, but not for one with none. If they have both kinds, a second block may be short too.
- A later block is booked only if it still keeps to training, hours and dates. A request that's
  shortened, or whose client can't pay for all of its blocks, keeps its earliest, and so does a call
  whose blocks overlap, with the first assistant's on a tie. The rest competes as new work.
- Within a tier, booked rushes go first, then other rushes, then other booked work, then the rest,
  both for time and for a client's own minutes. The usual order settles ties. A booked rush that has
  to wait for whole blocks goes after whole booked ones, but before the rest.
- A booked block that has a tier's last minutes keeps its time against new work. But it waits if
  it's guaranteed minutes topped up with extras, or if its client's new rush is waiting for them.
- A booked block changes only to make room for work that would otherwise go short, or because its
  client can no longer pay for it. It needn't move for extras between the usual blocks.
- If a tier refuses anybody, it's shared again without the lower tiers' booked work. That share
  stands if it serves more minutes, or as many with more for rushes. The lower tiers then keep the
  booked blocks that are still idle, and look for other time in their turns.
- A week that wasn't edited can also gain work, since a rush that was refused now goes before booked
  work of its tier, and planning again finds some room that a first plan misses.
- Reasons, extensions and caps go by the whole week, including the part that has passed.
- Only a block with the same start is unchanged, so one that shifts by a few minutes is dropped and
  added whole.
- Given rotas and their assignments may be in any order, and an assistant may be left out. The week
  is invalid if they have an unknown or repeated assistant, or assignments that overlap or aren't
  whole blocks.
- So it is if begun work breaks training, hours or dates, has more blocks than its request needs or
  its client can pay for, or is for a request that's gone. An assignment is for a request only if it
  has both its id and its client.
