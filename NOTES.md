# Notes

## Open questions about the spec
- **May a call take a block that has a client's last guaranteed minutes, topped up with extras?**
  Work of the same tier keeps its minutes, but rule 2 outranks that, so a guaranteed call may,
  if its client has more guaranteed minutes left than the block holds. Otherwise the block can stay.
- **Should a rush go first if its tier's last minutes cover only part of its next block?** It waits
  for that tier's whole blocks, so a 30-minute rush with 20 guaranteed minutes left can get nothing.
  If it went first, its top-up would jump a tier, or else 20 minutes would take another's 30.
- **Should a client's guarantee move to their other request, to free time for somebody else's?** It
  doesn't. Acme has 30 guaranteed minutes, and asks for 09:00 and 14:00. They can win 09:00 from
  Birch's guarantee and buy 14:00 as extras, though both guarantees would fit with no extras sold.
- **Which of a request's blocks are its extras, if it has guaranteed ones too?** Whichever would let
  somebody's guarantee be served. So a request, even a rush, can lose its earlier block and keep the
  one that it got for extras. The same goes for rollover.
- **Must extras stay out of a refused call's time even if that wouldn't help it?** We take rule 2 to
  mean a whole block's length. If other guaranteed work has part of it, extras may have the rest.
- **Does a call go before its client's less urgent work, if the balance can't pay for both?** Yes,
  as it would on the usual blocks, provided that it has room while that work is still booked.
- **Should minutes that were already extended use up a new extension?** The owner's order says so:
  they're extended again if they are next to pay. So a client who is refused week after week can
  lose other minutes, though not before the week in which their first extension would have ended.

## Rules that must always hold
1. No assistant's minute is given to two clients.
2. Paid extras never displace guaranteed hours that the same assistant could serve, wherever in the
   hour they would start.
3. A client who asked in time never loses prepaid minutes because the agency was full.
4. I only get whole blocks, in my business day, before my deadline, from an assistant who is at
   work and trained on my account.
5. I'm never charged for more than I asked for, or for extras that I didn't agree to, or for extras
   while I have prepaid minutes.
6. Every minute of my balance is accounted for: it's spent, kept, extended or expired.
7. With my balance carried from week to week, and everything asked in time, I lose no more minutes
   than I would with endless staff, for as long as my extensions last.

## Other rules
The owner has settled these:
- A request is in time if it was asked at or before the week's `cutoff`.
- An extension lasts until 28 days after the planned week's last day, unless the week gives another
  `extension_days`. Guaranteed minutes are extended, as well as rollover.
- A rush goes first within its tier, and never jumps to a higher one.
- A tight deadline is no exception: whatever was asked in time and not served is extended.
- The minutes that run out soonest pay first, whatever their kind. On the same last day, extended
  minutes pay first, and then guaranteed before rollover. The minutes that are extended are the next
  in that order, and each list in a statement is in that order.
- An assistant could serve a request if they're trained on the account, and at work for a block's
  length within the request's dates and the client's business day, starting at any minute. "No
  trained assistant's block fits" is given only if none could.

These are our own choices:
- Minutes that expire during the week are good for all of it. A lot has no first day, so list only
  those that may be used now.
- Unused guaranteed minutes don't become rollover by themselves. They are listed as expired, for the
  agency's contracts to roll over.
- The last minutes of a request, or of a balance, take a whole block of the assistant's time, but
  only those minutes are charged. Requests never share a block.
- A tier's last minutes that don't fill a block wait for that tier's whole usual blocks, unless they
  are enough to finish a rush. Their block is then topped up from the client's lower tiers.
- For a block between the usual ones, dates and hours that have seconds are narrowed to whole
  minutes.
- A client's own requests are served rush first and late last, and otherwise by deadline. A tie
  goes to the request that was asked first, and then to the lowest id.
- Time that's taken back from a lower tier goes a block at a time to the requests that are short, in
  that same order, whichever client has had more.
- A request may be served in part, and by several assistants, even at the same time. No work begins
  before `asked_at`.
- Rush requests choose their times first, but may be moved later, within their deadline, to make
  room for others. A rush that's asked after the cutoff earns no extension.
- Having no trained assistant at work counts as the agency being full. A request whose dates leave
  no block's length of the client's business hours in this week earns no extension.
- Minutes can be extended again, and an extension never brings a date forward.
- Work has the tier that the client's balance gives it, whichever minutes pay for it. So a request
  can count as guaranteed while the statement spends rollover.
- A local time that the clocks show twice counts the first time, and one that they skip counts at
  the jump.
- Names are compared exactly. A repeated name, or a request or training for an unknown client, makes
  the whole week invalid. So does an amount of 2^32 minutes or more, or a week or extension outside
  the years 1 to 9998.
