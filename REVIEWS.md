# Reviews

## 2027-01-09, at f15c899 (after `rollover_cap`)

One bug, in planning again. I found none in the cap, but two of its gaps need the owner's decision.

### What I tried
All of it went through the built command.
- Over 400,000 small random weeks, with odd minutes and amounts, each edited and planned again up to
  three times. None panicked or hung, and no booked block moved while its time stood idle. In
  140,000 of them each printed plan was passed back: none was refused, and its accounts were the
  same at the week's end. In 100,000, I compared the plans with and without extras.
- About 15,000 five-day weeks of 3 to 100 assistants, with blocks of 5 to 60 minutes, each planned
  again after rushes and illness. The slowest run took 7 seconds.
- 20,000 runs of two to four weeks for a capped client who asks again for refused work. None lost
  more than with endless staff.
- Caps at and past their limits, cut and doubled JSON, the program's own output as its input,
  control characters in names, and extreme dates and amounts.
- 400 weeks around clock changes in nine zones, against Python's zones. Only Havana differed, in
  the winter of 2026-27, through which the toolchain's newer zone data keeps summer time.

In the cases below, the week starts on 2027-01-25, times are on Monday in UTC, and blocks are 30
minutes. Clients are open 09:00-17:00, and every request is in time. Lots last until 2027-01-31
unless another day is given.

### Bug: planning again refuses a guaranteed call because of booked extras, with hours idle
**Input.**
- Ann works 09:10-17:00, and is trained on Acme, Birch and Dune. Bo works 09:30-17:00, and is
  trained on those and on Cedar.
- Acme, Cedar and Dune each have 60 guaranteed minutes. Birch has no balance, and buys extras.
- Plan `travel` (Birch, 90 minutes) and `standup` (Acme, 30 minutes, 10:00-10:30). That books
  `travel` with Ann 09:10-10:40, and `standup` with Bo 10:00-10:30.
- Add `call` (Cedar, 30 minutes, 10:05-10:35) and `inbox` (Dune, 60 minutes, any time). Plan again
  with those rotas and `now` at 08:00, when nothing has begun.

**The right answer** serves all four: `standup` goes to Ann, some of `travel` moves, and Bo takes
`call`. SPEC.md serves guaranteed hours before extras, and README.md says that booked blocks move to
make room, several in a chain if need be. README.md also warns that the packing isn't always the
best, but here there are 3.5 hours of work for over 15 hours of staff, and it's the extras that
decide. The program serves `call` if Birch doesn't buy extras. It serves everybody if `replan` is
left out, or if `inbox` is, though that could be done at any time of the day.

**What it did.** `call` gets nothing, with "agency full". Birch keeps all 90 minutes of extras where
they were, and both assistants are idle from 11:00 to 17:00. Cedar's 30 minutes are extended.

It's rare: in 6 of 100,000 small edited weeks, extras cost 30 or more guaranteed minutes. Here is a
second case, in a tighter morning:
- Ann works 09:40-11:00 for B, C and E. Bo works 09:40-12:10 for C and D.
- B and D only buy extras, and ask for 60 minutes each, D's not before 10:10. The first plan books B
  with Ann 09:40-10:40, and D with Bo 10:10-11:10.
- Add a rush for C (90 minutes, 10:20-11:50) and a call for E (30 minutes, 10:30-11:00), each with
  just that many guaranteed minutes. Plan again at 08:20.
- Bo should take the rush and Ann the call, as they do if nobody buys extras. Instead D keeps Bo at
  10:10, the rush takes Ann at 10:20, and E is refused with "agency full".

### Gaps for the owner to decide
README.md or NOTES.md allows each of these. I ran each, and each could hurt somebody.
1. **A capped client can lose prepaid minutes because the agency was full.** With a cap of 0 and 60
   rollover minutes, they ask for 60 and are refused. Next week they have 60 more, until 2027-03-31,
   and get 60 minutes of other work. The extended minutes pay, and the cap takes the new 60. With
   endless staff they lose none. This is NOTES.md's second open question, and is at odds with
   SPEC.md's last rule.
2. **Extended minutes stay outside the cap even after the refused work is done.** With a cap of 0
   and 60 rollover minutes until 2027-12-31, a client is refused 60. Next week a new guarantee pays
   for that work, and they still bank the 60, until December. A client can also bring this about:
   with a cap of 0 and 600 such minutes, they ask for 600 between 09:00 and 09:30. The one
   assistant is otherwise idle, but that counts as "agency full", and 570 are banked.
3. **In a first plan, extras can have the time of a refused guaranteed call.** An assistant works
   09:15-11:00. C has 60 guaranteed minutes, buys extras and asks for 90. B has a guaranteed call at
   09:30-10:00. C gets 09:15-10:45, with 30 minutes of extras, and B is refused. Planning that same
   week again, unedited, serves B and gives C 10:00-11:00.
4. **One rollover minute can carry extras past expiring rollover.** An assistant works 09:00-09:35.
   A has 1 rollover minute and buys extras, and B has 60 and a call at 09:05-09:35. A gets the
   block, with 29 minutes of extras. B's 30 minutes are extended.
5. **A call that's shorter than a block is neither served nor extended.** A client with 15
   guaranteed minutes asks for 09:00-09:15, from an assistant who is idle all day. They're told "no
   block fits the client's hours", and the minutes expire.
6. **Planning an unedited week again can charge as much for less work.** A client with 60 guaranteed
   minutes has two blocks of an 80-minute request, and a later block for a 10-minute one. Once the
   two have begun they're charged all 60, and the short request is dropped for "no prepaid minutes
   left". The owner has settled that begun work draws first.
