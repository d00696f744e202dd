# Reviews

Each review describes the program as it was then. Both bugs, and gaps 1, 7 and 10, have since been
fixed. README.md lists the gaps that remain.

## 2027-01-09, at f15c899 (after `rollover_cap`)

One bug, in planning again. I found none in the cap, but two of its gaps need the owner's decision.

### What I tried
All of it went through the built command.
- Over 400,000 small random weeks, with odd minutes and amounts, each edited and planned again up to
  three times. None panicked or hung, and no booked block moved while its time stood idle. In
  140,000 of them each printed plan was passed back: none was refused, and its accounts were the
  same at the week's end. In 100,000, I compared the plans with and without extras.
- About 15,000 five-day weeks of 3 to 100 assistants, with blocks of 5 to 60 minutes, each planned
  again after rushes and illness. The slowest run took 7 seconds.
- 20,000 runs of two to four weeks for a capped client who asks again for refused work. None lost
  more than with endless staff.
- Caps at and past their limits, cut and doubled JSON, the program's own output as its input,
  control characters in names, and extreme dates and amounts.
- 400 weeks around clock changes in nine zones, against Python's zones. Only Havana differed, in
  the winter of 2026-27, through which the toolchain's newer zone data keeps summer time.

In the cases below, the week starts on 2027-01-25, times are on Monday in UTC, and blocks are 30
minutes. Clients are open 09:00-17:00, and every request is in time. Lots last until 2027-01-31
unless another day is given.

### Bug: planning again refuses a guaranteed call because of booked extras, with hours idle
**Input.**
- Ann works 09:10-17:00, and is trained on Acme, Birch and Dune. Bo works 09:30-17:00, and is
  trained on those and on Cedar.
- Acme, Cedar and Dune each have 60 guaranteed minutes. Birch has no balance, and buys extras.
- Plan `travel` (Birch, 90 minutes) and `standup` (Acme, 30 minutes, 10:00-10:30). That books
  `travel` with Ann 09:10-10:40, and `standup` with Bo 10:00-10:30.
- Add `call` (Cedar, 30 minutes, 10:05-10:35) and `inbox` (Dune, 60 minutes, any time). Plan again
  with those rotas and `now` at 08:00, when nothing has begun.

**The right answer** serves all four: `standup` goes to Ann, some of `travel` moves, and Bo takes
`call`. SPEC.md serves guaranteed hours before extras, and README.md says that booked blocks move to
make room, several in a chain if need be. README.md also warns that the packing isn't always the
best, but here there are 3.5 hours of work for over 15 hours of staff, and it's the extras that
decide. The program serves `call` if Birch doesn't buy extras. It serves everybody if `replan` is
left out, or if `inbox` is, though that could be done at any time of the day.

**What it did.** `call` gets nothing, with "agency full". Birch keeps all 90 minutes of extras where
they were, and both assistants are idle from 11:00 to 17:00. Cedar's 30 minutes are extended.

It's rare: in 6 of 100,000 small edited weeks, extras cost 30 or more guaranteed minutes. Here is a
second case, in a tighter morning:
- Ann works 09:40-11:00 for B, C and E. Bo works 09:40-12:10 for C and D.
- B and D only buy extras, and ask for 60 minutes each, D's not before 10:10. The first plan books B
  with Ann 09:40-10:40, and D with Bo 10:10-11:10.
- Add a rush for C (90 minutes, 10:20-11:50) and a call for E (30 minutes, 10:30-11:00), each with
  just that many guaranteed minutes. Plan again at 08:20.
- Bo should take the rush and Ann the call, as they do if nobody buys extras. Instead D keeps Bo at
  10:10, the rush takes Ann at 10:20, and E is refused with "agency full".

### Gaps for the owner to decide
README.md or NOTES.md allows each of these. I ran each, and each could hurt somebody.
1. **A capped client can lose prepaid minutes because the agency was full.** With a cap of 0 and 60
   rollover minutes, they ask for 60 and are refused. Next week they have 60 more, until 2027-03-31,
   and get 60 minutes of other work. The extended minutes pay, and the cap takes the new 60. With
   endless staff they lose none. This is NOTES.md's second open question, and is at odds with
   SPEC.md's last rule.
2. **Extended minutes stay outside the cap even after the refused work is done.** With a cap of 0
   and 60 rollover minutes until 2027-12-31, a client is refused 60. Next week a new guarantee pays
   for that work, and they still bank the 60, until December. A client can also bring this about:
   with a cap of 0 and 600 such minutes, they ask for 600 between 09:00 and 09:30. The one
   assistant is otherwise idle, but that counts as "agency full", and 570 are banked.
3. **In a first plan, extras can have the time of a refused guaranteed call.** An assistant works
   09:15-11:00. C has 60 guaranteed minutes, buys extras and asks for 90. B has a guaranteed call at
   09:30-10:00. C gets 09:15-10:45, with 30 minutes of extras, and B is refused. Planning that same
   week again, unedited, serves B and gives C 10:00-11:00.
4. **One rollover minute can carry extras past expiring rollover.** An assistant works 09:00-09:35.
   A has 1 rollover minute and buys extras, and B has 60 and a call at 09:05-09:35. A gets the
   block, with 29 minutes of extras. B's 30 minutes are extended.
5. **A call that's shorter than a block is neither served nor extended.** A client with 15
   guaranteed minutes asks for 09:00-09:15, from an assistant who is idle all day. They're told "no
   block fits the client's hours", and the minutes expire.
6. **Planning an unedited week again can charge as much for less work.** A client with 60 guaranteed
   minutes has two blocks of an 80-minute request, and a later block for a 10-minute one. Once the
   two have begun they're charged all 60, and the short request is dropped for "no prepaid minutes
   left". The owner has settled that begun work draws first.

## 2027-01-09, at 6f63807 (a second look at the same code)

One more bug: planning again can take minutes. The bug and the gaps above are still open.

### What I tried
I looked where the last review didn't.
- The time taken by 2,000 random weeks of other shapes (a few large clients, mostly calls, work around
  the clock, large teams), and by about 180 plain office weeks of up to 200 assistants.
- 160,000 small and middling weeks, each planned again until it stopped changing, and then edited.
  All settled. No booked block changed for a request that idle time could have served (checked in
  60,000), and only gap 8 dropped a block with no other block gained.
- Reversing the lists of clients and requests in 100,000 weeks. That changed who was served in three,
  all with work between the usual blocks, for which README.md promises nothing.
- Copying the library into another project as README.md says. It builds, plans again from Stet, and
  proves.
- Time off that ends at a fraction of a second, a byte order mark, a folder as the file, and wrong
  arguments. I found nothing wrong there.

### Bug: planning a plain, crowded week again takes minutes
**Input.** This prints a week of 100 assistants and 4,800 requests, with 30-minute blocks. Everybody
works 09:00-17:00 with no time off, and 20 assistants are trained on each account. Each client has 12
guaranteed hours and buys extras, and asks for 14 one-hour jobs and two half-hour calls.

```python
import json
N, TEAM = 100, 20
hours = [{"days": ["mon", "tue", "wed", "thu", "fri"], "from": "09:00", "to": "17:00"}]
asked, requests = "2027-01-21T12:40:00Z", []
for c in range(3 * N):
    mine = {"client": f"c{c}", "asked_at": asked}
    requests += [dict(mine, id=f"job{c}-{k}", minutes=60) for k in range(14)]
    for k in range(2):
        start = 540 + 5 * ((7 * c + 31 * k) % 84)
        at = lambda m: f"2027-01-{25 + (c + k) % 5}T{m // 60:02}:{m % 60:02}:00Z"
        requests.append(dict(mine, id=f"call{c}-{k}", minutes=30,
                             not_before=at(start), due=at(start + 30)))
print(json.dumps({
    "starts": "2027-01-25", "zone": "UTC", "cutoff": "2027-01-24T00:00:00Z", "requests": requests,
    "assistants": [{"name": f"a{a}", "zone": "UTC", "hours": hours,
                    "trained_on": [f"c{c}" for c in range(3 * N) if (a - c) % N < TEAM]}
                   for a in range(N)],
    "clients": [{"name": f"c{c}", "zone": "UTC", "hours": hours, "buys_extras": True,
                 "balance": [{"kind": "guaranteed", "minutes": 720, "expires": "2027-01-31"}]}
                for c in range(3 * N)]}))
```

Plan it with `--json`. Then add `replan`, with those rotas and `now` at 2027-01-25T08:00:00Z, and
change nothing else.

**The right answer** comes in seconds. The owner's ticket for `replan` (092ed0b) allows "a few seconds
at most" for the usual crowded week of 10,000 requests, and this is half that size. README.md gives
about a second after one rush. It warns of 45 seconds or more only with everybody trained on every
account, or five-minute blocks.

**What it did.** The first plan took 0.7 seconds, and planning again took **193 seconds**, with nothing
else running. The rows below were run up to four at a time, on four cores. The rush is 60 minutes for
c0, asked at `now` and due at 17:00 that day.

| `N` | `TEAM` | Edit, and `now` | First plan | Planning again |
|-|-|-|-|-|
| 100 | 20 | one rush, Monday 10:00 | 0.7 s | 162 s |
| 200 | 5 | one rush, Monday 10:00 | 0.9 s | 28 s |
| 200 | 10 | one rush, Monday 10:00 | 1.7 s | 245 s |
| 200 | 20 | one rush, Wednesday 10:00 | 2.9 s | 201 s |
| 200 | 20 | none, Monday 08:00 | about 3 s | stopped after 9 minutes |

Random weeks do it too. With 40 assistants trained on every account, shifts at odd minutes and 10- or
15-minute blocks, several took from one to over four minutes. One first plan took 82 seconds, for 40
assistants who work around the clock in five-minute blocks.

### More gaps for the owner to decide
README.md or NOTES.md allows each of these, and I ran each. The settings are the last review's, and
assistants work 09:00-17:00.

7. **An hour's call can be served as two assistants in the same half hour.** Ann and Bo are both idle,
   and a client asks for 60 minutes in 09:15-10:15. They get Ann and Bo at 09:30-10:00, and nobody
   before or after. They're charged 60 minutes, and the request is shown as served in full.
8. **An unedited week can lose a booked request, though nothing has begun.** A client with 60
   guaranteed minutes has `inbox` (30) and `travel` (15) booked. They add `call` (30, 14:00-14:30), and
   planning again at 08:00 books all three, with the last 15 minutes for `call`. Planning that again at
   08:10 charges `call` 30 for the same block, and drops `travel` for "no prepaid minutes left". This is
   like gap 6, but it follows from how ties between booked requests are settled. Neither README.md nor
   NOTES.md has it among the ways in which an unedited week changes.
9. **Planning again can move hundreds of booked blocks to sell a few extras.** Take the week above with
   `N` 200 and `TEAM` 5, unedited, at Monday 08:00. It moves 741 of 15,270 booked blocks, and lists
   1,154 changes, to add 37 blocks of extras. Every guarantee was already served. The ticket for
   `replan` complained of 42 changed blocks in 720, which is about the same share.
10. **A rush with no `due` can wait until Friday.** One assistant works Monday to Friday. A guaranteed
    rush of 60 minutes gets Friday 09:00, behind 32 hours of another client's extras that are due on
    Thursday. When planning again, a 30-minute rush that's asked on Monday at 10:00 also gets Friday,
    the first free usual block, though the assistant is idle that Monday at 10:15-10:45.
11. **A call that spans the turn of the week is neither served nor extended, in either week.** The
    agency's zone is America/New_York, and an idle assistant and their client are in Asia/Kolkata. A
    call on Monday 1 February at 10:15-10:45, their time, gets "no block fits the client's hours" in
    both weeks, and the minutes expire.
