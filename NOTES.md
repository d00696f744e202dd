# Notes

## Open questions about the spec
- **What is "in time"?** The spec gives no notice period, so each week has a `cutoff` that the
  agency sets. A request is in time if it was asked at or before it.
- **How long is an extension?** Until 28 days after the planned week's last day, unless the week
  gives another `extension_days`.
- **Are guaranteed minutes extended too?** The spec extends rollover, but also says that no prepaid
  minutes are lost. So guaranteed minutes that the agency couldn't serve are extended as well.
- **Which minutes pay?** Guaranteed before rollover, in the spec's order of serving. So a client
  who asks for less than their guarantee lets their rollover run out. The exception is minutes that
  were extended, which pay first, or they would run out behind next month's guarantee.
- **Does a rush request jump the tiers?** No. It goes first among guaranteed work, among rollover
  or among extras, so that a rush extra can't displace anybody's guarantee.
- **Can a client game an extension?** One who asks in time for their whole balance, due within an
  hour, gets the unserved part extended. The spec's promise has no exception, so there's none here.

## Rules that must always hold
1. No assistant's minute is given to two clients.
2. Paid extras never displace guaranteed hours that the same assistant could serve.
3. A client who asked in time never loses prepaid minutes because the agency was full.
4. I only get whole blocks, in my business day, before my deadline, from an assistant who is at
   work and trained on my account.
5. I'm never charged for more than I asked for, or for extras that I didn't agree to, or for extras
   while I have prepaid minutes.
6. Every minute of my balance is accounted for: it's spent, kept, extended or expired.
