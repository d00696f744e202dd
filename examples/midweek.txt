Assignments
assistant  from              to             client  request
Ann        Mon 25 Jan 09:00  Mon 10:00 UTC  Cedar   travel
Ann        Mon 25 Jan 10:00  Mon 11:00 UTC  Acme    inbox
Ann        Mon 25 Jan 11:00  Mon 12:00 UTC  Birch   rush

Requests, in minutes
request  client  guaranteed  rollover  extra  unserved  why
travel   Cedar            0         0     60        60  agency full
inbox    Acme            60         0      0         0
call     Acme             0         0      0        30  agency full
rush     Birch           60         0      0         0

Accounts, in minutes
client  spent  extra  expired  balance  of which extended
Acme       60      0        0       30  30 guaranteed until 2027-02-28
Birch      60      0        0        0
Cedar       0     60        0        0

Changes
change   assistant  from              to             client  request
dropped  Ann        Mon 25 Jan 11:00  Mon 12:00 UTC  Cedar   travel
added    Ann        Mon 25 Jan 11:00  Mon 12:00 UTC  Birch   rush
