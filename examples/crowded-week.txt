Assignments
assistant  from              to             client  request
Ann        Mon 25 Jan 09:00  Mon 10:30 GMT  Acme    board-pack
Ann        Mon 25 Jan 10:30  Mon 13:00 GMT  Birch   invoices
Ann        Tue 26 Jan 09:00  Tue 10:00 GMT  Birch   invoices
Ann        Tue 26 Jan 10:00  Tue 12:00 GMT  Acme    inbox
Bayani     Wed 27 Jan 14:00  Wed 17:00 GMT  Acme    inbox
Bayani     Wed 27 Jan 17:00  Wed 18:00 GMT  Cedar   travel

Requests, in minutes
request     client  guaranteed  rollover  extra  unserved  why
inbox       Acme           300         0      0         0
board-pack  Acme            90         0      0         0
invoices    Birch          120        90      0       210  agency full
travel      Cedar           30         0     30        60  agency full

Accounts, in minutes
client  spent  extra  expired  balance  of which extended
Acme      390      0      210        0
Birch     210      0        0      210  210 rollover until 2027-02-28
Cedar      30     30        0        0
