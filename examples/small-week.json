{
  "starts": "2027-01-25", "zone": "UTC", "cutoff": "2027-01-22T17:00:00Z",
  "assistants": [
    {"name": "Ann", "zone": "UTC", "hours": [{"days": ["mon"], "from": "09:00", "to": "11:00"}],
     "trained_on": ["Acme", "Birch"]}
  ],
  "clients": [
    {"name": "Acme", "zone": "UTC", "hours": [{"days": ["mon"], "from": "09:00", "to": "17:00"}],
     "balance": [{"kind": "guaranteed", "minutes": 60, "expires": "2027-01-31"}],
     "buys_extras": true},
    {"name": "Birch", "zone": "UTC", "hours": [{"days": ["mon"], "from": "09:00", "to": "17:00"}],
     "balance": [{"kind": "rollover", "minutes": 120, "expires": "2027-01-31"}]}
  ],
  "requests": [
    {"id": "inbox", "client": "Acme", "minutes": 90, "asked_at": "2027-01-20T10:00:00Z"},
    {"id": "invoices", "client": "Birch", "minutes": 90, "asked_at": "2027-01-21T10:00:00Z"}
  ]
}
