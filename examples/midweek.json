{
  "starts": "2027-01-25",
  "zone": "UTC",
  "cutoff": "2027-01-22T17:00:00Z",
  "assistants": [
    {
      "name": "Ann",
      "zone": "UTC",
      "hours": [{"days": ["mon"], "from": "09:00", "to": "12:00"}],
      "trained_on": ["Acme", "Birch", "Cedar"]
    }
  ],
  "clients": [
    {
      "name": "Acme",
      "zone": "UTC",
      "hours": [{"days": ["mon", "tue", "wed", "thu", "fri"], "from": "09:00", "to": "17:00"}],
      "balance": [{"kind": "guaranteed", "minutes": 90, "expires": "2027-01-31"}]
    },
    {
      "name": "Birch",
      "zone": "UTC",
      "hours": [{"days": ["mon", "tue", "wed", "thu", "fri"], "from": "09:00", "to": "17:00"}],
      "balance": [{"kind": "guaranteed", "minutes": 60, "expires": "2027-01-31"}]
    },
    {
      "name": "Cedar",
      "zone": "UTC",
      "hours": [{"days": ["mon", "tue", "wed", "thu", "fri"], "from": "09:00", "to": "17:00"}],
      "balance": [],
      "buys_extras": true
    }
  ],
  "requests": [
    {"id": "travel", "client": "Cedar", "minutes": 120, "asked_at": "2027-01-20T10:00:00Z"},
    {"id": "inbox", "client": "Acme", "minutes": 60, "asked_at": "2027-01-20T10:00:00Z"},
    {"id": "call", "client": "Acme", "minutes": 30, "asked_at": "2027-01-20T10:00:00Z", "not_before": "2027-01-25T09:30:00Z", "due": "2027-01-25T10:00:00Z"},
    {"id": "rush", "client": "Birch", "minutes": 60, "asked_at": "2027-01-25T09:40:00Z", "is_rush": true}
  ],
  "replan": {
    "now": "2027-01-25T09:40:00.000Z",
    "rotas": [
      {
        "assistant": "Ann",
        "assignments": [
          {"start": "2027-01-25T09:00:00.000Z", "end": "2027-01-25T10:00:00.000Z", "client": "Cedar", "request": "travel"},
          {"start": "2027-01-25T10:00:00.000Z", "end": "2027-01-25T11:00:00.000Z", "client": "Acme", "request": "inbox"},
          {"start": "2027-01-25T11:00:00.000Z", "end": "2027-01-25T12:00:00.000Z", "client": "Cedar", "request": "travel"}
        ]
      }
    ]
  }
}
