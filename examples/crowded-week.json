{
  "starts": "2027-01-25",
  "zone": "Europe/London",
  "cutoff": "2027-01-22T17:00:00Z",
  "assistants": [
    {
      "name": "Ann",
      "zone": "Europe/London",
      "hours": [{"days": ["mon", "tue"], "from": "09:00", "to": "13:00"}],
      "time_off": [{"start": "2027-01-26T12:00:00Z", "end": "2027-01-26T13:00:00Z"}],
      "trained_on": ["Acme", "Birch", "Cedar"]
    },
    {
      "name": "Bayani",
      "zone": "Asia/Manila",
      "hours": [{"days": ["wed"], "from": "22:00", "to": "02:00"}],
      "trained_on": ["Acme", "Cedar"]
    }
  ],
  "clients": [
    {
      "name": "Acme",
      "zone": "Europe/London",
      "hours": [{"days": ["mon", "tue", "wed", "thu", "fri"], "from": "09:00", "to": "17:00"}],
      "balance": [{"kind": "guaranteed", "minutes": 600, "expires": "2027-01-31"}]
    },
    {
      "name": "Birch",
      "zone": "Europe/Berlin",
      "hours": [{"days": ["mon", "tue", "wed", "thu", "fri"], "from": "09:00", "to": "17:00"}],
      "balance": [
        {"kind": "guaranteed", "minutes": 120, "expires": "2027-01-31"},
        {"kind": "rollover", "minutes": 300, "expires": "2027-01-31"}
      ]
    },
    {
      "name": "Cedar",
      "zone": "America/New_York",
      "hours": [{"days": ["mon", "tue", "wed", "thu", "fri"], "from": "09:00", "to": "17:00"}],
      "balance": [{"kind": "guaranteed", "minutes": 30, "expires": "2027-02-28"}],
      "buys_extras": true
    }
  ],
  "requests": [
    {"id": "inbox", "client": "Acme", "minutes": 300, "asked_at": "2027-01-20T10:00:00Z"},
    {
      "id": "board-pack",
      "client": "Acme",
      "minutes": 90,
      "asked_at": "2027-01-24T19:00:00Z",
      "due": "2027-01-25T12:00:00Z",
      "is_rush": true
    },
    {"id": "invoices", "client": "Birch", "minutes": 420, "asked_at": "2027-01-21T08:00:00Z"},
    {
      "id": "travel",
      "client": "Cedar",
      "minutes": 120,
      "asked_at": "2027-01-22T15:00:00Z",
      "not_before": "2027-01-27T09:00:00-05:00"
    }
  ]
}
