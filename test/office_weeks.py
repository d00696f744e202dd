#!/usr/bin/env python3
"""Plans plain, crowded office weeks again with the built program, against the clock."""
import random

from driver import HOURS, moment, run

# Each run takes a second or two. This leaves room for a slow machine.
SECONDS_ALLOWED = 30


def make_office_week(assistant_count, team):
    """Returns a crowded week of hour-long jobs and fixed half hours, with `team` trained on each account."""
    clients, requests = [], []
    for n in range(3 * assistant_count):
        clients.append({"name": f"c{n}", "zone": "UTC", "hours": HOURS, "buys_extras": True,
                        "balance": [{"kind": "guaranteed", "minutes": 720, "expires": "2027-01-31"}]})
        theirs = {"client": f"c{n}", "asked_at": moment(-5000)}
        requests += [dict(theirs, id=f"job{n}-{k}", minutes=60) for k in range(14)]
        for k in range(2):
            opens = (n + k) % 5 * 1440 + 540 + 5 * ((7 * n + 31 * k) % 84)
            requests.append(dict(theirs, id=f"fixed{n}-{k}", minutes=30, not_before=moment(opens),
                                 due=moment(opens + 30)))
    assistants = [
        {"name": f"a{at}", "zone": "UTC", "hours": HOURS,
         "trained_on": [f"c{n}" for n in range(len(clients)) if (at - n) % assistant_count < team]}
        for at in range(assistant_count)
    ]
    return {"starts": "2027-01-25", "zone": "UTC", "cutoff": moment(-1440),
            "assistants": assistants, "clients": clients, "requests": requests}


def check_office_week(assistant_count, team, now, has_rush, rollover=0):
    week = make_office_week(assistant_count, team)
    for client in week["clients"]:
        client["balance"].append({"kind": "rollover", "minutes": rollover, "expires": "2027-01-31"})
    first = run(week, SECONDS_ALLOWED)
    week["requests"] += has_rush * [{
        "id": "rush", "client": "c0", "minutes": 60, "asked_at": moment(now),
        "due": moment(now - now % 1440 + 1020), "is_rush": True}]
    again = run(dict(week, replan={"now": moment(now), "rotas": first["rotas"]}), SECONDS_ALLOWED)
    assert sum(each["served"]["guaranteed"] for each in again["outcomes"]) == 720 * len(week["clients"])
    assert not has_rush or again["outcomes"][-1]["unserved"] == 0


def check_undated_rushes():
    """Adds 200 rushes with no `due` on Monday at 10:00, which all have to be done within 24 hours."""
    week = make_office_week(100, 20)
    replan = {"now": moment(600), "rotas": run(week, SECONDS_ALLOWED)["rotas"]}
    week["requests"] += [{"id": f"rush{n}", "client": f"c{n}", "minutes": 60, "asked_at": moment(600),
                          "is_rush": True} for n in range(200)]
    plan = run(dict(week, replan=replan), SECONDS_ALLOWED)
    assert all(each["unserved"] == 0 for each in plan["outcomes"][-200:])
    assert all(work["end"] <= "2027-01-26T10:00:00.000Z" for rota in plan["rotas"]
               for work in rota["assignments"] if work["request"].startswith("rush"))


# Each has its assistants, how many are trained on an account, `now`, and whether a rush is added.
for shape in (100, 20, 480, False), (100, 20, 600, True), (200, 5, 600, True), (200, 10, 600, True), \
        (200, 20, 2 * 1440 + 600, True), (200, 20, 480, False):
    check_office_week(*shape)

# With rollover, booked work does slide along for the last few blocks.
rng = random.Random(4)
for _ in range(6):
    check_office_week(rng.randrange(30, 70), rng.randrange(5, 25), 480 + 60 * rng.randrange(3),
                      has_rush=rng.random() < 0.5, rollover=rng.choice([0, 60, 600]))

check_undated_rushes()
