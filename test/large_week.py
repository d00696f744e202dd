#!/usr/bin/env python3
"""Plans large, crowded weeks with the built program, and checks the spec's three rules on them.

One keeps to the usual blocks. In the second, dates fall on any minute, and a tenth of the requests
fill their dates. In the third, a thousand requests have to take time back from extras.
The first two are also edited on Wednesday and planned again. Last, the crowded week is planned
with rollover that outlasts it, with and without caps.

usage: large_week.py [ASSISTANTS CLIENTS REQUESTS TRAINED_PER_CLIENT]
"""
import random
import sys
from collections import Counter, defaultdict

from driver import HOURS, minute_of, moment, run

BLOCK = 30
# Each zone's offset in minutes during that week.
ZONES = {"Europe/London": 0, "Europe/Berlin": 60, "Asia/Kolkata": 330, "America/New_York": -300}


def block_starts(zone):
    return {day * 1440 + at - ZONES[zone] for day in range(5) for at in range(540, 1020, BLOCK)}


# A set of the week's minutes is a number, with a bit for each.
def minutes(start, end):
    return (1 << end) - (1 << start) if start < end else 0


def office_hours(zone):
    return sum(minutes(at, at + BLOCK) for at in block_starts(zone))


def starts_in(time):
    """Returns the minutes at which a whole block of this time begins."""
    length = 1
    while length < BLOCK:
        step = min(length, BLOCK - length)
        time &= time >> step
        length += step
    return time


def make_week(is_any_minute, assistant_count, client_count, request_count, trained_per_client):
    rng = random.Random(1)
    zones = list(ZONES)
    assistants = [
        {"name": f"a{n}", "zone": rng.choice(zones), "hours": HOURS, "trained_on": []}
        for n in range(assistant_count)
    ]
    clients = []
    for n in range(client_count):
        balance = [
            {"kind": kind, "minutes": rng.randrange(500), "expires": "2027-01-31"}
            for kind in ("guaranteed", "rollover")
        ]
        clients.append({"name": f"c{n}", "zone": rng.choice(zones), "hours": HOURS,
                        "balance": balance, "buys_extras": rng.random() < 0.5})
        for assistant in rng.sample(assistants, trained_per_client):
            assistant["trained_on"].append(f"c{n}")
    requests = []
    for n in range(request_count):
        opens = rng.randrange(4 * 1440)
        requests.append({
            "id": f"r{n}", "client": rng.choice(clients)["name"], "minutes": rng.randrange(10, 240),
            "asked_at": moment(-rng.randrange(5 * 1440)), "not_before": moment(opens),
            "due": moment(opens + rng.randrange(120, 4 * 1440)), "is_rush": rng.random() < 0.1,
        })
    zone_of = {client["name"]: client["zone"] for client in clients}
    for n, request in enumerate(requests):
        opens, due = minute_of(request["not_before"]), minute_of(request["due"])
        if not is_any_minute:
            opens, due = opens + -opens % BLOCK, due - due % BLOCK
        elif n % 10 == 0:
            request["minutes"] = rng.choice([30, 60, 90])
            opens = rng.randrange(5) * 1440 + rng.randrange(540, 930) - ZONES[zone_of[request["client"]]]
            due = opens + request["minutes"]
        request.update(not_before=moment(opens), due=moment(due))
    return {"starts": "2027-01-25", "zone": "UTC", "cutoff": moment(-1440),
            "assistants": assistants, "clients": clients, "requests": requests}


def make_reclaimed_week(count):
    """Returns copies of a morning in which extras get a block after guaranteed work was refused."""
    week = make_week(True, 0, 0, 0, 0)
    for n in range(count):
        for name, to in ("ann", "10:20"), ("bo", "10:00"):
            week["assistants"].append({
                "name": f"{name}{n}", "zone": "Europe/London", "trained_on": [f"acme{n}", f"cedar{n}"],
                "hours": [{"days": ["mon"], "from": "08:50", "to": to}]})
        for name, prepaid in ("acme", 45), ("cedar", 30):
            week["clients"].append({
                "name": f"{name}{n}", "zone": "Europe/London", "hours": HOURS, "buys_extras": True,
                "balance": [{"kind": "guaranteed", "minutes": prepaid, "expires": "2027-01-31"}]})
        asks = [("cedar", 60, 570, 690), ("acme", 30, 580, 620), ("acme", 15, 540, 650)]
        for at, (name, wanted, opens, due) in enumerate(asks):
            week["requests"].append({
                "id": f"{name}{n}-{at}", "client": f"{name}{n}", "minutes": wanted,
                "asked_at": moment(at - 2000), "not_before": moment(opens), "due": moment(due)})
    return week


def blocks_of(assistant, work):
    return {(assistant, at, work["request"])
            for at in range(minute_of(work["start"]), minute_of(work["end"]), BLOCK)}


def blocks_in(rotas):
    return {block for rota in rotas for work in rota["assignments"]
            for block in blocks_of(rota["assistant"], work)}


def edit_week(week, plan, now):
    """Adds rushes, cancels a twentieth of the later requests, and sends ten assistants home."""
    rng = random.Random(2)
    requests = [each for each in week["requests"]
                if minute_of(each["not_before"]) < now or rng.random() > 0.05]
    for n in range(200):
        opens = now + rng.randrange(48) * BLOCK
        requests.append({
            "id": f"rush{n}", "client": rng.choice(week["clients"])["name"], "minutes": 60,
            "asked_at": moment(now), "not_before": moment(opens), "due": moment(opens + 600),
            "is_rush": True})
    time_off = [{"start": moment(now - 120), "end": moment(now + 1440)}]
    assistants = [dict(each, time_off=time_off * (n < 10)) for n, each in enumerate(week["assistants"])]
    return dict(week, assistants=assistants, requests=requests,
                replan={"now": moment(now), "rotas": plan["rotas"]})


def check_changes(week, plan, now):
    before, after = blocks_in(week["replan"]["rotas"]), blocks_in(plan["rotas"])
    ill = {each["name"] for each in week["assistants"] if each["time_off"]}
    begun = {(assistant, at, name) for assistant, at, name in before
             if at < now and not (assistant in ill and at + BLOCK > now - 120)}
    assert {block for block in after if block[1] < now} == begun
    for change, blocks in ("dropped", before - after), ("added", after - before):
        listed = [block for each in plan["changes"] if each["change"] == change
                  for block in blocks_of(each["assistant"], each)]
        assert sorted(listed) == sorted(blocks), change


def check(week, plan, is_any_minute, now=0):
    requests = {request["id"]: request for request in week["requests"]}
    outcomes = {outcome["request"]: outcome for outcome in plan["outcomes"]}
    is_open = {client["name"]: office_hours(client["zone"]) for client in week["clients"]}
    at_work = {each["name"]: office_hours(each["zone"]) for each in week["assistants"]}
    trained = defaultdict(set)
    for assistant in week["assistants"]:
        for off in assistant.get("time_off", []):
            at_work[assistant["name"]] &= ~minutes(minute_of(off["start"]), minute_of(off["end"]))
        for name in assistant["trained_on"]:
            trained[name].add(assistant["name"])
    allowed = {}
    for name, request in requests.items():
        opens, due = minute_of(request["not_before"]), minute_of(request["due"])
        allowed[name] = is_open[request["client"]] & minutes(opens, due)

    # No assistant's minute is given to two clients.
    holders, busy, covered = {}, Counter(), Counter()
    for rota in plan["rotas"]:
        assistant = rota["assistant"]
        for each in rota["assignments"]:
            assert assistant in trained[each["client"]], each
            for at in range(minute_of(each["start"]), minute_of(each["end"]), BLOCK):
                block = minutes(at, at + BLOCK)
                assert at + BLOCK <= minute_of(each["end"]) and (is_any_minute or at % BLOCK == 0), each
                assert block & at_work[assistant] & allowed[each["request"]] == block, each
                assert not block & busy[assistant], each
                busy[assistant] |= block
                holders[assistant, at] = each["request"]
    held = Counter(holders.values())

    # A request that fills its dates has one assistant at a time, so it has no use for that time again.
    for (_, at), name in holders.items():
        request = requests[name]
        if minute_of(request["due"]) - minute_of(request["not_before"]) == request["minutes"]:
            assert not minutes(at, at + BLOCK) & covered[name], f"{name} has two at once"
            covered[name] |= minutes(at, at + BLOCK)

    # Nobody can claim time that has passed or begun.
    for assistant, at in [(name, now - BLOCK) for name in at_work] + list(holders):
        if at < now:
            at_work[assistant] &= ~minutes(0, at + BLOCK)

    guaranteed_left, would_serve = Counter(), Counter()
    for client in week["clients"]:
        guaranteed_left[client["name"]] = client["balance"][0]["minutes"]
    for name, outcome in outcomes.items():
        request, served = requests[name], sum(outcome["served"].values())
        assert held[name] == -(-served // BLOCK), outcome
        guaranteed_left[request["client"]] -= outcome["served"]["guaranteed"]
        is_owed = minute_of(request["asked_at"]) <= minute_of(week["cutoff"]) and starts_in(allowed[name])
        would_serve[request["client"]] += request["minutes"] if is_owed else served

    # A request's blocks are alike, so it can give up any of those beyond its guarantee's number.
    # These are the starts at which a new block would cost somebody more than that.
    costly_starts, previous = Counter(), {}
    for (assistant, at), name in holders.items():
        can_spare = held[name] + outcomes[name]["served"]["guaranteed"] // -BLOCK
        if can_spare == 0:
            costly_starts[assistant] |= minutes(at - BLOCK + 1, at + BLOCK)
        elif can_spare == 1 and (assistant, name) in previous:
            costly_starts[assistant] |= minutes(at - BLOCK + 1, previous[assistant, name] + BLOCK)
        previous[assistant, name] = at

    # Unserved guaranteed work fits in no time that's idle or a lower tier's, at any minute.
    waiting = [name for name, outcome in outcomes.items()
               if outcome["unserved"] and guaranteed_left[outcome["client"]]]
    assert waiting, "the week should be crowded"
    for name in waiting:
        for assistant in trained[requests[name]["client"]]:
            starts = starts_in(allowed[name] & at_work[assistant] & ~covered[name])
            assert not starts & ~costly_starts[assistant], f"{name} could use {assistant}"

    # With only the usual blocks, no chain of moves leads it to such a block either.
    reached = set(waiting)
    while waiting and not is_any_minute:
        name = waiting.pop()
        assert held[name] == -(-outcomes[name]["served"]["guaranteed"] // BLOCK), name
        for assistant in trained[requests[name]["client"]]:
            usable = allowed[name] & at_work[assistant] & ~covered[name]
            for at in (at for at in range(0, usable.bit_length(), BLOCK) if usable >> at & 1):
                holder = holders.get((assistant, at))
                assert holder, f"{name} could use {assistant} at {moment(at)}"
                if holder not in reached:
                    reached.add(holder)
                    waiting.append(holder)

    # A client loses only the minutes that an agency with endless staff wouldn't have used.
    for client, account in zip(week["clients"], plan["accounts"]):
        prepaid = sum(lot["minutes"] for lot in client["balance"])
        totals = {key: sum(lot["minutes"] for lot in lots)
                  for key, lots in account["statement"].items()}
        assert totals["expired"] == max(prepaid - would_serve[client["name"]], 0), account
        assert totals["spent"] + totals["balance"] + totals["expired"] == prepaid, account


def check_caps(week):
    rng = random.Random(3)
    for client in week["clients"]:
        client["balance"] += [
            {"kind": "rollover", "minutes": rng.randrange(40), "expires": f"2027-03-{day:02}"}
            for day in rng.sample(range(1, 32), 20)]
    free = run(week)
    for client in week["clients"]:
        client["rollover_cap"] = rng.randrange(400)
    plan = run(week)
    assert (plan["rotas"], plan["outcomes"]) == (free["rotas"], free["outcomes"])

    def total(account, key):
        return sum(lot["minutes"] for lot in account["statement"][key])

    for client, before, after in zip(week["clients"], free["accounts"], plan["accounts"]):
        # Only rollover outlasts this week, unless it's extended.
        taken = max(total(before, "balance") - total(before, "extended") - client["rollover_cap"], 0)
        for key, change in ("spent", 0), ("extended", 0), ("expired", taken), ("balance", -taken):
            assert total(after, key) == total(before, key) + change, after


for is_any_minute in False, True:
    week = make_week(is_any_minute, *([int(word) for word in sys.argv[1:]] or [200, 2000, 10000, 5]))
    plan = run(week)
    check(week, plan, is_any_minute)

    wednesday = 2 * 1440 + 720
    week = edit_week(week, plan, wednesday)
    plan = run(week)
    check(week, plan, is_any_minute, wednesday)
    check_changes(week, plan, wednesday)

served = [outcome["served"] for outcome in run(make_reclaimed_week(1000))["outcomes"]]
assert served == [{"guaranteed": each, "rollover": 0, "extra": 0} for each in (30, 30, 15)] * 1000

check_caps(make_week(False, 200, 2000, 10000, 5))
