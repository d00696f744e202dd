"""What the scripts here share: the week's clock, office hours, and a way to run the built program."""
import json
import os
import subprocess
import time
from datetime import datetime, timedelta, timezone

MONDAY = datetime(2027, 1, 25, tzinfo=timezone.utc)
HOURS = [{"days": ["mon", "tue", "wed", "thu", "fri"], "from": "09:00", "to": "17:00"}]


def moment(minute):
    return (MONDAY + timedelta(minutes=minute)).isoformat()


def minute_of(text):
    return (datetime.fromisoformat(text.replace("Z", "+00:00")) - MONDAY) // timedelta(minutes=1)


def run(week, seconds_allowed=None):
    """Returns the week's plan, and prints how long it took."""
    began = time.monotonic()
    printed = subprocess.run([os.environ["PROGRAM"], "--json"], input=json.dumps(week).encode(),
                             stdout=subprocess.PIPE, check=True, timeout=seconds_allowed).stdout
    print(f"{len(week['requests'])} requests in {time.monotonic() - began:.2f} s")
    return json.loads(printed)
