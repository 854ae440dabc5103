#!/usr/bin/env python3
"""Assesses a chain of services far longer than any real holiday, with two changes to each."""
import json
import os
import subprocess
import sys

count = int(sys.argv[1]) if len(sys.argv) > 1 else 2000
period = {"starts": "2027-06-12T08:00:00Z", "ends": "2027-06-12T09:00:00Z"}

# Each service depends on the next, so a loss has to travel the whole list backward.
services = [
    {"id": f"s{n}", "kind": "excursion", "price": 100, "places": ["here"], "period": period}
    for n in range(count)
]
for service, following in zip(services, services[1:]):
    service["depends_on"] = [{"service": following["id"], "timing": "any_time", "same_place": True}]
services[0]["needs"] = [
    {"traveler": "Maya", "feature": "hoist", "must_be": "provided", "confirmed_in": "letter"}
]

changes = [
    {"service": service["id"], "notified": "2027-01-01", "what": what}
    for service in services
    for what in ({"price_increase": 1}, {"new_times": period})
]
changes.append({"service": services[-1]["id"], "notified": "2027-01-02", "what": "withdrawal"})

dossier = {
    "assessed_on": "2027-05-01",
    "booking": {
        "reference": "large",
        "currency": "GBP",
        "departure": "2027-06-12",
        "paid": 5000,
        "services": services,
    },
    "terms": {
        "main_services": [],
        "max_shift_minutes": 0,
        "max_downgrade_percent": 0,
        "max_price_increase_percent": 8,
        "cancellation_fee_percent": 100,
    },
    "changes": changes,
}


def assess():
    printed = subprocess.run(
        [os.environ["PROGRAM"], "--json"],
        input=json.dumps(dossier).encode(),
        stdout=subprocess.PIPE,
        check=True,
    )
    return json.loads(printed.stdout)


assessment = assess()
assert assessment["increases"] == {"total": count, "limit": 8 * count, "is_over_limit": False}
assert assessment["changes"][-1]["severity"] == "access_lost"
assert len(assessment["changes"][-1]["loses"]) == count
assert "travel" not in assessment["options"]
assert assessment["options"]["cancel"]["is_free"]
assert assessment["options"]["cancel"]["settlement"]["refund"] == 5000

# Now every other service is a journey, which ends late enough to take half of each of the stays.
night = {"starts": "2027-06-12T09:00:00Z", "ends": "2027-06-12T19:00:00Z"}
late = {"starts": "2027-06-12T08:00:00Z", "ends": "2027-06-12T14:00:00Z"}
journeys, stays = services[0::2], services[1::2]
for journey in journeys:
    journey["kind"] = "travel"
for stay in stays:
    stay.update(kind="stay", period=night)
dossier["changes"] = [
    {"service": journey["id"], "notified": "2027-01-01", "what": {"new_times": late}}
    for journey in journeys
]

assessment = assess()
assert assessment["options"]["travel"]["price_reduction"] == 50 * len(stays)
assert not assessment["options"]["cancel"]["is_free"]
