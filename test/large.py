#!/usr/bin/env python3
"""Assesses dossiers with far more services, changes and offers than any real holiday has."""
import json
import os
import subprocess
import sys

count = int(sys.argv[1]) if len(sys.argv) > 1 else 2000
period = {"starts": "2027-06-12T08:00:00Z", "ends": "2027-06-12T09:00:00Z"}

# Each service depends on the next, so a loss has to travel the whole list backward.
services = [
    {"id": f"s{n}", "kind": "excursion", "price": 100, "places": ["here"], "period": period}
    for n in range(count)
]
for service, following in zip(services, services[1:]):
    service["depends_on"] = [{"service": following["id"], "timing": "any_time", "same_place": True}]
services[0]["needs"] = [
    {"traveler": "Maya", "feature": "hoist", "must_be": "provided", "confirmed_in": "letter"}
]

changes = [
    {"service": service["id"], "notified": "2027-01-01", "what": what}
    for service in services
    for what in ({"price_increase": 1}, {"new_times": period})
]
changes.append({"service": services[-1]["id"], "notified": "2027-01-02", "what": "withdrawal"})

dossier = {
    "assessed_on": "2027-05-01",
    "booking": {
        "reference": "large",
        "currency": "GBP",
        "departure": "2027-06-12",
        "paid": 5000,
        "services": services,
    },
    "terms": {
        "main_services": [],
        "max_shift_minutes": 0,
        "max_downgrade_percent": 0,
        "max_price_increase_percent": 8,
        "cancellation_fee_percent": 100,
    },
    "changes": changes,
}


def run(*options):
    printed = subprocess.run(
        [os.environ["PROGRAM"], *options],
        input=json.dumps(dossier).encode(),
        stdout=subprocess.PIPE,
        check=True,
    )
    return printed.stdout


def assess():
    return json.loads(run("--json"))


assessment = assess()
assert assessment["increases"] == {"total": count, "limit": 8 * count, "is_over_limit": False}
assert assessment["changes"][-1]["severity"] == "access_lost"
assert len(assessment["changes"][-1]["loses"]) == count
assert "travel" not in assessment["options"]
assert assessment["options"]["cancel"]["is_free"]
assert assessment["options"]["cancel"]["settlement"]["refund"] == 5000

# Now every other service is a journey, which ends late enough to take half of each of the stays.
night = {"starts": "2027-06-12T09:00:00Z", "ends": "2027-06-12T19:00:00Z"}
late = {"starts": "2027-06-12T08:00:00Z", "ends": "2027-06-12T14:00:00Z"}
journeys, stays = services[0::2], services[1::2]
for journey in journeys:
    journey["kind"] = "travel"
for stay in stays:
    stay.update(kind="stay", period=night)
dossier["changes"] = [
    {"service": journey["id"], "notified": "2027-01-01", "what": {"new_times": late}}
    for journey in journeys
]

assessment = assess()
assert assessment["options"]["travel"]["price_reduction"] == 50 * len(stays)
assert not assessment["options"]["cancel"]["is_free"]

# If everything moves a week later instead, nothing is taken off. If just the journeys do, every stay
# is over before they end.
delays = dossier["changes"]
for moving, reduction in (services, 0), (journeys, 100 * count):
    dossier["changes"] = [
        {"service": service["id"], "notified": "2027-01-01", "what": {"new_times": {
            end: moment.replace("06-12", "06-19") for end, moment in service["period"].items()
        }}}
        for service in moving
    ]
    assert sum(each["price_reduction"] for each in assess()["services"]) == reduction
dossier["changes"] = delays

# The first delays now give a right to cancel, whose last day is set by one notice in the middle.
dossier["terms"].update(main_services=["travel"], days_to_answer=14)
for notified, last_day, is_free in ("04-17", "05-01", True), ("04-16", "04-30", False):
    dossier["changes"][len(journeys) // 2]["notified"] = f"2027-{notified}"
    cancel = assess()["options"]["cancel"]
    assert (cancel["answer_by"], cancel["is_free"]) == (f"2027-{last_day}", is_free)
    assert run().decode().count("     Because ") == (len(journeys) if is_free else 0)


def offer(number):
    """Every third offer is unknown for the hoist, and every later one has more goodwill."""
    survey = {"facilities": {"hoist": None if number % 3 == 0 else True}}
    substitute = {"worth": 100, "places": ["here"], "survey": survey}
    change = {"service": "s0", "what": {"substitution": substitute}}
    return {"id": f"o{number}", "changes": [change], "goodwill": number / 100}


def check_offers(offer_count):
    dossier["offers"] = [offer(number) for number in range(offer_count)]
    opened = [number for number in reversed(range(offer_count)) if number % 3]
    assessment = assess()
    assert [(each["id"], each["verdict"]) for each in assessment["offers"]] == [
        (f"o{number}", "open") for number in opened
    ] + [(f"o{number}", "unverified") for number in range(0, offer_count, 3)]

    cost = assessment["options"]["travel"]["settlement"]["cost"]
    fee = assessment["options"]["cancel"]["settlement"]["cost"]
    assert round(100 * fee) == 100 * cost - opened[0]

    report = run().decode()
    assert report.count("  Take offer ") == len(opened)
    assert report.count("Ask about hoist for s0") == offer_count - len(opened)


# That holiday is given a few offers, and then just its first two services are given very many.
check_offers(6)
del services[2:], services[1]["depends_on"], dossier["changes"][1:]
check_offers(10000)
