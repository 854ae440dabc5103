#!/usr/bin/env python3
"""Assesses dossiers with far more services, changes and offers than any real holiday has.

Each scene builds its own dossier, so it can be read or run without the others.
"""
import json
import os
import subprocess
import sys

COUNT = int(sys.argv[1]) if len(sys.argv) > 1 else 2000


def period(starts, ends):
    """Both ends are hours of the day of departure."""
    return {"starts": f"2027-06-12T{starts:02}:00:00Z", "ends": f"2027-06-12T{ends:02}:00:00Z"}


def notice(service, what, notified="2027-01-01"):
    return {"service": service["id"], "notified": notified, "what": what}


def chain_of_excursions(count):
    """Each service depends on the next, so a loss has to travel the whole list backward."""
    hour = period(8, 9)
    services = [
        {"id": f"s{n}", "kind": "excursion", "price": 100, "places": ["here"], "period": hour}
        for n in range(count)
    ]
    for service, following in zip(services, services[1:]):
        service["depends_on"] = [
            {"service": following["id"], "timing": "any_time", "same_place": True}
        ]
    services[0]["needs"] = [
        {"traveler": "Maya", "feature": "hoist", "must_be": "provided", "confirmed_in": "letter"}
    ]
    return services


def chain_of_journeys_and_stays(count):
    """Journeys and stays take turns, and every stay starts as the journeys end."""
    services = chain_of_excursions(count)
    for journey in services[0::2]:
        journey["kind"] = "travel"
    for stay in services[1::2]:
        stay.update(kind="stay", period=period(9, 19))
    return services


def of_kind(kind, services):
    return [service for service in services if service["kind"] == kind]


def delays(services):
    """Every journey ends late enough to take half of each stay."""
    return [notice(each, {"new_times": period(8, 14)}) for each in of_kind("travel", services)]


def moves_by_a_week(services):
    return [
        notice(service, {"new_times": {
            end: moment.replace("06-12", "06-19") for end, moment in service["period"].items()
        }})
        for service in services
    ]


def dossier_of(services, changes):
    return {
        "assessed_on": "2027-05-01",
        "booking": {
            "reference": "large",
            "currency": "GBP",
            "departure": "2027-06-12",
            "paid": 5000,
            "services": services,
        },
        "terms": {
            "main_services": [],
            "max_shift_minutes": 0,
            "max_downgrade_percent": 0,
            "max_price_increase_percent": 8,
            "cancellation_fee_percent": 100,
        },
        "changes": changes,
    }


def dossier_to_answer(count):
    """The delays give a right to cancel, with 14 days to answer, which ran out in January."""
    services = chain_of_journeys_and_stays(count)
    dossier = dossier_of(services, delays(services))
    dossier["terms"].update(main_services=["travel"], days_to_answer=14)
    return dossier


def offer(number):
    """Every third offer is unknown for the hoist, and every later one has more goodwill."""
    survey = {"facilities": {"hoist": None if number % 3 == 0 else True}}
    substitute = {"worth": 100, "places": ["here"], "survey": survey}
    change = {"service": "s0", "what": {"substitution": substitute}}
    return {"id": f"o{number}", "changes": [change], "goodwill": number / 100}


def run(dossier, *options):
    printed = subprocess.run(
        [os.environ["PROGRAM"], *options],
        input=json.dumps(dossier).encode(),
        stdout=subprocess.PIPE,
        check=True,
    )
    return printed.stdout.decode()


def assess(dossier):
    return json.loads(run(dossier, "--json"))


def total_reduction(dossier):
    return sum(each["price_reduction"] for each in assess(dossier)["services"])


def one_withdrawal_loses_the_whole_chain():
    services = chain_of_excursions(COUNT)
    changes = [
        notice(service, what)
        for service in services
        for what in ({"price_increase": 1}, {"new_times": service["period"]})
    ]
    changes.append(notice(services[-1], "withdrawal", "2027-01-02"))

    assessment = assess(dossier_of(services, changes))
    assert assessment["increases"] == {"total": COUNT, "limit": 8 * COUNT, "is_over_limit": False}
    assert assessment["changes"][-1]["severity"] == "access_lost"
    assert len(assessment["changes"][-1]["loses"]) == COUNT
    assert "travel" not in assessment["options"]
    assert assessment["options"]["cancel"]["is_free"]
    assert assessment["options"]["cancel"]["settlement"]["refund"] == 5000


def late_journeys_take_half_of_every_stay():
    services = chain_of_journeys_and_stays(COUNT)
    options = assess(dossier_of(services, delays(services)))["options"]
    assert options["travel"]["price_reduction"] == 50 * len(of_kind("stay", services))
    assert not options["cancel"]["is_free"]


def moving_everything_takes_nothing_off():
    services = chain_of_journeys_and_stays(COUNT)
    assert total_reduction(dossier_of(services, moves_by_a_week(services))) == 0


def moving_just_the_journeys_loses_everything():
    services = chain_of_journeys_and_stays(COUNT)
    changes = moves_by_a_week(of_kind("travel", services))
    assert total_reduction(dossier_of(services, changes)) == 100 * COUNT


def one_notice_in_the_middle_sets_the_last_day(notified, last_day, is_free):
    dossier = dossier_to_answer(COUNT)
    changes = dossier["changes"]
    changes[len(changes) // 2]["notified"] = notified

    cancel = assess(dossier)["options"]["cancel"]
    assert (cancel["answer_by"], cancel["is_free"]) == (last_day, is_free)
    assert run(dossier).count("     Because ") == (len(changes) if is_free else 0)


def offers_are_ranked_and_lower_the_fee(service_count, offer_count):
    dossier = dossier_to_answer(service_count)
    dossier["offers"] = [offer(number) for number in range(offer_count)]
    opened = [number for number in reversed(range(offer_count)) if number % 3]

    assessment = assess(dossier)
    assert [(each["id"], each["verdict"]) for each in assessment["offers"]] == [
        (f"o{number}", "open") for number in opened
    ] + [(f"o{number}", "unverified") for number in range(0, offer_count, 3)]

    cost = assessment["options"]["travel"]["settlement"]["cost"]
    fee = assessment["options"]["cancel"]["settlement"]["cost"]
    assert round(100 * fee) == 100 * cost - opened[0]

    report = run(dossier)
    assert report.count("  Take offer ") == len(opened)
    assert report.count("Ask about hoist for s0") == offer_count - len(opened)


one_withdrawal_loses_the_whole_chain()
late_journeys_take_half_of_every_stay()
moving_everything_takes_nothing_off()
moving_just_the_journeys_loses_everything()
one_notice_in_the_middle_sets_the_last_day("2027-04-17", last_day="2027-05-01", is_free=True)
one_notice_in_the_middle_sets_the_last_day("2027-04-16", last_day="2027-04-30", is_free=False)
offers_are_ranked_and_lower_the_fee(service_count=COUNT, offer_count=6)
offers_are_ranked_and_lower_the_fee(service_count=2, offer_count=10000)
