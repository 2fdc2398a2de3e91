#!/usr/bin/env python3
"""Takes the best offers of cover on the random nights of model.py, and looks at the reports around each."""
import sys
from collections import Counter

sys.dont_write_bytecode = True
from model import ZONE, Night, entered_nights
from service import call, minutes_in, running, times


def check_taking(offer):
    """Returns what the offer saves by the server's own report, in which no wing may get shorter."""
    def reported():
        report = call("GET", f"/shortages?from={offer['starts_at']}&to={offer['ends_at']}")
        return Counter({(wing["wing_id"], m): each["missing"] for wing in report["wings"]
                        for each in wing["periods"] for m in minutes_in(each)})

    before = reported()
    body = {name: offer[name] for name in ("wing_id", "starts_at", "ends_at")}
    move = call("POST", f"/shifts/{offer['shift_id']}/moves", {**body, "only_if_safe": True})
    after = reported()
    assert not after - before
    call("DELETE", f"/departures/{move['id']}")
    return sum((before - after).values())


def check_offers(absent, asked, minutes):
    """An offer is safe whether or not the absence is recorded, and saves what it says once it is."""
    offers = call("GET", f"/shifts/{absent['id']}/cover?{asked}")["offers"][:2]
    for offer in offers:
        check_taking(offer)
        absence = call("POST", f"/shifts/{absent['id']}/absences", times(minutes[0], minutes[-1] + 1))
        assert check_taking(offer) == offer["staff_minutes_saved"]
        call("DELETE", f"/departures/{absence['id']}")
    return len(offers)


with running(ZONE):
    taken = sum(check_offers(shift, asked, minutes) for night in entered_nights(Night)
                for shift, asked, minutes, _ in night.questions_around_corrections() if minutes)

print(taken, "offers were taken")
assert taken > 50
