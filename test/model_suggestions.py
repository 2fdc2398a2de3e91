#!/usr/bin/env python3
"""Compares the suggested breaks and cover with the plain model, on the random nights of model.py.

Each night is compared as it was entered, and again after its records are corrected and deleted.
"""
import sys
from collections import Counter

sys.dont_write_bytecode = True
from model import ZONE, Departure, Night, by_minute, entered_nights, runs
from service import call, minutes_in, running, times

suggested = Counter()


class SuggestedNight(Night):
    def check_suggestions(self, shift, asked, minutes, length):
        if minutes:
            self.check_breaks(shift, asked, minutes, length)
            self.check_cover(shift, asked, minutes)
        else:
            call("GET", f"/shifts/{shift['id']}/cover?{asked}", status=409)

    def check_breaks(self, shift, asked, minutes, length):
        reply = call("GET", f"/shifts/{shift['id']}/break-times?{asked}&minutes={length}")
        safe = [m for m in minutes if self.wing_of(shift, m) and self.can_spare(shift, m)]
        openings = [run for run in runs(safe) if len(run) >= length]
        assert [minutes_in(each) for each in reply["openings"]] == openings

        starts = [m for run in openings for m in run if m + length <= run.stop]
        twice_middle = shift["minutes"].start + shift["minutes"].stop
        best = min(starts, key=lambda m: abs(2 * m + length - twice_middle), default=None)
        assert reply["best"] == (best and times(best, best + length))
        suggested.update(openings=len(openings))

    def check_cover(self, absent, asked, minutes):
        reply = call("GET", f"/shifts/{absent['id']}/cover?{asked}")
        absent["departures"]["absence"] = Departure("absence", minutes)
        due = {m: self.posting_of(absent, m) for m in minutes}
        gaps = [(due[m], m, missing) for m in due if (missing := self.missing(due[m], m)) != 0]
        assert gaps == [(gap["wing_id"], m, missing) for gap in reply["gaps"] for m, missing in by_minute([gap])]
        assert reply["staff_minutes_short"] == sum(missing or 0 for _, _, missing in gaps)

        expected, lacking = [], {m: self.shortfalls(due[m], m) for m in due}
        for shift in self.shifts:
            for wing in self.wings:
                saved = {m: self.saved_by(shift, wing, m, lacking[m]) for m in due if due[m] == wing}
                for run in runs([m for m in saved if saved[m] is not None]):
                    expected.append({"person_id": shift["person"], "shift_id": shift["id"], "wing_id": wing,
                                     **times(run.start, run.stop),
                                     "staff_minutes_saved": sum(saved[m] for m in run)})
        del absent["departures"]["absence"]

        offers = reply["offers"]
        assert len(offers) == len(expected) and all(offer in offers for offer in expected)
        assert offers == sorted(offers, key=lambda offer: (-offer["staff_minutes_saved"], -len(minutes_in(offer))))
        suggested.update(offers=len(offers))

    def saved_by(self, shift, wing, minute, before):
        """Returns what a move of one minute saves from those shortfalls, or None if it's unsafe or no help."""
        if self.wing_of(shift, minute) in (None, wing) or before is None:
            return None
        after = self.supposing(shift, wing, minute, lambda: self.shortfalls(wing, minute))
        return max(before) - max(after) if after != before and self.can_spare(shift, minute) else None


with running(ZONE):
    for night in entered_nights(SuggestedNight):
        for question in night.questions_around_corrections():
            night.check_suggestions(*question)

print(dict(suggested))
assert suggested["openings"] > 50 and suggested["offers"] > 50
