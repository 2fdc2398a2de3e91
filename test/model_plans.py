#!/usr/bin/env python3
"""Proposes, edits and takes break plans on random nights, and compares them with a plain model.

The model is written from the rules in NOTES.md. It tries every time and helper in order, by recording
each in a copy of the night. A taken plan's breaks and reliefs are then corrected and deleted.
"""
import copy
import random
import re
import sys
from collections import Counter
from datetime import date, timedelta

sys.dont_write_bytecode = True
from model import GRADES, ZONE, Night, query, runs
from service import call, minutes_in, running, times

planned, followed, deleted = Counter(), Counter(), Counter()


class PlannedNight(Night):
    """Shifts reach about an hour past the crowded minutes, so a first or last hour often ends in them."""

    def add_person(self):
        rng = self.rng
        name = f"Person {len(self.shifts)}"
        person = call("POST", "/people", {"name": name, "role": "aide"})["id"]
        held = {}
        for grade in rng.sample(GRADES, rng.randint(1, 2)):
            terms = self.some_terms(grade)
            held[call("POST", f"/people/{person}/qualifications", terms)["id"]] = terms

        start, end = self.minutes.start - rng.choice([70, 60, 50]), self.minutes.stop + rng.choice([70, 60, 50])
        handover = rng.choice(self.minutes[1:])
        for minutes in [range(start, end)] if rng.random() < 0.8 else [range(start, handover), range(handover, end)]:
            wing = rng.choice(list(self.wings))
            body = {"person_id": person, "wing_id": wing, **times(minutes.start, minutes.stop)}
            shift = {"id": call("POST", "/shifts", body)["id"], "person": person, "name": name, "wing": wing,
                     "minutes": minutes, "held": held, "departures": {}, "breaks": []}
            self.shifts.append(shift)
            for _ in range(rng.randint(0, 2)):
                first = rng.choice([m for m in self.minutes if m in minutes])
                part = range(first, min(first + rng.choice([1, 2, 4, 30]), minutes.stop))
                self.post(shift, rng.choice(["breaks", "moves", "moves", "absences"]), part)
            if rng.random() < 0.08:
                for _ in range(rng.choice([98, 99, 100]) - len(shift["departures"])):
                    self.post(shift, "absences", minutes[:1])

    def post(self, shift, kind, part):
        wing = self.rng.choice(list(self.wings)) if kind == "moves" else None
        call("POST", f"/shifts/{shift['id']}/{kind}",
             times(part.start, part.stop) | ({"wing_id": wing} if wing else {}))
        shift["departures"][len(shift["departures"])] = (part, wing)
        shift["breaks"] += [len(part)] * (kind == "breaks")

    # The model. An item is a shift's id, some minutes, and None or a helper's shift id and a wing.

    def shift(self, shift_id):
        return next((shift for shift in self.shifts if shift["id"] == shift_id), None)

    def copied(self):
        other = copy.copy(self)
        other.shifts = [shift | {"departures": dict(shift["departures"])} for shift in self.shifts]
        return other

    def has_clash(self, items):
        busy = Counter((self.shift(shift_id)["person"], m) for item in items for shift_id, _ in steps_of(item)
                       if self.shift(shift_id) for m in item[1])
        return any(count > 1 for count in busy.values())

    def record(self, item):
        """Returns why the item is refused, or else records it."""
        resting, part = self.shift(item[0]), item[1]
        if not resting:
            return "unknown"
        if any(length >= len(part) for length in resting["breaks"]):
            return "has_break"
        for shift_id, wing in steps_of(item):
            shift = self.shift(shift_id)
            if not shift:
                return "unknown"
            if any(m not in shift["minutes"] for m in part):
                return "outside"
            if not all(self.can_go(shift, wing, m) for m in part):
                return "unsafe"
            if len(shift["departures"]) == 100:
                return "full"
            shift["departures"][len(shift["departures"])] = (part, wing)
        resting["breaks"] = resting["breaks"] + [len(part)]
        return None

    def plan(self, window, length, min_shift):
        owed = [shift for shift in self.shifts if any(self.wing_of(shift, m) for m in window)
                and len(shift["minutes"]) >= min_shift and not any(had >= length for had in shift["breaks"])]
        so_far, items, unplaced = self.copied(), [], []
        for shift_id in [shift["id"] for shift in sorted(owed, key=lambda s: (s["minutes"].stop, s["id"]))]:
            shift = so_far.shift(shift_id)
            parts = [part for part in (range(m, m + length) for m in window)
                     if all(m in window and m in shift["minutes"][60:-60] and so_far.wing_of(shift, m) for m in part)]
            choices = [(shift_id, part, None) for part in parts] + [
                (shift_id, part, (helper, so_far.posting_of(shift, part.start)))
                for part in parts for helper in sorted(other["id"] for other in self.shifts)]
            item = next((item for item in choices
                         if not self.has_clash(items + [item]) and not so_far.copied().record(item)), None)
            if item:
                so_far.record(item)
                items.append(item)
            else:
                unplaced.append((shift_id, "no_cover" if parts else "no_time"))
        return items, unplaced

    # Comparing

    def named(self, shift_id):
        return {"shift_id": shift_id} | ({"name": self.shift(shift_id)["name"]} if self.shift(shift_id) else {})

    def shown(self, items):
        return [self.named(shift_id) | times(part.start, part.stop)
                | {"relief": relief and self.named(relief[0]) | {"wing_id": relief[1]}}
                for shift_id, part, relief in items]

    def check_proposal(self):
        rng = self.rng
        window = rng.choice([self.minutes, self.minutes, self.some_part(self.minutes)])
        length, min_shift = rng.randint(1, 6), rng.choice([0, 0, 150])
        items, unplaced = self.plan(window, length, min_shift)
        assert call("GET", f"/break-plan?{query(window)}&minutes={length}&min_shift_minutes={min_shift}") == {
            "breaks": self.shown(items),
            "unplaced": [self.named(shift_id) | {"reason": reason} for shift_id, reason in unplaced]}
        planned.update(["relieved" if relief else "alone" for _, _, relief in items] + [why for _, why in unplaced])
        return items

    def some_edit(self, items):
        rng = self.rng
        ids = [shift["id"] for shift in self.shifts] + [0]
        first = rng.choice(self.minutes)
        relief = rng.choice([None, (rng.choice(ids), rng.choice(list(self.wings)))])
        edited = items + [(rng.choice(ids), range(first, first + rng.randint(1, 8)), relief)]
        return rng.sample(edited, rng.randint(1, len(edited)))

    def check_taking_plan(self, items):
        """Returns the night as it is afterward, and the new records."""
        body, after = {"breaks": self.shown(items)}, self.copied()
        refusals = ((item[0], why) for item in items if (why := after.record(item)))
        shift_id, why = (None, "clash") if self.has_clash(items) else next(refusals, (None, None))
        reply = call("POST", "/break-plan", body, {None: 201, "clash": 400, "unknown": 404}.get(why, 409))
        planned[why or "taken"] += 1
        if why in ("has_break", "unsafe"):
            assert reply["code"] == why and re.findall(r"\d+", reply["error"]) == [str(shift_id)]
        if why in ("outside", "full"):
            assert {"outside": "inside it", "full": "at most 100"}[why] in reply["error"]
        if why:
            return None, []

        records = reply["departures"]
        assert [(each["shift_id"], each.get("wing_id"), each["kind"], minutes_in(each)) for each in records] == [
            (shift_id, wing, "move" if wing else "break", item[1]) for item in items for shift_id, wing in steps_of(item)]
        after.check_report(self.minutes)
        assert not after.all_shortfalls() - self.all_shortfalls()
        assert all(after.wing_of(after.shift(shift_id), m) == wing
                   for item in items for shift_id, wing in steps_of(item) for m in item[1])
        is_relieved = [bool(item[2]) and not wing for item in items for _, wing in steps_of(item)]
        assert {i: each["relief_id"] for i, each in enumerate(records) if "relief_id" in each} == {
            i: records[i - 1]["id"] for i in range(len(records)) if is_relieved[i]}
        return after, records

    def places_of(self, records):
        """Returns the shift's id and the model's key for each of the latest records, by the record's id."""
        return {each["id"]: (each["shift_id"], len(self.shift(each["shift_id"])["departures"])
                             - sum(later["shift_id"] == each["shift_id"] for later in records[i:]))
                for i, each in enumerate(records)}

    def part_at(self, place):
        shift_id, key = place
        return self.shift(shift_id)["departures"][key][0]

    def retimed(self, places, part):
        other = self.copied()
        for shift_id, key in places:
            departures = other.shift(shift_id)["departures"]
            departures[key] = (part, departures[key][1])
        return other

    def unsafe_minutes(self, place, part):
        shift_id, key = place
        return {m for m in set(self.part_at(place)) ^ set(part)
                if not self.can_correct(self.shift(shift_id), key, part, m)}

    def check_correcting(self, record_id, places):
        """Corrects the record, which is at the first place. One at a second place should follow it."""
        path = f"/departures/{record_id}"
        part, changes = self.some_change(self.part_at(places[0]))
        if not part or any(m not in self.shift(shift_id)["minutes"] for shift_id, _ in places for m in part):
            call("PATCH", path, changes, 409 if part else 400)
            return

        each_unsafe = [self.retimed(set(places) - {place}, part).unsafe_minutes(place, part) for place in places]
        unsafe = sorted(set().union(*each_unsafe))
        if unsafe:
            assert call("PATCH", path, changes | {"only_if_safe": True}, 409)["code"] == "unsafe"
        reply = call("PATCH", path, changes | {"only_if_safe": not unsafe})
        assert [minutes_in(each) for each in reply["unsafe_times"]] == runs(unsafe)

        after = self.retimed(places, part)
        assert unsafe or not after.all_shortfalls() - self.all_shortfalls()
        self.shifts = after.shifts
        followed[tuple(map(bool, each_unsafe))] += 1

    def check_reliefs(self, records):
        places = self.places_of(records)
        pairs = [(each["id"], each["relief_id"]) for each in records if "relief_id" in each]
        for rest, move in pairs * 6:
            changed = self.rng.choice([[rest, move], [rest, move], [move]])
            self.check_correcting(changed[0], [places[each] for each in changed])
        if pairs:
            self.check_report(self.minutes)

        for each in self.rng.sample(records, len(records)):
            self.check_deleting(each, places)

    def forget(self, place):
        shift_id, key = place
        del self.shift(shift_id)["departures"][key]

    def check_deleting(self, record, places):
        """`places` has the records that are left, and loses those that go."""
        call("DELETE", f"/departures/{record['id']}", None, 204 if record["id"] in places else 404)
        if record["id"] not in places:
            return
        relief = record.get("relief_id")
        if relief not in places:
            return self.forget(places.pop(record["id"]))

        before = self.all_shortfalls()
        self.forget(places.pop(record["id"]))
        is_needed = self.unsafe_minutes(places[relief], range(0))
        if not is_needed:
            self.forget(places.pop(relief))
        self.check_report(self.minutes)
        assert not self.all_shortfalls() - before
        deleted["alone" if is_needed else "with its relief"] += 1

    def check_plans(self):
        items = self.check_proposal()
        for attempt in [self.some_edit(items) for _ in range(3)] + [items]:
            after, records = self.check_taking_plan(attempt)
            if after:
                after.check_reliefs(records)
        assert after, "the proposal was refused"


def steps_of(item):
    """Returns the shift and the destination of the item's move, if it has one, and then of its break."""
    shift_id, _, relief = item
    return ([relief] if relief else []) + [(shift_id, None)]


with running(ZONE):
    wings = {call("POST", "/wings", {"name": name})["id"]: {"rules": {}, "bed-counts": {}} for name in "ABC"}
    for seed in range(60):
        print("night", seed)
        night = PlannedNight(random.Random(seed), wings, date(2099, 3, 1) + timedelta(seed))
        night.enter()
        for _ in range(4):
            night.check_plans()

print(dict(planned), dict(followed), dict(deleted))

# Shifts were placed in two ways and unplaced in two, and plans were taken, or refused in six ways.
assert len(planned) == 2 + 2 + 1 + 6 and min(planned.values()) >= 5 and planned["relieved"] > 50

# A relief by itself was safe and unsafe. With its break, neither, either and both were unsafe.
assert len(followed) == 2 + 4 and min(followed.values()) >= 5

# A break was deleted with its relief, and without it.
assert len(deleted) == 2 and min(deleted.values()) >= 5
