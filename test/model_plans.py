#!/usr/bin/env python3
"""Proposes, edits and takes break plans on random nights, and compares them with a plain model.

The model is written from the rules in README.md and NOTES.md. It tries every time and helper in order, by
recording each in a copy of the night. A taken plan's breaks and reliefs are then corrected and deleted.
"""
import copy
import itertools
import re
import sys
from collections import Counter
from datetime import date

sys.dont_write_bytecode = True
from model import ZONE, Departure, Night, departure_in, entered_nights, query, runs
from service import call, minutes_in, running, times

planned, followed, deleted = Counter(), Counter(), Counter()

# These stand in for the ids of departures that only the model has.
unsaved_ids = itertools.count(-1, -1)


class PlannedNight(Night):
    """Shifts reach about an hour past the crowded minutes, so a first or last hour often ends in them."""

    def some_shift_times(self):
        rng = self.rng
        start, end = self.minutes.start - rng.choice([70, 60, 50]), self.minutes.stop + rng.choice([70, 60, 50])
        handover = rng.choice(self.minutes[1:])
        return [range(start, end)] if rng.random() < 0.8 else [range(start, handover), range(handover, end)]

    def add_some_departures(self, shift):
        rng, minutes = self.rng, shift["minutes"]
        for _ in range(rng.randint(0, 2)):
            first = rng.choice([m for m in self.minutes if m in minutes])
            part = range(first, min(first + rng.choice([1, 2, 4, 30]), minutes.stop))
            self.post(shift, self.some_departure(self.some_kind(), part))
        if rng.random() < 0.08:
            for _ in range(rng.choice([98, 99, 100]) - len(shift["departures"])):
                self.post(shift, Departure("absence", minutes[:1]))

    # The model. An item is a shift's id, some minutes, and None or a helper's shift id and a wing.

    def shift(self, shift_id):
        return next((shift for shift in self.shifts if shift["id"] == shift_id), None)

    def copied(self):
        other = copy.copy(self)
        other.shifts = [shift | {"departures": dict(shift["departures"])} for shift in self.shifts]
        return other

    def has_clash(self, items):
        busy = Counter((self.shift(shift_id)["person"], m) for item in items for shift_id, _ in steps_of(item)
                       if self.shift(shift_id) for m in item[1])
        return any(count > 1 for count in busy.values())

    def record(self, item):
        """Returns why the item is refused, or else records it."""
        resting, part = self.shift(item[0]), item[1]
        if not resting:
            return "unknown"
        if has_break(resting, len(part)):
            return "has_break"
        for shift_id, wing in steps_of(item):
            shift = self.shift(shift_id)
            if not shift:
                return "unknown"
            if any(m not in shift["minutes"] for m in part):
                return "outside"
            if not all(self.can_go(shift, wing, m) for m in part):
                return "unsafe"
            if len(shift["departures"]) == 100:
                return "full"
            shift["departures"][next(unsaved_ids)] = Departure("move" if wing else "break", part, wing)
        return None

    def plan(self, window, length, min_shift):
        owed = [shift for shift in self.shifts if any(self.wing_of(shift, m) for m in window)
                and len(shift["minutes"]) >= min_shift and not has_break(shift, length)]
        so_far, items, unplaced = self.copied(), [], []
        for shift_id in [shift["id"] for shift in sorted(owed, key=lambda s: (s["minutes"].stop, s["id"]))]:
            shift = so_far.shift(shift_id)
            parts = [part for part in (range(m, m + length) for m in window)
                     if all(m in window and m in shift["minutes"][60:-60] and so_far.wing_of(shift, m) for m in part)]
            choices = [(shift_id, part, None) for part in parts] + [
                (shift_id, part, (helper, so_far.posting_of(shift, part.start)))
                for part in parts for helper in sorted(other["id"] for other in self.shifts)]
            item = next((item for item in choices
                         if not self.has_clash(items + [item]) and not so_far.copied().record(item)), None)
            if item:
                so_far.record(item)
                items.append(item)
            else:
                unplaced.append((shift_id, "no_cover" if parts else "no_time"))
        return items, unplaced

    # Comparing

    def named(self, shift_id):
        return {"shift_id": shift_id} | ({"name": self.shift(shift_id)["name"]} if self.shift(shift_id) else {})

    def shown(self, items):
        return [self.named(shift_id) | times(part.start, part.stop)
                | {"relief": relief and self.named(relief[0]) | {"wing_id": relief[1]}}
                for shift_id, part, relief in items]

    def check_proposal(self):
        rng = self.rng
        window = rng.choice([self.minutes, self.minutes, self.some_part(self.minutes)])
        length, min_shift = rng.randint(1, 6), rng.choice([0, 0, 150])
        items, unplaced = self.plan(window, length, min_shift)
        assert call("GET", f"/break-plan?{query(window)}&minutes={length}&min_shift_minutes={min_shift}") == {
            "breaks": self.shown(items),
            "unplaced": [self.named(shift_id) | {"reason": reason} for shift_id, reason in unplaced]}
        planned.update(["relieved" if relief else "alone" for _, _, relief in items] + [why for _, why in unplaced])
        return items

    def some_edit(self, items):
        rng = self.rng
        ids = [shift["id"] for shift in self.shifts] + [0]
        first = rng.choice(self.minutes)
        relief = rng.choice([None, (rng.choice(ids), rng.choice(list(self.wings)))])
        edited = items + [(rng.choice(ids), range(first, first + rng.randint(1, 8)), relief)]
        return rng.sample(edited, rng.randint(1, len(edited)))

    def check_taking_plan(self, items):
        """Returns the night as it is afterward, and the new records."""
        body, so_far = {"breaks": self.shown(items)}, self.copied()
        refusals = ((item[0], why) for item in items if (why := so_far.record(item)))
        shift_id, why = (None, "clash") if self.has_clash(items) else next(refusals, (None, None))
        reply = call("POST", "/break-plan", body, {None: 201, "clash": 400, "unknown": 404}.get(why, 409))
        planned[why or "taken"] += 1
        if why in ("has_break", "unsafe"):
            assert reply["code"] == why and re.findall(r"\d+", reply["error"]) == [str(shift_id)]
        if why in ("outside", "full"):
            assert {"outside": "inside it", "full": "at most 100"}[why] in reply["error"]
        if why:
            return None, []

        records = reply["departures"]
        assert [(each["shift_id"], each.get("wing_id"), each["kind"], minutes_in(each)) for each in records] == [
            (shift_id, wing, "move" if wing else "break", item[1]) for item in items for shift_id, wing in steps_of(item)]
        after = self.copied()
        for each in records:
            after.shift(each["shift_id"])["departures"][each["id"]] = departure_in(each)
        after.check_report(self.minutes)
        assert not after.all_shortfalls() - self.all_shortfalls()
        assert all(after.wing_of(after.shift(shift_id), m) == wing
                   for item in items for shift_id, wing in steps_of(item) for m in item[1])
        is_relieved = [bool(item[2]) and not wing for item in items for _, wing in steps_of(item)]
        assert {i: each["relief_id"] for i, each in enumerate(records) if "relief_id" in each} == {
            i: records[i - 1]["id"] for i in range(len(records)) if is_relieved[i]}
        return after, records

    def shift_with(self, key):
        """Returns the shift that has the departure with this id, or None."""
        return next((shift for shift in self.shifts if key in shift["departures"]), None)

    def part_of(self, key):
        return self.shift_with(key)["departures"][key].minutes

    def retimed(self, keys, part):
        other = self.copied()
        for key in keys:
            departures = other.shift_with(key)["departures"]
            departures[key] = departures[key]._replace(minutes=part)
        return other

    def unsafe_minutes(self, key, part):
        shift = self.shift_with(key)
        return {m for m in set(self.part_of(key)) ^ set(part) if not self.can_correct(shift, key, part, m)}

    def check_correcting(self, keys):
        """Corrects the departure with the first id. One with a second id should follow it."""
        path = f"/departures/{keys[0]}"
        part, changes = self.some_change(self.part_of(keys[0]))
        if not part or any(m not in self.shift_with(key)["minutes"] for key in keys for m in part):
            call("PATCH", path, changes, 409 if part else 400)
            return

        each_unsafe = [self.retimed(set(keys) - {key}, part).unsafe_minutes(key, part) for key in keys]
        unsafe = sorted(set().union(*each_unsafe))
        if unsafe:
            assert call("PATCH", path, changes | {"only_if_safe": True}, 409)["code"] == "unsafe"
        reply = call("PATCH", path, changes | {"only_if_safe": not unsafe})
        assert [minutes_in(each) for each in reply["unsafe_times"]] == runs(unsafe)

        after = self.retimed(keys, part)
        assert unsafe or not after.all_shortfalls() - self.all_shortfalls()
        self.shifts = after.shifts
        followed[tuple(map(bool, each_unsafe))] += 1

    def check_reliefs(self, records):
        pairs = [(each["id"], each["relief_id"]) for each in records if "relief_id" in each]
        for rest, move in pairs * 6:
            self.check_correcting(self.rng.choice([[rest, move], [rest, move], [move]]))
        if pairs:
            self.check_report(self.minutes)

        for each in self.rng.sample(records, len(records)):
            self.check_deleting(each["id"], each.get("relief_id"))

    def forget(self, key):
        del self.shift_with(key)["departures"][key]

    def check_deleting(self, key, relief):
        is_left = self.shift_with(key) is not None
        call("DELETE", f"/departures/{key}", None, 204 if is_left else 404)
        if not is_left:
            return
        if not self.shift_with(relief):
            return self.forget(key)

        before = self.all_shortfalls()
        self.forget(key)
        is_needed = self.unsafe_minutes(relief, range(0))
        if not is_needed:
            self.forget(relief)
        self.check_report(self.minutes)
        assert not self.all_shortfalls() - before
        deleted["alone" if is_needed else "with its relief"] += 1

    def check_plans(self):
        items = self.check_proposal()
        for attempt in [self.some_edit(items) for _ in range(3)] + [items]:
            after, records = self.check_taking_plan(attempt)
            if after:
                after.check_reliefs(records)
        assert after, "the proposal was refused"


def has_break(shift, length):
    return any(kind == "break" and len(part) >= length for kind, part, _ in shift["departures"].values())


def steps_of(item):
    """Returns the shift and the destination of the item's move, if it has one, and then of its break."""
    shift_id, _, relief = item
    return ([relief] if relief else []) + [(shift_id, None)]


with running(ZONE):
    for night in entered_nights(PlannedNight, 60, date(2099, 3, 1)):
        for _ in range(4):
            night.check_plans()

print(dict(planned), dict(followed), dict(deleted))

# Shifts were placed in two ways and unplaced in two, and plans were taken, or refused in six ways.
assert len(planned) == 2 + 2 + 1 + 6 and min(planned.values()) >= 5 and planned["relieved"] > 50

# A relief by itself was safe and unsafe. With its break, neither, either and both were unsafe.
assert len(followed) == 2 + 4 and min(followed.values()) >= 5

# A break was deleted with its relief, and without it.
assert len(deleted) == 2 and min(deleted.values()) >= 5
