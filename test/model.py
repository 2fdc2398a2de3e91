#!/usr/bin/env python3
"""Enters random nights, and compares the replies with a plain model that looks at every minute.

The model is written from SPEC.md, README.md and NOTES.md. The nights are short and crowded, so that
times often meet or tie, and each crosses the home's midnight, when qualifications begin and lapse.
Each is compared as it was entered, and again as its records are corrected and deleted.
model_suggestions.py and taken_offers.py check the same nights' suggestions, so that no script is slow.
"""
import random
import sys
from collections import Counter, namedtuple
from datetime import date, datetime, timedelta
from zoneinfo import ZoneInfo

sys.dont_write_bytecode = True
from service import call, minutes_in, running, stamp, times

ZONE = "Europe/Berlin"
GRADES = ["trainee", "aide", "supervisor"]
CORRECTIONS = 20
seen, corrections, judged, endings = Counter(), Counter(), Counter(), Counter()

# The kind is "break", "move" or "absence", and only a move has a wing.
Departure = namedtuple("Departure", "kind minutes wing", defaults=[None])


class Night:
    """Each shift keeps its departures by their ids, in the order that they were recorded."""

    def __init__(self, rng, wings, day):
        midnight = int(datetime(day.year, day.month, day.day, tzinfo=ZoneInfo(ZONE)).timestamp()) // 60
        self.rng, self.wings, self.day, self.midnight = rng, wings, day, midnight
        self.minutes = range(midnight - 15, midnight + 15)
        self.shifts = []

        # Of the earlier nights' rules and bed counts, only the last can still be in force.
        for entries in (each for wing in wings.values() for each in wing.values()):
            for start in sorted(entries)[:-1]:
                del entries[start]

    # Entering a night

    def some_part(self, minutes):
        return range(*sorted(self.rng.sample(range(minutes.start, minutes.stop + 1), 2)))

    def enter(self):
        for wing in self.wings:
            for kind in ("rules", "bed-counts"):
                for start in self.rng.sample(self.minutes, 2):
                    self.add_entry(wing, kind, start)
        for _ in range(self.rng.randint(4, 10)):
            self.add_person()

    def add_entry(self, wing, kind, start):
        rng = self.rng
        fields = {"occupied": rng.randint(0, 10)} if kind == "bed-counts" else {
            "residents_per_staff": rng.randint(3, 9), "min_staff": rng.randint(0, 2),
            "min_supervisors": rng.choice([0, 0, 1])}
        reply = call("POST", f"/wings/{wing}/{kind}", {"starts_at": stamp(start), **fields})
        self.wings[wing][kind][start] = {"id": reply["id"], **fields}

    def some_terms(self, grade):
        first, last = self.rng.choice([(-1, -1), (0, 0), (-1, 0), (-9, 9), (0, None)])
        return {"grade": grade, "valid_from": str(self.day + timedelta(first)),
                "valid_through": None if last is None else str(self.day + timedelta(last))}

    def add_person(self):
        rng = self.rng
        name = f"Person {len(self.shifts)}"
        person = call("POST", "/people", {"name": name, "role": "aide"})["id"]
        held = {}
        for grade in rng.sample(GRADES, rng.randint(1, 2)):
            terms = self.some_terms(grade)
            held[call("POST", f"/people/{person}/qualifications", terms)["id"]] = terms

        for minutes in self.some_shift_times():
            wing = rng.choice(list(self.wings))
            body = {"person_id": person, "wing_id": wing, **times(minutes.start, minutes.stop)}
            shift = {"id": call("POST", "/shifts", body)["id"], "person": person, "name": name, "wing": wing,
                     "minutes": minutes, "held": held, "departures": {}}
            self.shifts.append(shift)
            self.add_some_departures(shift)

    def some_shift_times(self):
        """Returns the minutes of each of one person's shifts."""
        start, end, handover = self.minutes.start, self.minutes.stop, self.rng.choice(self.minutes[1:])
        return self.rng.choice([[self.minutes], [range(start, handover), range(handover, end)],
                                [self.minutes], [self.some_part(self.minutes)]])

    def add_some_departures(self, shift):
        for _ in range(self.rng.randint(0, 2)):
            self.add_departure(shift)

    def some_kind(self):
        return self.rng.choice(["break", "move", "move", "absence"])

    def some_departure(self, kind, part):
        return Departure(kind, part, self.rng.choice(list(self.wings)) if kind == "move" else None)

    def add_departure(self, shift, to_the_end=False):
        kind, part = self.some_kind(), self.some_part(shift["minutes"])
        if to_the_end:
            part = range(part.start, shift["minutes"].stop)
        departure = self.some_departure(kind, part)
        unsafe = [m for m in part if not self.can_go(shift, departure.wing, m)]

        # Everyone asks first, and goes anyway if they're refused.
        asking = {}
        if kind != "absence":
            if unsafe:
                assert self.post(shift, departure, 409, only_if_safe=True)["code"] == "unsafe"
            asking = {"only_if_safe": not unsafe}
            seen["refused" if unsafe else "allowed"] += 1

        reply = self.post(shift, departure, **asking)
        assert [minutes_in(each) for each in reply["unsafe_times"]] == runs(unsafe)

    def post(self, shift, departure, status=201, **fields):
        """Sends the departure, and keeps it unless it's meant to be refused."""
        kind, part, wing = departure
        body = times(part.start, part.stop) | ({"wing_id": wing} if wing else {}) | fields
        reply = call("POST", f"/shifts/{shift['id']}/{kind}s", body, status)
        if status == 201:
            shift["departures"][reply["id"]] = departure
        return reply

    # Correcting a night

    def correct_something(self):
        shift = self.rng.choice(self.shifts)
        self.rng.choice([self.correct_shift, self.correct_departure, self.correct_qualification,
                         self.correct_entry])(shift)

    def should_delete(self):
        return self.rng.random() < 0.25

    def some_change(self, minutes):
        """Changes either end of the minutes, or both. Returns the new ones, and the fields to send."""
        wanted = self.some_part(self.minutes)
        fields = self.rng.choice([["starts_at"], ["ends_at"], ["starts_at", "ends_at"]])
        after = range((wanted if "starts_at" in fields else minutes).start,
                      (wanted if "ends_at" in fields else minutes).stop)
        return after, {field: times(after.start, after.stop)[field] for field in fields}

    def correct_shift(self, shift):
        path = f"/shifts/{shift['id']}"
        others = [other for other in self.shifts if other is not shift]
        if others and self.should_delete():
            correct("DELETE", path, None, 204)
            self.shifts = others
        else:
            self.retime_shift(shift)

    def retime_shift(self, shift):
        path = f"/shifts/{shift['id']}"
        others = [other for other in self.shifts if other is not shift]
        move = self.rng.choice([{}, {"wing_id": self.rng.choice(list(self.wings))}])
        after, changes = self.some_change(shift["minutes"])
        old_end = shift["minutes"].stop
        following = {key: Departure(kind, range(part.start, after.stop))
                     for key, (kind, part, _) in shift["departures"].items()
                     if kind == "absence" and part.stop == old_end}
        departures = shift["departures"] | following
        busy = {m for other in others if other["person"] == shift["person"] for m in other["minutes"]}
        is_allowed = busy.isdisjoint(after) and all(
            part and set(part) <= set(after) for _, part, _ in departures.values())

        status = 400 if not after else 200 if is_allowed else 409
        correct("PATCH", path, changes | move, status)
        if status == 200:
            shift.update(minutes=after, wing=move.get("wing_id", shift["wing"]), departures=departures)
        assert shift["departures"] == {each["id"]: departure_in(each)
                                       for each in call("GET", f"{path}/departures")["items"]}
        if following and after and after.stop != old_end:
            endings["later" if after.stop > old_end else "earlier", status] += 1

    def correct_departure(self, shift):
        departures = shift["departures"]
        if not departures:
            return self.add_departure(shift)
        key, (kind, part, wing) = self.rng.choice(list(departures.items()))
        path = f"/departures/{key}"
        if self.should_delete():
            correct("DELETE", path, None, 204)
            del departures[key]
            return

        after, changes = self.some_change(part)
        if not after or not set(shift["minutes"]).issuperset(after):
            correct("PATCH", path, changes, 409 if after else 400)
            return

        unsafe = [m for m in sorted(set(part) ^ set(after)) if not self.can_correct(shift, key, after, m)]
        if unsafe:
            assert call("PATCH", path, changes | {"only_if_safe": True}, 409)["code"] == "unsafe"
        reply = correct("PATCH", path, changes | {"only_if_safe": not unsafe}, 200)
        assert [minutes_in(each) for each in reply["unsafe_times"]] == runs(unsafe)

        before = self.all_shortfalls()
        departures[key] = Departure(kind, after, wing)
        assert unsafe or not self.all_shortfalls() - before
        judged.update(("move" if wing else "away", "added" if m in after else "cut", m not in unsafe)
                      for m in set(part) ^ set(after))

    def correct_qualification(self, shift):
        held = shift["held"]
        if not held:
            return
        key = self.rng.choice(list(held))
        if self.should_delete():
            correct("DELETE", f"/qualifications/{key}", None, 204)
            del held[key]
        else:
            held[key] = self.some_terms(self.rng.choice(GRADES))
            correct("PUT", f"/qualifications/{key}", held[key], 200)

    def correct_entry(self, shift):
        kind = self.rng.choice(["rules", "bed-counts"])
        entries = self.wings[shift["wing"]][kind]
        starts = [start for start in entries if start in self.minutes]
        if not starts:
            return
        start = self.rng.choice(starts)
        if self.should_delete():
            correct("DELETE", f"/{kind}/{entries.pop(start)['id']}", None, 204)
        else:
            self.add_entry(shift["wing"], kind, start)

    # The model

    def posting_of(self, shift, minute):
        moves = [wing for _, part, wing in shift["departures"].values() if wing and minute in part]
        return ([shift["wing"]] + moves)[-1] if minute in shift["minutes"] else None

    def wing_of(self, shift, minute):
        is_away = any(minute in part and not wing for _, part, wing in shift["departures"].values())
        return None if is_away else self.posting_of(shift, minute)

    def grades_of(self, shift, minute):
        today = str(self.day - timedelta(minute < self.midnight))
        return {terms["grade"] for terms in shift["held"].values()
                if terms["valid_from"] <= today <= (terms["valid_through"] or today)}

    def shortfalls(self, wing, minute):
        """Returns how many staff and supervisors are lacking, or None if that isn't known."""
        rule, beds = (latest(self.wings[wing][kind], minute) for kind in ("rules", "bed-counts"))
        if rule is None or beds is None:
            return None
        if beds["occupied"] == 0:
            return (0, 0)
        people = [self.grades_of(shift, minute) for shift in self.shifts if self.wing_of(shift, minute) == wing]
        supervisors = sum("supervisor" in grades for grades in people)
        staff = sum(bool(grades - {"trainee"} or (grades and supervisors)) for grades in people)
        need = max(-(-beds["occupied"] // rule["residents_per_staff"]), rule["min_staff"], rule["min_supervisors"])
        return (max(0, need - staff), max(0, rule["min_supervisors"] - supervisors))

    def missing(self, wing, minute):
        shortfalls = self.shortfalls(wing, minute)
        return shortfalls and max(shortfalls)

    def all_shortfalls(self):
        return Counter({(wing, m, part): lacking for wing in self.wings for m in self.minutes
                        for part, lacking in enumerate(self.shortfalls(wing, m) or ())})

    def can_spare(self, shift, minute):
        due = self.posting_of(shift, minute)
        lacking = self.supposing(shift, None, minute, lambda: self.shortfalls(due, minute))
        if lacking is None:
            return False
        staff, supervisors = lacking
        return staff == 0 and (supervisors == 0 or "supervisor" not in self.grades_of(shift, minute))

    def can_go(self, shift, wing, minute):
        """Judges a minute of a new move, or of a break or an absence if there's no wing."""
        arrives = self.supposing(shift, wing, minute, lambda: self.wing_of(shift, minute) == wing)
        return arrives and (self.posting_of(shift, minute) == wing or self.can_spare(shift, minute))

    def can_correct(self, shift, key, after, minute):
        """Judges a minute that's added to a departure or cut from it."""
        departures = shift["departures"]
        kind, _, wing = departures[key]
        if wing and any(other > key and to and minute in part for other, (_, part, to) in departures.items()):
            return True
        if minute in after:
            return self.can_go(shift, wing, minute)
        corrected = shift | {"departures": departures | {key: Departure(kind, after, wing)}}
        return not wing or self.posting_of(corrected, minute) == wing or self.can_spare(shift, minute)

    def supposing(self, shift, wing, minute, question):
        """Answers the question with the person moved to the wing for this minute, or away if it's None."""
        shift["departures"]["supposed"] = Departure("move" if wing else "absence", [minute], wing)
        answer = question()
        del shift["departures"]["supposed"]
        return answer

    # Comparing

    def some_questions(self):
        """Returns a window to report on, and some questions about suggestions.

        Each has a shift, a query, the shift's minutes in that query and the length of a break. Every
        script draws all of this, so that they go on to make the same corrections.
        """
        window, questions = self.some_part(self.minutes), []
        for shift in self.shifts:
            part = self.some_part(self.minutes)
            for asked, minutes in [(f"from={stamp(0)}", shift["minutes"]),
                                   (query(part), [m for m in shift["minutes"] if m in part])]:
                questions.append((shift, asked, minutes, self.rng.randint(1, 5) if minutes else None))
        return window, questions

    def questions_around_corrections(self):
        """Yields questions about the night as it was entered, then corrects it, and yields some more."""
        yield from self.some_questions()[1]
        for _ in range(CORRECTIONS):
            self.correct_something()
        yield from self.some_questions()[1]

    def check_reports_and_timelines(self):
        part, _ = self.some_questions()
        for window in (self.minutes, part):
            self.check_report(window)
            for wing in self.wings:
                self.check_timeline(wing, window)

    def check_report(self, window):
        report = call("GET", f"/shortages?{query(window)}")
        expected = [(wing, m, missing) for wing in self.wings for m in window
                    if (missing := self.missing(wing, m)) != 0]
        assert expected == [(wing["wing_id"], m, missing)
                            for wing in report["wings"] for m, missing in by_minute(wing["periods"])]
        assert report["staff_minutes_short"] == sum(missing or 0 for _, _, missing in expected)
        assert report["minutes_unchecked"] == sum(missing is None for _, _, missing in expected)
        assert report["is_covered"] == (not expected)
        seen.update(short=report["staff_minutes_short"], unchecked=report["minutes_unchecked"],
                    covered=report["is_covered"])

    def check_timeline(self, wing, window):
        reply = call("GET", f"/wings/{wing}/timeline?{query(window)}")
        assert by_minute(reply["periods"]) == [(m, self.missing(wing, m)) for m in window]
        assert reply["staff_minutes_short"] == sum(self.missing(wing, m) or 0 for m in window)


def correct(method, path, body, status):
    corrections[method, path.split("/")[1], status] += 1
    return call(method, path, body, status)


def departure_in(record):
    return Departure(record["kind"], minutes_in(record), record.get("wing_id"))


def query(window):
    return f"from={stamp(window.start)}&to={stamp(window.stop)}"


def by_minute(periods):
    """Returns each minute of the periods, with the staff who are missing, or None if it's unchecked."""
    assert all((each["status"] == "short") == (each["missing"] > 0) for each in periods)
    return [(m, None if each["status"] == "unchecked" else each["missing"])
            for each in periods for m in minutes_in(each)]


def latest(entries, minute):
    return entries.get(max((start for start in entries if start <= minute), default=None))


def runs(minutes):
    starts = [m for m in minutes if m - 1 not in minutes]
    ends = [m + 1 for m in minutes if m + 1 not in minutes]
    return [range(start, end) for start, end in zip(starts, ends)]


def entered_nights(night_class, count=40, first_day=date(2027, 3, 1)):
    wings = {call("POST", "/wings", {"name": name})["id"]: {"rules": {}, "bed-counts": {}} for name in "ABC"}
    for seed in range(count):
        print("night", seed)
        night = night_class(random.Random(seed), wings, first_day + timedelta(seed))
        night.enter()
        yield night


def compare(night):
    night.check_reports_and_timelines()
    for _ in range(CORRECTIONS):
        night.correct_something()
        night.check_report(night.minutes)
    night.check_reports_and_timelines()
    for _ in range(30):
        night.correct_departure(night.rng.choice(night.shifts))
    night.check_report(night.minutes)
    for _ in range(3):
        night.add_person()
        shift = night.shifts[-1]
        night.add_departure(shift, to_the_end=True)
        for _ in range(8):
            night.retime_shift(shift)
    night.check_report(night.minutes)


def check_variety():
    print(dict(seen), dict(corrections), dict(judged), dict(endings))
    assert seen["unchecked"] > 0 and seen["covered"] > 0
    assert all(seen[kind] > 50 for kind in ("short", "allowed", "refused"))

    # Five kinds of record were deleted and one replaced, and two were patched with each of three statuses.
    assert len(corrections) == 5 + 1 + 2 * 3 and min(corrections.values()) >= 5

    # Each kind of corrected minute was both safe and unsafe, except that cutting time away is always safe.
    assert len(judged) == 2 * 2 * 2 - 1 and min(judged.values()) > 50

    # A shift that ended with an absence was both allowed and refused a later end, and an earlier one.
    assert len(endings) == 2 * 2 and min(endings.values()) >= 5


if __name__ == "__main__":
    with running(ZONE):
        for night in entered_nights(Night):
            compare(night)
    check_variety()
