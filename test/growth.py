#!/usr/bin/env python3
"""Checks that a long report says what its days say, and takes about as long as they do together.

Each kind of record gets five weeks that are crowded with it. Code that looks through all of them at
each change takes up to 35 times as long as the days do, however fast the machine is.
"""
import sys
import time

sys.dont_write_bytecode = True
from service import call, minute_of, minutes_in, run_sql, running, stamp

DAY = 24 * 60
DAYS = 35

HOME = """
insert into wing (name) values ('East'), ('West');
insert into staffing_rule (wing_id, starts_at, residents_per_staff, min_staff, min_supervisors)
  select id, '2030-01-01Z', 10, 1, 0 from wing;
insert into bed_count (wing_id, starts_at, occupied) select id, '2030-01-01Z', 100 from wing;
insert into person (name, role) select 'Aide ' || n, 'aide' from generate_series(2, 20) n;
insert into qualification (person_id, grade, valid_from) select id, 'aide', '2029-01-01' from person;
"""


def every(start, step):
    return f"generate_series(timestamptz '{stamp(start)}', '{stamp(start + DAYS * DAY - 1)}', '{step} min') at"


def shifts(start, step, minutes):
    """Each person's begin a minute after the last person's."""
    return f"""
        insert into shift (person_id, wing_id, starts_at, ends_at)
        select id, id % 2 + 1, at + id * interval '1 min', at + (id + {minutes}) * interval '1 min'
        from person, {every(start, step)};"""


def departures(start, kind, wing):
    return shifts(start, 120, 120) + f"""
        insert into departure (shift_id, kind, wing_id, starts_at, ends_at)
        select id, '{kind}', {wing}, starts_at + n * interval '23 min', starts_at + n * interval '23 min' + '1 min'
        from shift, generate_series(0, 4) n where starts_at >= '{stamp(start)}';"""


CROWDS = {
    "shifts": lambda start: shifts(start, 30, 29),
    "breaks": lambda start: departures(start, "break", "null"),
    "moves": lambda start: departures(start, "move", "3 - wing_id"),
    "bed counts": lambda start: f"""
        insert into bed_count (wing_id, starts_at, occupied)
        select id, at, 100 + extract(hour from at) from wing, {every(start, 2)};""",
    "rules": lambda start: f"""
        insert into staffing_rule (wing_id, starts_at, residents_per_staff, min_staff, min_supervisors)
        select id, at, 10, extract(hour from at), 0 from wing, {every(start, 2)};""",
}


def report(spans):
    """Returns the staff that each wing lacks in each minute, and the seconds that it took to ask."""
    began = time.monotonic()
    replies = [call("GET", f"/shortages?from={stamp(start)}&to={stamp(end)}") for start, end in spans]
    seconds = time.monotonic() - began
    return {(wing["wing_id"], m): period["missing"] for reply in replies for wing in reply["wings"]
            for period in wing["periods"] for m in minutes_in(period)}, seconds


def keeps_pace(kind, start):
    by_day, day_seconds = report((start + n * DAY, start + (n + 1) * DAY) for n in range(DAYS))
    whole, whole_seconds = report([(start, start + DAYS * DAY)])
    assert whole and whole == by_day, kind
    print(f"{kind}: {whole_seconds:.2f} s at once, and {day_seconds:.2f} s day by day")
    return whole_seconds < 3 * day_seconds


with running("UTC"):
    run_sql(HOME)
    slow = []
    for n, (kind, crowd) in enumerate(CROWDS.items()):
        start = minute_of("2030-02-01T00:00:00Z") + n * (DAYS + 1) * DAY
        run_sql(crowd(start) + "analyze shift, departure, bed_count, staffing_rule;")

        # Other work on the machine can hold up one try.
        if not any(keeps_pace(kind, start) for _ in range(3)):
            slow.append(kind)
    assert not slow, slow
