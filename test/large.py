#!/usr/bin/env python3
"""Sends the largest requests that the limits allow, for a home with 20 wings and 100 people on duty."""
import sys

sys.dont_write_bytecode = True
from large_home import DAY, add_home, timed
from service import call, minute_of, run_sql, running, stamp, times

# Each wing has five aides and needs four.
BED_COUNTS = """
insert into bed_count (wing_id, starts_at, occupied)
  select id, timestamptz '2030-01-01Z' + n * interval '6 hours', 31 + n % 9
  from wing, generate_series(0, 400) n;
"""

# Five weeks of shifts with three breaks each. A wing's five breaks begin 20 minutes apart and last
# 30, so each round leaves it one short for 4 x 10 minutes.
FIVE_WEEKS = """
insert into shift (person_id, wing_id, starts_at, ends_at)
  select id, (id - 2) / 5 + 1, timestamptz '2030-01-01Z' + n * interval '24 hours',
    timestamptz '2030-01-02Z' + n * interval '24 hours'
  from person, generate_series(0, 34) n where id > 1;
insert into departure (shift_id, kind, starts_at, ends_at)
  select id, 'break', starts_at + minutes * interval '1 minute', starts_at + (minutes + 30) * interval '1 minute'
  from shift, generate_series(0, 2) n, lateral (select n * 400 + (person_id - 2) % 5 * 20 as minutes) m;
"""

# The longest shifts, each one short of the most departures. No two of a wing's are at once.
LONGEST_SHIFTS = """
insert into shift (person_id, wing_id, starts_at, ends_at)
  select id, (id - 2) / 5 + 1, '2030-03-01Z', '2030-03-03Z' from person where id > 1;
insert into departure (shift_id, kind, wing_id, starts_at, ends_at)
  select id, case when n % 2 = 0 then 'break' else 'move' end, case when n % 2 = 1 then n % 20 + 1 end,
    starts_at + minutes * interval '1 minute', starts_at + (minutes + 2) * interval '1 minute'
  from shift, generate_series(0, 98) n, lateral (select n * 29 + (person_id - 2) % 5 * 4 as minutes) m
  where starts_at = '2030-03-01Z';
"""

# Five weeks of 12-hour shifts that have the most departures. A wing's five people take turns to leave it.
BUSIEST_WEEKS = """
insert into shift (person_id, wing_id, starts_at, ends_at)
  select id, (id - 2) / 5 + 1, timestamptz '2030-04-01Z' + n * interval '12 hours',
    timestamptz '2030-04-01Z' + (n + 1) * interval '12 hours'
  from person, generate_series(0, 69) n where id > 1;
insert into departure (shift_id, kind, wing_id, starts_at, ends_at)
  select id, case when n % 2 = 0 then 'break' else 'move' end, case when n % 2 = 1 then n / 2 % 20 + 1 end,
    starts_at + minutes * interval '1 minute', starts_at + (minutes + 1) * interval '1 minute'
  from shift, generate_series(0, 99) n, lateral (select n * 7 + (person_id - 2) % 5 as minutes) m
  where starts_at >= '2030-04-01Z';
analyze shift, departure, bed_count;
"""

with running("UTC"):
    add_home()
    run_sql(BED_COUNTS + FIVE_WEEKS + LONGEST_SHIFTS + BUSIEST_WEEKS)

    start = minute_of("2030-01-01T00:00:00Z")
    window = f"from={stamp(start)}&to={stamp(start + 35 * DAY)}"
    assert timed("GET", f"/shortages?{window}")["staff_minutes_short"] == 20 * 35 * 3 * 40
    assert timed("GET", f"/wings/1/timeline?{window}")["staff_minutes_short"] == 35 * 3 * 40

    start = minute_of("2030-04-01T00:00:00Z")
    assert timed("GET", f"/shortages?from={stamp(start)}&to={stamp(start + 35 * DAY)}")["is_covered"]

    start = minute_of("2030-03-01T00:00:00Z")
    window = f"from={stamp(start)}&to={stamp(start + 2 * DAY)}"
    shift = timed("GET", f"/shifts?{window}")["items"][0]["id"]
    assert timed("GET", f"/shortages?{window}")["is_covered"]
    assert timed("GET", f"/shifts/{shift}/break-times?{window}&minutes=5")["best"]
    assert timed("GET", f"/shifts/{shift}/cover?{window}")["offers"]

    # Under a stricter rule the wing is short throughout, so every minute has to be searched for cover.
    call("POST", "/wings/1/rules",
         {"starts_at": stamp(start), "residents_per_staff": 1, "min_staff": 1, "min_supervisors": 0})
    assert timed("GET", f"/shifts/{shift}/cover?{window}")["offers"]
    assert timed("POST", f"/shifts/{shift}/absences", times(start, start + 2 * DAY))["unsafe_times"]

    # A colleague's first break and first move are each stretched over the whole shift, and cut back.
    colleague = call("GET", f"/shifts?{window}&wing_id=1")["items"][-1]["id"]
    departures = call("GET", f"/shifts/{colleague}/departures?limit=100")["items"]
    for kind in ("break", "move"):
        path = next(f"/departures/{each['id']}" for each in departures if each["kind"] == kind)
        assert timed("PATCH", path, times(start, start + 2 * DAY))["unsafe_times"]
        timed("PATCH", path, times(start, start + 1))

    # Another colleague's breaks are given reliefs from the last wing. One pair is stretched and cut back,
    # and then they're all deleted. Under the usual rule the break is safe, so the move is judged too.
    call("POST", "/wings/1/rules",
         {"starts_at": stamp(start), "residents_per_staff": 10, "min_staff": 1, "min_supervisors": 0})
    resting, helper = colleague - 1, call("GET", f"/shifts?{window}&wing_id=20")["items"][0]["id"]
    run_sql(f"""
        update departure rest set relief_id = (
          select min(id) from departure
          where shift_id = {helper} and kind = 'move'
            and starts_at between rest.starts_at and rest.starts_at + interval '29 minutes')
        where shift_id = {resting} and kind = 'break'""")
    departures = call("GET", f"/shifts/{resting}/departures?limit=100")["items"]
    path = next(f"/departures/{each['id']}" for each in departures if "relief_id" in each)
    assert timed("PATCH", path, times(start, start + 2 * DAY))["unsafe_times"]
    timed("PATCH", path, times(start, start + 1))
    timed("DELETE", path)

    # Once the wing can spare anyone, every minute of a stretched relief is judged before it goes.
    call("POST", "/wings/1/rules",
         {"starts_at": stamp(start), "residents_per_staff": 100, "min_staff": 1, "min_supervisors": 0})
    last = [each for each in departures if "relief_id" in each][-1]
    run_sql(f"update departure set wing_id = 1 where id = {last['relief_id']}")
    call("PATCH", f"/departures/{last['relief_id']}", times(start, start + 2 * DAY))
    timed("DELETE", f"/departures/{last['id']}")
    call("DELETE", f"/departures/{last['relief_id']}", status=404)

    timed("DELETE", f"/shifts/{resting}")
    left = call("GET", f"/shifts/{helper}/departures?limit=100")["items"]
    assert [each["kind"] for each in left] == ["break"] * 50
