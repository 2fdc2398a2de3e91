#!/usr/bin/env python3
"""Proposes and takes the largest break plans, for a home with 20 wings and 100 people on duty."""
import sys

sys.dont_write_bytecode = True
from large_home import DAY, add_home, timed
from service import call, minute_of, run_sql, running, stamp, times


def add_shifts(month, minutes, count=1, moves=0):
    """Gives everyone some shifts in a row, and returns the start of the plan's day, 12 hours into them.

    Each move takes a wing's five people to the same other wing, so every wing keeps five.
    """
    start = f"timestamptz '2099-{month:02}-01Z'"
    run_sql(f"""
        insert into shift (person_id, wing_id, starts_at, ends_at)
          select id, (id - 2) / 5 + 1, {start} + n * interval '{minutes} minutes',
            {start} + (n + 1) * interval '{minutes} minutes'
          from generate_series(0, {count} - 1) n, person where id > 1 order by n, id;
        insert into departure (shift_id, kind, wing_id, starts_at, ends_at)
          select id, 'move', (wing_id + n) % 20 + 1, {start} + (720 + n * 14) * interval '1 minute',
            {start} + (727 + n * 14) * interval '1 minute'
          from shift, generate_series(0, {moves} - 1) n where starts_at = {start};
        analyze shift, departure""")
    return minute_of(f"2099-{month:02}-01T12:00:00Z")


def set_beds(start, occupied, wings=range(1, 21)):
    for wing in wings:
        call("POST", f"/wings/{wing}/bed-counts", {"starts_at": stamp(start), "occupied": occupied})


def window(start):
    return f"from={stamp(start)}&to={stamp(start + DAY)}"


def propose(start, minutes, placed, unplaced):
    plan = timed("GET", f"/break-plan?{window(start)}&minutes={minutes}")
    assert (len(plan["breaks"]), len(plan["unplaced"])) == (placed, unplaced), plan["unplaced"][:1]
    return plan


def take(start, plan):
    records = timed("POST", "/break-plan", {"breaks": plan["breaks"]})["departures"]
    assert len(records) == sum(2 if item["relief"] else 1 for item in plan["breaks"])
    assert call("GET", f"/shortages?{window(start)}")["is_covered"]


with running("UTC"):
    add_home()

    for month, moves in [(1, 0), (2, 90)]:
        print(f"Nobody can be spared, and each has {moves} moves")
        start = add_shifts(month, 2 * DAY, moves=moves)
        set_beds(start, 50)
        for minutes in (1, 30, 720):
            propose(start, minutes, 0, 100)

        print("Everyone can be spared, except in two minutes that spoil every long break")
        for offset, occupied in [(0, 30), (700, 50), (701, 30), (1400, 50), (1401, 30)]:
            set_beds(start + offset, occupied)
        propose(start, 701, 0, 100)

    print("Only the last wing can spare anyone")
    start = add_shifts(3, 2 * DAY)
    set_beds(start, 50)
    set_beds(start, 10, [20])
    take(start, propose(start, 30, 100, 0))

    print("Everyone has 99 moves, and rests all day")
    start = add_shifts(4, 2 * DAY, moves=99)
    set_beds(start, 0)
    take(start, propose(start, DAY, 100, 0))

    print("The shifts are barely long enough for a break, and most need relief")
    start = add_shifts(5, 150, count=15)
    set_beds(start, 50)
    set_beds(start, 10, [20])
    take(start, propose(start, 1, 900, 200))

    print("A plan's items are months apart, and the busy months between aren't read")
    add_shifts(6, 480, count=3 * 180)
    last = minute_of("2099-11-20T00:00:00Z")
    set_beds(last, 0)
    items = [{"shift_id": call("GET", f"/shifts?from={stamp(m)}&wing_id=20&limit=1")["items"][0]["id"],
              **times(m, m + 45)} for m in (minute_of("2099-03-02T20:00:00Z"), last)]
    assert len(timed("POST", "/break-plan", {"breaks": items})["departures"]) == 2
