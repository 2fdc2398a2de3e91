"""The home with 20 wings and 100 aides, for the scripts that send the largest requests."""
import time

from service import call, run_sql

DAY = 24 * 60


def add_home():
    """Each wing needs one aide for every ten residents. The names take the most bytes that JSON can give them."""
    run_sql("""
        insert into wing (name) select 'Wing ' || n from generate_series(1, 20) n;
        insert into staffing_rule (wing_id, starts_at, residents_per_staff, min_staff, min_supervisors)
          select id, '2030-01-01Z', 10, 1, 0 from wing;
        insert into person (name, role) select repeat(chr(128512), 100), 'aide' from generate_series(1, 100);
        insert into qualification (person_id, grade, valid_from) select id, 'aide', '2029-01-01' from person;""")


def timed(method, path, body=None):
    began = time.monotonic()
    reply = call(method, path, body)
    print(f"{time.monotonic() - began:.2f} s for {method} {path}")
    return reply
