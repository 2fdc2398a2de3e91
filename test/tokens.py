#!/usr/bin/env python3
"""Revokes and replaces a token through one copy of the server, while it's being used through another."""
import itertools
import sys
import time
from collections import Counter
from concurrent.futures import ThreadPoolExecutor

sys.dont_write_bytecode = True
from service import PORT, call, run_sql, running, send

OTHER_PORT = PORT + 1
WRITERS = 6

# Adding a wing takes a while, so that a token can end between a request's check and its commit.
SLOW_WINGS = """
create function dawdle() returns trigger language plpgsql as 'begin perform pg_sleep(0.1); return new; end';
create trigger dawdle before insert on wing for each row execute function dawdle();
"""

numbers = itertools.count()


def race_to_renew(pool, path):
    """The holder asks for a new token just as it's revoked. Returns the status that they get."""
    token = call("POST", path)["token"]
    renewal = pool.submit(send, "POST", path, {}, token, OTHER_PORT)
    call("DELETE", path, status=204)
    status, reply = renewal.result()
    assert status in (201, 401), (status, reply)
    assert send("GET", "/wings", token=reply.get("token", token))[0] == 401, "a token outlived its revocation"
    return status


def add_wings_until_refused(token):
    deadline = time.monotonic() + 20
    while time.monotonic() < deadline:
        status, reply = send("POST", "/wings", {"name": f"Wing {next(numbers)}"}, token, OTHER_PORT)
        if status == 401:
            return
        assert status == 201, (status, reply)
    raise AssertionError("a stream of writes held off the end of their token")


def count_wings(after=""):
    page = call("GET", f"/wings?limit=200&after={after}")
    return len(page["items"]) + (count_wings(page["next"]) if page.get("next") else 0)


def end_while_writing(pool, path, method):
    token = call("POST", path)["token"]
    writers = []
    for _ in range(WRITERS):
        writers.append(pool.submit(add_wings_until_refused, token))
        time.sleep(0.035)
    while not count_wings() and not writers[0].done():
        time.sleep(0.05)

    call(method, path)
    when_told = count_wings()
    for writer in writers:
        writer.result()
    assert count_wings() == when_told > 0, "a wing was added with a token that had ended"
    run_sql("delete from wing")


with running("UTC"), running("UTC", OTHER_PORT), ThreadPoolExecutor(WRITERS) as pool:
    di = call("POST", "/people", {"name": "Di", "role": "coordinator"})["id"]
    path = f"/people/{di}/token"
    print(dict(Counter(race_to_renew(pool, path) for _ in range(100))))

    run_sql(SLOW_WINGS)
    for method in ["DELETE", "POST"] * 3:
        end_while_writing(pool, path, method)
