"""Starts the built program for the scripts beside this file, and calls it."""
import contextlib
import functools
import http.client
import json
import os
import subprocess
import time
from datetime import datetime, timezone

ADMIN_TOKEN = "the admin's token for scripts"
PORT = int(os.environ["PORT"])


def stamp(minute):
    return datetime.fromtimestamp(minute * 60, timezone.utc).strftime("%Y-%m-%dT%H:%M:%SZ")


@functools.cache
def minute_of(text):
    return int(datetime.strptime(text, "%Y-%m-%dT%H:%M:%S%z").timestamp()) // 60


def times(start, end):
    return {"starts_at": stamp(start), "ends_at": stamp(end)}


def minutes_in(item):
    return range(minute_of(item["starts_at"]), minute_of(item["ends_at"]))


def send(method, path, body=None, token=ADMIN_TOKEN, port=PORT):
    """Returns the reply's status and its JSON."""
    headers = {"authorization": f"Bearer {token}", "content-type": "application/json"}
    with contextlib.closing(http.client.HTTPConnection("127.0.0.1", port, timeout=60)) as link:
        link.request(method, path, None if body is None else json.dumps(body), headers)
        reply = link.getresponse()
        text = reply.read()
    return reply.status, json.loads(text) if text else None


def call(method, path, body=None, status=None):
    """Returns the reply's JSON, and fails unless it has this status, or by default a 2xx."""
    got, reply = send(method, path, body)
    is_expected = got == status if status else 200 <= got < 300
    assert is_expected, (method, path, body, got, reply)
    return reply


def run_sql(statements):
    subprocess.run(["psql", os.environ["DATABASE_URL"], "-q", "-v", "ON_ERROR_STOP=1"],
                   input=statements, text=True, check=True)


@contextlib.contextmanager
def running(time_zone, port=PORT):
    settings = dict(os.environ, ADMIN_TOKEN=ADMIN_TOKEN, TIME_ZONE=time_zone, PORT=str(port))
    with open(f"server-{port}.log", "w") as log:
        server = subprocess.Popen([os.environ["PROGRAM"]], env=settings, stdout=log, stderr=log)
    try:
        deadline = time.monotonic() + 60
        while True:
            try:
                assert send("GET", "/wings", port=port)[0] == 200
                break
            except ConnectionError:
                assert server.poll() is None and time.monotonic() < deadline, "it didn't start"
                time.sleep(0.1)
        yield
    except BaseException:
        with open(f"server-{port}.log") as log:
            print("".join(log.readlines()[-20:]))
        raise
    finally:
        server.terminate()
        server.wait()
