#!/usr/bin/env python3
"""Fills the built server to its limits, checks its answers, and checks them again after a kill."""
import http.client
import json
import os
import subprocess
import threading
import time
from concurrent.futures import ThreadPoolExecutor
from datetime import date, timedelta

FIELDS, VESSELS, COUNTERS, ENTRIES = 50, 20_000, 200, 2_000
FIRST, LAST = date(1900, 1, 1), date(2020, 12, 31)
CPU_LIMIT = 0.25  # The server library's default for a request, in seconds.
PASSWORD = "a long password"
local = threading.local()


def start():
    settings = {"ADMIN_NAME": "boss", "ADMIN_PASSWORD": PASSWORD}
    server = subprocess.Popen(
        [os.environ["PROGRAM"]],
        env=os.environ | settings,
        stdout=subprocess.PIPE,
        stderr=open("server.log", "a"),
    )
    assert server.stdout.readline(), "the server didn't start"
    local.__dict__.clear()
    return server


def send(token, method, path, body=None):
    """Returns as soon as the reply's headers have come."""
    if not hasattr(local, "connection"):
        local.connection = http.client.HTTPConnection("127.0.0.1", int(os.environ["PORT"]))
    headers = {"content-type": "application/json"}
    if token:
        headers["authorization"] = f"Bearer {token}"
    local.connection.request(method, path, body and json.dumps(body), headers)
    return local.connection.getresponse()


def call(token, method, path, body=None, status=200):
    reply = send(token, method, path, body)
    text = reply.read()
    assert reply.status == status, (method, path, reply.status, text[:300])
    return json.loads(text) if text else None


def timed(token, method, path, body=None, status=200):
    began = time.monotonic()
    reply = call(token, method, path, body, status)
    print(f"{time.monotonic() - began:6.2f} s  {method} {path[:70]}")
    return reply


def in_parallel(count, act):
    with ThreadPoolExecutor(32) as pool:
        return list(pool.map(act, range(count)))


def define_everything(boss):
    keys = [f"field_{i}" for i in range(FIELDS - 1)]
    for key in keys:
        call(boss, "PUT", f"/fields/{key}", {"title": key})
    call(boss, "PUT", "/fields/rig", {"title": "Rig", "choices": ["motor", "sail", "oars"]})
    call(boss, "PUT", "/fields/extra", {"title": "Extra"}, 409)

    vessel = {"name": "V" * 200, "values": {key: 30 for key in keys} | {"rig": "sail"}}
    vessels = in_parallel(VESSELS, lambda _: call(boss, "POST", "/vessels", vessel, 201)["id"])
    call(boss, "POST", "/vessels", vessel, 409)

    conditions = [{"field": key, "min": 24} for key in keys] + [{"field": "rig", "one_of": ["sail"]}]
    roles = [f"role_{i}" for i in range(299)] + ["deckhand"]
    counter = {"title": "All", "roles": roles, "vessel": conditions}
    in_parallel(COUNTERS, lambda i: call(boss, "PUT", f"/counters/c{i}", counter))
    call(boss, "PUT", "/counters/extra", counter, 409)
    return vessels


def fill_log(boss, ann, vessels):
    """Each entry lies just inside the one before, so all overlap and there are the most runs."""

    def period(i):
        return {
            "vessel": vessels[i],
            "role": "deckhand",
            "activity": "at_sea",
            "first_day": str(FIRST + timedelta(i)),
            "last_day": str(LAST - timedelta(i)),
        }

    def log(i):
        entry = call(ann, "POST", "/entries", period(i), 201)
        if i > 0:
            path = f"/crew/{entry['crew']}/entries/{entry['id']}/confirmation"
            call(boss, "PUT", path, {"revision": 1})
        return entry["id"]

    ids = in_parallel(ENTRIES - 1, log)
    timed(ann, "POST", f"/entries/{ids[-1]}/split", {"at": "1960-01-01"}, 201)
    call(ann, "POST", "/entries", period(0), 409)


def check_answers(boss, crew):
    expected = {"verified": (LAST - FIRST).days - 1, "unverified": 2}
    totals = timed(boss, "GET", f"/crew/{crew}/totals")["totals"]
    assert list(totals.values()) == [expected] * COUNTERS

    page = timed(boss, "GET", f"/crew/{crew}/totals/c0?from=1905-03-01&limit=200")
    assert len(page["runs"]) == 200
    assert max(len(run["entries"]) for run in page["runs"]) == ENTRIES - 1

    minimums = "&".join(f"verified=c{i}:{expected['verified']}" for i in range(10))
    found = timed(boss, "GET", f"/candidates?{minimums}")["candidates"]
    assert [candidate["totals"]["c9"] for candidate in found] == [expected]

    for path in ["/fields", "/counters", "/vessels?limit=200", f"/crew/{crew}/entries?limit=200"]:
        timed(boss, "GET", path)


def check_pages_near_cpu_limit(boss, crew):
    """A request once got 500 if its count ended just inside the limit, and its reply just outside.

    Which page does that depends on the machine, so this steers the page's size toward the limit.
    """
    size = 100
    for _ in range(60):
        began = time.monotonic()
        reply = send(boss, "GET", f"/crew/{crew}/totals/c0?from=1905-03-01&limit={size}")
        took = time.monotonic() - began
        text = reply.read()
        assert reply.status == 200, (size, reply.status, text[:300])
        size = max(1, min(round(size * (CPU_LIMIT / took) ** 0.5), 200))


def check_largest_withdrawal(boss, bob, vessel):
    """Bob splits a confirmed entry into a full log of single days, from the last day back."""
    days = [str(date(2020, 1, 1) + timedelta(i)) for i in range(ENTRIES)]
    period = {"vessel": vessel, "role": "deckhand", "activity": "at_sea"}
    period |= {"first_day": days[0], "last_day": days[-1]}
    ids = [call(bob["token"], "POST", "/entries", period, 201)["id"]]
    log = f"/crew/{bob['id']}"
    call(boss, "PUT", f"{log}/entries/{ids[0]}/confirmation", {"revision": 1})
    for day in reversed(days[1:]):
        parts = call(bob["token"], "POST", f"/entries/{ids[0]}/split", {"at": day}, 201)
        ids.insert(1, parts["entries"][1]["id"])

    named = ids.pop(ENTRIES // 2)
    reply = timed(boss, "DELETE", f"{log}/entries/{named}/confirmation", {"revision": 1})
    assert reply["also_withdrawn"] == ids
    listed = timed(boss, "GET", f"{log}/entries?limit=200")["entries"]
    assert [entry["withdrawal"] for entry in listed] == [reply["withdrawal"]] * 200
    assert [entry["revision"] for entry in listed] == [ENTRIES + 1] + [2] * 199
    totals = call(boss, "GET", f"{log}/totals")["totals"]
    assert totals["c0"] == {"verified": 0, "unverified": ENTRIES}


def set_min_stint(boss, days):
    counter = call(boss, "GET", "/counters")["counters"]["c0"] | {"min_stint_days": days}
    in_parallel(COUNTERS, lambda i: call(boss, "PUT", f"/counters/c{i}", counter))


def check_largest_stints(boss, ann, bob):
    """Ann has a stint on each of the most vessels, and Bob has one stint of the most entries."""
    for days, bobs_total in [(ENTRIES, ENTRIES), (ENTRIES + 1, 0)]:
        set_min_stint(boss, days)
        totals = timed(boss, "GET", f"/crew/{bob}/totals")["totals"]
        assert list(totals.values()) == [{"verified": 0, "unverified": bobs_total}] * COUNTERS

    # Only her two outermost entries are this long.
    set_min_stint(boss, (LAST - FIRST).days - 1)
    check_answers(boss, ann)
    unmet_terms = call(boss, "GET", f"/crew/{ann}/totals/c0?limit=1")["unmet_terms"]
    assert list(unmet_terms.values()) == [["stint"]] * (ENTRIES - 2)
    set_min_stint(boss, None)


def check_largest_removal(boss, bob, vessel):
    call(boss, "DELETE", f"/vessels/{vessel}", status=409)
    timed(boss, "DELETE", f"/members/{bob['id']}", status=204)
    assert all(it["crew"] != bob["id"] for it in call(boss, "GET", "/unverified")["entries"])
    call(boss, "DELETE", f"/vessels/{vessel}", status=204)


def main():
    server = start()
    try:
        boss = call(None, "POST", "/login", {"name": "boss", "password": PASSWORD})["token"]
        ann = call(None, "POST", "/join", {"name": "ann", "password": PASSWORD})
        vessels = define_everything(boss)
        fill_log(boss, ann["token"], vessels)
        timed(boss, "PUT", "/fields/rig", {"title": "Rig", "choices": ["motor", "sail"]})
        timed(boss, "DELETE", "/fields/rig", status=409)
        check_answers(boss, ann["id"])
        check_pages_near_cpu_limit(boss, ann["id"])
        bob = call(None, "POST", "/join", {"name": "bob", "password": PASSWORD})
        check_largest_withdrawal(boss, bob, vessels[-1])
        check_largest_stints(boss, ann["id"], bob["id"])
        check_largest_removal(boss, bob, vessels[-1])

        server.kill()
        server.wait()
        server = start()
        check_answers(boss, ann["id"])
        server.terminate()
        assert server.wait(30) == 0, "the server didn't stop cleanly"
    finally:
        server.kill()


if __name__ == "__main__":
    main()
