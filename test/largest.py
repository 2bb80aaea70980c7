#!/usr/bin/env python3
"""Fills the built server to its limits, checks its answers, and checks them again after a kill."""
import time
from datetime import date, timedelta

from harness import Server, call, join, send, timed
from limits import COUNTERS, ENTRIES, FIRST, LAST, define_everything, fill_log, set_min_stint

CPU_LIMIT = 0.25  # The server library's default for a request, in seconds.


def check_answers(boss, crew):
    expected = {"verified": (LAST - FIRST).days - 1, "unverified": 2}
    totals = timed(boss, "GET", f"/crew/{crew}/totals")["totals"]
    assert list(totals.values()) == [expected] * COUNTERS

    page = timed(boss, "GET", f"/crew/{crew}/totals/c0?from=1905-03-01&limit=200")
    assert len(page["runs"]) == 200
    assert max(len(run["entries"]) for run in page["runs"]) == ENTRIES - 1

    minimums = "&".join(f"verified=c{i}:{expected['verified']}" for i in range(10))
    found = timed(boss, "GET", f"/candidates?{minimums}")["candidates"]
    assert [candidate["totals"]["c9"] for candidate in found] == [expected]

    for path in ["/fields", "/counters", "/vessels?limit=200", f"/crew/{crew}/entries?limit=200"]:
        timed(boss, "GET", path)


def check_pages_near_cpu_limit(boss, crew):
    """A request once got 500 if its count ended just inside the limit, and its reply just outside.

    Which page does that depends on the machine, so this steers the page's size toward the limit.
    """
    size = 100
    for _ in range(60):
        began = time.monotonic()
        reply = send(boss, "GET", f"/crew/{crew}/totals/c0?from=1905-03-01&limit={size}")
        took = time.monotonic() - began
        text = reply.read()
        assert reply.status == 200, (size, reply.status, text[:300])
        size = max(1, min(round(size * (CPU_LIMIT / took) ** 0.5), 200))


def check_largest_withdrawal(boss, bob, vessel):
    """Bob splits a confirmed entry into a full log of single days, from the last day back."""
    days = [str(date(2020, 1, 1) + timedelta(i)) for i in range(ENTRIES)]
    period = {"vessel": vessel, "role": "deckhand", "activity": "at_sea"}
    period |= {"first_day": days[0], "last_day": days[-1]}
    ids = [call(bob["token"], "POST", "/entries", period, 201)["id"]]
    log = f"/crew/{bob['id']}"
    call(boss, "PUT", f"{log}/entries/{ids[0]}/confirmation", {"revision": 1})
    for day in reversed(days[1:]):
        parts = call(bob["token"], "POST", f"/entries/{ids[0]}/split", {"at": day}, 201)
        ids.insert(1, parts["entries"][1]["id"])

    named = ids.pop(ENTRIES // 2)
    reply = timed(boss, "DELETE", f"{log}/entries/{named}/confirmation", {"revision": 1})
    assert reply["also_withdrawn"] == ids
    listed = timed(boss, "GET", f"{log}/entries?limit=200")["entries"]
    assert [entry["withdrawal"] for entry in listed] == [reply["withdrawal"]] * 200
    assert [entry["revision"] for entry in listed] == [ENTRIES + 1] + [2] * 199
    totals = call(boss, "GET", f"{log}/totals")["totals"]
    assert totals["c0"] == {"verified": 0, "unverified": ENTRIES}


def check_largest_stints(boss, ann, bob):
    """Ann has a stint on each of the most vessels, and Bob has one stint of the most entries."""
    for days, bobs_total in [(ENTRIES, ENTRIES), (ENTRIES + 1, 0)]:
        set_min_stint(boss, days)
        totals = timed(boss, "GET", f"/crew/{bob}/totals")["totals"]
        assert list(totals.values()) == [{"verified": 0, "unverified": bobs_total}] * COUNTERS

    # Only her two outermost entries are this long.
    set_min_stint(boss, (LAST - FIRST).days - 1)
    check_answers(boss, ann)
    unmet_terms = call(boss, "GET", f"/crew/{ann}/totals/c0?limit=1")["unmet_terms"]
    assert list(unmet_terms.values()) == [["stint"]] * (ENTRIES - 2)
    set_min_stint(boss, None)


def check_largest_removal(boss, bob, vessel):
    call(boss, "DELETE", f"/vessels/{vessel}", status=409)
    timed(boss, "DELETE", f"/members/{bob['id']}", status=204)
    assert all(it["crew"] != bob["id"] for it in call(boss, "GET", "/unverified")["entries"])
    call(boss, "DELETE", f"/vessels/{vessel}", status=204)


with Server() as server:
    boss, ann = server.boss, join("ann")
    vessels = define_everything(boss)
    fill_log(boss, ann["token"], vessels)
    timed(boss, "PUT", "/fields/rig", {"title": "Rig", "choices": ["motor", "sail"]})
    timed(boss, "DELETE", "/fields/rig", status=409)
    check_answers(boss, ann["id"])
    check_pages_near_cpu_limit(boss, ann["id"])
    bob = join("bob")
    check_largest_withdrawal(boss, bob, vessels[-1])
    check_largest_stints(boss, ann["id"], bob["id"])
    check_largest_removal(boss, bob, vessels[-1])

    server.restart()
    check_answers(boss, ann["id"])
    server.stop_cleanly()
