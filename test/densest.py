#!/usr/bin/env python3
"""Fills the built server with long lists of choices, where largest.py's fields are mostly numbers."""
import time
from datetime import date, timedelta
from string import ascii_lowercase

from harness import Server, call, in_parallel, join, timed
from limits import COUNTERS, FIELDS, VESSELS, fill_log

CHOICES = [a + b for a in ascii_lowercase for b in ascii_lowercase][:300]
VESSEL = {"name": "V", "values": {f"f{i}": CHOICES[-1] for i in range(FIELDS)}}

# This nearly fills a request's body, with the choices that take longest to find.
COUNTER = {"title": "Dense", "vessel": [{"field": "f0", "one_of": CHOICES[-210:]}] * 50}


def seconds_for_page(boss, crew, size):
    """Returns the best of three tries, since other work on the machine can slow any one."""
    tries = []
    for _ in range(3):
        began = time.monotonic()
        page = timed(boss, "GET", f"/crew/{crew}/totals/c0?from=1905-03-01&limit={size}")
        tries.append(time.monotonic() - began)
        assert len(page["runs"]) == size
    return min(tries)


with Server() as server:
    boss = server.boss
    for i in range(FIELDS):
        call(boss, "PUT", f"/fields/f{i}", {"title": "Flag", "choices": CHOICES})
    vessels = in_parallel(VESSELS, lambda _: call(boss, "POST", "/vessels", VESSEL, 201)["id"])
    in_parallel(COUNTERS, lambda i: call(boss, "PUT", f"/counters/c{i}", COUNTER))

    assert list(timed(boss, "GET", "/counters")["counters"].values()) == [COUNTER] * COUNTERS

    # The last vessels get all the changes that there's room for.
    def record_changes(i):
        for day in range(100):
            path = f"/vessels/{vessels[-1 - i]}/changes/{date(2000, 1, 1) + timedelta(day)}"
            call(boss, "PUT", path, {"values": {"f0": CHOICES[-1]}})

    in_parallel(500, record_changes)
    call(boss, "PUT", f"/vessels/{vessels[0]}/changes/2000-01-01", {"cleared": ["f0"]}, 409)

    # Nothing uses the first choice, and everything uses the last.
    timed(boss, "PUT", "/fields/f0", {"title": "Flag", "choices": CHOICES[1:]})
    timed(boss, "PUT", "/fields/f0", {"title": "Flag", "choices": CHOICES[:-1]}, 409)

    # Nearly every entry is in every run, and most of the work is testing their vessels.
    ann = join("ann")
    fill_log(boss, ann["token"], vessels)
    assert seconds_for_page(boss, ann["id"], 200) < 10 * seconds_for_page(boss, ann["id"], 1)
