#!/usr/bin/env python3
"""Times a search of 10,000 candidates with 30 entries each, on the largest register of vessels.

Run it in an empty folder, with the built server's path in PROGRAM and a free port in PORT.
"""
import http.client
import os
import sys
from datetime import date, timedelta
from pathlib import Path

sys.path.insert(0, str(Path(__file__).resolve().parent.parent / "test"))
from largest import PASSWORD, call, define_everything, in_parallel, local, set_min_stint, start, timed

CANDIDATES, ENTRIES = 10_000, 30


def add_candidate(number, vessels):
    # Sign-ups are limited for each address, so the candidates come from several on the loopback.
    source = (f"127.0.0.{2 + number % 100}", 0)
    port = int(os.environ["PORT"])
    local.connection = http.client.HTTPConnection("127.0.0.1", port, source_address=source)
    token = call(None, "POST", "/join", {"name": f"crew{number}", "password": PASSWORD})["token"]
    for i in range(ENTRIES):
        first = date(2005, 1, 1) + timedelta(240 * i)
        period = {
            "vessel": vessels[(number * ENTRIES + i) % len(vessels)],
            "role": "deckhand",
            "activity": "at_sea",
            "first_day": str(first),
            "last_day": str(first + timedelta(number % 200)),
        }
        call(token, "POST", "/entries", period, 201)


server = start()
try:
    boss = call(None, "POST", "/login", {"name": "boss", "password": PASSWORD})["token"]
    vessels = define_everything(boss)
    in_parallel(CANDIDATES, lambda number: add_candidate(number, vessels))
    del local.connection  # It has been idle for minutes.

    found = timed(boss, "GET", f"/candidates?unverified=c0:{101 * ENTRIES}")
    assert found["matches"] == CANDIDATES // 2
    assert found["candidates"][0]["totals"]["c0"]["unverified"] == 200 * ENTRIES
    minimums = "&".join(f"unverified=c{i}:0" for i in range(10))
    assert timed(boss, "GET", f"/candidates?{minimums}")["matches"] == CANDIDATES

    set_min_stint(boss, 101)
    assert timed(boss, "GET", "/candidates?unverified=c0:1")["matches"] == CANDIDATES // 2

    # This is the slowest minimum, since every stint is measured and none is left out.
    set_min_stint(boss, 1)
    assert timed(boss, "GET", f"/candidates?{minimums}")["matches"] == CANDIDATES
finally:
    server.kill()
