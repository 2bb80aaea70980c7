#!/usr/bin/env python3
"""Times a search of 10,000 candidates with 30 entries each, on the largest register of vessels.

Run it in an empty folder, with the built server's path in PROGRAM and a free port in PORT.
"""
import sys
from datetime import date, timedelta
from pathlib import Path

sys.path.insert(0, str(Path(__file__).resolve().parent.parent / "test"))
from harness import Server, call, connect, in_parallel, join, timed
from limits import define_everything, set_min_stint

CANDIDATES, ENTRIES = 10_000, 30


def add_candidate(number, vessels):
    # Sign-ups are limited for each address, so the candidates come from several on the loopback.
    connect(source=f"127.0.0.{2 + number % 100}")
    token = join(f"crew{number}")["token"]
    for i in range(ENTRIES):
        first = date(2005, 1, 1) + timedelta(240 * i)
        period = {
            "vessel": vessels[(number * ENTRIES + i) % len(vessels)],
            "role": "deckhand",
            "activity": "at_sea",
            "first_day": str(first),
            "last_day": str(first + timedelta(number % 200)),
        }
        call(token, "POST", "/entries", period, 201)


with Server() as server:
    boss = server.boss
    vessels = define_everything(boss)
    in_parallel(CANDIDATES, lambda number: add_candidate(number, vessels))
    connect()  # The old connection has been idle for minutes.

    found = timed(boss, "GET", f"/candidates?unverified=c0:{101 * ENTRIES}")
    assert found["matches"] == CANDIDATES // 2
    assert found["candidates"][0]["totals"]["c0"]["unverified"] == 200 * ENTRIES
    minimums = "&".join(f"unverified=c{i}:0" for i in range(10))
    assert timed(boss, "GET", f"/candidates?{minimums}")["matches"] == CANDIDATES

    set_min_stint(boss, 101)
    assert timed(boss, "GET", "/candidates?unverified=c0:1")["matches"] == CANDIDATES // 2

    # This is the slowest minimum, since every stint is measured and none is left out.
    set_min_stint(boss, 1)
    assert timed(boss, "GET", f"/candidates?{minimums}")["matches"] == CANDIDATES
