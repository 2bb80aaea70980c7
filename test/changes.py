#!/usr/bin/env python3
"""Counts a full log by the largest counters, on vessels with 100 changes that each name every field.

slow/changes.py does the same with as many such vessels as the limits allow.
"""
from datetime import date, timedelta

from harness import Server, call, in_parallel, join, send, timed
from limits import COUNTERS, ENTRIES, FIELDS, FIRST, LAST, define_everything, fill_log

CHANGES, ALL_CHANGES = 100, 50_000
SPACING = 390  # The days between a vessel's changes.
NUMBERS = [f"field_{i}" for i in range(FIELDS - 1)]
PASSING = {key: 30 for key in NUMBERS} | {"rig": "sail"}

# Only the last condition fails, so that none can be skipped.
FAILING = PASSING | {"rig": "motor"}


def change_day(vessel, number):
    """The vessels change on different days, all of them inside every entry."""
    return date(1906, 1, 1) + timedelta(SPACING * number + vessel % SPACING)


def record_changes(boss, vessels):
    """Each vessel fails from its first change, passes from its second, and so on."""

    def record(i):
        for number in range(CHANGES):
            path = f"/vessels/{vessels[i]}/changes/{change_day(i, number)}"
            reply = send(boss, "PUT", path, {"values": PASSING if number % 2 else FAILING})
            text = reply.read()
            assert reply.status == 200, text

    in_parallel(len(vessels), record)


def check_answers(boss, crew, vessel_count):
    # A day is lost only if every vessel fails on it.
    lost = CHANGES // 2 * (SPACING + 1 - min(vessel_count, SPACING))
    expected = {"verified": (LAST - FIRST).days - 1 - lost, "unverified": 2}
    totals = timed(boss, "GET", f"/crew/{crew}/totals")["totals"]
    assert totals.pop("open") == expected | {"verified": expected["verified"] + lost}
    assert list(totals.values()) == [expected] * (COUNTERS - 1)

    page = timed(boss, "GET", f"/crew/{crew}/totals/c0?from=1906-01-01&limit=200")
    assert len(page["runs"]) == 200 and page["runs"][0]["unmet"] == ["vessel.rig"]
    assert list(page["unmet_terms"].values()) == [["vessel.rig"]] * ENTRIES

    # No change ends a run here, so this page has to look at them all.
    page = timed(boss, "GET", f"/crew/{crew}/totals/open?from=1906-01-01&limit=3")
    assert page["runs"][0]["last_day"] == "1959-12-31"

    minimums = "&".join(f"verified=c{i}:{expected['verified']}" for i in range(10))
    assert timed(boss, "GET", f"/candidates?{minimums}")["matches"] == 1


def check_routes(boss, changed, spare):
    path = f"/vessels/{changed[0]}"
    first = f"{path}/changes/{change_day(0, 0)}"
    timed(boss, "PUT", f"{path}/changes/2020-01-01", {"values": PASSING}, 409)
    is_full = len(changed) * CHANGES == ALL_CHANGES
    extra = f"/vessels/{spare}/changes/2020-01-01"
    timed(boss, "PUT", extra, {"values": PASSING}, 409 if is_full else 200)
    timed(boss, "DELETE", first, status=204)
    call(boss, "PUT", extra, {"values": PASSING})
    call(boss, "DELETE", extra, status=204)
    assert len(timed(boss, "PUT", first, {"values": FAILING})["changes"]) == CHANGES
    assert len(timed(boss, "PUT", path, {"name": "W", "values": PASSING})["changes"]) == CHANGES
    assert timed(boss, "PUT", path, {"name": "X"})["values"] == PASSING
    assert timed(boss, "GET", f"{path}?on={change_day(0, 98)}")["values_on"] == FAILING
    listed = timed(boss, "GET", "/vessels?limit=200")["vessels"]
    assert [vessel["values_on"] for vessel in listed] == [PASSING] * 200

    # Nothing uses oars, and only the changes use a motor.
    timed(boss, "PUT", "/fields/rig", {"title": "Rig", "choices": ["motor", "sail"]})
    timed(boss, "PUT", "/fields/rig", {"title": "Rig", "choices": ["sail"]}, 409)


def check_changes(changed_vessels):
    with Server() as server:
        boss, ann = server.boss, join("ann")
        vessels = sorted(define_everything(boss))
        changed = vessels[:changed_vessels]
        record_changes(boss, changed)
        fill_log(boss, ann["token"], changed * ENTRIES)
        call(boss, "DELETE", f"/counters/c{COUNTERS - 1}", status=204)
        call(boss, "PUT", "/counters/open", {"title": "Open"})
        check_routes(boss, changed, vessels[-1])

        server.restart()
        check_answers(boss, ann["id"], changed_vessels)


if __name__ == "__main__":
    check_changes(changed_vessels=20)
