"""The server's limits on rows, and the steps that fill it to them."""
from datetime import date, timedelta

from harness import call, in_parallel, timed

FIELDS, VESSELS, COUNTERS, ENTRIES = 50, 20_000, 200, 2_000
FIRST, LAST = date(1900, 1, 1), date(2020, 12, 31)  # The days that a full log spans.


def define_everything(boss):
    keys = [f"field_{i}" for i in range(FIELDS - 1)]
    for key in keys:
        call(boss, "PUT", f"/fields/{key}", {"title": key})
    call(boss, "PUT", "/fields/rig", {"title": "Rig", "choices": ["motor", "sail", "oars"]})
    call(boss, "PUT", "/fields/extra", {"title": "Extra"}, 409)

    vessel = {"name": "V" * 200, "values": {key: 30 for key in keys} | {"rig": "sail"}}
    vessels = in_parallel(VESSELS, lambda _: call(boss, "POST", "/vessels", vessel, 201)["id"])
    call(boss, "POST", "/vessels", vessel, 409)

    conditions = [{"field": key, "min": 24} for key in keys] + [{"field": "rig", "one_of": ["sail"]}]
    roles = [f"role_{i}" for i in range(299)] + ["deckhand"]
    counter = {"title": "All", "roles": roles, "vessel": conditions}
    in_parallel(COUNTERS, lambda i: call(boss, "PUT", f"/counters/c{i}", counter))
    call(boss, "PUT", "/counters/extra", counter, 409)
    return vessels


def fill_log(boss, ann, vessels):
    """Each entry lies just inside the one before, so all overlap and there are the most runs."""

    def period(i):
        return {
            "vessel": vessels[i],
            "role": "deckhand",
            "activity": "at_sea",
            "first_day": str(FIRST + timedelta(i)),
            "last_day": str(LAST - timedelta(i)),
        }

    def log(i):
        entry = call(ann, "POST", "/entries", period(i), 201)
        if i > 0:
            path = f"/crew/{entry['crew']}/entries/{entry['id']}/confirmation"
            call(boss, "PUT", path, {"revision": 1})
        return entry["id"]

    ids = in_parallel(ENTRIES - 1, log)
    timed(ann, "POST", f"/entries/{ids[-1]}/split", {"at": "1960-01-01"}, 201)
    call(ann, "POST", "/entries", period(0), 409)


def set_min_stint(boss, days):
    counter = call(boss, "GET", "/counters")["counters"]["c0"] | {"min_stint_days": days}
    in_parallel(COUNTERS, lambda i: call(boss, "PUT", f"/counters/c{i}", counter))
