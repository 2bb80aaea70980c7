// A member's totals, and the account that justifies one day by day.
import server/scenarios
import ../main { with_server }
import ./replies { describe_runs, describe_unmet }
import ./season {
  april, november, october, open_season, open_season_with_changes, private, private_aurora,
}
import ./steps {
  aurora, confirm, deck_totals, define_counter, id_of, january, log_entry, log_in, log_verified,
  period, set_up_deck_time, sign_up, totals_in,
}

with scenarios

// Totals

test "totals follow the date, confirmations and corrections to a vessel" {
  with_server(() => {
    (ann, boss, vessel) = (sign_up("ann"), log_in("boss"), set_up_deck_time())
    expect deck_totals(ann) == (0, 0)
    _ = log_verified(ann, period(vessel, january))
    overlapping = log_entry(ann, period(vessel, "2026-01-20..2026-02-10", role: "bosun"))
    expect deck_totals(ann) == (31, 10)
    expect deck_totals(ann, "2025-12-31") == (0, 0)
    expect deck_totals(ann, "2026-01-05") == (5, 0)
    expect deck_totals(ann, "2028-01-30") == (1, 10)
    expect deck_totals(ann, "0000-01-01") == (0, 0) and deck_totals(ann, "9999-12-31") == (0, 0)

    expect confirm(boss, overlapping).status() == 200
    expect deck_totals(ann) == (41, 0)
    expect boss.put("/vessels/{vessel}", aurora.replace("54.5", "23.99")).status() == 200
    expect deck_totals(ann) == (0, 0)
    expect sign_up("bo").get("/crew/{id_of(ann)}/totals").status() == 404
  })
}

test "time on a sailing yacht isn't motor time" {
  with_server(() => {
    (ann, _) = (sign_up("ann"), set_up_deck_time())
    ketch = log_in("boss").post("/vessels", aurora.replace("motor", "sail")).text_at("id")
    logged = log_verified(ann, period(ketch, january))
    expect deck_totals(ann) == (0, 0)

    days = ann.get("/crew/{id_of(ann)}/totals/deck")
    expect describe_runs(days) == ["2026-01-01 31 not_qualifying"]
    expect days.json_at("unmet_terms.{logged.id}") == `["vessel.rig"]`
  })
}

test "a window of a month begins the day after the same date, or after a shorter month's last" {
  with_server(() => {
    season = open_season()
    expect define_counter(season.sue, "recent", `"window_months":1`).status() == 200
    _ = season.serve("2026-02-01..2026-03-31")
    for (on, verified) in [
      ("03-27", 28),
      ("03-28", 28),
      ("03-31", 31),
      ("04-30", 1),
      ("05-01", 0),
    ] {
      expect totals_in(season.ann, "recent", "2026-{on}") == (verified, 0)
    }

    expect describe_runs(season.account("recent", "on=2026-03-30"))
      == ["2026-02-01 28 before_window", "2026-03-01 30 verified", "2026-03-31 1 after_date"]
  })
}

// Accounts

test "a total is justified day by day" {
  with_server(() => {
    (ann, vessel) = (sign_up("ann"), set_up_deck_time())
    bare = log_in("boss").post("/vessels", `{"name":"Bare","values":{"rig":"motor"}}`).text_at("id")
    first = log_verified(ann, period(vessel, "2025-02-20..2025-03-31")).id
    _ = log_verified(ann, period(vessel, "2025-03-30..2025-04-15", "shipyard"))
    galley = ann.post("/entries", period(bare, january, "in_port", "cook")).text_at("id")
    _ = ann.post("/entries", period(vessel, "2026-06-01..2026-06-30"))

    path = "/crew/{id_of(ann)}/totals/deck"
    reply = ann.get(path)
    expect describe_runs(reply) == [
      "2025-02-20 10 before_window",
      "2025-03-02 28 verified",
      "2025-03-30 2 verified",
      "2025-04-01 10 verified",
      "2025-04-11 5 shipyard_limit",
      "2026-01-01 31 not_qualifying",
      "2026-06-01 20 unverified",
      "2026-06-21 10 cap",
    ]
    expect (reply.int_at("verified"), reply.int_at("unverified")) == (40, 20)
    expect reply.int_at("runs.2.entries.size") == 2
      and reply.text_at("runs.2.counted_entry") == first
    expect reply.json_at("unmet_terms.{galley}") == `["role","activity","vessel.length"]`

    page = ann.get("{path}?on=2025-02-25&from=2025-02-22&limit=2")
    expect describe_runs(page) == ["2025-02-22 4 verified", "2025-02-26 32 after_date"]
    expect page.text_at("next") == "2025-03-30"
    expect sign_up("bo").get(path).status() == 404
    expect ann.get("{path}_2").status() == 404
  })
}

test "a day over the shipyard limit counts by an unconfirmed entry at sea" {
  with_server(() => {
    season = open_season()
    expect define_counter(season.sue, "yard", `"shipyard_limit_days":5`).status() == 200
    _ = season.serve("2026-01-01..2026-01-10", "shipyard")
    at_sea = season.log("2026-01-08..2026-01-12")
    expect totals_in(season.ann, "yard") == (5, 5)

    account = season.account("yard")
    expect describe_runs(account) == [
      "2026-01-01 5 verified",
      "2026-01-06 2 shipyard_limit",
      "2026-01-08 3 unverified",
      "2026-01-11 2 unverified",
    ]
    expect account.text_at("runs.2.counted_entry") == at_sea.id
    expect confirm(season.vera, at_sea).status() == 200 and totals_in(season.ann, "yard") == (10, 0)
  })
}

test "each run names the terms that fail on its days, on any size of page" {
  with_server(() => {
    season = open_season_with_changes([november, april, october])
    account = season.account("both")
    expect account.json_at("unmet_terms.{season.first_entry_id()}")
      == `["vessel.length","vessel.use"]`
    expect describe_runs(account) == [
      "2025-01-01 90 not_qualifying",
      "2025-04-01 183 not_qualifying",
      "2025-10-01 31 verified",
      "2025-11-01 61 not_qualifying",
    ]
    expect describe_unmet(account)
      == ["vessel.length vessel.use", "vessel.length", "", "vessel.use"]

    var from = ""
    for at in 0..4 {
      page = season.account("both", "limit=1&from={from}")
      expect page.json_at("runs") == "[{account.json_at("runs.{at}")}]"
      expect page.json_at("unmet_terms") == account.json_at("unmet_terms")
      expect page.contains("next") == (at < 3)
      if at < 3 { from = page.text_at("next") }
    }

    early = season.account("both", "on=2024-12-31")
    expect describe_runs(early).all(run => run.ends_with("after_date"))
    expect describe_unmet(early) == describe_unmet(account)
  })
}

test "a term is named once, in the counter's order and not in the order of failing" {
  with_server(() => {
    season =
      open_season_with_changes([("2025-04-01", `{"values":{"length":70,"use":"commercial"}}`)])
    odd = """
      \{"title":"C","roles":["deckhand"],"activities":["at_sea"],"vessel":[\{"field":"length","min":1},
      \{"field":"use","one_of":["commercial"]},\{"field":"length","max":60},\{"field":"length","max":65}]}
      """
    expect season.sue.put("/counters/odd", odd).status() == 200
    _ = season.ann.post("/entries", period(season.vessel, "2025-03-31..2025-04-01", "in_port"))
    _ = season.ann.post("/entries", period(season.vessel, "2025-03-31..2025-04-01", role: "cook"))
    season.record("2025-12-01", private)

    account = season.account("odd")
    expect account.json_at("unmet_terms.{season.first_entry_id()}")
      == `["vessel.length","vessel.use"]`
    expect describe_unmet(account) == [
      "vessel.use",
      "role activity vessel.use",
      "role activity vessel.length",
      "vessel.length",
      "vessel.length vessel.use",
    ]
  })
}

test "a run ends where only its counted entry changes" {
  with_server(() => {
    season = open_season_with_changes([april])
    other =
      season.sue.post("/vessels", private_aurora.replace("private", "commercial")).text_at("id")
    expect season.sue.put("/vessels/{other}/changes/2025-04-01", private).status() == 200
    twin = log_verified(season.ann, period(other, "2025-01-01..2025-12-31")).id

    account = season.account("charter")
    expect describe_runs(account) == ["2025-01-01 90 verified", "2025-04-01 275 verified"]
    expect describe_unmet(account) == ["vessel.use", "vessel.use"]
    expect account.text_at("runs.0.counted_entry") == twin
    expect account.text_at("runs.1.counted_entry") == season.first_entry_id()
  })
}
