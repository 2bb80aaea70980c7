// A counter's minimum stint. src/stints.tests tests how stints are measured, without a server.
import json
import server/scenarios
import ../main { with_server }
import ./replies { describe_runs, describe_unmet, is_refused_for }
import ./season { open_season, private, private_aurora, Season }
import ./steps {
  confirm, define_counter, log_in, log_verified, names_found, period, restart, sign_up, split_at,
  totals_in, withdraw, yacht,
}

with scenarios

fn Season.register_borealis(self) -> Text {
  @sue.post("/vessels", yacht(20, "Borealis")).text_at("id")
}

test "a minimum stint is a whole number of at least 1, and is shown when it's set" {
  with_server(() => {
    boss = log_in("boss")
    expect define_counter(boss, "steady", `"min_stint_days":14`).status() == 200
    for minimum in ["0", "-1", "1.5", `"14"`, "true", "[14]", "9223372036854775808"] {
      for key in ["steady", "odd"] {
        reply = define_counter(boss, key, "\"min_stint_days\":{minimum}")
        expect is_refused_for("min_stint_days", reply)
      }
    }

    expect define_counter(boss, "all", `"min_stint_days":null`).status() == 200
    restart()
    expect sign_up("ann").get("/counters").json_at("counters")
      == `{"all":{"title":"C","vessel":[]},"steady":{"title":"C","vessel":[],"min_stint_days":14}}`
  })
}

test "a stint counts only if it's as long as the minimum, in totals, accounts and searches" {
  with_server(() => {
    season = open_season()
    short = season.serve("2025-01-01..2025-01-13")
    _ = season.serve("2025-03-01..2025-03-14")
    for _ in 0..2 {
      expect totals_in(season.ann, "all") == (27, 0) and totals_in(season.ann, "steady") == (14, 0)
      restart()
    }

    account = season.account("steady")
    expect describe_runs(account) == ["2025-01-01 13 not_qualifying", "2025-03-01 14 verified"]
    expect describe_unmet(account) == ["stint", ""]
    expect account.json_at("unmet_terms") == json.object().put(short.id, ["stint"]).finish()
    expect names_found(season.vera, "verified=steady:14") == ["ann"]
    expect names_found(season.vera, "verified=steady:15").is_empty()
  })
}

test "a short stint is left out of the unverified total too" {
  with_server(() => {
    season = open_season()
    logged = ["2025-01-01..2025-01-03", "2025-06-01..2025-06-30"].map(days => season.log(days))
    expect totals_in(season.ann, "steady") == (0, 30)
    for entry in logged { expect confirm(season.vera, entry).status() == 200 }
    expect totals_in(season.ann, "steady") == (30, 0)
  })
}

test "a stint is measured past the date that's asked for, and before the window" {
  with_server(() => {
    season = open_season()
    entry = season.serve("2025-03-01..2025-03-31")
    expect define_counter(season.sue, "recent", `"min_stint_days":14,"window_months":1`).status()
      == 200
    expect totals_in(season.ann, "steady", "2025-03-05") == (5, 0)
    expect totals_in(season.ann, "recent", "2025-04-28") == (3, 0)

    // Now whole entries lie outside those days.
    _ = split_at(season.ann, split_at(season.ann, entry, "2025-03-06"), "2025-03-29")
    expect totals_in(season.ann, "steady", "2025-03-05") == (5, 0)
    expect totals_in(season.ann, "recent", "2025-04-28") == (3, 0)
  })
}

test "a stint includes the days that fail another term, and is named before the vessel's fields" {
  with_server(() => {
    season = open_season(private_aurora.replace("private", "commercial"))
    season.record("2025-03-06", private)
    _ = season.serve("2025-03-01..2025-03-31")
    _ = season.serve("2025-05-01..2025-05-03", role: "cook")
    terms =
      `"roles":["deckhand"],"vessel":[{"field":"use","one_of":["commercial"]}],"min_stint_days":14`
    expect define_counter(season.sue, "charter", terms).status() == 200
    expect totals_in(season.ann, "charter") == (5, 0)

    account = season.account("charter")
    expect describe_runs(account)
      == ["2025-03-01 5 verified", "2025-03-06 26 not_qualifying", "2025-05-01 3 not_qualifying"]
    expect describe_unmet(account) == ["", "vessel.use", "role stint vessel.use"]
  })
}

test "a short stint on one vessel gains nothing by overlapping a long one on another" {
  with_server(() => {
    season = open_season()
    long = season.serve("2025-03-01..2025-03-31")
    _ = log_verified(season.ann, period(season.register_borealis(), "2025-03-30..2025-04-03"))
    expect totals_in(season.ann, "all") == (34, 0) and totals_in(season.ann, "steady") == (31, 0)

    account = season.account("steady")
    expect describe_runs(account)
      == ["2025-03-01 29 verified", "2025-03-30 2 verified", "2025-04-01 3 not_qualifying"]
    expect describe_unmet(account) == ["", "stint", "stint"]
    expect account.text_at("runs.1.counted_entry") == long.id
  })
}

test "a short stint uses none of a shipyard limit or a cap" {
  (term, reason) = each(("shipyard_limit_days", "shipyard_limit"), ("cap_days", "cap"))
  with_server(() => {
    season = open_season()
    _ = log_verified(
      season.ann,
      period(season.register_borealis(), "2025-01-01..2025-01-10", "shipyard"),
    )
    _ = season.serve("2025-03-01..2025-03-31", "shipyard")
    expect define_counter(season.sue, "limited", "\"min_stint_days\":14,\"{term}\":20").status()
      == 200
    expect totals_in(season.ann, "limited") == (20, 0)
    expect describe_runs(season.account("limited"))
      == ["2025-01-01 10 not_qualifying", "2025-03-01 20 verified", "2025-03-21 11 {reason}"]
  })
}

test "one day meets a minimum of 1, or of none" {
  with_server(() => {
    season = open_season()
    _ = season.serve("2025-01-01..2025-01-01")
    expect totals_in(season.ann, "steady") == (0, 0)
    expect define_counter(season.sue, "steady", `"min_stint_days":1`).status() == 200
    expect totals_in(season.ann, "steady") == (1, 0)
    expect define_counter(season.sue, "steady").status() == 200
    expect totals_in(season.ann, "steady") == (1, 0)
  })
}

test "a stint that needs an unconfirmed entry to be long enough counts as unverified" {
  with_server(() => {
    season = open_season()
    (ann, vera, first) = (season.ann, season.vera, season.serve("2025-03-01..2025-03-10"))
    expect totals_in(ann, "steady") == (0, 0)
    later = season.log("2025-03-11..2025-03-20", "in_port", "bosun")
    expect totals_in(ann, "steady") == (0, 20) and totals_in(ann, "all") == (10, 10)
    expect names_found(vera, "verified=steady:1").is_empty()

    account = season.account("steady")
    expect describe_runs(account) == ["2025-03-01 10 unverified", "2025-03-11 10 unverified"]
    expect account.text_at("runs.0.counted_entry") == first.id
    expect describe_unmet(account) == ["", ""] and account.json_at("unmet_terms") == `{}`

    expect confirm(vera, later).status() == 200 and totals_in(ann, "steady") == (20, 0)
    expect withdraw(vera, later).status() == 200 and totals_in(ann, "steady") == (0, 20)
  })
}

test "confirmed days whose stint isn't confirmed fill a cap after the verified days" {
  with_server(() => {
    season = open_season()
    expect define_counter(season.sue, "steady", `"min_stint_days":14,"cap_days":25`).status() == 200
    _ = season.serve("2026-01-01..2026-01-10")
    second = season.log("2026-01-11..2026-01-20")
    _ = season.serve("2026-03-01..2026-03-20")
    expect totals_in(season.ann, "steady") == (20, 5)
    expect describe_runs(season.account("steady")) == [
      "2026-01-01 5 unverified",
      "2026-01-06 5 cap",
      "2026-01-11 10 cap",
      "2026-03-01 20 verified",
    ]

    expect confirm(season.vera, second).status() == 200
    expect totals_in(season.ann, "steady") == (25, 0)
    expect describe_runs(season.account("steady")) == [
      "2026-01-01 10 verified",
      "2026-01-11 10 verified",
      "2026-03-01 5 verified",
      "2026-03-06 15 cap",
    ]
  })
}
