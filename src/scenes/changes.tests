// A vessel's dated changes, and how they decide which days count.
import json
import tasks
import time { Date }
import server/scenarios
import ../main { with_server }
import ./replies { describe_runs, describe_unmet, is_refused_for }
import ./season {
  april, commercial, november, october, open_season_with_changes, private, private_aurora, Season,
  use_field,
}
import ./steps {
  confirm, date_of, id_of, log_entry, log_in, names_found, period, query_for, restart, Seen,
  sign_up, split_at, totals_in, yacht,
}

with scenarios

// Recording and showing changes

fn Season.change_dates(self) -> List<Text> {
  json.parse(@ann.get(@vessel_path()).body).at("changes").items().map(it => it.at("from").text())
}

test "changes are listed by date, and outlast a crash and a correction" {
  with_server(() => {
    season = open_season_with_changes([november, april, october])
    restart()
    expect season.change_dates() == ["2025-04-01", "2025-10-01", "2025-11-01"]
    changes = season.ann.get(season.vessel_path()).json_at("changes")
    expect changes.starts_with(`[{"from":"2025-04-01","values":{"use":"commercial"},"cleared":[]},`)
    expect season.sue.put(season.vessel_path(), yacht(50)).json_at("changes") == changes
    expect season.ann.get(season.vessel_path()).json_at("changes") == changes
    expect not season.ann.get("/vessels").contains("changes")
    expect season.sue.post("/vessels", private_aurora).json_at("changes") == "[]"
  })
}

test "a vessel is shown with its values today, or on the date that's asked for" {
  with_server(() => {
    season =
      open_season_with_changes([november, april, october, ("2025-07-01", `{"cleared":["length"]}`)])
    todays = `{"length":52.00,"use":"private"}`
    for (on, values) in [
      ("0000-01-01", `{"length":48.00,"use":"private"}`),
      ("2025-03-31", `{"length":48.00,"use":"private"}`),
      ("2025-04-01", `{"length":48.00,"use":"commercial"}`),
      ("2025-08-01", `{"use":"commercial"}`),
      ("2025-10-31", `{"length":52.00,"use":"commercial"}`),
      ("9999-12-31", todays),
      ("", todays),
    ] {
      expect season.ann.get("{season.vessel_path()}{query_for(on)}").json_at("values_on") == values
      expect season.ann.get("/vessels{query_for(on)}").json_at("vessels.0.values_on") == values
    }

    expect season.ann.get("{season.vessel_path()}?on=2025-02-30").status() == 400
    expect season.sue.put(season.vessel_path(), private_aurora).json_at("values_on") == todays
    expect season.sue.put(season.change_path("2027-03-01"), commercial).text_at("values_on.use")
      == "commercial"
    expect season.sue.post("/vessels", yacht(20)).json_at("values_on") == `{"length":20.00}`
  })
}

test "a change is replaced whole, and deleted once" {
  with_server(() => {
    season = open_season_with_changes([april, october])
    (sue, path) = (season.sue, season.change_path("2025-04-01"))
    expect sue.put(path, `{"cleared":["use","length","use"]}`).json_at("changes.0")
      == `{"from":"2025-04-01","values":{},"cleared":["use","length"]}`
    expect season.change_dates() == ["2025-04-01", "2025-10-01"]
    expect sue.delete(path).status() == 204
    expect season.change_dates() == ["2025-10-01"]
    for date in ["2025-04-01", "1899-12-31", "2025-02-30"] {
      expect sue.delete(season.change_path(date)).status() == 404
    }

    expect sue.put("/vessels/unknown/changes/2025-04-01", commercial).status() == 404
    expect sue.delete("/vessels/unknown/changes/2025-10-01").status() == 404
  })
}

test "a change with a bad date, or that doesn't fit the fields, isn't saved" {
  with_server(() => {
    season = open_season_with_changes([])
    expect season.sue.put(season.change_path("2025-04-01"), `{}`).status() == 400
    expect season.sue.put(season.change_path("2025-04-01"), `{"values":{},"cleared":[]}`).status()
      == 400
    for (date, body, field) in [
      ("1899-12-31", commercial, "date"),
      ("2027-03-02", commercial, "date"),
      ("2025-04-01", `{"cleared":["beam"]}`, "cleared"),
      ("2025-04-01", `{"values":{"length":50},"cleared":["length"]}`, "cleared"),
      ("2025-04-01", `{"values":{"use":"navy"}}`, "values.use"),
      ("2025-04-01", `{"values":{"length":"long"}}`, "values.length"),
      ("2025-04-01", `{"values":{"beam":9}}`, "values.beam"),
    ] {
      reply = season.sue.put(season.change_path(date), body)
      expect is_refused_for(field, reply)
    }

    for name in ["changes", "history"] {
      expect season.sue.put(season.vessel_path(), "\{\"name\":\"A\",\"{name}\":[]}").status() == 400
    }

    expect season.change_dates().is_empty()
    for date in ["1900-01-01", "2027-03-01"] { season.record(date, commercial) }
  })
}

test "deleting a vessel deletes its changes, which frees their fields" {
  with_server(() => {
    boss = log_in("boss")
    expect boss.put("/fields/use", use_field).status() == 200
    path = "/vessels/{boss.post("/vessels", `{"name":"Ghost"}`).text_at("id")}"
    expect boss.put("{path}/changes/2025-04-01", commercial).status() == 200
    expect boss.delete("/fields/use").status() == 409
    expect boss.delete(path).status() == 204
    expect boss.delete("{path}/changes/2025-04-01").status() == 404
    expect boss.delete("/fields/use").status() == 204
  })
}

test "a vessel with 100 changes takes no more, but one of them can be replaced" {
  with_server(() => {
    season = open_season_with_changes([])
    first = (Date.parse("2025-01-01") else panic("that's a date")).day_number()
    for i in 0..100 {
      season.record(date_of(first + i), if i % 2 == 0 { commercial } else { private })
    }

    expect season.sue.put(season.change_path("2025-04-11"), commercial).status() == 409
    runs = describe_runs(season.account("charter", "limit=200"))
    expect runs.size == 100 and runs[99] == "2025-04-10 266 not_qualifying"
    expect totals_in(season.ann, "charter") == (50, 0)

    season.record("2025-04-10", commercial)
    expect totals_in(season.ann, "charter") == (316, 0)
    expect season.change_dates().size == 100
  })
}

test "changes and a correction that are sent together are all kept" {
  with_server(() => {
    (season, changes) = (open_season_with_changes([]), [april, october, november])
    statuses = simulate(only: [], () => tasks.map_index(4, i => {
      (date, body) =
        changes.get(i) else return season.sue.put(season.vessel_path(), yacht(50)).status()
      season.sue.put(season.change_path(date), body).status()
    }))

    expect statuses == [200, 200, 200, 200]
    expect season.change_dates() == ["2025-04-01", "2025-10-01", "2025-11-01"]
    expect season.ann.get(season.vessel_path()).json_at("values") == `{"length":50.00}`
  })
}

// Counting by them

test "an entry counts on just the days when its vessel qualified" {
  with_server(() => {
    season = open_season_with_changes([april])
    (ann, vera, bob) = (season.ann, season.vera, sign_up("bob"))
    logged = log_entry(bob, period(season.vessel, "2022-01-01..2023-12-31"))
    expect confirm(vera, logged).status() == 200
    for _ in 0..2 {
      expect totals_in(ann, "charter") == (275, 0) and totals_in(ann, "all") == (365, 0)
      restart()
    }

    expect totals_in(ann, "charter", "2025-03-31") == (0, 0)
    expect totals_in(ann, "charter", "2025-04-01") == (1, 0)
    expect totals_in(bob, "charter") == (0, 0)
    expect names_found(vera, "verified=charter:275") == ["ann"]
    expect names_found(vera, "verified=charter:276").is_empty()

    log = ann.get("/crew/{id_of(ann)}/entries")
    expect log.int_at("entries.size") == 1 and log.int_at("entries.0.revision") == 1
    expect log.json_at("entries.0.is_verified") == "true"
  })
}

fn Season.four_totals(self) -> List<(Int, Int)> {
  ["all", "charter", "large", "both"].map(key => totals_in(@ann, key))
}

test "a day has to meet all conditions at once, however the entry is split" {
  with_server(() => {
    season = open_season_with_changes([november, april, october])
    expected = [(365, 0), (214, 0), (92, 0), (31, 0)]
    expect season.four_totals() == expected
    expect describe_runs(season.account("all")) == ["2025-01-01 365 verified"]
    expect season.account("charter").int_at("runs.size") == 3

    var parts: List<Seen> = [
      Seen { crew: id_of(season.ann), id: season.first_entry_id(), revision: 1 },
    ]
    for at in ["2025-03-31", "2025-04-01", "2025-10-15"] {
      parts.push(split_at(season.ann, parts[parts.size - 1], at))
      expect season.four_totals() == expected
    }

    unmet_terms = season.account("charter").json_at("unmet_terms")
    expect parts.map(part => unmet_terms.contains(part.id)) == [true, true, false, true]
  })
}

test "totals follow a correction, and a change that's cleared, replaced or deleted" {
  with_server(() => {
    season = open_season_with_changes([april, october])
    (ann, sue) = (season.ann, season.sue)
    expect sue.put(season.vessel_path(), private_aurora.replace("48", "50")).int_at("changes.size")
      == 2
    expect totals_in(ann, "large") == (365, 0)
    season.record("2025-07-01", `{"cleared":["length"]}`)
    expect totals_in(ann, "large") == (273, 0)
    expect ann.get("{season.vessel_path()}?on=2025-08-01").json_at("values_on")
      == `{"use":"commercial"}`

    season.record("2025-04-01", `{"values":{"length":49}}`)
    expect totals_in(ann, "charter") == (0, 0) and totals_in(ann, "large") == (182, 0)
    expect sue.delete(season.change_path("2025-04-01")).status() == 204
    expect totals_in(ann, "large") == (273, 0)
    expect sue.delete(season.change_path("2025-04-01")).status() == 404
  })
}

test "a cap and a shipyard limit are filled only by the days that qualify" {
  with_server(() => {
    (season, bob) = (open_season_with_changes([april]), sign_up("bob"))
    borealis = season.sue.post("/vessels", `{"name":"Borealis","values":{"use":"commercial"}}`)
    refit = log_entry(bob, period(season.vessel, "2025-03-01..2025-04-30", "shipyard"))
    expect confirm(season.vera, refit).status() == 200
    _ = bob.post("/entries", period(borealis.text_at("id"), "2025-03-22..2025-04-05"))
    limited = """
      \{"title":"C","vessel":[\{"field":"use","one_of":["commercial"]}],
      "shipyard_limit_days":20,"cap_days":28}
      """
    expect season.sue.put("/counters/limited", limited).status() == 200

    expect totals_in(bob, "limited") == (20, 8)
    account = bob.get("/crew/{id_of(bob)}/totals/limited")
    expect describe_runs(account) == [
      "2025-03-01 21 not_qualifying",
      "2025-03-22 8 unverified",
      "2025-03-30 2 cap",
      "2025-04-01 5 verified",
      "2025-04-06 15 verified",
      "2025-04-21 10 shipyard_limit",
    ]
    expect describe_unmet(account) == ["vessel.use", "vessel.use", "vessel.use", "", "", ""]
  })
}
