// The register of vessels. changes.tests has their dated changes.
import json
import server/scenarios { wait }
import ../main { with_server }
import ../samples { Refit }
import ./replies { is_refused_for }
import ./season { april, open_season, open_season_with_changes, private, private_aurora, Season }
import ./steps {
  aurora, confirm, hire, january, log_entry, log_in, log_verified, period, register_aurora, restart,
  rig_field, seen_in, send_refit, sign_up, totals_in, withdraw, yacht,
}

with scenarios

// Registering and deleting

test "staff register, correct and delete vessels" {
  with_server(() => {
    (boss, ann, path) = (log_in("boss"), sign_up("ann"), "/vessels/{register_aurora()}")
    expect ann.get(path).json_at("values") == `{"length":54.50,"rig":"motor"}`
    expect ann.post("/vessels", aurora).status() == 403
    expect ann.put(path, aurora).status() == 403
    expect boss.put(path, `{"name":"Borealis"}`).status() == 200
    expect ann.get("/vessels").text_at("vessels.0.name") == "Borealis"
    expect boss.delete(path).status() == 204
    expect boss.put(path, aurora).status() == 404
  })
}

test "a vessel's values have to fit the fields" {
  with_server(() => {
    (boss, path) = (log_in("boss"), "/vessels/{register_aurora()}")
    for (key, value) in [("length", `"long"`), ("rig", "3"), ("rig", `"oars"`), ("beam", "9")] {
      body = "\{\"name\":\"Aurora\",\"values\":\{\"{key}\":{value}}}"
      for reply in [boss.post("/vessels", body), boss.put(path, body)] {
        expect is_refused_for("values.{key}", reply)
      }
    }

    expect boss.post("/vessels", aurora.replace("54.5", "23.999")).status() == 400
  })
}

test "a vessel can't be deleted until its entries are, as when their owner leaves" {
  with_server(() => {
    (boss, ann, vessel) = (log_in("boss"), sign_up("ann"), register_aurora())
    expect ann.post("/entries", period(vessel, january)).status() == 201
    expect boss.delete("/vessels/{vessel}").status() == 409
    expect ann.delete("/me").status() == 204
    wait(1m)
    expect boss.delete("/vessels/{vessel}").status() == 204
  })
}

// Correcting

test "renaming a vessel keeps its starting values" {
  with_server(() => {
    season = open_season(yacht(54))
    Season { ann, vera, sue, vessel } = season
    _ = season.serve(january)
    (stan, path) = (hire("stan", "staff"), season.vessel_path())
    changes = sue.put("{path}/changes/2026-06-01", `{"values":{"length":56}}`).json_at("changes")
    expect confirm(vera, log_entry(stan, period(vessel, january))).status() == 200

    renamed = sue.put(path, `{"name":"Borealis"}`)
    expect totals_in(ann, "large") == (31, 0)
    expect renamed.status() == 200 and renamed.text_at("name") == "Borealis"
    expect renamed.json_at("values") == `{"length":54.00}` and renamed.json_at("changes") == changes
    restart()
    expect totals_in(ann, "large") == (31, 0)

    expect stan.put(path, `{"name":"Cygnus"}`).json_at("values") == `{"length":54.00}`
    expect sue.put(path, `{"name":"Cygnus","values":null}`).status() == 400
    expect stan.put(path, `{"name":"Cygnus","values":{}}`).status() == 403
    expect sue.put(path, `{"name":"Cygnus","values":{}}`).status() == 200
    expect totals_in(ann, "large") == (0, 0)

    bare = sue.post("/vessels", `{"name":"Bare"}`)
    expect bare.status() == 201 and bare.json_at("values") == `{}`
  })
}

// What staff can do to a vessel. A correction may leave out `values`.
type VesselEdit = correct(Refit?) | refit(Refit) | crash
type VesselEdits = List<VesselEdit> where it.size <= 12

test "a vessel's starting values are the last that were sent as such" (edits: VesselEdits) {
  set_time_limit(2m)
  with_server(() => {
    (boss, path) = (log_in("boss"), "/vessels/{register_aurora()}")
    var last_sent = boss.get(path).json_at("values")
    for step in edits {
      match step {
        :correct(none) => expect boss.put(path, `{"name":"Borealis"}`).status() == 200
        :correct(some(drawn)) => {
          values = drawn.change().values
          body = json.object().put("name", "Cygnus").put("values", values).finish()
          expect boss.put(path, body).status() == 200
          last_sent = json.encode(values)
        }
        :refit(refit) => _ = send_refit(boss, path, refit)
        :crash => restart()
      }

      expect boss.get(path).json_at("values") == last_sent
    }
  })
}

// Vessels that staff have served on

test "nobody changes the values of a vessel that they have a verified entry on" {
  role = each("staff", "admin")
  with_server(() => {
    season = open_season()
    Season { vera, sue, vessel, .. } = season
    _ = season.serve(january)
    (stan, path) = (hire("stan", role), season.vessel_path())
    expect sue.put("/fields/rig", rig_field).status() == 200
    confirmed = seen_in(confirm(vera, log_entry(stan, period(vessel, january))))
    emptied = `{"name":"Aurora","values":{}}`
    for body in [yacht(60), yacht(19), emptied, aurora.replace("54.5", "20")] {
      status = stan.put(path, body).status()
      expect totals_in(stan, "large") == (0, 0) and status == 403
    }

    expect stan.put(path, yacht(20, "Borealis")).status() == 200
    expect sue.put(path, yacht(60)).status() == 200
    expect totals_in(stan, "large") == (31, 0)

    expect withdraw(vera, confirmed).status() == 200
    expect stan.put(path, yacht(20)).status() == 200
    expect totals_in(stan, "large") == (0, 0)
  })
}

test "verified time stops a correction only to that vessel, and only if a value really changes" {
  with_server(() => {
    (stan, vessel) = (hire("stan", "staff"), register_aurora())
    other = stan.post("/vessels", aurora).text_at("id")
    expect stan.post("/entries", period(vessel, january)).status() == 201
    _ = log_verified(stan, period(vessel, january))

    respelled = `{"name":"Aurora","values":{"rig":"motor","length":54.50}}`
    expect stan.put("/vessels/{vessel}", respelled).status() == 200
    expect stan.put("/vessels/{vessel}", aurora.replace("motor", "sail")).status() == 403
    expect stan.put("/vessels/{other}", yacht(60)).status() == 200
  })
}

test "nobody saves or deletes a change that's dated on or before their last verified day" {
  role = each("staff", "admin")
  with_server(() => {
    (season, stan) = (open_season_with_changes([april]), hire("stan", role))
    for days in ["2025-03-01..2025-04-30", "2024-01-01..2024-01-31"] {
      expect confirm(season.vera, log_entry(stan, period(season.vessel, days))).status() == 200
    }

    for date in ["2024-06-01", "2025-03-01", "2025-04-01", "2025-04-30"] {
      expect stan.put(season.change_path(date), private).status() == 403
    }

    expect stan.delete(season.change_path("2025-04-01")).status() == 403
    expect stan.delete(season.change_path("2025-04-02")).status() == 404
    expect stan.put(season.vessel_path(), private_aurora.replace("private", "commercial")).status()
      == 403
    expect stan.put(season.vessel_path(), private_aurora.replace("Aurora", "Dawn")).status() == 200
    expect totals_in(stan, "charter") == (30, 0)

    // Neither unverified time nor time on another vessel stands in the way.
    other = stan.post("/vessels", private_aurora).text_at("id")
    expect confirm(season.vera, log_entry(stan, period(other, january))).status() == 200
    expect stan.post("/entries", period(season.vessel, january)).status() == 201
    may = season.change_path("2025-05-01")
    expect stan.put(may, private).status() == 200
    expect totals_in(stan, "charter") == (30, 0) and totals_in(season.ann, "charter") == (30, 0)

    expect season.vera.put(may, private).status() == 403 and season.vera.delete(may).status() == 403
    expect stan.delete(may).status() == 204
  })
}
