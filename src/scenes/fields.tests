// The fields that staff describe vessels by, and what keeps one from changing.
import server/scenarios { anonymous }
import ../main { with_server }
import ./season { open_season_with_changes }
import ./steps { length_field, log_in, register_aurora, restart, rig_field, sign_up }

with scenarios

test "staff define fields, which every member can read and which outlast a crash" {
  with_server(() => {
    (boss, ann) = (log_in("boss"), sign_up("ann"))
    expect ann.put("/fields/length", length_field).status() == 403
    expect boss.put("/fields/length", length_field).status() == 200
    expect boss.put("/fields/rig", rig_field).status() == 200
    expect boss.put("/fields/Rig", rig_field).status() == 404
    expect boss.put("/fields/flag", `{"title":"Flag","choices":[]}`).status() == 400

    restart()
    expect ann.get("/fields").json_at("fields")
      == "\{\"length\":{length_field},\"rig\":{rig_field}}"
    expect anonymous().get("/fields").status() == 401
  })
}

test "a field can't change so that a vessel no longer fits it" {
  with_server(() => {
    (boss, path) = (log_in("boss"), "/vessels/{register_aurora()}")
    expect boss.delete("/fields/length").status() == 409
    expect boss.put("/fields/length", rig_field).status() == 409
    expect boss.put("/fields/rig", `{"title":"Rig","choices":["sail"]}`).status() == 409
    expect boss.put("/fields/rig", `{"title":"Power","choices":["motor"]}`).status() == 200
    expect boss.delete(path).status() == 204
    expect boss.delete("/fields/length").status() == 204
    expect boss.delete("/fields/length").status() == 404
  })
}

test "a field or a choice that a change names is in use" {
  with_server(() => {
    season = open_season_with_changes([])
    (sue, flag) = (season.sue, `{"title":"Flag","choices":["malta","cayman"]}`)
    without_malta = flag.replace(`"malta",`, "")
    expect sue.put("/fields/flag", flag).status() == 200
    season.record("2025-06-01", `{"values":{"flag":"malta"}}`)
    expect sue.delete("/fields/flag").status() == 409
    expect sue.put("/fields/flag", without_malta).status() == 409

    season.record("2025-06-01", `{"cleared":["flag"]}`)
    expect sue.put("/fields/flag", without_malta).status() == 200
    expect sue.put("/fields/flag", `{"title":"Flag, as a number"}`).status() == 409
    expect sue.delete("/fields/flag").status() == 409

    expect sue.delete(season.change_path("2025-06-01")).status() == 204
    expect sue.delete("/fields/flag").status() == 204
  })
}
