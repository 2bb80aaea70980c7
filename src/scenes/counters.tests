// Defining counters. stints.tests has the minimum stint, and totals.tests has what counters count.
import server/scenarios
import ../main { with_server }
import ./steps { deck_time, log_in, register_aurora, sign_up }

with scenarios

test "staff define counters, which keep the fields that they use from changing" {
  with_server(() => {
    (boss, ann) = (log_in("boss"), sign_up("ann"))
    expect boss.delete("/vessels/{register_aurora()}").status() == 204
    expect ann.put("/counters/deck", deck_time).status() == 403
    expect boss.put("/counters/deck", deck_time).status() == 200
    expect ann.get("/counters").int_at("counters.deck.cap_days") == 60

    expect boss.delete("/fields/length").status() == 409
    expect boss.put("/fields/rig", `{"title":"Rig","choices":["sail"]}`).status() == 409
    expect boss.delete("/counters/deck").status() == 204
    expect boss.delete("/fields/length").status() == 204
  })
}

test "a counter whose terms make no sense is refused" {
  with_server(() => {
    (boss, _) = (log_in("boss"), register_aurora())
    for term in [
      `"roles":[]`,
      `"activities":["asleep"]`,
      `"window_months":0`,
      `"cap_days":-1`,
      `"cap":10`,
      `"vessel":[{"field":"beam","min":1}]`,
      `"vessel":[{"field":"length"}]`,
      `"vessel":[{"field":"length","min":2,"max":1}]`,
      `"vessel":[{"field":"length","one_of":["motor"]}]`,
      `"vessel":[{"field":"rig","min":1}]`,
      `"vessel":[{"field":"rig","one_of":["oars"]}]`,
      `"vessel":[{"field":"rig","one_of":["sail"],"min":1}]`,
    ] {
      expect boss.put("/counters/odd", "\{\"title\":\"Odd\",{term}}").status() == 400
    }
  })
}
