// Defining counters. stints.tests has the minimum stint, and totals.tests has what counters count.
import json
import server/scenarios
import ../main { with_server }
import ./replies { is_refused_for }
import ./season { open_season }
import ./steps { deck_time, define_counter, hire, log_in, register_aurora, sign_up }

with scenarios

test "staff define counters, which keep the fields that they use from changing" {
  with_server(() => {
    (boss, ann) = (log_in("boss"), sign_up("ann"))
    expect boss.delete("/vessels/{register_aurora()}").status() == 204
    expect ann.put("/counters/deck", deck_time).status() == 403
    expect boss.put("/counters/deck", deck_time).status() == 200
    expect ann.get("/counters").int_at("counters.deck.cap_days") == 60

    expect boss.delete("/fields/length").status() == 409
    expect boss.put("/fields/rig", `{"title":"Rig","choices":["sail"]}`).status() == 409
    expect boss.delete("/counters/deck").status() == 204
    expect boss.delete("/fields/length").status() == 204
  })
}

test "a counter whose terms make no sense is refused" {
  with_server(() => {
    (boss, _) = (log_in("boss"), register_aurora())
    for term in [
      `"roles":[]`,
      `"activities":["asleep"]`,
      `"window_months":0`,
      `"cap_days":-1`,
      `"cap":10`,
      `"vessel":[{"field":"beam","min":1}]`,
      `"vessel":[{"field":"length"}]`,
      `"vessel":[{"field":"length","min":2,"max":1}]`,
      `"vessel":[{"field":"length","one_of":["motor"]}]`,
      `"vessel":[{"field":"rig","min":1}]`,
      `"vessel":[{"field":"rig","one_of":["oars"]}]`,
      `"vessel":[{"field":"rig","one_of":["sail"],"min":1}]`,
    ] {
      expect boss.put("/counters/odd", "\{\"title\":\"Odd\",{term}}").status() == 400
    }
  })
}

test "a counter that doesn't fit the fields is refused for its first such condition" {
  with_server(() => {
    terms = `"vessel":[{"field":"length","min":1},{"field":"use","min":1},{"field":"beam","min":1}]`
    expect is_refused_for("vessel[1]", define_counter(open_season().sue, "odd", terms))
  })
}

test "a counter's title has at most 200 bytes, its key 40 and its body 64 KB" {
  with_server(() => {
    sue = hire("sue", "staff")
    for (count, status) in [(100, 200), (101, 400)] {
      body = json.object().put("title", "é".repeat(count)).finish()
      expect sue.put("/counters/c", body).status() == status
    }

    for (count, status) in [(40, 200), (41, 404)] {
      expect define_counter(sue, "k".repeat(count)).status() == status
    }

    for (size, status) in [(65_536, 200), (65_537, 413)] {
      expect sue.put("/counters/c", `{"title":"C"}`.pad_end(size)).status() == status
    }
  })
}
