// Confirming entries, and withdrawing confirmations. src/confirmations.tests has the one case that
// no route can set up, which is data that an earlier version saved.
import json
import tasks
import server/scenarios { Reply, TestClient, wait }
import ../main { with_server }
import ../samples { SmallDay, Stay, Terms }
import ./model { Actions, open_agency, Sailor }
import ./replies { conflict_in, describe_entries }
import ./season { open_season, Season }
import ./steps {
  confirm, deck_totals, hire, id_of, january, log_entry, log_in, log_verified, period,
  register_aurora, restart, Seen, seen_in, send_as_verifier, set_up_deck_time, sign_up, split_at,
  stop_clock, totals_in, withdraw,
}

with scenarios

// Confirming

test "a verifier confirms an entry that's waiting, and the first confirmation is kept" {
  with_server(() => {
    (ann, vic, rae) = (sign_up("ann"), hire("vic", "verifier"), hire("rae", "recruiter"))
    logged = log_entry(ann, period(register_aurora(), january))
    expect vic.get("/unverified").text_at("entries.0.id") == logged.id
    expect confirm(ann, logged).status() == 403 and confirm(rae, logged).status() == 403
    expect confirm(vic, logged).text_at("confirmation.name") == "vic"
    expect confirm(log_in("boss"), logged).text_at("confirmation.name") == "vic"
    expect vic.get("/unverified").int_at("entries.size") == 0
  })
}

test "nobody confirms their own entry" {
  with_server(() => {
    boss = log_in("boss")
    expect confirm(boss, log_entry(boss, period(register_aurora(), january))).status() == 403
  })
}

test "a confirmation stands after its verifier has left" {
  with_server(() => {
    (boss, vic) = (log_in("boss"), hire("vic", "verifier"))
    expect confirm(vic, log_entry(boss, period(register_aurora(), january))).status() == 200
    expect vic.delete("/me").status() == 204
    wait(1m)
    expect boss.get("/crew/{id_of(boss)}/entries").text_at("entries.0.confirmation.name") == "vic"
  })
}

test "an amended entry has to be confirmed again, as it now is" {
  with_server(() => {
    (ann, boss, vessel) = (sign_up("ann"), log_in("boss"), register_aurora())
    logged = log_entry(ann, period(vessel, january))
    path = logged.path()
    expect confirm(boss, logged).status() == 200
    expect ann.put(path, period(vessel, january)).json_at("is_verified") == "true"

    amended = ann.put(path, period(vessel, january, role: "captain"))
    expect amended.json_at("is_verified") == "false"
    expect confirm(boss, logged).status() == 409
    expect confirm(boss, logged.at_revision(3)).status() == 409
    expect confirm(boss, seen_in(amended)).status() == 200
  })
}

// The rules on stored rows would let a shorter entry stay verified, as they do a part of a split.
test "amending a date, a role or an activity removes a confirmation" {
  (detail, changed) = each(
    ("2026-01-01", "2026-01-02"),
    ("2026-01-01", "2025-12-31"),
    ("2026-01-31", "2026-01-30"),
    ("2026-01-31", "2026-02-01"),
    ("at_sea", "in_port"),
    ("deckhand", "captain"),
  )

  with_server(() => {
    (ann, body) = (sign_up("ann"), period(register_aurora(), january))
    path = log_verified(ann, body).path()
    expect ann.put(path, body.replace(detail, changed)).int_at("revision") == 2
    expect ann.get("/crew/{id_of(ann)}/entries").json_at("entries.0.is_verified") == "false"
  })
}

test "an entry waits for a verifier again, however often it has been amended" {
  with_server(() => {
    (ann, boss, vessel) = (sign_up("ann"), log_in("boss"), register_aurora())
    path = log_entry(ann, period(vessel, january)).path()
    for revision in 2..=12 {
      amended = ann.put(path, period(vessel, january, role: "role_{revision}"))
      expect boss.get("/unverified").int_at("entries.0.revision") == revision
      expect confirm(boss, seen_in(amended)).status() == 200
      expect boss.get("/unverified").int_at("entries.size") == 0
    }
  })
}

test "an entry that's amended while it's being confirmed ends up unverified" {
  with_server(() => {
    (ann, boss, vessel) = (sign_up("ann"), log_in("boss"), register_aurora())
    logged = log_entry(ann, period(vessel, january))
    promoted = period(vessel, january, role: "captain")
    statuses = simulate(only: [], () => tasks.map_index(2, i => {
      if i == 0 { return confirm(boss, logged).status() }
      ann.put(logged.path(), promoted).status()
    }))

    expect statuses[0] is 200 | 409 and statuses[1] == 200
    expect boss.get("/unverified").text_at("entries.0.role") == "captain"
  })
}

// Withdrawing

test "an entry that's withdrawn from waits for a verifier again" {
  with_server(() => {
    (ann, vic) = (sign_up("ann"), hire("vic", "verifier"))
    logged = log_entry(ann, period(register_aurora(), january))
    expect confirm(vic, logged).status() == 200
    expect withdraw(vic, logged).json_at("is_verified") == "false"
    expect vic.get("/unverified").int_at("entries.size") == 1
  })
}

test "nobody withdraws from their own entry" {
  with_server(() => {
    (boss, vic) = (log_in("boss"), hire("vic", "verifier"))
    logged = log_entry(boss, period(register_aurora(), january))
    expect confirm(vic, logged).status() == 200
    expect withdraw(boss, logged).status() == 403
    expect boss.get("/crew/{id_of(boss)}/entries").text_at("entries.0.confirmation.name") == "vic"
  })
}

test "a withdrawal whose revision is missing or can't be read is refused" {
  body = each("", `{}`, `{"revison":1}`, `{"revision":null}`, "1")
  with_server(() => {
    (ann, boss) = (sign_up("ann"), log_in("boss"))
    logged = log_verified(ann, period(set_up_deck_time(), january))
    expect boss.call("DELETE", logged.confirmation_path(), body).status() == 400
    expect deck_totals(ann) == (31, 0)
  })
}

test "a withdrawal is refused if the entry was split after the verifier saw it" {
  with_server(() => {
    (ann, boss) = (sign_up("ann"), log_in("boss"))
    logged = log_verified(ann, period(set_up_deck_time(), january))
    expect ann.post("{logged.path()}/split", `{"at":"2026-01-02"}`).status() == 201
    expect withdraw(boss, logged).status() == 409
    expect deck_totals(ann) == (31, 0)
  })
}

test "a withdrawal from a part that has no confirmation is refused" {
  with_server(() => {
    season = open_season()
    (ann, first) = (season.ann, season.serve("2026-01-01..2026-01-10"))
    second = split_at(ann, first, "2026-01-02")
    as_cook = period(season.vessel, "2026-01-01..2026-01-01", role: "cook")
    amended = ann.put(first.path(), as_cook)
    expect amended.int_at("revision") == 3

    expect conflict_in(withdraw(season.vera, first.at_revision(1))) == "changed"
    refused = withdraw(season.vera, first.at_revision(3))
    expect conflict_in(refused) == "not_confirmed"
    expect refused.text_at("message").contains("may still be verified")
    expect season.entries().json_at("entries.0") == amended.body
      and not amended.contains("withdrawal")
    expect totals_in(ann, "all") == (9, 1)

    expect withdraw(season.vera, second).json_at("also_withdrawn") == "[]"
    expect totals_in(ann, "all") == (0, 10)
  })
}

// Splits an entry for January. Returns its 1st, its 2nd to 15th and the rest, as they then are.
fn split_in_three(owner: TestClient, whole: Seen) -> (Seen, Seen, Seen) {
  second = split_at(owner, whole, "2026-01-02")
  (whole.at_revision(2), second.at_revision(2), split_at(owner, second, "2026-01-16"))
}

test "a withdrawal reaches the parts that were split off" {
  with_server(() => {
    season = open_season()
    (a, b, c) = split_in_three(season.ann, season.serve(january))
    expect season.vera.delete(b.confirmation_path()).status() == 400
    expect withdraw(season.vera, b.at_revision(1)).status() == 409
    expect totals_in(season.ann, "all") == (31, 0)

    reply = withdraw(season.vera, b)
    expect totals_in(season.ann, "all") == (0, 31)
    expect reply.text_at("id") == b.id and reply.json_at("is_verified") == "false"
    expect reply.json_at("also_withdrawn") == json.encode([a.id, c.id])

    restart()
    expect totals_in(season.ann, "all") == (0, 31)
    expect conflict_in(withdraw(season.vera, b.at_revision(3))) == "not_confirmed"
    expect confirm(season.vera, c.at_revision(2)).status() == 200
    expect totals_in(season.ann, "all") == (16, 15)
  })
}

test "a withdrawal reaches a deleted entry's parts, but not one that was confirmed anew" {
  with_server(() => {
    season = open_season()
    ann = season.ann
    (a, b, c) = split_in_three(ann, season.serve(january))
    expect ann.delete(a.path()).status() == 204
    as_bosun = period(season.vessel, "2026-01-16..2026-01-31", role: "bosun")
    expect confirm(season.vera, seen_in(ann.put(c.path(), as_bosun))).status() == 200

    d = split_at(ann, b, "2026-01-10")
    expect withdraw(season.vera, d).json_at("also_withdrawn") == json.encode([b.id])
    expect totals_in(ann, "all") == (16, 14)
  })
}

test "an entry that was confirmed separately keeps its confirmation, even from the same instant" {
  with_server(() => {
    stop_clock()
    season = open_season()
    first = season.serve(january)
    _ = season.serve("2026-02-01..2026-02-28")
    log = season.entries()
    expect log.json_at("entries.0.confirmation") == log.json_at("entries.1.confirmation")

    restart()
    expect withdraw(season.vera, first).json_at("also_withdrawn") == "[]"
    expect totals_in(season.ann, "all") == (28, 31)
  })
}

// This doesn't open a Season, since a shorter scene is tried in more orders.
test "a split that races a withdrawal can't keep a part verified" {
  with_server(() => {
    (ann, boss, vessel) = (sign_up("ann"), log_in("boss"), set_up_deck_time())
    (a, _, c) = split_in_three(ann, log_verified(ann, period(vessel, january)))
    statuses = simulate(only: [], () => tasks.map_index(2, i => {
      if i == 0 { return withdraw(boss, a).status() }
      ann.post("{c.path()}/split", `{"at":"2026-01-20"}`).status()
    }))

    expect statuses == [200, 201] and deck_totals(ann) == (0, 31)
  })
}

// model.tests seldom splits a confirmed entry and then withdraws from it. This test starts with
// three confirmed entries that look just alike, and cuts them up.
test "a withdrawal removes just its own confirmation, however the entries were split" (
  cuts: [(u8, SmallDay); 8],
  actions: Actions,
  last: u8,
) {
  set_time_limit(5m)
  with_server(() => {
    var agency = open_agency(Terms {})
    stop_clock()
    for sailor in [Sailor.ann, :ann, :bo] { agency.act(:log(sailor, Stay { from: 0, to: 24 })) }
    for (pick, cut) in cuts { agency.act(:split(pick, cut)) }
    for action in actions + [:withdraw(last), :withdraw(last)] {
      agency.act(action)
      agency.check_unverified()
    }

    agency.check(1)
  })
}

test "a withdrawal isn't undone by a confirmation that's sent again" {
  with_server(() => {
    season = open_season()
    (Season { ann, vera, .. }, vic) = (season, hire("vic", "verifier"))
    confirmed = season.serve("2026-02-01..2026-02-28")
    vic_with_key = vic.with_header("idempotency-key", "once")
    withdrawn = withdraw(vic_with_key, confirmed)
    expect withdrawn.status() == 200 and withdraw(vic_with_key, confirmed).body == withdrawn.body

    restart()
    stale = confirm(vera, confirmed)
    expect totals_in(ann, "all") == (0, 28) and conflict_in(stale) == "changed"
    expect withdrawn.int_at("revision") == 2
    expect withdrawn.text_at("withdrawal.verifier") == id_of(vic)
    expect withdrawn.text_at("withdrawal.name") == "vic"
    expect withdrawn.is_time_near("withdrawal.at", 0s)
    for list in [vera.get("/unverified"), season.entries()] {
      expect list.int_at("entries.0.revision") == 2
      expect list.json_at("entries.0.withdrawal") == withdrawn.json_at("withdrawal")
    }

    again = confirm(vera, seen_in(withdrawn))
    expect again.status() == 200 and again.int_at("revision") == 2
    expect not again.contains("withdrawal") and totals_in(ann, "all") == (28, 0)
    expect conflict_in(withdraw(vic, confirmed)) == "changed"
  })
}

test "each part shows its withdrawal until that part is confirmed" {
  with_server(() => {
    season = open_season()
    (Season { ann, vera, vessel, .. }, vic) = (season, hire("vic", "verifier"))
    first = season.serve("2026-03-01..2026-03-31")
    _ = season.serve("2026-04-01..2026-04-30")
    second = split_at(ann, first, "2026-03-16")
    expect withdraw(vic, first.at_revision(2)).status() == 200
    expect describe_entries(season.entries())
      == ["2026-03-01 3 vic", "2026-04-01 1 -", "2026-03-16 2 vic"]
    expect totals_in(ann, "all") == (30, 31)

    amended = ann.put(first.path(), period(vessel, "2026-03-01..2026-03-15", role: "cook"))
    expect amended.text_at("withdrawal.name") == "vic"
    parts = ann.post("{second.path()}/split", `{"at":"2026-03-21"}`)
    expect describe_entries(parts) == ["2026-03-16 3 vic", "2026-03-21 1 vic"]

    third = Seen { ..second, id: parts.text_at("entries.1.id"), revision: 1 }
    expect confirm(vera, third).status() == 200
    expect describe_entries(season.entries())
      == ["2026-03-01 4 vic", "2026-04-01 1 -", "2026-03-16 3 vic", "2026-03-21 1 -"]
    expect totals_in(ann, "all") == (41, 20)

    // A part shows its own latest withdrawal.
    expect withdraw(vera, third).status() == 200
    expect describe_entries(vera.get("/unverified"))
      == ["2026-03-01 4 vic", "2026-03-16 3 vic", "2026-03-21 2 vera"]
  })
}

test "a withdrawal that was refused is tried afresh under the same idempotency key" {
  with_server(() => {
    season = open_season()
    (entry, vic) =
      (season.log(january), hire("vic", "verifier").with_header("idempotency-key", "k"))
    expect conflict_in(withdraw(vic, entry)) == "not_confirmed"
    expect confirm(season.vera, entry).status() == 200
    expect withdraw(vic, entry).status() == 200 and totals_in(season.ann, "all") == (0, 31)
  })
}

test "a withdrawal outlasts its verifier, but not its entry" {
  with_server(() => {
    season = open_season()
    (entry, vic) = (season.serve(january), hire("vic", "verifier"))
    vics_id = id_of(vic)
    expect withdraw(vic, entry).status() == 200
    expect season.sue.delete("/members/{vics_id}").status() == 204
    expect id_of(sign_up("vic")) != vics_id
    expect season.entries().text_at("entries.0.withdrawal.verifier") == vics_id
    expect season.entries().text_at("entries.0.withdrawal.name") == "vic"

    expect season.ann.delete(entry.path()).status() == 204
    again = season.log(january)
    expect again.id != entry.id and describe_entries(season.entries()) == ["2026-01-01 1 -"]
  })
}

// Doing either from an old view of an entry

// What can happen to an entry between a verifier's looking at it and acting on it.
type Meanwhile = nothing | resent | amended | amended_and_back | split

test "a verifier's write changes only the revision that it names" {
  (method, meanwhile) = (each("PUT", "DELETE"), each(Meanwhile.all))
  is_verified_by_then = each(true, false)
  with_server(() => {
    (ann, boss, vessel) = (sign_up("ann"), log_in("boss"), register_aurora())
    (body, promoted) = (period(vessel, january), period(vessel, january, role: "captain"))
    seen = log_entry(ann, body)
    (path, log) = (seen.path(), "/crew/{id_of(ann)}/entries")
    replies: List<Reply> = match meanwhile {
      :nothing => []
      :resent => [ann.put(path, body)]
      :amended => [ann.put(path, promoted)]
      :amended_and_back => [ann.put(path, promoted), ann.put(path, body)]
      :split => [ann.post("{path}/split", `{"at":"2026-01-16"}`)]
    }

    expect replies.all(reply => reply.status() < 300)
    current = seen.at_revision(boss.get(log).int_at("entries.0.revision"))
    if is_verified_by_then { expect confirm(boss, current).status() == 200 }

    before = boss.get(log).body
    var reply = send_as_verifier(boss, method, seen.at_revision(1))
    if meanwhile is not :nothing | :resent {
      expect conflict_in(reply) == "changed" and boss.get(log).body == before
      reply = send_as_verifier(boss, method, current)
    }

    if method == "DELETE" and not is_verified_by_then {
      expect conflict_in(reply) == "not_confirmed" and boss.get(log).body == before
    } else {
      expect reply.status() == 200
    }

    expect boss.get(log).json_at("entries.0.is_verified") == "{method == "PUT"}"
  })
}
