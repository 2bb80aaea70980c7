// These tests run the real server on a simulated network, disk and clock. Each scene starts on
// 2027-03-01.
import json
import tasks
import server/access_test { Customer }
import server/request_search
import server/scenarios { anonymous, Reply, TestClient, wait }
import server/two_worlds
import ./samples { SmallDay, Stay, Terms }
import ./scenes/model { Actions, open_agency, Sailor }
import ./scenes/replies { conflict_in, describe_entries, is_refused_for }
import ./scenes/routes { Request, request_for_each_route }
import ./scenes/season { open_season, Season }
import ./scenes/steps {
  aurora, confirm, deck_totals, give_role, hire, id_of, january, length_field, log_entry, log_in,
  log_verified, period, register_aurora, restart, Seen, seen_in, send_as_verifier, set_up_deck_time,
  sign_up, split_at, stop_clock, totals_in, withdraw,
}

with scenarios

pub fn with_server(scene: fn()) {
  scenarios.run(main, settings: ["ADMIN_NAME=boss", "ADMIN_PASSWORD=boss password"], scene)
}

// Entries

test "crew keep their own logs, which recruiters can read and other crew can't" {
  with_server(() => {
    (ann, bo, rae) = (sign_up("ann"), sign_up("bo"), hire("rae", "recruiter"))
    (vessel, log) = (register_aurora(), "/crew/{id_of(ann)}/entries")
    path = log_entry(ann, period(vessel, january)).path()
    expect rae.get(log).text_at("entries.0.last_day") == "2026-01-31"
    expect bo.get(log).status() == 404
    expect rae.get("/crew/nobody/entries").status() == 404
    for other in [bo, log_in("boss")] {
      expect other.put(path, period(vessel, january, "in_port")).status() == 404
      expect other.delete(path).status() == 404
    }

    expect ann.put(path, period(vessel, january, "in_port")).int_at("revision") == 2
    expect ann.delete(path).status() == 204
    expect ann.get(log).int_at("entries.size") == 0
  })
}

test "an entry needs a registered vessel, and days that have been served" {
  with_server(() => {
    (ann, vessel) = (sign_up("ann"), register_aurora())
    for (body, field) in [
      (period("unknown", january), "vessel"),
      (period(vessel, january, role: "Deckhand"), "role"),
      (period(vessel, "2026-01-02..2026-01-01"), "last_day"),
      (period(vessel, "2026-02-01..2026-02-29"), "last_day"),
      (period(vessel, "2027-03-01..2027-03-02"), "last_day"),
      (period(vessel, "1899-12-31..1900-01-01"), "first_day"),
    ] {
      reply = ann.post("/entries", body)
      expect is_refused_for(field, reply)
    }

    expect ann.post("/entries", period(vessel, "1900-01-01..2027-03-01")).status() == 201
  })
}

// This runs many times, each with a different crash, power loss, full disk or failed sync.
test "whatever fails, an acknowledged entry is kept and a retry doesn't save it twice" {
  with_server(() => {
    (ann, body) = (sign_up("ann"), period(register_aurora(), january))
    log = "/crew/{id_of(ann)}/entries"
    senders = [0, 1, 2].map(i => ann.with_header("idempotency-key", "key-{i}"))
    replies = simulate(() => tasks.map_index(3, i => senders[i].post("/entries", body)))

    saved = ann.get(log)
    for reply in replies {
      if reply.end is :status(201) { expect saved.contains(reply.text_at("id")) }
    }

    for sender in senders { expect sender.post("/entries", body).status() == 201 }
    expect ann.get(log).int_at("entries.size") == 3
  })
}

// Confirmations

test "a verifier confirms an entry that's waiting, and can withdraw that" {
  with_server(() => {
    (ann, vic, rae) = (sign_up("ann"), hire("vic", "verifier"), hire("rae", "recruiter"))
    logged = log_entry(ann, period(register_aurora(), january))
    expect vic.get("/unverified").text_at("entries.0.id") == logged.id
    expect confirm(ann, logged).status() == 403 and confirm(rae, logged).status() == 403
    expect confirm(vic, logged).text_at("confirmation.name") == "vic"
    expect confirm(log_in("boss"), logged).text_at("confirmation.name") == "vic"
    expect vic.get("/unverified").int_at("entries.size") == 0

    expect withdraw(vic, logged).json_at("is_verified") == "false"
    expect vic.get("/unverified").int_at("entries.size") == 1
  })
}

test "nobody confirms their own entry" {
  with_server(() => {
    boss = log_in("boss")
    expect confirm(boss, log_entry(boss, period(register_aurora(), january))).status() == 403
  })
}

test "nor withdraws its confirmation, which stands after its verifier has left" {
  with_server(() => {
    (boss, vic) = (log_in("boss"), hire("vic", "verifier"))
    logged = log_entry(boss, period(register_aurora(), january))
    expect confirm(vic, logged).status() == 200
    expect withdraw(boss, logged).status() == 403

    expect vic.delete("/me").status() == 204
    wait(1m)
    expect boss.get("/crew/{id_of(boss)}/entries").text_at("entries.0.confirmation.name") == "vic"
  })
}

test "an amended entry has to be confirmed again, as it now is" {
  with_server(() => {
    (ann, boss, vessel) = (sign_up("ann"), log_in("boss"), register_aurora())
    logged = log_entry(ann, period(vessel, january))
    path = logged.path()
    expect confirm(boss, logged).status() == 200
    expect ann.put(path, period(vessel, january)).json_at("is_verified") == "true"

    amended = ann.put(path, period(vessel, january, role: "captain"))
    expect amended.json_at("is_verified") == "false"
    expect confirm(boss, logged).status() == 409
    expect confirm(boss, logged.at_revision(3)).status() == 409
    expect confirm(boss, seen_in(amended)).status() == 200
  })
}

// The rules on stored rows would let a shorter entry stay verified, as they do a part of a split.
test "amending a date, a role or an activity removes a confirmation" {
  (detail, changed) = each(
    ("2026-01-01", "2026-01-02"),
    ("2026-01-01", "2025-12-31"),
    ("2026-01-31", "2026-01-30"),
    ("2026-01-31", "2026-02-01"),
    ("at_sea", "in_port"),
    ("deckhand", "captain"),
  )

  with_server(() => {
    (ann, body) = (sign_up("ann"), period(register_aurora(), january))
    path = log_verified(ann, body).path()
    expect ann.put(path, body.replace(detail, changed)).int_at("revision") == 2
    expect ann.get("/crew/{id_of(ann)}/entries").json_at("entries.0.is_verified") == "false"
  })
}

test "an entry waits for a verifier again, however often it has been amended" {
  with_server(() => {
    (ann, boss, vessel) = (sign_up("ann"), log_in("boss"), register_aurora())
    path = log_entry(ann, period(vessel, january)).path()
    for revision in 2..=12 {
      amended = ann.put(path, period(vessel, january, role: "role_{revision}"))
      expect boss.get("/unverified").int_at("entries.0.revision") == revision
      expect confirm(boss, seen_in(amended)).status() == 200
      expect boss.get("/unverified").int_at("entries.size") == 0
    }
  })
}

test "an entry that's amended while it's being confirmed ends up unverified" {
  with_server(() => {
    (ann, boss, vessel) = (sign_up("ann"), log_in("boss"), register_aurora())
    logged = log_entry(ann, period(vessel, january))
    promoted = period(vessel, january, role: "captain")
    statuses = simulate(only: [], () => tasks.map_index(2, i => {
      if i == 0 { return confirm(boss, logged).status() }
      ann.put(logged.path(), promoted).status()
    }))

    expect statuses[0] is 200 | 409 and statuses[1] == 200
    expect boss.get("/unverified").text_at("entries.0.role") == "captain"
  })
}

test "a withdrawal is refused if the entry was split after the verifier saw it" {
  with_server(() => {
    (ann, boss) = (sign_up("ann"), log_in("boss"))
    logged = log_verified(ann, period(set_up_deck_time(), january))
    expect ann.post("{logged.path()}/split", `{"at":"2026-01-02"}`).status() == 201
    expect withdraw(boss, logged).status() == 409
    expect deck_totals(ann) == (31, 0)
  })
}

test "a withdrawal whose revision is missing or can't be read is refused" {
  body = each("", `{}`, `{"revison":1}`, `{"revision":null}`, "1")
  with_server(() => {
    (ann, boss) = (sign_up("ann"), log_in("boss"))
    logged = log_verified(ann, period(set_up_deck_time(), january))
    expect boss.call("DELETE", logged.confirmation_path(), body).status() == 400
    expect deck_totals(ann) == (31, 0)
  })
}

// What can happen to an entry between a verifier's looking at it and acting on it.
type Meanwhile = nothing | resent | amended | amended_and_back | split

test "a verifier's write changes only the revision that it names" {
  (method, meanwhile) = (each("PUT", "DELETE"), each(Meanwhile.all))
  is_verified_by_then = each(true, false)
  with_server(() => {
    (ann, boss, vessel) = (sign_up("ann"), log_in("boss"), register_aurora())
    (body, promoted) = (period(vessel, january), period(vessel, january, role: "captain"))
    seen = log_entry(ann, body)
    (path, log) = (seen.path(), "/crew/{id_of(ann)}/entries")
    replies: List<Reply> = match meanwhile {
      :nothing => []
      :resent => [ann.put(path, body)]
      :amended => [ann.put(path, promoted)]
      :amended_and_back => [ann.put(path, promoted), ann.put(path, body)]
      :split => [ann.post("{path}/split", `{"at":"2026-01-16"}`)]
    }

    expect replies.all(reply => reply.status() < 300)
    current = seen.at_revision(boss.get(log).int_at("entries.0.revision"))
    if is_verified_by_then { expect confirm(boss, current).status() == 200 }

    before = boss.get(log).body
    var reply = send_as_verifier(boss, method, seen.at_revision(1))
    if meanwhile is not :nothing | :resent {
      expect conflict_in(reply) == "changed" and boss.get(log).body == before
      reply = send_as_verifier(boss, method, current)
    }

    if method == "DELETE" and not is_verified_by_then {
      expect conflict_in(reply) == "not_confirmed" and boss.get(log).body == before
    } else {
      expect reply.status() == 200
    }

    expect boss.get(log).json_at("entries.0.is_verified") == "{method == "PUT"}"
  })
}

// Totals

test "splitting an entry keeps its confirmation and its totals" {
  with_server(() => {
    (ann, vessel) = (sign_up("ann"), set_up_deck_time())
    confirmed = confirm(log_in("boss"), log_entry(ann, period(vessel, january, "shipyard")))
    path = "{seen_in(confirmed).path()}/split"
    expect deck_totals(ann) == (10, 0)
    expect ann.post(path, `{"at":"2026-01-01"}`).status() == 400
    expect ann.post(path, `{"at":"2026-02-01"}`).status() == 400
    expect log_in("boss").post(path, `{"at":"2026-01-16"}`).status() == 404

    parts = ann.post(path, `{"at":"2026-01-16"}`)
    expect parts.text_at("entries.0.last_day") == "2026-01-15"
    expect parts.text_at("entries.1.first_day") == "2026-01-16"
    expect parts.json_at("entries.1.confirmation") == confirmed.json_at("confirmation")
    expect deck_totals(ann) == (10, 0)
  })
}

// Withdrawals

// Ann has January confirmed, and then splits it. Returns its 1st, its 2nd to 15th and the rest.
fn Season.split_in_three(self) -> (Seen, Seen, Seen) {
  whole = @serve(january)
  second = split_at(@ann, whole, "2026-01-02")
  (whole.at_revision(2), second.at_revision(2), split_at(@ann, second, "2026-01-16"))
}

test "a withdrawal reaches the parts that were split off" {
  with_server(() => {
    season = open_season()
    (a, b, c) = season.split_in_three()
    expect season.vera.delete(b.confirmation_path()).status() == 400
    expect withdraw(season.vera, b.at_revision(1)).status() == 409
    expect totals_in(season.ann, "all") == (31, 0)

    reply = withdraw(season.vera, b)
    expect totals_in(season.ann, "all") == (0, 31)
    expect reply.text_at("id") == b.id and reply.json_at("is_verified") == "false"
    expect reply.json_at("also_withdrawn") == json.encode([a.id, c.id])

    restart()
    expect totals_in(season.ann, "all") == (0, 31)
    expect conflict_in(withdraw(season.vera, b.at_revision(3))) == "not_confirmed"
    expect confirm(season.vera, c.at_revision(2)).status() == 200
    expect totals_in(season.ann, "all") == (16, 15)
  })
}

test "it reaches them after the original is gone, but not a part that was confirmed anew" {
  with_server(() => {
    season = open_season()
    (ann, (a, b, c)) = (season.ann, season.split_in_three())
    expect ann.delete(a.path()).status() == 204
    as_bosun = period(season.vessel, "2026-01-16..2026-01-31", role: "bosun")
    expect confirm(season.vera, seen_in(ann.put(c.path(), as_bosun))).status() == 200

    d = split_at(ann, b, "2026-01-10")
    expect withdraw(season.vera, d).json_at("also_withdrawn") == json.encode([b.id])
    expect totals_in(ann, "all") == (16, 14)
  })
}

test "an entry that was confirmed separately keeps its confirmation, even from the same instant" {
  with_server(() => {
    stop_clock()
    season = open_season()
    first = season.serve(january)
    _ = season.serve("2026-02-01..2026-02-28")
    log = season.entries()
    expect log.json_at("entries.0.confirmation") == log.json_at("entries.1.confirmation")

    restart()
    expect withdraw(season.vera, first).json_at("also_withdrawn") == "[]"
    expect totals_in(season.ann, "all") == (28, 31)
  })
}

test "a split that races a withdrawal can't keep a part verified" {
  with_server(() => {
    season = open_season()
    (a, _, c) = season.split_in_three()
    statuses = simulate(only: [], () => tasks.map_index(2, i => {
      if i == 0 { return withdraw(season.vera, a).status() }
      season.ann.post("{c.path()}/split", `{"at":"2026-01-20"}`).status()
    }))

    expect statuses == [200, 201] and totals_in(season.ann, "all") == (0, 31)
  })
}

test "a withdrawal from a part that has no confirmation is refused" {
  with_server(() => {
    season = open_season()
    (ann, first) = (season.ann, season.serve("2026-01-01..2026-01-10"))
    second = split_at(ann, first, "2026-01-02")
    as_cook = period(season.vessel, "2026-01-01..2026-01-01", role: "cook")
    amended = ann.put(first.path(), as_cook)
    expect amended.int_at("revision") == 3

    expect conflict_in(withdraw(season.vera, first.at_revision(1))) == "changed"
    refused = withdraw(season.vera, first.at_revision(3))
    expect conflict_in(refused) == "not_confirmed"
    expect refused.text_at("message").contains("may still be verified")
    expect season.entries().json_at("entries.0") == amended.body
      and not amended.contains("withdrawal")
    expect totals_in(ann, "all") == (9, 1)

    expect withdraw(season.vera, second).json_at("also_withdrawn") == "[]"
    expect totals_in(ann, "all") == (0, 10)
  })
}

test "a withdrawal isn't undone by a confirmation that's sent again" {
  with_server(() => {
    season = open_season()
    (Season { ann, vera, .. }, vic) = (season, hire("vic", "verifier"))
    confirmed = season.serve("2026-02-01..2026-02-28")
    vic_with_key = vic.with_header("idempotency-key", "once")
    withdrawn = withdraw(vic_with_key, confirmed)
    expect withdrawn.status() == 200 and withdraw(vic_with_key, confirmed).body == withdrawn.body

    restart()
    stale = confirm(vera, confirmed)
    expect totals_in(ann, "all") == (0, 28) and conflict_in(stale) == "changed"
    expect withdrawn.int_at("revision") == 2
    expect withdrawn.text_at("withdrawal.verifier") == id_of(vic)
    expect withdrawn.text_at("withdrawal.name") == "vic"
    expect withdrawn.is_time_near("withdrawal.at", 0s)
    for list in [vera.get("/unverified"), season.entries()] {
      expect list.int_at("entries.0.revision") == 2
      expect list.json_at("entries.0.withdrawal") == withdrawn.json_at("withdrawal")
    }

    again = confirm(vera, seen_in(withdrawn))
    expect again.status() == 200 and again.int_at("revision") == 2
    expect not again.contains("withdrawal") and totals_in(ann, "all") == (28, 0)
    expect conflict_in(withdraw(vic, confirmed)) == "changed"
  })
}

test "each part shows its withdrawal until that part is confirmed" {
  with_server(() => {
    season = open_season()
    (Season { ann, vera, vessel, .. }, vic) = (season, hire("vic", "verifier"))
    first = season.serve("2026-03-01..2026-03-31")
    _ = season.serve("2026-04-01..2026-04-30")
    second = split_at(ann, first, "2026-03-16")
    expect withdraw(vic, first.at_revision(2)).status() == 200
    expect describe_entries(season.entries())
      == ["2026-03-01 3 vic", "2026-04-01 1 -", "2026-03-16 2 vic"]
    expect totals_in(ann, "all") == (30, 31)

    amended = ann.put(first.path(), period(vessel, "2026-03-01..2026-03-15", role: "cook"))
    expect amended.text_at("withdrawal.name") == "vic"
    parts = ann.post("{second.path()}/split", `{"at":"2026-03-21"}`)
    expect describe_entries(parts) == ["2026-03-16 3 vic", "2026-03-21 1 vic"]

    third = Seen { ..second, id: parts.text_at("entries.1.id"), revision: 1 }
    expect confirm(vera, third).status() == 200
    expect describe_entries(season.entries())
      == ["2026-03-01 4 vic", "2026-04-01 1 -", "2026-03-16 3 vic", "2026-03-21 1 -"]
    expect totals_in(ann, "all") == (41, 20)

    // A part shows its own latest withdrawal.
    expect withdraw(vera, third).status() == 200
    expect describe_entries(vera.get("/unverified"))
      == ["2026-03-01 4 vic", "2026-03-16 3 vic", "2026-03-21 2 vera"]
  })
}

// The test above seldom splits a confirmed entry and then withdraws from it. This one starts with
// three confirmed entries that look just alike, and cuts them up.
test "a withdrawal removes just its own confirmation, however the entries were split" (
  cuts: [(u8, SmallDay); 8],
  actions: Actions,
  last: u8,
) {
  set_time_limit(5m)
  with_server(() => {
    var agency = open_agency(Terms {})
    stop_clock()
    for sailor in [Sailor.ann, :ann, :bo] { agency.act(:log(sailor, Stay { from: 0, to: 24 })) }
    for (pick, cut) in cuts { agency.act(:split(pick, cut)) }
    for action in actions + [:withdraw(last), :withdraw(last)] {
      agency.act(action)
      agency.check_unverified()
    }

    agency.check(1)
  })
}

// Privacy

// Asks for each thing that's worked out from a member's log.
fn reads_of(member: TestClient) -> List<Text> {
  log = "/crew/{id_of(member)}"
  ["{log}/entries", "{log}/totals", "{log}/totals/deck", "/candidates?unverified=deck:10"]
}

test "other crew can't tell whether a member has logged anything" {
  set_time_limit(5m)
  two_worlds.run(with_server, worlds => {
    (ann, bo, vessel) = (sign_up("ann"), sign_up("bo"), set_up_deck_time())
    _ = log_verified(bo, period(vessel, january))
    _ = worlds.secretly(
      owner: ann,
      outsiders: [bo, anonymous()],
      () => ann.post("/entries", period(vessel, january)),
    )
    worlds.also_get(reads_of(ann))
  })
}

test "nor what they logged, or whether it's verified" {
  set_time_limit(5m)
  two_worlds.run(with_server, worlds => {
    (ann, bo, vessel) = (sign_up("ann"), sign_up("bo"), set_up_deck_time())
    _ = log_verified(bo, period(vessel, january))
    refit = period(vessel, "2026-05-01..2026-05-09", "shipyard", "bosun")
    _ = worlds.secretly_either(
      owner: ann,
      outsiders: [bo, anonymous()],
      () => ann.post("/entries", period(vessel, january)),
      () => confirm(log_in("boss"), log_entry(ann, refit)),
    )
    worlds.also_get(reads_of(ann))
  })
}

// Every route

test "each role may use just the routes that README.md gives it" {
  role = each(Role.all)
  with_server(() => {
    season = open_season()
    var member = hire("mo", role.name)
    requests = request_for_each_route(season, member)
    for part in ["entries", "totals", "totals/all"] {
      expect member.get("/crew/{id_of(member)}/{part}").status() == 200
      expect member.get("/crew/{id_of(season.ann)}/{part}").status()
        == if role is :crew { 404 } else { 200 }
    }

    for request in requests {
      Request { least, method, path, body } = request
      if least is not none { expect anonymous().call(method, path, body).status() == 401 }
      status = member.call(method, path, body).status()
      expect if Int(role) >= Int(least else :crew) { 200 <= status < 300 } else { status == 403 }
      if path == "/logout" { member = log_in("mo") }
    }
  })
}

// A customer is one crew member here. The tests below find each route by themselves.
fn set_up_customer(name: Str) -> Customer {
  (member, spare, boss) = (sign_up(name), log_in(name), log_in("boss"))
  vessel = set_up_deck_time()
  logged = log_verified(member, period(vessel, january, role: name))
  _ = member.post("{logged.path()}/split", `{"at":"2026-01-16"}`)
  pending = log_entry(member, period(vessel, "2026-02-01..2026-02-10"))
  _ = member.put(pending.path(), period(vessel, "2026-02-01..2026-02-20", role: name))
  _ = give_role(boss, sign_up("{name}_recruiter"), "recruiter")
  _ = boss.put("/vessels/{vessel}", aurora)
  _ = boss.put("/counters/steady", `{"title":"Steady","min_stint_days":40}`)
  _ = boss.put("/fields/spare", length_field)
  _ = boss.delete("/fields/spare")
  _ = boss.put("/vessels/{vessel}/changes/2026-12-01", `{"values":{"length":60},"cleared":["rig"]}`)

  // Totals have no text in them, so the access test can only tell whose they are if they differ.
  _ = member.post("/entries", period(vessel, "2026-03-01..2026-03-{10 + name.size}"))
  _ = member.get("/crew/{id_of(member)}/totals/deck")
  _ = boss.get("/candidates?verified=deck:0&unverified=deck:0&on=2027-01-01&from=0&limit=5")
  Customer {
    people: [member],
    leavers: [(spare, spare.new_request("POST", "/logout", ""))],
    staff: [boss],
    staff_only: [
      "/members/*",
      "/unverified",
      "/candidates",
      "/crew/:crew/entries/:id/confirmation",
      "PUT DELETE /fields/*",
      "POST PUT DELETE /vessels/*",
      "PUT DELETE /counters/*",
    ],
  }
}

// The definitions and the register of vessels are the agency's, and are for every member to use.
test "no route lets one crew member see or change another's data" {
  set_time_limit(5m)
  access_test.run(with_server, set_up_customer, [
    :shared("GET /fields"),
    :shared("GET /vessels/*"),
    :shared("GET /counters"),
    :shared_input("POST /entries", "vessel"),
    :shared_input("PUT /entries/:id", "vessel"),
  ])
}

test "no sequence of requests breaks a rule, panics or gets a 500" (seed: request_search.Seed) {
  set_time_limit(5m)
  request_search.run(with_server, seed, set_up_customer)
}
