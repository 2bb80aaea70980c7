// Who may use each route, and what crew can learn of each other's logs.
import server/access_test { Customer }
import server/request_search
import server/scenarios { anonymous, TestClient }
import server/two_worlds
import ../access { Role }
import ../main { with_server }
import ./routes { Request, request_for_each_route }
import ./season { open_season }
import ./steps {
  aurora, confirm, give_role, hire, id_of, january, length_field, log_entry, log_in, log_verified,
  period, set_up_deck_time, sign_up,
}

with scenarios

// Every route

test "each role may use just the routes that README.md gives it" {
  role = each(Role.all)
  with_server(() => {
    season = open_season()
    var member = hire("mo", role.name)
    requests = request_for_each_route(season, member)
    for part in ["entries", "totals", "totals/all"] {
      expect member.get("/crew/{id_of(member)}/{part}").status() == 200
      expect member.get("/crew/{id_of(season.ann)}/{part}").status()
        == if role is :crew { 404 } else { 200 }
    }

    for request in requests {
      Request { least, method, path, body } = request
      if least is not none { expect anonymous().call(method, path, body).status() == 401 }
      status = member.call(method, path, body).status()
      expect if Int(role) >= Int(least else :crew) { 200 <= status < 300 } else { status == 403 }
      if path == "/logout" { member = log_in("mo") }
    }
  })
}

// A customer is one crew member here. The tests below find each route by themselves.
fn set_up_customer(name: Str) -> Customer {
  (member, spare, boss) = (sign_up(name), log_in(name), log_in("boss"))
  vessel = set_up_deck_time()
  logged = log_verified(member, period(vessel, january, role: name))
  _ = member.post("{logged.path()}/split", `{"at":"2026-01-16"}`)
  pending = log_entry(member, period(vessel, "2026-02-01..2026-02-10"))
  _ = member.put(pending.path(), period(vessel, "2026-02-01..2026-02-20", role: name))
  _ = give_role(boss, sign_up("{name}_recruiter"), "recruiter")
  _ = boss.put("/vessels/{vessel}", aurora)
  _ = boss.put("/counters/steady", `{"title":"Steady","min_stint_days":40}`)
  _ = boss.put("/fields/spare", length_field)
  _ = boss.delete("/fields/spare")
  _ = boss.put("/vessels/{vessel}/changes/2026-12-01", `{"values":{"length":60},"cleared":["rig"]}`)

  // Totals have no text in them, so the access test can only tell whose they are if they differ.
  _ = member.post("/entries", period(vessel, "2026-03-01..2026-03-{10 + name.size}"))
  _ = member.get("/crew/{id_of(member)}/totals/deck")
  _ = boss.get("/candidates?verified=deck:0&unverified=deck:0&on=2027-01-01&from=0&limit=5")
  Customer {
    people: [member],
    leavers: [(spare, spare.new_request("POST", "/logout", ""))],
    staff: [boss],
    staff_only: [
      "/members/*",
      "/unverified",
      "/candidates",
      "/crew/:crew/entries/:id/confirmation",
      "PUT DELETE /fields/*",
      "POST PUT DELETE /vessels/*",
      "PUT DELETE /counters/*",
    ],
  }
}

// The definitions and the register of vessels are the agency's, and are for every member to use.
test "no route lets one crew member see or change another's data" {
  set_time_limit(5m)
  access_test.run(with_server, set_up_customer, [
    :shared("GET /fields"),
    :shared("GET /vessels/*"),
    :shared("GET /counters"),
    :shared_input("POST /entries", "vessel"),
    :shared_input("PUT /entries/:id", "vessel"),
  ])
}

test "no sequence of requests breaks a rule, panics or gets a 500" (seed: request_search.Seed) {
  set_time_limit(5m)
  request_search.run(with_server, seed, set_up_customer)
}

// Privacy

// Asks for each thing that's worked out from a member's log.
fn reads_of(member: TestClient) -> List<Text> {
  log = "/crew/{id_of(member)}"
  ["{log}/entries", "{log}/totals", "{log}/totals/deck", "/candidates?unverified=deck:10"]
}

test "other crew can't tell whether a member has logged anything" {
  set_time_limit(5m)
  two_worlds.run(with_server, worlds => {
    (ann, bo, vessel) = (sign_up("ann"), sign_up("bo"), set_up_deck_time())
    _ = log_verified(bo, period(vessel, january))
    _ = worlds.secretly(
      owner: ann,
      outsiders: [bo, anonymous()],
      () => ann.post("/entries", period(vessel, january)),
    )
    worlds.also_get(reads_of(ann))
  })
}

test "other crew can't tell what a member logged, or whether it's verified" {
  set_time_limit(5m)
  two_worlds.run(with_server, worlds => {
    (ann, bo, vessel) = (sign_up("ann"), sign_up("bo"), set_up_deck_time())
    _ = log_verified(bo, period(vessel, january))
    refit = period(vessel, "2026-05-01..2026-05-09", "shipyard", "bosun")
    _ = worlds.secretly_either(
      owner: ann,
      outsiders: [bo, anonymous()],
      () => ann.post("/entries", period(vessel, january)),
      () => confirm(log_in("boss"), log_entry(ann, refit)),
    )
    worlds.also_get(reads_of(ann))
  })
}
