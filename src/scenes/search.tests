// Searching candidates by their totals.
import server/scenarios { wait }
import ../main { with_server }
import ./steps {
  hire, january, log_in, log_verified, names_found, period, restart, set_up_deck_time, sign_up,
}

with scenarios

test "recruiters search by verified and unverified totals, on any date" {
  with_server(() => {
    (rae, vessel) = (hire("rae", "recruiter"), set_up_deck_time())
    (ann, bo, cy) = (sign_up("ann"), sign_up("bo"), sign_up("cy"))
    expect log_in("boss").put("/counters/cook", `{"title":"Galley","roles":["cook"]}`).status()
      == 200
    _ = log_verified(ann, period(vessel, january))
    _ = log_verified(ann, period(vessel, "2026-03-01..2026-03-05", role: "cook"))
    _ = log_verified(bo, period(vessel, "2026-06-01..2026-07-10"))
    _ = cy.post("/entries", period(vessel, "2026-01-01..2026-12-31"))

    expect names_found(rae, "verified=deck:0") == ["bo", "ann", "cy"]
    expect names_found(rae, "verified=deck:31") == ["bo", "ann"]
    expect names_found(rae, "verified=deck:32") == ["bo"]
    expect names_found(rae, "verified=deck:31&on=2026-06-30") == ["ann"]
    expect names_found(rae, "verified=deck:31&on=2028-01-01") == ["bo"]
    expect names_found(rae, "verified=deck:1&verified=cook:5") == ["ann"]
    expect names_found(rae, "unverified=deck:1") == ["cy"]
    expect names_found(rae, "verified=deck:1&unverified=deck:1").is_empty()

    page = rae.get("/candidates?verified=deck:0&from=1&limit=1")
    expect page.json_at("candidates.0.totals") == `{"deck":{"verified":31,"unverified":0}}`
    expect page.int_at("matches") == 3 and page.int_at("next") == 2
    expect names_found(rae, "verified=deck:0&from=9").is_empty()

    expect bo.delete("/me").status() == 204
    expect names_found(rae, "verified=deck:1") == ["ann"]
    expect ann.get("/candidates?verified=deck:1").status() == 403
  })
}

test "results are ordered by the first minimum, and then by who joined first" {
  with_server(() => {
    (boss, vessel) = (log_in("boss"), set_up_deck_time())
    expect boss.put("/counters/cook", `{"title":"Galley","roles":["cook"]}`).status() == 200

    // The order of joining isn't that of their names, nor that of their entries.
    (cy, ann, di, bo) = (sign_up("cy"), sign_up("ann"), sign_up("di"), sign_up("bo"))
    for (member, deck, cook, pending) in [
      (bo, 5, 3, 1),
      (di, 9, 1, 2),
      (ann, 5, 2, 4),
      (cy, 5, 2, 3),
    ] {
      _ = log_verified(member, period(vessel, "2026-01-01..2026-01-0{deck}"))
      _ = log_verified(member, period(vessel, "2026-02-01..2026-02-0{cook}", role: "cook"))
      _ = member.post("/entries", period(vessel, "2026-03-01..2026-03-0{pending}"))
    }

    expect names_found(boss, "verified=deck:1&verified=cook:1") == ["di", "cy", "ann", "bo"]
    expect names_found(boss, "verified=cook:1&verified=deck:1") == ["bo", "cy", "ann", "di"]
    expect names_found(boss, "unverified=deck:1&verified=deck:1") == ["di", "cy", "ann", "bo"]
    expect names_found(boss, "unverified=deck:1&unverified=cook:0") == ["ann", "cy", "di", "bo"]

    restart()
    expect names_found(boss, "verified=deck:1&from=1&limit=2") == ["cy", "ann"]
  })
}

test "a search is on today's date unless it gives one" {
  with_server(() => {
    (boss, vessel) = (log_in("boss"), set_up_deck_time())
    _ = log_verified(sign_up("ann"), period(vessel, "2027-02-27..2027-03-01"))
    reply = boss.get("/candidates?verified=deck:3")
    expect reply.text_at("on") == "2027-03-01" and reply.int_at("matches") == 1
  })
}

test "a search covers more members than a page holds" {
  set_time_limit(2m)
  with_server(() => {
    vessel = set_up_deck_time()
    for number in 0..201 {
      expect sign_up("crew{number}").post("/entries", period(vessel, january)).status() == 201
      wait(10m)  // Sign-ups from one address are limited.
    }

    boss = log_in("boss")
    expect boss.get("/candidates?unverified=deck:31&limit=200").int_at("next") == 200
    expect names_found(boss, "unverified=deck:31&from=199") == ["crew199", "crew200"]
  })
}

test "a search that can't be read is refused, rather than matching everyone" {
  with_server(() => {
    (boss, _) = (log_in("boss"), set_up_deck_time())
    for query in [
      "",
      "verified=deck",
      "verified=deck:-1",
      "verified=galley:1",
      "unverified=:1",
      "verified=deck:1&on=2027-02-30",
      "verified=deck:1&".repeat(11),
    ] {
      expect boss.get("/candidates?{query}").status() == 400
    }
  })
}
