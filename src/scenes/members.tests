// Members: their roles, and leaving or being removed.
import json
import tasks
import server/scenarios { anonymous, day, Reply, start, TestClient, wait }
import ../access { Role }
import ../main { with_server }
import ./season { open_season, Season }
import ./steps {
  give_role, hire, id_of, january, length_field, log_in, names_found, period, register_aurora,
  restart, sign_up, totals_in,
}

with scenarios

// Joining

test "a member's name has at most 64 bytes" {
  with_server(() => {
    for (letter, count, status) in [
      ("a", 64, 200),
      ("é", 32, 200),
      ("a", 65, 400),
      ("é", 33, 400),
    ] {
      body = json.object().put("name", letter.repeat(count)).put("password", "a long password")
      expect anonymous().post("/join", body.finish()).status() == status
    }
  })
}

// Roles

test "staff give roles up to their own, to those below them" {
  with_server(() => {
    (boss, sam, ann) = (log_in("boss"), hire("sam", "staff"), sign_up("ann"))
    expect ann.get("/me").text_at("role") == "crew"
    expect give_role(ann, ann, "verifier").status() == 403
    expect give_role(sam, ann, "admin").status() == 403
    expect give_role(sam, boss, "crew").status() == 403
    expect give_role(sam, ann, "verifier").text_at("role") == "verifier"
    expect ann.get("/members").status() == 403
    expect sam.get("/members").int_at("members.size") == 3

    expect sam.put("/fields/length", length_field).status() == 200
    expect give_role(boss, sam, "crew").status() == 200
    expect sam.put("/fields/length", length_field).status() == 403
  })
}

test "who may give whom which role" {
  (giver_role, role) = (each(Role.all), each(Role.all))
  with_server(() => {
    giver = hire("gil", giver_role.name)
    for new in Role.all {
      member = hire("mo_{new.name}", role.name)
      is_allowed = match giver_role {
        :admin => role is not :admin or new is not :admin
        :staff => role is not :staff | :admin and new is not :admin
        else => false
      }

      expect give_role(giver, member, new.name).status() == if is_allowed { 200 } else { 403 }
      expect member.get("/me").text_at("role") == if is_allowed { new.name } else { role.name }
      expect give_role(giver, giver, new.name).status() == 403
    }

    expect giver.get("/me").text_at("role") == giver_role.name
  })
}

// Lowering an admin

test "an admin shuts out another by lowering and then removing them" {
  with_server(() => {
    (boss, eve) = (log_in("boss"), hire("eve", "admin"))
    (sue, stan, path) = (hire("sue", "staff"), hire("stan", "staff"), "/members/{id_of(eve)}")
    expect boss.delete(path).status() == 403
    for (giver, member) in [(boss, boss), (sue, eve), (sue, stan)] {
      expect give_role(giver, member, "crew").status() == 403
    }

    expect give_role(boss, eve, "crew").status() == 200
    expect eve.get("/members").status() == 403
    expect boss.delete(path).status() == 204
  })
}

test "an admin whose password is lost is shut out by starting with a new name" {
  with_server(() => {
    boss = log_in("boss")
    start(["ADMIN_NAME=nina", "ADMIN_PASSWORD=nina password"])
    expect give_role(log_in("nina"), boss, "crew").status() == 200

    // The old settings don't bring the role back.
    start(["ADMIN_NAME=boss", "ADMIN_PASSWORD=boss password"])
    expect boss.get("/me").text_at("role") == "crew"
  })
}

fn is_admin(member: TestClient) -> Bool { member.get("/me").text_at("role") == "admin" }

// Each admin sets the next one to crew, and the last does that to the first.
fn lower_each_other(admins: [TestClient], ids: [Text]) -> List<Reply> {
  tasks.map_index(admins.size, i => {
    admins[i].put("/members/{ids[(i + 1) % ids.size]}/role", `{"role":"crew"}`)
  })
}

test "of two admins who lower each other at once, just one succeeds, and stays an admin" {
  with_server(() => {
    admins = [log_in("boss"), hire("eve", "admin")]
    ids = admins.map(it => id_of(it))
    statuses = simulate(only: [], () => lower_each_other(admins, ids)).map(it => it.status())
    expect statuses.sorted() == [200, 403]
    for _ in 0..2 {
      expect admins.map(it => is_admin(it)) == statuses.map(it => it == 200)
      restart()
    }
  })
}

test "whatever fails, admins who lower each other leave at least one" {
  with_server(() => {
    admins = [log_in("boss"), hire("eve", "admin"), hire("ada", "admin")]
    ids = admins.map(it => id_of(it))
    replies = simulate(() => lower_each_other(admins, ids))
    expect admins.any(it => is_admin(it))
    for i, reply in replies {
      if reply.end is :status(200) { expect not is_admin(admins[(i + 1) % 3]) }
    }
  })
}

// Leaving and being removed

test "an old session needs the password to delete the account" {
  with_server(() => {
    ann = sign_up("ann")
    wait(day)
    expect ann.delete("/me").status() == 403
    expect ann.call("DELETE", "/me", `{"password":"ann password"}`).status() == 204
  })
}

test "after the last admin leaves, only a new name brings another, and the data stays" {
  with_server(() => {
    season = open_season()
    _ = season.serve(january)
    expect log_in("boss").delete("/me").status() == 204
    start([])
    expect anonymous().post("/login", "name=boss&password=boss+password", :form).status() == 401

    start(["ADMIN_NAME=nina", "ADMIN_PASSWORD=nina password"])
    expect is_admin(log_in("nina")) and totals_in(season.ann, "all") == (31, 0)
  })
}

test "staff remove a stranger, whose entries go too" {
  with_server(() => {
    season = open_season()
    (Season { ann, vera, sue, .. }, bob) = (season, sign_up("bob"))
    _ = season.serve(january)
    (bobs_id, anns_log) = (id_of(bob), "/crew/{id_of(ann)}/entries")
    before = ann.get(anns_log).body
    ghost = sue.post("/vessels", `{"name":"Ghost"}`).text_at("id")
    expect bob.post("/entries", period(ghost, january)).status() == 201
    expect sue.delete("/vessels/{ghost}").status() == 409

    expect vera.delete("/members/{bobs_id}").status() == 403
    expect sue.delete("/members/{bobs_id}").status() == 204
    expect bob.get("/me").status() == 401
    expect sue.get("/crew/{bobs_id}/entries").status() == 404
    expect sue.delete("/members/{bobs_id}").status() == 404
    expect sue.delete("/members/nobody").status() == 404

    expect vera.get("/unverified").int_at("entries.size") == 0
    expect names_found(vera, "unverified=all:1").is_empty()
    expect sue.delete("/vessels/{ghost}").status() == 204
    expect ann.get(anns_log).body == before
  })
}

test "staff remove only those below them" {
  (caller_role, role) = (each(Role.staff, Role.admin), each(Role.all))
  with_server(() => {
    (sue, mo) = (hire("sue", caller_role.name), hire("mo", role.name))
    expect sue.delete("/members/{id_of(sue)}").status() == 403
    statuses = (sue.delete("/members/{id_of(mo)}").status(), mo.get("/me").status())
    expect statuses == if Int(role) < Int(caller_role) { (204, 401) } else { (403, 200) }
  })
}

test "a removed verifier's confirmations stand" {
  with_server(() => {
    season = open_season()
    Season { ann, vera, sue, .. } = season
    _ = season.serve(january)
    expect sue.delete("/members/{id_of(vera)}").status() == 204
    wait(5s)
    expect totals_in(ann, "all") == (31, 0)
    expect ann.get("/crew/{id_of(ann)}/entries").text_at("entries.0.confirmation.name") == "vera"
  })
}

test "whatever fails, a member who is removed while logging leaves no entry behind" {
  with_server(() => {
    (boss, bob, body) = (log_in("boss"), sign_up("bob"), period(register_aurora(), january))
    path = "/members/{id_of(bob)}"
    expect bob.post("/entries", body).status() == 201
    replies = simulate(() => tasks.map_index(3, i => {
      if i == 1 { boss.delete(path) } else { bob.post("/entries", body) }
    }))

    is_removed = bob.get("/me").status() == 401
    if replies[1].end is :status(204) { expect is_removed }
    expect (boss.get("/unverified").int_at("entries.size") == 0) == is_removed
  })
}
