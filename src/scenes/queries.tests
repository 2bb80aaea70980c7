// Which queries are refused, on every route.
import server/scenarios { anonymous }
import ../main { with_server }
import ./replies { is_refused_for }
import ./routes { Request, request_for_each_route }
import ./season { open_season, Season }
import ./steps { hire, id_of, january, length_field, log_in, sign_up, totals_in, yacht }

with scenarios

// Reads

test "a misspelled query name is refused" {
  with_server(() => {
    season = open_season()
    Season { ann, vera, .. } = season
    _ = season.serve(january)
    for (reply, name) in [
      (vera.get("/candidates?verified=all:1&verifed=all:99"), "verifed"),
      (ann.get("/crew/{id_of(ann)}/totals?date=2026-01-05"), "date"),
      (ann.get("/crew/{id_of(ann)}/totals/all?On=2026-01-05"), "On"),
      (ann.get("/vessels?name=Aurora"), "name"),
      (ann.get("/counters?limit=5"), "limit"),
    ] {
      expect is_refused_for(name, reply)
    }

    query = "verified=all:1&verified=all:5&unverified=all:0&on=2026-01-05&limit=1"
    found = vera.get("/candidates?{query}")
    expect found.text_at("candidates.0.name") == "ann"
    expect found.json_at("candidates.0.totals.all") == `{"verified":5,"unverified":0}`
  })
}

// The query names that README.md gives a GET route.
fn names_taken(route: Str) -> List<Text> {
  match route {
    "/members" | "/unverified" | "/crew/:crew/entries" => ["from", "limit"]
    "/vessels/:id" | "/crew/:crew/totals" => ["on"]
    "/vessels" | "/crew/:crew/totals/:key" => ["on", "from", "limit"]
    "/candidates" => ["verified", "unverified", "on", "from", "limit"]
    else => []
  }
}

// This asks the server for its routes, so it covers those that are added later.
test "every GET route takes its own query names, and refuses any other" {
  with_server(() => {
    season = open_season()
    _ = season.serve(january)
    (boss, crew, vessel) = (log_in("boss"), id_of(season.ann), season.vessel)
    routes = scenarios.served_routes().filter(it => it.0 == "GET" and it.1 != "/healthz")
    expect routes.size >= 11
    for (_, route) in routes {
      path = route.replace(":crew", crew).replace(":id", vessel).replace(":key", "all")
      (needed, first_page) = match route {
        "/candidates" => ("verified=all:1&", "0")
        "/crew/:crew/totals/:key" => ("", "2026-01-01")
        else => ("", "")
      }

      for (name, value) in [
        ("verified", "all:1"),
        ("unverified", "all:0"),
        ("on", "2026-01-05"),
        ("from", first_page),
        ("limit", "5"),
      ] {
        spellings: List<Text> = [
          name,
          name.upper_ascii(),
          name[1..],
          "{name}s",
          "{name}[]",
          " {name}",
        ]
        for sent in spellings {
          reply = boss.get("{path}?{needed}{sent.percent_encode()}={value}")
          if names_taken(route).has(sent) {
            expect reply.status() == 200
          } else {
            expect is_refused_for(sent, reply)
          }
        }
      }

      // An empty `from` is the first page, except in a search, where it's a number.
      for name in names_taken(route) {
        other = if name == "verified" { "unverified=all:0&" } else { needed }
        for empty in ["{name}=", name] {
          reply = boss.get("{path}?{other}{empty}")
          if name == "from" and route != "/candidates" {
            expect reply.status() == 200 and reply.body == boss.get(path).body
          } else {
            expect is_refused_for(name, reply)
          }
        }
      }
    }
  })
}

test "a query name is either refused or heeded, however it's written" {
  with_server(() => {
    season = open_season()
    ann = season.ann
    _ = season.serve(january)
    path = "/crew/{id_of(ann)}/totals"
    for query in ["%6Fn=2026-01-05", "&on=2026-01-05&&"] {
      expect ann.get("{path}?{query}").int_at("totals.all.verified") == 5
    }

    for (query, name) in [
      ("date", "date"),
      ("date=&on=", "date"),
      ("%256Fn=", "%6Fn"),
      ("%C3%B6n=", "ön"),
    ] {
      expect ann.get("{path}?{query}").text_at("field") == name
    }

    for query in ["=2026-01-05", "?on=2026-01-05", "on%3D2026-01-05", "%FF=1", "o%n=1"] {
      expect ann.get("{path}?{query}").status() == 400
    }
  })
}

test "a misspelled name tells crew nothing about another's log" {
  with_server(() => {
    season = open_season()
    (ann, bob) = (season.ann, sign_up("bob"))
    _ = season.serve(january)
    for part in ["entries", "totals", "totals/all"] {
      hers = bob.get("/crew/{id_of(ann)}/{part}?date=1")
      nobodys = bob.get("/crew/nobody/{part}?date=1")
      expect hers.status() == 404 and hers.body == nobodys.body
    }
  })
}

test "an empty date is refused, and not taken for today" {
  with_server(() => {
    season = open_season()
    _ = season.serve(january)
    (sue, vessel, log) = (season.sue, season.vessel, "/crew/{id_of(season.ann)}")
    for start_of_query in [
      "/vessels?",
      "/vessels/{vessel}?",
      "{log}/totals?",
      "{log}/totals/all?",
      "/candidates?verified=all:1&",
    ] {
      for on in ["on=", "on"] { expect is_refused_for("on", sue.get("{start_of_query}{on}")) }
      undated = sue.get(start_of_query)
      expect undated.status() == 200
      expect undated.body == sue.get("{start_of_query}on=2027-03-01").body
    }

    expect sue.get("/members?from=").body == sue.get("/members").body
  })
}

test "an empty date tells crew nothing about another's log" {
  with_server(() => {
    season = open_season()
    _ = season.serve(january)
    path = "/crew/{id_of(season.ann)}/totals?on="
    expect is_refused_for("on", season.ann.get(path)) and sign_up("bob").get(path).status() == 404
  })
}

test "each list takes a limit from 1 to 200" {
  with_server(() => {
    season = open_season()
    log = "/crew/{season.serve(january).crew}"
    for start_of_query in [
      "/members?",
      "/vessels?",
      "/unverified?",
      "{log}/entries?",
      "{log}/totals/all?",
      "/candidates?verified=all:1&",
    ] {
      path = "{start_of_query}limit="
      for limit in [1, 200] { expect season.sue.get("{path}{limit}").status() == 200 }
      for limit in [0, 201] {
        expect is_refused_for("limit", season.sue.get("{path}{limit}"))
      }
    }
  })
}

// Writes

test "a write with a query is refused, and not done as if it had none" {
  with_server(() => {
    season = open_season()
    Season { ann, sue, vessel, .. } = season
    _ = season.serve(january)
    dated = sue.put("/vessels/{vessel}?on=2026-06-01", yacht(60))
    expect totals_in(ann, "large") == (0, 0) and is_refused_for("on", dated)

    other = "/vessels/{sue.post("/vessels", yacht(30, "Borealis")).text_at("id")}"
    changed = sue.put("{other}/changes/2026-06-01", `{"values":{"length":32}}`)
    expect is_refused_for("on", sue.delete("{other}?on=2026-06-01"))
    expect sue.get(other).body == changed.body

    expect is_refused_for("dry_run", sue.put("/fields/beam?dry_run=1", length_field))
    expect ann.put("/fields/beam?dry_run=1", length_field).status() == 403
    expect anonymous().put("/fields/beam?dry_run=1", length_field).status() == 401
    expect not sue.get("/fields").contains("beam")

    zed = `{"name":"zed","password":"zed password"}`
    expect is_refused_for("role", anonymous().post("/join?role=staff", zed))
    expect sign_up("zed").get("/me").text_at("role") == "crew"
  })
}

test "every write refuses any query, after a 401 or a role's 403, and changes nothing" {
  with_server(() => {
    (boss, season) = (log_in("boss"), open_season())
    var by_role = [season.ann, hire("rae", "recruiter"), season.vera, season.sue]
    reads = ["members", "fields", "counters", "vessels", "crew/{id_of(season.ann)}/entries"]
    for request in request_for_each_route(season, season.ann) {
      Request { least, method, path, body } = request
      if method == "GET" { continue }
      caller = if least is some(role) { by_role[Int(role)] } else { anonymous() }
      before = reads.map(it => boss.get("/{it}").body)
      for (query, name) in [("on=2026-06-01", "on"), ("from=", "from"), ("&%78&y=1", "x")] {
        target = "{path}?{query}"
        for sent in [body, "not JSON"] {
          expect is_refused_for(name, caller.call(method, target, sent))
        }

        role = least else continue
        expect anonymous().call(method, target, body).status() == 401
        for lower in by_role[..Int(role)] {
          expect lower.call(method, target, body).status() == 403
        }
      }

      expect reads.map(it => boss.get("/{it}").body) == before
      expect 200 <= caller.call(method, "{path}?", body).status() < 300
      if path == "/logout" { by_role[0] = log_in("ann") }
    }
  })
}
