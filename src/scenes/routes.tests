// A working request for each of the server's routes, with the least role that README.md gives it.
import server/scenarios { TestClient }
import ../access { Role }
import ./season { Season }
import ./steps { confirm, id_of, january, length_field, log_entry, period, sign_up, yacht }

// `least` is none if the route is for anyone, even without logging in.
pub data Request { least: Role?, method: Text, path: Text, body: Text }

// They succeed if they're sent in order, and the sender logs in again after /logout. Those that any
// member may send are about the log of `member`, who has to be the one to send them.
pub fn request_for_each_route(season: Season, member: TestClient) -> List<Request> {
  own = log_entry(member, period(season.vessel, january))
  expect confirm(season.vera, own).status() == 200
  (own_log, anns) = ("/crew/{own.crew}", season.log(january))
  spare = "/vessels/{season.sue.post("/vessels", yacht(30)).text_at("id")}"
  (bob, zed) = ("/members/{id_of(sign_up("bob"))}", `{"name":"zed","password":"zed password"}`)
  rows: List<(Role?, Text, Text, Text)> = [
    (none, "GET", "/healthz", ""),
    (none, "POST", "/join", zed),
    (none, "POST", "/login", zed),
    (:crew, "GET", "/me", ""),
    (:crew, "GET", "/fields", ""),
    (:crew, "GET", "/counters", ""),
    (:crew, "GET", "/vessels", ""),
    (:crew, "GET", season.vessel_path(), ""),
    (:crew, "GET", "{own_log}/entries", ""),
    (:crew, "GET", "{own_log}/totals", ""),
    (:crew, "GET", "{own_log}/totals/all", ""),
    (:crew, "POST", "/entries", period(season.vessel, january)),
    (:crew, "POST", "{own.path()}/split", `{"at":"2026-01-16"}`),
    (:crew, "PUT", own.path(), period(season.vessel, january, role: "cook")),
    (:crew, "DELETE", own.path(), ""),
    (:recruiter, "GET", "/candidates?verified=all:0", ""),
    (:verifier, "GET", "/unverified", ""),
    (:verifier, "PUT", anns.confirmation_path(), anns.body()),
    (:verifier, "DELETE", anns.confirmation_path(), anns.body()),
    (:staff, "PUT", "/fields/beam", length_field),
    (:staff, "DELETE", "/fields/beam", ""),
    (:staff, "PUT", "/counters/other", `{"title":"Other"}`),
    (:staff, "DELETE", "/counters/other", ""),
    (:staff, "POST", "/vessels", yacht(40)),
    (:staff, "PUT", spare, yacht(50)),
    (:staff, "PUT", "{spare}/changes/2026-06-01", `{"cleared":["length"]}`),
    (:staff, "DELETE", "{spare}/changes/2026-06-01", ""),
    (:staff, "DELETE", spare, ""),
    (:staff, "GET", "/members", ""),
    (:staff, "PUT", "{bob}/role", `{"role":"recruiter"}`),
    (:staff, "DELETE", bob, ""),
    (:crew, "POST", "/logout", ""),
    (:crew, "DELETE", "/me", ""),
  ]

  // A route that's added later fails this until it's in the list.
  expect rows.map(it => it.1).sorted() == scenarios.served_routes().map(it => it.0).sorted()
  rows.map(((least, method, path, body)) => Request { least, method, path, body })
}
