// The steps that scenes about several subjects take.
import json
import time { Date }
import server/scenarios { Reply, TestClient, anonymous, as_user, kill, start }
import ../samples { Refit }

// The server and its clock

// Kills the server, and starts it again on the same disk.
pub fn restart() {
  kill()
  start([])
}

pub fn stop_clock() { scenarios.main_host().set_clock_speed(0) }

pub fn date_of(day_number: Int) -> Text { Date.from_day_number(day_number).text() }

// Members

pub fn sign_up(name: Str) -> TestClient {
  as_user(name).with_login(anonymous().post("/join", "name={name}&password={name}+password", :form))
}

pub fn log_in(name: Str) -> TestClient {
  as_user(name)
    .with_login(anonymous().post("/login", "name={name}&password={name}+password", :form))
}

pub fn id_of(member: TestClient) -> Text { member.get("/me").text_at("id") }

pub fn give_role(giver: TestClient, member: TestClient, role: Str) -> Reply {
  giver.put("/members/{id_of(member)}/role", json.object().put("role", role).finish())
}

pub fn hire(name: Str, role: Str) -> TestClient {
  member = sign_up(name)
  expect give_role(log_in("boss"), member, role).status() == 200
  member
}

// Fields, vessels and counters

pub const length_field = `{"title":"Length in metres"}`

pub const rig_field = `{"title":"Rig","choices":["motor","sail"]}`

pub const aurora = `{"name":"Aurora","values":{"length":54.5,"rig":"motor"}}`

pub fn yacht(length: Int, name: Str = "Aurora") -> Text {
  json.object().put("name", name).object("values", json.object().put("length", length)).finish()
}

pub const deck_time = """
  \{"title":"Deck time","roles":["deckhand","bosun"],"activities":["at_sea","shipyard"],
  "vessel":[\{"field":"length","min":24},\{"field":"rig","one_of":["motor"]}],
  "window_months":24,"cap_days":60,"shipyard_limit_days":10}
  """

// `terms` is the counter's members besides its title, as in `"cap_days":20`.
pub fn define_counter(staff: TestClient, key: Str, terms: Str = "") -> Reply {
  comma = if terms.is_empty() { "" } else { "," }
  staff.put("/counters/{key}", "\{\"title\":\"C\"{comma}{terms}}")
}

// Defines the two fields, and returns the id of a motor yacht of 54.5 metres.
pub fn register_aurora() -> Text {
  boss = log_in("boss")
  expect boss.put("/fields/length", length_field).status() == 200
  expect boss.put("/fields/rig", rig_field).status() == 200
  boss.post("/vessels", aurora).text_at("id")
}

// Defines the counter "deck", and returns the id of a vessel that qualifies for it.
pub fn set_up_deck_time() -> Text {
  vessel = register_aurora()
  expect log_in("boss").put("/counters/deck", deck_time).status() == 200
  vessel
}

// Saves or deletes a change to the vessel at `path`.
pub fn send_refit(staff: TestClient, path: Str, refit: Refit) -> Reply {
  (change_path, change) = ("{path}/changes/{date_of(refit.day)}", refit.change())
  if refit.is_deletion() { return staff.delete(change_path) }
  body = json.object().put("values", change.values).put("cleared", change.cleared).finish()
  staff.put(change_path, body)
}

// Entries

pub const january = "2026-01-01..2026-01-31"

// `days` is the first and the last, as in "2026-01-01..2026-01-31".
pub fn period(vessel: Str, days: Str, activity: Str = "at_sea", role: Str = "deckhand") -> Text {
  json.object()
    .put("vessel", vessel)
    .put("role", role)
    .put("activity", activity)
    .put("first_day", days[..10])
    .put("last_day", days[12..])
    .finish()
}

// An entry as someone saw it, which is all that a verifier's request says about it.
pub data Seen { crew: Text, id: Text, revision: Int }

// Takes a reply that shows one entry.
pub fn seen_in(reply: Reply) -> Seen {
  Seen { crew: reply.text_at("crew"), id: reply.text_at("id"), revision: reply.int_at("revision") }
}

pub fn Seen.at_revision(self, revision: Int) -> Seen { Seen { ..self, revision } }
pub fn Seen.body(self) -> Text { json.object().put("revision", @revision).finish() }
pub fn Seen.path(self) -> Text { "/entries/{@id}" }
pub fn Seen.confirmation_path(self) -> Text { "/crew/{@crew}/entries/{@id}/confirmation" }

pub fn log_entry(owner: TestClient, body: Str) -> Seen { seen_in(owner.post("/entries", body)) }

// Logs an entry, and has Boss confirm it.
pub fn log_verified(owner: TestClient, body: Str) -> Seen {
  entry = log_entry(owner, body)
  expect confirm(log_in("boss"), entry).status() == 200
  entry
}

// Returns the later part.
pub fn split_at(owner: TestClient, entry: Seen, at: Str) -> Seen {
  parts = owner.post("{entry.path()}/split", json.object().put("at", at).finish())
  Seen { ..entry, id: parts.text_at("entries.1.id"), revision: parts.int_at("entries.1.revision") }
}

pub fn send_as_verifier(verifier: TestClient, method: Str, entry: Seen) -> Reply {
  verifier.call(method, entry.confirmation_path(), entry.body())
}

pub fn confirm(verifier: TestClient, entry: Seen) -> Reply {
  send_as_verifier(verifier, "PUT", entry)
}

pub fn withdraw(verifier: TestClient, entry: Seen) -> Reply {
  send_as_verifier(verifier, "DELETE", entry)
}

// Totals and searches

// An empty `on` stands for today, which is asked for by leaving it out.
pub fn query_for(on: Str) -> Text {
  if on.is_empty() { "" } else { "?on={on}" }
}

// Returns the verified and the unverified total.
pub fn totals_in(member: TestClient, key: Str, on: Str = "") -> (Int, Int) {
  reply = member.get("/crew/{id_of(member)}/totals{query_for(on)}")
  (reply.int_at("totals.{key}.verified"), reply.int_at("totals.{key}.unverified"))
}

pub fn deck_totals(member: TestClient, on: Str = "") -> (Int, Int) { totals_in(member, "deck", on) }

pub fn names_found(recruiter: TestClient, query: Str) -> List<Text> {
  found = json.parse(recruiter.get("/candidates?{query}").body)
  found.at("candidates").items().map(candidate => candidate.at("name").text())
}
