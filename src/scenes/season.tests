// A small agency that's ready for crew to log time, which many scenes begin with.
import server/scenarios { Reply, TestClient }
import ./steps {
  confirm, define_counter, hire, id_of, length_field, log_entry, period, Seen, sign_up, yacht,
}

// Ann is crew, Vera is a verifier and Sue is staff. `vessel` is Aurora's id.
pub data Season { ann: TestClient, vera: TestClient, sue: TestClient, vessel: Text }

// Aurora is registered as `aurora` describes it, and nobody has logged anything. The fields are
// "length" and "use". The counter "all" has no terms, "large" needs 50 metres, "charter" needs
// commercial use, "both" needs both of those, and "steady" has only a minimum stint of 14 days.
pub fn open_season(aurora: Str = yacht(20)) -> Season {
  (ann, vera, sue) = (sign_up("ann"), hire("vera", "verifier"), hire("sue", "staff"))
  expect sue.put("/fields/length", length_field).status() == 200
  expect sue.put("/fields/use", use_field).status() == 200
  (large, charter) = (`{"field":"length","min":50}`, `{"field":"use","one_of":["commercial"]}`)
  counters: List<(Text, Text)> = [
    ("all", ""),
    ("large", "\"vessel\":[{large}]"),
    ("charter", "\"vessel\":[{charter}]"),
    ("both", "\"vessel\":[{large},{charter}]"),
    ("steady", `"min_stint_days":14`),
  ]
  for (key, terms) in counters { expect define_counter(sue, key, terms).status() == 200 }
  Season { ann, vera, sue, vessel: sue.post("/vessels", aurora).text_at("id") }
}

// Ann logs those days on Aurora.
pub fn Season.log(self, days: Str, activity: Str = "at_sea", role: Str = "deckhand") -> Seen {
  log_entry(@ann, period(@vessel, days, activity, role))
}

// Ann logs those days on Aurora, and Vera confirms them.
pub fn Season.serve(self, days: Str, activity: Str = "at_sea", role: Str = "deckhand") -> Seen {
  entry = @log(days, activity, role)
  expect confirm(@vera, entry).status() == 200
  entry
}

pub fn Season.entries(self) -> Reply { @ann.get("/crew/{id_of(@ann)}/entries") }

pub fn Season.first_entry_id(self) -> Text { @entries().text_at("entries.0.id") }

pub fn Season.account(self, key: Str, query: Str = "") -> Reply {
  @ann.get("/crew/{id_of(@ann)}/totals/{key}?{query}")
}

// Aurora's changes

pub const use_field = `{"title":"Use","choices":["private","commercial"]}`
pub const private_aurora = `{"name":"Aurora","values":{"length":48,"use":"private"}}`
pub const commercial = `{"values":{"use":"commercial"}}`
pub const private = `{"values":{"use":"private"}}`

// Three changes, each with its date.
pub const april: (Text, Text) = ("2025-04-01", commercial)
pub const october: (Text, Text) = ("2025-10-01", `{"values":{"length":52}}`)
pub const november: (Text, Text) = ("2025-11-01", private)

pub fn Season.vessel_path(self) -> Text { "/vessels/{@vessel}" }
pub fn Season.change_path(self, date: Str) -> Text { "{@vessel_path()}/changes/{date}" }

pub fn Season.record(self, date: Str, body: Str) {
  expect @sue.put(@change_path(date), body).status() == 200
}

// Aurora starts as a private yacht of 48 metres, and Ann serves all of 2025 on it. Sue then records
// the changes.
pub fn open_season_with_changes(changes: [(Text, Text)]) -> Season {
  season = open_season(private_aurora)
  _ = season.serve("2025-01-01..2025-12-31")
  for (date, body) in changes { season.record(date, body) }
  season
}
