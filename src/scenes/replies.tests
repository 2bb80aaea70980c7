// Reads the parts of a reply that scenes compare.
import json
import server/scenarios { Reply }

// Whether it's a 400 that blames that field or query name.
pub fn is_refused_for(name: Str, reply: Reply) -> Bool {
  reply.status() == 400 and reply.text_at("field") == name
}

// Expects a 409, and returns its code.
pub fn conflict_in(reply: Reply) -> Text {
  expect reply.status() == 409
  reply.text_at("error")
}

// Gives each run's first day and length, and its reason or else its status.
pub fn describe_runs(reply: Reply) -> List<Text> {
  json.parse(reply.body).at("runs").items().map(run => {
    outcome = run.at("reason").opt_text() else run.at("status").text()
    "{run.at("first_day").text()} {run.at("days").int()} {outcome}"
  })
}

// Returns each run's unmet terms, joined by spaces.
pub fn describe_unmet(reply: Reply) -> List<Text> {
  runs = json.parse(reply.body)
  runs.at("runs").items().map(run => run.at("unmet").items().map(term => term.text()).join(" "))
}

// Gives each entry's first day and revision, and the name on its withdrawal.
pub fn describe_entries(reply: Reply) -> List<Text> {
  json.parse(reply.body).at("entries").items().map(entry => {
    name = entry.at("withdrawal").at("name").opt_text() else "-"
    "{entry.at("first_day").text()} {entry.at("revision").int()} {name}"
  })
}
