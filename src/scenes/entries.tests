// Logging, amending, splitting and deleting entries.
import tasks
import server/scenarios
import ../main { with_server }
import ./replies { is_refused_for }
import ./steps {
  confirm, deck_totals, hire, id_of, january, log_entry, log_in, period, register_aurora, seen_in,
  set_up_deck_time, sign_up,
}

with scenarios

test "crew keep their own logs, which recruiters can read and other crew can't" {
  with_server(() => {
    (ann, bo, rae) = (sign_up("ann"), sign_up("bo"), hire("rae", "recruiter"))
    (vessel, log) = (register_aurora(), "/crew/{id_of(ann)}/entries")
    path = log_entry(ann, period(vessel, january)).path()
    expect rae.get(log).text_at("entries.0.last_day") == "2026-01-31"
    expect bo.get(log).status() == 404
    expect rae.get("/crew/nobody/entries").status() == 404
    for other in [bo, log_in("boss")] {
      expect other.put(path, period(vessel, january, "in_port")).status() == 404
      expect other.delete(path).status() == 404
    }

    expect ann.put(path, period(vessel, january, "in_port")).int_at("revision") == 2
    expect ann.delete(path).status() == 204
    expect ann.get(log).int_at("entries.size") == 0
  })
}

test "an entry needs a registered vessel, and days that have been served" {
  with_server(() => {
    (ann, vessel) = (sign_up("ann"), register_aurora())
    for (body, field) in [
      (period("unknown", january), "vessel"),
      (period(vessel, january, role: "Deckhand"), "role"),
      (period(vessel, "2026-01-02..2026-01-01"), "last_day"),
      (period(vessel, "2026-02-01..2026-02-29"), "last_day"),
      (period(vessel, "2027-03-01..2027-03-02"), "last_day"),
      (period(vessel, "1899-12-31..1900-01-01"), "first_day"),
    ] {
      reply = ann.post("/entries", body)
      expect is_refused_for(field, reply)
    }

    expect ann.post("/entries", period(vessel, "1900-01-01..2027-03-01")).status() == 201
  })
}

test "splitting an entry keeps its confirmation and its totals" {
  with_server(() => {
    (ann, vessel) = (sign_up("ann"), set_up_deck_time())
    confirmed = confirm(log_in("boss"), log_entry(ann, period(vessel, january, "shipyard")))
    path = "{seen_in(confirmed).path()}/split"
    expect deck_totals(ann) == (10, 0)
    expect ann.post(path, `{"at":"2026-01-01"}`).status() == 400
    expect ann.post(path, `{"at":"2026-02-01"}`).status() == 400
    expect log_in("boss").post(path, `{"at":"2026-01-16"}`).status() == 404

    parts = ann.post(path, `{"at":"2026-01-16"}`)
    expect parts.text_at("entries.0.last_day") == "2026-01-15"
    expect parts.text_at("entries.1.first_day") == "2026-01-16"
    expect parts.json_at("entries.1.confirmation") == confirmed.json_at("confirmation")
    expect deck_totals(ann) == (10, 0)
  })
}

// This runs many times, each with a different crash, power loss, full disk or failed sync.
test "whatever fails, an acknowledged entry is kept and a retry doesn't save it twice" {
  with_server(() => {
    (ann, body) = (sign_up("ann"), period(register_aurora(), january))
    log = "/crew/{id_of(ann)}/entries"
    senders = [0, 1, 2].map(i => ann.with_header("idempotency-key", "key-{i}"))
    replies = simulate(() => tasks.map_index(3, i => senders[i].post("/entries", body)))

    saved = ann.get(log)
    for reply in replies {
      if reply.end is :status(201) { expect saved.contains(reply.text_at("id")) }
    }

    for sender in senders { expect sender.post("/entries", body).status() == 201 }
    expect ann.get(log).int_at("entries.size") == 3
  })
}
