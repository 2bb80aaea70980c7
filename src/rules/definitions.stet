// What `State.rules` asks about fields, vessels and counters.
part of state

fn new_definitions_fit(before: State, after: State) -> Bool {
  vessels_fit = after.vessels.all_changes(before.vessels, (_, old_row, new_row) => {
    vessel = new_row else return true
    fields = after.fields.all().to_map()

    // The changes that it already had aren't checked again, which would slow each write.
    vessel.misfit(fields) is none and vessel.history.changes.all(change => {
      (old_row is some(was) and was.history.changes.has(change)) or change.misfit(fields) is none
    })
  })

  vessels_fit and after.counters.all_changes(before.counters, (_, _, new_row) => {
    counter = new_row else return true
    counter.misfit(after.fields.all().to_map()) is none
  })
}

// Nobody changes the starting values of a vessel that they have a verified entry on, nor what it
// was on any day up to that entry's last.
spec fn own_vessels_keep_values(before: State, after: State, tx: Tx) -> Bool {
  every id: Text {
    if after.entry_at(tx.user_id, id) is some(entry)
        and entry.is_verified()
        and before.vessels.row(entry.period.vessel) is some(was)
        and after.vessels.row(entry.period.vessel) is some(vessel) {
      vessel.values == was.values and vessel.agrees_before(was, entry.period.last_day + 1)
    }
  }
}

fn only_staff_define(before: State, after: State, tx: Tx) -> Bool {
  is_staff = access.is_at_least(tx.role, :staff)
  after.fields.all_changes(before.fields, (_, _, _) => is_staff)
    and after.vessels.all_changes(before.vessels, (_, _, _) => is_staff)
    and after.counters.all_changes(before.counters, (_, _, _) => is_staff)
}

fn changed_fields_fit_uses(before: State, after: State) -> Bool {
  after.fields.all_changes(before.fields, (key, old_field, new_field) => {
    was = old_field else return true
    (new_field is some(field) and field.choices == was.choices)
      or after.uses_fit(key, was, new_field)
  })
}

// Whether each value, change and condition for `key` fits `field`, which is none if it was deleted.
// To check the other fields too could take longer than a change may.
fn State.uses_fit(self, key: Str, was: Field, field: Field?) -> Bool {
  keeps_kind = field is some(kept) and (kept.choices is none) == (was.choices is none)
  var values = Set<Value>()
  for row in @vessels.all() {
    vessel = row.value()
    if vessel.values.get(key) is some(value) { values.add(value) }
    for effect in vessel.history.effects_on(key) {
      match effect {
        :kept => {}
        :set(some(value)) => values.add(value)
        :set(none) => if not keeps_kind { return false }
      }
    }
  }

  if not values.all(value => field is some(kept) and kept.accepts(value)) { return false }
  for row in @counters.all() {
    for condition in row.value().vessel {
      if condition.field != key { continue }
      if not (field is some(kept) and condition.suits(kept)) { return false }
    }
  }

  true
}

fn logged_vessels_stay(before: State, after: State) -> Bool {
  after.vessels.all_changes(before.vessels, (id, _, _) => {
    after.vessels.has(id) or after.entries.count_by(it => it.vessel, id) == 0
  })
}
