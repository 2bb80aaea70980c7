// The limits on rows.
part of state

const max_fields = 50
const max_vessels = 20_000
const max_changes_per_vessel = 100
const max_changes = 50_000
const max_counters = 200
const max_entries_per_member = 2_000

fn guard_sizes(before: State, after: State, edit tx: Tx) {
  State { fields, vessels, counters, entries } = after
  tx.guard_rule("fields are limited", fields.size() <= max_fields, message: "Too many fields.")
  tx.guard_rule("vessels are limited", vessels.size() <= max_vessels, message: "Too many vessels.")
  each_has_room = vessels.all_changes(before.vessels, (_, _, new_row) => {
    vessel = new_row else return true
    vessel.history.changes.size <= max_changes_per_vessel
  })

  tx.guard_rule(
    "a vessel's changes are limited",
    each_has_room,
    message: "That vessel has too many changes.",
  )
  all_have_room = vessels.sum_by(it => it.changes, whole_register) <= max_changes
  tx.guard_rule("changes are limited", all_have_room, message: "The vessels have too many changes.")
  tx.guard_rule(
    "counters are limited",
    counters.size() <= max_counters,
    message: "Too many counters.",
  )
  has_room = entries.count_under(tx.user_id) <= max_entries_per_member
  tx.guard_rule("a log is limited", has_room, message: "Your log has too many entries.")
}
