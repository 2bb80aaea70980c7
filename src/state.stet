// The stored data, and the rules that every change to it has to pass.
import server/saved_state { Tx }
import server/store
import ./access
import ./vessel { Field, Vessel }

const max_fields = 50
const max_vessels = 20_000

pub type State {
  pub fields: store.Table<Text, Field> = store.Table(),
  pub vessels: store.Table<Text, Vessel> = store.Table(),
}

pub State is store.Tables

pub const database = saved_state.Database<State>.new()

// Deletes a removed member's rows. The library calls it as that member.
pub fn State.remove_member(edit self, edit _tx: Tx, _member_id: Str) {
  State { fields: _, vessels: _ } = self  // A new table won't compile until it's listed here.
}

pub State is saved_state.Stored {
  keeps_members = true

  fn rules(before: State, after: State, edit tx: Tx) {
    State { fields: _, vessels: _ } = after  // A new table won't compile until it's listed here.

    guard_definitions(before, after, edit tx)
    guard_sizes(after, edit tx)
  }
}

// A rule with a message is one that a request may break, and it then gets 409.
fn guard_definitions(before: State, after: State, edit tx: Tx) {
  is_staff = access.is_at_least(tx.role, :staff)
  by_staff = after.fields.all_changes(before.fields, (_, _, _) => is_staff)
    and after.vessels.all_changes(before.vessels, (_, _, _) => is_staff)
  tx.guard_rule("only staff change definitions", by_staff)

  is_unaffected = after.fields.all_changes(before.fields, (_, old_field, new_field) => {
    old_field is none or (new_field is not none and new_field?.choices == old_field?.choices)
  })

  tx.guard_rule(
    "what uses a field still fits it",
    is_unaffected or after.fits_fields(),
    message: "A vessel still uses that field, or one of its choices.",
  )
}

fn State.fits_fields(self) -> Bool {
  fields = @fields.all().to_map()
  for row in @vessels.all() {
    if row.value().misfit(fields) is not none { return false }
  }

  true
}

fn guard_sizes(state: State, edit tx: Tx) {
  State { fields, vessels } = state
  tx.guard_rule("fields are limited", fields.size() <= max_fields, message: "Too many fields.")
  tx.guard_rule("vessels are limited", vessels.size() <= max_vessels, message: "Too many vessels.")
}
