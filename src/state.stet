// The stored data, and the rules that every change to it has to pass.
import server/saved_state { Tx }
import server/store
import ./access
import ./vessel { Field }

const max_fields = 50

pub type State { pub fields: store.Table<Text, Field> = store.Table() }
pub State is store.Tables

pub const database = saved_state.Database<State>.new()

// Deletes a removed member's rows. The library calls it as that member.
pub fn State.remove_member(edit self, edit _tx: Tx, _member_id: Str) {
  State { fields: _ } = self  // A new table won't compile until it's listed here.
}

pub State is saved_state.Stored {
  keeps_members = true

  // A rule with a message is one that a request may break, and it then gets 409.
  fn rules(before: State, after: State, edit tx: Tx) {
    State { fields } = after  // A new table won't compile until it's listed here.

    is_staff = access.is_at_least(tx.role, :staff)
    by_staff = fields.all_changes(before.fields, (_, _, _) => is_staff)
    tx.guard_rule("only staff change definitions", by_staff)

    tx.guard_rule("fields are limited", fields.size() <= max_fields, message: "Too many fields.")
  }
}
