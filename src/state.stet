// The stored data, and the rules that every change to it has to pass.
part rules/entries, rules/confirmations, rules/definitions, rules/sizes

import server/private_rows { Private }
import server/saved_state { Tx }
import server/store
import ./access
import ./counter { Counter }
import ./entry { Entry }
import ./vessel { Field, Value, Vessel }

// The id of the member whose log it's in, and then the entry's own.
pub type EntryKey = (Text, Text)

pub data EntryIndexes { vessel: store.Index<Text>, unverified: store.Index<Text> }

pub EntryIndexes is store.Indexes<EntryKey, Private<Entry>> {
  fn add_keys(edit self, key: EntryKey, stored: Private<Entry>) {
    if not stored.read_for_index(@unverified).is_verified() { @unverified.add(key.1) }
    @vessel.add(stored.read_for_index(@vessel).period.vessel)
  }
}

// It keeps one total, of all the vessels' changes.
pub data VesselIndexes { changes: store.Index<Text> }

const whole_register = ""

pub VesselIndexes is store.Indexes<Text, Vessel> {
  fn add_keys(edit self, _id: Text, vessel: Vessel) {
    @changes.add_amount(whole_register, vessel.history.changes.size)
  }
}

pub type State {
  pub fields: store.Table<Text, Field> = store.Table(),
  pub vessels: store.Table<Text, Vessel, store.InMemory, VesselIndexes> = store.Table(),
  pub counters: store.Table<Text, Counter> = store.Table(),
  pub entries: store.Table<EntryKey, Private<Entry>, store.InMemory, EntryIndexes> = store.Table(),
}

pub State is store.Tables

pub const database = saved_state.Database<State>.new()

// Every entry that's stored under a member's id.
pub spec fn State.log_of(self, crew: Str) -> [Entry] {
  claim every entry in result { @has_entry(crew, entry) }
  claim every id: Text {
    if @entries.row((crew, id)) is some(stored) and access.contents(stored) is some(entry) {
      result.has(entry)
    }
  }

  @entries.entries().filter_map((((owner, _), stored)) => if owner == crew {
    access.contents(stored)
  } else {
    none
  })
}

pub spec fn State.entry_at(self, crew: Str, id: Str) -> Entry? {
  access.contents(try @entries.row((crew, id)))
}

pub spec fn State.has_entry(self, crew: Str, entry: Entry) -> Bool {
  any id: Text {
    @entries.row((crew, id)) is some(stored) and access.contents(stored) == some(entry)
  }
}

// Deletes a removed member's rows. The library calls it as that member.
pub fn State.remove_member(edit self, edit tx: Tx, _member_id: Str) {
  // A new table won't compile until it's listed here.
  State { fields: _, vessels: _, counters: _, entries: _ } = self
  _ = @entries.remove_range(:under(tx.user_id))
}

// Deletes the log of a member whom this change has removed. The library's call of `remove_member`
// would too, but it falls seconds behind if many are removed at once.
pub fn State.remove_log_of(edit self, tx: Tx, crew: Str) {
  require access.is_at_least(tx.role, :staff), tx.members.get(crew) is none

  _ = @entries.remove_range(:under(crew))
}

pub State is saved_state.Stored {
  keeps_members = true

  // A rule that's given to `keeps_rule` is both proved and checked on every write, and one that's
  // given to `guard_rule` is only checked. A request that breaks one gets 409 if it has a
  // `message`. Otherwise that's a bug, and it gets 500.
  fn rules(before: State, after: State, edit tx: Tx) {
    // A new table won't compile until it's listed here.
    State { fields: _, vessels: _, counters: _, entries: _ } = after

    // Entries (rules/entries.stet)

    kept_edits_to_owners = tx.keeps_rule(
      "only its owner logs, amends or deletes an entry",
      only_owners_log(before, after, tx),
    )
    proved require kept_edits_to_owners

    kept_entries_in_own_logs = tx.keeps_rule(
      "an entry belongs to the member whose log it's in",
      entries_are_in_own_logs(before, after),
    )
    proved require kept_entries_in_own_logs

    kept_one_period_per_revision = tx.keeps_rule(
      "a revision never stands for two different periods",
      revisions_advance(before, after),
    )
    proved require kept_one_period_per_revision

    // Not proved, since a proof starts from any rows at all, and so would let an entry on a missing
    // vessel be split.
    tx.guard_rule("an entry names a registered vessel", entries_name_vessels(before, after))

    // Confirmations and withdrawals (rules/confirmations.stet)

    kept_confirming_to_verifiers = tx.keeps_rule(
      "only a verifier confirms an entry, and in their own name",
      only_verifiers_confirm(before, after, tx),
    )
    proved require kept_confirming_to_verifiers

    kept_owners_from_forging =
      tx.keeps_rule("nobody adds to their own verified time", none_is_forged(before, after, tx))
    proved require kept_owners_from_forging

    kept_confirmed_revisions_confirmed = tx.keeps_rule(
      "a revision that was confirmed stays confirmed",
      confirmed_revisions_stay(before, after),
    )
    proved require kept_confirmed_revisions_confirmed

    kept_withdrawals_shown = tx.keeps_rule(
      "an entry shows who withdrew from it until it's confirmed",
      withdrawals_show(before, after, tx),
    )
    proved require kept_withdrawals_shown

    // Proved but not checked, which would take a pass over a log for each changed row.
    if not tx.skips_proof {
      proved require withdrawals_are_whole(before, after, tx)
    }

    // Fields, vessels and counters (rules/definitions.stet)

    kept_definitions_fitting =
      tx.keeps_rule("a vessel or a counter fits the fields", new_definitions_fit(before, after))
    proved require kept_definitions_fitting

    // Proved but not checked, which would take a pass over a log for each changed row. If this
    // comes before the rules about confirmations, no proof of those is found.
    if not tx.skips_proof {
      proved require own_vessels_keep_values(before, after, tx)
    }

    // Not proved, since a proof can't see `staff_role`, which main sets.
    tx.guard_rule("only staff change definitions", only_staff_define(before, after, tx))

    // Not proved, since the routes leave it to this rule to refuse such a request.
    tx.guard_rule(
      "what uses a field still fits it",
      changed_fields_fit_uses(before, after),
      message: "A vessel or a counter still uses that field, or one of its choices.",
    )

    // Not proved, since the route leaves it to this rule to refuse such a request.
    tx.guard_rule(
      "a logged vessel stays",
      logged_vessels_stay(before, after),
      message: "An entry still names that vessel.",
    )

    // Limits on rows (rules/sizes.stet)

    // Not proved, since the routes leave it to these rules to refuse a request that would pass one.
    guard_sizes(before, after, edit tx)
  }
}

// Only the rules may call this, as main.stet claims.
fn opened(row: Private<Entry>?) -> Entry? {
  stored = try row
  try stored.read(private_rows.read_as(stored.owner))
}

// Whether `holds` is true of each entry that was edited, as opposed to added or deleted. It's given
// the id of the entry's owner, and the entry as it was and as it is.
fn all_edited_entries(before: State, after: State, holds: fn(Str, Entry, Entry) -> Bool) -> Bool {
  after.entries.all_changes(before.entries, ((crew, _), old_row, new_row) => {
    was = opened(old_row) else return true
    entry = opened(new_row) else return true
    holds(crew, was, entry)
  })
}
