// The stored data, and the rules that every change to it has to pass.
import server/private_rows { Private }
import server/saved_state { Tx }
import server/store
import ./access
import ./counter { Counter }
import ./entry { Entry }
import ./vessel { Field, Vessel }

const max_fields = 50
const max_vessels = 20_000
const max_counters = 200
const max_entries_per_member = 2_000

// The id of the member whose log it's in, and then the entry's own.
pub type EntryKey = (Text, Text)

pub data EntryIndexes { vessel: store.Index<Text>, unverified: store.Index<Text> }

pub EntryIndexes is store.Indexes<EntryKey, Private<Entry>> {
  fn add_keys(edit self, key: EntryKey, stored: Private<Entry>) {
    if not stored.read_for_index(@unverified).is_verified() { @unverified.add(key.1) }
    @vessel.add(stored.read_for_index(@vessel).period.vessel)
  }
}

pub type State {
  pub fields: store.Table<Text, Field> = store.Table(),
  pub vessels: store.Table<Text, Vessel> = store.Table(),
  pub counters: store.Table<Text, Counter> = store.Table(),
  pub entries: store.Table<EntryKey, Private<Entry>, store.InMemory, EntryIndexes> = store.Table(),
}

pub State is store.Tables

pub const database = saved_state.Database<State>.new()

// Every entry that's stored under a member's id.
pub spec fn State.log_of(self, crew: Str) -> [Entry] {
  claim every entry in result { @has_entry(crew, entry) }
  claim every id: Text {
    if @entries.row((crew, id)) is some(stored) and access.contents(stored) is some(entry) {
      result.has(entry)
    }
  }

  @entries.entries().filter_map((((owner, _), stored)) => if owner == crew {
    access.contents(stored)
  } else {
    none
  })
}

pub spec fn State.has_entry(self, crew: Str, entry: Entry) -> Bool {
  any id: Text {
    @entries.row((crew, id)) is some(stored) and access.contents(stored) == some(entry)
  }
}

// Deletes a removed member's rows. The library calls it as that member.
pub fn State.remove_member(edit self, edit tx: Tx, _member_id: Str) {
  // A new table won't compile until it's listed here.
  State { fields: _, vessels: _, counters: _, entries: _ } = self
  _ = @entries.remove_range(:under(tx.user_id))
}

pub State is saved_state.Stored {
  keeps_members = true

  fn rules(before: State, after: State, edit tx: Tx) {
    // A new table won't compile until it's listed here.
    State { fields: _, vessels: _, counters: _, entries: _ } = after

    guard_definitions(before, after, edit tx)
    guard_entries(before, after, edit tx)
    guard_sizes(after, edit tx)
  }
}

// A rule with a message is one that a request may break, and it then gets 409.
fn guard_definitions(before: State, after: State, edit tx: Tx) {
  is_staff = access.is_at_least(tx.role, :staff)
  by_staff = after.fields.all_changes(before.fields, (_, _, _) => is_staff)
    and after.vessels.all_changes(before.vessels, (_, _, _) => is_staff)
    and after.counters.all_changes(before.counters, (_, _, _) => is_staff)
  tx.guard_rule("only staff change definitions", by_staff)

  each_fits = after.vessels.all_changes(before.vessels, (_, _, new_row) => {
    vessel = new_row else return true
    vessel.misfit(after.fields.all().to_map()) is none
  })
    and after.counters.all_changes(before.counters, (_, _, new_row) => {
      counter = new_row else return true
      counter.misfit(after.fields.all().to_map()) is none
    })

  tx.guard_rule("a vessel or a counter fits the fields", each_fits)

  is_unaffected = after.fields.all_changes(before.fields, (_, old_field, new_field) => {
    old_field is none or (new_field is not none and new_field?.choices == old_field?.choices)
  })

  tx.guard_rule(
    "what uses a field still fits it",
    is_unaffected or after.fits_fields(),
    message: "A vessel or a counter still uses that field, or one of its choices.",
  )
}

fn State.fits_fields(self) -> Bool {
  fields = @fields.all().to_map()
  for row in @vessels.all() {
    if row.value().misfit(fields) is not none { return false }
  }

  @counters.all().values().all(counter => counter.misfit(fields) is none)
}

// Only the rules may call this, as main.stet claims.
fn opened(row: Private<Entry>?) -> Entry? {
  stored = try row
  try stored.read(private_rows.read_as(stored.owner))
}

fn guard_entries(before: State, after: State, edit tx: Tx) {
  State { vessels, entries, .. } = after
  by_owner = entries.all_changes(before.entries, ((crew, _), old_row, new_row) => {
    crew == tx.user_id or opened(old_row)?.period == opened(new_row)?.period
  })

  tx.guard_rule("only its owner logs, amends or deletes an entry", by_owner)

  by_verifier = entries.all_changes(before.entries, ((crew, _), _, new_row) => {
    if crew == tx.user_id { return true }
    confirmation = opened(new_row)?.confirmation
    access.writer_for(tx).may_verify(crew)
      and (confirmation is none or confirmation?.verifier == tx.user_id)
  })

  tx.guard_rule("only a verifier confirms an entry, and in their own name", by_verifier)

  none_forged = entries.all_changes(before.entries, ((crew, _), _, new_row) => {
    entry = opened(new_row) else return true
    if crew != tx.user_id or not entry.is_verified() { return true }
    old_log = before.entries.all().under(crew).values()
    old_log.any(row => opened(row) is some(whole) and entry.is_part_of(whole))
  })

  tx.guard_rule("nobody adds to their own verified time", none_forged)

  is_revised = entries.all_changes(before.entries, (_, old_row, new_row) => {
    was = opened(old_row) else return true
    entry = opened(new_row) else return true
    if entry.period == was.period {
      entry.revision >= was.revision
    } else {
      entry.revision > was.revision
    }
  })

  tx.guard_rule("a revision never stands for two different periods", is_revised)

  in_own_log = entries.all_changes(before.entries, ((crew, _), _, new_row) => {
    new_row is none or new_row?.owner == crew
  })

  tx.guard_rule("an entry belongs to the member whose log it's in", in_own_log)

  is_registered = entries.all_changes(before.entries, (_, _, new_row) => {
    entry = opened(new_row) else return true
    vessels.has(entry.period.vessel)
  })

  tx.guard_rule("an entry names a registered vessel", is_registered)

  none_stranded = vessels.all_changes(before.vessels, (id, _, _) => {
    vessels.has(id) or entries.count_by(it => it.vessel, id) == 0
  })

  tx.guard_rule(
    "a logged vessel stays",
    none_stranded,
    message: "An entry still names that vessel.",
  )
}

fn guard_sizes(state: State, edit tx: Tx) {
  State { fields, vessels, counters, entries } = state
  tx.guard_rule("fields are limited", fields.size() <= max_fields, message: "Too many fields.")
  tx.guard_rule("vessels are limited", vessels.size() <= max_vessels, message: "Too many vessels.")
  tx.guard_rule(
    "counters are limited",
    counters.size() <= max_counters,
    message: "Too many counters.",
  )
  has_room = entries.count_under(tx.user_id) <= max_entries_per_member
  tx.guard_rule("a log is limited", has_room, message: "Your log has too many entries.")
}
