// The stored data, and the rules that every change to it has to pass.
import server/private_rows { Private }
import server/saved_state { Tx }
import server/store
import ./access
import ./counter { Counter }
import ./entry { Entry }
import ./vessel { Field, Value, Vessel }

const max_fields = 50
const max_vessels = 20_000
const max_changes_per_vessel = 100
const max_changes = 50_000
const max_counters = 200
const max_entries_per_member = 2_000

// The id of the member whose log it's in, and then the entry's own.
pub type EntryKey = (Text, Text)

pub data EntryIndexes { vessel: store.Index<Text>, unverified: store.Index<Text> }

pub EntryIndexes is store.Indexes<EntryKey, Private<Entry>> {
  fn add_keys(edit self, key: EntryKey, stored: Private<Entry>) {
    if not stored.read_for_index(@unverified).is_verified() { @unverified.add(key.1) }
    @vessel.add(stored.read_for_index(@vessel).period.vessel)
  }
}

// It keeps one total, of all the vessels' changes.
pub data VesselIndexes { changes: store.Index<Text> }

const whole_register = ""

pub VesselIndexes is store.Indexes<Text, Vessel> {
  fn add_keys(edit self, _id: Text, vessel: Vessel) {
    @changes.add_amount(whole_register, vessel.history.changes.size)
  }
}

pub type State {
  pub fields: store.Table<Text, Field> = store.Table(),
  pub vessels: store.Table<Text, Vessel, store.InMemory, VesselIndexes> = store.Table(),
  pub counters: store.Table<Text, Counter> = store.Table(),
  pub entries: store.Table<EntryKey, Private<Entry>, store.InMemory, EntryIndexes> = store.Table(),
}

pub State is store.Tables

pub const database = saved_state.Database<State>.new()

// Every entry that's stored under a member's id.
pub spec fn State.log_of(self, crew: Str) -> [Entry] {
  claim every entry in result { @has_entry(crew, entry) }
  claim every id: Text {
    if @entries.row((crew, id)) is some(stored) and access.contents(stored) is some(entry) {
      result.has(entry)
    }
  }

  @entries.entries().filter_map((((owner, _), stored)) => if owner == crew {
    access.contents(stored)
  } else {
    none
  })
}

pub spec fn State.entry_at(self, crew: Str, id: Str) -> Entry? {
  access.contents(try @entries.row((crew, id)))
}

pub spec fn State.has_entry(self, crew: Str, entry: Entry) -> Bool {
  any id: Text {
    @entries.row((crew, id)) is some(stored) and access.contents(stored) == some(entry)
  }
}

// Deletes a removed member's rows. The library calls it as that member.
pub fn State.remove_member(edit self, edit tx: Tx, _member_id: Str) {
  // A new table won't compile until it's listed here.
  State { fields: _, vessels: _, counters: _, entries: _ } = self
  _ = @entries.remove_range(:under(tx.user_id))
}

// Deletes the log of a member whom this change has removed. The library's call of `remove_member`
// would too, but it falls seconds behind if many are removed at once.
pub fn State.remove_log_of(edit self, tx: Tx, crew: Str) {
  require access.is_at_least(tx.role, :staff), tx.members.get(crew) is none

  _ = @entries.remove_range(:under(crew))
}

pub State is saved_state.Stored {
  keeps_members = true

  fn rules(before: State, after: State, edit tx: Tx) {
    // A new table won't compile until it's listed here.
    State { fields: _, vessels: _, counters: _, entries: _ } = after

    kept_each_fits =
      tx.keeps_rule("a vessel or a counter fits the fields", new_definitions_fit(before, after))
    proved require kept_each_fits

    kept_by_owner = tx.keeps_rule(
      "only its owner logs, amends or deletes an entry",
      only_owners_log(before, after, tx),
    )
    proved require kept_by_owner

    kept_by_verifier = tx.keeps_rule(
      "only a verifier confirms an entry, and in their own name",
      only_verifiers_confirm(before, after, tx),
    )
    proved require kept_by_verifier

    kept_none_forged =
      tx.keeps_rule("nobody adds to their own verified time", none_is_forged(before, after, tx))
    proved require kept_none_forged

    kept_revisions = tx.keeps_rule(
      "a revision never stands for two different periods",
      revisions_advance(before, after),
    )
    proved require kept_revisions

    kept_confirmations = tx.keeps_rule(
      "a revision that was confirmed stays confirmed",
      confirmed_revisions_stay(before, after),
    )
    proved require kept_confirmations

    kept_withdrawals = tx.keeps_rule(
      "an entry shows who withdrew from it until it's confirmed",
      withdrawals_show(before, after, tx),
    )
    proved require kept_withdrawals

    kept_in_own_log = tx.keeps_rule(
      "an entry belongs to the member whose log it's in",
      entries_are_in_own_logs(before, after),
    )
    proved require kept_in_own_log

    // These are proved but not tested, which would take a pass over a log for each changed row.
    if not tx.skips_proof {
      proved require withdrawals_are_whole(before, after, tx)
      proved require own_vessels_keep_values(before, after, tx)
    }

    // These two aren't proved. A proof can't see `staff_role`, which main sets, and starts from any
    // rows at all, so it would let an entry on a missing vessel be split.
    tx.guard_rule("only staff change definitions", only_staff_define(before, after, tx))
    tx.guard_rule("an entry names a registered vessel", entries_name_vessels(before, after))

    // These are rules that a request may break, and it then gets 409.
    guard_what_is_used(before, after, edit tx)
    guard_sizes(before, after, edit tx)
  }
}

fn only_staff_define(before: State, after: State, tx: Tx) -> Bool {
  is_staff = access.is_at_least(tx.role, :staff)
  after.fields.all_changes(before.fields, (_, _, _) => is_staff)
    and after.vessels.all_changes(before.vessels, (_, _, _) => is_staff)
    and after.counters.all_changes(before.counters, (_, _, _) => is_staff)
}

fn new_definitions_fit(before: State, after: State) -> Bool {
  vessels_fit = after.vessels.all_changes(before.vessels, (_, old_row, new_row) => {
    vessel = new_row else return true
    fields = after.fields.all().to_map()

    // The changes that it already had aren't checked again, which would slow each write.
    vessel.misfit(fields) is none and vessel.history.changes.all(change => {
      (old_row is some(was) and was.history.changes.has(change)) or change.misfit(fields) is none
    })
  })

  vessels_fit and after.counters.all_changes(before.counters, (_, _, new_row) => {
    counter = new_row else return true
    counter.misfit(after.fields.all().to_map()) is none
  })
}

// Only the rules may call this, as main.stet claims.
fn opened(row: Private<Entry>?) -> Entry? {
  stored = try row
  try stored.read(private_rows.read_as(stored.owner))
}

fn only_owners_log(before: State, after: State, tx: Tx) -> Bool {
  after.entries.all_changes(before.entries, ((crew, _), old_row, new_row) => {
    crew == tx.user_id
      or opened(old_row)?.period == opened(new_row)?.period
      or is_removal(after, tx, crew)
  })
}

// The one exception: staff delete the whole log of someone who is no longer a member.
fn is_removal(after: State, tx: Tx, crew: Str) -> Bool {
  access.is_at_least(tx.role, :staff)
    and tx.members.get(crew) is none
    and after.entries.count_under(crew) == 0
}

fn only_verifiers_confirm(before: State, after: State, tx: Tx) -> Bool {
  after.entries.all_changes(before.entries, ((crew, _), _, new_row) => {
    if crew == tx.user_id { return true }
    confirmation = opened(new_row)?.confirmation
    access.writer_for(tx).may_verify(crew)
      and (confirmation is none or confirmation?.verifier == tx.user_id)
  })
}

fn none_is_forged(before: State, after: State, tx: Tx) -> Bool {
  after.entries.all_changes(before.entries, ((crew, _), _, new_row) => {
    entry = opened(new_row) else return true
    crew != tx.user_id or not entry.is_verified() or before.has_whole_of(crew, entry)
  })
}

// Whether `entry` is a part of one that's in the member's log, with the same confirmation.
fn State.has_whole_of(self, crew: Str, entry: Entry) -> Bool {
  claim result == any id: Text {
    opened(@entries.row((crew, id))) is some(whole) and entry.is_part_of(whole)
  }

  log = @entries.all().under(crew).to_list()
  prove every (key, row) in log { key.0 == crew and identical(@entries.row(key), some(row)) }
  prove every ((_, id), row) in log { identical(@entries.row((crew, id)), some(row)) }
  log.any(((_, row)) => opened(row) is some(whole) and entry.is_part_of(whole))
}

// A confirmation that's taken from another member's entry is left on none of their entries.
spec fn withdrawals_are_whole(before: State, after: State, tx: Tx) -> Bool {
  every crew: Text, id: Text, other_id: Text {
    if crew != tx.user_id
        and before.entry_at(crew, id) is some(was)
        and after.entry_at(crew, id)?.confirmation != was.confirmation
        and after.entry_at(crew, other_id) is some(other) {
      not other.shares_confirmation_with(was)
    }
  }
}

// Nobody changes the starting values of a vessel that they have a verified entry on, nor what it
// was on any day up to that entry's last.
spec fn own_vessels_keep_values(before: State, after: State, tx: Tx) -> Bool {
  every id: Text {
    if after.entry_at(tx.user_id, id) is some(entry)
        and entry.is_verified()
        and before.vessels.row(entry.period.vessel) is some(was)
        and after.vessels.row(entry.period.vessel) is some(vessel) {
      vessel.values == was.values and vessel.agrees_before(was, entry.period.last_day + 1)
    }
  }
}

fn revisions_advance(before: State, after: State) -> Bool {
  after.entries.all_changes(before.entries, (_, old_row, new_row) => {
    was = opened(old_row) else return true
    entry = opened(new_row) else return true
    entry.revision > was.revision or (entry.revision == was.revision and entry.period == was.period)
  })
}

// Revisions never go back, so no request that was made before an entry lost its confirmation can
// confirm it again.
fn confirmed_revisions_stay(before: State, after: State) -> Bool {
  after.entries.all_changes(before.entries, (_, old_row, new_row) => {
    was = opened(old_row) else return true
    entry = opened(new_row) else return true
    not was.is_verified() or entry.confirmation == was.confirmation or entry.revision > was.revision
  })
}

fn withdrawals_show(before: State, after: State, tx: Tx) -> Bool {
  after.entries.all_changes(before.entries, ((crew, _), old_row, new_row) => {
    was = opened(old_row) else return true
    entry = opened(new_row) else return true
    if crew == tx.user_id or entry.is_verified() == was.is_verified() {
      entry.withdrawal == was.withdrawal
    } else if entry.is_verified() {
      entry.withdrawal is none
    } else {
      entry.withdrawal?.verifier == tx.user_id
    }
  })
}

fn entries_are_in_own_logs(before: State, after: State) -> Bool {
  after.entries.all_changes(before.entries, ((crew, _), _, new_row) => {
    new_row is none or new_row?.owner == crew
  })
}

fn entries_name_vessels(before: State, after: State) -> Bool {
  after.entries.all_changes(before.entries, (_, _, new_row) => {
    entry = opened(new_row) else return true
    after.vessels.has(entry.period.vessel)
  })
}

fn guard_what_is_used(before: State, after: State, edit tx: Tx) {
  still_fit = after.fields.all_changes(before.fields, (key, old_field, new_field) => {
    was = old_field else return true
    (new_field is some(field) and field.choices == was.choices)
      or after.uses_fit(key, was, new_field)
  })

  tx.guard_rule(
    "what uses a field still fits it",
    still_fit,
    message: "A vessel or a counter still uses that field, or one of its choices.",
  )

  none_stranded = after.vessels.all_changes(before.vessels, (id, _, _) => {
    after.vessels.has(id) or after.entries.count_by(it => it.vessel, id) == 0
  })

  tx.guard_rule(
    "a logged vessel stays",
    none_stranded,
    message: "An entry still names that vessel.",
  )
}

// Whether each value, change and condition for `key` fits `field`, which is none if it was deleted.
// To check the other fields too could take longer than a change may.
fn State.uses_fit(self, key: Str, was: Field, field: Field?) -> Bool {
  keeps_kind = field is some(kept) and (kept.choices is none) == (was.choices is none)
  var values = Set<Value>()
  for row in @vessels.all() {
    vessel = row.value()
    if vessel.values.get(key) is some(value) { values.add(value) }
    for effect in vessel.history.effects_on(key) {
      match effect {
        :kept => {}
        :set(some(value)) => values.add(value)
        :set(none) => if not keeps_kind { return false }
      }
    }
  }

  if not values.all(value => field is some(kept) and kept.accepts(value)) { return false }
  for row in @counters.all() {
    for condition in row.value().vessel {
      if condition.field != key { continue }
      if not (field is some(kept) and condition.suits(kept)) { return false }
    }
  }

  true
}

fn guard_sizes(before: State, after: State, edit tx: Tx) {
  State { fields, vessels, counters, entries } = after
  tx.guard_rule("fields are limited", fields.size() <= max_fields, message: "Too many fields.")
  tx.guard_rule("vessels are limited", vessels.size() <= max_vessels, message: "Too many vessels.")
  each_has_room = vessels.all_changes(before.vessels, (_, _, new_row) => {
    vessel = new_row else return true
    vessel.history.changes.size <= max_changes_per_vessel
  })

  tx.guard_rule(
    "a vessel's changes are limited",
    each_has_room,
    message: "That vessel has too many changes.",
  )
  all_have_room = vessels.sum_by(it => it.changes, whole_register) <= max_changes
  tx.guard_rule("changes are limited", all_have_room, message: "The vessels have too many changes.")
  tx.guard_rule(
    "counters are limited",
    counters.size() <= max_counters,
    message: "Too many counters.",
  )
  has_room = entries.count_under(tx.user_id) <= max_entries_per_member
  tx.guard_rule("a log is limited", has_room, message: "Your log has too many entries.")
}
