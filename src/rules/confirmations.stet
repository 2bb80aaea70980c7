// What `State.rules` asks about confirming entries, and withdrawing confirmations.
part of state

fn only_verifiers_confirm(before: State, after: State, tx: Tx) -> Bool {
  after.entries.all_changes(before.entries, ((crew, _), _, new_row) => {
    if crew == tx.user_id { return true }
    confirmation = opened(new_row)?.confirmation
    access.writer_for(tx).may_verify(crew)
      and (confirmation is none or confirmation?.verifier == tx.user_id)
  })
}

fn none_is_forged(before: State, after: State, tx: Tx) -> Bool {
  after.entries.all_changes(before.entries, ((crew, _), _, new_row) => {
    entry = opened(new_row) else return true
    crew != tx.user_id or not entry.is_verified() or before.has_whole_of(crew, entry)
  })
}

// Whether `entry` is a part of one that's in the member's log, with the same confirmation.
fn State.has_whole_of(self, crew: Str, entry: Entry) -> Bool {
  claim result == any id: Text {
    opened(@entries.row((crew, id))) is some(whole) and entry.is_part_of(whole)
  }

  log = @entries.all().under(crew).to_list()
  prove every (key, row) in log { key.0 == crew and identical(@entries.row(key), some(row)) }
  prove every ((_, id), row) in log { identical(@entries.row((crew, id)), some(row)) }
  log.any(((_, row)) => opened(row) is some(whole) and entry.is_part_of(whole))
}

// Revisions never go back, so no request that was made before an entry lost its confirmation can
// confirm it again.
fn confirmed_revisions_stay(before: State, after: State) -> Bool {
  all_edited_entries(before, after, (_, was, entry) => {
    not was.is_verified() or entry.confirmation == was.confirmation or entry.revision > was.revision
  })
}

fn withdrawals_show(before: State, after: State, tx: Tx) -> Bool {
  all_edited_entries(before, after, (crew, was, entry) => {
    if crew == tx.user_id or entry.is_verified() == was.is_verified() {
      entry.withdrawal == was.withdrawal
    } else if entry.is_verified() {
      entry.withdrawal is none
    } else {
      entry.withdrawal?.verifier == tx.user_id
    }
  })
}

// A confirmation that's taken from another member's entry is left on none of their entries.
spec fn withdrawals_are_whole(before: State, after: State, tx: Tx) -> Bool {
  every crew: Text, id: Text, other_id: Text {
    if crew != tx.user_id
        and before.entry_at(crew, id) is some(was)
        and after.entry_at(crew, id)?.confirmation != was.confirmation
        and after.entry_at(crew, other_id) is some(other) {
      not other.shares_confirmation_with(was)
    }
  }
}
