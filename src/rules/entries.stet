// What `State.rules` asks about who keeps a log, and what its entries say.
part of state

fn only_owners_log(before: State, after: State, tx: Tx) -> Bool {
  after.entries.all_changes(before.entries, ((crew, _), old_row, new_row) => {
    crew == tx.user_id
      or opened(old_row)?.period == opened(new_row)?.period
      or is_removal(after, tx, crew)
  })
}

// The one exception: staff delete the whole log of someone who is no longer a member.
fn is_removal(after: State, tx: Tx, crew: Str) -> Bool {
  access.is_at_least(tx.role, :staff)
    and tx.members.get(crew) is none
    and after.entries.count_under(crew) == 0
}

fn entries_are_in_own_logs(before: State, after: State) -> Bool {
  after.entries.all_changes(before.entries, ((crew, _), _, new_row) => {
    new_row is none or new_row?.owner == crew
  })
}

fn revisions_advance(before: State, after: State) -> Bool {
  all_edited_entries(before, after, (_, was, entry) => {
    entry.revision > was.revision or (entry.revision == was.revision and entry.period == was.period)
  })
}

fn entries_name_vessels(before: State, after: State) -> Bool {
  after.entries.all_changes(before.entries, (_, _, new_row) => {
    entry = opened(new_row) else return true
    after.vessels.has(entry.period.vessel)
  })
}
