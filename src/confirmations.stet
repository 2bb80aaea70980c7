// The routes by which verifiers confirm entries.
import error
import format { Flat }
import json { Json }
import server/http { Request, Response }
import server/private_rows { Private }
import server/verbs { Verbs }
import ./access { Verifier, Viewer }
import ./entries { EntryList, EntryView }
import ./entry { Confirmation, Day, Entry, Withdrawal }
import ./paging { Paging }
import ./query
import ./state { database, EntryKey, State }

pub fn add_routes(edit router: http.Router<Text>) {
  router.read("GET /unverified", list_unverified)
  router.write("PUT /crew/:crew/entries/:id/confirmation", confirm)
  router.write("DELETE /crew/:crew/entries/:id/confirmation", withdraw)
}

fn list_unverified(verifier: Verifier, request: Request, paging: Paging) -> EntryList {
  query.refuse_unknown_names(request, paging)
  database.read(request, state => {
    viewer = access.viewer_for(verifier.caller)
    rows = state.entries.all_by(it => it.unverified)
    page = rows.page(paging.from, paging.limit, ((crew, id), stored) => {
      entries.view(crew, id, viewer.open(stored))
    })

    EntryList { entries: page.items, next: page.next }
  })
}

// The revision that the verifier looked at, since the entry may have been amended, split or
// withdrawn from meanwhile.
data Seen is Json { revision: Int }

fn Seen.check_current(self, entry: Entry) {
  if entry.revision != @revision {
    fail error.conflict("the entry is now at revision {entry.revision}", code: "changed")
  }
}

fn confirm(verifier: Verifier, request: Request, crew: Str, id: Str, seen: Seen) -> Response {
  database.write(request, verifier.caller, (state, tx) => {
    viewer = access.writer_for(tx)
    viewer.permit_verifying(crew)
    var entry = viewer.open(error.found(state.entries.get((crew, id))))
    seen.check_current(entry)
    if not entry.is_verified() {
      name = error.found(tx.members.get(tx.user_id)).name
      confirmation = Confirmation { id: tx.new_id(), verifier: tx.user_id, name, at: tx.now }
      entry = entry.confirmed(confirmation)
      state.entries.put((crew, id), Private(crew, entry))
    }

    http.json_of(200, entries.view(crew, id, entry))
  })
}

data WithdrawnEntry is Json { entry: Flat<EntryView>, also_withdrawn: List<Text> }

fn withdraw(verifier: Verifier, request: Request, crew: Str, id: Str, seen: Seen) -> Response {
  database.write(request, verifier.caller, (state, tx) => {
    viewer = access.writer_for(tx)
    viewer.permit_verifying(crew)
    entry = viewer.open(error.found(state.entries.get((crew, id))))
    seen.check_current(entry)
    name = error.found(tx.members.get(tx.user_id)).name
    withdrawal = Withdrawal { verifier: tx.user_id, name, at: tx.now }
    parts = withdraw_stored(edit state, viewer, crew, entry, withdrawal)
    http.json_of(200, WithdrawnEntry {
      entry: Flat(entries.view(crew, id, entry.withdrawn(withdrawal))),
      also_withdrawn: parts.filter(part => part != id),
    })
  })
}

// Removes `named`'s confirmation from each entry of the log that carries it, and returns their ids
// in the order of their first days. Fails with 409 if it has none.
fn withdraw_stored(
  edit state: State,
  viewer: Viewer,
  crew: Str,
  named: Entry,
  withdrawal: Withdrawal,
) -> List<Text> {
  // It never succeeds with nothing withdrawn.
  claim every id: Text {
    if succeeds and (old state).entry_at(crew, id) == some(named) {
      named.is_verified() and state.entry_at(crew, id)?.confirmation is none
    }
  }

  claim if succeeds {
    every key: EntryKey {
      is_withdrawn_at(old state, state, crew, named, withdrawal, key)
    }
  }

  if not named.is_verified() {
    fail error.conflict(
      "this entry has no confirmation, but if it was split, other parts may still be verified",
      code: "not_confirmed",
    )
  }

  before = copy state
  var parts = List<(Day, Text)>()
  for row in before.entries.all().under(crew) {
    invariant every key: EntryKey {
      if _rest.rows_left().has(key) {
        identical(state.entries.row(key), before.entries.row(key))
      } else {
        is_withdrawn_at(before, state, crew, named, withdrawal, key)
      }
    }

    entry = viewer.open(row.value())
    if not entry.shares_confirmation_with(named) { continue }
    parts.push((entry.period.first_day, row.key().1))
    state.entries.put(row.key(), Private(crew, entry.withdrawn(withdrawal)))
  }

  parts.sorted().map(((_, id)) => id)
}

// An entry that carried the confirmation has had it withdrawn, and any other row is as it was.
spec fn is_withdrawn_at(
  before: State,
  after: State,
  crew: Str,
  named: Entry,
  withdrawal: Withdrawal,
  key: EntryKey,
) -> Bool {
  if key.0 == crew
      and before.entry_at(crew, key.1) is some(was)
      and was.shares_confirmation_with(named) {
    withdrawn = Entry { ..was, revision: was.revision + 1, confirmation: none, withdrawal }
    after.entry_at(crew, key.1) == some(withdrawn) and after.entries.row(key)?.owner == crew
  } else {
    identical(after.entries.row(key), before.entries.row(key))
  }
}
