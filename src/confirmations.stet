// The routes by which verifiers confirm entries.
import error
import json { Json }
import server/http { Request, Response }
import server/private_rows { Private }
import server/verbs { Verbs }
import ./access { Verifier }
import ./entries { EntryList }
import ./entry { Confirmation, Entry }
import ./paging { Paging }
import ./query
import ./state { database }

pub fn add_routes(edit router: http.Router<Text>) {
  router.read("GET /unverified", list_unverified)
  router.write("PUT /crew/:crew/entries/:id/confirmation", confirm)
  router.write("DELETE /crew/:crew/entries/:id/confirmation", withdraw)
}

fn list_unverified(verifier: Verifier, request: Request, paging: Paging) -> EntryList {
  query.check_names(request, paging)
  database.read(request, state => {
    viewer = access.viewer_for(verifier.caller)
    rows = state.entries.all_by(it => it.unverified)
    page = rows.page(paging.from, paging.limit, ((crew, id), stored) => {
      entries.view(crew, id, viewer.open(stored))
    })

    EntryList { entries: page.items, next: page.next }
  })
}

// The revision that the verifier looked at, since its owner may have amended or split the entry
// meanwhile.
data Seen is Json { revision: Int }

fn Seen.check_current(self, entry: Entry) {
  if entry.revision != @revision {
    fail error.conflict("the entry is now at revision {entry.revision}", code: "changed")
  }
}

fn confirm(verifier: Verifier, request: Request, crew: Str, id: Str, seen: Seen) -> Response {
  database.write(request, verifier.caller, (state, tx) => {
    viewer = access.writer_for(tx)
    viewer.permit_verifying(crew)
    var entry = viewer.open(error.found(state.entries.get((crew, id))))
    seen.check_current(entry)
    if not entry.is_verified() {
      name = error.found(tx.members.get(tx.user_id)).name
      entry.confirmation = Confirmation { id: tx.new_id(), verifier: tx.user_id, name, at: tx.now }
      state.entries.put((crew, id), Private(crew, entry))
    }

    http.json_of(200, entries.view(crew, id, entry))
  })
}

// Without a body, this applies to the entry as it now is.
fn withdraw(
  verifier: Verifier,
  request: Request,
  crew: Str,
  id: Str,
  body: http.Body,
  sent: http.Later<Seen>,
) -> Response {
  seen = if body.bytes.is_empty() { none } else { some(sent.read()) }
  database.write(request, verifier.caller, (state, tx) => {
    viewer = access.writer_for(tx)
    viewer.permit_verifying(crew)
    var entry = viewer.open(error.found(state.entries.get((crew, id))))
    if seen is some(named) { named.check_current(entry) }
    entry.confirmation = none
    state.entries.put((crew, id), Private(crew, entry))
    http.json_of(200, entries.view(crew, id, entry))
  })
}
