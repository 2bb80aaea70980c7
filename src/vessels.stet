// The routes for the agency's register of vessels.
import error
import format { Flat }
import json { Json }
import server/http { Created, Reply, Request, Response, SignedIn, Staff }
import server/saved_state { Tx }
import server/verbs { Verbs }
import ./access
import ./paging { Paging }
import ./query
import ./state { database, State }
import ./totals
import ./vessel { Vessel }

pub fn add_routes(edit router: http.Router<Text>) {
  router.read("GET /vessels", list)
  router.read("GET /vessels/:id", show)

  // allow(mass-assignment): staff set all of a vessel.
  router.write("POST /vessels", register)

  // allow(mass-assignment): staff set all of a vessel.
  router.write("PUT /vessels/:id", correct)
  router.write("DELETE /vessels/:id", delete)
}

data VesselView is Json { id: Text, vessel: Flat<Vessel> }
data VesselList is Json { vessels: List<VesselView>, next: Text? }

fn view(id: Str, vessel: Vessel) -> VesselView { VesselView { id, vessel: Flat(vessel) } }

fn list(_: SignedIn<Text>, request: Request, paging: Paging) -> VesselList {
  query.check_names(request, paging)
  database.read(request, state => {
    page = state.vessels.all().page(paging.from, paging.limit, (id, vessel) => view(id, vessel))
    VesselList { vessels: page.items, next: page.next }
  })
}

fn show(_: SignedIn<Text>, request: Request, id: Str) -> VesselView {
  query.check_empty(request)
  view(id, error.found(database.state().vessels.get(id)))
}

fn check_values(state: State, vessel: Vessel) {
  key = vessel.misfit(state.fields.all().to_map()) else return
  fail error.with_field(error.bad_request("doesn't fit a vessel field"), "values.{key}")
}

fn register(staff: Staff<Text>, request: Request, vessel: Vessel) -> Response {
  database.write(request, staff, (state, tx) => {
    check_values(state, vessel)
    id = tx.new_id()
    state.vessels.insert(id, vessel)
    Created(view(id, vessel)).respond()
  })
}

fn correct(staff: Staff<Text>, request: Request, id: Str, vessel: Vessel) -> Response {
  database.write(request, staff, (state, tx) => {
    correct_stored(edit state, tx, id, vessel)
    http.json_of(200, view(id, vessel))
  })
}

fn correct_stored(edit state: State, tx: Tx, id: Str, vessel: Vessel) {
  claim if succeeds { totals.are_same_verified(old state, state, tx.user_id) }

  was = error.found(state.vessels.get(id))
  if vessel.values != was.values and has_verified_entry_on(state, tx, id) {
    fail error.forbidden("you have verified time on this vessel, so someone else has to correct it")
  }

  check_values(state, vessel)
  state.vessels.put(id, vessel)
  proof totals.same_values_give_same_verified(old state, state, tx.user_id)
}

// Asks about the member whom a change is for.
fn has_verified_entry_on(state: State, tx: Tx, id: Str) -> Bool {
  claim if succeeds {
    result == any entry_id: Text {
      state.entry_at(tx.user_id, entry_id) is some(entry)
        and entry.is_verified()
        and entry.period.vessel == id
    }
  }

  viewer = access.writer_for(tx)
  for row in state.entries.all().under(tx.user_id) {
    entry = viewer.open(row.value())
    if entry.is_verified() and entry.period.vessel == id { return true }
  }

  false
}

fn delete(staff: Staff<Text>, request: Request, id: Str) -> Response {
  database.write(request, staff, (state, _) => {
    if not state.vessels.has(id) { fail error.not_found() }
    state.vessels.remove(id)
    http.empty(204)
  })
}
