// The routes for the agency's register of vessels.
import error
import format { Flat }
import json { Json }
import system
import time { Date }
import server/http { Created, Reply, Request, Response, SignedIn, Staff }
import server/saved_state { Tx }
import server/verbs { Verbs }
import ./access
import ./entry { Day, earliest_day }
import ./fields { refuse_misfit }
import ./history { Change }
import ./paging { default_page_size, PageSize }
import ./query { OnDate }
import ./same_totals
import ./state { database, State }
import ./vessel { Title, Value, Vessel }

pub fn add_routes(edit router: http.Router<Text>) {
  router.read("GET /vessels", list)
  router.read("GET /vessels/:id", show)
  router.write("POST /vessels", register)
  router.write("PUT /vessels/:id", correct)
  router.write("DELETE /vessels/:id", delete)
  router.write("PUT /vessels/:id/changes/:date", record_change)
  router.write("DELETE /vessels/:id/changes/:date", delete_change)
}

data VesselSummary is Json {
  id: Text,
  name: Text,
  values: Map<Text, Value>,
  values_on: Map<Text, Value>,
}

data VesselList is Json { vessels: List<VesselSummary>, next: Text? }
data ChangeView is Json { from: Date, values: Map<Text, Value>, cleared: List<Text> }
data VesselView is Json { summary: Flat<VesselSummary>, changes: List<ChangeView> }

fn summary(id: Str, vessel: Vessel, on: Date) -> VesselSummary {
  VesselSummary {
    id,
    name: vessel.name,
    values: vessel.values,
    values_on: vessel.values_on(on.day_number()),
  }
}

fn view(id: Str, vessel: Vessel, on: Date) -> VesselView {
  changes = vessel.history.changes.map(it => {
    ChangeView { from: Date.from_day_number(it.from), values: it.values, cleared: it.cleared }
  })

  VesselView { summary: Flat(summary(id, vessel, on)), changes }
}

data WantedVessels is http.Query {
  on: Date? = none,
  from: Text = "",
  limit: PageSize = default_page_size,
}

fn list(_: SignedIn<Text>, request: Request, wanted: WantedVessels) -> VesselList {
  query.refuse_unknown_names(request, wanted)
  on = query.date_asked(request, wanted.on)
  database.read(request, state => {
    // The limit on fields keeps a summary small, so a page needs no limit on its bytes.
    page = state.vessels.all()
      .page(wanted.from, wanted.limit, (id, it) => summary(id, it, on), max_bytes: system.no_limit)
    VesselList { vessels: page.items, next: page.next }
  })
}

fn show(_: SignedIn<Text>, request: Request, id: Str, wanted: OnDate) -> VesselView {
  query.refuse_unknown_names(request, wanted)
  on = query.date_asked(request, wanted.on)
  view(id, error.found(database.state().vessels.get(id)), on)
}

fn check_values(state: State, vessel: Vessel) {
  refuse_misfit(vessel.misfit(state.fields.all().to_map()))
}

// Without `values`, a new vessel has none, and one that's corrected keeps its own. A null is
// refused, since it could mean to keep them or to empty them.
data SentVessel { name: Title, values: Map<Text, Value>? = none }
SentVessel is Json { null_is_none = false }

fn register(staff: Staff<Text>, request: Request, sent: SentVessel) -> Response {
  database.write(request, staff, (state, tx) => {
    vessel = Vessel { name: sent.name, values: sent.values else Map() }
    check_values(state, vessel)
    id = tx.new_id()
    state.vessels.insert(id, vessel)
    Created(view(id, vessel, time.date(tx.now))).respond()
  })
}

fn correct(staff: Staff<Text>, request: Request, id: Str, sent: SentVessel) -> Response {
  database.write(request, staff, (state, tx) => {
    vessel = correct_stored(edit state, tx, id, sent)
    http.json_of(200, view(id, vessel, time.date(tx.now)))
  })
}

fn correct_stored(edit state: State, tx: Tx, id: Str, sent: SentVessel) -> Vessel {
  claim if succeeds { same_totals.are_same_verified(old state, state, tx.user_id) }
  claim if succeeds and sent.values is none {
    state.vessels.row(id)?.values == (old state).vessels.row(id)?.values
  }

  was = error.found(state.vessels.get(id))
  vessel = Vessel { ..was, name: sent.name, values: sent.values else was.values }
  if vessel.values != was.values and has_verified_time(state, tx, id, earliest_day) {
    fail error.forbidden("you have verified time on this vessel, so someone else has to correct it")
  }

  check_values(state, vessel)
  state.vessels.put(id, vessel)
  proof same_totals.same_values_give_same_verified(old state, state, tx.user_id)
  vessel
}

// Whether the member who is writing has a verified day on that vessel, on or after `from`.
fn has_verified_time(state: State, tx: Tx, id: Str, from: Day) -> Bool {
  claim if succeeds {
    result == any entry_id: Text {
      state.entry_at(tx.user_id, entry_id) is some(entry)
        and entry.is_verified()
        and entry.period.vessel == id
        and entry.period.last_day >= from
    }
  }

  viewer = access.writer_for(tx)
  for row in state.entries.all().under(tx.user_id) {
    entry = viewer.open(row.value())
    if entry.is_verified() and entry.period.vessel == id and entry.period.last_day >= from {
      return true
    }
  }

  false
}

fn delete(staff: Staff<Text>, request: Request, id: Str) -> Response {
  database.write(request, staff, (state, _) => {
    if not state.vessels.has(id) { fail error.not_found() }
    state.vessels.remove(id)
    http.empty(204)
  })
}

data SentChange is Json { values: Map<Text, Value> = Map(), cleared: List<Text> = [] }

fn SentChange.checked(self, date: Date, today: Date) -> Change {
  if date.day_number() < earliest_day or date > today {
    fail error.with_field(error.bad_request("must be from 1900-01-01 to today"), "date")
  }

  if @values.is_empty() and @cleared.is_empty() {
    fail error.bad_request("a change has to set or clear a field")
  }

  if @cleared.any(key => @values.has(key)) {
    fail error.with_field(error.bad_request("can't have a field that's also set"), "cleared")
  }

  Change { from: date.day_number(), values: @values, cleared: Set.of(@cleared).keys() }
}

fn record_change(
  staff: Staff<Text>,
  request: Request,
  id: Str,
  date: Date,
  sent: SentChange,
) -> Response {
  database.write(request, staff, (state, tx) => {
    vessel = record_stored_change(edit state, tx, id, date, sent)
    http.json_of(200, view(id, vessel, time.date(tx.now)))
  })
}

// Replaces any change of the same date.
fn record_stored_change(
  edit state: State,
  tx: Tx,
  id: Str,
  date: Date,
  sent: SentChange,
) -> Vessel {
  claim if succeeds { same_totals.are_same_verified(old state, state, tx.user_id) }
  claim if succeeds {
    same_totals.are_the_same_before(old state, state, date.day_number())
  }

  was = error.found(state.vessels.get(id))
  change = sent.checked(date, time.date(tx.now))
  permit_change_on(state, tx, id, change.from)
  vessel = was.with_change(change)

  // The starting values already fit, but the proof of the rules starts from any rows at all.
  fields = state.fields.all().to_map()
  refuse_misfit(vessel.misfit(fields) else change.misfit(fields))
  state.vessels.put(id, vessel)
  proof same_totals.same_values_give_same_verified(old state, state, tx.user_id)
  proof same_totals.same_values_give_same_totals(old state, state, change.from)
  vessel
}

fn delete_change(staff: Staff<Text>, request: Request, id: Str, date: Date) -> Response {
  database.write(request, staff, (state, tx) => {
    delete_stored_change(edit state, tx, id, date.day_number())
    http.empty(204)
  })
}

fn delete_stored_change(edit state: State, tx: Tx, id: Str, day: Day) {
  claim if succeeds { same_totals.are_same_verified(old state, state, tx.user_id) }
  claim if succeeds { same_totals.are_the_same_before(old state, state, day) }

  was = error.found(state.vessels.get(id))
  if not was.history.has_change_on(day) { fail error.not_found() }
  permit_change_on(state, tx, id, day)
  vessel = was.without_change_on(day)

  // As when a change is recorded, this is only for the proof of the rules.
  check_values(state, vessel)
  state.vessels.put(id, vessel)
  proof same_totals.same_values_give_same_verified(old state, state, tx.user_id)
  proof same_totals.same_values_give_same_totals(old state, state, day)
}

// Fails with 403 if a change of that day could alter the verified days of the member who is
// writing.
fn permit_change_on(state: State, tx: Tx, id: Str, day: Day) {
  if has_verified_time(state, tx, id, day) {
    fail error.forbidden(
      "you have verified time on this vessel from that date, so someone else has to change it"
    )
  }
}
