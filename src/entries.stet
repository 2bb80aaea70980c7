// The routes by which crew keep their logs.
import error
import json { Json }
import time { Date }
import server/http { Created, Reply, Request, Response, SignedIn }
import server/private_rows { Private }
import server/saved_state { Tx }
import server/verbs { Verbs }
import ./access
import ./entry { Activity, Confirmation, Day, earliest_day, Entry, Period, Withdrawal }
import ./logs
import ./paging { Paging }
import ./query
import ./same_totals
import ./state { database, State }
import ./vessel { Key }

pub fn add_routes(edit router: http.Router<Text>) {
  router.read("GET /crew/:crew/entries", list)
  router.write("POST /entries", create)
  router.write("PUT /entries/:id", amend)
  router.write("DELETE /entries/:id", delete)
  router.write("POST /entries/:id/split", split)
}

pub data EntryView {
  id: Text,
  crew: Text,
  vessel: Text,
  role: Text,
  activity: Activity,
  first_day: Date,
  last_day: Date,
  revision: Int,
  is_verified: Bool,
  confirmation: Confirmation?,
  withdrawal: Withdrawal?,
}

pub data EntryList { entries: List<EntryView>, next: Text? = none }
pub EntryView is Json
pub EntryList is Json

pub fn view(crew: Str, id: Str, entry: Entry) -> EntryView {
  Period { vessel, role, activity, first_day, last_day } = entry.period
  EntryView {
    id,
    crew,
    vessel,
    role,
    activity,
    first_day: Date.from_day_number(first_day),
    last_day: Date.from_day_number(last_day),
    revision: entry.revision,
    is_verified: entry.is_verified(),
    confirmation: entry.confirmation,
    withdrawal: entry.withdrawal,
  }
}

fn list(caller: SignedIn<Text>, request: Request, crew: Str, paging: Paging) -> EntryList {
  claim if access.is_outsider(caller, crew) {
    fails error.Error { status: 404, .. } and saved_state.Database.read never called
  }

  logs.check_log(caller, crew)
  query.refuse_unknown_names(request, paging)
  database.read(request, state => {
    viewer = access.viewer_for(caller)
    page = state.entries.all()
      .under(crew)
      .page(paging.from, paging.limit, ((_, id), stored) => { view(crew, id, viewer.open(stored)) })

    EntryList { entries: page.items, next: page.next }
  })
}

data SentPeriod is Json {
  vessel: Text,
  role: Key,
  activity: Activity,
  first_day: Date,
  last_day: Date,
}

fn SentPeriod.checked(self, state: State, today: Date) -> Period {
  (first_day, last_day) = (@first_day.day_number(), @last_day.day_number())
  if not state.vessels.has(@vessel) {
    fail error.with_field(error.bad_request("isn't a registered vessel"), "vessel")
  }

  if first_day < earliest_day {
    fail error.with_field(error.bad_request("can't be before 1900"), "first_day")
  }

  if last_day < first_day or @last_day > today {
    fail error.with_field(error.bad_request("must be from first_day to today"), "last_day")
  }

  Period { vessel: @vessel, role: @role, activity: @activity, first_day, last_day }
}

// Finds an entry of the member whom a change is for.
fn own_entry(state: State, tx: Tx, id: Str) -> Entry {
  access.writer_for(tx).open(error.found(state.entries.get((tx.user_id, id))))
}

fn create(caller: SignedIn<Text>, request: Request, sent: SentPeriod) -> Response {
  database.write(request, caller, (state, tx) => {
    entry = Entry { period: sent.checked(state, time.date(tx.now)) }
    id = tx.new_id()
    state.entries.insert((tx.user_id, id), Private(tx.user_id, entry))
    Created(view(tx.user_id, id, entry)).respond()
  })
}

fn amend(caller: SignedIn<Text>, request: Request, id: Str, sent: SentPeriod) -> Response {
  database.write(request, caller, (state, tx) => {
    entry = own_entry(state, tx, id).amended(sent.checked(state, time.date(tx.now)))
    state.entries.put((tx.user_id, id), Private(tx.user_id, entry))
    http.json_of(200, view(tx.user_id, id, entry))
  })
}

fn delete(caller: SignedIn<Text>, request: Request, id: Str) -> Response {
  database.write(request, caller, (state, tx) => {
    _ = own_entry(state, tx, id)
    state.entries.remove((tx.user_id, id))
    http.empty(204)
  })
}

// `at` is the first day of the second part.
data Split is Json { at: Date }

fn split(caller: SignedIn<Text>, request: Request, id: Str, sent: Split) -> Response {
  database.write(request, caller, (state, tx) => {
    later_id = tx.new_id()
    Created(split_stored(edit state, tx, id, later_id, sent.at.day_number())).respond()
  })
}

// The earlier part keeps the entry's id.
fn split_stored(edit state: State, tx: Tx, id: Str, later_id: Str, at: Day) -> EntryList {
  claim if succeeds { same_totals.are_all_the_same(old state, state) }

  (crew, whole) = (tx.user_id, own_entry(state, tx, id))
  (earlier, later) =
    error.check_field("at", whole.split(at), "must be a day of the entry after its first")
  state.entries.put((crew, id), Private(crew, earlier))
  state.entries.insert((crew, later_id), Private(crew, later))
  proof same_totals.stored_parts_give_same_totals(
    old state,
    state,
    crew,
    id,
    later_id,
    whole,
    earlier,
    later,
  )
  EntryList { entries: [view(crew, id, earlier), view(crew, later_id, later)] }
}
