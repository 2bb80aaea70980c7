// The routes by which staff define counters.
import error
import json { Json }
import server/http { Request, Response, SignedIn, Staff }
import server/verbs { Verbs }
import ./counter { Counter }
import ./fields { refuse_misfit }
import ./query
import ./route_options
import ./state { database }
import ./vessel { Key }

pub fn add_routes(edit router: http.Router<Text>) {
  router.with(route_options.long_read, group => group.read("GET /counters", list))
  router.write("DELETE /counters/:key", delete)

  // allow(mass-assignment): staff set all of a definition.
  router.write("PUT /counters/:key", define)
}

data CounterList is Json { counters: Map<Text, Counter> }

// The list can have millions of choices, so its JSON is written in the read, which shares the core.
fn list(_: SignedIn<Text>, request: Request) -> Response {
  query.refuse_any(request)
  database.read(request, state => {
    http.json_of(200, CounterList { counters: state.counters.all().to_map() })
  })
}

fn define(staff: Staff<Text>, request: Request, key: Key, counter: Counter) -> Response {
  database.write(request, staff, (state, _) => {
    refuse_misfit(counter.misfit(state.fields.all().to_map()))
    state.counters.put(key, counter)
    http.json_of(200, counter)
  })
}

fn delete(staff: Staff<Text>, request: Request, key: Key) -> Response {
  database.write(request, staff, (state, _) => {
    if not state.counters.has(key) { fail error.not_found() }
    state.counters.remove(key)
    http.empty(204)
  })
}
