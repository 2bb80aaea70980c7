// The library skips a query's unknown names, and takes an empty date for a missing one. Either
// would change the request without a word, so this refuses them. Each GET handler calls
// `refuse_unknown_names` or `refuse_any`, and `NoneOnWrites` covers the other routes.
import error
import format
import time { Date }
import url
import server/http { Request }

// Fails with 400 if the query has a name that isn't a field of the record that it was read as.
pub fn refuse_unknown_names<T: http.Query>(request: Request, _read_as: T) {
  refuse_all_but(request, names_of<T>)
}

// Fails with 400 if the query has any name at all.
pub fn refuse_any(request: Request) { refuse_all_but(request, []) }

// The query of a route that takes only a date.
pub data OnDate { on: Date? = none }
pub OnDate is http.Query

// Takes `on` as the library read it, and returns today if it was left out. Fails with 400 if it was
// sent empty.
pub fn date_asked(request: Request, on: Date?) -> Date {
  if params_of(request).any(param => param.name == "on" and param.value.is_empty()) {
    fail error.with_field(error.bad_request("can't be empty, so leave it out for today"), "on")
  }

  on else time.date(Clock.now())
}

// The usual order of refusals, but a write's query gets 400 once its caller has passed.
pub data NoneOnWrites {}

pub NoneOnWrites is http.Order<Text> {
  fn answer(self, edit arrived: http.Arrived<Text>, steps: http.OrderSteps<Text>) -> http.Response {
    arrived.require_path()
    route = arrived.require_route()
    if route.writes and not params_of(arrived.request()).is_empty() {
      arrived.require_caller()
      refuse_any(arrived.request())
    }

    arrived.run(steps, route)
  }
}

const names_of<T: http.Query>: List<Text> =
  format.names_of<T, http.InQuery>().map(name => Text(name))

fn params_of(request: Request) -> List<url.Param> {
  url.parse_query(request.target().cut('?').1 else "")
}

fn refuse_all_but(request: Request, names: [Text]) {
  unknown = params_of(request).first_where(param => not names.has(param.name)) else return
  fail error.with_field(error.bad_request("isn't a query name that this route takes"), unknown.name)
}
