// The library skips a query's unknown names, and takes an empty date for a missing one. Either
// would change the request without a word, so this refuses them. Each GET handler calls a check,
// and `NoneOnWrites` covers the other routes.
import error
import format
import url
import server/http { Request }

// Fails with 400 if the query has a name that isn't a field of the record that it was read as, or
// an empty `on`.
pub fn check_names<T: http.Query>(request: Request, _read_as: T) {
  refuse_all_but(request, names_of<T>)
  if params_of(request).any(param => param.name == "on" and param.value.is_empty()) {
    fail error.with_field(error.bad_request("can't be empty, so leave it out for today"), "on")
  }
}

pub fn check_empty(request: Request) { refuse_all_but(request, []) }

// The usual order of refusals, but a write's query gets 400 once its caller has passed.
pub data NoneOnWrites {}

pub NoneOnWrites is http.Order<Text> {
  fn answer(self, edit arrived: http.Arrived<Text>, steps: http.OrderSteps<Text>) -> http.Response {
    arrived.require_path()
    route = arrived.require_route()
    if route.writes and not params_of(arrived.request()).is_empty() {
      arrived.require_caller()
      check_empty(arrived.request())
    }

    arrived.run(steps, route)
  }
}

const names_of<T: http.Query>: List<Text> =
  format.names_of<T, http.InQuery>().map(name => Text(name))

fn params_of(request: Request) -> List<url.Param> {
  url.parse_query(request.target().cut('?').1 else "")
}

fn refuse_all_but(request: Request, names: [Text]) {
  unknown = params_of(request).first_where(param => not names.has(param.name)) else return
  fail error.with_field(error.bad_request("isn't a query name that this route takes"), unknown.name)
}
