// The library skips a query's unknown names, so a misspelled one would change the question without
// a word. Each GET handler calls one of these to refuse it.
import error
import format
import url
import server/http { Request }

// Fails with 400 if the query has a name that isn't a field of the record that it was read as.
pub fn check_names<T: http.Query>(request: Request, _read_as: T) {
  refuse_all_but(request, names_of<T>)
}

pub fn check_empty(request: Request) { refuse_all_but(request, []) }

const names_of<T: http.Query>: List<Text> =
  format.names_of<T, http.InQuery>().map(name => Text(name))

fn refuse_all_but(request: Request, names: [Text]) {
  query = request.target().cut('?').1 else return
  unknown = url.parse_query(query).first_where(param => not names.has(param.name)) else return
  fail error.with_field(error.bad_request("isn't a query name that this route takes"), unknown.name)
}
