// The routes by which staff define vessel fields.
import error
import json { Json }
import server/http { Request, Response, SignedIn, Staff }
import server/verbs { Verbs }
import ./query
import ./state { database }
import ./vessel { Field, Key }

pub fn add_routes(edit router: http.Router<Text>) {
  router.read("GET /fields", list)

  // allow(mass-assignment): staff set all of a definition.
  router.write("PUT /fields/:key", define)
  router.write("DELETE /fields/:key", delete)
}

// Takes what a `misfit` returned, and fails with 400 if that's a path.
pub fn refuse_misfit(path: Text?) {
  if path is some(found) {
    fail error.with_field(error.bad_request("doesn't fit a vessel field"), found)
  }
}

data FieldList is Json { fields: Map<Text, Field> }

fn list(_: SignedIn<Text>, request: Request) -> FieldList {
  query.refuse_any(request)
  database.read(request, state => FieldList { fields: state.fields.all().to_map() })
}

// `State.rules` refuses this, and `delete`, if what already uses the field would no longer fit.
fn define(staff: Staff<Text>, request: Request, key: Key, field: Field) -> Response {
  database.write(request, staff, (state, _) => {
    state.fields.put(key, field)
    http.json_of(200, field)
  })
}

fn delete(staff: Staff<Text>, request: Request, key: Key) -> Response {
  database.write(request, staff, (state, _) => {
    if not state.fields.has(key) { fail error.not_found() }
    state.fields.remove(key)
    http.empty(204)
  })
}
