// The routes by which staff define vessel fields.
import json { Json }
import server/http { Request, Response, SignedIn, Staff }
import server/verbs { Verbs }
import ./state { database }
import ./vessel { Field, Key }

pub fn add_routes(edit router: http.Router<Text>) {
  router.read("GET /fields", list)

  // allow(mass-assignment): staff set all of a definition.
  router.write("PUT /fields/:key", define)
}

data FieldList is Json { fields: Map<Text, Field> }

fn list(_: SignedIn<Text>, request: Request) -> FieldList {
  database.read(request, state => FieldList { fields: state.fields.all().to_map() })
}

fn define(staff: Staff<Text>, request: Request, key: Key, field: Field) -> Response {
  database.write(request, staff, (state, _) => {
    state.fields.put(key, field)
    http.json_of(200, field)
  })
}
