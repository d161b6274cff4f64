// The routes for descriptive fields, which editors define and readers fill in.
import error
import format { Flat }
import json { Json }
import server/http { Request, Response, SignedIn }
import server/private_rows { Private }
import server/verbs { Verbs }
import ./access { Viewer }
import ./issues
import ./piece { Choices, Description, Field, FieldName, max_values_per_field }
import ./refusals
import ./state { database, State }

const max_fields = 50
const max_values_per_piece = 100

pub fn add_routes(edit router: http.Router<Text>) {
  router.read("GET /magazines/:magazine/fields", list)

  // allow(mass-assignment): an editor sets all of a field's definition
  router.write("PUT /magazines/:magazine/fields/:name", define)
  router.write("DELETE /magazines/:magazine/fields/:name", delete)
  router.with(issues.checks_whole_issue, group => {
    group.write("PUT /magazines/:magazine/pieces/:id/fields/:name", fill_in)
  })
}

data FieldView is Json { name: Text, field: Flat<Field> }
data FieldList is Json { fields: List<FieldView> }

fn list(caller: SignedIn<Text>, request: Request, magazine: Str) -> FieldList {
  database.read(request, state => {
    viewer = access.admit(state, caller.id, magazine, :look)
    FieldList {
      fields: viewer.fields(state).map((name, field) => FieldView { name, field: Flat(field) }),
    }
  })
}

// Adds a field, or replaces its definition.
fn define(
  caller: SignedIn<Text>,
  request: Request,
  magazine: Str,
  name: FieldName,
  field: Field,
) -> Response {
  database.write(request, caller, (state, tx) => {
    viewer = access.admit(state, tx.user_id, magazine, :manage)
    state.fields.put(viewer.key(name), Private(magazine, field))
    check_uses(state, viewer, name)
    if state.fields.count_under(magazine) > max_fields {
      fail error.conflict("a magazine has at most {max_fields} fields", code: "too_many")
    }

    http.json_of(200, FieldView { name, field: Flat(field) })
  })
}

fn delete(caller: SignedIn<Text>, request: Request, magazine: Str, name: FieldName) -> Response {
  database.write(request, caller, (state, tx) => {
    viewer = access.admit(state, tx.user_id, magazine, :manage)
    _ = error.found(viewer.field(state, name))
    state.fields.remove(viewer.key(name))
    check_uses(state, viewer, name)
    http.empty(204)
  })
}

// Fails if something relies on what the field has just lost.
fn check_uses(state: State, viewer: Viewer, name: Str) {
  if not state.suits_pieces(viewer, name) {
    fail error.conflict("a piece has values that this would rule out", code: "in_use")
  }

  if not state.suits_recipes(viewer, name) {
    fail error.conflict("a recipe names what this would remove", code: "in_use")
  }
}

data Filling is Json { values: Choices }

// Sets one field of a piece. An empty list clears it.
fn fill_in(
  caller: SignedIn<Text>,
  request: Request,
  magazine: Str,
  id: Str,
  name: FieldName,
  filling: Filling,
) -> Response {
  database.write(request, caller, (state, tx) => {
    viewer = access.admit(state, tx.user_id, magazine, :describe)
    var description = error.found(viewer.piece(state, id)).fields
    if not error.found(viewer.field(state, name)).allows(filling.values) {
      fail error.with_field(
        error.bad_request(
          "must be one of the field's choices, or up to {max_values_per_field} if it's multiple"
        ),
        "values",
      )
    }

    set_values(edit description, name, filling.values)
    if description.values().sum(values => values.size) > max_values_per_piece {
      fail error.conflict("a piece has at most {max_values_per_piece} values", code: "too_many")
    }

    // As in the store's rules, a piece's first description is an edit even if it's empty.
    is_same = state.descriptions.get(viewer.key(id)) is some(was)
      and viewer.open(was).get(name) == description.get(name)
    state.descriptions.put(viewer.key(id), Private(magazine, description))
    if not is_same and refusals.refusal_of_edit(state, viewer, id) is some(refusal) {
      return refusal
    }

    http.json_of(200, filling)
  })
}

fn set_values(edit description: Description, name: Str, values: Choices) {
  claim description.get(name) == if values.is_empty() { none } else { some(values) }
  claim every other: Text {
    other == name or description.get(other) == (old description).get(other)
  }

  if values.is_empty() {
    description.retain((key, _) => key != name)
  } else {
    description[name] = values
  }
}
