// The routes for the drawer of accepted work.
import error
import format { Flat }
import json { Json }
import server/http { Created, Reply, Request, Response, SignedIn }
import server/private_rows { Private }
import server/verbs { Verbs }
import ./access { Viewer }
import ./issues
import ./magazines { PageSize }
import ./piece { Description, Details, FieldName, SetLabel }
import ./refusals
import ./state { database, State }

const max_pieces = 10_000

pub fn add_routes(edit router: http.Router<Text>) {
  // allow(mass-assignment): an editor sets all of a piece's details
  router.write("POST /magazines/:magazine/pieces", add)
  router.read("GET /magazines/:magazine/pieces", list)
  router.read("GET /magazines/:magazine/pieces/:id", show)
  router.write("DELETE /magazines/:magazine/pieces/:id", delete)
  router.with(issues.checks_whole_issue, group => {
    group.write("PATCH /magazines/:magazine/pieces/:id", amend)
  })
}

// `issue` is the one that the piece belongs to.
data PieceView is Json {
  id: Text,
  details: Flat<Details>,
  fields: Description,
  issue: Text?,
  set: SetLabel?,
}

fn view_of(state: State, viewer: Viewer, id: Str, details: Details) -> PieceView {
  PieceView {
    id,
    details: Flat(details),
    fields: viewer.description(state, id),
    issue: viewer.holder(state, id),
    set: viewer.membership(state, id)?.label,
  }
}

fn add(caller: SignedIn<Text>, request: Request, magazine: Str, details: Details) -> Response {
  database.write(request, caller, (state, tx) => {
    viewer = access.admit(state, tx.user_id, magazine, :manage)
    if state.pieces.count_under(magazine) >= max_pieces {
      fail error.conflict("a magazine has at most {max_pieces} pieces", code: "too_many")
    }

    id = tx.new_id()
    state.pieces.insert(viewer.key(id), Private(magazine, details))
    Created(view_of(state, viewer, id, details)).respond()
  })
}

// `unfilled` keeps just the pieces that have no value in that field, and `waiting` those that are
// in no issue.
data Wanted is http.Query {
  waiting: Bool = false,
  unfilled: FieldName?,
  from: Text = "",
  limit: PageSize = 50,
}

data PieceList is Json { pieces: List<PieceView>, next: Text? }

// Lists the pieces that have waited longest first.
fn list(caller: SignedIn<Text>, request: Request, magazine: Str, wanted: Wanted) -> PieceList {
  database.read(request, state => {
    viewer = access.admit(state, caller.id, magazine, :look)
    if wanted.unfilled is some(name) {
      _ = error.check_field(
        "unfilled",
        viewer.field(state, name),
        "names a field that doesn't exist",
      )
    }

    rows = state.pieces.all_by(it => it.accepted).under(magazine)
    page = rows.page(wanted.from, wanted.limit, ((_, id), stored) => {
      piece = view_of(state, viewer, id, viewer.open(stored))
      if wanted.unfilled is some(name) and piece.fields.has(name) { return none }
      if wanted.waiting and piece.issue is not none { return none }
      piece
    })

    PieceList { pieces: page.items, next: page.next }
  })
}

fn show(caller: SignedIn<Text>, request: Request, magazine: Str, id: Str) -> PieceView {
  database.read(request, state => {
    viewer = access.admit(state, caller.id, magazine, :look)
    view_of(state, viewer, id, error.found(viewer.piece(state, id)).details)
  })
}

fn amend(
  caller: SignedIn<Text>,
  request: Request,
  magazine: Str,
  id: Str,
  patch: http.Patch<Details>,
) -> Response {
  database.write(request, caller, (state, tx) => {
    viewer = access.admit(state, tx.user_id, magazine, :manage)
    piece = error.found(viewer.piece(state, id))

    // allow(mass-assignment): an editor sets all of a piece's details
    details = patch.applied_to(piece.details)
    state.pieces.put(viewer.key(id), Private(magazine, details))
    if details != piece.details and refusals.refusal_of_edit(state, viewer, id) is some(refusal) {
      return refusal
    }

    http.json_of(200, view_of(state, viewer, id, details))
  })
}

fn delete(caller: SignedIn<Text>, request: Request, magazine: Str, id: Str) -> Response {
  database.write(request, caller, (state, tx) => {
    viewer = access.admit(state, tx.user_id, magazine, :manage)
    _ = error.found(viewer.piece(state, id))
    if viewer.holder(state, id) is not none {
      fail error.conflict("the piece is in an issue", code: "piece_held")
    }

    if viewer.membership(state, id) is not none {
      fail error.conflict("the piece is in a set", code: "in_set")
    }

    state.pieces.remove(viewer.key(id))
    state.descriptions.remove(viewer.key(id))
    http.empty(204)
  })
}
