// The routes for the drawer of accepted work.
import error
import format { Flat }
import json { Json }
import server/http { Created, Reply, Request, Response, SignedIn }
import server/private_rows { Private }
import server/verbs { Verbs }
import ./access
import ./magazines { PageSize }
import ./piece { Description, Details, FieldName, Piece }
import ./state { database }

const max_pieces = 10_000

pub fn add_routes(edit router: http.Router<Text>) {
  // allow(mass-assignment): an editor sets all of a piece's details
  router.write("POST /magazines/:magazine/pieces", add)
  router.read("GET /magazines/:magazine/pieces", list)
  router.read("GET /magazines/:magazine/pieces/:id", show)
  router.write("PATCH /magazines/:magazine/pieces/:id", amend)
  router.write("DELETE /magazines/:magazine/pieces/:id", delete)
}

// `issue` is the one that the piece belongs to.
data PieceView is Json { id: Text, details: Flat<Details>, fields: Description, issue: Text? }

fn view_of(piece: Piece, issue: Text?) -> PieceView {
  PieceView { id: piece.id, details: Flat(piece.details), fields: piece.fields, issue }
}

fn add(caller: SignedIn<Text>, request: Request, magazine: Str, details: Details) -> Response {
  database.write(request, caller, (state, tx) => {
    viewer = access.admit(state, tx.user_id, magazine, :manage)
    if state.pieces.count_under(magazine) >= max_pieces {
      fail error.conflict("a magazine has at most {max_pieces} pieces", code: "too_many")
    }

    id = tx.new_id()
    state.pieces.insert(viewer.key(id), Private(magazine, details))
    Created(view_of(Piece { id, details, fields: Description() }, none)).respond()
  })
}

// `unfilled` keeps just the pieces that have no value in that field, and `waiting` those that are
// in no issue.
data Wanted is http.Query {
  waiting: Bool = false,
  unfilled: FieldName?,
  from: Text = "",
  limit: PageSize = 50,
}

data PieceList is Json { pieces: List<PieceView>, next: Text? }

// Lists the pieces that have waited longest first.
fn list(caller: SignedIn<Text>, request: Request, magazine: Str, wanted: Wanted) -> PieceList {
  database.read(request, state => {
    viewer = access.admit(state, caller.id, magazine, :look)
    rows = state.pieces.all_by(it => it.accepted).under(magazine)
    page = rows.page(wanted.from, wanted.limit, ((_, id), _) => {
      piece = viewer.piece(state, id) else panic("the index has a piece that the table lacks")
      if wanted.unfilled is some(name) and piece.fields.has(name) { return none }
      issue = viewer.holder(state, id)
      if wanted.waiting and issue is not none { return none }
      view_of(piece, issue)
    })

    PieceList { pieces: page.items, next: page.next }
  })
}

fn show(caller: SignedIn<Text>, request: Request, magazine: Str, id: Str) -> PieceView {
  database.read(request, state => {
    viewer = access.admit(state, caller.id, magazine, :look)
    view_of(error.found(viewer.piece(state, id)), viewer.holder(state, id))
  })
}

fn amend(
  caller: SignedIn<Text>,
  request: Request,
  magazine: Str,
  id: Str,
  patch: http.Patch<Details>,
) -> Response {
  database.write(request, caller, (state, tx) => {
    viewer = access.admit(state, tx.user_id, magazine, :manage)
    var piece = error.found(viewer.piece(state, id))

    // allow(mass-assignment): an editor sets all of a piece's details
    piece.details = patch.applied_to(piece.details)
    state.pieces.put(viewer.key(id), Private(magazine, piece.details))
    http.json_of(200, view_of(piece, viewer.holder(state, id)))
  })
}

fn delete(caller: SignedIn<Text>, request: Request, magazine: Str, id: Str) -> Response {
  database.write(request, caller, (state, tx) => {
    viewer = access.admit(state, tx.user_id, magazine, :manage)
    _ = error.found(viewer.piece(state, id))
    if viewer.holder(state, id) is not none {
      fail error.conflict("the piece is in an issue", code: "piece_held")
    }

    state.pieces.remove(viewer.key(id))
    state.descriptions.remove(viewer.key(id))
    http.empty(204)
  })
}
