// The routes for the drawer of accepted work.
import error
import format { Flat }
import json { Json }
import server/http { Created, Reply, Request, Response, SignedIn }
import server/private_rows { Private }
import server/verbs { Verbs }
import ./access
import ./magazines { PageSize }
import ./piece { Details, Piece }
import ./state { database }

const max_pieces = 10_000

pub fn add_routes(edit router: http.Router<Text>) {
  router.write("POST /magazines/:magazine/pieces", add)
  router.read("GET /magazines/:magazine/pieces", list)
  router.read("GET /magazines/:magazine/pieces/:id", show)
  router.write("PATCH /magazines/:magazine/pieces/:id", amend)
  router.write("DELETE /magazines/:magazine/pieces/:id", delete)
}

data PieceView is Json { id: Text, details: Flat<Details> }

fn view_of(id: Str, piece: Piece) -> PieceView { PieceView { id, details: Flat(piece.details) } }

fn add(caller: SignedIn<Text>, request: Request, magazine: Str, details: Details) -> Response {
  database.write(request, caller, (state, tx) => {
    viewer = access.admit(state, tx.user_id, magazine, :manage)
    if state.pieces.count_under(magazine) >= max_pieces {
      fail error.conflict("a magazine has at most {max_pieces} pieces", code: "too_many")
    }

    (id, piece) = (tx.new_id(), Piece { details })
    state.pieces.insert(viewer.key(id), Private(magazine, piece))
    Created(view_of(id, piece)).respond()
  })
}

data Wanted is http.Query { from: Text = "", limit: PageSize = 50 }
data PieceList is Json { pieces: List<PieceView>, next: Text? }

// Lists the pieces that have waited longest first.
fn list(caller: SignedIn<Text>, request: Request, magazine: Str, wanted: Wanted) -> PieceList {
  database.read(request, state => {
    viewer = access.admit(state, caller.id, magazine, :look)
    rows = state.pieces.all_by(it => it.accepted).under(magazine)
    page =
      rows.page(wanted.from, wanted.limit, ((_, id), stored) => view_of(id, viewer.open(stored)))
    PieceList { pieces: page.items, next: page.next }
  })
}

fn show(caller: SignedIn<Text>, request: Request, magazine: Str, id: Str) -> PieceView {
  database.read(request, state => {
    viewer = access.admit(state, caller.id, magazine, :look)
    view_of(id, error.found(viewer.piece(state, id)))
  })
}

fn amend(
  caller: SignedIn<Text>,
  request: Request,
  magazine: Str,
  id: Str,
  patch: http.Patch<Details>,
) -> Response {
  database.write(request, caller, (state, tx) => {
    viewer = access.admit(state, tx.user_id, magazine, :manage)
    var piece = error.found(viewer.piece(state, id))
    piece.details = patch.applied_to(piece.details)
    state.pieces.put(viewer.key(id), Private(magazine, piece))
    http.json_of(200, view_of(id, piece))
  })
}

fn delete(caller: SignedIn<Text>, request: Request, magazine: Str, id: Str) -> Response {
  database.write(request, caller, (state, tx) => {
    viewer = access.admit(state, tx.user_id, magazine, :manage)
    _ = error.found(viewer.piece(state, id))
    state.pieces.remove(viewer.key(id))
    http.empty(204)
  })
}
