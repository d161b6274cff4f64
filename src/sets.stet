// The routes for sets, whose pieces go into an issue whole, in order and side by side.
import error
import format { Flat }
import json { Json }
import server/http { Created, Reply, Request, Response, SignedIn }
import server/private_rows { Private }
import server/verbs { Verbs }
import ./access { Viewer }
import ./magazines { Paging }
import ./state { database, PieceSet, State }

pub fn add_routes(edit router: http.Router<Text>) {
  router.write("POST /magazines/:magazine/sets", create)
  router.read("GET /magazines/:magazine/sets", list)
  router.read("GET /magazines/:magazine/sets/:id", show)
  router.write("PUT /magazines/:magazine/sets/:id", revise)
  router.write("DELETE /magazines/:magazine/sets/:id", dissolve)
}

data SetView is Json { id: Text, set: Flat<PieceSet> }
data SetList is Json { sets: List<SetView>, next: Text? }

fn create(
  caller: SignedIn<Text>,
  request: Request,
  magazine: Str,
  body: http.Later<PieceSet>,
) -> Response {
  database.write(request, caller, (state, tx) => {
    viewer = access.admit(state, tx.user_id, magazine, :manage)

    // allow(mass-assignment): an editor gives all of a set
    (id, set) = (tx.new_id(), body.read())
    check_members(state, viewer, id, set.pieces)
    check_holders(state, viewer, [], set.pieces)
    state.sets.insert(viewer.key(id), Private(magazine, set))
    Created(SetView { id, set: Flat(set) }).respond()
  })
}

fn list(caller: SignedIn<Text>, request: Request, magazine: Str, paging: Paging) -> SetList {
  database.read(request, state => {
    viewer = access.admit(state, caller.id, magazine, :look)
    page = state.sets.all().under(magazine).page(paging.from, paging.limit, ((_, id), stored) => {
      SetView { id, set: Flat(viewer.open(stored)) }
    })

    SetList { sets: page.items, next: page.next }
  })
}

fn show(caller: SignedIn<Text>, request: Request, magazine: Str, id: Str) -> SetView {
  database.read(request, state => {
    viewer = access.admit(state, caller.id, magazine, :look)
    SetView { id, set: Flat(error.found(viewer.set(state, id))) }
  })
}

fn revise(
  caller: SignedIn<Text>,
  request: Request,
  magazine: Str,
  id: Str,
  body: http.Later<PieceSet>,
) -> Response {
  database.write(request, caller, (state, tx) => {
    viewer = access.admit(state, tx.user_id, magazine, :manage)
    saved = error.found(viewer.set(state, id))

    // allow(mass-assignment): an editor gives all of a set
    set = body.read()
    if set != saved {
      check_members(state, viewer, id, set.pieces)
      check_holders(state, viewer, saved.pieces, set.pieces)
      state.sets.put(viewer.key(id), Private(magazine, set))
    }

    http.json_of(200, SetView { id, set: Flat(set) })
  })
}

fn dissolve(caller: SignedIn<Text>, request: Request, magazine: Str, id: Str) -> Response {
  database.write(request, caller, (state, tx) => {
    viewer = access.admit(state, tx.user_id, magazine, :manage)
    check_holders(state, viewer, error.found(viewer.set(state, id)).pieces, [])
    state.sets.remove(viewer.key(id))
    http.empty(204)
  })
}

fn check_members(state: State, viewer: Viewer, set_id: Str, pieces: [Text]) {
  if not pieces.all(id => state.pieces.has(viewer.key(id))) {
    fail error.with_field(error.bad_request("names a piece that doesn't exist"), "pieces")
  }

  if pieces.any(id => viewer.membership(state, id) is some(set) and set.label.id != set_id) {
    fail error.conflict("a piece is in another set", code: "in_set")
  }
}

// Fails if an issue stands in the way of a change to a set, given its pieces before and after.
fn check_holders(state: State, viewer: Viewer, was: [Text], now: [Text]) {
  if state.any_published(viewer, was) or state.any_published(viewer, now) {
    fail error.conflict("a piece is published", code: "published")
  }

  if was != now and (state.any_held(viewer, was) or state.any_held(viewer, now)) {
    fail error.conflict("a piece is in an issue", code: "piece_held")
  }
}
