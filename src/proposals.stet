// The routes that propose an issue's contents, and withdraw them.
import error
import format { Flat }
import json { Json }
import server/http { Request, Response, SignedIn }
import server/private_rows { Private }
import server/rate
import server/slots
import server/verbs { Verbs }
import ./access { Viewer }
import ./issue_view
import ./issues
import ./piece { Piece }
import ./recipe { Faults, Recipe }
import ./refusals
import ./search/search
import ./state { database, State }

const searches = rate.Rate { name: "searches", n: 30, per: 1m }
const max_searches_at_once = 4

// This leaves enough of a request's 30 s for the largest search.
const max_wait = 10s

pub fn add_routes(edit router: http.Router<Text>) {
  // Leave `time_limit` at its default. With one set, a long search is stopped at the CPU limit in
  // the simulated server. Freeing the largest drawer is one step, which can outlast the usual
  // `cpu`. And the simulated server, which counts calls and not time, needs this much for a search
  // that uses all of its steps.
  router.with(http.Options { memory: 512 << 20, cpu: 15s }, group => {
    group.write("POST /magazines/:magazine/issues/:id/proposal", propose)
  })

  router.write("DELETE /magazines/:magazine/issues/:id/proposal", withdraw)
}

// Searches take turns, so that together they can't use up the memory, or make each other time out.
pub fn propose(caller: SignedIn<Text>, request: Request, magazine: Str, id: Str) -> Response {
  // A request that would be refused anyway doesn't count as a search, or wait for a turn.
  database.read(request, state => {
    _ = refusals.unpublished_issue(state, access.admit(state, caller.id, magazine, :manage), id)
  })

  rate.enforce(searches, caller.id)
  slots.run_when_free("searches", () => max_searches_at_once, max_wait, max_per_tenant: 1, () => {
    search_and_save(caller, request, magazine, id)
  }) else fail error.new(429, "other searches are still running, so try again", code: "busy")
}

// The search is too slow to hold up other writers, so it runs before the change, which then checks
// that nothing it relied on has moved.
fn search_and_save(caller: SignedIn<Text>, request: Request, magazine: Str, id: Str) -> Response {
  // The drawer is frozen so that the read doesn't copy it.
  (recipe, drawer) = database.read(request, state => {
    viewer = access.admit(state, caller.id, magazine, :manage)
    (refusals.unpublished_issue(state, viewer, id).recipe, Frozen.of(drawer_for(state, viewer, id)))
  })

  order = request.compute(() => search.best_order(recipe, drawer.value))

  database.write(request, caller, (state, tx) => {
    viewer = access.admit(state, tx.user_id, magazine, :manage)
    var issue = refusals.unpublished_issue(state, viewer, id)
    ids = order.map(piece => piece.id)
    is_current = issue.recipe == recipe
      and viewer.pieces(state, ids) == some(order)
      and ids.all(piece => viewer.is_free_for(state, piece, id))
    if not is_current {
      fail error.conflict(
        "the recipe or the drawer changed during the search, so try again",
        code: "changed",
      )
    }

    contents = recipe.compose(order) else return no_fit(recipe, order)
    issue.order = ids
    state.issues.put(viewer.key(id), Private(magazine, issue))
    http.json_of(200, issue_view.view_of(id, issue, contents))
  })
}

// The pieces that are in no other issue, oldest first.
pub fn drawer_for(state: State, viewer: Viewer, issue_id: Str) -> List<Piece> {
  keys = state.pieces.all_by(it => it.accepted).under(viewer.magazine()).keys()
  ids = keys.map(((_, id)) => id).filter(id => viewer.is_free_for(state, id, issue_id))
  viewer.pieces(state, ids) else panic("the index has a piece that the table lacks")
}

// The faults are those of the attempt that came closest.
data NoFit is Json { error: Text, message: Text, faults: Flat<Faults> }

fn no_fit(recipe: Recipe, closest: [Piece]) -> Response {
  refusal = NoFit {
    error: "no_fit",
    message: "the search found no issue that keeps every firm rule and pin",
    faults: Flat(recipe.faults(closest)),
  }

  http.json(422, json.encode(refusal))
}

fn withdraw(caller: SignedIn<Text>, request: Request, magazine: Str, id: Str) -> Response {
  database.write(request, caller, (state, tx) => {
    issues.return_to_draft(edit state, access.admit(state, tx.user_id, magazine, :manage), id)
    http.empty(204)
  })
}
