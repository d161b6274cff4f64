// The routes that propose an issue's contents, and withdraw them.
import error
import json { Json }
import server/http { Request, Response, SignedIn }
import server/private_rows { Private }
import server/rate
import server/verbs { Verbs }
import ./access { Viewer }
import ./issues
import ./piece { Piece }
import ./recipe { Recipe, Unmet }
import ./search
import ./state { database, State }

const searches = rate.Rate { name: "searches", n: 30, per: 1m }

pub fn add_routes(edit router: http.Router<Text>) {
  // Leave `time_limit` at its default. With one set, a long search is stopped at the CPU limit in
  // the simulated server.
  router.with(http.Options { memory: 512 << 20 }, group => {
    group.write("POST /magazines/:magazine/issues/:id/proposal", propose)
  })

  router.write("DELETE /magazines/:magazine/issues/:id/proposal", withdraw)
}

// The search is too slow to hold up other writers, so it runs before the change, which then checks
// that nothing it relied on has moved.
pub fn propose(caller: SignedIn<Text>, request: Request, magazine: Str, id: Str) -> Response {
  (recipe, candidates) = database.read(request, state => {
    viewer = access.admit(state, caller.id, magazine, :manage)
    (issues.unpublished(state, viewer, id).recipe, candidates_for(state, viewer, id))
  })

  rate.enforce(searches, caller.id)
  order = request.compute(() => search.best_order(recipe, candidates))

  database.write(request, caller, (state, tx) => {
    viewer = access.admit(state, tx.user_id, magazine, :manage)
    var issue = issues.unpublished(state, viewer, id)
    ids = order.map(piece => piece.id)
    is_current = issue.recipe == recipe
      and viewer.pieces(state, ids) == some(order)
      and ids.all(piece => viewer.is_free_for(state, piece, id))
    if not is_current {
      fail error.conflict(
        "the recipe or the drawer changed during the search, so try again",
        code: "changed",
      )
    }

    contents = recipe.compose(order) else return no_fit(recipe, order)
    issue.order = ids
    state.issues.put(viewer.key(id), Private(magazine, issue))
    http.json_of(200, issues.view_of(id, issue, contents))
  })
}

// The pieces that are in no other issue, oldest first.
pub fn candidates_for(state: State, viewer: Viewer, issue_id: Str) -> List<Piece> {
  keys = state.pieces.all_by(it => it.accepted).under(viewer.magazine()).keys()
  ids = keys.map(((_, id)) => id).filter(id => viewer.is_free_for(state, id, issue_id))
  viewer.pieces(state, ids) else panic("the index has a piece that the table lacks")
}

// `broken` and `pages_fit` describe the attempt that came closest.
data NoFit is Json { error: Text, message: Text, broken: List<Unmet>, pages_fit: Bool }

fn no_fit(recipe: Recipe, closest: [Piece]) -> Response {
  refusal = NoFit {
    error: "no_fit",
    message: "the search found no issue that keeps every firm rule and pin",
    broken: recipe.unmet_rules(closest).filter(it => it.firm),
    pages_fit: recipe.paginate(closest) is not none,
  }

  http.json(422, json.encode(refusal))
}

// Returns the pieces that aren't pinned to the drawer.
fn withdraw(caller: SignedIn<Text>, request: Request, magazine: Str, id: Str) -> Response {
  database.write(request, caller, (state, tx) => {
    viewer = access.admit(state, tx.user_id, magazine, :manage)
    var issue = issues.unpublished(state, viewer, id)
    issue.order = none
    state.issues.put(viewer.key(id), Private(magazine, issue))
    http.empty(204)
  })
}
