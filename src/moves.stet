// The route that moves a piece within a proposal.
import error
import json { Json }
import server/http { Request, Response, SignedIn }
import server/private_rows { Private }
import server/verbs { Verbs }
import ./access { Viewer }
import ./issue_view
import ./issues
import ./recipe
import ./refusals
import ./state { database, Issue, State }

pub fn add_routes(edit router: http.Router<Text>) {
  router.with(issues.checks_whole_issue, group => {
    group.write("POST /magazines/:magazine/issues/:id/move", move_piece)
  })
}

// With no `before`, the piece goes last.
data Move is Json { piece: Text, before: Text? }

// The running order that the move makes, whether or not a recipe would allow it.
fn Move.applied_to(self, order: [Text]) -> List<Text> {
  claim succeeds
    == (order.has(@piece) and if @before is some(next) { next != @piece and order.has(next) })
  claim if succeeds { @is_made_in(result) }
  claim if succeeds {
    result.filter(id => id != @piece) == order.filter(id => id != @piece)
  }

  // No piece is lost, gained or printed twice.
  claim if succeeds { is_permutation(result, order) }

  from = error.check_field("piece", order.find(@piece), "isn't in the proposal")
  var moved = copy order
  piece = moved.remove(from)
  prove moved.filter(id => id != @piece) == order.filter(id => id != @piece)
  to = if @before is some(next) {
    place = if next == piece { none } else { moved.find(next) }
    error.check_field("before", place, "must be another piece in the proposal")
  } else {
    moved.size
  }

  moved.insert(to, piece)
  moved
}

spec fn Move.is_made_in(self, order: [Text]) -> Bool {
  any at, id in order { id == @piece and order.get(at + 1) == @before }
}

fn move_piece(
  caller: SignedIn<Text>,
  request: Request,
  magazine: Str,
  id: Str,
  body: http.Body,
  move: http.Later<Move>,
) -> Response {
  database.write(request, caller, (state, tx) => {
    rearrange(edit state, access.admit(state, tx.user_id, magazine, :manage), id, body, move)
  })
}

// The editor's choice outranks a preference, but not a set, a firm rule, a pin or the page count.
fn rearrange(
  edit state: State,
  viewer: Viewer,
  id: Str,
  body: http.Body,
  move: http.Later<Move>,
) -> Response {
  claim if fails or result.status != 200 { identical(state, old state) }

  // Only this issue's running order changes, and it keeps the same pieces.
  claim identical(state, State { ..old state, issues: state.issues })
  claim state.issues.differs_only_at(old state.issues, viewer.key(id))
  claim if viewer.issue(old state, id) is some(was) and was.order is some(earlier) {
    viewer.issue(state, id) is some(now)
      and now.order is some(later)
      and identical(now, Issue { ..was, order: later })
      and is_permutation(later, earlier)
  }

  var issue = refusals.unpublished_issue(state, viewer, id)
  proposed = issue.order else fail refusals.not_proposed()
  if body.bytes.is_empty() {
    fail error.with_field(error.bad_request("is needed"), "piece")
  }

  order = move.read().applied_to(proposed)
  pieces = viewer.pieces(state, order) else panic("a piece that's in an issue is never removed")
  contents = issue.recipe.compose(pieces) else {
    if recipe.splits_a_set(pieces) {
      fail error.conflict("a set's pieces have to stay together and in order", code: "in_set")
    }

    return refusals.breaks_issue(id, issue.recipe.faults(pieces))
  }

  issue.order = order
  state.issues.put(viewer.key(id), Private(viewer.magazine(), issue))
  http.json_of(200, issue_view.view_of(id, issue, contents))
}
