// The refusals that a change gets because of an issue, whichever route asks for that change.
import error
import format { Flat }
import json { Json }
import server/http { Response }
import ./access { Viewer }
import ./recipe { Faults }
import ./state { Issue, State }

// Returns the issue, and fails if there's none or it's published.
pub fn unpublished_issue(state: State, viewer: Viewer, id: Str) -> Issue {
  issue = error.found(viewer.issue(state, id))
  if issue.is_published {
    fail error.conflict("the issue is published", code: "published")
  }

  issue
}

pub fn not_proposed() -> error.Error {
  error.conflict("the issue has no proposal", code: "not_proposed")
}

data BreaksIssue is Json { error: Text, message: Text, issue: Text, faults: Flat<Faults> }

// The reply to an edit that has just spoiled the piece's issue, if it has. A change that returns
// this saves nothing. It fails if the issue is published.
pub fn refusal_of_edit(edited: State, viewer: Viewer, piece_id: Str) -> Response? {
  id = try viewer.holder(edited, piece_id)
  issue = unpublished_issue(edited, viewer, id)
  faults =
    faults_of(edited, viewer, issue) else panic("a piece that's in an issue is never removed")
  if faults.broken.is_empty() and faults.pages_fit { return none }
  breaks_issue(id, faults)
}

pub fn breaks_issue(id: Str, faults: Faults) -> Response {
  refusal = BreaksIssue {
    error: "breaks_issue",
    message: "the issue that has this piece would no longer follow its recipe",
    issue: id,
    faults: Flat(faults),
  }

  http.json(409, json.encode(refusal))
}

fn faults_of(state: State, viewer: Viewer, issue: Issue) -> Faults? {
  if issue.order is some(order) { return issue.recipe.faults(try viewer.pieces(state, order)) }

  // A draft has no running order, so it can't break a rule yet.
  pinned = try viewer.pinned(state, issue.recipe)
  Faults { broken: [], pages_fit: issue.recipe.has_room_for_pins(pinned) }
}
