// The routes that list, write and publish issues. proposals.stet and moves.stet have the rest.
import error
import json { Json }
import url
import server/http { Created, Reply, Request, Response, SignedIn }
import server/private_rows { Private }
import server/verbs { Verbs }
import ./access { Viewer }
import ./issue_view { contents_of, IssueView, Status, status_of, version_of, view_of }
import ./magazines { Paging }
import ./piece { Title }
import ./recipe { Recipe }
import ./recipe_check { check_recipe }
import ./refusals
import ./state { database, Issue, State }

const max_issues = 1_000

// Between them, a route that publishes or edits and the store's rules check a running order up to
// three times. For the largest issue that's most of the second that a change usually gets.
pub const checks_whole_issue = http.Options { cpu: 5s }

pub fn add_routes(edit router: http.Router<Text>) {
  router.read("GET /magazines/:magazine/issues", list)
  router.read("GET /magazines/:magazine/issues/:id", show)
  router.write("DELETE /magazines/:magazine/issues/:id", delete)
  router.with(http.Options { max_body: 256 << 10 }, group => {
    group.write("POST /magazines/:magazine/issues", create)
    group.write("PUT /magazines/:magazine/issues/:id", revise)
  })

  router.with(checks_whole_issue, group => {
    group.write("POST /magazines/:magazine/issues/:id/publish", publish)
  })
}

data Summary is Json { id: Text, title: Text, status: Status, pages: Int }
data IssueList is Json { issues: List<Summary>, next: Text? }

fn list(caller: SignedIn<Text>, request: Request, magazine: Str, paging: Paging) -> IssueList {
  database.read(request, state => {
    viewer = access.admit(state, caller.id, magazine, :look)
    page = state.issues.all().under(magazine).page(paging.from, paging.limit, ((_, id), stored) => {
      issue = viewer.open(stored)
      Summary { id, title: issue.title, status: status_of(issue), pages: issue.recipe.pages }
    })

    IssueList { issues: page.items, next: page.next }
  })
}

fn show(caller: SignedIn<Text>, request: Request, magazine: Str, id: Str) -> IssueView {
  database.read(request, state => {
    viewer = access.admit(state, caller.id, magazine, :look)
    issue = error.found(viewer.issue(state, id))
    view_of(id, issue, contents_of(state, viewer, id, issue))
  })
}

data Draft is Json { title: Title, recipe: Recipe }

fn create(caller: SignedIn<Text>, request: Request, magazine: Str, draft: Draft) -> Response {
  database.write(request, caller, (state, tx) => {
    viewer = access.admit(state, tx.user_id, magazine, :manage)
    if state.issues.count_under(magazine) >= max_issues {
      fail error.conflict("a magazine has at most {max_issues} issues", code: "too_many")
    }

    (id, issue) = (tx.new_id(), Issue { title: draft.title, recipe: draft.recipe })
    check_recipe(state, viewer, id, issue.recipe)
    state.issues.insert(viewer.key(id), Private(magazine, issue))
    Created(view_of(id, issue, none)).respond()
  })
}

// A new recipe withdraws the proposal that was made for the old one.
fn revise(
  caller: SignedIn<Text>,
  request: Request,
  magazine: Str,
  id: Str,
  draft: Draft,
) -> Response {
  database.write(request, caller, (state, tx) => {
    viewer = access.admit(state, tx.user_id, magazine, :manage)
    var issue = refusals.unpublished_issue(state, viewer, id)
    issue.title = draft.title
    if draft.recipe != issue.recipe {
      check_recipe(state, viewer, id, draft.recipe)
      issue.recipe = draft.recipe
      issue.order = none
    }

    state.issues.put(viewer.key(id), Private(magazine, issue))
    http.json_of(200, view_of(id, issue, contents_of(state, viewer, id, issue)))
  })
}

fn delete(caller: SignedIn<Text>, request: Request, magazine: Str, id: Str) -> Response {
  database.write(request, caller, (state, tx) => {
    viewer = access.admit(state, tx.user_id, magazine, :manage)
    _ = refusals.unpublished_issue(state, viewer, id)
    state.issues.remove(viewer.key(id))
    http.empty(204)
  })
}

// A null is refused, so that a client which has lost its version doesn't publish unseen.
data Approval { version: Text? }

Approval is Json { null_is_none = false }

// An `error.Error` would leave `field` out for a parameter whose name is empty.
data BadParameter is Json { error: Text, message: Text, field: Text }

// Any parameter in a publish's address is refused, since it might be a version under another name.
fn refusal_of_address(request: Request) -> Response? {
  (_, query) = request.target().cut('?')
  parameter = try url.parse_query(try query).first()
  refusal = BadParameter {
    error: "bad_request",
    message: "a publish takes no parameters in its address, and a version goes in its body",
    field: parameter.name,
  }

  http.json(400, json.encode(refusal))
}

// Makes the proposal final, so that its pieces can never return to the drawer and be printed again.
fn publish(
  caller: SignedIn<Text>,
  request: Request,
  magazine: Str,
  id: Str,
  body: http.Body,
  approval: http.Later<Approval>,
) -> Response {
  database.write(request, caller, (state, tx) => {
    viewer = access.admit(state, tx.user_id, magazine, :manage)
    if refusal_of_address(request) is some(refusal) { return refusal }
    version: Text? = if body.bytes.is_empty() { none } else { approval.read().version }
    var issue = refusals.unpublished_issue(state, viewer, id)
    contents = contents_of(state, viewer, id, issue) else fail refusals.not_proposed()
    if version is some(seen) and seen != version_of(issue, contents) {
      fail error.conflict("the proposal has changed since that version", code: "changed")
    }

    issue.is_published = true
    state.issues.put(viewer.key(id), Private(magazine, issue))
    state.printed.insert(viewer.key(id), Private(magazine, contents))
    http.json_of(200, view_of(id, issue, contents))
  })
}

// Drops the running order, which returns the pieces that aren't pinned to the drawer.
pub fn return_to_draft(edit state: State, viewer: Viewer, id: Str) {
  var issue = refusals.unpublished_issue(state, viewer, id)
  issue.order = none
  state.issues.put(viewer.key(id), Private(viewer.magazine(), issue))
}
