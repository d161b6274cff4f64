// What a reply shows of an issue, and the version that stands for what it showed.
import codec
import json { Json }
import sha256
import ./access { Viewer }
import ./layout { Line }
import ./recipe { Contents, Recipe, Unmet }
import ./state { Issue, State }

pub type Status = draft | proposed | published

pub fn status_of(issue: Issue) -> Status {
  if issue.is_published { :published } else if issue.order is none { :draft } else { :proposed }
}

// A draft has no `contents` or `unmet`, and only a proposed issue has a `version`.
pub data IssueView is Json {
  id: Text,
  title: Text,
  status: Status,
  recipe: Recipe,
  contents: List<Line>?,
  unmet: List<Unmet>?,
  version: Text?,
}

pub fn view_of(id: Str, issue: Issue, contents: Contents?) -> IssueView {
  IssueView {
    id,
    title: issue.title,
    status: status_of(issue),
    recipe: issue.recipe,
    contents: contents?.lines,
    unmet: contents?.unmet,
    version: if not issue.is_published and contents is some(shown) {
      version_of(issue, shown)
    } else {
      none
    },
  }
}

// A hash of what a proposal shows. It isn't stored, so no edit can leave it out of date.
pub fn version_of(issue: Issue, contents: Contents) -> Text {
  // The order in which a filter's fields were typed doesn't make another recipe.
  recipe = json.sort_keys(json.encode(issue.recipe)) else panic("a recipe's JSON is valid")

  // Each part is JSON, so it's clear where one ends and the next begins.
  var hash = sha256.Sha256.new()
  hash.add(json.quote(issue.title))
  hash.add(recipe)
  hash.add(json.encode(contents.lines))
  hash.add(json.encode(contents.unmet))
  codec.hex(hash.digest())
}

// A proposal's contents are worked out each time, so they show the pieces as they are now.
pub fn contents_of(state: State, viewer: Viewer, id: Str, issue: Issue) -> Contents? {
  claim if issue.is_published { identical(result, viewer.printed(state, id)) }

  if issue.order is none { return none }
  contents = if issue.is_published {
    viewer.printed(state, id)
  } else {
    viewer.compose(state, issue)
  }

  some(contents else panic("the store's rules keep each issue sound"))
}
