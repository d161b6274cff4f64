// Starts the built server on data from earlier releases. The folders beside this file have that
// data, and the replies which those releases gave for its issues.
//
// If this fails after a change to pagination, data that hasn't been upgraded yet would have its
// printed pages moved. Keep the old pagination for `upgrade_saved`.
import io
import json { Json }
import ./support/built

// The first release's data, which has a proposal, and a published issue with no saved contents.
const data_without_contents = embed "first_release/data/"
const published_reply: [u8] = embed "first_release/spring.json"

const magazine = "066483358edf286e18b976e320d75c37"
const published = "066483358ee6f8f56be50d2e2cfc2935"
const proposed = "066483358f3ce8ea50459e3b88ebbb3f"

// Data from each of the two releases that took "Ann Lee" and "Ann  Lee" for different authors.
const first_release_names_data = embed "old_names/first_release/data/"
const first_release_names_replies: [u8] = embed "old_names/first_release/replies.txt"
const second_release_names_data = embed "old_names/second_release/data/"
const second_release_names_replies: [u8] = embed "old_names/second_release/replies.txt"

const before_sets_data = embed "before_sets/data/"
const before_sets_replies: [u8] = embed "before_sets/replies.txt"

data Summary is Json { status: Text }
data Row is Json { id: Text }
data Line { first_page: Int, last_page: Int, piece: Row }
data Unmet { name: Text, misses: Int }

data Issue is Json {
  id: Text,
  status: Text,
  recipe: json.RawJson,
  contents: List<Line> = [],
  unmet: List<Unmet> = [],
}

data Versioned is Json { id: Text, version: Text }
data Sets is Json { sets: List<Row> }
data Piece is Json { issue: Text? }
data Magazines is Json { magazines: List<Row> }

fn restore(files: [(Str, [u8])]) {
  io.make_folders("data")
  for name in io.list_names("data") { io.remove("data/{name}") }
  for (name, bytes) in files { io.save("data/{name}", bytes) }
}

// The first release didn't save a published issue's contents.
fn check_missing_contents() {
  restore(data_without_contents)

  // The second start finds the contents saved already.
  for _ in 0..2 {
    server = built.start()
    api = built.log_in()
    if api.get("/magazines/{magazine}/issues/{published}").body != published_reply {
      panic("the published issue has changed")
    }

    if api.get_json<Summary>("/magazines/{magazine}/issues/{proposed}").status != "proposed" {
      panic("the proposal has changed")
    }

    built.kill(server)
  }

  // The upgrade saved no contents for the proposal, or this would be refused.
  server = built.start()
  _ = built.log_in().post("/magazines/{magazine}/issues/{proposed}/publish", :empty)
  built.kill(server)
}

// Four issues each have a piece by "Ann Lee" pinned to page 1, and one by "Ann  Lee" on page 2. In
// order, they're proposed with a firm "One each" and with it as a preference, and published with
// each.
fn check_old_names(files: [(Str, [u8])], replies: [u8]) {
  restore(files)
  lines = replies.utf8_lossy().lines().map(line => copy line.bytes)
  (firm, preferred) = (json.decode<Issue>(lines[0]), json.decode<Issue>(lines[1]))
  withdrawn = Issue { ..firm, status: "draft", contents: [] }
  kept = Issue { ..preferred, unmet: [Unmet { name: "One each", misses: 1 }] }

  // The second start has to change nothing.
  for _ in 0..2 {
    server = built.start()
    api = built.log_in()
    id = api.get_json<Magazines>("/magazines").magazines[0].id
    if api.get_json<Issue>("/magazines/{id}/issues/{firm.id}") != withdrawn {
      panic("the proposal that breaks a firm rule isn't a draft with the same recipe")
    }

    holders =
      firm.contents.map(line => api.get_json<Piece>("/magazines/{id}/pieces/{line.piece.id}").issue)
    if holders != [firm.id, none] { panic("the draft doesn't hold just its pinned piece") }

    if api.get_json<Issue>("/magazines/{id}/issues/{preferred.id}") != kept {
      panic("the other proposal has changed, or doesn't name its unmet preference")
    }

    for printed in lines[2..] {
      if api.get("/magazines/{id}/issues/{json.decode<Issue>(printed).id}").body != printed {
        panic("a published issue has changed")
      }
    }

    built.kill(server)
  }
}

// The last release without sets saved a draft with a pin, a proposal and a published issue.
fn check_before_sets() {
  restore(before_sets_data)
  lines = before_sets_replies.utf8_lossy().lines().map(line => copy line.bytes)
  server = built.start()
  api = built.log_in()
  id = api.get_json<Magazines>("/magazines").magazines[0].id
  if not api.get_json<Sets>("/magazines/{id}/sets").sets.is_empty() { panic("old data has a set") }
  for line in lines {
    if api.get("/magazines/{id}/issues/{json.decode<Row>(line).id}").body != line {
      panic("an issue from before sets has changed")
    }
  }

  seen = json.decode<Versioned>(lines[1])
  approval = json.object().put("version", seen.version).finish()
  _ = api.post("/magazines/{id}/issues/{seen.id}/publish", :json(approval))
  built.kill(server)
}

fn main() {
  check_missing_contents()
  check_old_names(first_release_names_data, first_release_names_replies)
  check_old_names(second_release_names_data, second_release_names_replies)
  check_before_sets()
}
