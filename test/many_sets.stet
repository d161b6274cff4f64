// Runs the built server with as many pieces in sets as there can be: 500 sets of 20, with the
// longest titles, for an issue of 1,000 pages with 50 rules that look at every piece of a set.
import json { Json }
import tasks
import web
import ./support/built

const set_count = 500
const set_size = 20

data Made is Json { id: Text }
data SetView is Json { id: Text, pieces: List<Text> }
data Line { piece: Made }
data Issue is Json { contents: List<Line> }

fn set_body(letter: Str, pieces: List<Text>) -> Text {
  json.object().put("title", letter.repeat(200)).put("pieces", pieces).finish()
}

// Each poet has two sets in a row.
fn add_set(api: web.Client, magazine: Str, number: Int) -> SetView {
  details = json.object()
    .put("title", "Air")
    .put("author", "Poet {number / 2}")
    .put("pages", 1)
    .put("accepted_on", "{1500 + number}-01-01")
    .finish()
  pieces =
    List.filled_by(set_size, _ => api.post_json<Made>("/magazines/{magazine}/pieces", details).id)
  body = web.Body.bytes("application/json", set_body("\u{1d160}", pieces))
  json.decode<SetView>(api.post("/magazines/{magazine}/sets", body).body)
}

fn issue_body(pinned: Str) -> Text {
  rule =
    `{"name":"one each","firm":true,"type":"apart","pairs":"same_author","distance":"whole_issue"}`
  rules: List<Text> = List.filled(50, rule)
  """
    \{"title":"Omnibus","recipe":\{"pages":1000,
    "pins":[\{"piece":"{pinned}","page":501}],"rules":[{rules.join(",")}]}}
    """
}

fn main() {
  server = built.start()
  api = built.sign_up()
  magazine = api.post_json<Made>("/magazines", json.object().put("title", "Lantern").finish()).id
  sets = tasks.map_index(set_count, max_tasks: 64, number => add_set(api, magazine, number))

  newest = sets[set_count - 1]
  body = web.Body.bytes("application/json", issue_body(newest.pieces[0]))
  issue = json.decode<Made>(api.post("/magazines/{magazine}/issues", body).body).id
  proposed =
    json.decode<Issue>(api.post("/magazines/{magazine}/issues/{issue}/proposal", :empty).body)
  ids = proposed.contents.map(line => line.piece.id)
  chosen = ids.chunks(set_size)
    .map(block => sets.find_where(set => set.pieces == block) else panic("a set is split"))
  if chosen[25] != set_count - 1 { panic("the pinned set has moved") }
  if not (every poet in 0..49 { chosen.has(2 * poet) }) {
    panic("one of the poets who have waited longest doesn't have their older set in")
  }

  renaming = web.Request {
    method: "PUT",
    body: :bytes("application/json", set_body("\u{1d161}", newest.pieces)),
  }

  _ = api.request("/magazines/{magazine}/sets/{newest.id}", renaming)
  reordering = web.Request {
    method: "POST",
    body: :json(json.object().put("piece", ids[998]).finish()),
  }

  if api.send("/magazines/{magazine}/issues/{issue}/move", reordering).status() != 409 {
    panic("reordering the last set wasn't refused")
  }

  published = api.post("/magazines/{magazine}/issues/{issue}/publish", :empty)
  if json.decode<Issue>(published.body) != proposed { panic("publishing has moved a piece") }
  built.kill(server)
}
