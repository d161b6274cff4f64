// Runs the built server at its limits: a drawer of 10,000 pieces with as many values as they may
// have, and an issue of 1,000 pages with 50 rules. Most pieces have one page, and most rules look
// at a field with many values, since that takes the most work.
import exec
import json { Json }
import random
import tasks
import unix
import web
import ./support/built

const drawer_size = 10_000
const page_count = 1_000
const values_per_field = 10
const field_count = 10
const memory_limit: List<exec.EnvVar> = [exec.EnvVar { name: "STET_MEMORY", value: "1G" }]

data Made is Json { id: Text }
data Versioned is Json { version: Text }
data Listing is Json { id: Text, pages: Int, facing: Bool }
data Line is Json { first_page: Int, last_page: Int, piece: Listing? }
data Issue is Json { contents: List<Line> }

fn put(api: web.Client, path: Url, body: json.Whole) {
  _ = api.request(path, web.Request { method: "PUT", body: :json(body) })
}

fn add_piece(api: web.Client, magazine: Str, choices: [Text], number: Int) -> Text {
  is_spread = number % 50 == 1
  details = json.object()
    .put("title", "Piece {number}")
    .put("author", "Author {number % 3_000}")
    .put("pages", if is_spread { 2 } else { 1 })
    .put("facing", is_spread)
    .put("accepted_on", "{1990 + number / 300}-01-01")
  id = api.post_json<Made>("/magazines/{magazine}/pieces", details.finish()).id

  var rng = random.new(number)
  for field in 0..field_count {
    values = json.object().put("values", rng.sample(choices, values_per_field)).finish()
    put(api, "/magazines/{magazine}/pieces/{id}/fields/f{field}", values)
  }

  id
}

data Pin is Json { piece: Text, page: Int }

fn heaviest_rules() -> List<Text> {
  var rules: List<Text> = [
    `{"name":"full","firm":true,"type":"blank_pages","at_most":0}`,
    `{"name":"voices","firm":true,"type":"apart","pairs":"same_author","distance":"whole_issue"}`,
  ]

  while rules.size < 50 {
    pairs = json.object().put("same_value", "f{rules.size % field_count}")
    rules.push(
      json.object()
        .put("name", "varied")
        .put("firm", false)
        .put("type", "apart")
        .object("pairs", pairs)
        .finish()
    )
  }

  rules
}

fn issue_body(pins: List<Pin>, rules: [Text]) -> Text {
  recipe = "\{\"pages\":{page_count},\"pins\":{json.encode(pins)},\"rules\":[{rules.join(",")}]}"
  "\{\"title\":\"Omnibus\",\"recipe\":{recipe}}"
}

fn check_contents(lines: [Line], pin: Pin) {
  var next_page = 1, seen = Set<Text>()
  for line in lines {
    piece = line.piece else panic("a page is blank")
    if line.first_page != next_page { panic("the pages have a gap or an overlap") }
    if piece.facing and next_page % 2 == 1 { panic("a facing poem starts on a right page") }
    if (piece.id == pin.piece) != (next_page == pin.page) { panic("the pinned piece has moved") }
    if not seen.add(piece.id) { panic("a piece appears twice") }
    next_page += piece.pages
  }

  if next_page != page_count + 1 { panic("the pages don't add up") }
}

data Move is Json { piece: Text, before: Text? = none }

fn Issue.id_at(self, at: Int) -> Text { @contents[at].piece?.id else panic("a page is blank") }

// Swaps the first two neighbors that have one page each, which takes no other piece off its page.
fn swap_neighbors(api: web.Client, path: Url, issue: Issue) -> Issue {
  lines = issue.contents
  var at = 0
  while lines[at + 1].last_page - lines[at].first_page > 1 { at += 1 }
  move = Move { piece: issue.id_at(at + 1), before: issue.id_at(at) }
  moved = api.post_json<Issue>(path, json.encode(move))
  if moved.id_at(at) != move.piece { panic("the piece hasn't moved") }
  moved
}

// Each of these musical notes is three characters once it's normalized, so a name made of them is
// slow to compare. Every rule compares the authors.
fn publish_long_names(api: web.Client) {
  magazine = api.post_json<Made>("/magazines", json.object().put("title", "Stave").finish()).id
  tasks.each_index(page_count, max_tasks: 64, number => {
    details = json.object()
      .put("title", "Air")
      .put("author", "{number.zero_pad(3)}{"\u{1d160}".repeat(197)}")
      .put("pages", 1)
      .put("accepted_on", "2026-01-01")
    _ = api.post_json<Made>("/magazines/{magazine}/pieces", details.finish())
  })

  rules: List<Text> =
    List.filled(50, `{"name":"voices","firm":true,"type":"apart","pairs":"same_author"}`)
  body = web.Body.bytes("application/json", issue_body([], rules))
  issue = json.decode<Made>(api.post("/magazines/{magazine}/issues", body).body).id
  proposal = api.post("/magazines/{magazine}/issues/{issue}/proposal", :empty)
  proposed = json.decode<Issue>(proposal.body)
  _ = swap_neighbors(api, "/magazines/{magazine}/issues/{issue}/move", proposed)
  _ = api.post("/magazines/{magazine}/issues/{issue}/publish", :empty)
}

// One editor asks for many searches of the whole drawer at once. Each is either done or told to
// wait.
fn propose_in_a_crowd(api: web.Client, magazine: Str) {
  body = web.Body.bytes("application/json", issue_body([], []))
  issue = json.decode<Made>(api.post("/magazines/{magazine}/issues", body).body).id
  statuses = tasks.map_index(12, max_tasks: 12, _ => {
    api.send("/magazines/{magazine}/issues/{issue}/proposal", web.Request { method: "POST" })
        .status()
      else panic("a search got no reply")
  })

  if not statuses.all(status => status is 200 | 429) { panic("a search failed") }
  if not statuses.has(200) { panic("no search was done") }
  _ = api.request("/magazines/{magazine}/issues/{issue}", web.Request { method: "DELETE" })
}

fn timed<T: Owned, E>(what: Literal, step: fn() -> T fails E) -> T fails E {
  began = Clock.monotonic()
  outcome = step()
  Console.print("{what}: {Clock.monotonic() - began}")
  outcome
}

fn main() {
  var server = built.start(memory_limit)
  api = built.sign_up()
  timed("an issue of long names", () => publish_long_names(api))

  magazine = api.post_json<Made>("/magazines", json.object().put("title", "Lantern").finish()).id

  choices = List.filled_by(100, number => "{number}".pad_end(40, '.'))
  definition = json.object().put("choices", choices).put("multiple", true).finish()
  for field in 0..field_count {
    put(api, "/magazines/{magazine}/fields/f{field}", definition)
  }

  ids = timed(
    "filling the drawer",
    () => tasks.map_index(
      drawer_size,
      max_tasks: 64,
      number => add_piece(api, magazine, choices, number),
    ),
  )

  // The store's rules only look at a field that really changes.
  reordered = json.object().put("choices", choices.reversed()).put("multiple", true).finish()
  timed("redefining a field", () => put(api, "/magazines/{magazine}/fields/f0", reordered))

  pin = Pin { piece: ids[drawer_size - 1], page: 500 }
  body = web.Body.bytes("application/json", issue_body([pin], heaviest_rules()))
  issue = json.decode<Made>(api.post("/magazines/{magazine}/issues", body).body).id
  proposal =
    timed("proposing", () => api.post("/magazines/{magazine}/issues/{issue}/proposal", :empty))
  proposed = json.decode<Issue>(proposal.body)
  check_contents(proposed.contents, pin)
  timed(
    "describing",
    () => put(
      api,
      "/magazines/{magazine}/pieces/{pin.piece}/fields/f0",
      json.object().put("values", choices[..1]).finish(),
    ),
  )
  longer = web.Request { method: "PATCH", body: :json(json.object().put("pages", 2).finish()) }
  refusal =
    timed("refusing an edit", () => api.send("/magazines/{magazine}/pieces/{pin.piece}", longer))
  if refusal.status() != 409 { panic("a piece of a full issue wasn't refused another page") }

  move_path: Url = "/magazines/{magazine}/issues/{issue}/move"
  moved = timed("moving", () => swap_neighbors(api, move_path, proposed))
  check_contents(moved.contents, pin)
  unpinning = web.Request { method: "POST", body: :json(json.encode(Move { piece: pin.piece })) }
  if timed("refusing a move", () => api.send(move_path, unpinning)).status() != 409 {
    panic("moving a pinned piece off its page wasn't refused")
  }

  seen = api.get_json<Versioned>("/magazines/{magazine}/issues/{issue}")
  approval = json.object().put("version", seen.version).finish()
  _ = timed(
    "publishing",
    () => api.post("/magazines/{magazine}/issues/{issue}/publish", :json(approval)),
  )

  // The issue is really on the disk.
  built.kill(server)
  server = timed("restarting", () => built.start(memory_limit))
  saved = timed("showing", () => api.get_json<Issue>("/magazines/{magazine}/issues/{issue}"))
  if saved != moved { panic("the issue is lost") }

  // This comes last, since it uses up the editor's searches for a minute.
  timed("a crowd of searches", () => propose_in_a_crowd(api, magazine))

  // On Windows, :term is a kill.
  stopped = exec.stop(server, :term, 10s)
  if stopped is not :exited(0) and Process.system() is not :windows {
    panic("the server didn't stop cleanly")
  }
}
