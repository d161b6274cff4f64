// Helpers for the tests that run the real server on a simulated network, disk and clock.
import json
import server/scenarios { Reply, TestClient, anonymous, as_user }
import ./main
import ./piece { Pages }
import ./recipe { Pin, Recipe, Rule }

pub fn with_server(scene: fn()) { scenarios.run(main.main, scene) }

pub fn sign_up(name: Str) -> TestClient {
  as_user(name).with_login(anonymous().post("/join", "name={name}&password={name}+password", :form))
}

// A magazine with one editor and one reader. `path` is where its routes begin.
pub data Office { editor: TestClient, reader: TestClient, path: Text }

pub fn open_office(name: Str = "ann") -> Office {
  (editor, reader) = (sign_up(name), sign_up("{name}-reader"))
  id = editor.post("/magazines", json.object().put("title", "{name} Review").finish()).text_at("id")
  office = Office { editor, reader, path: "/magazines/{id}" }
  expect office.appoint("{name}-reader", "reader").status() == 200
  office
}

pub fn Office.appoint(self, name: Str, role: Str) -> Reply {
  @editor.post("{@path}/staff", json.object().put("name", name).put("role", role).finish())
}

// Puts a piece in the drawer, and returns its id.
pub fn Office.accept(
  self,
  title: Str,
  pages: Int,
  on: Str = "2026-01-01",
  facing: Bool = false,
  author: Str? = none,
) -> Text {
  details = json.object()
    .put("title", title)
    .put("author", author else "Author of {title}")
    .put("pages", pages)
    .put("facing", facing)
    .put("accepted_on", on)
  @editor.post("{@path}/pieces", details.finish()).text_at("id")
}

// Accepts one-page pieces by different authors, in this order, and returns their ids.
pub fn Office.accept_all<n>(self, titles: [Str; n]) -> [Text; n] {
  var ids: [Text; n] = [""; n]
  for at, title in titles { ids[at] = @accept(title, 1) }
  ids
}

// The titles of the pieces that this query lists, oldest first, as in "Ode Tale".
pub fn Office.listed(self, query: Str) -> Text {
  reply = @reader.get("{@path}/pieces?{query}")
  List.filled_by(reply.int_at("pieces.size"), at => reply.text_at("pieces.{at}.title")).join(" ")
}

pub fn Office.waiting(self) -> Text { @listed("waiting=true") }

pub fn Office.define_fields(self) {
  for (name, field) in [
    ("form", `{"choices":["poem","story","essay"]}`),
    ("mood", `{"choices":["dark","light"]}`),
    ("theme", `{"choices":["sea","home","war"],"multiple":true}`),
  ] {
    expect @editor.put("{@path}/fields/{name}", field).status() == 200
  }
}

pub fn Office.describe(self, id: Str, field: Str, values: List<Text>) -> Reply {
  @reader.put("{@path}/pieces/{id}/fields/{field}", json.object().put("values", values).finish())
}

pub fn issue_body(recipe: Str, title: Str = "Spring") -> Text {
  "\{\"title\":{json.quote(title)},\"recipe\":{recipe}}"
}

// Each pin is a piece's id, and perhaps its page.
pub fn recipe_json(pages: Pages, pins: List<(Text, Pages?)> = [], rules: List<Rule> = []) -> Text {
  json.encode(Recipe { pages, pins: pins.map(((piece, page)) => Pin { piece, page }), rules })
}

// Creates an issue, and returns its path.
pub fn Office.draft(self, recipe: Str, title: Str = "Spring") -> Text {
  "{@path}/issues/{@editor.post("{@path}/issues", issue_body(recipe, title)).text_at("id")}"
}

pub fn Office.publish(self, issue: Str, version: Str) -> Reply {
  @editor.post("{issue}/publish", json.object().put("version", version).finish())
}

pub fn Office.propose(self, issue: Str) -> Reply { @editor.post("{issue}/proposal", "") }

// With no `before`, the piece goes last.
pub fn Office.move(self, issue: Str, piece: Str, before: Str? = none) -> Reply {
  var body = json.object().put("piece", piece)
  if before is some(next) { body = body.put("before", next) }
  @editor.post("{issue}/move", body.finish())
}

pub fn set_body(pieces: List<Text>, title: Str = "Two Poems") -> Text {
  json.object().put("title", title).put("pieces", pieces).finish()
}

// Makes a set, and returns its path.
pub fn Office.gather(self, pieces: List<Text>, title: Str = "Two Poems") -> Text {
  "{@path}/sets/{@editor.post("{@path}/sets", set_body(pieces, title)).text_at("id")}"
}

// The contents list in short, as in "1-1 Ode, 2-3 blank".
pub fn contents(issue: Reply) -> Text {
  List
    .filled_by(issue.int_at("contents.size"), at => {
      line = "contents.{at}"
      title = if issue.json_at("{line}.piece") == "null" {
        "blank"
      } else {
        issue.text_at("{line}.piece.title")
      }

      "{issue.int_at("{line}.first_page")}-{issue.int_at("{line}.last_page")} {title}"
    })
    .join(", ")
}

pub fn is_conflict(reply: Reply, code: Str) -> Bool {
  reply.status() == 409 and reply.text_at("error") == code
}

pub fn is_bad(reply: Reply, field: Str) -> Bool {
  reply.status() == 400 and reply.text_at("field") == field
}
