// Takes random steps on the real server and on a plain model of a magazine, and compares them after
// each one. This covers what lies between the proved functions and a reply, and that a request
// which breaks no rule is accepted. The model shares no code with the server.
import json { Json }
import random { Rng }
import server/scenarios { kill, Reply, start }
import ./scenes { is_bad, issue_body, Office, open_office, set_body, with_server }

// ## The model

data Work { id: Text, author: Text, pages: Int, facing: Bool = false, is_dark: Bool = false }

// Each recipe has the same rules. At most one piece is dark, and it prefers that no page is blank
// and that no author comes twice in a row.
data Plan {
  path: Text,
  pages: Int,
  pin: (Text, Int)? = none,
  order: List<Text>? = none,
  is_published: Bool = false,
}

data Batch { id: Text, title: Text, pieces: List<Text> }

// `versions` has each version that the server has shown, and what the proposal was then.
data Model {
  works: Map<Text, Work> = Map(),
  sets: List<Batch> = [],
  plans: List<Plan> = [],
  versions: Map<Text, Text> = Map(),
}

fn Plan.recipe(self) -> Text {
  pins = if @pin is some((id, page)) { "\{\"piece\":\"{id}\",\"page\":{page}}" } else { "" }
  """
    \{"pages":{@pages},"pins":[{pins}],"rules":[
    \{"name":"dark","firm":true,"type":"quota","of":\{"fields":\{"mood":"dark"}},"at_most":1},
    \{"name":"full","firm":false,"type":"blank_pages","at_most":0},
    \{"name":"voices","firm":false,"type":"apart","pairs":"same_author"}]}
    """
}

fn Model.set_of(self, id: Str) -> Batch? { @sets.first_where(set => set.pieces.has(id)) }

fn Model.label_of(self, id: Str) -> Label? {
  @set_of(id).map(set => Label { id: set.id, title: set.title })
}

// The pieces that go wherever this one does.
fn Model.block_of(self, id: Str) -> List<Text> { @set_of(id)?.pieces else [id] }

fn Model.held(self, plan: Plan) -> List<Text> {
  plan.order else if plan.pin is some((id, _)) { @block_of(id) } else { [] }
}

fn Model.holder(self, id: Str) -> Plan? { @plans.first_where(plan => @held(plan).has(id)) }

// The id of the piece on each page, or "" for a blank one. Returns none if the pieces don't fit.
fn Model.pages_of(self, plan: Plan) -> List<Text>? {
  var pages = List<Text>()
  for id in @held(plan) {
    work = @works[id]
    if plan.pin is some((pinned, page)) and pinned == id {
      if pages.size >= page or (work.facing and page % 2 == 1) { return none }
      pages.grow_to(page - 1, "")
    } else if work.facing and pages.size % 2 == 0 {
      pages.push("")
    }

    pages.grow_by(work.pages, id)
  }

  if pages.size > plan.pages { return none }
  pages.grow_to(plan.pages, "")
  pages
}

// A draft can't break a rule yet.
fn Model.dark_count(self, plan: Plan) -> Int {
  (plan.order else return 0).count(id => @works[id].is_dark)
}

fn Model.has_whole_sets(self, order: [Text]) -> Bool {
  order.all(id => order.join(" ").contains(@block_of(id).join(" ")))
}

fn Model.is_sound(self, plan: Plan) -> Bool {
  held = @held(plan)
  @pages_of(plan) is not none
    and @dark_count(plan) <= 1
    and @has_whole_sets(held)
    and held.all(id => @plans.sum(other => @held(other).count(it => it == id)) == 1)
    and if plan.pin is some((id, _)) { held.has(id) } else { true }
}

fn Model.unmet(self, plan: Plan, pages: [Text]) -> List<Unmet> {
  var unmet = List<Unmet>(), too_close = List<(Text, Text)>()
  blank = pages.count(id => id == "")
  if blank > 0 {
    unmet.push(Unmet { name: "full", misses: blank, found: blank, too_close: [] })
  }

  order = @held(plan)
  for at in 1..order.size {
    (earlier, later) = (@works[order[at - 1]], @works[order[at]])
    if earlier.author == later.author and not @block_of(earlier.id).has(later.id) {
      too_close.push((earlier.id, later.id))
    }
  }

  if not too_close.is_empty() {
    unmet.push(Unmet { name: "voices", misses: too_close.size, found: none, too_close })
  }

  unmet
}

// All that a proposal's reply depends on. A piece's mood isn't shown, and no preference looks at
// it.
fn Model.proposal(self, plan: Plan) -> Text {
  "{plan.recipe()} {@held(plan).map(id => (Work { ..@works[id], is_dark: false }, json.encode(@label_of(id))))}"
}

// ## What the server shows

data Label is Json { id: Text, title: Text }
data Listing { id: Text, pages: Int, set: Label? }
data Line { first_page: Int, last_page: Int, piece: Listing? }
data Unmet { name: Text, misses: Int, found: Int?, too_close: List<(Text, Text)> }

data Issue is Json {
  status: Text,
  contents: List<Line> = [],
  unmet: List<Unmet> = [],
  version: Text?,
}

data Piece { id: Text, pages: Int, fields: Map<Text, List<Text>>, issue: Text?, set: Label? }
data Drawer is Json { pieces: List<Piece> }

data Sets is Json { sets: List<Batch> }

data Refusal is Json {
  error: Text,
  issue: Text? = none,
  broken: List<Unmet> = [],
  pages_fit: Bool? = none,
}

fn refusal_in(reply: Reply) -> Refusal {
  expect reply.status() == 409
  json.decode<Refusal>(reply.body)
}

fn Model.breakage(self, plan: Plan) -> Refusal {
  dark = @dark_count(plan)
  Refusal {
    error: "breaks_issue",
    issue: plan.path.cut_last('/').1,
    broken: if dark > 1 {
      [Unmet { name: "dark", misses: dark - 1, found: dark, too_close: [] }]
    } else {
      []
    },
    pages_fit: @pages_of(plan) is not none,
  }
}

fn Model.compare(edit self, office: Office) {
  drawer = json.decode<Drawer>(office.reader.get("{office.path}/pieces").body).pieces
  expect drawer.map(piece => piece.id) == @works.keys()
  expect json.decode<Sets>(office.reader.get("{office.path}/sets").body).sets == @sets
  for piece in drawer {
    work = @works[piece.id]
    expect piece.pages == work.pages and piece.fields.has("mood") == work.is_dark
    expect piece.set == @label_of(piece.id)
    expect piece.issue.map(id => "{office.path}/issues/{id}") == @holder(piece.id)?.path
  }

  for plan in @plans {
    expect @is_sound(plan)
    issue = json.decode<Issue>(office.reader.get(plan.path).body)
    expect (issue.status == "draft") == (plan.order is none)
    expect (issue.status == "published") == plan.is_published
    expect (issue.status == "proposed") == (issue.version is not none)
    if plan.order is none { continue }

    if issue.version is some(version) {
      proposal = @proposal(plan)
      expect @versions.all((seen, then) => (seen == version) == (then == proposal))
      @versions[version] = proposal
    }

    var pages = List<Text>()
    for line in issue.contents {
      expect line.first_page == pages.size + 1
      if line.piece is some(piece) { expect piece.set == @label_of(piece.id) }
      pages.grow_to(line.last_page, line.piece?.id else "")
    }

    expect @pages_of(plan) == pages and issue.unmet == @unmet(plan, pages)
  }
}

// ## The steps

fn Model.accept(edit self, office: Office, edit rng: Rng) {
  (author, pages) = (if rng.chance(0.5) { "Bo" } else { "Cy" }, 1 + rng.below(3))
  facing = pages == 2 and rng.chance(0.6)
  details = json.object()
    .put("title", "Piece")
    .put("author", author)
    .put("pages", pages)
    .put("facing", facing)
    .put("accepted_on", "2026-01-01")
  id = office.editor.post("{office.path}/pieces", details.finish()).text_at("id")
  @works[id] = Work { id, author, pages, facing }
}

// Makes the edit if it spoils no issue, and checks the server's reply to it.
fn Model.try_edit(edit self, work: Work, reply: Reply) {
  var edited = copy self
  edited.works[work.id] = work
  holder = @holder(work.id)
  if holder?.is_published == true {
    expect refusal_in(reply) == Refusal { error: "published" }
  } else if holder is some(plan) and not edited.is_sound(plan) {
    expect refusal_in(reply) == edited.breakage(plan)
  } else {
    expect reply.status() == 200
    self = edited
  }
}

fn Model.change_piece(edit self, office: Office, edit rng: Rng) {
  var work = rng.choice(@works.values()) else return
  path = "{office.path}/pieces/{work.id}"
  match rng.below(5) {
    0 | 1 => {
      work.pages = 1 + (work.pages + rng.below(2)) % 3
      work.facing = work.pages == 2 and rng.chance(0.6)
      patch = json.object().put("pages", work.pages).put("facing", work.facing).finish()
      @try_edit(work, office.editor.patch(path, patch))
    }
    2 | 3 => {
      work.is_dark = not work.is_dark
      described = office.describe(work.id, "mood", if work.is_dark { ["dark"] } else { [] })
      @try_edit(work, described)
    }
    else => {
      is_free = @holder(work.id) is none and @set_of(work.id) is none
      expect office.editor.delete(path).status() == if is_free { 204 } else { 409 }
      if is_free { @works.retain((id, _) => id != work.id) }
    }
  }
}

// The error that a change to a set gets, if any. A set that doesn't exist has no pieces.
fn Model.conflict(self, was: Batch, now: Batch) -> Text? {
  if was == now { return none }
  if now.pieces.any(id => @set_of(id) is some(set) and set.id != was.id) { return "in_set" }
  holders = (was.pieces + now.pieces).filter_map(id => @holder(id))
  if holders.any(plan => plan.is_published) { return "published" }
  if holders.is_empty() or was.pieces == now.pieces { none } else { "piece_held" }
}

fn Model.change_set(edit self, office: Office, edit rng: Rng) {
  at = rng.below(@sets.size + 1)
  was = @sets.get(at) else Batch { id: "", title: "", pieces: [] }
  (is_new, path) = (at == @sets.size, "{office.path}/sets/{was.id}")
  is_dissolved = not is_new and rng.chance(0.25)
  var now = Batch { ..was, title: if rng.chance(0.5) { "Odes" } else { "Airs" } }
  if is_dissolved {
    now.pieces = []
  } else if is_new or rng.chance(0.5) {
    now.pieces = rng.sample(@works.keys(), min(2 + rng.below(2), @works.size))
  }

  body = set_body(now.pieces, now.title)
  reply = if is_new {
    office.editor.post("{office.path}/sets", body)
  } else if is_dissolved {
    office.editor.delete(path)
  } else {
    office.editor.put(path, body)
  }

  if not is_dissolved and now.pieces.size < 2 {
    expect reply.status() == 400
  } else if @conflict(was, now) is some(error) {
    expect refusal_in(reply) == Refusal { error }
  } else if is_new {
    expect reply.status() == 201
    @sets.push(Batch { ..now, id: reply.text_at("id") })
  } else if is_dissolved {
    expect reply.status() == 204
    _ = @sets.remove(at)
  } else {
    expect reply.status() == 200
    @sets[at] = now
  }
}

fn Model.revise(edit self, office: Office, at: Size, edit rng: Rng) {
  var plan = Plan { path: @plans[at].path, pages: 2 + rng.below(7) }
  if rng.choice(@works.keys()) is some(id) and rng.chance(0.7) { plan.pin = (id, 1 + rng.below(4)) }
  status = office.editor.put(plan.path, issue_body(plan.recipe())).status()

  is_taken = @held(plan).any(id => @holder(id) is some(holder) and holder.path != plan.path)
  if @plans[at].is_published or is_taken {
    expect status == 409
  } else if @pages_of(plan) is none or (plan.pin is some((id, _)) and @block_of(id)[0] != id) {
    expect status == 400
  } else {
    expect status == 200
    if plan.recipe() != @plans[at].recipe() { @plans[at] = plan }
  }
}

// Publishes with no version, or with any that has been shown.
fn Model.publish(edit self, office: Office, at: Size, edit rng: Rng) {
  plan = @plans[at]
  version: Text? = if rng.chance(0.6) { rng.choice(@versions.keys()) } else { none }
  reply = if version is some(seen) {
    office.publish(plan.path, seen)
  } else {
    office.editor.post("{plan.path}/publish", "")
  }

  if plan.is_published {
    expect refusal_in(reply).error == "published"
  } else if plan.order is none {
    expect refusal_in(reply).error == "not_proposed"
  } else if version is some(seen) and @versions[seen] != @proposal(plan) {
    expect refusal_in(reply).error == "changed"
  } else {
    expect reply.status() == 200
    @plans[at].is_published = true
  }
}

fn Model.change_issue(edit self, office: Office, edit rng: Rng) {
  at = rng.below(@plans.size)
  plan = @plans[at]
  match rng.below(8) {
    0 | 1 | 2 => {
      // What's pinned keeps these recipes by itself, unless it's a set with two dark pieces.
      reply = office.propose(plan.path)
      is_too_dark = plan.pin is some((id, _)) and @block_of(id).count(it => @works[it].is_dark) > 1
      expect reply.status() == if plan.is_published { 409 } else if is_too_dark { 422 } else { 200 }
      if reply.status() == 200 {
        @plans[at].order =
          json.decode<Issue>(reply.body).contents.filter_map(line => line.piece?.id)
      }
    }
    3 => {
      status = office.editor.delete("{plan.path}/proposal").status()
      expect status == if plan.is_published { 409 } else { 204 }
      if not plan.is_published { @plans[at].order = none }
    }
    4 => @publish(office, at, edit rng)
    else => @revise(office, at, edit rng)
  }
}

// Moves a piece, which is usually one that the issue has.
fn Model.move_piece(edit self, office: Office, edit rng: Rng) {
  at = rng.below(@plans.size)
  var plan = @plans[at]
  held = @held(plan)
  ids = if held.size < 2 or rng.chance(0.1) { @works.keys() } else { held }
  piece = rng.choice(ids) else return
  before: Text? = if rng.chance(0.6) { rng.choice(ids) } else { none }
  reply = office.move(plan.path, piece, before)

  var order = List<Text>()
  for id in held {
    if before == id { order.push(piece) }
    if id != piece { order.push(id) }
  }

  if before is none { order.push(piece) }
  plan.order = order

  if plan.is_published {
    expect refusal_in(reply) == Refusal { error: "published" }
  } else if @plans[at].order is none {
    expect refusal_in(reply) == Refusal { error: "not_proposed" }
  } else if not held.has(piece) {
    expect is_bad(reply, "piece")
  } else if before is some(id) and (id == piece or not held.has(id)) {
    expect is_bad(reply, "before")
  } else if not @has_whole_sets(order) {
    expect refusal_in(reply) == Refusal { error: "in_set" }
  } else if not @is_sound(plan) {
    expect refusal_in(reply) == @breakage(plan)
  } else {
    expect reply.status() == 200 and reply.body == office.reader.get(plan.path).body
    @plans[at] = plan
  }
}

fn take_random_steps(seed: u32, has_sets: Bool) {
  var rng = random.new(seed), model = Model {}
  office = open_office()
  office.define_fields()
  for _ in 0..5 { model.accept(office, edit rng) }
  if has_sets { model.change_set(office, edit rng) }
  for pages in [4, 7] {
    plan = Plan { path: "", pages }
    model.plans.push(Plan { ..plan, path: office.draft(plan.recipe()) })
  }

  for _ in 0..30 {
    match rng.below(if has_sets { 20 } else { 16 }) {
      0 => model.accept(office, edit rng)
      1 => {
        kill()
        start([])
      }
      2..=8 => model.change_piece(office, edit rng)
      9..=15 => model.change_issue(office, edit rng)
      else => model.change_set(office, edit rng)
    }

    model.compare(office)
    if rng.chance(0.3) {
      for _ in 0..3 { model.move_piece(office, edit rng) }
      model.compare(office)
    }
  }
}

test "the server agrees with a plain model of a magazine" (seed: u32) with scenarios {
  set_time_limit(5m)
  with_server(() => take_random_steps(seed, has_sets: false))
}

test "the server agrees with a plain model of a magazine with sets" (seed: u32) with scenarios {
  set_time_limit(5m)
  with_server(() => take_random_steps(seed, has_sets: true))
}
