// These tests break each rule in `State.rules` on purpose. The routes never do, so nothing else
// would notice if a rule were weakened or removed.

import ./piece { Choice }
import ./recipe { Pin }
import ./rule { Quota }
import ./samples { as_rule, authors_apart, having, preferably }

fn ode_of(pages: piece.Pages) -> Details {
  accepted_on = Date { year: 2026, month: 1, day: 1 }
  Details { title: "Ode", author: "Bo", pages, accepted_on }
}

fn stored_piece(pages: piece.Pages) -> Private<Details> { Private("m", ode_of(pages)) }

// It's a draft, unless it's given a running order.
fn stored_issue(
  pages: piece.Pages = 2,
  pinned: List<Text> = [],
  rules: List<Rule> = [],
  order: List<Text>? = none,
  is_published: Bool = false,
) -> Private<Issue> {
  recipe = Recipe { pages, pins: pinned.map(piece => Pin { piece }), rules }
  Private("m", Issue { title: "Spring", recipe, order, is_published })
}

const spring = ("m", "spring")
const summer = ("m", "summer")

// Ann has founded the magazine "m", and Rita is its reader.
fn sample_state() -> State {
  var state = State {}
  state.magazines.put("m", Private("m", Magazine { title: "Lantern", founder: "ann" }))
  state.staff.put(("m", "ann"), :editor)
  state.staff.put(("m", "rita"), :reader)
  state.pieces.put(("m", "ode"), stored_piece(2))
  state.pieces.put(("m", "tale"), stored_piece(5))
  state.issues.put(spring, stored_issue(pinned: ["ode"]))
  state
}

fn is_allowed(user_id: Str, make_edit: fn(edit State)) -> Bool {
  is_allowed_from(sample_state(), user_id, make_edit)
}

fn is_allowed_from(before: State, user_id: Str, make_edit: fn(edit State)) -> Bool {
  var after = copy before, tx = saved_state.fake_tx(user_id, Moment.epoch())
  make_edit(edit after)
  saved_state.run_rules(before, after, edit tx)
  tx.broken_rule is none
}

test "a magazine is never replaced or removed" {
  other = Private("n", Magazine { title: "Moth", founder: "bo" })
  expect is_allowed("bo", state => {
    state.magazines.put("n", other)
    state.staff.put(("n", "bo"), :editor)
  })

  expect not is_allowed("bo", state => state.magazines.put("m", other))
  expect not is_allowed("ann", state => state.magazines.remove("m"))
}

test "only an editor changes the staff" {
  expect is_allowed("ann", state => state.staff.put(("m", "rita"), :editor))
  expect not is_allowed("rita", state => state.staff.put(("m", "rita"), :editor))
  expect not is_allowed("bo", state => state.staff.put(("m", "bo"), :reader))
}

test "a magazine always has an editor" {
  expect not is_allowed("ann", state => state.staff.remove(("m", "ann")))
  expect not is_allowed("ann", state => state.staff.put(("m", "ann"), :reader))
  expect is_allowed("ann", state => {
    state.staff.remove(("m", "ann"))
    state.staff.put(("m", "rita"), :editor)
  })

  // An editor of "m" is no editor of "m2".
  unstaffed = Private("m2", Magazine { title: "Moth", founder: "ann" })
  expect not is_allowed("ann", state => state.magazines.put("m2", unstaffed))
}

test "only an editor changes a piece" {
  expect is_allowed("ann", state => state.pieces.put(("m", "ode"), stored_piece(1)))
  expect not is_allowed("rita", state => state.pieces.put(("m", "ode"), stored_piece(1)))
  expect not is_allowed("rita", state => state.pieces.remove(("m", "tale")))
  expect not is_allowed("bo", state => state.pieces.put(("m", "new"), stored_piece(1)))
}

test "only an editor changes a field" {
  mood = Private("m", Field { choices: ["dark"] })
  expect is_allowed("ann", state => state.fields.put(("m", "mood"), mood))
  expect not is_allowed("rita", state => state.fields.put(("m", "mood"), mood))
}

test "only the staff describe a piece" {
  description = Private("m", Description())
  expect is_allowed("rita", state => state.descriptions.put(("m", "ode"), description))
  expect not is_allowed("bo", state => state.descriptions.put(("m", "ode"), description))
}

fn stored_moods(choices: List<Choice>, multiple: Bool = true) -> Private<Field> {
  Private("m", Field { choices, multiple })
}

fn in_mood(values: List<Choice>) -> Private<Description> {
  Private("m", Map.of_pairs([("mood", values)]))
}

// The tale is both dark and wry.
fn described_state() -> State {
  var state = sample_state()
  state.fields.put(("m", "mood"), stored_moods(["dark", "light", "wry"]))
  state.descriptions.put(("m", "tale"), in_mood(["dark", "wry"]))
  state
}

test "a piece's new values suit their field" {
  before = described_state()
  key = ("m", each("ode", "tale"))
  expect is_allowed_from(before, "rita", state => state.descriptions.put(key, in_mood(["light"])))
  expect not is_allowed_from(before, "rita", state => state.descriptions.put(key, in_mood(["Wry"])))
  expect not is_allowed("rita", state => state.descriptions.put(key, in_mood(["dark"])))
}

test "a field keeps allowing its pieces' values" {
  before = described_state()
  key = ("m", "mood")
  expect is_allowed_from(before, "ann", state => state.fields.put(key, stored_moods([
    "wry", "dark",
  ])))
  expect not is_allowed_from(before, "ann", state => state.fields.remove(key))
  for narrowed in [
    stored_moods(["dark", "light"]),
    stored_moods(["dark", "wry"], multiple: false),
  ] {
    expect not is_allowed_from(before, "ann", state => state.fields.put(key, narrowed))
  }
}

test "only a piece that exists has values" {
  before = described_state()
  tale = ("m", "tale")
  expect not is_allowed_from(before, "ann", state => state.descriptions.put(("m", "lost"), in_mood([
    "dark",
  ])))
  expect not is_allowed_from(before, "ann", state => state.pieces.remove(tale))
  expect is_allowed_from(before, "ann", state => {
    state.pieces.remove(tale)
    state.descriptions.remove(tale)
  })
}

test "only an editor changes an issue" {
  expect is_allowed("ann", state => state.issues.remove(spring))
  expect not is_allowed("rita", state => state.issues.remove(spring))
}

test "a recipe names only fields and choices that exist" {
  var before = sample_state()
  mood = ("m", "mood")
  key = each(spring, summer)
  wry = stored_issue(rules: [preferably(:quota(Quota { of: having("mood", "wry") }))])
  grim = stored_issue(rules: [preferably(:quota(Quota { of: having("mood", "grim") }))])
  expect not is_allowed_from(before, "ann", state => state.issues.put(key, wry))

  before.fields.put(mood, stored_moods(["dark", "wry"]))
  expect is_allowed_from(before, "ann", state => state.issues.put(key, wry))
  expect not is_allowed_from(before, "ann", state => state.issues.put(key, grim))

  before.issues.put(key, wry)
  expect is_allowed_from(before, "ann", state => state.fields.put(mood, stored_moods(["wry"])))
  expect not is_allowed_from(before, "ann", state => state.fields.put(mood, stored_moods(["dark"])))
  expect not is_allowed_from(before, "ann", state => state.fields.remove(mood))
}

test "no piece belongs to two issues" {
  issues = sample_state().issues
  expect issues.has_conflict(summer, stored_issue(9, pinned: ["tale", "ode"]))
  expect not issues.has_conflict(summer, stored_issue(9, pinned: ["tale"]))

  // This one has the ode in its running order, but not among its pins.
  unpinned = stored_issue(order: ["ode"], is_published: each(false, true))
  expect issues.has_conflict(summer, unpinned)
}

test "an issue follows its recipe" {
  expect is_allowed("ann", state => state.issues.put(summer, stored_issue(5, pinned: ["tale"])))
  expect not is_allowed("ann", state => state.issues.put(summer, stored_issue(4, pinned: ["tale"])))
  expect not is_allowed("ann", state => state.issues.put(summer, stored_issue(pinned: ["lost"])))
}

test "editing a piece doesn't spoil its issue" {
  expect not is_allowed("ann", state => state.pieces.put(("m", "ode"), stored_piece(3)))
  expect not is_allowed("ann", state => state.pieces.remove(("m", "ode")))
}

test "a proposal is only saved if its recipe allows it" {
  proposal = stored_issue(6, pinned: ["ode"], order: ["ode"])
  expect is_allowed("ann", state => state.issues.put(spring, proposal))
  orders: List<List<Text>> = [["tale"], ["ode", "tale"], ["ode", "ode"]]
  for order in orders {
    unsound = stored_issue(6, pinned: ["ode"], order: order)
    expect not is_allowed("ann", state => state.issues.put(spring, unsound))
  }

  expect sample_state().issues.has_conflict(summer, proposal)
}

test "a published issue never changes" {
  var before = sample_state()
  before.issues.put(spring, stored_issue(order: ["ode"], is_published: true))
  proposal = stored_issue(6, pinned: ["ode"], order: ["ode"])
  expect not is_allowed_from(before, "ann", state => state.issues.remove(spring))
  expect not is_allowed_from(before, "ann", state => state.issues.put(spring, proposal))
  expect not is_allowed_from(
    before,
    "ann",
    state => state.pieces.put(("m", "ode"), stored_piece(1)),
  )
  expect is_allowed_from(before, "ann", state => state.pieces.put(("m", "tale"), stored_piece(1)))
}

// The contents of an issue of this many pages that has just the ode.
fn printed_in(pages: piece.Pages) -> Private<Contents> {
  ode = piece.Piece("ode", ode_of(2), Description())
  Private("m", Recipe { pages }.compose([ode]) else panic("the ode fits"))
}

fn publish(edit state: State, take contents: Private<Contents>) {
  state.issues.put(spring, stored_issue(order: ["ode"], is_published: true))
  state.printed.put(spring, contents)
}

test "publishing an issue saves its own contents, and nothing else saves any" {
  expect is_allowed("ann", state => publish(edit state, printed_in(2)))
  expect not is_allowed("ann", state => publish(edit state, printed_in(3)))
  published = stored_issue(order: ["ode"], is_published: true)
  expect not is_allowed("ann", state => state.issues.put(spring, published))
  expect not is_allowed("ann", state => {
    state.issues.put(spring, stored_issue(order: ["ode"]))
    state.printed.put(spring, printed_in(2))
  })
}

test "saved contents never change, even to what pagination would now give" {
  var before = sample_state()
  publish(edit before, printed_in(3))
  expect not is_allowed_from(before, "ann", state => state.printed.put(spring, printed_in(2)))
  expect not is_allowed_from(before, "ann", state => state.printed.remove(spring))
}

test "names are only compared the first release's way for an issue that it published" {
  var before = sample_state()
  for (id, author) in [("ode", "Ann Lee"), ("tale", "Ann  Lee")] {
    before.pieces.put(("m", id), Private("m", Details { ..ode_of(1), author }))
  }

  voices = as_rule(authors_apart, firm: each(true, false))
  issue = stored_issue(rules: [voices], order: ["ode", "tale"], is_published: true)
  viewer = access.admit(before, "ann", "m", :look)
  contents = viewer.compose(before, viewer.open(issue), :first_release)
    else panic("that release saw two authors")
  expect not is_allowed_from(before, "ann", state => {
    state.issues.put(spring, issue)
    state.printed.put(spring, Private("m", contents))
  })

  before.issues.put(spring, issue)
  expect is_allowed_from(before, "ann", state => state.printed.put(spring, Private("m", contents)))
}

const pair = ("m", "pair")

fn stored_set(pieces: Members, title: Title = "Pair") -> Private<PieceSet> {
  Private("m", PieceSet { title, pieces })
}

// Pieces a, b and c have one page each and are waiting, and the first two are a set.
fn state_with_set() -> State {
  var state = sample_state()
  for id in ["a", "b", "c"] { state.pieces.put(("m", id), stored_piece(1)) }
  state.sets.put(pair, stored_set(["a", "b"]))
  state
}

test "only an editor changes a set" {
  expect is_allowed_from(state_with_set(), "ann", state => state.sets.remove(pair))
  expect not is_allowed_from(state_with_set(), "rita", state => state.sets.remove(pair))
}

test "no piece is in two sets" {
  sets = state_with_set().sets
  expect sets.has_conflict(("m", "other"), stored_set(["c", "b"]))
  expect not sets.has_conflict(("m", "other"), stored_set(["c", "tale"]))
}

test "a set names only pieces that exist" {
  before = state_with_set()
  expect is_allowed_from(before, "ann", state => state.sets.put(pair, stored_set(["a", "c"])))
  expect not is_allowed_from(before, "ann", state => state.sets.put(pair, stored_set(["a", "x"])))
  expect is_allowed_from(before, "ann", state => state.pieces.remove(("m", "c")))
  expect not is_allowed_from(before, "ann", state => state.pieces.remove(("m", "b")))
}

test "a set that's in an issue can only be renamed, and not even that once it's published" {
  var before = state_with_set()
  renamed = stored_set(["a", "b"], "Twins")
  stage = each("draft", "proposed", "published")
  issue = if stage == "draft" {
    stored_issue(pinned: ["a"])
  } else {
    stored_issue(3, order: ["a", "b"], is_published: stage == "published")
  }

  before.issues.put(spring, issue)
  may_rename = is_allowed_from(before, "ann", state => state.sets.put(pair, renamed))
  expect may_rename == (stage != "published")
  expect not is_allowed_from(before, "ann", state => state.sets.remove(pair))
  for other in [stored_set(["b", "a"]), stored_set(["a", "b", "c"]), stored_set(["c", "tale"])] {
    expect not is_allowed_from(before, "ann", state => state.sets.put(pair, other))
  }
}

test "a piece that's in an issue can't join a set" {
  with_ode = stored_set(["a", "b", "ode"])
  expect not is_allowed_from(state_with_set(), "ann", state => state.sets.put(pair, with_ode))
}

test "an issue has all of a set or none of it" {
  before = state_with_set()
  for whole in [
    stored_issue(pinned: ["a"]),
    stored_issue(3, order: ["c", "a", "b"]),
    stored_issue(3, order: ["c"]),
  ] {
    expect is_allowed_from(before, "ann", state => state.issues.put(spring, whole))
  }

  for split in [
    stored_issue(pinned: ["b"]),
    stored_issue(1, pinned: ["a"]),
    stored_issue(3, order: ["a"]),
    stored_issue(3, order: ["b"]),
    stored_issue(3, order: ["b", "a"]),
    stored_issue(3, order: ["a", "c", "b"]),
  ] {
    expect not is_allowed_from(before, "ann", state => state.issues.put(spring, split))
  }
}

test "editing a later piece of a pinned set doesn't spoil its draft" {
  var before = state_with_set()
  expect is_allowed_from(before, "ann", state => state.pieces.put(("m", "b"), stored_piece(2)))
  before.issues.put(spring, stored_issue(pinned: ["a"]))
  expect not is_allowed_from(before, "ann", state => state.pieces.put(("m", "b"), stored_piece(2)))
}
