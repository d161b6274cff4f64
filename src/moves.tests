import tasks
import server/scenarios { kill, Reply, start }
import ./scenes {
  contents, is_bad, is_conflict, Office, open_office, recipe_json, sign_up, with_server,
}

const abcd: List<Text> = ["a", "b", "c", "d"]

test "a piece moves forward, back, to the end or nowhere" {
  expect Move { piece: "d", before: "b" }.applied_to(abcd) == ["a", "d", "b", "c"]
  expect Move { piece: "a", before: "d" }.applied_to(abcd) == ["b", "c", "a", "d"]
  expect Move { piece: "b", before: none }.applied_to(abcd) == ["a", "c", "d", "b"]
  expect Move { piece: "b", before: "c" }.applied_to(abcd) == abcd
  expect Move { piece: "d", before: none }.applied_to(abcd) == abcd
}

// Proposes the issue, and then moves each of these pieces last.
fn arrange(office: Office, issue: Str, pieces: List<Text>) -> Reply {
  expect office.propose(issue).status() == 200
  for piece in pieces { expect office.move(issue, piece).status() == 200 }
  office.reader.get(issue)
}

// Makes a move that has to succeed, and to reply with what GET then shows.
fn moved(office: Office, issue: Str, piece: Str, before: Str? = none) -> Reply {
  reply = office.move(issue, piece, before)
  expect reply.status() == 200 and reply.body == office.reader.get(issue).body
  reply
}

// Tries a move that has to leave the issue as it was.
fn unmoved(office: Office, issue: Str, piece: Str, before: Str? = none) -> Reply {
  shown = office.reader.get(issue).body
  reply = office.move(issue, piece, before)
  expect office.reader.get(issue).body == shown
  reply
}

test "a piece goes just before another, or last, and the rest keep their order" with scenarios {
  with_server(() => {
    office = open_office()
    [a, b, c, d] = office.accept_all(["A", "B", "C", "D"])
    issue = office.draft(`{"pages":4}`)
    _ = arrange(office, issue, [a, b, c, d])
    expect contents(moved(office, issue, d, a)) == "1-1 D, 2-2 A, 3-3 B, 4-4 C"
    expect contents(moved(office, issue, d, c)) == "1-1 A, 2-2 B, 3-3 D, 4-4 C"

    last = office.editor.post("{issue}/move", "\{\"piece\":\"{a}\",\"before\":null}")
    expect last.status() == 200 and last.body == office.reader.get(issue).body
    expect contents(last) == "1-1 B, 2-2 D, 3-3 C, 4-4 A"
  })
}

test "blank pages come and go as a facing poem moves" with scenarios {
  with_server(() => {
    office = open_office()
    (a, f, b) = (office.accept("A", 1), office.accept("F", 2, facing: true), office.accept("B", 1))
    issue = office.draft(`{"pages":5}`)
    expect contents(arrange(office, issue, [a, f, b])) == "1-1 A, 2-3 F, 4-4 B, 5-5 blank"
    expect contents(moved(office, issue, f, a)) == "1-1 blank, 2-3 F, 4-4 A, 5-5 B"
    expect contents(moved(office, issue, f)) == "1-1 A, 2-2 B, 3-3 blank, 4-5 F"
  })
}

fn accept_two_by_pat(office: Office) -> (Text, Text, Text) {
  (a, b) = (office.accept("A", 1, author: "Pat"), office.accept("B", 1, author: "Pat"))
  (a, b, office.accept("C", 1, author: "Bo"))
}

test "a move outranks a preference, and unmet and the version follow it" with scenarios {
  with_server(() => {
    office = open_office()
    (a, b, c) = accept_two_by_pat(office)
    issue = office.draft(
      `{"pages":3,"rules":[{"name":"voices","firm":false,"type":"apart","pairs":"same_author"}]}`
    )
    first = arrange(office, issue, [a, c, b])
    expect first.json_at("unmet") == "[]"

    second = moved(office, issue, c)
    expect second.text_at("version") != first.text_at("version")
    expect second.int_at("unmet.size") == 1 and second.text_at("unmet.0.name") == "voices"
    expect second.int_at("unmet.0.misses") == 1
    expect second.json_at("unmet.0.too_close") == "[[\"{a}\",\"{b}\"]]"
    expect moved(office, issue, c, b).body == first.body
  })
}

test "the new order outlasts a restart, and is what gets published" with scenarios {
  with_server(() => {
    office = open_office()
    [a, b, c] = office.accept_all(["A", "B", "C"])
    issue = office.draft(`{"pages":3}`)
    first = arrange(office, issue, [a, b, c])
    expect moved(office, issue, a, b).body == first.body
    expect moved(office, issue, c).body == first.body

    version = moved(office, issue, c, a).text_at("version")
    kill()
    start([])
    saved = office.reader.get(issue)
    expect contents(saved) == "1-1 C, 2-2 A, 3-3 B" and saved.text_at("version") == version
    expect is_conflict(office.publish(issue, first.text_at("version")), "changed")
    expect contents(office.publish(issue, version)) == "1-1 C, 2-2 A, 3-3 B"
    expect is_conflict(unmoved(office, issue, a), "published")
    expect is_conflict(office.editor.post("{issue}/move", `{}`), "published")
  })
}

test "who is asking comes first, then the issue's status, then the piece and its place"
    with scenarios {
  with_server(() => {
    (office, outsider) = (open_office(), sign_up("bo"))
    c = office.accept("C", 1, "2026-06-01")
    [a, b] = office.accept_all(["A", "B"])
    issue = office.draft(`{"pages":2}`)
    path = "{issue}/move"
    a_last = "\{\"piece\":\"{a}\"}"
    for body in [a_last, `{}`, `{`, ""] {
      expect outsider.post(path, body).status() == 404
      expect office.reader.post(path, body).status() == 403
      expect office.editor.post("{office.path}/issues/none/move", body).status() == 404
      expect is_conflict(office.editor.post(path, body), "not_proposed")
    }

    proposed = office.propose(issue)
    expect office.reader.post(path, a_last).status() == 403
    expect outsider.post(path, a_last).status() == 404
    expect is_bad(office.move(issue, c), "piece") and is_bad(office.move(issue, c, c), "piece")
    for body in [`{}`, "", `{"piece":null}`, `{"piece":1}`, "\{\"before\":\"{b}\"}"] {
      expect is_bad(office.editor.post(path, body), "piece")
    }

    for before in [c, a, ""] { expect is_bad(office.move(issue, a, before), "before") }

    // A misspelled `before` mustn't send the piece to the end.
    expect is_bad(office.editor.post(path, "\{\"piece\":\"{a}\",\"befor\":\"{b}\"}"), "befor")
    expect office.reader.get(issue).body == proposed.body
    expect office.reader.get("{office.path}/pieces?waiting=true").text_at("pieces.0.id") == c
  })
}

test "moves don't count as searches, and a new search replaces them" with scenarios {
  with_server(() => {
    office = open_office()
    _ = office.accept_all(["A", "B", "C"])
    issue = office.draft(`{"pages":3}`)
    (began, proposed) = (Clock.now(), office.propose(issue))
    var first = proposed.text_at("contents.0.piece.id")
    for _ in 0..40 {
      first = moved(office, issue, first).text_at("contents.0.piece.id")
    }

    expect office.reader.get(issue).body != proposed.body
    expect office.propose(issue).body == proposed.body and Clock.now() - began < 1m
  })
}

test "a move can't break a firm rule" with scenarios {
  with_server(() => {
    office = open_office()
    (_, _, c) = accept_two_by_pat(office)
    issue = office.draft(
      `{"pages":3,"rules":[{"name":"voices","firm":true,"type":"apart","pairs":"same_author"}]}`
    )
    id = office.propose(issue).text_at("id")
    refusal = unmoved(office, issue, c)
    expect is_conflict(refusal, "breaks_issue") and refusal.text_at("issue") == id
    expect refusal.int_at("broken.size") == 1 and refusal.text_at("broken.0.name") == "voices"
    expect refusal.json_at("pages_fit") == "true"
  })
}

fn is_misfit(reply: Reply) -> Bool {
  is_conflict(reply, "breaks_issue")
    and reply.json_at("broken") == "[]"
    and reply.json_at("pages_fit") == "false"
}

test "a move can't overrun the issue" with scenarios {
  with_server(() => {
    office = open_office()
    (a, f) = (office.accept("A", 1), office.accept("F", 2, facing: true))
    issue = office.draft(`{"pages":3}`)
    expect contents(office.propose(issue)) == "1-1 A, 2-3 F"
    expect is_misfit(unmoved(office, issue, f, a))
  })
}

test "a pinned piece can move in the running order, but never off its page" with scenarios {
  with_server(() => {
    office = open_office()
    [a, b, c] = office.accept_all(["A", "B", "C"])
    issue = office.draft(recipe_json(4, [(a, 2), (b, none)]))
    _ = arrange(office, issue, [b, c])
    expect contents(office.reader.get(issue)) == "1-1 blank, 2-2 A, 3-3 B, 4-4 C"
    expect contents(moved(office, issue, a, c)) == "1-1 B, 2-2 A, 3-3 C, 4-4 blank"
    expect is_misfit(unmoved(office, issue, a)) and is_misfit(unmoved(office, issue, c, b))
  })
}

test "a piece can move past a set, but no move splits or reorders one" with scenarios {
  with_server(() => {
    office = open_office()
    [a, b, c] = office.accept_all(["A", "B", "C"])
    _ = office.gather([a, b])
    issue = office.draft(`{"pages":3}`)
    first = arrange(office, issue, [c])
    expect moved(office, issue, a, b).body == first.body
    expect moved(office, issue, b, c).body == first.body
    for piece in [a, b] { expect is_conflict(unmoved(office, issue, piece), "in_set") }
    for (piece, before) in [(c, b), (b, a), (a, c)] {
      expect is_conflict(unmoved(office, issue, piece, before), "in_set")
    }

    expect contents(moved(office, issue, c, a)) == "1-1 C, 2-2 A, 3-3 B"
  })
}

test "when two editors move pieces at once, neither move is lost" with scenarios {
  with_server(() => {
    office = open_office()
    other = Office { ..office, editor: sign_up("bo") }
    expect office.appoint("bo", "editor").status() == 200
    [a, b, c, d] = office.accept_all(["A", "B", "C", "D"])
    issue = office.draft(`{"pages":4}`)
    _ = arrange(office, issue, [a, b, c, d])
    (ours, theirs) = simulate(
      only: [],
      () => tasks.all(() => office.move(issue, b, a), () => other.move(issue, c)),
    )

    expect ours.status() == 200 and theirs.status() == 200
    expect contents(office.reader.get(issue)) == "1-1 B, 2-2 A, 3-3 D, 4-4 C"
  })
}

test "whatever fails, a move can't slip into an issue as its version is published" with scenarios {
  set_time_limit(5m)
  with_server(() => {
    office = open_office()
    [a, b] = office.accept_all(["A", "B"])
    issue = office.draft(`{"pages":2}`)
    version = arrange(office, issue, [b]).text_at("version")
    (publishing, moving) =
      simulate(() => tasks.all(() => office.publish(issue, version), () => office.move(issue, a)))

    shown = office.reader.get(issue)
    is_published = shown.text_at("status") == "published"
    if publishing.end is :status(200) { expect is_published }
    if is_published { expect contents(shown) == "1-1 A, 2-2 B" }
    if moving.end is :status(200) { expect contents(shown) == "1-1 B, 2-2 A" }
  })
}
