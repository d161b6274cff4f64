import tasks
import server/scenarios { kill, start }
import ./scenes { Office, open_office, pinning, set_body, sign_up, with_server }

// Accepts one-page pieces with these titles, in this order, and returns their ids by title.
fn accept_all(office: Office, titles: Str) -> Map<Text, Text> {
  Map.of_pairs(titles.words().map(title => (Text(title), office.accept(title, 1))))
}

fn is_conflict(reply: scenarios.Reply, code: Str) -> Bool {
  reply.status() == 409 and reply.text_at("error") == code
}

fn is_bad(reply: scenarios.Reply, field: Str) -> Bool {
  reply.status() == 400 and reply.text_at("field") == field
}

test "a set has 2 to 20 different pieces of its magazine, which are in no other set"
    with scenarios {
  with_server(() => {
    office = open_office()
    sets = "{office.path}/sets"
    ids = List.filled_by(21, number => office.accept("Poem {number}", 1))
    (a, b, c) = (ids[0], ids[1], ids[2])
    foreign = open_office("bo").accept("Stray", 1)
    slips: List<List<Text>> = [[], [a], ids, [a, a], [a, foreign], [a, ""], [a, "x".repeat(40_000)]]
    for slip in slips {
      expect is_bad(office.editor.post(sets, set_body(slip)), "pieces")
    }

    expect is_bad(office.editor.post(sets, set_body([a, b], " ")), "title")

    made = office.editor.post(sets, set_body([a, b]))
    expect made.status() == 201 and made.text_at("title") == "Two Poems"
    expect made.json_at("pieces") == json.encode(ids[..2])
    set = "{sets}/{made.text_at("id")}"
    expect office.reader.get(set).body == made.body
    expect is_conflict(office.editor.post(sets, set_body([b, c])), "in_set")
    expect is_bad(office.editor.post(sets, set_body([b, foreign])), "pieces")

    for slip in slips {
      expect is_bad(office.editor.put(set, set_body(slip)), "pieces")
    }

    expect office.editor.put(set, set_body(ids[..20])).status() == 200
    replaced = office.editor.put(set, set_body([b, a, c]))
    expect replaced.status() == 200 and replaced.text_at("pieces.0") == b
    kill()
    start([])
    expect office.reader.get(set).body == replaced.body
  })
}

test "readers see sets, a page at a time, and outsiders don't" with scenarios {
  with_server(() => {
    (office, outsider) = (open_office(), sign_up("bo"))
    sets = "{office.path}/sets"
    ids = accept_all(office, "A B C D")
    set = office.gather([ids["A"], ids["B"]])
    _ = office.gather([ids["C"], ids["D"]], "Two More")

    first = office.reader.get("{sets}?limit=1")
    expect first.json_at("sets") == "[{office.reader.get(set).body}]"
    rest = office.reader.get("{sets}?from={first.text_at("next")}")
    expect rest.int_at("sets.size") == 1 and rest.text_at("sets.0.title") == "Two More"

    for path in [sets, set] { expect outsider.get(path).status() == 404 }
    for (client, status) in [(office.reader, 403), (outsider, 404)] {
      expect client.delete(set).status() == status
      for body in [set_body([ids["B"], ids["A"]]), set_body([])] {
        expect client.post(sets, body).status() == status
        expect client.put(set, body).status() == status
      }
    }
  })
}

test "a piece shows its set, and can't be deleted until that's dissolved" with scenarios {
  with_server(() => {
    office = open_office()
    ids = accept_all(office, "A B")
    set = office.gather(ids.values())
    piece = "{office.path}/pieces/{ids[each("A", "B")]}"
    shown = office.reader.get(piece)
    expect set == "{office.path}/sets/{shown.text_at("set.id")}"
    expect shown.text_at("set.title") == "Two Poems"
    expect is_conflict(office.editor.delete(piece), "in_set")

    expect office.editor.delete(set).status() == 204
    expect office.editor.get(set).status() == 404 and office.editor.delete(set).status() == 404
    expect office.editor.put(set, set_body(ids.values())).status() == 404
    expect not office.reader.get(piece).body.contains(`"set"`)
    expect office.editor.delete(piece).status() == 204
  })
}

test "a set is refused for another set, then a published piece, then a held one" with scenarios {
  with_server(() => {
    office = open_office()
    ids = accept_all(office, "Printed Held A B C")
    issue = office.draft(`{"pages":1}`)
    expect office.publish(issue, office.propose(issue).text_at("version")).status() == 200
    _ = office.draft(pinning(1, [(ids["Held"], none)]))
    _ = office.gather([ids["A"], ids["B"]])
    for (titles, code) in [
      ("Held Printed A", "in_set"),
      ("Held Printed", "published"),
      ("C Held", "piece_held"),
    ] {
      body = set_body(titles.words().map(title => ids[title]))
      expect is_conflict(office.editor.post("{office.path}/sets", body), code)
    }
  })
}

test "whatever fails, a piece that two sets and a deletion race for goes to just one"
    with scenarios {
  set_time_limit(5m)
  with_server(() => {
    office = open_office()
    ids = accept_all(office, "A B C")
    (sets, piece) = ("{office.path}/sets", "{office.path}/pieces/{ids["A"]}")
    replies = simulate(() => tasks.map_index(3, i => match i {
      0 => office.editor.post(sets, set_body([ids["A"], ids["B"]]))
      1 => office.editor.post(sets, set_body([ids["C"], ids["A"]]))
      else => office.editor.delete(piece)
    }))

    deletions = if office.reader.get(piece).status() == 404 { 1 } else { 0 }
    done = office.reader.get(sets).int_at("sets.size") + deletions
    expect replies.count(reply => reply.end is :status(201 | 204)) <= done <= 1
  })
}
