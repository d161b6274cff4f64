import tasks
import server/scenarios { kill, start }
import ./layout { Line }
import ./piece { Pages }
import ./scenes {
  is_bad, is_conflict, issue_body, Office, open_office, pinning, set_body, sign_up, with_server,
}

// Accepts one-page pieces with these titles, in this order, and returns their ids by title.
fn accept_all(office: Office, titles: Str) -> Map<Text, Text> {
  Map.of_pairs(titles.words().map(title => (Text(title), office.accept(title, 1))))
}

test "a set has 2 to 20 different pieces of its magazine, which are in no other set"
    with scenarios {
  with_server(() => {
    office = open_office()
    sets = "{office.path}/sets"
    ids = List.filled_by(21, number => office.accept("Poem {number}", 1))
    (a, b, c) = (ids[0], ids[1], ids[2])
    foreign = open_office("bo").accept("Stray", 1)
    slips: List<List<Text>> = [[], [a], ids, [a, a], [a, foreign], [a, ""], [a, "x".repeat(40_000)]]
    for slip in slips {
      expect is_bad(office.editor.post(sets, set_body(slip)), "pieces")
    }

    expect is_bad(office.editor.post(sets, set_body([a, b], " ")), "title")

    made = office.editor.post(sets, set_body([a, b]))
    expect made.status() == 201 and made.text_at("title") == "Two Poems"
    expect made.json_at("pieces") == json.encode(ids[..2])
    set = "{sets}/{made.text_at("id")}"
    expect office.reader.get(set).body == made.body
    expect is_conflict(office.editor.post(sets, set_body([b, c])), "in_set")
    expect is_bad(office.editor.post(sets, set_body([b, foreign])), "pieces")

    for slip in slips {
      expect is_bad(office.editor.put(set, set_body(slip)), "pieces")
    }

    expect office.editor.put(set, set_body(ids[..20])).status() == 200
    replaced = office.editor.put(set, set_body([b, a, c]))
    expect replaced.status() == 200 and replaced.text_at("pieces.0") == b
    kill()
    start([])
    expect office.reader.get(set).body == replaced.body
  })
}

test "readers see sets, a page at a time, and outsiders don't" with scenarios {
  with_server(() => {
    (office, outsider) = (open_office(), sign_up("bo"))
    sets = "{office.path}/sets"
    ids = accept_all(office, "A B C D")
    set = office.gather([ids["A"], ids["B"]])
    _ = office.gather([ids["C"], ids["D"]], "Two More")

    first = office.reader.get("{sets}?limit=1")
    expect first.json_at("sets") == "[{office.reader.get(set).body}]"
    rest = office.reader.get("{sets}?from={first.text_at("next")}")
    expect rest.int_at("sets.size") == 1 and rest.text_at("sets.0.title") == "Two More"

    for path in [sets, set] { expect outsider.get(path).status() == 404 }
    for (client, status) in [(office.reader, 403), (outsider, 404)] {
      expect client.delete(set).status() == status
      for body in [set_body([ids["B"], ids["A"]]), set_body([])] {
        expect client.post(sets, body).status() == status
        expect client.put(set, body).status() == status
      }
    }
  })
}

test "a piece shows its set, and can't be deleted until that's dissolved" with scenarios {
  with_server(() => {
    office = open_office()
    ids = accept_all(office, "A B")
    set = office.gather(ids.values())
    piece = "{office.path}/pieces/{ids[each("A", "B")]}"
    shown = office.reader.get(piece)
    expect set == "{office.path}/sets/{shown.text_at("set.id")}"
    expect shown.text_at("set.title") == "Two Poems"
    expect is_conflict(office.editor.delete(piece), "in_set")

    expect office.editor.delete(set).status() == 204
    expect office.editor.get(set).status() == 404 and office.editor.delete(set).status() == 404
    expect office.editor.put(set, set_body(ids.values())).status() == 404
    expect not office.reader.get(piece).body.contains(`"set"`)
    expect office.editor.delete(piece).status() == 204
  })
}

test "a set is refused for another set, then a published piece, then a held one" with scenarios {
  with_server(() => {
    office = open_office()
    ids = accept_all(office, "Printed Held A B C")
    issue = office.draft(`{"pages":1}`)
    expect office.publish(issue, office.propose(issue).text_at("version")).status() == 200
    _ = office.draft(pinning(1, [(ids["Held"], none)]))
    _ = office.gather([ids["A"], ids["B"]])
    for (titles, code) in [
      ("Held Printed A", "in_set"),
      ("Held Printed", "published"),
      ("C Held", "piece_held"),
    ] {
      body = set_body(titles.words().map(title => ids[title]))
      expect is_conflict(office.editor.post("{office.path}/sets", body), code)
    }
  })
}

test "whatever fails, a piece that two sets and a deletion race for goes to just one"
    with scenarios {
  set_time_limit(5m)
  with_server(() => {
    office = open_office()
    ids = accept_all(office, "A B C")
    (sets, piece) = ("{office.path}/sets", "{office.path}/pieces/{ids["A"]}")
    replies = simulate(() => tasks.map_index(3, i => match i {
      0 => office.editor.post(sets, set_body([ids["A"], ids["B"]]))
      1 => office.editor.post(sets, set_body([ids["C"], ids["A"]]))
      else => office.editor.delete(piece)
    }))

    deletions = if office.reader.get(piece).status() == 404 { 1 } else { 0 }
    done = office.reader.get(sets).int_at("sets.size") + deletions
    expect replies.count(reply => reply.end is :status(201 | 204)) <= done <= 1
  })
}

// ## Sets in issues

data Proposal is Json { contents: List<Line> }

// The title on each page, or a dot for a blank one.
fn pages_in(reply: scenarios.Reply) -> Text {
  lines = json.decode<Proposal>(reply.body).contents
  lines
    .map(line => (line.piece?.title else ".").repeat(line.last_page - line.first_page + 1))
    .join("")
}

// Proposes an issue, and deletes it again.
fn try_recipe(office: Office, recipe: Str) -> scenarios.Reply {
  issue = office.draft(recipe)
  proposed = office.propose(issue)
  expect office.editor.delete(issue).status() == 204
  proposed
}

fn waiting(office: Office) -> Text {
  drawer = office.reader.get("{office.path}/pieces?waiting=true")
  List.filled_by(drawer.int_at("pieces.size"), at => drawer.text_at("pieces.{at}.title")).join("")
}

test "a set goes in whole when its oldest piece would, or else is passed over" with scenarios {
  with_server(() => {
    office = open_office()
    ids = accept_all(office, "A B C D")
    set = office.gather([ids["D"], ids["A"]])
    expect pages_in(try_recipe(office, `{"pages":1}`)) == "B"

    proposed = office.propose(office.draft(`{"pages":3}`))
    expect pages_in(proposed) is "BDA" | "DAB"
    expect waiting(office) == "C"
    for piece in json.decode<Proposal>(proposed.body).contents.filter_map(line => line.piece) {
      shown = piece.set.map(label => "{office.path}/sets/{label.id} {label.title}")
      expect shown == if piece.title == "B" { none } else { some("{set} Two Poems") }
    }
  })
}

fn three_pages(pins: List<(Text, Pages?)>, firm: Bool, demand: Str) -> Text {
  pinning(3, pins).trim_suffix("}") + `,"rules":[{"name":"One each","firm":` + "{firm},{demand}}]}"
}

test "one piece per author admits a poet's set, but not another of their pieces" with scenarios {
  with_server(() => {
    office = open_office()
    (a, b) = (office.accept("A", 1, author: "Pat"), office.accept("B", 1, author: "Pat"))
    c = office.accept("C", 1, author: "Pat")
    _ = office.accept("D", 1, author: "Bo")
    _ = office.gather([a, b])
    adjacent = `"type":"apart","pairs":"same_author"`
    anywhere = adjacent + `,"distance":"whole_issue"`
    expect pages_in(try_recipe(office, three_pages([], true, anywhere))) is "ABD" | "DAB"
    expect pages_in(try_recipe(office, three_pages([], true, `"type":"quota","at_most":1`)))
      == "C.."

    cases: List<(Text, List<(Text, Text)>)> = [
      (three_pages([(a, 1), (c, 3)], false, anywhere), [(b, c)]),
      (three_pages([(c, 1), (a, 2)], false, anywhere), [(c, a), (c, b)]),
      (three_pages([(c, 1), (a, 2)], false, adjacent), [(c, a)]),
    ]
    for (recipe, too_close) in cases {
      proposed = try_recipe(office, recipe)
      expect proposed.int_at("unmet.0.misses") == too_close.size
      expect proposed.json_at("unmet.0.too_close") == json.encode(too_close)

      refusal = try_recipe(office, recipe.replace("false", "true"))
      expect refusal.json_at("broken.0.too_close") == json.encode(too_close)
    }
  })
}

test "a pin holds all of a set, and the blank page inside it" with scenarios {
  with_server(() => {
    office = open_office()
    ids = accept_all(office, "A B C")
    (a, f) = (ids["A"], office.accept("F", 2, facing: true))
    _ = office.gather([a, f])
    (issue, piece) = (office.draft(pinning(5, [(a, 2)])), "{office.path}/pieces/{f}")
    expect issue.ends_with(office.reader.get(piece).text_at("issue")) and waiting(office) == "BC"
    expect pages_in(office.propose(issue)) == "BA.FF"
    expect office.editor.delete("{issue}/proposal").status() == 204
    expect issue.ends_with(office.reader.get(piece).text_at("issue")) and waiting(office) == "BC"
    expect is_conflict(office.editor.delete(piece), "piece_held")

    for recipe in [
      pinning(5, [(a, 2), (ids["C"], 3)]),
      pinning(4, [(a, 2)]),
      pinning(5, [(f, none)]),
      pinning(9, [(a, 1), (f, none)]),
    ] {
      expect is_bad(office.editor.put(issue, issue_body(recipe)), "recipe.pins")
    }

    rival = issue_body(pinning(5, [(each(a, f), none)]))
    expect is_conflict(office.editor.post("{office.path}/issues", rival), "piece_held")
  })
}

test "a pinned set's later piece can't outgrow its room, or go in another issue" with scenarios {
  with_server(() => {
    office = open_office()
    ids = accept_all(office, "A B C D")
    _ = office.gather([ids["A"], ids["B"]])
    issue = office.draft(pinning(4, [(ids["A"], 1), (ids["C"], 3)]))
    refusal = office.editor.patch("{office.path}/pieces/{ids["B"]}", `{"pages":2}`)
    expect is_conflict(refusal, "breaks_issue") and issue.ends_with(refusal.text_at("issue"))
    expect refusal.json_at("broken") == "[]" and refusal.json_at("pages_fit") == "false"
    expect pages_in(office.propose(office.draft(`{"pages":4}`))) == "D..."

    expect office.editor.delete(issue).status() == 204 and waiting(office) == "ABC"
    too_short = issue_body(pinning(1, [(ids["A"], none)]))
    expect is_bad(office.editor.post("{office.path}/issues", too_short), "recipe.pins")
  })
}

test "a proposed set can only be renamed, and a published one never changes" with scenarios {
  with_server(() => {
    office = open_office()
    ids = accept_all(office, "A B C D").values()
    set = office.gather(ids[..2])
    issue = office.draft(`{"pages":3}`)
    seen = office.propose(issue)
    expect pages_in(seen) is "ABC" | "CAB"

    renamed = office.editor.put(set, set_body(ids[..2], "Diptych"))
    expect renamed.status() == 200
    expect office.reader.get(issue).json_at("contents")
      == seen.json_at("contents").replace("Two Poems", "Diptych")
    expect is_conflict(office.publish(issue, seen.text_at("version")), "changed")

    for code in ["piece_held", "published"] {
      if code == "published" {
        expect office.editor.post("{issue}/publish", "").status() == 200
      }

      expect is_conflict(office.editor.put(set, set_body(ids[..2].reversed(), "Diptych")), code)
      expect is_conflict(office.editor.delete(set), code)
      expect is_conflict(office.editor.put(set, set_body(ids[2..])), code)
      expect is_conflict(office.editor.post("{office.path}/sets", set_body(ids[2..])), code)
    }

    expect is_conflict(office.editor.put(set, set_body(ids[..2])), "published")
    expect office.editor.put(set, set_body(ids[..2], "Diptych")).status() == 200
    published = office.reader.get(issue).body
    expect published.count("Diptych") == 2
    kill()
    start([])
    expect office.reader.get(set).body == renamed.body
      and office.reader.get(issue).body == published
  })
}

test "the oldest sets and stories alternate to fill an issue" with scenarios {
  set_time_limit(120s)
  with_server(() => {
    office = open_office()
    office.define_fields()
    for number in 0..30 {
      // The 12 oldest of each have capitals for titles.
      poems = accept_all(office, if number < 12 { "A B C" } else { "a b c" }).values()
      for id in poems { expect office.describe(id, "form", ["poem"]).status() == 200 }
      _ = office.gather(poems)
      story = office.accept(if number < 12 { "S" } else { "s" }, 5)
      expect office.describe(story, "form", ["story"]).status() == 200
    }

    pages = pages_in(office.propose(office.draft("""
      \{"pages":96,"rules":[\{"name":"full","firm":true,"type":"blank_pages","at_most":0},
      \{"name":"forms","firm":true,"type":"apart","pairs":\{"same_value":"form"}}]}
      """)))
    expect pages == "ABCSSSSS".repeat(12) or pages == "SSSSSABC".repeat(12)
  })
}

test "a set that's made or changed during a search is never split by it" with scenarios {
  with_server(() => {
    office = open_office()
    ids = accept_all(office, "A B C D").values()
    set = office.gather(ids[..2])
    issue = office.draft(`{"pages":3}`)
    change = each("make", "grow", "reverse", "dissolve")
    (proposed, changed) = simulate(
      only: [],
      () => tasks.all(
        () => office.propose(issue),
        () => match change {
          "make" => office.editor.post("{office.path}/sets", set_body(ids[2..]))
          "grow" => office.editor.put(set, set_body([ids[0], ids[1], ids[3]]))
          "reverse" => office.editor.put(set, set_body([ids[1], ids[0]]))
          else => office.editor.delete(set)
        },
      ),
    )

    if changed.status() == 409 {
      expect is_conflict(changed, "piece_held") and pages_in(proposed) is "ABC" | "CAB"
    } else if proposed.status() == 409 {
      expect is_conflict(proposed, "changed") and waiting(office) == "ABCD"
    } else {
      expect match change {
        "make" => pages_in(proposed) == "AB."
        "grow" => pages_in(proposed) == "ABD"
        "reverse" => pages_in(proposed) is "BAC" | "CBA"
        else => waiting(office) == "D" and not proposed.body.contains(`"set"`)
      }
    }
  })
}
