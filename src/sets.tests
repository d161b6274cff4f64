import tasks
import server/scenarios { kill, start }
import ./layout { Line }
import ./piece { Pages }
import ./rule { Demand, Filter, Quota }
import ./samples { authors_apart, firmly, one_per_author, preferably }
import ./scenes {
  contents, is_bad, is_conflict, issue_body, Office, open_office, recipe_json, set_body, sign_up,
  with_server,
}

test "a set has 2 to 20 different pieces of its magazine, which are in no other set"
    with scenarios {
  with_server(() => {
    office = open_office()
    sets = "{office.path}/sets"
    ids = List.filled_by(21, number => office.accept("Poem {number}", 1))
    (a, b, c) = (ids[0], ids[1], ids[2])
    foreign = open_office("bo").accept("Stray", 1)
    slips: List<List<Text>> = [[], [a], ids, [a, a], [a, foreign], [a, ""], [a, "x".repeat(40_000)]]
    for slip in slips {
      expect is_bad(office.editor.post(sets, set_body(slip)), "pieces")
    }

    expect is_bad(office.editor.post(sets, set_body([a, b], " ")), "title")

    made = office.editor.post(sets, set_body([a, b]))
    expect made.status() == 201 and made.text_at("title") == "Two Poems"
    expect made.json_at("pieces") == json.encode(ids[..2])
    set = "{sets}/{made.text_at("id")}"
    expect office.reader.get(set).body == made.body
    expect is_conflict(office.editor.post(sets, set_body([b, c])), "in_set")
    expect is_bad(office.editor.post(sets, set_body([b, foreign])), "pieces")

    for slip in slips {
      expect is_bad(office.editor.put(set, set_body(slip)), "pieces")
    }

    expect office.editor.put(set, set_body(ids[..20])).status() == 200
    replaced = office.editor.put(set, set_body([b, a, c]))
    expect replaced.status() == 200 and replaced.text_at("pieces.0") == b
    kill()
    start([])
    expect office.reader.get(set).body == replaced.body
  })
}

test "readers see sets, a page at a time, and outsiders don't" with scenarios {
  with_server(() => {
    (office, outsider) = (open_office(), sign_up("bo"))
    sets = "{office.path}/sets"
    [a, b, c, d] = office.accept_all(["A", "B", "C", "D"])
    set = office.gather([a, b])
    _ = office.gather([c, d], "Two More")

    first = office.reader.get("{sets}?limit=1")
    expect first.json_at("sets") == "[{office.reader.get(set).body}]"
    rest = office.reader.get("{sets}?from={first.text_at("next")}")
    expect rest.int_at("sets.size") == 1 and rest.text_at("sets.0.title") == "Two More"

    for path in [sets, set] { expect outsider.get(path).status() == 404 }
    for (client, status) in [(office.reader, 403), (outsider, 404)] {
      expect client.delete(set).status() == status
      for body in [set_body([b, a]), set_body([])] {
        expect client.post(sets, body).status() == status
        expect client.put(set, body).status() == status
      }
    }
  })
}

test "a piece shows its set, and can't be deleted until that's dissolved" with scenarios {
  with_server(() => {
    office = open_office()
    [a, b] = office.accept_all(["A", "B"])
    set = office.gather([a, b])
    piece = "{office.path}/pieces/{each(a, b)}"
    shown = office.reader.get(piece)
    expect set == "{office.path}/sets/{shown.text_at("set.id")}"
    expect shown.text_at("set.title") == "Two Poems"
    expect is_conflict(office.editor.delete(piece), "in_set")

    expect office.editor.delete(set).status() == 204
    expect office.editor.get(set).status() == 404 and office.editor.delete(set).status() == 404
    expect office.editor.put(set, set_body([a, b])).status() == 404
    expect not office.reader.get(piece).body.contains(`"set"`)
    expect office.editor.delete(piece).status() == 204
  })
}

test "a set is refused for another set, then a published piece, then a held one" with scenarios {
  with_server(() => {
    office = open_office()
    [printed, held, a, b, c] = office.accept_all(["Printed", "Held", "A", "B", "C"])
    issue = office.draft(`{"pages":1}`)
    expect office.publish(issue, office.propose(issue).text_at("version")).status() == 200
    _ = office.draft(recipe_json(1, [(held, none)]))
    _ = office.gather([a, b])
    for (body, code) in [
      (set_body([held, printed, a]), "in_set"),
      (set_body([held, printed]), "published"),
      (set_body([c, held]), "piece_held"),
    ] {
      expect is_conflict(office.editor.post("{office.path}/sets", body), code)
    }
  })
}

test "whatever fails, a piece that two sets and a deletion race for goes to just one"
    with scenarios {
  set_time_limit(5m)
  with_server(() => {
    office = open_office()
    [a, b, c] = office.accept_all(["A", "B", "C"])
    (sets, piece) = ("{office.path}/sets", "{office.path}/pieces/{a}")
    replies = simulate(() => tasks.map_index(3, i => match i {
      0 => office.editor.post(sets, set_body([a, b]))
      1 => office.editor.post(sets, set_body([c, a]))
      else => office.editor.delete(piece)
    }))

    deletions = if office.reader.get(piece).status() == 404 { 1 } else { 0 }
    done = office.reader.get(sets).int_at("sets.size") + deletions
    expect replies.count(reply => reply.end is :status(201 | 204)) <= done <= 1
  })
}

// ## Sets in issues

data Proposal is Json { contents: List<Line> }

// Proposes an issue, and deletes it again.
fn try_recipe(office: Office, recipe: Str) -> scenarios.Reply {
  issue = office.draft(recipe)
  proposed = office.propose(issue)
  expect office.editor.delete(issue).status() == 204
  proposed
}

test "a set goes in whole when its oldest piece would, or else is passed over" with scenarios {
  with_server(() => {
    office = open_office()
    [a, _, _, d] = office.accept_all(["A", "B", "C", "D"])
    set = office.gather([d, a])
    expect contents(try_recipe(office, `{"pages":1}`)) == "1-1 B"

    proposed = office.propose(office.draft(`{"pages":3}`))
    expect contents(proposed) is "1-1 B, 2-2 D, 3-3 A" | "1-1 D, 2-2 A, 3-3 B"
    expect office.waiting() == "C"
    for piece in json.decode<Proposal>(proposed.body).contents.filter_map(line => line.piece) {
      shown = piece.set.map(label => "{office.path}/sets/{label.id} {label.title}")
      expect shown == if piece.title == "B" { none } else { some("{set} Two Poems") }
    }
  })
}

test "one piece per author admits a poet's set, but not another of their pieces" with scenarios {
  with_server(() => {
    office = open_office()
    (a, b) = (office.accept("A", 1, author: "Pat"), office.accept("B", 1, author: "Pat"))
    c = office.accept("C", 1, author: "Pat")
    _ = office.accept("D", 1, author: "Bo")
    _ = office.gather([a, b])
    expect contents(try_recipe(office, recipe_json(3, rules: [
      firmly(one_per_author),
    ]))) is "1-1 A, 2-2 B, 3-3 D" | "1-1 D, 2-2 A, 3-3 B"
    one_piece = recipe_json(3, rules: [firmly(:quota(Quota { at_most: 1 }))])
    expect contents(try_recipe(office, one_piece)) == "1-1 C, 2-3 blank"

    cases: List<(List<(Text, Pages?)>, Demand, List<(Text, Text)>)> = [
      ([(a, 1), (c, 3)], one_per_author, [(b, c)]),
      ([(c, 1), (a, 2)], one_per_author, [(c, a), (c, b)]),
      ([(c, 1), (a, 2)], authors_apart, [(c, a)]),
    ]
    for (pins, demand, too_close) in cases {
      proposed = try_recipe(office, recipe_json(3, pins, [preferably(demand)]))
      expect proposed.int_at("unmet.0.misses") == too_close.size
      expect proposed.json_at("unmet.0.too_close") == json.encode(too_close)

      refusal = try_recipe(office, recipe_json(3, pins, [firmly(demand)]))
      expect refusal.json_at("broken.0.too_close") == json.encode(too_close)
    }
  })
}

test "a filter that names a piece of a set counts that piece alone" with scenarios {
  with_server(() => {
    office = open_office()
    [_, b, c] = office.accept_all(["A", "B", "C"])
    _ = office.gather([b, c])
    just_c = firmly(:quota(Quota { of: Filter { piece: c }, at_least: 1, at_most: 1 }))
    proposed = office.propose(office.draft(recipe_json(2, rules: [just_c])))
    expect contents(proposed) == "1-1 B, 2-2 C" and proposed.json_at("unmet") == "[]"
    expect office.waiting() == "A"
  })
}

test "a pin holds all of a set, and the blank page inside it" with scenarios {
  with_server(() => {
    office = open_office()
    [a, _, c] = office.accept_all(["A", "B", "C"])
    f = office.accept("F", 2, facing: true)
    _ = office.gather([a, f])
    (issue, piece) = (office.draft(recipe_json(5, [(a, 2)])), "{office.path}/pieces/{f}")
    expect issue.ends_with(office.reader.get(piece).text_at("issue")) and office.waiting() == "B C"
    expect contents(office.propose(issue)) == "1-1 B, 2-2 A, 3-3 blank, 4-5 F"
    expect office.editor.delete("{issue}/proposal").status() == 204
    expect issue.ends_with(office.reader.get(piece).text_at("issue")) and office.waiting() == "B C"
    expect is_conflict(office.editor.delete(piece), "piece_held")

    for recipe in [
      recipe_json(5, [(a, 2), (c, 3)]),
      recipe_json(4, [(a, 2)]),
      recipe_json(5, [(f, none)]),
      recipe_json(9, [(a, 1), (f, none)]),
    ] {
      expect is_bad(office.editor.put(issue, issue_body(recipe)), "recipe.pins")
    }

    rival = issue_body(recipe_json(5, [(each(a, f), none)]))
    expect is_conflict(office.editor.post("{office.path}/issues", rival), "piece_held")
  })
}

test "a pinned set's later piece can't outgrow its room, or go in another issue" with scenarios {
  with_server(() => {
    office = open_office()
    [a, b, c, _] = office.accept_all(["A", "B", "C", "D"])
    _ = office.gather([a, b])
    issue = office.draft(recipe_json(4, [(a, 1), (c, 3)]))
    refusal = office.editor.patch("{office.path}/pieces/{b}", `{"pages":2}`)
    expect is_conflict(refusal, "breaks_issue") and issue.ends_with(refusal.text_at("issue"))
    expect refusal.json_at("broken") == "[]" and refusal.json_at("pages_fit") == "false"
    expect contents(office.propose(office.draft(`{"pages":4}`))) == "1-1 D, 2-4 blank"

    expect office.editor.delete(issue).status() == 204 and office.waiting() == "A B C"
    too_short = issue_body(recipe_json(1, [(a, none)]))
    expect is_bad(office.editor.post("{office.path}/issues", too_short), "recipe.pins")
  })
}

test "a proposed set can only be renamed, and a published one never changes" with scenarios {
  with_server(() => {
    office = open_office()
    [a, b, c, d] = office.accept_all(["A", "B", "C", "D"])
    set = office.gather([a, b])
    issue = office.draft(`{"pages":3}`)
    seen = office.propose(issue)
    expect contents(seen) is "1-1 A, 2-2 B, 3-3 C" | "1-1 C, 2-2 A, 3-3 B"

    renamed = office.editor.put(set, set_body([a, b], "Diptych"))
    expect renamed.status() == 200
    expect office.reader.get(issue).json_at("contents")
      == seen.json_at("contents").replace("Two Poems", "Diptych")
    expect is_conflict(office.publish(issue, seen.text_at("version")), "changed")

    for code in ["piece_held", "published"] {
      if code == "published" {
        expect office.editor.post("{issue}/publish", "").status() == 200
      }

      expect is_conflict(office.editor.put(set, set_body([b, a], "Diptych")), code)
      expect is_conflict(office.editor.delete(set), code)
      expect is_conflict(office.editor.put(set, set_body([c, d])), code)
      expect is_conflict(office.editor.post("{office.path}/sets", set_body([c, d])), code)
    }

    expect is_conflict(office.editor.put(set, set_body([a, b])), "published")
    expect office.editor.put(set, set_body([a, b], "Diptych")).status() == 200
    published = office.reader.get(issue).body
    expect published.count("Diptych") == 2
    kill()
    start([])
    expect office.reader.get(set).body == renamed.body
      and office.reader.get(issue).body == published
  })
}

fn set_from(page: Int) -> Text {
  "{page}-{page} A, {page + 1}-{page + 1} B, {page + 2}-{page + 2} C"
}

fn story_from(page: Int) -> Text { "{page}-{page + 4} S" }

test "the oldest sets and stories alternate to fill an issue" with scenarios {
  set_time_limit(120s)
  with_server(() => {
    office = open_office()
    office.define_fields()
    for number in 0..30 {
      // The 12 oldest of each have capitals for titles.
      poems = office.accept_all(if number < 12 { ["A", "B", "C"] } else { ["a", "b", "c"] })
      for id in poems { expect office.describe(id, "form", ["poem"]).status() == 200 }
      _ = office.gather(poems)
      story = office.accept(if number < 12 { "S" } else { "s" }, 5)
      expect office.describe(story, "form", ["story"]).status() == 200
    }

    proposed = office.propose(office.draft("""
      \{"pages":96,"rules":[\{"name":"full","firm":true,"type":"blank_pages","at_most":0},
      \{"name":"forms","firm":true,"type":"apart","pairs":\{"same_value":"form"}}]}
      """))
    sets_first = List.filled_by(12, at => "{set_from(8 * at + 1)}, {story_from(8 * at + 4)}")
    stories_first = List.filled_by(12, at => "{story_from(8 * at + 1)}, {set_from(8 * at + 6)}")
    expect [sets_first.join(", "), stories_first.join(", ")].has(contents(proposed))
  })
}

test "a set that's made or changed during a search is never split by it" with scenarios {
  with_server(() => {
    office = open_office()
    [a, b, c, d] = office.accept_all(["A", "B", "C", "D"])
    set = office.gather([a, b])
    issue = office.draft(`{"pages":3}`)
    change = each("make", "grow", "reverse", "dissolve")
    (proposed, changed) = simulate(
      only: [],
      () => tasks.all(
        () => office.propose(issue),
        () => match change {
          "make" => office.editor.post("{office.path}/sets", set_body([c, d]))
          "grow" => office.editor.put(set, set_body([a, b, d]))
          "reverse" => office.editor.put(set, set_body([b, a]))
          else => office.editor.delete(set)
        },
      ),
    )

    if changed.status() == 409 {
      expect is_conflict(changed, "piece_held")
      expect contents(proposed) is "1-1 A, 2-2 B, 3-3 C" | "1-1 C, 2-2 A, 3-3 B"
    } else if proposed.status() == 409 {
      expect is_conflict(proposed, "changed") and office.waiting() == "A B C D"
    } else {
      expect match change {
        "make" => contents(proposed) == "1-1 A, 2-2 B, 3-3 blank"
        "grow" => contents(proposed) == "1-1 A, 2-2 B, 3-3 D"
        "reverse" => contents(proposed) is "1-1 B, 2-2 A, 3-3 C" | "1-1 C, 2-2 B, 3-3 A"
        else => office.waiting() == "D" and not proposed.body.contains(`"set"`)
      }
    }
  })
}
