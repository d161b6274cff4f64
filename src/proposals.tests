import tasks
import server/scenarios { kill, set_disk_fault, start }
import ./recipe { Rule }
import ./rule { Filter, Quota }
import ./samples { firmly, full, preferably }
import ./scenes {
  contents, is_conflict, issue_body, open_office, recipe_json, sign_up, with_server,
}

test "a proposal fits around its pins, favors the oldest work and outlasts a crash" with scenarios {
  with_server(() => {
    office = open_office()
    _ = office.accept("New tale", 3, "2026-09-01")
    _ = office.accept("Old tale", 3, "2024-02-29")
    _ = office.accept("Spread", 2, "2025-01-01", facing: true)
    issue = office.draft(recipe_json(7, [(office.accept("Letter", 1, "9999-12-31"), 4)]))
    expect office.reader.post("{issue}/proposal", "").status() == 403

    expect contents(office.propose(issue)) is "1-1 blank, 2-3 Spread, 4-4 Letter, 5-7 Old tale"
      | "1-3 Old tale, 4-4 Letter, 5-5 blank, 6-7 Spread"
    before = office.reader.get(issue).body
    kill()
    start([])
    expect office.reader.get(issue).body == before
      and office.reader.get(issue).text_at("status") == "proposed"
  })
}

// The titles in a two-page issue with one piece by each author, if C is the newest and is by Bo.
fn one_each(author_of_a: Str, author_of_b: Str) -> List<Text> {
  office = open_office()
  _ = office.accept("A", 1, author: author_of_a)
  b = office.accept("B", 1, author: author_of_b)
  _ = office.accept("C", 1, author: "Bo")
  expect office.reader.get("{office.path}/pieces/{b}").text_at("author") == author_of_b

  proposed = office.propose(office.draft("""
    \{"pages":2,"rules":[
    \{"name":"One each","firm":true,"type":"apart","pairs":"same_author","distance":"whole_issue"}]}
    """))
  List.filled_by(2, at => proposed.text_at("contents.{at}.piece.title")).sorted()
}

test "one poet is one author, however the spaces and apostrophes were typed" with scenarios {
  (a, b) =
    each(("Pat O'Neil", "pat  O\u{2019}Neil"), ("Ann Lee", "Ann\u{a0}Lee"), ("Ann Lee", "Ann\tLee"))
  with_server(() => { expect one_each(a, b) == ["A", "C"] })
}

test "a name that lacks a space or an apostrophe is another author's" with scenarios {
  (a, b) = each(("Pat O'Neil", "Pat ONeil"), ("Ann Lee", "AnnLee"))
  with_server(() => { expect one_each(a, b) == ["A", "B"] })
}

const no_dark_work = """
  \{"pages":2,"rules":[
  \{"name":"nothing dark","firm":true,"type":"quota","of":\{"fields":\{"mood":"dark"}},"at_most":0},
  \{"name":"an essay","firm":false,"type":"quota","of":\{"fields":\{"form":"essay"}},"at_least":1}]}
  """

test "unmet preferences are named, and no later edit can break a firm rule" with scenarios {
  with_server(() => {
    office = open_office()
    office.define_fields()
    (dirge, ode) = (office.accept("Dirge", 2, "2020-01-01"), office.accept("Ode", 2))
    expect office.describe(dirge, "mood", ["dark"]).status() == 200
    issue = office.draft(no_dark_work)
    proposed = office.propose(issue)
    expect contents(proposed) == "1-2 Ode"
    expect proposed.json_at("unmet")
      == `[{"rule":1,"name":"an essay","firm":false,"misses":1,"found":0,"too_close":[]}]`

    piece = "{office.path}/pieces/{ode}"
    expect is_conflict(office.describe(ode, "mood", ["dark"]), "breaks_issue")
    expect is_conflict(office.editor.patch(piece, `{"pages":3}`), "breaks_issue")
    expect is_conflict(office.editor.patch(piece, `{"facing":true}`), "breaks_issue")
    expect is_conflict(office.editor.delete(piece), "piece_held")

    // Edits that the recipe allows show in the proposal at once.
    expect office.describe(ode, "form", ["essay"]).status() == 200
    expect office.editor.patch(piece, `{"pages":1}`).status() == 200
    expect contents(office.reader.get(issue)) == "1-1 Ode, 2-2 blank"
    expect office.reader.get(issue).json_at("unmet") == "[]"
  })
}

test "when nothing fits, the reply says what stood in the way, and nothing is held" with scenarios {
  with_server(() => {
    office = open_office()
    spread = office.accept("Spread", 2, facing: true)
    issue = office.draft(
      `{"pages":4,"rules":[{"name":"a crowd","firm":true,"type":"quota","at_least":3}]}`
    )
    refusal = office.propose(issue)
    expect refusal.status() == 422 and refusal.text_at("error") == "no_fit"
    expect refusal.text_at("broken.0.name") == "a crowd" and refusal.int_at("broken.0.found") == 1
    expect office.editor.get(issue).text_at("status") == "draft"

    expect office.propose(office.draft(recipe_json(2, [(spread, none)]))).json_at("pages_fit")
      == "false"
  })
}

test "a pin and a limit on stories are refused only if the poems run short" with scenarios {
  set_time_limit(120s)
  poem_count = each(24, 17)
  with_server(() => {
    office = open_office()
    office.define_fields()
    stories = List.filled_by(4, number => office.accept("Story {number}", 6))
    for story in stories {
      expect office.describe(story, "form", ["story"]).status() == 200
    }

    poems = List.filled_by(poem_count, number => office.accept("Poem {number}", 1))
    issue = office.draft("""
      \{"pages":24,"pins":[\{"piece":"{poems[0]}","page":4}],"rules":[
      \{"name":"Full","firm":true,"type":"blank_pages","at_most":0},
      \{"name":"One story","firm":true,"type":"quota","of":\{"fields":\{"form":"story"}},"at_most":1}]}
      """)

    reply = office.propose(issue)
    if poem_count == 24 {
      expect reply.status() == 200 and contents(reply).contains(" 4-4 Poem 0,")
      expect reply.contains(stories[0]) and poems[..18].all(poem => reply.contains(poem))
    } else {
      expect reply.status() == 422 and reply.text_at("error") == "no_fit"
      expect office.editor.get(issue).text_at("status") == "draft"
    }
  })
}

test "a proposal holds its pieces until it's withdrawn, or its recipe changes" with scenarios {
  with_server(() => {
    office = open_office()
    _ = office.accept("Ode", 1)
    (spring, summer) = (office.draft(`{"pages":1}`), office.draft(`{"pages":1}`))
    for _ in 0..2 { expect contents(office.propose(spring)) == "1-1 Ode" }
    expect contents(office.propose(summer)) == "1-1 blank"

    expect office.editor.delete("{spring}/proposal").status() == 204
    expect contents(office.propose(summer)) == "1-1 Ode"
    expect contents(office.editor.put(summer, issue_body(`{"pages":1}`, "June"))) == "1-1 Ode"
    expect office.editor.put(summer, issue_body(`{"pages":2}`)).text_at("status") == "draft"
    expect contents(office.propose(spring)) == "1-1 Ode"
  })
}

test "renaming a rule or reordering the pins withdraws a proposal, and the same recipe doesn't"
    with scenarios {
  with_server(() => {
    office = open_office()
    [a, b, _] = office.accept_all(["A", "B", "C"])
    rule = Rule { ..firmly(full), name: "Full" }
    recipe = recipe_json(3, [(a, none), (b, none)], [rule])
    issue = office.draft(recipe)
    expect office.propose(issue).status() == 200
    moved = office.move(issue, a)
    expect contents(moved).ends_with("3-3 A")
    expect office.editor.put(issue, issue_body(recipe)).body == moved.body

    revised = office.editor.put(
      issue,
      issue_body(
        each(
          recipe_json(3, [(a, none), (b, none)], [Rule { ..rule, name: "Full issue" }]),
          recipe_json(3, [(b, none), (a, none)], [rule]),
        )
      ),
    )
    expect revised.status() == 200 and revised.text_at("status") == "draft"
    expect not revised.body.contains("contents") and not revised.body.contains("version")
    expect office.waiting() == "C"
  })
}

test "a piece that a rule only names can be deleted, and the rule then matches nothing"
    with scenarios {
  with_server(() => {
    office = open_office()
    [_, b] = office.accept_all(["A", "B"])
    wanted = preferably(:quota(Quota { of: Filter { piece: b }, at_least: 1 }))
    issue = office.draft(recipe_json(1, rules: [Rule { ..wanted, name: "Wanted" }]))
    expect office.editor.delete("{office.path}/pieces/{b}").status() == 204

    proposed = office.propose(issue)
    expect contents(proposed) == "1-1 A"
    expect proposed.json_at("unmet")
      == `[{"rule":0,"name":"Wanted","firm":false,"misses":1,"found":0,"too_close":[]}]`
  })
}

test "an empty drawer gives blank pages, unless a firm rule forbids them" with scenarios {
  with_server(() => {
    office = open_office()
    expect contents(office.propose(office.draft(`{"pages":4}`))) == "1-4 blank"

    issue = office.draft(recipe_json(4, rules: [Rule { ..firmly(full), name: "Full" }]))
    refusal = office.propose(issue)
    expect refusal.status() == 422 and refusal.text_at("error") == "no_fit"
    expect refusal.json_at("pages_fit") == "true"
    expect refusal.json_at("broken")
      == `[{"rule":0,"name":"Full","firm":true,"misses":4,"found":4,"too_close":[]}]`
  })
}

test "whatever fails, two issues that are proposed at once share no piece" with scenarios {
  set_time_limit(5m)
  with_server(() => {
    office = open_office()
    _ = office.accept_all(["First", "Second"])
    issues = [office.draft(`{"pages":1}`), office.draft(`{"pages":1}`)]

    // One person's searches take turns, so it takes two editors for them to overlap.
    editors = [office.editor, sign_up("bo")]
    expect office.appoint("bo", "editor").status() == 200
    replies = simulate(() => tasks.map_index(2, i => editors[i].post("{issues[i]}/proposal", "")))

    for i, reply in replies {
      if reply.end is :status(200) {
        expect contents(office.editor.get(issues[i])) == contents(reply)
      }
    }

    expect issues.map(issue => contents(office.propose(issue))).sorted()
      == ["1-1 First", "1-1 Second"]
  })
}

test "a piece that's described during the search can't break the proposal" with scenarios {
  with_server(() => {
    office = open_office()
    office.define_fields()
    ode = office.accept("Ode", 2)
    issue = office.draft(no_dark_work)
    (proposed, described) = simulate(
      only: [],
      () => tasks.all(() => office.propose(issue), () => office.describe(ode, "mood", ["dark"])),
    )

    if described.status() == 409 {
      expect contents(proposed) == "1-2 Ode"
    } else if proposed.status() == 409 {
      expect described.status() == 200 and is_conflict(proposed, "changed")
    } else {
      expect described.status() == 200 and contents(proposed) == "1-2 blank"
    }
  })
}

test "one person gets 30 searches a minute" with scenarios {
  with_server(() => {
    office = open_office()
    issue = office.draft(`{"pages":1}`)
    for _ in 0..30 { expect office.propose(issue).status() == 200 }
    expect office.propose(issue).status() == 429
  })
}

test "one editor's searches take turns, so neither spoils the other" with scenarios {
  with_server(() => {
    office = open_office()
    _ = office.accept_all(["First", "Second"])
    issues = [office.draft(`{"pages":1}`), office.draft(`{"pages":1}`)]
    replies = simulate(only: [], () => tasks.map_index(2, i => office.propose(issues[i])))
    expect replies.map(reply => contents(reply)).sorted() == ["1-1 First", "1-1 Second"]
  })
}

test "a search that gets no turn in time is refused, and saves nothing" with scenarios {
  with_server(() => {
    office = open_office()
    issues = [office.draft(`{"pages":1}`), office.draft(`{"pages":1}`)]
    set_disk_fault(:slow(20s))
    replies =
      tasks.map_index(2, i => office.editor.with_timeout(2m).post("{issues[i]}/proposal", ""))
    set_disk_fault(:ok)

    expect replies.map(reply => reply.status()).sorted() == [200, 429]
    expect replies.any(reply => reply.status() == 429 and reply.text_at("error") == "busy")
    expect issues.map(issue => office.editor.get(issue).text_at("status")).sorted()
      == ["draft", "proposed"]
  })
}

test "a long search isn't stopped at a request's CPU limit" with scenarios {
  set_time_limit(120s)
  with_server(() => {
    office = open_office()
    for number in 0..40 { _ = office.accept("Note {number}", 1) }

    // The preference can't be met, so the search goes on trying.
    issue = office.draft(
      `{"pages":6,"rules":[{"name":"a crowd","firm":false,"type":"quota","at_least":7}]}`
    )
    expect office.propose(issue).int_at("unmet.0.found") == 6
  })
}

// The search of requests in main.tests found this.
test "a search that offers a place to hundreds of pieces in vain isn't stopped at the CPU limit"
    with scenarios {
  set_time_limit(120s)
  with_server(() => {
    office = open_office()
    (ode, note) = (office.accept("Ode", 2, facing: true), office.accept("Note", 1))
    _ = office.accept("Aside", 1)
    for number in 0..400 { _ = office.accept("Spread {number}", 2, facing: true) }
    issue = office.draft("""
      \{"pages":6,"pins":[\{"piece":"{ode}","page":2},\{"piece":"{note}"}],"rules":[
      \{"name":"alone","firm":false,"type":"apart","pairs":\{"matching":[\{"piece":"{ode}"},\{}]}}]}
      """)
    expect office.propose(issue).int_at("unmet.0.misses") == 1
  })
}
