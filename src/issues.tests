import json
import tasks
import url
import server/scenarios { kill, start }
import ./scenes { is_bad, is_conflict, issue_body, open_office, recipe_json, sign_up, with_server }

test "an editor writes, revises and deletes a recipe" with scenarios {
  with_server(() => {
    office = open_office()
    issue = office.draft(`{"pages":8}`)
    expect office.reader.put(issue, issue_body(`{"pages":12}`)).status() == 403
    expect is_bad(office.editor.put(issue, issue_body(`{"pages":0}`)), "recipe.pages")
    expect office.editor.put(issue, issue_body(`{"pages":12}`)).status() == 200
    expect office.reader.get(issue).int_at("recipe.pages") == 12
    expect office.reader.get("{office.path}/issues").int_at("issues.0.pages") == 12
    expect office.editor.delete(issue).status() == 204
    expect office.editor.get(issue).status() == 404
  })
}

test "a pinned piece belongs to its issue until it's let go" with scenarios {
  with_server(() => {
    office = open_office()
    ode = office.accept("Ode", 1)
    (piece, recipe) = ("{office.path}/pieces/{ode}", recipe_json(4, [(ode, 1)]))
    (spring, summer) = (office.draft(recipe), office.draft(`{"pages":4}`))
    expect spring.ends_with(office.reader.get(piece).text_at("issue"))
    expect office.reader.get("{office.path}/pieces?waiting=true").int_at("pieces.size") == 0
    expect is_conflict(office.editor.put(summer, issue_body(recipe)), "piece_held")
    expect is_conflict(office.editor.delete(piece), "piece_held")

    expect office.editor.delete(spring).status() == 204
    expect office.reader.get("{office.path}/pieces?waiting=true").int_at("pieces.size") == 1
    expect office.editor.put(summer, issue_body(recipe)).status() == 200
  })
}

test "when three issues pin the same piece at once, one gets it" with scenarios {
  with_server(() => {
    office = open_office()
    body = issue_body(recipe_json(4, [(office.accept("Ode", 1), none)]))
    statuses = simulate(only: [], () => {
      tasks.map_index(3, _ => office.editor.post("{office.path}/issues", body).status())
    })

    expect statuses.sorted() == [201, 409, 409]
  })
}

test "a published issue and its pieces never change" with scenarios {
  with_server(() => {
    office = open_office()
    office.define_fields()
    ode = office.accept("Ode", 1)
    issue = office.draft(`{"pages":2}`)
    expect is_conflict(office.editor.post("{issue}/publish", ""), "not_proposed")
    expect office.propose(issue).status() == 200
    published = office.editor.post("{issue}/publish", "")
    expect published.text_at("status") == "published"

    expect is_conflict(office.propose(issue), "published")
    expect is_conflict(office.editor.put(issue, issue_body(`{"pages":3}`)), "published")
    for path in [issue, "{issue}/proposal"] {
      expect is_conflict(office.editor.delete(path), "published")
    }

    expect is_conflict(
      office.editor.patch("{office.path}/pieces/{ode}", `{"pages":2}`),
      "published",
    )
    expect is_conflict(office.describe(ode, "mood", ["dark"]), "published")
    kill()
    start([])
    expect office.reader.get(issue).body == published.body
  })
}

test "whatever fails, an issue that's published while its piece is edited shows that piece as it is"
    with scenarios {
  set_time_limit(5m)
  with_server(() => {
    office = open_office()
    piece = "{office.path}/pieces/{office.accept("Ode", 1)}"
    issue = office.draft(`{"pages":2}`)
    expect office.propose(issue).status() == 200
    (published, _) = simulate(
      () => tasks.all(
        () => office.editor.post("{issue}/publish", ""),
        () => office.editor.patch(piece, `{"pages":2}`),
      )
    )

    shown = office.reader.get(issue)
    expect shown.int_at("contents.0.last_page") == office.reader.get(piece).int_at("pages")
    if published.end is :status(200) { expect shown.body == published.body }
  })
}

test "a proposal that someone has replaced isn't published by its old version" with scenarios {
  with_server(() => {
    (office, bo) = (open_office(), sign_up("bo"))
    expect office.appoint("bo", "editor").status() == 200
    _ = office.accept("A", 1)
    issue = office.draft(`{"pages":2}`)
    expect is_conflict(office.publish(issue, "x"), "not_proposed")
    first = office.propose(issue).text_at("version")
    kill()
    start([])
    _ = office.accept("B", 1)
    expect office.editor.get(issue).text_at("version") == first

    replaced = bo.post("{issue}/proposal", "")
    refusal = office.publish(issue, first)
    expect is_conflict(refusal, "changed")
    expect office.editor.get(issue).body == replaced.body

    published = office.publish(issue, replaced.text_at("version"))
    expect published.status() == 200 and not published.body.contains("version")
    expect published.json_at("contents") == replaced.json_at("contents")
    expect is_conflict(office.publish(issue, first), "published")
  })
}

test "a slip in a version's body publishes nothing, but no body publishes what's saved"
    with scenarios {
  with_server(() => {
    office = open_office()
    a = office.accept("A", 1)
    issue = office.draft(`{"pages":2}`)
    first = office.propose(issue).text_at("version")
    expect office.editor.patch("{office.path}/pieces/{a}", `{"pages":2}`).status() == 200
    for stale in [first, ""] { expect is_conflict(office.publish(issue, stale), "changed") }

    path = "{issue}/publish"
    for slip in [
      `{"verison":"x"}`,
      `{"version":7}`,
      `{"version":null}`,
      `{"version":"x","force":true}`,
      `{"version":"x"`,
      "[]",
      "null",
      " ",
    ] {
      expect office.editor.post(path, slip).status() == 400
    }

    expect office.editor.post(path, "version={first}", :form).status() == 400
    expect office.reader.post(path, "[]").status() == 403
    expect sign_up("bo").post(path, "[]").status() == 404

    published = office.editor.post(path, each("", `{}`))
    expect published.text_at("status") == "published"
    expect published.int_at("contents.0.last_page") == 2
  })
}

test "a publish with a parameter in its address is refused, and publishes nothing" with scenarios {
  with_server(() => {
    (office, outsider) = (open_office(), sign_up("bo"))
    _ = office.accept_all(["A", "B", "C"])
    issue = office.draft(`{"pages":3}`)
    path = "{issue}/publish"
    proposed = office.propose(issue)
    moved = office.move(issue, proposed.text_at("contents.0.piece.id"))
    (stale, current) = (proposed.text_at("version"), moved.text_at("version"))
    approval = json.object().put("version", current).finish()
    for body in ["", "{approval}", `{"force":true}`, "["] {
      for (query, field) in [
        ("version={stale}", "version"),
        ("version={current}", "version"),
        ("verison={stale}", "verison"),
        ("version=", "version"),
        ("version", "version"),
        ("version=%ff%", "version"),
        ("&%76ersion=a&version=b", "version"),
        ("={stale}", ""),
      ] {
        expect is_bad(office.editor.post("{path}?{query}", body), field)
      }
    }

    expect office.reader.post("{path}?version={stale}", "").status() == 403
    expect outsider.post("{path}?version={stale}", "").status() == 404
    expect office.reader.get(issue).body == moved.body

    expect office.editor.post(each(path, "{path}?"), approval).status() == 200
    for unproposed in [issue, office.draft(`{"pages":1}`)] {
      expect is_bad(office.editor.post("{unproposed}/publish?version={current}", ""), "version")
    }
  })
}

test "a parameter in a publish's address is refused even if there's no such issue" with scenarios {
  with_server(() => {
    office = open_office()
    path = "{office.path}/issues/none/publish"
    expect is_bad(office.editor.post("{path}?version=x", ""), "version")
    for plain in [path, "{path}?"] { expect office.editor.post(plain, "").status() == 404 }
  })
}

// Where a client might put a version, and its name there if that isn't "version".
type Place = address(Text?) | member(Text?)

type Places = List<(Place, Bool)> where it.size <= 3

// Each Bool says whether that version is stale.
test "a publish goes ahead only if each version that it has is current, and where it belongs" (
  places: Places,
) with scenarios {
  with_server(() => {
    office = open_office()
    ode = office.accept("Ode", 1)
    issue = office.draft(`{"pages":2}`)
    stale = office.propose(issue).text_at("version")
    expect office.editor.patch("{office.path}/pieces/{ode}", `{"pages":2}`).status() == 200
    shown = office.reader.get(issue)

    var query = List<url.Param>(), members = List<Text>()
    for (place, is_stale) in places {
      value = if is_stale { stale } else { shown.text_at("version") }
      match place {
        :address(name) => query.push(url.Param { name: name else "version", value })
        :member(name) => members.push("{json.quote(name else "version")}:{json.quote(value)}")
      }
    }

    body = if members.is_empty() { "" } else { "\{{members.join(",")}}" }
    reply = office.editor.post("{issue}/publish?{url.build_query(query)}", body)
    expected = match places {
      [] => 200
      [(:member(name), is_stale)] if (name else "version") == "version" => if is_stale {
        409
      } else {
        200
      }
      else => 400
    }

    expect reply.status() == expected
    expect (office.reader.get(issue).body == shown.body) == (expected != 200)
    if not query.is_empty() { expect query.any(param => is_bad(reply, param.name)) }
  })
}

test "whatever fails, a version that races an edit publishes what it showed or nothing"
    with scenarios {
  set_time_limit(5m)
  with_server(() => {
    office = open_office()
    piece = "{office.path}/pieces/{office.accept("Ode", 1)}"
    issue = office.draft(`{"pages":2}`)
    seen = office.propose(issue)
    (published, _) = simulate(
      () => tasks.all(
        () => office.publish(issue, seen.text_at("version")),
        () => office.editor.patch(piece, `{"pages":2}`),
      )
    )

    shown = office.reader.get(issue)
    if shown.text_at("status") == "published" {
      expect shown.json_at("contents") == seen.json_at("contents")
      expect published.end is not :status(409)
    } else {
      expect published.end is not :status(200)
    }
  })
}
