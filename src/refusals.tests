import server/scenarios
import ./scenes { is_conflict, open_office, with_server }

test "a refused edit names the issue and what it would break" with scenarios {
  with_server(() => {
    office = open_office()
    office.define_fields()
    a = office.accept("A", 1)
    piece = "{office.path}/pieces/{a}"
    issue = office.draft("""
      \{"pages":1,"rules":[
      \{"name":"Nothing dark","firm":true,"type":"quota","of":\{"fields":\{"mood":"dark"}},"at_most":0}]}
      """)
    (proposed, before) = (office.propose(issue).body, office.reader.get(piece).body)

    (dark, long) = (office.describe(a, "mood", ["dark"]), office.editor.patch(piece, `{"pages":2}`))
    expect dark.json_at("pages_fit") == "true"
    expect dark.json_at("broken")
      == `[{"rule":0,"name":"Nothing dark","firm":true,"misses":1,"found":1,"too_close":[]}]`
    expect long.json_at("pages_fit") == "false" and long.json_at("broken") == "[]"
    for refusal in [dark, long] {
      expect is_conflict(refusal, "breaks_issue")
      expect issue == "{office.path}/issues/{refusal.text_at("issue")}"
    }

    expect office.reader.get(piece).body == before and office.reader.get(issue).body == proposed

    expect office.editor.post("{issue}/publish", "").status() == 200
    for refusal in [
      office.describe(a, "mood", ["dark"]),
      office.editor.patch(piece, `{"pages":2}`),
    ] {
      expect is_conflict(refusal, "published")
    }

    expect office.reader.get(piece).body == before
  })
}

test "a draft only refuses an edit that leaves its pins no room" with scenarios {
  with_server(() => {
    office = open_office()
    (a, b) = (office.accept("A", 1, author: "Bo"), office.accept("B", 1))
    issue = office.draft("""
      \{"pages":4,"pins":[\{"piece":"{a}","page":1},\{"piece":"{b}","page":2}],
      "rules":[\{"name":"voices","firm":true,"type":"apart","pairs":"same_author"}]}
      """)
    expect office.editor.patch("{office.path}/pieces/{b}", `{"author":"Bo"}`).status() == 200

    refusal = office.editor.patch("{office.path}/pieces/{a}", `{"pages":2}`)
    expect is_conflict(refusal, "breaks_issue")
    expect issue == "{office.path}/issues/{refusal.text_at("issue")}"
    expect refusal.json_at("pages_fit") == "false" and refusal.json_at("broken") == "[]"
    expect office.editor.patch("{office.path}/pieces/{b}", `{"pages":3}`).status() == 200
  })
}

test "a published piece may be sent what's already saved for it" with scenarios {
  with_server(() => {
    office = open_office()
    office.define_fields()
    [ode, unread] = office.accept_all(["Ode", "Tale"])
    expect office.describe(ode, "theme", ["sea", "war"]).status() == 200
    issue = office.draft(`{"pages":2}`)
    expect office.publish(issue, office.propose(issue).text_at("version")).status() == 200

    expect office.editor.patch("{office.path}/pieces/{ode}", `{"pages":1}`).status() == 200
    expect office.describe(ode, "theme", ["sea", "war"]).status() == 200
    expect office.describe(ode, "mood", []).status() == 200
    expect is_conflict(office.describe(ode, "theme", ["war", "sea"]), "published")
    expect is_conflict(office.describe(unread, "mood", []), "published")
  })
}
