import tasks
import server/scenarios
import ./scenes { contents, is_conflict, open_office, with_server }

test "a reader fills in the fields that an editor has defined" with scenarios {
  with_server(() => {
    office = open_office()
    office.define_fields()
    expect office.reader.get("{office.path}/fields").text_at("fields.1.choices.0") == "dark"
    expect office.reader.put("{office.path}/fields/era", `{"choices":["old"]}`).status() == 403

    (ode, tale) = (office.accept("Ode", 1), office.accept("Tale", 4))
    expect office.describe(ode, "theme", ["sea", "home"]).status() == 200
    expect office.describe(ode, "mood", ["dark"]).status() == 200
    expect office.describe(tale, "mood", ["light"]).status() == 200
    expect office.describe(ode, "mood", []).status() == 200
    expect office.editor.get("{office.path}/pieces/{ode}").json_at("fields")
      == `{"theme":["sea","home"]}`

    to_read = office.reader.get("{office.path}/pieces?unfilled=mood")
    expect to_read.int_at("pieces.size") == 1 and to_read.text_at("pieces.0.id") == ode
  })
}

test "a value has to suit its field" with scenarios {
  with_server(() => {
    office = open_office()
    office.define_fields()
    ode = office.accept("Ode", 1)
    expect office.describe(ode, "mood", ["Dark"]).status() == 400
    expect office.describe(ode, "mood", ["dark", "light"]).status() == 400
    expect office.describe(ode, "theme", ["sea", "sea"]).status() == 400
    expect office.describe(ode, "era", ["old"]).status() == 404
    expect office.editor.put("{office.path}/fields/era", `{"choices":[]}`).status() == 400
  })
}

test "a field can't lose what a piece uses" with scenarios {
  with_server(() => {
    office = open_office()
    office.define_fields()
    (ode, theme) = (office.accept("Ode", 1), "{office.path}/fields/theme")
    expect office.describe(ode, "theme", ["sea", "home"]).status() == 200
    expect is_conflict(office.editor.put(theme, `{"choices":["sea"],"multiple":true}`), "in_use")
    expect is_conflict(office.editor.put(theme, `{"choices":["sea","home"]}`), "in_use")
    expect office.editor.put(theme, `{"choices":["sea","home"],"multiple":true}`).status() == 200
    expect is_conflict(office.editor.delete(theme), "in_use")

    expect office.editor.delete("{office.path}/pieces/{ode}").status() == 204
    expect office.editor.delete(theme).status() == 204
  })
}

test "a published piece goes on using its field and its choice" with scenarios {
  with_server(() => {
    office = open_office()
    form = "{office.path}/fields/form"
    expect office.editor.put(form, `{"choices":["poem","story"]}`).status() == 200
    [a, _] = office.accept_all(["A", "B"])
    expect office.describe(a, "form", ["poem"]).status() == 200
    issue = office.draft(`{"pages":1}`)
    expect contents(office.publish(issue, office.propose(issue).text_at("version"))) == "1-1 A"

    expect is_conflict(office.editor.delete(form), "in_use")
    expect is_conflict(office.editor.put(form, `{"choices":["story"]}`), "in_use")
    expect office.editor.put(form, `{"choices":["poem"]}`).status() == 200
    expect office.listed("unfilled=form") == "B" and office.listed("unfilled=") == "A B"
  })
}

test "a magazine has at most 50 fields, which can still be redefined" with scenarios {
  with_server(() => {
    office = open_office()
    (fields, definition) = ("{office.path}/fields", `{"choices":["old"]}`)
    for number in 0..50 {
      expect office.editor.put("{fields}/f{number}", definition).status() == 200
    }

    expect is_conflict(office.editor.put("{fields}/era", definition), "too_many")
    expect office.reader.get(fields).int_at("fields.size") == 50
    expect office.editor.put("{fields}/f0", `{"choices":["old","new"]}`).status() == 200
    expect office.editor.delete("{fields}/f1").status() == 204
    expect office.editor.put("{fields}/era", definition).status() == 200
  })
}

test "two fields that are filled in at once are both kept" with scenarios {
  with_server(() => {
    office = open_office()
    office.define_fields()
    ode = office.accept("Ode", 1)
    _ = simulate(
      only: [],
      () => tasks.all(
        () => office.describe(ode, "mood", ["dark"]),
        () => office.describe(ode, "form", ["poem"]),
      ),
    )

    saved = office.editor.get("{office.path}/pieces/{ode}")
    expect saved.text_at("fields.mood.0") == "dark" and saved.text_at("fields.form.0") == "poem"
  })
}

test "a piece has at most 10 values in a field, and 100 in all" with scenarios {
  with_server(() => {
    office = open_office()
    (ode, choices) = (office.accept("Ode", 1), List.filled_by(11, number => "{number}"))
    definition = json.object().put("choices", choices).put("multiple", true).finish()
    for name in choices {
      expect office.editor.put("{office.path}/fields/{name}", definition).status() == 200
      expect office.describe(ode, name, choices).status() == 400
      expect office.describe(ode, name, copy choices[..10]).status()
        == if name == "10" { 409 } else { 200 }
    }
  })
}
