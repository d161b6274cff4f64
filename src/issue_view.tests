import server/private_rows { Private }
import server/scenarios { kill, start }
import ./recipe { Pin }
import ./samples { sample }
import ./scenes { issue_body, open_office, with_server }

test "a published issue shows its saved pages, even if pagination would now give others" {
  var state = State {}
  state.staff.put(("m", "ann"), :editor)
  state.pieces.put(("m", "ode"), Private("m", sample("ode").details))
  viewer = access.admit(state, "ann", "m", :look)

  // This stands for an older pagination, which put the ode on page 2.
  recipe = Recipe { pages: 2, pins: [Pin { piece: "ode", page: 2 }] }
  printed = recipe.compose([sample("ode")]) else panic("the ode fits")
  state.printed.put(("m", "spring"), Private("m", printed))

  var issue = Issue { title: "Spring", recipe: Recipe { pages: 2 }, order: ["ode"] }
  expect contents_of(state, viewer, "spring", issue) != printed
  issue.is_published = true
  expect contents_of(state, viewer, "spring", issue) == printed
}

test "a version changes with what the proposal shows, and with nothing else" with scenarios {
  with_server(() => {
    office = open_office()
    office.define_fields()
    ode = office.accept("Ode", 1)
    piece = "{office.path}/pieces/{ode}"
    recipe = """
      \{"pages":2,"rules":[\{"name":"a dirge","firm":false,"type":"quota","at_least":1,
      "of":\{"fields":\{"mood":"dark","form":"poem"}}}]}
      """
    issue = office.draft(recipe)
    first = office.propose(issue).text_at("version")

    expect office.describe(ode, "form", ["poem"]).status() == 200
    expect office.editor.patch(piece, `{"accepted_on":"2020-01-01"}`).status() == 200
    kill()
    start([])
    expect office.reader.get(issue).text_at("version") == first

    expect office.editor.put(issue, issue_body(recipe, "June")).text_at("version") != first
    expect office.editor.put(issue, issue_body(recipe)).text_at("version") == first

    for (was, now, is_same) in [
      (`"at_least":1`, `"at_least":1,"weight":2`, false),
      (`"mood":"dark","form":"poem"`, `"form":"poem","mood":"dark"`, true),
    ] {
      expect office.editor.put(issue, issue_body(recipe.replace(was, now))).status() == 200
      expect (office.propose(issue).text_at("version") == first) == is_same
    }

    // The last of these only changes `unmet`.
    edited = match each(0..3) {
      0 => office.editor.patch(piece, `{"title":"ODE"}`)
      1 => office.editor.patch(piece, `{"author":"author of ode"}`)
      else => office.describe(ode, "mood", ["dark"])
    }

    expect edited.status() == 200 and office.reader.get(issue).text_at("version") != first
  })
}
