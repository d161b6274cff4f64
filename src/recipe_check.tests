import server/scenarios
import ./rule { Apart, Demand, Filter, Quota }
import ./samples { firmly, having }
import ./scenes { is_bad, is_conflict, issue_body, open_office, recipe_json, with_server }

test "a recipe names only fields, choices and pieces that exist" with scenarios {
  with_server(() => {
    office = open_office()
    office.define_fields()
    misnamed: List<Demand> = [
      :quota(Quota { of: having("mood", "drak") }),
      :quota(Quota { of: Filter { piece: "nothing" } }),
      :apart(Apart { pairs: :same_value("era") }),
      :apart(Apart { pairs: :matching(Filter {}, having("era", "old")) }),
    ]
    for demand in misnamed {
      body = issue_body(recipe_json(8, rules: [firmly(demand)]))
      expect is_bad(office.editor.post("{office.path}/issues", body), "recipe.rules[0]")
    }

    _ = office.draft(recipe_json(8, rules: [firmly(:quota(Quota { of: having("mood", "dark") }))]))
    mood = "{office.path}/fields/mood"
    expect is_conflict(office.editor.delete(mood), "in_use")
    expect is_conflict(office.editor.put(mood, `{"choices":["light"]}`), "in_use")
    expect office.editor.put(mood, `{"choices":["dark"]}`).status() == 200
  })
}

test "pins that can't be honored are refused" with scenarios {
  with_server(() => {
    office = open_office()
    (poem, tale) = (office.accept("Poem", 2, facing: true), office.accept("Tale", 4))
    for recipe in [
      recipe_json(8, [(poem, 3)]),
      recipe_json(8, [(tale, 6)]),
      recipe_json(8, [(poem, 4), (tale, 1)]),
      recipe_json(5, [(poem, none), (tale, none)]),
      recipe_json(8, [("nothing", 1)]),
    ] {
      refusal = office.editor.post("{office.path}/issues", issue_body(recipe))
      expect is_bad(refusal, "recipe.pins")
    }

    _ = office.draft(recipe_json(8, [(poem, 6), (tale, 1)]))
    expect is_conflict(
      office.editor.patch("{office.path}/pieces/{tale}", `{"pages":6}`),
      "breaks_issue",
    )
    expect office.editor.patch("{office.path}/pieces/{tale}", `{"pages":5}`).status() == 200
  })
}
