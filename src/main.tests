// Tests of the whole server, which find each route by themselves.
import server/access_test { Customer }
import server/request_search
import server/scenarios
import server/two_worlds
import ./scenes { issue_body, open_office, set_body, sign_up, with_server }

fn set_up_customer(name: Str) -> Customer {
  office = open_office(name)
  spare = sign_up("{name}-spare")
  spare_id = office.appoint("{name}-spare", "editor").text_at("id")
  office.define_fields()
  ode = office.accept("{name} ode", 2, facing: true)
  expect office.describe(ode, "form", ["poem"]).status() == 200
  expect office.describe(ode, "theme", ["sea", "home"]).status() == 200
  expect office.reader.get("{office.path}/pieces?unfilled=form").status() == 200
  expect office.editor.delete("{office.path}/fields/mood").status() == 204
  expect office.editor.put("{office.path}/fields/era", `{"choices":["old"],"multiple":false}`)
      .status()
    == 200
  _ = office.accept("{name} tale", 3)
  (note, coda) = (office.accept("{name} note", 1), office.accept("{name} coda", 1))
  _ = office.gather([note, coda], "{name} pair")
  recipe = """
    \{"pages":6,"pins":[\{"piece":"{ode}","page":2},\{"piece":"{note}"}],"rules":[
    \{"name":"poem","firm":true,"type":"quota","of":\{"fields":\{"form":"poem","theme":"sea"}},"at_least":1},
    \{"name":"forms","firm":true,"type":"apart","pairs":\{"same_value":"form"}},
    \{"name":"alone","firm":false,"type":"apart","pairs":\{"matching":[\{"piece":"{ode}"},\{}]}},
    \{"name":"both","firm":false,"type":"apart","pairs":\{"matching":[
    \{"fields":\{"form":"poem","theme":"sea"}},\{"fields":\{"form":"story","theme":"home"}}]}}]}
    """
  issue = office.draft(recipe, "{name} spring")
  expect office.editor.put(issue, issue_body(recipe, "{name} summer")).status() == 200
  expect office.propose(issue).status() == 200
  expect office.move(issue, ode, note).status() == 200
  printed = office.draft(`{"pages":1}`, "{name} winter")
  expect office.publish(printed, office.propose(printed).text_at("version")).status() == 200
  expect office.editor.delete("{office.path}/pieces/{office.accept("{name} draft", 1)}").status()
    == 204
  (dawn, dusk) = (office.accept("{name} dawn", 1), office.accept("{name} dusk", 1))
  hours = office.gather([dawn, dusk], "{name} hours")
  expect office.editor.put(hours, set_body([dusk, dawn], "{name} days")).status() == 200
  Customer {
    people: [office.editor, office.reader],
    refused: [
      (
        office.reader,
        "POST PUT PATCH DELETE /magazines/:magazine/* except /magazines/:magazine/pieces/:id/fields/:name",
      ),
    ],
    leavers: [(spare, office.editor.new_request("DELETE", "{office.path}/staff/{spare_id}", ""))],
  }
}

test "each route keeps magazines apart" with scenarios {
  set_time_limit(5m)

  // An account belongs to no magazine, so any editor may appoint it by its name.
  access_test.run(with_server, set_up_customer, [
    :shared_input("POST /magazines/:magazine/staff", "name"),
  ])
}

// This fails if a request breaks a rule in state.stet, causes a panic or gets a 500.
test "no sequence of requests breaks a rule" (seed: request_search.Seed) with scenarios {
  set_time_limit(5m)
  request_search.run(with_server, seed, set_up_customer)
}

test "someone who has left a magazine can't tell what it has accepted since" with scenarios {
  set_time_limit(5m)
  two_worlds.run(with_server, worlds => {
    office = open_office()
    issue = office.draft(`{"pages":2}`)
    expect office.reader.get(issue).status() == 200
    seat = office.appoint("ann-reader", "reader").text_at("id")
    expect office.editor.delete("{office.path}/staff/{seat}").status() == 204

    _ = worlds.secretly(owner: office.editor, outsiders: [office.reader], () => {
      _ = office.accept("Dirge", 1)
      _ = office.propose(issue)
      office.editor.post("{issue}/publish", "")
    })
  })
}
