import tasks
import server/scenarios { anonymous }
import ./scenes { is_bad, is_conflict, open_office, sign_up, with_server }

test "anyone who has signed up can found up to 20 magazines" with scenarios {
  with_server(() => {
    ann = sign_up("ann")
    expect anonymous().post("/magazines", `{"title":"Lantern"}`).status() == 401
    expect ann.post("/magazines", `{"title":" "}`).status() == 400
    for _ in 0..20 {
      expect ann.post("/magazines", `{"title":"Lantern"}`).text_at("title") == "Lantern"
    }

    expect is_conflict(ann.post("/magazines", `{"title":"Lantern"}`), "too_many")
  })
}

test "an editor appoints and dismisses staff, and a reader can't" with scenarios {
  with_server(() => {
    (office, bo) = (open_office(), sign_up("bo"))
    staff = "{office.path}/staff"
    expect bo.get(staff).status() == 404
    expect is_bad(office.appoint("nobody", "reader"), "name")
    expect office.reader.post(staff, `{"name":"bo","role":"reader"}`).status() == 403

    id = office.appoint("bo", "reader").text_at("id")
    expect bo.get(staff).int_at("staff.size") == 3
    expect bo.get("/magazines").text_at("magazines.0.role") == "reader"

    expect office.editor.delete("{staff}/{id}").status() == 204
    expect bo.get(staff).status() == 404
    expect bo.get("/magazines").int_at("magazines.size") == 0
  })
}

test "a name that's an email address is appointed like any other" with scenarios {
  (name, retyped) = each(("bo@example.com", "BO@example.com"), ("bo@home", "Bo@Home"))
  with_server(() => {
    (office, bo) = (open_office(), sign_up(name))
    pieces = "{office.path}/pieces"
    expect bo.get(pieces).status() == 404
    expect office.appoint(name, "reader").status() == 200
    expect bo.get(pieces).status() == 200

    expect office.appoint(retyped, "editor").status() == 200
    staff = json.decode<StaffList>(bo.get("{office.path}/staff").body).staff
    expect staff.size == 3 and staff.any(seat => seat.name == name and seat.role is :editor)
    expect is_bad(office.appoint("nobody@example.com", "reader"), "name")
  })
}

test "the last editor can leave only once there's another" with scenarios {
  with_server(() => {
    office = open_office()
    seat = "{office.path}/staff/{office.appoint("ann", "editor").text_at("id")}"
    expect is_conflict(office.editor.delete(seat), "last_editor")
    expect is_conflict(office.appoint("ann", "reader"), "last_editor")
    expect office.appoint("ann-reader", "editor").status() == 200
    expect office.editor.delete(seat).status() == 204
  })
}

test "when both editors step down at once, one is refused" with scenarios {
  with_server(() => {
    (office, bo) = (open_office(), sign_up("bo"))
    expect office.appoint("bo", "editor").status() == 200
    (first, second) = simulate(
      only: [],
      () => tasks.all(
        () => office.appoint("ann", "reader").status(),
        () => bo.post("{office.path}/staff", `{"name":"bo","role":"reader"}`).status(),
      ),
    )

    expect [first, second].sorted() == [200, 409]
  })
}
