import server/scenarios { anonymous }
import ./scenes { sign_up, with_server }

test "anyone who has signed up can found up to 20 magazines" with scenarios {
  with_server(() => {
    ann = sign_up("ann")
    expect anonymous().post("/magazines", `{"title":"Lantern"}`).status() == 401
    expect ann.post("/magazines", `{"title":" "}`).status() == 400
    for _ in 0..20 {
      expect ann.post("/magazines", `{"title":"Lantern"}`).text_at("title") == "Lantern"
    }

    expect ann.post("/magazines", `{"title":"Lantern"}`).text_at("error") == "too_many"
  })
}
