import server/scenarios { anonymous, as_user, kill, start }
import ./scenes { sign_up, with_server }

test "logging out ends only that token, even over a restart" with scenarios {
  with_server(() => {
    first = sign_up("ann")
    login = anonymous().post("/login", "name=ann&password=ann+password", :form)
    second = as_user("ann").with_login(login)
    _ = first.post("/logout", "")
    expect first.get("/magazines").status() == 401 and second.get("/magazines").status() == 200

    kill()
    start([])
    expect first.get("/magazines").status() == 401 and second.get("/magazines").status() == 200
  })
}
