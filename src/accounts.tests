import server/scenarios
import ./scenes { hire, logged_in, with_server }

const new_line = `{"name":"pumps","stations":6}`

test "only the admin gives out roles" with scenarios {
  with_server(() => {
    admin = logged_in("admin")
    ann = hire(admin, "ann", :supervisor)
    expect ann.put("/people/ann", `{"password":"a long password","role":"admin"}`).status() == 403
    expect ann.post("/lines", new_line).status() == 403
    expect hire(admin, "ann", :engineer).post("/lines", new_line).status() == 201
  })
}

test "someone who is shut out stays out until the admin lets them back" with scenarios {
  name = each("ann", "Ann@example.com")
  with_server(() => {
    admin = logged_in("admin")
    ann = hire(admin, name, :engineer)
    expect admin.delete("/people/{name}").status() == 204
    expect ann.post("/lines", new_line).status() == 401
    expect hire(admin, name, :engineer).post("/lines", new_line).status() == 201
  })
}

test "the admin can't shut themselves out" with scenarios {
  with_server(() => {
    expect logged_in("admin").delete("/people/admin").status() == 403
  })
}
