import tasks
import server/scenarios { Reply, TestClient, anonymous, as_user, start }
import server/two_worlds
import ./access { Role }
import ./scenes { hire, logged_in, with_server }

const new_line = `{"name":"pumps","stations":6}`

test "only the admin gives out roles" with scenarios {
  with_server(() => {
    admin = logged_in("admin")
    ann = hire(admin, "ann", :supervisor)
    expect ann.put("/people/ann", `{"password":"a long password","role":"admin"}`).status() == 403
    expect ann.post("/lines", new_line).status() == 403
    expect hire(admin, "ann", :engineer).post("/lines", new_line).status() == 201
  })
}

test "someone who is shut out stays out until the admin lets them back" with scenarios {
  name = each("ann", "Ann@example.com")
  with_server(() => {
    admin = logged_in("admin")
    ann = hire(admin, name, :engineer)
    expect admin.delete("/people/{name}").status() == 204
    expect ann.post("/lines", new_line).status() == 401
    expect hire(admin, name, :engineer).post("/lines", new_line).status() == 201
  })
}

test "an admin whose password has leaked can be shut out by a new one" with scenarios {
  with_server(() => {
    thief = logged_in("admin")
    start(["ADMIN_NAME=rescuer", "ADMIN_PASSWORD=rescuer's password"])
    expect logged_in("rescuer").delete("/people/admin").status() == 204

    body = `{"password":"a long password","role":"supervisor"}`
    expect thief.put("/people/accomplice", body).status() == 401
  })
}

fn log_in_with(name: Str, password: Str) -> Reply {
  anonymous().post("/login", json.object().put("name", name).put("password", password).finish())
}

fn has_access(client: TestClient) -> Bool {
  status = client.get("/lines").status()
  expect status is 200 | 401
  status == 200
}

test "whoever someone is, another admin can end their session and their password" with scenarios {
  name = each("ann", "Ann@example.com")
  choices: List<Role?> = Role.all.map(role => some(role)) + [none]
  role = each(choices)      // With none, they're an admin from ADMIN_NAME.
  new_role = each(choices)  // With none, they're shut out.
  with_server(() => {
    admin = logged_in("admin")
    ann = if role is some(given) {
      hire(admin, name, given)
    } else {
      start(["ADMIN_NAME={name}", "ADMIN_PASSWORD={name}'s password"])
      logged_in(name)
    }

    expect has_access(ann)
    ended = if new_role is some(given) {
      body = json.object().put("password", "a new password").put("role", given.name).finish()
      admin.put("/people/{name}", body)
    } else {
      admin.delete("/people/{name}")
    }

    expect ended.status() == 204

    // ADMIN_NAME may still name them, and mustn't let them back in.
    start([])
    expect not has_access(ann)
    expect log_in_with(name, "{name}'s password").status()
      == if new_role is none { 403 } else { 401 }
    if new_role is some(given) {
      returned = as_user(name).with_login(log_in_with(name, "a new password"))
      expect returned.delete("/people/nobody").status() == if given is :admin { 404 } else { 403 }
    }
  })
}

test "of two admins who turn on each other at once, just one is left" with scenarios {
  method = each("DELETE", "PUT")
  with_server(() => {
    names = ["ann", "admin"]
    admins = [logged_in("admin"), hire(logged_in("admin"), "ann", :admin)]
    body = if method == "PUT" { `{"password":"a new password","role":"operator"}` } else { "" }
    statuses = simulate(only: [], () => {
      tasks.map_index(2, i => admins[i].call(method, "/people/{names[i]}", body).status())
    })

    expect statuses.count(status => status == 204) == 1
    for i in 0..2 { expect has_access(admins[i]) == (statuses[i] == 204) }
  })
}

test "the admin can't shut themselves out" with scenarios {
  with_server(() => {
    expect logged_in("admin").delete("/people/admin").status() == 403
  })
}

test "an admin can't change their own account, however they spell its name" with scenarios {
  with_server(() => {
    _ = hire(logged_in("admin"), "ann", :admin)
    for name in ["ann", "admin"] {
      admin = logged_in(name)
      body = `{"password":"a long password","role":"supervisor"}`
      for path in ["/people/{name}", "/people/{name.upper_ascii()}"] {
        for reply in [admin.put(path, body), admin.delete(path)] {
          expect (reply.status(), reply.text_at("error")) == (403, "own_account")
        }
      }

      expect hire(logged_in(name), "bo", :engineer).get("/lines").status() == 200
    }
  })
}

test "a session doesn't keep a role that was taken away, or outlast signing out" with scenarios {
  with_server(() => {
    admin = logged_in("admin")
    as_engineer = hire(admin, "ann", :engineer)
    as_operator = hire(admin, "ann", :operator)
    expect as_engineer.post("/lines", new_line).status() == 401
    expect as_operator.post("/lines", new_line).status() == 403
    expect as_operator.post("/logout", "").status() == 204
    expect as_operator.get("/lines").status() == 401
  })
}

// Follows `next` through the list of accounts, and returns each page's items as JSON.
fn pages_of_people(admin: TestClient, limit: Int) -> List<List<Text>> {
  var pages = List<List<Text>>(), from = ""
  loop {
    reply = admin.get("/people?limit={limit}&from={from}")
    pages.push(List.filled_by(reply.int_at("items.size"), index => reply.json_at("items.{index}")))
    from = json.parse(reply.body).at("next").opt_text() else return pages
  }
}

test "an admin can find the accounts that one who was shut out added" with scenarios {
  with_server(() => {
    admin = logged_in("admin")
    _ = hire(admin, "eve", :engineer)
    _ = hire(admin, "sam", :supervisor)
    _ = hire(hire(admin, "ann", :admin), "extra", :supervisor)
    expect admin.delete("/people/ann").status() == 204

    expect pages_of_people(admin, 2) == [
      [
        `{"name":"admin","role":"admin","is_disabled":false}`,
        `{"name":"eve","role":"engineer","is_disabled":false}`,
      ],
      [
        `{"name":"sam","role":"supervisor","is_disabled":false}`,
        `{"name":"ann","role":"admin","is_disabled":true}`,
      ],
      [`{"name":"extra","role":"supervisor","is_disabled":false}`],
    ]
  })
}

test "only an admin can list the accounts" with scenarios {
  role = each(Role.all)
  with_server(() => {
    expect anonymous().get("/people").status() == 401
    expect hire(logged_in("admin"), "ann", role).get("/people").status()
      == if role is :admin { 200 } else { 403 }
  })
}

test "every account is listed once, whatever its name and wherever it came from" with scenarios {
  limit = each(1, 4, 200)
  with_server(() => {
    _ = hire(logged_in("admin"), "Ann+1@example.com", :operator)
    _ = hire(logged_in("admin"), "a&b=c", :engineer)
    _ = hire(logged_in("admin"), "A&B=C", :supervisor)
    start(["ADMIN_NAME=boss@example.com", "ADMIN_PASSWORD=boss's password"])

    pages = pages_of_people(logged_in("admin"), limit)
    expect pages.size == Int(4).ceil_div(limit)
    expect pages.join([]) == [
      `{"name":"admin","role":"admin","is_disabled":false}`,
      `{"name":"Ann+1@example.com","role":"operator","is_disabled":false}`,
      `{"name":"a&b=c","role":"supervisor","is_disabled":false}`,
      `{"name":"boss@example.com","role":"admin","is_disabled":false}`,
    ]
  })
}

test "accounts take the same bad limits and cursors as lines do" with scenarios {
  with_server(() => {
    admin = logged_in("admin")
    expect hire(admin, "eve", :engineer).post("/lines", new_line).status() == 201
    for path in ["/lines", "/people"] {
      for limit in [0, 201] { expect admin.get("{path}?limit={limit}").status() == 400 }
      for from in ["0", "eve", "zzzz", "%00%C3%A9"] {
        expect admin.get("{path}?from={from}").body == admin.get(path).body
      }
    }
  })
}

fn set_password(admin: TestClient, password: Str) -> Reply {
  admin.put("/people/ann", json.object().put("password", password).put("role", "engineer").finish())
}

// Signing in is left out, since it has to tell whoever gives the right password.
test "nobody else can tell what a person's password is" with scenarios {
  two_worlds.run(
    with_server,
    worlds => {
      admin = logged_in("admin")
      (ann, bo) = (hire(admin, "ann", :engineer), hire(admin, "bo", :supervisor))
      _ = worlds.secretly_either(
        owner: ann,
        outsiders: [bo, anonymous()],
        () => set_password(admin, "the first password"),
        () => set_password(admin, "quite another password"),
      )

      _ = ann.post("/login", `{"name":"ann","password":"the first password"}`)
    },
    except: ["POST /login"],
  )
}

test "a password is never sent back, logged or written to disk" with scenarios {
  with_server(() => {
    since = scenarios.checkpoint()
    admin = logged_in("admin").with_header("idempotency-key", "hire")
    body = `{"password":"ann's password","role":"engineer"}`
    replies = [
      admin.put("/people/ann-the-engineer", body),
      logged_in("admin").put("/people/admin", body),
      logged_in("admin").put("/people/bo", body.replace("engineer", "owner")),
      anonymous().post("/login", `{"name":"bo","password":"ann's password"}`),
    ]

    expect replies.map(reply => reply.status()) == [204, 403, 400, 401]
    expect not replies.any(reply => reply.contains("'s password"))
    expect since.places_reached("'s password").is_empty()
    expect scenarios.count_writes_containing("'s password") == 0
    expect scenarios.count_writes_containing("ann-the-engineer") > 0
  })
}
