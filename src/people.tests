import tasks
import server/scenarios { anonymous, checkpoint }
import ./scenes { add_engineer, between, log_in, table_rows, with_server }

with scenarios

test "an engineer can browse until they're removed" {
  with_server(() => {
    admin = log_in("admin")
    ann = add_engineer(admin, "ann")
    expect ann.get("/trips").status() == 200
    taken = admin.post("/people", "name=ann&password=another+password", :form)
    expect taken.status() == 409 and taken.contains("Someone already has that name.")
    expect admin.post("/people", "name=&password=another+password", :form).contains("A name has to")
    expect admin.post("/people", "name=bo&password=short", :form).contains("too short")

    id = between(admin.get("/people").body, `action="/people/`, "/")
    expect admin.post("/people/{id}/remove", "", :form).status() == 303
    expect ann.get("/trips").status() == 401
    expect anonymous().post("/login", "name=ann&password=ann+password", :form).status() == 401
  })
}

test "a new password needs the old one, and ends it" {
  with_server(() => {
    ann = add_engineer(log_in("admin"), "ann")
    change = "new_password=her+own+secret&password"
    refused = ann.post("/password", "{change}=a+wrong+guess", :form)
    expect refused.status() == 403 and refused.contains("That isn't your password.")
    expect ann.post("/password", "{change}=ann+password", :form).status() == 200
    expect anonymous().post("/login", "name=ann&password=ann+password", :form).status() == 401
    expect anonymous().post("/login", "name=ann&password=her+own+secret", :form).status() == 303
  })
}

// The request search can't replay this route, since the id is only in a page's markup.
test "only an engineer is removed, and only once" {
  with_server(() => {
    since = checkpoint()
    admin = log_in("admin")
    admin_id = between(since.log_lines().join("\n"), "app: ", " logged in")
    ann = add_engineer(admin, "ann")
    id = between(admin.get("/people").body, `action="/people/`, "/")

    expect admin.post("/people/{admin_id}/remove", "", :form).status() == 403
    expect ann.post("/people/{id}/remove", "", :form).status() == 403
    replies = simulate(only: [], () => {
      tasks.map_index(2, _ => admin.post("/people/{id}/remove", "", :form))
    })

    expect replies.map(reply => reply.status()).sorted() == [303, 404]
    expect table_rows(admin.get("/people").body) == ["admin,Admin"]
  })
}
