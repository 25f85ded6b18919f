import tasks
import server/scenarios { anonymous }
import ./examples { example_file, example_with_scale }
import ./scenes {
  add_drive, add_engineer, between, can_log_in, id_of, listed, log_in, people_listed, removable_by,
  remove_person, restart_with_admin, table_rows, upload, with_server,
}

with scenarios

test "an engineer can browse until they're removed" {
  with_server(() => {
    admin = log_in("admin")
    ann = add_engineer(admin, "ann")
    expect ann.get("/trips").status() == 200
    taken = admin.post("/people", "name=ann&password=another+password", :form)
    expect taken.status() == 409 and taken.contains("Someone already has that name.")
    expect admin.post("/people", "name=&password=another+password", :form).contains("A name has to")
    expect admin.post("/people", "name=bo&password=short", :form).contains("too short")

    id = between(admin.get("/people").body, `action="/people/`, "/")
    expect admin.post("/people/{id}/remove", "", :form).status() == 303
    expect ann.get("/trips").status() == 401
    expect anonymous().post("/login", "name=ann&password=ann+password", :form).status() == 401
  })
}

test "a new password needs the old one, and ends it" {
  with_server(() => {
    ann = add_engineer(log_in("admin"), "ann")
    change = "new_password=her+own+secret&password"
    refused = ann.post("/password", "{change}=a+wrong+guess", :form)
    expect refused.status() == 403 and refused.contains("That isn't your password.")
    expect ann.post("/password", "{change}=ann+password", :form).status() == 200
    expect anonymous().post("/login", "name=ann&password=ann+password", :form).status() == 401
    expect anonymous().post("/login", "name=ann&password=her+own+secret", :form).status() == 303
  })
}

// The request search can't replay this route, since the id is only in a page's markup.
test "the only admin can remove just an engineer, and only once" {
  with_server(() => {
    (admin, admin_id) = (log_in("admin"), id_of("admin"))
    ann = add_engineer(admin, "ann")
    id = between(admin.get("/people").body, `action="/people/`, "/")

    expect admin.post("/people/{admin_id}/remove", "", :form).status() == 403
    expect ann.post("/people/{id}/remove", "", :form).status() == 403
    replies = simulate(only: [], () => {
      tasks.map_index(2, _ => admin.post("/people/{id}/remove", "", :form))
    })

    expect replies.map(reply => reply.status()).sorted() == [303, 404]
    expect table_rows(admin.get("/people").body) == ["admin,Admin"]
  })
}

test "an admin who has left is removed for good by a newer one, and their work carries on" {
  with_server(() => {
    (admin, admin_id) = (log_in("admin"), id_of("admin"))
    (ann, pump) = (add_engineer(admin, "ann"), add_drive(admin, "pump"))
    trip = upload(pump, example_with_scale("50.00"))

    restart_with_admin("bea")
    (bea, bea_id) = (log_in("bea"), id_of("bea"))
    expect removable_by(bea) == ["admin", "ann"] and removable_by(admin) == ["ann"]
    expect remove_person(admin, bea_id) == 403 and remove_person(bea, bea_id) == 403
    rows = table_rows(bea.get("/people").body).map(row => row.cut(' ').0)
    expect rows == ["admin,Admin", "ann,", "bea,Admin"]

    expect remove_person(bea, admin_id) == 303
    expect admin.get("/trips").status() == 401 and not can_log_in("admin")
    expect admin.post("/drives/pump/key/revoke", "", :form).status() == 401
    expect ann.get("/trips/{trip}/samples.csv").contains("2,0,16384,25,8192,12.5")
    later = upload(pump, example_file)
    expect listed(ann, "") == [later, trip]

    name: Text = each("admin", "ADMIN")
    restart_with_admin(name)
    expect not can_log_in(name) and people_listed(bea) == ["ann", "bea"]
  })
}

test "starting with an admin's name again doesn't make them the newest" {
  with_server(() => {
    for name in ["bea", "cy", "bea"] { restart_with_admin(name) }
    expect remove_person(log_in("bea"), id_of("cy")) == 403
    expect remove_person(log_in("cy"), id_of("bea")) == 303
  })
}
