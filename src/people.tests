import tasks
import server/scenarios { anonymous, power_loss, start, wait }
import ./examples { example_at, example_file, example_with_fields }
import ./reading { all_between, between, table_rows }
import ./scenes { restart_with_admin, with_server }
import ./users {
  add_drive, add_engineer, can_log_in, id_of, listed, log_in, people_listed, removable_by,
  remove_person, upload,
}

with scenarios

test "an engineer can browse until they're removed" {
  with_server(() => {
    admin = log_in("admin")
    ann = add_engineer(admin, "ann")
    expect ann.get("/trips").status() == 200
    taken = admin.post("/people", "name=ann&password=another+password", :form)
    expect taken.status() == 409 and taken.contains("Someone already has that name.")
    expect admin.post("/people", "name=&password=another+password", :form).contains("A name has to")
    expect admin.post("/people", "name=bo&password=short", :form)
      .contains("the password is too short")

    id = between(admin.get("/people").body, `action="/people/`, "/")
    expect admin.post("/people/{id}/remove", "", :form).status() == 303
    expect ann.get("/trips").status() == 401
    expect anonymous().post("/login", "name=ann&password=ann+password", :form).status() == 401
  })
}

test "an engineer's page of people names nobody, and only lets them change their password" {
  with_server(() => {
    body = add_engineer(log_in("admin"), "engineer-ann").get("/people").body
    expect not body.contains("admin") and not body.contains("engineer-ann")
    expect all_between(body, "<form", ">")
      == [` method="post" action="/logout"`, ` method="post" action="/password"`]
  })
}

test "a new password needs the old one, and ends it" {
  with_server(() => {
    ann = add_engineer(log_in("admin"), "ann")
    change = "new_password=her+own+secret&password"
    refused = ann.post("/password", "{change}=a+wrong+guess", :form)
    expect refused.status() == 403 and refused.contains("That isn't your password.")
    expect ann.post("/password", "{change}=ann+password", :form).status() == 200
    expect anonymous().post("/login", "name=ann&password=ann+password", :form).status() == 401
    expect anonymous().post("/login", "name=ann&password=her+own+secret", :form).status() == 303
  })
}

// The request search can't replay this route, since the id is only in a page's markup.
test "the only admin can remove just an engineer, and only once" {
  with_server(() => {
    (admin, admin_id) = (log_in("admin"), id_of("admin"))
    ann = add_engineer(admin, "ann")
    id = between(admin.get("/people").body, `action="/people/`, "/")

    expect admin.post("/people/{admin_id}/remove", "", :form).status() == 403
    expect ann.post("/people/{id}/remove", "", :form).status() == 403
    replies = simulate(only: [], () => {
      tasks.map_index(2, _ => admin.post("/people/{id}/remove", "", :form))
    })

    expect replies.map(reply => reply.status()).sorted() == [303, 404]
    expect table_rows(admin.get("/people").body) == ["admin,Admin"]
  })
}

test "an admin who has left is removed for good by a newer one, and their work carries on" {
  with_server(() => {
    (admin, admin_id) = (log_in("admin"), id_of("admin"))
    (ann, pump) = (add_engineer(admin, "ann"), add_drive(admin, "pump"))
    trip = upload(pump, example_with_fields(`"full_scale_amps":50.00`))

    restart_with_admin("bea")
    (bea, bea_id) = (log_in("bea"), id_of("bea"))
    expect removable_by(bea) == ["admin", "ann"] and removable_by(admin) == ["ann"]
    expect remove_person(admin, bea_id) == 403 and remove_person(bea, bea_id) == 403
    rows = table_rows(bea.get("/people").body).map(row => row.cut(' ').0)
    expect rows == ["admin,Admin", "ann,", "bea,Admin"]

    expect remove_person(bea, admin_id) == 303
    expect admin.get("/trips").status() == 401 and not can_log_in("admin")
    expect admin.post("/drives/pump/key/revoke", "", :form).status() == 401
    expect ann.get("/trips/{trip}/samples.csv").contains("2,0,16384,25,8192,12.5")
    later = upload(pump, example_file)
    expect listed(ann, "") == [later, trip]

    name: Text = each("admin", "ADMIN")
    restart_with_admin(name)
    expect not can_log_in(name) and people_listed(bea) == ["ann", "bea"]
  })
}

test "starting with an admin's name again doesn't make them the newest" {
  with_server(() => {
    for name in ["bea", "cy", "bea"] { restart_with_admin(name) }
    expect remove_person(log_in("bea"), id_of("cy")) == 403
    expect remove_person(log_in("cy"), id_of("bea")) == 303
  })
}

test "starting with an engineer's name makes no admin, even once they've been removed" {
  with_server(() => {
    admin = log_in("admin")
    bea = add_engineer(admin, "bea")
    restart_with_admin("bea")
    expect bea.post("/drives", "name=pump&pre_trigger=2", :form).status() == 403

    expect remove_person(admin, id_of("bea")) == 303
    restart_with_admin("bea")
    expect not can_log_in("bea") and people_listed(admin) == ["admin"]
  })
}

test "a change that an admin had begun to send is refused once they're removed" {
  with_server(() => {
    (admin, admin_id) = (log_in("admin"), id_of("admin"))
    pump = add_drive(admin, "pump")
    restart_with_admin("bea")
    (revoked, _, _) = tasks.all(
      () => admin.with_slow_body(20s).post("/drives/pump/key/revoke", "padding=1234567890", :form),
      () => upload(pump.with_slow_body(20s), example_file),
      () => {
        wait(10s)
        expect remove_person(log_in("bea"), admin_id) == 303
      },
    )

    // The library cancels a request whose caller's session ended while its body was arriving.
    expect revoked.status() == 503 and revoked.contains("nothing was done")
    _ = upload(pump, example_at("2027-02-04T00:00:00Z"))
  })
}

test "if every admin tries to remove every other at once, the newest remains" {
  with_server(() => {
    pump = add_drive(log_in("admin"), "pump")
    names: List<Text> = ["admin", "bea", "cy"]
    for name in names[1..] { restart_with_admin(name) }
    (admins, ids) = (names.map(name => log_in(name)), names.map(name => id_of(name)))
    (statuses, trip) = simulate(
      only: [],
      () => tasks.all(
        () => tasks.map_index(9, at => remove_person(admins[at / 3], ids[at % 3])),
        () => upload(pump, example_file),
      ),
    )

    expect statuses.count(status => status == 303) == 2
    power_loss()
    start([])
    expect people_listed(admins[2]) == ["cy"] and listed(admins[2], "") == [trip]
    expect not can_log_in("admin") and not can_log_in("bea")
  })
}
