import server/scenarios { anonymous, kill, start }
import ./examples { example_file }
import ./reading { all_between, table_rows }
import ./scenes { with_server }
import ./users { add_drive, add_engineer, log_in, register_drive, upload }

with scenarios

test "a drive is registered once, and survives a crash" {
  with_server(() => {
    admin = log_in("admin")
    expect admin.post("/drives", "name=pump&pre_trigger=2", :form).status() == 303
    kill()
    start([])
    expect admin.post("/drives", "name=pump&pre_trigger=3", :form).status() == 409
  })
}

test "a drive needs a plain name and a sample before its trigger" {
  with_server(() => {
    admin = log_in("admin")
    for form in [
      "name=a/b&pre_trigger=2", "name=&pre_trigger=2", "name=a&pre_trigger=0", "name=a",
    ] {
      expect admin.post("/drives", form, :form).status() == 400
    }
  })
}

test "a stranger can't register a drive" {
  with_server(() => {
    expect anonymous().post("/drives", "name=pump&pre_trigger=2", :form).status() == 401
  })
}

test "the page shows each drive's latest setting" {
  with_server(() => {
    admin = log_in("admin")
    register_drive(admin, "pump", pre_trigger: 200)
    expect admin.get("/drives").body.contains(`value="200"`)
    expect admin.post("/drives/pump/pre-trigger", "pre_trigger=300", :form).status() == 303
    expect admin.get("/drives").body.contains(`value="300"`)
    expect admin.post("/drives/fan/pre-trigger", "pre_trigger=300", :form).status() == 404
  })
}

test "an engineer sees each drive's setting, but none of an admin's links or forms" {
  with_server(() => {
    admin = log_in("admin")
    register_drive(admin, "pump")
    body = add_engineer(admin, "ann").get("/drives").body
    expect table_rows(body) == ["<a href='/trips?drive=pump'>pump</a>,2,"]
    expect not body.contains("Upload key")
    expect all_between(body, "<form", ">") == [` method="post" action="/logout"`]
  })
}

test "names that differ only in case are different drives" {
  with_server(() => {
    admin = log_in("admin")
    for name in ["pump", "Pump"] { _ = upload(add_drive(admin, name), example_file) }
    expect admin.get("/trips?drive=Pump").contains("<p>1 trip</p>")
    expect admin.get("/trips?drive=PUMP").status() == 404
  })
}
