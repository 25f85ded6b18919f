import server/scenarios { anonymous, kill, start }
import ./scenes { log_in, with_server }

with scenarios

test "a drive is registered once, and survives a crash" {
  with_server(() => {
    admin = log_in("admin")
    expect admin.post("/drives", "name=pump&pre_trigger=2", :form).status() == 303
    kill()
    start([])
    expect admin.post("/drives", "name=pump&pre_trigger=3", :form).status() == 409
  })
}

test "a drive needs a plain name and a sample before its trigger" {
  with_server(() => {
    admin = log_in("admin")
    for form in [
      "name=a/b&pre_trigger=2", "name=&pre_trigger=2", "name=a&pre_trigger=0", "name=a",
    ] {
      expect admin.post("/drives", form, :form).status() == 400
    }
  })
}

test "a stranger can't register a drive" {
  with_server(() => {
    expect anonymous().post("/drives", "name=pump&pre_trigger=2", :form).status() == 401
  })
}

test "the page shows each drive's latest setting" {
  with_server(() => {
    admin = log_in("admin")
    _ = admin.post("/drives", "name=pump&pre_trigger=200", :form)
    expect admin.get("/drives").body.contains(`value="200"`)
    expect admin.post("/drives/pump/pre-trigger", "pre_trigger=300", :form).status() == 303
    expect admin.get("/drives").body.contains(`value="300"`)
    expect admin.post("/drives/fan/pre-trigger", "pre_trigger=300", :form).status() == 404
  })
}
