import server/scenarios { checkpoint, count_writes_containing }
import ./scenes { add_drive, between, log_in, with_server }

with scenarios

test "a key is shown once, and is neither saved nor logged" {
  with_server(() => {
    admin = log_in("admin")
    _ = admin.post("/drives", "name=pump&pre_trigger=2", :form)
    expect admin.get("/drives/pump/key").contains("has no key")

    since = checkpoint()
    shown = admin.post("/drives/pump/key", "password=admin+password", :form)
    key = between(shown.body, `id="key">`, "<")
    expect key.starts_with("drive_")
    expect count_writes_containing(key) == 0 and not since.was_logged(key)

    later = admin.get("/drives/pump/key")
    expect later.contains("was issued at") and not later.contains(key)

    expect admin.post("/drives/pump/key/revoke", "", :form).status() == 303
    expect admin.get("/drives/pump/key").contains("has no key")
  })
}

test "a key needs the admin's password and a registered drive" {
  with_server(() => {
    admin = log_in("admin")
    _ = admin.post("/drives", "name=pump&pre_trigger=2", :form)
    expect admin.post("/drives/pump/key", "password=a+wrong+guess", :form).status() == 403
    expect admin.post("/drives/fan/key", "password=admin+password", :form).status() == 404
    expect admin.get("/drives/pump/key").contains("has no key")
  })
}

test "a drive's key opens no page" {
  with_server(() => {
    pump = add_drive(log_in("admin"), "pump")
    expect pump.get("/drives").status() == 401
  })
}
