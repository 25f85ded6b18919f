import tasks
import server/scenarios { Reply, TestClient, checkpoint, count_writes_containing, kill, start }
import ./examples { example_file }
import ./reading { between, filled_in }
import ./scenes { with_server }
import ./users { add_drive, drive_with_key, issue_key, log_in, register_drive }

with scenarios

test "a key is shown once, and is neither saved nor logged" {
  with_server(() => {
    admin = log_in("admin")
    register_drive(admin, "pump")
    expect admin.get("/drives/pump/key").contains("has no key")

    since = checkpoint()
    shown = admin.post("/drives/pump/key", "password=admin+password", :form)
    key = between(shown.body, `id="key">`, "<")
    expect key.starts_with("drive_")
    expect count_writes_containing(key) == 0 and not since.was_logged(key)

    later = admin.get("/drives/pump/key")
    expect later.contains("was issued at") and not later.contains(key)

    expect admin.post("/drives/pump/key/revoke", "", :form).status() == 303
    expect admin.get("/drives/pump/key").contains("has no key")
  })
}

test "a key needs the admin's password and a registered drive" {
  with_server(() => {
    admin = log_in("admin")
    register_drive(admin, "pump")
    expect admin.post("/drives/pump/key", "password=a+wrong+guess", :form).status() == 403
    expect admin.post("/drives/fan/key", "password=admin+password", :form).status() == 404
    expect admin.get("/drives/pump/key").contains("has no key")
  })
}

test "a key may be revoked twice, but only for a registered drive" {
  with_server(() => {
    admin = log_in("admin")
    pump = add_drive(admin, "pump")
    for _ in 0..2 {
      expect admin.post("/drives/pump/key/revoke", "", :form).status() == 303
    }

    expect pump.post("/api/trips", example_file).status() == 401
    expect admin.post("/drives/fan/key/revoke", "", :form).status() == 404
  })
}

test "a drive's key opens no page" {
  with_server(() => {
    pump = add_drive(log_in("admin"), "pump")
    expect pump.get("/drives").status() == 401
  })
}

const fan_key = "/drives/fan/key"

// Runs a scene with an admin, and a drive called fan that has no key yet.
fn with_fan(scene: fn(TestClient)) {
  with_server(() => {
    admin = log_in("admin")
    register_drive(admin, "fan")
    scene(admin)
  })
}

// Opens fan's key page, and returns what its form would send.
fn open_form(admin: TestClient) -> Text {
  filled_in(admin.get(fan_key).body, fan_key, "password=admin+password")
}

fn can_upload(drive: TestClient) -> Bool {
  status = drive.post("/api/trips", example_file).status()
  expect status is 200 | 201 | 401
  status != 401
}

fn check_turned_away(reply: Reply) {
  expect reply.status() == 409 and reply.contains("key has changed")
  expect reply.contains("<a href=\"{fan_key}\">")
  expect not reply.contains("drive_") and not reply.contains(`id="key"`)
}

test "a form that's sent again, or was opened before the key changed, leaves the key alone" {
  with_fan(admin => {
    (first, second) = (open_form(admin), open_form(admin))
    fan = drive_with_key("fan", admin.post(fan_key, first, :form))
    check_turned_away(admin.post(fan_key, first, :form))
    kill()
    start([])
    for form in [first, second] { check_turned_away(admin.post(fan_key, form, :form)) }
    expect can_upload(fan)

    renewed = drive_with_key("fan", admin.post(fan_key, open_form(admin), :form))
    expect can_upload(renewed) and not can_upload(fan)
  })
}

test "an outdated form with a wrong password is refused for the password" {
  with_fan(admin => {
    outdated = filled_in(admin.get(fan_key).body, fan_key, "password=a+wrong+guess")
    fan = issue_key(admin, "fan")
    reply = admin.post(fan_key, outdated, :form)
    expect reply.status() == 403 and reply.contains("That isn't your password.")
    expect can_upload(fan)
  })
}

test "a form that's sent four times at once issues one key" {
  with_fan(admin => {
    if each(false, true) { _ = issue_key(admin, "fan") }
    form = open_form(admin)
    replies = simulate(only: [], () => tasks.map_index(4, _ => admin.post(fan_key, form, :form)))
    [issued] = replies.filter(reply => reply.status() == 200) else panic("one has to have a key")
    for reply in replies.filter(reply => reply.status() != 200) { check_turned_away(reply) }
    fan = drive_with_key("fan", issued)
    expect can_upload(fan)

    expect can_upload(issue_key(admin, "fan")) and not can_upload(fan)
  })
}

test "a script may send the password alone as JSON too" {
  with_fan(admin => {
    replaced = issue_key(admin, "fan")
    fan = drive_with_key("fan", admin.post(fan_key, `{"password":"admin password"}`))
    expect can_upload(fan) and not can_upload(replaced)
  })
}

// A number picks one of the forms that are up to date, of which there's always one.
type Step = send(u8) | script | revoke | restart
type Steps = List<Step> where it.size <= 8

test "in any order, a form issues a key only while the drive has the one that it was shown for" (
  steps: Steps,
) {
  set_time_limit(2m)
  with_fan(admin => {
    // `current` is a position in `keys`, and each form has what it was when that was opened.
    var keys = List<TestClient>(), current: Int? = none, forms = List<(Text, Int?)>()
    for step in steps {
      forms.push((open_form(admin), current))
      match step {
        :send(which) => {
          fresh = forms.filter(((_, shown_for)) => shown_for == current)
          keys.push(drive_with_key("fan", admin.post(fan_key, fresh[which % fresh.size].0, :form)))
          current = keys.size - 1
        }
        :script => {
          keys.push(issue_key(admin, "fan"))
          current = keys.size - 1
        }
        :revoke => {
          expect admin.post("{fan_key}/revoke", "", :form).status() == 303
          current = none
        }
        :restart => start([])
      }

      for (form, shown_for) in forms {
        if shown_for != current { check_turned_away(admin.post(fan_key, form, :form)) }
      }

      for at, key in keys { expect can_upload(key) == (current == at) }
    }
  })
}
