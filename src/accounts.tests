import server/scenarios { Reply, anonymous }
import ./examples { example_file }
import ./scenes { add_drive, filled_in, hidden_fields, upload, with_server }

with scenarios

test "a browser is asked to sign in, and sees pages until it signs out" {
  with_server(() => {
    var browser = anonymous().with_cookies()
    asked = browser.get("/")
    expect asked.status() == 401 and asked.body.contains(`action="/login"`)

    refused = browser.post("/login", "name=admin&password=not+the+password")
    expect refused.status() == 401 and refused.contains("The name or password is wrong.")

    expect browser.post("/login", "name=admin&password=admin+password").status() == 200
    expect browser.get("/drives").status() == 200

    expect browser.post("/logout", "").status() == 200 and browser.path == "/login"
    expect browser.get("/drives").status() == 401
  })
}

test "another site's form can't act for someone who is signed in" {
  with_server(() => {
    var browser = anonymous().with_cookies()
    _ = browser.post("/login", "name=admin&password=admin+password")
    expect browser.post_cross_site("/drives", "name=pump&pre_trigger=2").status() == 403
  })
}

const right = "name=admin&password=admin+password"
const wrong = "name=admin&password=not+the+password"

// What a browser sends for the sign-in form in this reply.
fn form_in(asked: Reply, typed: Str) -> Text { filled_in(asked.body, "/login", typed) }

test "signing in leads to the link that was opened, even after a wrong password" {
  with_server(() => {
    id = upload(add_drive(scenes.log_in("admin"), "pump"), example_file)
    var browser = anonymous().with_cookies()
    asked = browser.get("/trips/{id}/compare?from_ms=-0.0625&to_ms=0.0625")
    expect asked.status() == 401
    refused = browser.post("/login", form_in(asked, wrong))
    expect refused.status() == 401 and refused.contains("The name or password is wrong.")

    shown = browser.post("/login", form_in(refused, right))
    expect shown.contains("Back to the trip") and shown.contains("Positions 1 to 3,")
  })
}

test "any other sign-in leads to the list" {
  with_server(() => {
    var browser = anonymous().with_cookies()
    for asked in [
      browser.get("/login"),
      browser.get("/login?next=/drives"),
      browser.post("/drives", "name=pump&pre_trigger=2"),
      browser.post("/login", wrong),
    ] {
      expect browser.post("/login", form_in(asked, right)).status() == 200
      expect browser.path == "/trips"
    }
  })
}

test "a script may sign in with JSON" {
  with_server(() => {
    reply = anonymous().post("/login", `{"name":"admin","password":"admin password"}`)
    expect reply.status() == 303 and reply.header("location") == "/"
  })
}

// Signs in with this text in each hidden field, and returns where that leads.
fn location_with(text: Str, after_wrong_password: Bool) -> Text {
  fields = hidden_fields(anonymous().get("/drives").body, "/login")
  planted = fields.map(((name, _)) => "{name}={text.percent_encode()}&").join("")
  var form = planted + right
  if after_wrong_password {
    form = form_in(anonymous().post("/login", planted + wrong, :form), right)
  }

  reply = anonymous().post("/login", form, :form)
  expect reply.status() == 303
  reply.header("location")
}

test "a form that names another site leads to the list" {
  with_server(() => {
    for site in [
      "https://other.example/",
      "//other.example/",
      `/\other.example`,
      "/\t/other.example",
    ] {
      expect location_with(site, false) == "/" and location_with(site, true) == "/"
    }
  })
}

test "opening a path that looks like another site, and then signing in, leads to the list" {
  with_server(() => {
    var browser = anonymous().with_cookies()
    expect browser.get("//other.example/").status() == 404
    expect browser.post("/login", form_in(browser.get("/trips"), right)).status() == 200
    expect browser.path == "/trips"
  })
}

test "a stranger gets the same form whether or not a trip or a drive exists" {
  with_server(() => {
    id = upload(add_drive(scenes.log_in("admin"), "pump"), example_file)
    for (address, real, made_up) in [
      ("/trips/?", id, "0".repeat(id.size)),
      ("/trips/?/capture.json", id, "0".repeat(id.size)),
      ("/drives/?/key", "pump", "mill"),
    ] {
      (found, missing) = (
        anonymous().get(address.replace("?", real)),
        anonymous().get(address.replace("?", made_up)),
      )
      expect found.status() == 401 and missing.status() == 401
      expect found.body.replace(real, made_up) == missing.body
    }
  })
}
