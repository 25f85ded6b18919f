import server/scenarios { anonymous }
import ./scenes { with_server }

with scenarios

test "a browser is asked to sign in, and sees pages until it signs out" {
  with_server(() => {
    var browser = anonymous().with_cookies()
    asked = browser.get("/")
    expect asked.status() == 401 and asked.body.contains(`action="/login"`)

    refused = browser.post("/login", "name=admin&password=not+the+password")
    expect refused.status() == 401 and refused.contains("The name or password is wrong.")

    expect browser.post("/login", "name=admin&password=admin+password").status() == 200
    expect browser.get("/drives").status() == 200

    expect browser.post("/logout", "").status() == 200 and browser.path == "/login"
    expect browser.get("/drives").status() == 401
  })
}

test "another site's form can't act for someone who is signed in" {
  with_server(() => {
    var browser = anonymous().with_cookies()
    _ = browser.post("/login", "name=admin&password=admin+password")
    expect browser.post_cross_site("/drives", "name=pump&pre_trigger=2").status() == 403
  })
}
