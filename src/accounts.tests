import server/scenarios { Reply, anonymous, set_disk_fault }
import ./examples { example_file }
import ./reading { filled_in, hidden_fields }
import ./scenes { with_server }
import ./users { add_drive, upload }

with scenarios

test "a browser is asked to sign in, and sees pages until it signs out" {
  with_server(() => {
    var browser = anonymous().with_cookies()
    asked = browser.get("/")
    expect asked.status() == 401 and asked.body.contains(`action="/login"`)

    refused = browser.post("/login", "name=admin&password=not+the+password")
    expect refused.status() == 401 and refused.contains("The name or password is wrong.")

    expect browser.post("/login", "name=admin&password=admin+password").status() == 200
    expect browser.get("/drives").status() == 200

    expect browser.post("/logout", "").status() == 200 and browser.path == "/login"
    expect browser.get("/drives").status() == 401
  })
}

test "while the disk is full nobody can sign in, but those who have can still read" {
  with_server(() => {
    admin = users.log_in("admin")
    id = upload(add_drive(admin, "pump"), example_file)
    set_disk_fault(:full)
    expect anonymous().post("/login", right, :form).status() == 507
    expect admin.get("/trips/{id}").status() == 200
  })
}

test "another site's form can't act for someone who is signed in" {
  with_server(() => {
    var browser = anonymous().with_cookies()
    _ = browser.post("/login", "name=admin&password=admin+password")
    expect browser.post_cross_site("/drives", "name=pump&pre_trigger=2").status() == 403
  })
}

const right = "name=admin&password=admin+password"
const wrong = "name=admin&password=not+the+password"

// What a browser sends for the sign-in form in this reply.
fn form_in(asked: Reply, typed: Str) -> Text { filled_in(asked.body, "/login", typed) }

test "signing in leads to the link that was opened, even after a wrong password" {
  with_server(() => {
    id = upload(add_drive(users.log_in("admin"), "pump"), example_file)
    var browser = anonymous().with_cookies()
    asked = browser.get("/trips/{id}/compare?from_ms=-0.0625&to_ms=0.0625")
    expect asked.status() == 401
    refused = browser.post("/login", form_in(asked, wrong))
    expect refused.status() == 401 and refused.contains("The name or password is wrong.")

    shown = browser.post("/login", form_in(refused, right))
    expect shown.contains("Back to the trip") and shown.contains("Positions 1 to 3,")
  })
}

test "signing in leads to the link that was opened, even if a wrong password arrives slowly" {
  with_server(() => {
    slow = anonymous().with_slow_body(5s)
    refused = slow.post("/login", form_in(anonymous().get("/drives"), wrong), :form)
    expect slow.post("/login", form_in(refused, right), :form).header("location") == "/drives"
  })
}

test "a sign-in that no page or download asked for leads to the list" {
  with_server(() => {
    var browser = anonymous().with_cookies()
    for asked in [
      browser.get("/login"),
      browser.get("/login?next=/drives"),
      browser.post("/drives", "name=pump&pre_trigger=2"),
      browser.post("/login", wrong),
    ] {
      expect browser.post("/login", form_in(asked, right)).status() == 200
      expect browser.path == "/trips"
    }
  })
}

test "a script may sign in with JSON" {
  with_server(() => {
    reply = anonymous().post("/login", `{"name":"admin","password":"admin password"}`)
    expect reply.status() == 303 and reply.header("location") == "/"
  })
}

test "the longest link doesn't stop its form from signing in" {
  with_server(() => {
    address = "/trips?note={each("/", `\`).repeat(32_000)}"
    refused = anonymous().post("/login", form_in(anonymous().get(address), wrong), :form)
    reply = anonymous().post("/login", form_in(refused, right), :form)
    expect reply.status() == 303 and reply.header("location").replace("%5C", `\`) == address
  })
}

// Returns none for a form that's too large, which no link can make.
fn send(form: Str) -> Reply? {
  reply = anonymous().post("/login", form, :form)
  expect (reply.status() == 413) == (form.size > 192 * 1024)
  if reply.status() == 413 { none } else { reply }
}

// Signs in with this text in each hidden field, and returns where that leads.
fn location_with(text: Str, after_wrong_password: Bool) -> Text? {
  fields = hidden_fields(anonymous().get("/drives").body, "/login")
  planted = fields.map(((name, _)) => "{name}={text.percent_encode()}&").join("")
  var form = planted + right
  if after_wrong_password { form = form_in(try send(planted + wrong), right) }

  reply = try send(form)
  expect reply.status() == 303
  reply.header("location")
}

test "a form that names another site leads to the list" {
  with_server(() => {
    for site in [
      "https://other.example/",
      "//other.example/",
      `/\other.example`,
      "/\t/other.example",
    ] {
      expect location_with(site, false) == "/" and location_with(site, true) == "/"
    }
  })
}

test "a form whose address has a control character, which no redirect can carry, leads to the list" {
  with_server(() => {
    for text in ["/\u{7f}", "/\u{0}", "/trips\r\nset-cookie: a=b"] {
      expect location_with(text, false) == "/" and location_with(text, true) == "/"
    }
  })
}

test "opening a path that looks like another site, and then signing in, leads to the list" {
  with_server(() => {
    var browser = anonymous().with_cookies()
    expect browser.get("//other.example/").status() == 404
    expect browser.post("/login", form_in(browser.get("/trips"), right)).status() == 200
    expect browser.path == "/trips"
  })
}

test "a stranger gets the same form whether or not a trip or a drive exists" {
  with_server(() => {
    id = upload(add_drive(users.log_in("admin"), "pump"), example_file)
    for (address, real, made_up) in [
      ("/trips/?", id, "0".repeat(id.size)),
      ("/trips/?/capture.json", id, "0".repeat(id.size)),
      ("/drives/?/key", "pump", "mill"),
    ] {
      (found, missing) = (
        anonymous().get(address.replace("?", real)),
        anonymous().get(address.replace("?", made_up)),
      )
      expect found.status() == 401 and missing.status() == 401
      expect found.body.replace(real, made_up) == missing.body
    }
  })
}

// Printable bytes, which a browser may put in a query as they are.
type QueryByte = u8 where '!' <= it <= '~' and not (it is '"' | '#' | '\'' | '<' | '>')
type Tries = Int where 0 <= it <= 2

test "signing in leads to any page or download that asked for it, with any query" (
  query: List<QueryByte>,
  wrong_tries: Tries,
) {
  with_server(() => {
    trip = "/trips/{upload(add_drive(users.log_in("admin"), "pump"), example_file)}"
    of_trip = ["", "/compare", "/samples.csv", "/capture.json"].map(view => "{trip}{view}")
    note = query.map(byte => "{Char(byte)}").join("").replace("%", "%25")
    for path in of_trip + ["/trips", "/drives", "/drives/pump/key", "/people"] {
      address = "{path}?from_ms=0&note={note}"
      var asked = anonymous().get(address)
      for _ in 0..wrong_tries {
        asked = anonymous().post("/login", form_in(asked, wrong), :form)
      }

      location = anonymous().post("/login", form_in(asked, right), :form).header("location")

      // A server reads a backslash in the same way whether or not it's escaped.
      expect location.replace("%5C", `\`) == address
    }
  })
}

// What can change which site a browser takes an address for.
const pieces: [Str; 16] = [
  "/",
  "//",
  `\`,
  "\t",
  "\n",
  "\r",
  " ",
  "\u{0}",
  "\u{7f}",
  "\u{ff0f}",
  ".",
  "%2f",
  "@",
  "?",
  "https:",
  "other.example",
]

// A browser drops tabs and line breaks from an address, and takes a backslash for a slash.
fn stays_on_this_site(location: Str) -> Bool {
  as_read = location.replace("\t", "").replace("\n", "").replace("\r", "").replace(`\`, "/")
  as_read.starts_with("/") and not as_read.starts_with("//")
}

test "whatever the form's fields say, signing in works and stays on this site" (
  chosen: List<u8>,
  rest: Text,
  after_wrong_password: Bool,
) {
  text = chosen.map(at => pieces[at % pieces.size]).join("") + rest
  with_server(() => {
    for start in ["", "/"] {
      location = location_with("{start}{text}", after_wrong_password) else continue
      expect stays_on_this_site(location)
    }
  })
}
