// Steps that the scenes share. A scene runs the real server on a simulated network, disk and clock.
import server/scenarios { Reply, TestClient, anonymous, as_user, checkpoint, start }
import ./examples { zoom_file }
import ./main

const admin_settings: [Str; 2] = ["ADMIN_NAME=admin", "ADMIN_PASSWORD=admin password"]

pub fn with_server(scene: fn()) { scenarios.run(main.main, settings: admin_settings, scene) }

// Runs a scene on some other server than `main`.
pub fn with_server_of<E>(serve: concurrent fn() fails E, scene: fn()) {
  scenarios.run(() => exit_code_of(serve), settings: admin_settings, scene)
}

// Runs a scene on `older`, until `start(["RELEASE=current"])` puts `main` in its place.
pub fn with_older_server<E>(older: concurrent fn() fails E, scene: fn()) {
  scenarios.run(
    () => if Env.get("RELEASE") == "current" { main.main() } else { exit_code_of(older) },
    settings: admin_settings,
    scene,
  )
}

fn exit_code_of<E>(serve: concurrent fn() fails E) -> u8 {
  serve() catch _ { return 1 }
  0
}

pub fn log_in(name: Str) -> TestClient {
  as_user(name)
    .with_login(anonymous().post("/login", "name={name}&password={name}+password", :form))
}

pub fn can_log_in(name: Str) -> Bool {
  status = anonymous().post("/login", "name={name}&password={name}+password", :form).status()
  expect status is 303 | 401
  status == 303
}

// A page only has the ids of those whom its viewer can remove, so this reads it from the log.
pub fn id_of(name: Str) -> Text {
  since = checkpoint()
  _ = log_in(name)
  between(since.log_lines().join("\n"), "app: ", " logged in")
}

pub fn restart_with_admin(name: Str) {
  start(["ADMIN_NAME={name}", "ADMIN_PASSWORD={name} password"])
}

// Returns the reply's status.
pub fn remove_person(by: TestClient, id: Str) -> Int {
  by.post("/people/{id}/remove", "", :form).status()
}

// The names on the page of people, in order.
pub fn people_listed(admin: TestClient) -> List<Text> {
  table_rows(admin.get("/people").body).map(row => copy row.cut(',').0)
}

// Those of them who have a Remove button.
pub fn removable_by(admin: TestClient) -> List<Text> {
  rows = table_rows(admin.get("/people").body).filter(row => row.contains("<button>Remove<"))
  rows.map(row => copy row.cut(',').0)
}

// Issues a new key, and returns a client that sends it as the drive would.
pub fn issue_key(admin: TestClient, name: Str) -> TestClient {
  drive_with_key(name, admin.post("/drives/{name}/key", "password={admin.name}+password", :form))
}

// A client that sends the key on this page.
pub fn drive_with_key(name: Str, shown: Reply) -> TestClient {
  as_user(name).with_header("authorization", "Bearer {between(shown.body, `id="key">`, "<")}")
}

// The hidden fields of the page's form that posts to `action`, as a browser would read them.
pub fn hidden_fields(body: Str, action: Str) -> List<(Text, Text)> {
  form = between(body, "<form method=\"post\" action=\"{action}\">", "</form>")
  all_between(form, `<input type="hidden"`, ">").map(input => {
    (between(input, `name="`, `"`), between(input, `value="`, `"`).replace("&amp;", "&"))
  })
}

// What a browser sends for that form. `typed` has its other fields, already encoded.
pub fn filled_in(body: Str, action: Str, typed: Str) -> Text {
  hidden = hidden_fields(body, action).map(((name, value)) => "{name}={value.percent_encode()}&")
  hidden.join("") + typed
}

// Registers a drive whose captures have two samples before the trigger.
pub fn add_drive(admin: TestClient, name: Str) -> TestClient {
  expect admin.post("/drives", "name={name}&pre_trigger=2", :form).status() == 303
  issue_key(admin, name)
}

// The text after the first `opening`, up to the next `closing`.
pub fn between(text: Str, opening: Str, closing: Str) -> Text {
  rest = text.cut_text(opening).1 else panic("the text is missing")
  rest.cut_text(closing).0
}

// The text between each `opening` and the next `closing`.
pub fn all_between(text: Str, opening: Str, closing: Str) -> List<Text> {
  text.split_text(opening).list()[1..].map(rest => copy rest.cut_text(closing).0)
}

// The labels of the ticks in a page's first sketch, with spaces between them.
pub fn tick_labels(body: Str) -> Text {
  labels = all_between(between(body, `class="ticks"`, "</g>"), "<text ", "</text>")
  labels.map(label => between(label, ">", "<")).join(" ")
}

// Uploads a file that has to be accepted, and returns its trip's id.
pub fn upload(drive: TestClient, file: Str) -> Text {
  reply = drive.post("/api/trips", file)
  expect reply.status() == 201
  reply.text_at("id")
}

// The ids of the trips that the list shows for this query string, in order.
pub fn listed(client: TestClient, query: Str) -> List<Text> {
  reply = client.get("/trips?{query}")
  expect reply.status() == 200 and reply.body.ends_with("</main>")
  all_between(reply.body, `<tr><td><a href="/trips/`, `"`)
}

// The body of a page's table, as a line for each row, with commas between its cells.
pub fn table_rows(body: Str) -> List<Text> {
  rows = between(body, "<tbody>", "</tbody>").split_text("<tr").list()[1..].map(row => copy row)
  rows.map(
    row => row.split_text("<td>").list()[1..].map(cell => cell.cut_text("</td>").0).join(",")
  )
}

pub fn add_engineer(admin: TestClient, name: Str) -> TestClient {
  expect admin.post("/people", "name={name}&password={name}+password", :form).status() == 303
  log_in(name)
}

// Runs a scene with someone who is signed in, and the address of pump's trip from `zoom_file`.
pub fn with_zoom_example(scene: fn(TestClient, Str)) {
  with_server(() => {
    admin = log_in("admin")
    expect admin.post("/drives", "name=pump&pre_trigger=4", :form).status() == 303
    scene(admin, "/trips/{upload(issue_key(admin, "pump"), zoom_file)}")
  })
}

// Where the first link after this text leads.
pub fn link_after(body: Str, text: Str) -> Text {
  quoted = between(body.cut_text(text).1 else panic("the text is missing"), "<a href=", ">")
  quoted[1..quoted.size - 1].replace("&amp;", "&")
}

// Where the link with this label leads, if the page has one.
pub fn link_to(body: Str, label: Str) -> Text? {
  (before, after) = body.cut_text("\">{label}</a>")
  _ = try after
  before.cut_last('"').1.map(address => address.replace("&amp;", "&"))
}

// Opens the link with this label, and returns the reply's body.
pub fn follow(reader: TestClient, body: Str, label: Str) -> Text {
  reply = reader.get(link_to(body, label) else panic("the link is missing"))
  expect reply.status() == 200
  reply.body
}

// The positions of the rows in a trip's table.
pub fn positions(body: Str) -> List<Int> {
  table_rows(body).map(row => row.cut(',').0.to_int() else panic("a row starts with its position"))
}

pub fn from_to(first: Int, last: Int) -> List<Int> {
  List.filled_by(last - first + 1, at => first + at)
}
