// Helpers that act as the server's users in a scene: its admins, engineers and drives. Each
// person's password is their name, a space and "password".
import server/scenarios {
  Reply, TestClient, anonymous, as_user, checkpoint, count_files_containing,
}
import ./reading { all_between, between, link_to, table_rows }

pub fn log_in(name: Str) -> TestClient {
  as_user(name)
    .with_login(anonymous().post("/login", "name={name}&password={name}+password", :form))
}

pub fn can_log_in(name: Str) -> Bool {
  status = anonymous().post("/login", "name={name}&password={name}+password", :form).status()
  expect status is 303 | 401
  status == 303
}

// A page only has the ids of those whom its viewer can remove, so this reads it from the log.
pub fn id_of(name: Str) -> Text {
  since = checkpoint()
  _ = log_in(name)
  between(since.log_lines().join("\n"), "app: ", " logged in")
}

pub fn add_engineer(admin: TestClient, name: Str) -> TestClient {
  expect admin.post("/people", "name={name}&password={name}+password", :form).status() == 303
  log_in(name)
}

// Returns the reply's status.
pub fn remove_person(by: TestClient, id: Str) -> Int {
  by.post("/people/{id}/remove", "", :form).status()
}

// The names on the page of people, in order.
pub fn people_listed(admin: TestClient) -> List<Text> {
  table_rows(admin.get("/people").body).map(row => copy row.cut(',').0)
}

// Those of them who have a Remove button.
pub fn removable_by(admin: TestClient) -> List<Text> {
  rows = table_rows(admin.get("/people").body).filter(row => row.contains("<button>Remove<"))
  rows.map(row => copy row.cut(',').0)
}

// The drive has no key yet. The default count is the one that `example_file` needs.
pub fn register_drive(admin: TestClient, name: Str, pre_trigger: Int = 2) {
  expect admin.post("/drives", "name={name}&pre_trigger={pre_trigger}", :form).status() == 303
}

// Registers a drive, and returns a client that has its key.
pub fn add_drive(admin: TestClient, name: Str, pre_trigger: Int = 2) -> TestClient {
  register_drive(admin, name, pre_trigger)
  issue_key(admin, name)
}

// Issues a new key, and returns a client that sends it as the drive would.
pub fn issue_key(admin: TestClient, name: Str) -> TestClient {
  drive_with_key(name, admin.post("/drives/{name}/key", "password={admin.name}+password", :form))
}

// A client that sends the key on this page.
pub fn drive_with_key(name: Str, shown: Reply) -> TestClient {
  as_user(name).with_header("authorization", "Bearer {between(shown.body, `id="key">`, "<")}")
}

// Uploads a file that has to be accepted, and returns its trip's id.
pub fn upload(drive: TestClient, file: Str) -> Text {
  reply = drive.post("/api/trips", file)
  expect reply.status() == 201
  reply.text_at("id")
}

// The ids of the trips that the list shows for this query string, in order.
pub fn listed(client: TestClient, query: Str) -> List<Text> {
  reply = client.get("/trips?{query}")
  expect reply.status() == 200 and reply.body.ends_with("</main>")
  all_between(reply.body, `<tr><td><a href="/trips/`, `"`)
}

// The ids of all the trips in the list. It also checks that the disk has one raw file for each and
// no other, so an empty list means that nothing was stored.
pub fn stored_trips(reader: TestClient) -> List<Text> {
  only_in_a_raw_file = "write_index"
  ids = listed(reader, "")
  expect count_files_containing(only_in_a_raw_file) == ids.size
  ids
}

// Opens the link with this label, and returns the reply's body.
pub fn follow(reader: TestClient, body: Str, label: Str) -> Text {
  reply = reader.get(link_to(body, label) else panic("the link is missing"))
  expect reply.status() == 200
  reply.body
}
