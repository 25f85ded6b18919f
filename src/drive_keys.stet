// The key that a drive uploads with. Each drive is a "team" in server/api_keys, with one key at
// most.
import error
import markup
import server/account
import server/api_keys
import server/http { Request, Response, Staff }
import server/members
import server/verbs { Verbs }
import ./hidden_field
import ./layout
import ./state { database, DriveName }

pub fn add_routes(edit router: http.Router<Text>) {
  router.read("GET /drives/:name/key", show)
  router.write("POST /drives/:name/key/revoke", revoke)
  router.with(members.slow, group => group.write("POST /drives/:name/key", issue))
}

// How a form names the key that the drive had when the form was shown.
fn mark_of(key: api_keys.Key?) -> Text { key?.id else "none" }

fn show(_: Staff<Text>, name: DriveName) -> Response {
  if not database.state().drives.has(name) { fail error.not_found() }

  keys = api_keys.list(database.members(), :team(name))
  current: Html = match keys.first() {
    none => "<p>This drive has no key, so it can't upload.</p>"
    some(key) => """
      <p>This drive's key was issued at {key.created_at}. A new key ends it.</p>
      <form method="post" action="/drives/{name}/key/revoke"><button>Revoke the key</button></form>
      """
  }

  layout.respond(
    "Key for {name}",
    """
      {current}
      <form method="post" action="/drives/{name}/key">
        <input type="hidden" name="replaces" value="{mark_of(keys.first())}">
        <label>Your password
          <input name="password" type="password" autocomplete="current-password" required></label>
        <button>Issue a new key</button>
      </form>
      """,
  )
}

// A key outlasts the session that made it, so this always asks for the admin's password.
fn issue(admin: Staff<Text>, request: Request, name: DriveName) -> Response {
  // A script sends only the password, and replaces whichever key there is.
  replaces = hidden_field.value_in(request, "replaces")
  api_keys.create(
    request,
    http.caller_of_staff(admin),
    account.password_in(request),
    label: name,
    database,
    password_grace: 0s,
    (state, tx, key) => {
      if not state.drives.has(name) { fail error.not_found() }
      earlier = api_keys.list(tx.members, :team(name)).filter(other => other.id != key.id)
      if replaces is some(shown) and shown != mark_of(earlier.first()) {
        fail error.conflict(code: "key_changed")  // This takes back the new key too.
      }

      for other in earlier { api_keys.revoke(edit tx, :team(name), other.id) }

      // The library puts the key in this element.
      layout.respond(
        "New key for {name}",
        """
          <p>Give this key to the drive now, since it won't be shown again.</p>
          <p><output id="key"></output></p>
          """,
      )
    },
    rights: :team(name),
    prefix: "drive_",
  ) catch failure {
    if failure.code != "key_changed" { fail failure }
    key_changed_page(name)
  }
}

fn key_changed_page(name: DriveName) -> Response {
  layout.respond(
    "No new key for {name}",
    """
      <p>This drive's key has changed since that form was shown, so the form did nothing.</p>
      <p><a href="/drives/{name}/key">Open the drive's key page</a></p>
      """,
    409,
  )
}

fn revoke(admin: Staff<Text>, request: Request, name: DriveName) -> Response {
  database.write(request, admin, (state, tx) => {
    if not state.drives.has(name) { fail error.not_found() }
    api_keys.revoke_team_keys(edit tx, name)
    http.redirect("/drives/{name}/key")
  })
}
