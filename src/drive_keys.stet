// The key that a drive uploads with. Each drive is a "team" in server/api_keys, with one key at
// most.
import error
import markup
import server/account
import server/api_keys
import server/http { Request, Response, Staff }
import server/members
import server/verbs { Verbs }
import ./layout
import ./state { database, DriveName }

pub fn add_routes(edit router: http.Router<Text>) {
  router.read("GET /drives/:name/key", show)
  router.write("POST /drives/:name/key/revoke", revoke)
  router.with(members.slow, group => group.write("POST /drives/:name/key", issue))
}

fn show(_: Staff<Text>, name: DriveName) -> Response {
  if not database.state().drives.has(name) { fail error.not_found() }

  current: Html = match api_keys.list(database.members(), :team(name)).first() {
    none => "<p>This drive has no key, so it can't upload.</p>"
    some(key) => """
      <p>This drive's key was issued at {key.created_at}. A new key ends it.</p>
      <form method="post" action="/drives/{name}/key/revoke"><button>Revoke the key</button></form>
      """
  }

  layout.respond(
    "Key for {name}",
    """
      {current}
      <form method="post" action="/drives/{name}/key">
        <label>Your password
          <input name="password" type="password" autocomplete="current-password" required></label>
        <button>Issue a new key</button>
      </form>
      """,
  )
}

// A key outlasts the session that made it, so this always asks for the admin's password.
fn issue(admin: Staff<Text>, request: Request, name: DriveName) -> Response {
  api_keys.create(
    request,
    http.caller_of_staff(admin),
    account.password_in(request),
    label: name,
    database,
    password_grace: 0s,
    (state, tx, key) => {
      if not state.drives.has(name) { fail error.not_found() }
      for other in api_keys.list(tx.members, :team(name)) {
        if other.id != key.id { api_keys.revoke(edit tx, :team(name), other.id) }
      }

      // The library puts the key in this element.
      layout.respond(
        "New key for {name}",
        """
          <p>Give this key to the drive now, since it won't be shown again.</p>
          <p><output id="key"></output></p>
          """,
      )
    },
    rights: :team(name),
    prefix: "drive_",
  )
}

fn revoke(admin: Staff<Text>, request: Request, name: DriveName) -> Response {
  database.write(request, admin, (state, tx) => {
    if not state.drives.has(name) { fail error.not_found() }
    api_keys.revoke_team_keys(edit tx, name)
    http.redirect("/drives/{name}/key")
  })
}
