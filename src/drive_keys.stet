// The key that a drive uploads with. Each drive is a "team" in server/api_keys, with one key at
// most.
import error
import markup
import server/account
import server/api_keys
import server/http { Request, Response, Staff }
import server/members
import server/verbs { Verbs }
import ./hidden_field
import ./layout
import ./state { database, DriveName }

pub fn add_routes(edit router: http.Router<Text>) {
  router.read("GET /drives/:name/key", show)
  router.write("POST /drives/:name/key/revoke", revoke)
  router.with(members.slow, group => group.write("POST /drives/:name/key", issue))
}

// A form needs a mark even if its drive has no key, since a post without one is taken for a
// script's, and replaces whichever key there is. No key has this as its id.
const no_key = "none"

// How a form names the key that the drive had when the form was shown.
fn mark_of(key: api_keys.Key?) -> Text { key?.id else no_key }

fn show(_: Staff<Text>, name: DriveName) -> Response {
  if not database.state().drives.has(name) { fail error.not_found() }

  keys = api_keys.list(database.members(), :team(name))
  current: Html = match keys.first() {
    none => "<p>This drive has no key, so it can't upload.</p>"
    some(key) => """
      <p>This drive's key was issued at {key.created_at}. A new key ends it.</p>
      <form method="post" action="/drives/{name}/key/revoke"><button>Revoke the key</button></form>
      """
  }

  layout.respond(
    "Key for {name}",
    """
      {current}
      <form method="post" action="/drives/{name}/key">
        <input type="hidden" name="replaces" value="{mark_of(keys.first())}">
        <label>Your password
          <input name="password" type="password" autocomplete="current-password" required></label>
        <button>Issue a new key</button>
      </form>
      """,
  )
}

// The library makes the new key before the form can be checked. Only a failure takes that key back,
// and only an Error can get out of its change.
const outdated_form = error.conflict(code: "key_changed")

fn issue(admin: Staff<Text>, request: Request, name: DriveName) -> Response {
  replace_key(admin, request, name) catch failure {
    if failure.code != outdated_form.code { fail failure }
    key_changed_page(name)
  }
}

// Returns the page with the new key. A key outlasts the session that made it, so this always asks
// for the admin's password.
fn replace_key(admin: Staff<Text>, request: Request, name: DriveName) -> Response {
  mark = hidden_field.value_in(request, "replaces")
  api_keys.create(
    request,
    http.caller_of_staff(admin),
    account.password_in(request),
    label: name,
    database,
    password_grace: 0s,
    (state, tx, new_key) => {
      if not state.drives.has(name) { fail error.not_found() }
      earlier = api_keys.list(tx.members, :team(name)).filter(key => key.id != new_key.id)
      if is_outdated(mark, earlier.first()) { fail outdated_form }
      for key in earlier { api_keys.revoke(edit tx, :team(name), key.id) }
      new_key_page(name)
    },
    rights: :team(name),
    prefix: "drive_",
  )
}

// A script sends only the password, so its post has no mark and is never outdated.
fn is_outdated(mark: Text?, current: api_keys.Key?) -> Bool {
  mark is some(sent) and sent != mark_of(current)
}

// The library puts the key in the <output>.
fn new_key_page(name: DriveName) -> Response {
  layout.respond(
    "New key for {name}",
    """
      <p>Give this key to the drive now, since it won't be shown again.</p>
      <p><output id="key"></output></p>
      """,
  )
}

fn key_changed_page(name: DriveName) -> Response {
  layout.respond(
    "No new key for {name}",
    """
      <p>This drive's key has changed since that form was shown, so the form did nothing.</p>
      <p><a href="/drives/{name}/key">Open the drive's key page</a></p>
      """,
    409,
  )
}

fn revoke(admin: Staff<Text>, request: Request, name: DriveName) -> Response {
  database.write(request, admin, (state, tx) => {
    if not state.drives.has(name) { fail error.not_found() }
    api_keys.revoke_team_keys(edit tx, name)
    http.redirect("/drives/{name}/key")
  })
}
