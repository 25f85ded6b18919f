// The page of people, where an admin adds engineers and removes those who have left, and anyone
// changes their password.
import markup
import server/account
import server/http { Request, Response, SignedIn, Staff }
import server/members { Member }
import server/verbs { Verbs }
import ./layout
import ./state { admin_role, database }

pub fn add_routes(edit router: http.Router<Text>) {
  router.read("GET /people", list)
  router.write("POST /people/:id/remove", remove)
  router.with(members.slow, group => {
    group.write("POST /people", add)
    group.write("POST /password", change_password)
  })
}

// An admin can remove just those whose role is lower, so each new one gets the highest yet. Nobody
// can remove the newest, so one always remains, and a role is never given twice.
pub fn new_admin_role(everyone: [Member]) -> Int {
  claim result >= admin_role and every member in everyone { member.role < result }

  var role = admin_role
  for member in everyone { role = max(role, member.role + 1) }
  role
}

fn list(caller: SignedIn<Text>) -> Response {
  if caller.role < admin_role { return layout.respond("People", password_form) }

  rows = database.members().list().items.map(member => row(member, caller.role))
  layout.respond(
    "People",
    """
      <form method="post" action="/people">
        <label>Name <input name="name" autocomplete="off" required></label>
        <label>First password
          <input name="password" type="password" autocomplete="new-password" required></label>
        <button>Add an engineer</button>
      </form>
      <table><thead><tr><th>Name</th><th></th></tr></thead><tbody>{rows}</tbody></table>
      {password_form}
      """,
  )
}

fn row(member: Member, viewer_role: Int) -> Html {
  title = if member.role >= admin_role { "Admin" } else { "" }
  if member.role >= viewer_role { return "<tr><td>{member.name}</td><td>{title}</td></tr>" }
  """
    <tr><td>{member.name}</td>
    <td>{title} <form method="post" action="/people/{member.id}/remove"><button>Remove</button></form></td></tr>
    """
}

const password_form: Html = """
  <h2>Your password</h2>
  <form method="post" action="/password">
    <label>Current password
      <input name="password" type="password" autocomplete="current-password" required></label>
    <label>New password
      <input name="new_password" type="password" autocomplete="new-password" required></label>
    <button>Change it</button>
  </form>
  """

data NewEngineer is http.Form { name: Text, password: Text }

// An engineer has no data of their own, so knowing their first password only matters once the admin
// has left, which README.md covers.
fn add(admin: Staff<Text>, request: Request, new: NewEngineer) -> Response {
  hash = members.hash_password(new.password, database)
  database.write(request, admin, (_, tx) => {
    _ = members.add_account(edit tx, new.name, hash, database)
    http.redirect("/people")
  })
}

fn remove(admin: Staff<Text>, request: Request, id: Str) -> Response {
  permission = members.as_staff(admin)
  database.write(request, admin, (_, tx) => {
    members.remove_account(edit tx, id, permission, database)
    http.redirect("/people")
  })
}

fn change_password(caller: SignedIn<Text>, request: Request) -> Response {
  (current, new) = (account.password_in(request), account.password_in(request, "new_password"))
  members.new_password(request, caller, current, new, database, (_, _) => {
    layout.respond("Password changed", "<p>Your other sessions have ended.</p>")
  })
}
