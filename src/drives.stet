// The page of drives, where an admin registers them and keeps their settings.
import error
import markup
import server/http { Request, Response, SignedIn, Staff }
import server/verbs { Verbs }
import ./capture { PreTrigger }
import ./layout
import ./state { admin_role, database, Drive, DriveName }

pub fn add_routes(edit router: http.Router<Text>) {
  router.read("GET /drives", list)
  router.write("POST /drives", register)
  router.write("POST /drives/:name/pre-trigger", set_pre_trigger)
}

fn list(caller: SignedIn<Text>, request: Request) -> Response {
  is_admin = caller.role >= admin_role
  drives = database.read(request, state => state.drives.all().to_list())
  rows = drives.map(((name, drive)) => row(name, drive, is_admin))
  form: Html = if is_admin { registration_form } else { "" }
  layout.respond(
    "Drives",
    """
      {form}
      <table>
      <thead><tr><th>Drive</th><th>Samples before the trigger</th><th></th></tr></thead>
      <tbody>{rows}</tbody>
      </table>
      """,
  )
}

const registration_form: Html = """
  <form method="post" action="/drives">
    <label>Name <input name="name" required></label>
    <label>Samples before the trigger <input name="pre_trigger" type="number" min="1" required></label>
    <button>Register a drive</button>
  </form>
  """

fn row(name: DriveName, drive: Drive, is_admin: Bool) -> Html {
  pre_trigger: Html = if is_admin { pre_trigger_form(name, drive) } else { "{drive.pre_trigger}" }
  key: Html = if is_admin { "<a href='/drives/{name}/key'>Upload key</a>" } else { "" }
  "<tr><td><a href='/trips?drive={name}'>{name}</a></td><td>{pre_trigger}</td><td>{key}</td></tr>"
}

fn pre_trigger_form(name: DriveName, drive: Drive) -> Html {
  """
    <form method="post" action="/drives/{name}/pre-trigger">
      <input name="pre_trigger" type="number" min="1" value="{drive.pre_trigger}" required
        aria-label="Samples before the trigger">
      <button>Save</button>
    </form>
    """
}

data NewDrive is http.Form { name: DriveName, pre_trigger: PreTrigger }

fn register(admin: Staff<Text>, request: Request, new: NewDrive) -> Response {
  database.write(request, admin, (state, _) => {
    if state.drives.has(new.name) { fail error.conflict("A drive already has that name.") }
    state.drives.insert(new.name, Drive { pre_trigger: new.pre_trigger })
    http.redirect("/drives")
  })
}

data Setting is http.Form { pre_trigger: PreTrigger }

fn set_pre_trigger(
  admin: Staff<Text>,
  request: Request,
  name: DriveName,
  new: Setting,
) -> Response {
  database.write(request, admin, (state, _) => {
    is_found = state.drives.update(name, drive => { drive.pre_trigger = new.pre_trigger })
    if not is_found { fail error.not_found() }
    http.redirect("/drives")
  })
}
