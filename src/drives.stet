// Registering drives.
import error
import server/http { Request, Response, Staff }
import server/verbs { Verbs }
import ./capture { PreTrigger }
import ./state { database, Drive, DriveName }

pub fn add_routes(edit router: http.Router<Text>) { router.write("POST /drives", register) }

data NewDrive is http.Form { name: DriveName, pre_trigger: PreTrigger }

fn register(admin: Staff<Text>, request: Request, new: NewDrive) -> Response {
  database.write(request, admin, (state, _) => {
    if state.drives.has(new.name) { fail error.conflict("A drive already has that name.") }
    state.drives.insert(new.name, Drive { pre_trigger: new.pre_trigger })
    http.redirect("/drives")
  })
}
