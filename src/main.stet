// A server that stores the current captures that motor drives upload when they trip, and shows them
// to maintenance engineers. NOTES.md lists the rules that must always hold.

import cores
import error
import settings
import system
import server/attachments
import server/auth
import server/config
import server/http
import server/members
import server/saved_state
import server/saved_state_disk
import server/verbs { Verbs }
import ./accounts
import ./comparison
import ./downloads
import ./drive_keys
import ./drives
import ./layout
import ./people
import ./state { admin_role, database }
import ./trip_list
import ./trip_page
import ./uploads

// Every route but these needs a credential, wherever it's added.
claim before http.Router.adds(_, route, _) {
  route.entry is :credential | :staff
    or route.text == "GET /"
    or route.text == "GET /login"
    or route.text == "POST /login"
    or route.text == "GET /healthz"
}

// Only an admin may use a route that writes, apart from these.
claim before http.Router.adds(_, route, _) {
  route.entry is :staff
    or not route.writes
    or route.text == "POST /api/trips"
    or route.text == "POST /login"
    or route.text == "POST /logout"
    or route.text == "POST /password"
    or route.text == "GET /healthz"  // It only reads, but the library doesn't tell a proof so.
}

fn add_routes(edit router: http.Router<Text>) {
  accounts.add_routes(edit router)
  people.add_routes(edit router)
  drives.add_routes(edit router)
  drive_keys.add_routes(edit router)
  uploads.add_routes(edit router)
  trip_list.add_routes(edit router)
  trip_page.add_routes(edit router)
  comparison.add_routes(edit router)
  downloads.add_routes(edit router)
  router.read("GET /", (_: http.Anyone) => http.redirect("/trips"))
  router.health("/healthz", () => true)
}

fn sign_in(request: http.SignInRequest) -> auth.SignIn<Text> {
  members.identify_caller(request, database.members())
}

// Drives get JSON, and people get a page.
fn error_response(request: http.Request, failure: error.Error) -> http.Response {
  if request.path.starts_with("/api/") { return http.coded_errors(request, failure) }
  layout.error_page(request, failure)
}

pub const store_options = saved_state.Options {
  members: members.Options { token_transport: :cookie },
  files: attachments.Options { max_bytes_per_owner: 16 << 30 },  // for each drive
}

fn main() { serve(store_options) }

// quotas.tests passes smaller quotas.
pub fn serve(options: saved_state.Options) {
  system.private_file_modes()  // so that this machine's other users can't read what it saves
  host = settings.host("HOST") else "127.0.0.1"
  port = settings.port("PORT") else 8080
  http_config = http.Config { max_body: 65_536, staff_role: admin_role }

  // Check the settings first, since opening the data may upgrade it, and that can't be undone.
  http_config.validate(host)
  with saved_state.Store = saved_state_disk.open(database, options) {
    role = people.new_admin_role(database.members().list().items)
    members.add_admin_from_env("ADMIN_NAME", "ADMIN_PASSWORD", database, role: role)
    cores.each(config.core_count(port), _ => {
      http.serve(
        host,
        port,
        http_config,
        sign_in,
        error_response,
        add_routes,
        store: database.upkeep(),
      )
    })
  }
}
