// Helpers that start a scene, which runs the real server on a simulated network, disk and clock.
import server/http
import server/members
import server/scenarios { TestClient, start }
import ./accounts
import ./drive_keys
import ./drives
import ./examples { zoom_file }
import ./main
import ./state { database }
import ./users { add_drive, log_in, upload }

const admin_settings: [Str; 2] = ["ADMIN_NAME=admin", "ADMIN_PASSWORD=admin password"]

pub fn with_server(scene: fn()) { scenarios.run(main.main, settings: admin_settings, scene) }

// Runs a scene on some other server than `main`.
pub fn with_server_of<E>(serve: concurrent fn() fails E, scene: fn()) {
  scenarios.run(() => exit_code_of(serve), settings: admin_settings, scene)
}

// Runs a scene on `older`, until `start(["RELEASE=current"])` puts `main` in its place.
pub fn with_older_server<E>(older: concurrent fn() fails E, scene: fn()) {
  scenarios.run(
    () => if Env.get("RELEASE") == "current" { main.main() } else { exit_code_of(older) },
    settings: admin_settings,
    scene,
  )
}

fn exit_code_of<E>(serve: concurrent fn() fails E) -> u8 {
  serve() catch _ { return 1 }
  0
}

// A stand-in for `main`, with the real routes for signing in, drives and keys, and any that a test
// adds. Its caller opens the store and chooses the admins' role, so `main` has no say in what's
// saved.
pub fn serve_stand_in(admin_role: Int, add_routes: concurrent fn(edit http.Router<Text>)) {
  members.add_admin_from_env("ADMIN_NAME", "ADMIN_PASSWORD", database, role: admin_role)
  http.serve(
    "127.0.0.1",
    scenarios.port,
    http.Config { staff_role: admin_role },
    request => members.identify_caller(request, database.members()),
    http.coded_errors,
    router => {
      accounts.add_routes(edit router)
      drives.add_routes(edit router)
      drive_keys.add_routes(edit router)
      add_routes(edit router)
    },
    store: database.upkeep(),
  )
}

pub fn restart_with_admin(name: Str) {
  start(["ADMIN_NAME={name}", "ADMIN_PASSWORD={name} password"])
}

// Runs a scene with someone who is signed in, and the address of pump's trip from `zoom_file`.
pub fn with_zoom_example(scene: fn(TestClient, Str)) {
  with_server(() => {
    admin = log_in("admin")
    pump = add_drive(admin, "pump", pre_trigger: 4)
    scene(admin, "/trips/{upload(pump, zoom_file)}")
  })
}
