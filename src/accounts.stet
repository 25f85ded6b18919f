// Signing in and out. Nobody signs up by themselves: admins come from the server's settings.
import server/http { Anyone, NoLimit, Request, Response, SignedIn }
import server/members
import server/verbs { Verbs }
import ./destination
import ./layout
import ./state { database }

pub fn add_routes(edit router: http.Router<Text>) {
  router.read(
    "GET /login",
    (_: Anyone) => layout.sign_in_page(200, "Please sign in.", destination.home),
  )
  router.write("POST /logout", log_out)
  router.with(members.slow, group => group.write("POST /login", log_in))
}

// server/members limits the guesses itself.
fn log_in(_: Anyone<NoLimit>, request: Request) -> Response {
  next = destination.sent_with(request)
  members.log_in(
    request,
    members.login_in(request, "name"),
    database,
    (_, _) => http.redirect(next),
  )
}

fn log_out(caller: SignedIn<Text>, request: Request) -> Response {
  members.log_out(request, caller, database, http.redirect("/login"))
}
