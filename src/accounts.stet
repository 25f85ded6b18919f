// Signing in and out. Nobody signs up by themselves: admins come from the server's settings.
import error
import server/http { Anyone, NoLimit, Request, Response, SignedIn }
import server/members
import server/verbs { Verbs }
import ./destination
import ./layout
import ./state { database }

// The sign-in form carries an address of up to 32 KiB, each of whose bytes may be sent as five.
const max_form_bytes = 192 << 10

pub fn add_routes(edit router: http.Router<Text>) {
  router.read(
    "GET /login",
    (_: Anyone) => layout.sign_in_page(200, "Please sign in.", destination.home),
  )
  router.write("POST /logout", log_out)
  options = http.Options { ..members.slow, max_body: max_form_bytes }
  router.with(options, group => group.write("POST /login", log_in))
}

// server/members limits the guesses itself.
fn log_in(_: Anyone<NoLimit>, request: Request) -> Response {
  next = destination.sent_with(request)
  members.log_in(
    request,
    members.login_in(request, "name"),
    database,
    (_, _) => http.redirect(next),
  ) catch error.Error { status: 401, .. } {
    // The page for errors can't always read the request's body, so it would lose `next`.
    layout.sign_in_page(401, "The name or password is wrong.", next)
  }
}

fn log_out(caller: SignedIn<Text>, request: Request) -> Response {
  members.log_out(request, caller, database, http.redirect("/login"))
}
