// Reads back what a page put in a form that also has a password.
import error
import server/account
import server/http { Request }

// Returns none if the request has no such field, as a script's doesn't. A handler's `http.Form`
// would refuse a script that sends its password as JSON.
pub fn value_in(request: Request, name: Literal) -> Text? {
  account.text_in(request, name) catch error.Error { status: 400, .. } { return none }
}
