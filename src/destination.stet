// Where signing in leads. The sign-in form carries that address in its field "next".
import server/http { Request }
import ./hidden_field

// This leads on to the list of trips.
pub const home: Href = "/"

// For a request that was refused until someone signs in. A post can't be opened again by a link.
pub fn asked_for(request: Request) -> Href {
  if request.method != "GET" { return home }

  // A browser leaves a backslash as it is in a query, but an Href can't have one.
  checked(request.target().replace(`\`, "%5C"))
}

// For a post of the sign-in form, whose fields may have been changed to anything.
pub fn sent_with(request: Request) -> Href {
  next = hidden_field.value_in(request, "next") else return home
  checked(next)
}

// An Href may have a DEL in it, but a redirect to one gets 500.
fn checked(address: Str) -> Href {
  if address.has_controls() { return home }
  Href.on_this_site(address) else home
}
