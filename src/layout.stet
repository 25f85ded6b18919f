// What every page has around its content, and the pages for signing in and for errors.
import error
import markup
import server/http { Request, Response }
import server/page
import ./destination
import ./explanation

const style: Html = embed "style.html"

fn head(title: Str) -> Html {
  """
    <!doctype html><html lang="en"><meta charset="utf-8">
    <meta name="viewport" content="width=device-width, initial-scale=1">
    <title>{title} · Trip snapshots</title>{style}
    """
}

// A signed-in page, as far as its heading. A streamed page sends this first, and `closing` last.
pub fn opening(title: Str) -> Html {
  """
    {head(title)}
    <nav>
      <a href="/trips">Trips</a>
      <a href="/drives">Drives</a>
      <a href="/people">People</a>
      <form method="post" action="/logout"><button>Sign out</button></form>
    </nav>
    <main><h1>{title}</h1>
    """
}

pub const closing: Html = "</main>"

pub fn respond(title: Str, content: Html, status: u16 = 200) -> Response {
  page.html(status, "{opening(title)}{content}{closing}")
}

// `next` is the address that signing in leads to.
pub fn sign_in_page(status: u16, message: Str, next: Href) -> Response {
  page.html(status, """
    {head("Sign in")}
    <main><h1>Trip snapshots</h1><p>{message}</p>
    <form method="post" action="/login">
      <input type="hidden" name="next" value="{next}">
      <label>Name <input name="name" autocomplete="username" required autofocus></label>
      <label>Password
        <input name="password" type="password" autocomplete="current-password" required></label>
      <button>Sign in</button>
    </form></main>
    """)
}

pub fn error_page(request: Request, failure: error.Error) -> Response {
  if failure.status == 401 {
    return sign_in_page(401, "Please sign in.", destination.asked_for(request))
  }

  respond("That didn't work", "<p>{explanation.of(failure)}</p>", failure.status)
}
