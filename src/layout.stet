// What all of the pages share, and how a failure is shown.
import error
import json { Json }
import markup
import server/http { Request, Response }
import server/page

const style: Html = embed "style.html"

pub fn member_page(title: Str, body: Html, status: u16 = 200) -> Response {
  framed(
    status,
    title,
    "<form method='post' action='/logout'><button>Log out</button></form>",
    body,
  )
}

pub fn public_page(title: Str, body: Html, status: u16 = 200) -> Response {
  framed(status, title, "", body)
}

fn framed(status: u16, title: Str, menu: Html, body: Html) -> Response {
  page.html(status, """
    <!doctype html>
    <html lang="en">
    <meta charset="utf-8">
    <meta name="viewport" content="width=device-width, initial-scale=1">
    <title>{title}</title>
    {style}
    <header><a href="/">Completion Ring Simulator</a>{menu}</header>
    <main><h1>{title}</h1>{body}</main>
    </html>
    """)
}

pub fn table_heading(first: Str, others: [Text]) -> Html {
  var cells = List<Html>()
  for text in others { cells.push("<th>{text}</th>") }

  "<tr><th>{first}</th>{cells}</tr>"
}

pub fn table_row(first: Str, others: [Text]) -> Html {
  var cells = List<Html>()
  for text in others { cells.push("<td>{text}</td>") }

  "<tr><td>{first}</td>{cells}</tr>"
}

// A browser gets a page, or is sent to log in. Any other client gets JSON.
pub fn show_failure(request: Request, failure: error.Error) -> Response {
  coded = http.coded_errors(request, failure)

  // An accept header that can't be read doesn't ask for a page.
  wanted = request.accepts(["application/json", "text/html"]) catch _ { none }
  if wanted != "text/html" { return coded }
  if failure.status == 401 and request.method == "GET" { return http.redirect("/login") }

  body: Html =
    "<p class='problem'>{message_in(coded)}</p><p>Go back, or <a href='/'>start again</a>.</p>"
  public_page("That didn't work", body, failure.status)
}

data Coded is Json { message: Text }

// A refusal about an account has only a code, until `coded_errors` gives it a sentence.
fn message_in(coded: Response) -> Text {
  body = coded.bytes()?.utf8() else panic("an error's body is text")
  json.try_decode<Coded>(body)?.message else panic("an error's body has a message")
}
