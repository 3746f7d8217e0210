// Signing up, logging in and leaving.
import server/account
import server/http { Anyone, NoLimit, Request, Response, SignedIn }
import server/members
import server/verbs { Verbs }
import ./layout
import ./state { database, State }

pub fn add_routes(edit router: http.Router<Text>) {
  router.read("GET /login", welcome)
  router.write("POST /logout", log_out)

  // These hash a password, so they get a longer time limit.
  router.with(members.slow, group => {
    group.write("POST /join", join)
    group.write("POST /login", log_in)
    group.write("DELETE /me", leave)
  })

  members.on_removed(edit router, database, State.remove_member)
}

fn welcome(_: Anyone) -> Response {
  layout.public_page(
    "Welcome",
    """
      <p>See what happens when I/O completions arrive faster than a program reaps them.</p>
      <div class="columns">
      <form method="post" action="/login">
        <h2>Log in</h2>
        <label>Name<br><input name="name" autocomplete="username" required></label>
        <label>Password<br><input name="password" type="password" autocomplete="current-password" required></label>
        <button>Log in</button>
      </form>
      <form method="post" action="/join">
        <h2>Make an account</h2>
        <label>Name<br><input name="name" autocomplete="username" required></label>
        <label>Password<br><input name="password" type="password" autocomplete="new-password" minlength="8" required></label>
        <button>Join</button>
      </form>
      </div>
      """,
  )
}

// The body may be a form or JSON.
fn login_in(request: Request) -> members.Login {
  members.Login(account.text_in(request, "name"), account.password_in(request))
}

// server/members limits the rate of these two itself.
fn join(_: Anyone<NoLimit>, request: Request) -> Response {
  members.sign_up_and_log_in(request, login_in(request), database, (_, _) => http.redirect("/"))
}

fn log_in(_: Anyone<NoLimit>, request: Request) -> Response {
  members.log_in(request, login_in(request), database, (_, _) => http.redirect("/"))
}

fn log_out(caller: SignedIn<Text>, request: Request) -> Response {
  members.log_out(request, caller, database, http.redirect("/login"))
}

// This can't be undone, so it takes the password even from a member who has just logged in.
fn leave(caller: SignedIn<Text>, request: Request) -> Response {
  password = account.password_if_sent(request)
  members.delete_account(request, caller, password, database, password_grace: 0s)
}
