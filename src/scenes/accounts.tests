// Logging in, and deleting an account.
import json
import server/scenarios { anonymous, day, move_clock, wait }
import ../main { with_server }
import ./helpers/clients { browser, leave, log_in, sign_up }
import ./helpers/requests { burst, post_run, save_run, small }

test "a browser is sent to log in, and then sees its member's runs" with scenarios {
  with_server(() => {
    _ = post_run(sign_up("ann"), small.replace("small", "<b>mine</b>"))
    var visitor = browser()
    expect visitor.get("/").contains("Make an account") and visitor.path == "/login"

    refused = visitor.post("/login", "name=ann&password=not+her+password")
    expect refused.status() == 401 and refused.contains("That didn't work")
    expect visitor.post("/join", "name=bo&password=password123").contains("is too common")

    home = visitor.post("/login", "name=ann&password=ann+password")
    expect visitor.path == "/" and home.body.contains("&lt;b&gt;mine")

    _ = visitor.post("/logout", "")
    expect visitor.get("/").status() == 200 and visitor.path == "/login"
  })
}

test "an old session needs the password to delete the account" with scenarios {
  with_server(() => {
    ann = sign_up("ann")
    wait(day)
    expect ann.delete("/me").status() == 403
    expect ann.call("DELETE", "/me", `{"password":"ann password"}`).status() == 204
  })
}

test "a new session needs the password too" with scenarios {
  with_server(() => {
    ann = sign_up("ann")
    path = "/api/runs/{save_run(ann, burst)}"
    expect ann.call("DELETE", "/me", `{"password":"not my password"}`).status() == 403
    expect ann.delete("/me").status() == 403
    expect ann.get(path).status() == 200

    expect ann.call("DELETE", "/me", `{"password":"ann password"}`).status() == 204
    expect anonymous().post("/login", "name=ann&password=ann+password", :form).status() == 401
  })
}

type Seconds = Int where -3_600 <= it <= 3_600

// The clock may have been set back, so that a session seems to be from the future.
test "whenever I logged in, only my own password deletes my account" (
  since_login: Seconds,
  guess: Text,
  has_logged_in_again: Bool,
) with scenarios {
  if guess == "ann password" { return }
  with_server(() => {
    (joined, _) = (sign_up("ann"), sign_up("bo"))
    ann = if has_logged_in_again { log_in("ann") } else { joined }
    path = "/api/runs/{save_run(ann)}"
    move_clock(Duration.from_seconds(since_login))

    for body in ["", "\{\}", `{"password":"bo password"}`, "\{\"password\":{json.quote(guess)}\}"] {
      expect ann.call("DELETE", "/me", body).status() == 403
    }

    expect ann.call("DELETE", "/me", "password={guess.percent_encode()}", :form).status() == 403
    wait(5s)
    expect ann.get(path).status() == 200
    expect leave(ann, "ann").status() == 204
  })
}
