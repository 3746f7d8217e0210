// The people who call the server in a scene.
import server/scenarios { BrowserClient, Reply, TestClient, anonymous, as_user }

pub fn sign_up(name: Str) -> TestClient {
  as_user(name).with_login(anonymous().post("/join", "name={name}&password={name}+password", :form))
}

pub fn log_in(name: Str) -> TestClient {
  as_user(name)
    .with_login(anonymous().post("/login", "name={name}&password={name}+password", :form))
}

pub fn leave(client: TestClient, name: Str) -> Reply {
  client.call("DELETE", "/me", "password={name}+password", :form)
}

// The client sends this idempotency key with each request. No other helper sends one.
pub fn with_key(client: TestClient, key: Str) -> TestClient {
  client.with_header("idempotency-key", key)
}

pub fn browser() -> BrowserClient {
  anonymous().with_header("accept", "text/html,*/*;q=0.8").with_cookies()
}

pub fn browser_of(name: Str) -> BrowserClient {
  var visitor = browser()
  _ = visitor.post("/join", "name={name}&password={name}+password")
  visitor
}
