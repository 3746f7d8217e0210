// How a failure is shown, and how a host can tell that the server is up.
import server/scenarios { anonymous }
import ../main { with_server }
import ./helpers/clients { sign_up }

test "a failure is a page if the client prefers HTML, and otherwise JSON" with scenarios {
  with_server(() => {
    ann = sign_up("ann")
    page = ann.with_header("accept", "text/html").get("/runs/nothing")
    expect page.status() == 404 and page.header("content-type").starts_with("text/html")

    for client in [ann.with_header("accept", "*/*"), ann.with_header("accept", ";;;="), ann] {
      reply = client.get("/runs/nothing")
      expect reply.status() == 404 and reply.text_at("error") == "not_found"
    }
  })
}

test "the health check needs no login" with scenarios {
  with_server(() => { expect anonymous().get("/healthz").status() == 200 })
}
