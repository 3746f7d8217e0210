// The form for a new run.
import server/scenarios
import ../main { with_server }
import ./helpers/clients { browser_of, sign_up }
import ./helpers/forms { form_body, form_for, run_fields_in }

test "a run is made, shown and deleted in a browser" with scenarios {
  with_server(() => {
    var ann = browser_of("ann")
    shown = ann.post("/runs", form_for("small"))
    expect shown.body.contains("<td>Peak backlog</td><td>2</td>")
    expect shown.body.contains("<td>Total latency</td><td>4</td><td>6.00</td><td>6</td><td>8</td>")

    path = copy ann.path
    expect ann.post_cross_site("{path}/delete", "").status() == 403
    expect ann.post("{path}/delete", "").contains("You have no runs yet")
    expect ann.get(path).status() == 404
  })
}

test "a setup that's refused comes back in its form, with the reason" with scenarios {
  with_server(() => {
    var ann = browser_of("ann")
    for (script, status, reason) in [
      (`[{"duration":0}]`, 400, "must be 1 to"),
      (`[{"duration":1,"cuont":2}]`, 400, "Did you mean count?"),
      (`[]`, 400, "1 to 1,000 bursts"),
      (`[{"duration":1000000}]`, 422, "1,000,000 steps"),
    ] {
      reply = ann.post("/runs", form_for("bad", script))
      expect reply.status() == status and reply.contains(reason) and reply.contains(script)
    }
  })
}

test "a script isn't lost when a number beside it is too large" with scenarios {
  with_server(() => {
    var ann = browser_of("ann")
    script = `[{"count":777,"duration":1}]`
    reply = ann.post("/runs", form_for("big", script).replace("sq_size=4", "sq_size=4294967296"))
    expect reply.status() == 400 and reply.contains("must be 1 to 4294967295")
    expect reply.contains(script)
  })
}

test "whatever is typed in a field, a form that's refused comes back as it was sent" (
  number: Int,
  text: Text,
) with scenarios {
  with_server(() => {
    ann = sign_up("ann")
    example = run_fields_in(ann.get("/").body)
    for name in example.keys() {
      for typed in ["{number}", text, "", "0", "1e3", "4294967296", "9".repeat(101)] {
        var fields = copy example
        fields[name] = typed
        reply = ann.post("/runs", form_body(fields), :form)
        if reply.status() == 303 { continue }
        expect reply.status() is 400 | 422 and run_fields_in(reply.body) == fields
      }
    }
  })
}
