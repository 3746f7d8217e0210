// Making and deleting runs through the API.
import json
import tasks
import server/scenarios
import ../main { with_server }
import ./helpers/clients { log_in, sign_up }
import ./helpers/requests { burst_with_script, post_run, save_run, small }

test "a new run is simulated, and its summary is saved" with scenarios {
  with_server(() => {
    ann = sign_up("ann")
    created = post_run(ann)
    expect created.status() == 201
    expect created.int_at("summary.peak_backlog") == 2
    expect created.json_at("summary.latency.total")
      == `{"min":4,"mean":6.00,"p50":6,"p90":8,"p99":8,"max":8}`
    expect ann.get("/api/runs/{created.text_at("id")}").json_at("summary")
      == created.json_at("summary")
  })
}

test "members who ask at the same time each get their own results" with scenarios {
  with_server(() => {
    members = [sign_up("ann"), sign_up("bo")]
    replies = simulate(only: [], () => tasks.map_index(10, i => {
      post_run(members[i % 2], small.replace(`"count":3`, "\"count\":{i + 1}"))
    }))

    for i, reply in replies { expect reply.int_at("summary.operations") == i + 1 }
  })
}

test "a setup that's out of range is refused, with the field at fault" with scenarios {
  with_server(() => {
    ann = sign_up("ann")
    for (good, bad, field) in [
      (`"cq_size":1`, `"cq_size":0`, "cq_size"),
      (`"sq_size":4`, `"sq_size":4294967296`, "sq_size"),
      (`"sq_size":4`, `"sq_size":4,"first_index":4294967296`, "first_index"),
      (`"reap_every":2`, `"reap_every":0`, "reap_every"),
      (`"reap_every":2`, `"reap_every":2,"reap_limit":0`, "reap_limit"),
      (`"duration":1`, `"duration":0`, "script[0].duration"),
      (`{"count":3,"duration":1}`, "", "script"),
      (`{"count":3,`, `{"count":100000,"duration":1},{`, "script"),
    ] {
      reply = post_run(ann, small.replace(good, bad))
      expect reply.status() == 400 and reply.text_at("field") == field
    }
  })
}

test "a burst's number that's out of range is refused, with the field at fault" with scenarios {
  with_server(() => {
    ann = sign_up("ann")
    for field in ["at", "count", "every", "duration"] {
      for value in [-1, 1_000_001, 2_147_483_648] {
        line = json.object().put(field, value)
        script = if field == "duration" { line.finish() } else { line.put("duration", 3).finish() }
        reply = post_run(ann, burst_with_script(script))
        expect reply.status() == 400 and reply.text_at("field") == "script[0].{field}"
      }
    }
  })
}

test "a run may take 1,000,000 steps, and not one more" with scenarios {
  set_time_limit(120s)
  with_server(() => {
    ann = sign_up("ann")
    setup = burst_with_script(`{"duration":999997}`).replace(`"reap_every":5`, `"reap_every":1`)
    longest = post_run(ann, setup)
    expect longest.status() == 201 and longest.int_at("summary.steps") == 1_000_000

    refused = post_run(ann, setup.replace("999997", "999998"))
    expect refused.status() == 422 and refused.text_at("error") == "too_long"
    expect refused.text_at("message") == "the run would take more than 1,000,000 steps"
  })
}

test "a run that would take too many steps is refused" with scenarios {
  with_server(() => {
    reply = post_run(sign_up("ann"), small.replace(`"duration":1`, `"duration":1000000`))
    expect reply.status() == 422 and reply.text_at("error") == "too_long"
    expect log_in("ann").get("/api/runs").int_at("runs.size") == 0
  })
}

test "a script whose last operation is due after step 2^31 is too long" with scenarios {
  with_server(() => {
    setup = small.replace(`"count":3`, `"at":1000000,"count":3000,"every":1000000`)
    expect post_run(sign_up("ann"), setup).text_at("error") == "too_long"
  })
}

test "when two requests delete the same run, only one succeeds" with scenarios {
  with_server(() => {
    ann = sign_up("ann")
    path = "/api/runs/{save_run(ann)}"
    statuses = simulate(only: [], () => tasks.map_index(2, _ => ann.delete(path).status()))
    expect statuses.has(204) and statuses.has(404)
    expect ann.get(path).status() == 404
  })
}
