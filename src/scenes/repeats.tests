// Requests that have an idempotency key.
import server/scenarios { count_writes_containing, day, kill, start, stored_rows, wait }
import ../main { with_server }
import ./helpers/clients { sign_up, with_key }
import ./helpers/requests { hundred_sizes, post_run, post_sweep, save_run }

test "a run is saved once for each idempotency key, and survives a crash" with scenarios {
  with_server(() => {
    ann = with_key(sign_up("ann"), "k")
    id = save_run(ann)
    kill()
    start([])
    expect save_run(ann) == id
    expect ann.get("/api/runs/{id}").int_at("setup.script.0.count") == 3
  })
}

test "a member may save 500 runs under keys, and a repeat saves nothing more" with scenarios {
  with_server(() => {
    ann = sign_up("ann")
    (first, again) = (post_run(with_key(ann, "key-0")), post_run(with_key(ann, "key-0")))
    expect first.status() == 201 and again.status() == 201
    expect again.text_at("id") == first.text_at("id")
    expect ann.get("/api/runs").int_at("runs.size") == 1
    for i in 1..500 { expect post_run(with_key(ann, "key-{i}")).status() == 201 }
  })
}

test "a member's new keys are refused past 2,000 in a day, and nothing else is" with scenarios {
  set_time_limit(120s)
  with_server(() => {
    (ann, bo) = (sign_up("ann"), sign_up("bo"))
    kept = save_run(with_key(ann, "key-0"))
    for i in 1..1_000 {
      path = "/api/runs/{save_run(with_key(ann, "key-{i}"))}"
      expect with_key(ann, "delete-{i}").delete(path).status() == 204
    }

    expect post_run(with_key(ann, "key-1000")).status() == 201
    kill()
    start([])
    expect post_run(with_key(ann, "key-1001")).status() == 429
    expect post_sweep(with_key(ann, "sweep")).status() == 429

    expect save_run(with_key(ann, "key-0")) == kept
    expect ann.get("/api/runs").int_at("runs.size") == 2 and stored_rows("sweeps").is_empty()
    expect post_run(ann).status() == 201 and post_run(with_key(bo, "key-1001")).status() == 201

    wait(day + 1h)
    expect post_run(with_key(ann, "key-1001")).status() == 201
  })
}

// What's kept for a repeat outlasts the sweep, and isn't under the quota. If it were the whole
// answer, one member could fill half of the server's memory by adding and deleting sweeps.
test "little is kept for a repeat of a sweep, which still gets the whole answer" with scenarios {
  with_server(() => {
    ann = sign_up("ann")
    keyed = with_key(ann, "k")
    first = post_sweep(keyed, hundred_sizes())
    again = post_sweep(keyed, hundred_sizes())
    expect again.status() == 201 and again.body == first.body
    expect post_sweep(keyed).text_at("error") == "key_reused"
    expect count_writes_containing("burst") > 0 and count_writes_containing("meets_goal") == 0

    expect ann.delete("/api/sweeps/{first.text_at("id")}").status() == 204
    expect post_sweep(keyed, hundred_sizes()).status() == 404
  })
}
