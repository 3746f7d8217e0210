// Saving when a member's quota is used up, or the server is full.
import runtime
import tasks
import server/scenarios { stored_rows }
import ../main { with_server, with_slow_server }
import ./helpers/clients { sign_up, with_key }
import ./helpers/forms { fill_sweep_form, form_for, sweep_fields_in }
import ./helpers/requests { burst, burst_with_script, post_run, post_sweep, save_run, save_sweep }

test "a member with 500 runs is refused another, and loses none" with scenarios {
  with_server(() => {
    ann = sign_up("ann")
    ids = List.filled_by(500, _ => save_run(ann))
    expect post_run(ann).status() == 409
    expect post_run(sign_up("bo")).status() == 201

    home = ann.get("/").body
    expect ids.all(id => home.contains(id))
    expect ann.delete("/api/runs/{ids[0]}").status() == 204
    expect post_run(ann).status() == 201
  })
}

test "a sweep counts as one of a member's 500 runs" with scenarios {
  with_server(() => {
    ann = sign_up("ann")
    form = fill_sweep_form(ann)
    for _ in 1..499 { expect post_run(ann).status() == 201 }
    id = save_sweep(ann)
    expect post_run(ann).status() == 409 and post_sweep(ann).status() == 409
    refused = form.send(ann)
    expect refused.status() == 409 and sweep_fields_in(refused.body) == form.fields

    expect ann.delete("/api/sweeps/{id}").status() == 204
    expect ann.delete("/api/sweeps/{save_sweep(ann)}").status() == 204

    // A run and a sweep both ask for the last place.
    (sweep, run) = tasks.all(() => post_sweep(ann), () => post_run(ann))
    expect [sweep.status(), run.status()].sorted() == [201, 409]
  })
}

test "a full server refuses new runs and sweeps at once, and still answers repeats and deletes"
    with scenarios {
  with_slow_server(() => {
    ann = sign_up("ann")
    keyed = with_key(ann, "k")
    (run, sweep, form) = (post_run(with_key(ann, "key-0")), post_sweep(keyed), fill_sweep_form(ann))

    runtime.simulate_memory_shortage(true)
    began = Clock.monotonic()
    for reply in [
      post_run(with_key(ann, "key-1")),
      post_sweep(ann),
      ann.post("/runs", form_for("small"), :form),
      form.send(ann),
    ] {
      expect reply.status() == 507 and reply.text_at("message") == "there's no room to save it"
    }

    expect Clock.monotonic() - began < 1s  // So nothing was simulated.
    expect stored_rows("runs").size == 2 and stored_rows("sweeps").size == 1
    expect post_run(with_key(ann, "key-0")).body == run.body
      and post_sweep(keyed).body == sweep.body
    expect ann.delete("/api/runs/{form.run_id}").status() == 204

    // The refusal didn't use up its key.
    runtime.simulate_memory_shortage(false)
    expect post_run(with_key(ann, "key-1")).status() == 201
  })
}

test "a full server's 507 comes after a 400, and ahead of 409 and 422" with scenarios {
  with_server(() => {
    (ann, bo) = (sign_up("ann"), sign_up("bo"))
    for _ in 0..500 { _ = save_run(ann) }
    expect post_run(ann, burst).text_at("message")
      == "You have 500 runs, counting sweeps. Delete one to make room."

    runtime.simulate_memory_shortage(true)
    for reply in [post_run(ann, burst), post_run(bo, burst_with_script(`{"duration":1000000}`))] {
      expect reply.status() == 507 and reply.text_at("error") == "memory"
    }

    expect post_run(bo, burst.replace(`"cq_size":4`, `"cq_size":0`)).status() == 400
  })
}
