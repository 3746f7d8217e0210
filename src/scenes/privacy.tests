// Nobody else can see or change a member's runs and sweeps (rule 6).
import server/access_test { Customer }
import server/request_search
import server/scenarios { anonymous }
import server/two_worlds
import ../main { with_server }
import ./helpers/clients { leave, log_in, sign_up }
import ./helpers/forms { form_for }
import ./helpers/requests { axis, post_run, post_sweep, save_run, save_sweep, small, sweep_of }

test "nobody else gets a run or its trace" with scenarios {
  with_server(() => {
    (id, bo) = (save_run(sign_up("ann")), sign_up("bo"))
    for path in [
      "/api/runs/{id}",
      "/api/runs/{id}/trace",
      "/api/runs/{id}/trace.csv",
      "/runs/{id}",
      "/compare?run={id}",
      "/compare.csv?run={id}",
    ] {
      expect bo.get(path).status() == 404 and anonymous().get(path).status() == 401
    }
  })
}

test "nobody else gets or deletes a sweep" with scenarios {
  with_server(() => {
    (ann, bo) = (sign_up("ann"), sign_up("bo"))
    id = save_sweep(ann)
    expect bo.delete("/api/sweeps/{id}").status() == 404
    expect bo.post("/sweeps/{id}/delete", "", :form).status() == 404
    expect bo.get("/api/sweeps").int_at("sweeps.size") == 0 and not bo.get("/").contains(id)
    for path in [
      "/api/sweeps/{id}",
      "/api/sweeps/{id}/results.csv",
      "/sweeps/{id}",
      "/sweeps/{id}/results/0",
    ] {
      expect bo.get(path).status() == 404 and anonymous().get(path).status() == 401
      expect ann.get(path).status() == 200
    }
  })
}

// A CSV trace has only numbers, so this gives each customer's some long ones to be known by.
fn first_index_of(name: Str) -> Int { 3_000_000_000 + 1_000 * name.bytes.sum(byte => Int(byte)) }

// The tests that use this find each route by themselves, and copy the requests that it makes.
fn set_up_customer(name: Str) -> Customer {
  expect leave(sign_up(name), name).status() == 204
  (owner, spare) = (sign_up(name), log_in(name))
  setup = small.replace(`"small"`, "\"{name}'s run\",\"first_index\":{first_index_of(name)}")
  id = save_run(owner, setup)
  for path in ["/compare", "/compare.csv"] { expect owner.get("{path}?run={id}").status() == 200 }
  expect owner.post("/runs", form_for(name), :form).status() == 303

  vary = axis("cq_size", "1,{first_index_of(name)}")
  sweep = save_sweep(owner, sweep_of(vary, setup: setup))
  expect owner.get("/sweeps/{sweep}/results/1").status() == 200
  form = "first_field=cq_size&first_values=2&second_field=sq_size&second_values=3"
    + "&spilled=1&peak_backlog=1&p50=9&p90=9&p99=9&max=9"
  expect owner.post("/runs/{id}/sweeps", form, :form).status() == 303
  Customer { people: [owner], leavers: [(spare, spare.new_request("POST", "/logout", ""))] }
}

test "each route keeps customers apart" with scenarios {
  set_time_limit(5m)
  access_test.run(with_server, set_up_customer)
}

test "no sequence of requests breaks a rule" (seed: request_search.Seed) with scenarios {
  set_time_limit(5m)  // A generated request may simulate a million steps, or a sweep of such runs.
  request_search.run(with_server, seed, set_up_customer)
}

test "nobody else can tell that Ann has made a run" with scenarios {
  two_worlds.run(with_server, worlds => {
    (ann, bo) = (set_up_customer("ann").people[0], set_up_customer("bo").people[0])
    _ = worlds.secretly(owner: ann, outsiders: [bo, anonymous()], () => post_run(ann))
  })
}

test "nobody else can tell that Ann has made a sweep" with scenarios {
  set_time_limit(120s)
  two_worlds.run(with_server, worlds => {
    (ann, bo) = (set_up_customer("ann").people[0], set_up_customer("bo").people[0])
    _ = worlds.secretly(owner: ann, outsiders: [bo, anonymous()], () => post_sweep(ann))
  })
}
