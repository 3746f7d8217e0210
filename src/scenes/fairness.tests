// One member's work doesn't hold up another's (rule 7).
import tasks
import server/scenarios { TestClient, close, stored_rows, wait, write }
import ../main { with_server, with_slow_server }
import ./helpers/clients { sign_up }
import ./helpers/replies { column_of }
import ./helpers/requests {
  burst, post_run, post_sweep, save_run, sizes_and_reaps, small, sweep_of,
}

fn time_to_save_run(client: TestClient) -> Duration {
  began = Clock.monotonic()
  expect post_run(client).status() == 201
  Clock.monotonic() - began
}

test "a flood of one member's runs holds up another's by one simulation at most" with scenarios {
  with_slow_server(() => {
    (ann, bo) = (sign_up("ann"), sign_up("bo"))
    (_, own_wait, others_wait) = simulate(
      only: [],
      () => tasks.all(
        () => tasks.map_index(31, _ => time_to_save_run(ann)),
        () => {
          wait(500ms)
          time_to_save_run(ann)
        },
        () => {
          wait(500ms)
          time_to_save_run(bo)
        },
      ),
    )

    // Ann's own run shows how long the queue was. Bo's waits for a worker, and then takes a second.
    expect own_wait > 7s and others_wait < 2s
  })
}

test "a member who has 32 requests open is refused more, and nobody else is" with scenarios {
  with_slow_server(() => {
    (ann, bo) = (sign_up("ann"), sign_up("bo"))
    (statuses, others) = tasks.all(
      () => tasks.map_index(40, _ => post_run(ann).status()),
      () => {
        wait(500ms)
        post_run(bo).status()
      },
    )

    expect statuses.count(status => status == 201) == 32
    expect statuses.count(status => status == 429) == 8 and others == 201
  })
}

// Asks for a trace, and then reads no more of it.
fn stall_download(connection: Str, client: TestClient, path: Str) {
  cookie = client.login_cookies.map(header => copy header.cut(';').0).join("; ")
  _ = write(connection, "GET {path} HTTP/1.1\r\nhost: 127.0.0.1\r\ncookie: {cookie}\r\n\r\n", 0s)
}

test "a member's stalled downloads hold up only their own" with scenarios {
  with_server(() => {
    (ann, bo) = (sign_up("ann"), sign_up("bo"))
    id = save_run(ann, small.replace(`"duration":1`, `"duration":10000`))
    paths = ["/api/runs/{id}/trace", "/api/runs/{id}/trace.csv", "/runs/{id}"]
    for i in 0..4 { stall_download("download {i}", ann, paths[i % 2]) }
    wait(1s)
    for path in paths { expect ann.get(path).text_at("error") == "too_many_traces" }
    expect ann.get(paths[0]).text_at("message") == "you can fetch only 4 traces at a time"

    // They hold no workers, and none of Bo's places.
    expect time_to_save_run(ann) < 1s and time_to_save_run(bo) < 1s
    expect bo.get("/api/runs/{bo.get("/api/runs").text_at("runs.0.id")}/trace").status() == 200

    // Hanging up gives a place back.
    close("download 0")
    wait(1s)
    expect ann.get("/runs/{id}").status() == 200
  })
}

test "a flood of one member's sweeps holds up nobody's runs or pages" with scenarios {
  with_slow_server(() => {
    (ann, bo) = (sign_up("ann"), sign_up("bo"))
    (replies, _) = tasks.all(
      () => tasks.map_index(32, _ => post_sweep(ann)),
      () => {
        wait(500ms)
        for client in [bo, ann] {
          expect client.get("/").status() == 200 and time_to_save_run(client) < 1100ms
        }

        expect stored_rows("sweeps").is_empty()
        expect post_sweep(bo).status() == 201
      },
    )

    refused = replies.filter(reply => reply.status() != 201)
    expect refused.size == 31
    expect refused.all(it => it.status() == 429 and it.text_at("error") == "sweep_under_way")
    expect post_sweep(ann).status() == 201
  })
}

test "when sweeps have every worker, a run waits for a few simulations and not a whole sweep"
    with scenarios {
  with_slow_server(() => {
    (members, bo) = (List.filled_by(8, i => sign_up("member{i}")), sign_up("bo"))
    (replies, waited) = simulate(
      only: [],
      () => tasks.all(
        () => tasks.map_index(8, i => {
          setup = burst.replace(`"count":20`, "\"count\":{i + 1}")
          post_sweep(members[i], sweep_of(sizes_and_reaps, setup: setup))
        }),
        () => {
          wait(500ms)
          time_to_save_run(bo)
        },
      ),
    )

    // Four simulations are running and four are waiting. The sweeps take 12 s in all.
    expect waited < 3s
    for i, reply in replies {
      expect column_of(reply, "summary.operations") == List.filled(6, "{i + 1}").join(" ")
    }
  })
}
