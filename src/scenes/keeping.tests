// What's saved is kept until it's deleted (rule 5), and what's cut off isn't saved.
import csv
import json
import tasks
import server/scenarios {
  Reply, TestClient, checkpoint, day, kill, move_clock, power_loss, send_sigterm, start,
  stored_rows, wait,
}
import ../main { with_server, with_slow_server }
import ../runs { Overview }
import ../samples { Drawn, steps_of }
import ../setup { Setup }
import ../step { Step }
import ../summary { summarize }
import ../trace_columns { Column }
import ./helpers/clients { leave, log_in, sign_up, with_key }
import ./helpers/replies { column_of }
import ./helpers/requests {
  burst, hundred_sizes, post_run, post_sweep, save_run, save_sweep, sizes_and_reaps,
}

type Member = ann | bo
type Which = Int where 0 <= it <= 3

type Action =
  | add(Member, Drawn)
  | delete(Member, Which)
  | leave_and_rejoin(Member)
  | lose_power
  | come_back_in_a_year

type Actions = List<Action> where it.size <= 8

data ModelRun { id: Text, owner: Member, setup: Setup }

fn save_drawn(client: TestClient, owner: Member, drawn: Drawn) -> ModelRun {
  setup = drawn.setup()
  ModelRun { id: save_run(client, json.encode(setup)), owner, setup }
}

fn expect_served(client: TestClient, run: ModelRun) {
  shown = client.get("/api/runs/{run.id}")
  expect json.decode<Setup>(shown.json_at("setup")) == run.setup
  expect shown.json_at("summary") == json.encode(summarize(run.setup).summary)

  steps = steps_of(run.setup)
  expect json.decode<List<Step>>(client.get("/api/runs/{run.id}/trace").json_at("steps")) == steps
  rows = csv.rows(client.get("/api/runs/{run.id}/trace.csv").body, ',')
  expect rows[1..] == steps.map(step => Column.all.map(column => column.cell(step)))
}

test "a run and its whole trace are kept until their owner deletes them" (
  first: [Drawn; 2],
  actions: Actions,
) with scenarios {
  with_server(() => {
    var clients = Member.all.map(member => sign_up(member.name))
    var model =
      Member.all.map(member => save_drawn(clients[Int(member)], member, first[Int(member)]))
    for action in actions {
      match action {
        :add(member, drawn) => model.push(save_drawn(clients[Int(member)], member, drawn))
        :delete(member, which) => if model.get(which) is some(run) {
          status = clients[Int(member)].delete("/api/runs/{run.id}").status()
          expect status == if run.owner == member { 204 } else { 404 }
          if run.owner == member { model.remove(which) }
        }
        :leave_and_rejoin(member) => {
          expect leave(clients[Int(member)], member.name).status() == 204
          wait(5s)
          clients[Int(member)] = sign_up(member.name)
          model.retain(run => run.owner != member)
        }
        :lose_power => {
          power_loss()
          start([])
        }
        :come_back_in_a_year => {
          move_clock(day * 365)
          wait(5s)
          clients = Member.all.map(member => log_in(member.name))
        }
      }

      for member in Member.all {
        listed = json.decode<List<Overview>>(clients[Int(member)].get("/api/runs").json_at("runs"))
        expect listed.reversed().map(run => copy run.id)
          == model.filter(run => run.owner == member).map(run => copy run.id)
      }
    }

    for run in model { expect_served(clients[Int(run.owner)], run) }
  })
}

test "whatever fails, an acknowledged run is kept and a retry doesn't save it twice"
    with scenarios {
  with_server(() => {
    ann = sign_up("ann")
    replies = simulate(() => tasks.map_index(3, i => post_run(with_key(ann, "key-{i}"))))

    // A call that was cut off has no status, so this matches on how it ended.
    saved = ann.get("/api/runs")
    for reply in replies {
      if reply.end is :status(201) { expect saved.contains(reply.text_at("id")) }
    }

    retries = tasks.map_index(3, i => post_run(with_key(ann, "key-{i}")))
    expect retries.all(reply => reply.status() == 201)
    expect ann.get("/api/runs").int_at("runs.size") == 3
  })
}

test "a sweep is kept until it's deleted, and isn't a run" with scenarios {
  with_server(() => {
    ann = sign_up("ann")
    answer = post_sweep(ann)
    id = answer.text_at("id")
    power_loss()
    start([])

    saved = ann.get("/api/sweeps/{id}")
    for part in ["id", "name", "created_at", "results", "best"] {
      expect saved.json_at(part) == answer.json_at(part)
    }

    expect json.decode<Setup>(saved.json_at("setup")) == json.decode<Setup>(burst)
    expect saved.json_at("vary") == "[{sizes_and_reaps}]" and saved.json_at("goal") == `{"p99":14}`

    expect ann.get("/api/runs").int_at("runs.size") == 0
    expect ann.get("/api/runs/{id}").status() == 404
      and ann.delete("/api/runs/{id}").status() == 404
    expect ann.delete("/api/sweeps/{id}").status() == 204
    expect ann.get("/api/sweeps/{id}").status() == 404
    expect ann.delete("/api/sweeps/{id}").status() == 404
  })
}

test "whatever fails, a sweep is saved whole or not at all, and a retry doesn't save it twice"
    with scenarios {
  with_server(() => {
    ann = with_key(sign_up("ann"), "k")
    reply = simulate(() => post_sweep(ann))
    if reply.end is :status(201) {
      expect ann.get("/api/sweeps/{reply.text_at("id")}").status() == 200
    }

    saved = ann.get("/api/sweeps/{save_sweep(ann)}")
    expect column_of(saved, "summary.steps") == "26 15 16 11 11 9"
    expect ann.get("/api/sweeps").int_at("sweeps.size") == 1
  })
}

// Stops a slow server partway through a long sweep, and returns the sweep's reply.
fn interrupted_sweep(stop: concurrent fn()) -> Reply {
  ann = sign_up("ann")
  (reply, _) = tasks.all(
    () => post_sweep(ann, hundred_sizes()),
    () => {
      wait(2500ms)
      stop()
    },
  )

  reply
}

// A scene can only restart a function that's named `main`, so these look at the disk instead.
test "a sweep that's cut off by a crash isn't saved" with scenarios {
  with_slow_server(() => {
    _ = interrupted_sweep(() => kill())
    expect stored_rows("sweeps").is_empty()
  })
}

test "a shutdown isn't taken for combinations that are too long" with scenarios {
  with_slow_server(() => {
    since = checkpoint()
    expect interrupted_sweep(() => _ = send_sigterm()).status() == 504
    expect stored_rows("sweeps").is_empty()

    // The slow server returns 1 for any failure. The built one exits with 143 for this.
    expect since.exit_codes() == [1]
  })
}

test "a member's sweeps go with their account, even one that's under way" with scenarios {
  with_slow_server(() => {
    ann = sign_up("ann")
    expect post_sweep(ann).status() == 201
    (late, _) = tasks.all(
      () => post_sweep(ann),
      () => {
        wait(2500ms)
        expect leave(ann, "ann").status() == 204
      },
    )

    wait(5s)
    expect late.status() == 401 and stored_rows("sweeps").is_empty()
  })
}
