// Urgent bursts, from the setup that's sent to the trace that comes back.
import json
import server/scenarios { TestClient, kill, start, stored_rows }
import ../main { with_server }
import ../step { Step }
import ../trace_columns { Column }
import ./helpers/clients { sign_up }
import ./helpers/forms { form_for, run_fields_in, run_from_form }
import ./helpers/replies {
  between, column_of, grid_in, open_in_a_spreadsheet, page_of, table_rows_in,
}
import ./helpers/requests { burst, post_run, post_sweep, save_run, sizes_and_reaps, sweep_of }

// Operation 6 falls due while four bulk ones are waiting to be submitted.
const mixed_script = `[{"count": 6, "duration": 2}, {"at": 1, "duration": 2, "urgent": true}]`

fn mixed() -> Text {
  "\{\"name\":\"mixed\",\"sq_size\":2,\"cq_size\":16,\"reap_every\":1,\"script\":{mixed_script}\}"
}

fn served_steps(client: TestClient, id: Str) -> List<Step> {
  json.decode<List<Step>>(client.get("/api/runs/{id}/trace").json_at("steps"))
}

test "an urgent operation passes the bulk ones that wait, and the trace shows that order"
    with scenarios {
  with_server(() => {
    ann = sign_up("ann")
    run = post_run(ann, mixed())
    expect run.int_at("summary.steps") == 8 and run.int_at("summary.latency.total.max") == 7

    id = run.text_at("id")
    steps = served_steps(ann, id)
    expect steps[..4].map(step => copy step.submitted) == [[0, 1], [6, 2], [3, 4], [5]]
    expect steps[..4].map(step => step.waiting) == [4, 3, 1, 0]
    expect steps[4].completed == [6, 2] and steps[4].posted == [6, 2] and steps[5].reaped == [6, 2]

    row = open_in_a_spreadsheet(ann.get("/api/runs/{id}/trace.csv").body)[4]
    expect row[Int(Column.completed)] == "#6 #2" and row[Int(Column.posted)] == "#6 #2"
    expect table_rows_in(ann.get("/runs/{id}").body).has(row)
  })
}

test "a burst that says it isn't urgent waits its turn" with scenarios {
  with_server(() => {
    ann = sign_up("ann")
    run = post_run(ann, mixed().replace("true", "false"))
    expect run.int_at("summary.latency.total.max") == 6
    steps = served_steps(ann, run.text_at("id"))
    expect steps[3].submitted == [6] and steps[7].reaped == [6]
  })
}

fn burst_with_urgent(value: Str) -> Text {
  burst.replace(`"duration":3`, "\"duration\":3,\"urgent\":{value}")
}

test "a script that's all urgent has the trace that it has without" with scenarios {
  with_server(() => {
    ann = sign_up("ann")
    urgent = served_steps(ann, save_run(ann, burst_with_urgent("true")))
    expect urgent.size == 26
    expect urgent == served_steps(ann, save_run(ann, burst))
  })
}

test "`urgent` is refused unless it's true or false, wherever a script is sent" with scenarios {
  with_server(() => {
    ann = sign_up("ann")
    for value in ["1", `"yes"`, `"true"`, "null"] {
      run = post_run(ann, burst_with_urgent(value))
      expect run.status() == 400 and run.text_at("field") == "script[0].urgent"

      sweep = post_sweep(ann, sweep_of(sizes_and_reaps, setup: burst_with_urgent(value)))
      expect sweep.status() == 400 and sweep.text_at("field") == "setup.script[0].urgent"

      script = mixed_script.replace("true", value)
      page = ann.post("/runs", form_for("bad", script), :form)
      expect page.status() == 400 and page.contains("[1].urgent") and page.contains(script)
    }

    expect stored_rows("runs").is_empty() and stored_rows("sweeps").is_empty()
  })
}

test "a burst that's typed as urgent stays so through a restart, a sweep and its cell's form"
    with scenarios {
  with_server(() => {
    ann = sign_up("ann")
    expected = served_steps(ann, save_run(ann, mixed()))
    home = ann.get("/").body
    expect between(home, "</textarea>", "<button>").contains(`<code>"urgent": true</code>`)

    var typed = run_fields_in(home)
    for (name, value) in [
      ("sq_size", "2"),
      ("cq_size", "16"),
      ("first_index", "0"),
      ("reap_every", "1"),
      ("reap_limit", ""),
      ("script", mixed_script),
    ] {
      typed[name] = value
    }

    id = run_from_form(ann, typed)
    kill()
    start([])
    expect served_steps(ann, id) == expected
    saved = ann.get("/api/runs/{id}")
    expect saved.json_at("setup.script.0.urgent") == "false"
    expect saved.json_at("setup.script.1.urgent") == "true"

    asked = ann.post("/runs/{id}/sweeps", "first_field=sq_size&first_values=1,2,8", :form)
    sweep = ann.get("/api{asked.header("location")}")
    expect sweep.json_at("setup") == saved.json_at("setup")
    expect column_of(sweep, "summary.steps") == "11 8 6"
    expect column_of(sweep, "summary.latency.total.max") == "10 7 4"

    cell = grid_in(page_of(ann, sweep))[1][0]
    filled = run_fields_in(ann.get(cell.link).body)
    expect served_steps(ann, run_from_form(ann, filled)) == expected
  })
}
