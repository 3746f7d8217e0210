// These tests run the real server on a simulated network, disk and clock.
import json
import tasks
import server/scenarios { TestClient, kill, start, stored_rows, wait }
import ./samples { DrawnSweep }
import ./scenes/helpers/clients { sign_up }
import ./scenes/helpers/forms {
  fill_sweep_form, form_for, run_fields_in, run_from_form, sweep_fields_in,
}
import ./scenes/helpers/replies {
  best_mark, between, column_of, grid_in, has_visible_link, meets_mark, open_in_a_spreadsheet,
  page_of, pieces_after, table_rows_in, texts_in,
}
import ./scenes/helpers/requests {
  axis, burst, one_to, post_run, post_sweep, runs_by_hand, save_run, save_sweep, sizes_and_reaps,
  sweep_of, sweep_that_starts_too_long,
}
import ./setup { Name }
import ./simulation { Step }
import ./traces { Column }

pub fn with_server(scenario: fn()) { scenarios.run(main, scenario) }

// A scene's computations take no time, so a queue would never form. Here each takes a second.
fn slow_main() -> u8 {
  serve(setup => {
    _ = tasks.sleep(1s)
    workers.simulate(setup)
  }) catch _ {
    return 1
  }

  0
}

pub fn with_slow_server(scenario: fn()) { scenarios.run(slow_main, scenario) }

test "a sweep's page states its goal and its best, or that nothing meets it" with scenarios {
  with_server(() => {
    ann = sign_up("ann")
    met = page_of(ann, post_sweep(ann, sweep_of(sizes_and_reaps, `{"p99":14,"spilled":0}`)))
    expect met.contains("Goal: spills at most 0, total p99 at most 14.")
    expect met.contains("Best: completion ring size 16, steps between reaps 5.")

    unmet = page_of(ann, post_sweep(ann, sweep_of(sizes_and_reaps, `{"max":3}`)))
    expect unmet.contains("No combination meets the goal.") and not unmet.contains("Best")

    too_long = page_of(ann, post_sweep(ann, sweep_that_starts_too_long()))
    expect too_long.contains("Goal: none") and too_long.contains("Best: steps between reaps 5.")
    expect grid_in(too_long)[0][0].lines == ["too long"]
    expect run_fields_in(ann.get(grid_in(too_long)[0][0].link).body)["reap_every"] == "1000000"
  })
}

// Each label that a cell may show, with its name in a goal and where a summary has its value.
const cell_figures: List<(Text, Text, Text)> = [
  ("total p99", "p99", "latency.total.p99"),
  ("spills", "spilled", "spilled"),
  ("peak backlog", "peak_backlog", "peak_backlog"),
  ("total p50", "p50", "latency.total.p50"),
  ("total p90", "p90", "latency.total.p90"),
  ("total max", "max", "latency.total.max"),
]

test "each cell of a grid shows its own result, and leads to a form for its own setup" (
  drawn: DrawnSweep,
) with scenarios {
  with_server(() => {
    ann = sign_up("ann")
    question = json.parse(json.encode(drawn.question()))
    answer = post_sweep(ann, question.json())
    page = page_of(ann, answer)

    vary = drawn.question().vary
    labels = vary.map(it => it.values.map(value => json.encode(value).replace("null", "none")))
    expect texts_in(between(page, "<thead>", "</thead>")) == match vary {
      [down, across] => [across.field.label, down.field.label].map<Text>(it => it) + labels[1]
      else => [vary[0].field.label, "Result"]
    }

    expect pieces_after(page, "<th scope='row'>").map(it => copy it.cut('<').0) == labels[0]
    width = labels.get(1)?.size else 1
    expect grid_in(page).map(row => row.size) == List.filled(labels[0].size, width)

    cells = grid_in(page).flat_map(row => copy row)
    for at, (_, setup) in runs_by_hand(question) {
      var lines = List<Text>()
      if answer.json_at("best") == "{at}" { lines.push(best_mark) }
      if answer.json_at("results.{at}.meets_goal") == "true" { lines.push(meets_mark) }
      for i, (label, name, path) in cell_figures {
        if i < 2 or question.at("goal").at(name).has_value() {
          lines.push("{label} {answer.json_at("results.{at}.summary.{path}")}")
        }
      }

      expect cells[at].lines == lines
      fields = run_fields_in(ann.get(cells[at].link).body)
      run = ann.get("/api/runs/{run_from_form(ann, fields)}")
      expect json.decode<Setup>(run.json_at("setup")) == json.decode<Setup>(setup.json())
    }

    for position in [-1, cells.size] {
      expect ann.get("/sweeps/{answer.text_at("id")}/results/{position}").status() == 404
    }
  })
}

test "a sweep can be opened, downloaded and deleted in a browser whatever its name is" (drawn: Name)
    with scenarios {
  with_server(() => {
    ann = sign_up("ann")
    for name in [drawn, " ", "\u{0}", "<b>mine</b>"] {
      setup = burst.replace(`"burst"`, json.quote(name))
      id = save_sweep(ann, sweep_of(sizes_and_reaps, setup: setup))
      home = ann.get("/").body
      expect has_visible_link(home, "/sweeps/{id}") and not home.contains("<b>mine")

      page = ann.get("/sweeps/{id}").body
      expect has_visible_link(page, "/api/sweeps/{id}/results.csv")
      expect ann.get("/api/sweeps/{id}/results.csv").status() == 200
      expect page.contains("action=\"/sweeps/{id}/delete\"")
      expect ann.post("/sweeps/{id}/delete", "", :form).header("location") == "/"
      expect ann.get("/").contains("You have no sweeps yet")
    }
  })
}

test "a sweep is asked for on a run's page, and outlasts that run" with scenarios {
  with_server(() => {
    ann = sign_up("ann")
    form = fill_sweep_form(ann)
    expect form.send(sign_up("bo")).status() == 404
    path = form.send(ann).header("location")
    expect ann.delete("/api/runs/{form.run_id}").status() == 204
    expect ann.get("/api{path}").json_at("results") == post_sweep(ann).json_at("results")

    grid = grid_in(ann.get(path).body)
    expect grid.map(row => row.map(cell => cell.lines.has(meets_mark)))
      == [[false, true], [false, true], [true, true]]
    expect grid.map(row => row.map(cell => cell.lines.has(best_mark)))
      == [[false, true], [false, false], [false, false]]

    fields = run_fields_in(ann.get(grid[1][1].link).body)
    run = ann.get("/api/runs/{run_from_form(ann, fields)}")
    expect run.int_at("summary.steps") == 11 and run.int_at("summary.spilled") == 12
  })
}

test "a sweep that's refused comes back in its form, with the reason" with scenarios {
  with_server(() => {
    ann = sign_up("ann")
    filled = fill_sweep_form(ann)
    for (name, typed, reason) in [
      ("first_values", "4, x", `a whole number or none, and "x" isn't`),
      ("first_values", "4,", "a whole number or none"),
      ("first_values", "4, none", "a ring's size must be"),
      ("first_values", "4, 04", "the same value twice"),
      ("first_values", one_to(51), "100 combinations"),
      ("second_values", " ", "Type the values"),
      ("second_field", "", "Choose the field"),
      ("second_field", "cq_size", "the same field twice"),
      ("p50", "-1", "bound on total p50 must be"),
    ] {
      form = filled.changed(name, typed)
      reply = form.send(ann)
      expect reply.status() == 400 and reply.contains(reason)
      expect sweep_fields_in(reply.body) == form.fields
        and reply.contains("/runs/{form.run_id}/sweeps")
    }

    expect stored_rows("sweeps").is_empty()
  })
}

test "a list that may have thousands separators is refused, and comes back as it was typed"
    with scenarios {
  with_server(() => {
    ann = sign_up("ann")
    sizes = fill_sweep_form(ann).changed("second_field", "").changed("second_values", "")
    for form in [
      sizes.changed("first_values", "4,096, 16,384"),
      sizes.changed("first_values", "1,024, 2,048"),
      sizes.changed("first_values", "64,128,256"),
      sizes
        .changed("first_values", "4, 8")
        .changed("second_field", "reap_limit")
        .changed("second_values", "none, 1,500"),
    ] {
      reply = form.send(ann)
      expect reply.status() == 400 and sweep_fields_in(reply.body) == form.fields
      expect reply.contains("without thousands separators, and put a space after each comma")
    }

    expect stored_rows("sweeps").is_empty()
  })
}

test "any other list is read as the values between its commas" with scenarios {
  with_server(() => {
    ann = sign_up("ann")
    form = fill_sweep_form(ann).changed("second_field", "").changed("second_values", "")
    for (field, typed, values) in [
      ("cq_size", "4096, 16384", "4096,16384"),
      ("cq_size", "64, 128, 256", "64,128,256"),
      ("cq_size", "4,8,16", "4,8,16"),
      ("cq_size", "512,1024", "512,1024"),
      ("reap_limit", "none,100", "null,100"),
    ] {
      path = form
        .changed("first_field", field)
        .changed("first_values", typed)
        .send(ann)
        .header("location")
      expect ann.get("/api{path}").json_at("vary") == "[{axis(field, values)}]"
    }
  })
}

test "whatever is typed in a sweep's form, it comes back as it was sent if it's refused" (
  number: Int,
  text: Text,
) with scenarios {
  with_server(() => {
    ann = sign_up("ann")
    filled = fill_sweep_form(ann)
    for name in filled.fields.keys().filter(name => not name.ends_with("_field")) {
      for typed in ["{number}", text, "1e3", "9".repeat(101)] {
        form = filled.changed(name, typed)
        reply = form.send(ann)
        if reply.status() == 303 { continue }
        expect reply.status() == 400 and sweep_fields_in(reply.body) == form.fields
      }
    }
  })
}

test "a form waits for a long sweep, and comes back if it's sent again meanwhile" with scenarios {
  with_slow_server(() => {
    ann = sign_up("ann").with_timeout(2m)
    form = fill_sweep_form(ann).changed("first_values", one_to(50))
    (first, second) = tasks.all(
      () => form.send(ann),
      () => {
        wait(1s)
        form.send(ann)
      },
    )

    expect first.status() == 303
    expect second.status() == 429 and sweep_fields_in(second.body) == form.fields
  })
}

// Operation 6 falls due while four bulk ones are waiting to be submitted.
const mixed_script = `[{"count": 6, "duration": 2}, {"at": 1, "duration": 2, "urgent": true}]`

fn mixed() -> Text {
  "\{\"name\":\"mixed\",\"sq_size\":2,\"cq_size\":16,\"reap_every\":1,\"script\":{mixed_script}\}"
}

fn served_steps(client: TestClient, id: Str) -> List<Step> {
  json.decode<List<Step>>(client.get("/api/runs/{id}/trace").json_at("steps"))
}

test "an urgent operation passes the bulk ones that wait, and the trace shows that order"
    with scenarios {
  with_server(() => {
    ann = sign_up("ann")
    run = post_run(ann, mixed())
    expect run.int_at("summary.steps") == 8 and run.int_at("summary.latency.total.max") == 7

    id = run.text_at("id")
    steps = served_steps(ann, id)
    expect steps[..4].map(step => copy step.submitted) == [[0, 1], [6, 2], [3, 4], [5]]
    expect steps[..4].map(step => step.waiting) == [4, 3, 1, 0]
    expect steps[4].completed == [6, 2] and steps[4].posted == [6, 2] and steps[5].reaped == [6, 2]

    row = open_in_a_spreadsheet(ann.get("/api/runs/{id}/trace.csv").body)[4]
    expect row[Int(Column.completed)] == "#6 #2" and row[Int(Column.posted)] == "#6 #2"
    expect table_rows_in(ann.get("/runs/{id}").body).has(row)
  })
}

test "a burst that says it isn't urgent waits its turn" with scenarios {
  with_server(() => {
    ann = sign_up("ann")
    run = post_run(ann, mixed().replace("true", "false"))
    expect run.int_at("summary.latency.total.max") == 6
    steps = served_steps(ann, run.text_at("id"))
    expect steps[3].submitted == [6] and steps[7].reaped == [6]
  })
}

fn burst_with_urgent(value: Str) -> Text {
  burst.replace(`"duration":3`, "\"duration\":3,\"urgent\":{value}")
}

test "a script that's all urgent has the trace that it has without" with scenarios {
  with_server(() => {
    ann = sign_up("ann")
    urgent = served_steps(ann, save_run(ann, burst_with_urgent("true")))
    expect urgent.size == 26
    expect urgent == served_steps(ann, save_run(ann, burst))
  })
}

test "`urgent` is refused unless it's true or false, wherever a script is sent" with scenarios {
  with_server(() => {
    ann = sign_up("ann")
    for value in ["1", `"yes"`, `"true"`, "null"] {
      run = post_run(ann, burst_with_urgent(value))
      expect run.status() == 400 and run.text_at("field") == "script[0].urgent"

      sweep = post_sweep(ann, sweep_of(sizes_and_reaps, setup: burst_with_urgent(value)))
      expect sweep.status() == 400 and sweep.text_at("field") == "setup.script[0].urgent"

      script = mixed_script.replace("true", value)
      page = ann.post("/runs", form_for("bad", script), :form)
      expect page.status() == 400 and page.contains("[1].urgent") and page.contains(script)
    }

    expect stored_rows("runs").is_empty() and stored_rows("sweeps").is_empty()
  })
}

test "a burst that's typed as urgent stays so through a restart, a sweep and its cell's form"
    with scenarios {
  with_server(() => {
    ann = sign_up("ann")
    expected = served_steps(ann, save_run(ann, mixed()))
    home = ann.get("/").body
    expect between(home, "</textarea>", "<button>").contains(`<code>"urgent": true</code>`)

    var typed = run_fields_in(home)
    for (name, value) in [
      ("sq_size", "2"),
      ("cq_size", "16"),
      ("first_index", "0"),
      ("reap_every", "1"),
      ("reap_limit", ""),
      ("script", mixed_script),
    ] {
      typed[name] = value
    }

    id = run_from_form(ann, typed)
    kill()
    start([])
    expect served_steps(ann, id) == expected
    saved = ann.get("/api/runs/{id}")
    expect saved.json_at("setup.script.0.urgent") == "false"
    expect saved.json_at("setup.script.1.urgent") == "true"

    asked = ann.post("/runs/{id}/sweeps", "first_field=sq_size&first_values=1,2,8", :form)
    sweep = ann.get("/api{asked.header("location")}")
    expect sweep.json_at("setup") == saved.json_at("setup")
    expect column_of(sweep, "summary.steps") == "11 8 6"
    expect column_of(sweep, "summary.latency.total.max") == "10 7 4"

    cell = grid_in(page_of(ann, sweep))[1][0]
    filled = run_fields_in(ann.get(cell.link).body)
    expect served_steps(ann, run_from_form(ann, filled)) == expected
  })
}
