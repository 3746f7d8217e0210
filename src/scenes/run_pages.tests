// The list of runs, and a run's own page.
import json
import server/scenarios
import ../main { with_server }
import ../samples { Drawn, steps_of }
import ../setup { Name, Setup }
import ../trace_columns { Column }
import ./helpers/clients { browser_of, sign_up }
import ./helpers/figures { figure_at, figures, latencies, save_long_run, statistics }
import ./helpers/forms { form_for, run_fields_in, run_from_form }
import ./helpers/replies { between, has_visible_link, table_rows_in, texts_in }
import ./helpers/requests { save_run, small }

test "the list and a run's page show the API's numbers, each under its own label" (drawn: Drawn)
    with scenarios {
  with_server(() => {
    ann = sign_up("ann")
    run = save_long_run(ann, drawn)
    listed = ["operations", "steps", "spilled", "peak_backlog", "latency.total.mean"]
    expect table_rows_in(ann.get("/").body)[1][1..6]
      == listed.map(name => run.json_at("summary.{name}"))

    var expected = List<List<Text>>()
    for (label, path) in figures { expected.push([label, figure_at(run, path)]) }
    for (label, path) in latencies {
      expected.push([label] + statistics.map(name => run.json_at("{path}.{name}")))
    }

    setup = json.decode<Setup>(run.json_at("setup"))
    for step in steps_of(setup).first_items(200) {
      expected.push(Column.all.map(column => column.cell(step)))
    }

    page = ann.get("/runs/{run.text_at("id")}").body
    expect table_rows_in(page) == expected

    // Sending the page's form as it is makes the same run again.
    again = run_from_form(ann, run_fields_in(page))
    expect ann.get("/api/runs/{again}").json_at("setup") == run.json_at("setup")
  })
}

test "a run's page gives the settings their labels, in each part's own order" with scenarios {
  with_server(() => {
    ann = sign_up("ann")
    page = ann.get("/runs/{save_run(ann)}").body
    expect table_rows_in(page)[3..6].map(row => copy row[0])
      == ["Reap limit", "Start limit", "Replay limit"]
    expect texts_in(between(page, `action="/runs"`, "</div>")).last_items(3)
      == ["Most reaped at a time", "Most started in a step", "Most replayed in a step"]
    expect texts_in(between(page, `name="first_field"`, "</select>")) == [
      "Submission ring size",
      "Completion ring size",
      "Steps between reaps",
      "Reap limit",
      "Replay limit",
      "Start limit",
    ]
    expect texts_in(between(page, "Latency, in steps", "</tr>")) == statistics
  })
}

test "a run's page shows its trace 200 steps at a time" with scenarios {
  with_server(() => {
    var ann = browser_of("ann")
    first = ann.post("/runs", form_for("long", `[{"count":150,"duration":1}]`)).body
    path = copy ann.path
    expect first.contains("<tr><td>0</td><td>#0..3</td>")
    expect first.contains("<tr class='backlog'><td>199</td>")
      and not first.contains("><td>200</td><td></td>")
    expect first.contains("{path}?from=200") and not first.contains("Earlier")

    last = ann.get("{path}?from=200").body
    expect last.contains("steps 200 to 302 of 303") and last.contains("<td>#149</td>")
    expect last.contains("{path}?from=0") and not last.contains("Later")
    expect ann.get("{path}?from=303").status() == 404
  })
}

test "a run whose name is a space can be opened from the list" with scenarios {
  with_server(() => {
    var ann = browser_of("ann")
    _ = ann.post("/runs", form_for("+"))
    path = copy ann.path
    expect path.starts_with("/runs/") and has_visible_link(ann.get("/").body, path)
  })
}

test "a run can be opened, compared and downloaded whatever its name is" (drawn: Name)
    with scenarios {
  with_server(() => {
    ann = sign_up("ann")
    for name in [drawn, "\n", "\u{0}", "\u{a0}", "\u{200b}", "\u{3164}"] {
      id = save_run(ann, small.replace(`"small"`, json.quote(name)))
      expect has_visible_link(ann.get("/").body, "/runs/{id}")
      expect ann.get("/api/runs/{id}/trace").text_at("name") == name
      for path in [
        "/runs/{id}",
        "/api/runs/{id}/trace.csv",
        "/compare?run={id}",
        "/compare.csv?run={id}",
      ] {
        expect ann.get(path).status() == 200
      }
    }
  })
}
