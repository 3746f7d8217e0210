// These tests run the real server on a simulated network, disk and clock.
import csv
import json
import tasks
import server/scenarios { Reply, TestClient, kill, start, stored_rows, wait }
import ./samples { Drawn, DrawnSweep }
import ./scenes/helpers/clients { sign_up }
import ./scenes/helpers/figures { figure_at, figures, latencies, save_long_run, statistics }
import ./scenes/helpers/forms {
  fill_sweep_form, form_for, run_fields_in, run_from_form, sweep_fields_in,
}
import ./scenes/helpers/replies {
  best_mark, between, column_of, grid_in, has_visible_link, meets_mark, open_in_a_spreadsheet,
  page_of, pieces_after, table_rows_in, texts_in,
}
import ./scenes/helpers/requests {
  axis, burst, hundred_sizes, one_to, post_run, post_sweep, runs_by_hand, save_run, save_sweep,
  sizes_and_reaps, small, sweep_of, sweep_that_starts_too_long,
}
import ./setup { Burst, Name }
import ./simulation { Step }
import ./traces { Column }
import ./vary { Field, put_in, Setting }

pub fn with_server(scenario: fn()) { scenarios.run(main, scenario) }

// A scene's computations take no time, so a queue would never form. Here each takes a second.
fn slow_main() -> u8 {
  serve(setup => {
    _ = tasks.sleep(1s)
    workers.simulate(setup)
  }) catch _ {
    return 1
  }

  0
}

pub fn with_slow_server(scenario: fn()) { scenarios.run(slow_main, scenario) }

test "runs are compared side by side, on a page and as CSV" with scenarios {
  with_server(() => {
    ann = sign_up("ann")
    tight = save_run(ann)
    roomy = save_run(ann, small.replace(`"cq_size":1`, `"cq_size":8`).replace("small", "=1+1"))
    query = "run={tight}&run={roomy}"

    shown = ann.get("/compare?{query}").body
    expect shown.contains("<td>Peak backlog</td><td>2</td><td>0</td>")
    expect shown.count("<path d=") == 6

    // A name isn't run as a formula.
    rows = csv.rows(ann.get("/compare.csv?{query}").body, ',')
    expect rows[0] == ["Run", "small", "'=1+1"]
    expect rows.has(["Total latency, mean", "6.00", "4.00"])

    expect ann.with_header("accept-encoding", "gzip")
        .get("/compare?{query}")
        .header("content-encoding")
      == "gzip"
    expect ann.get("/compare").status() == 400
  })
}

test "a comparison shows the API's numbers, each under its own label and run" (drawn: [Drawn; 2])
    with scenarios {
  with_server(() => {
    ann = sign_up("ann")
    compared = drawn.map(one => save_long_run(ann, one))
    var labeled = copy figures
    for (label, path) in latencies {
      for name in statistics { labeled.push(("{label}, {name}", "{path}.{name}")) }
    }

    var expected =
      labeled.map(((label, path)) => [label] + compared.map(run => figure_at(run, path)))
    is_same_script = compared[0].json_at("setup.script") == compared[1].json_at("setup.script")
    expected.insert(6, ["Script", "A", if is_same_script { "A" } else { "B" }])
    expect comparison_of(ann, compared.map(run => run.text_at("id"))) == expected
  })
}

// The rows of a comparison, which are the same on its page and in its CSV.
fn comparison_of(client: TestClient, ids: [Text]) -> List<List<Text>> {
  query = ids.map(id => "run={id}").join("&")
  rows = open_in_a_spreadsheet(client.get("/compare.csv?{query}").body)
  expect table_rows_in(client.get("/compare?{query}").body) == rows
  rows
}

fn burst_with_script(script: Str) -> Text { burst.replace(`{"count":20,"duration":3}`, script) }

test "a comparison has a letter for each different script" with scenarios {
  with_server(() => {
    ann = sign_up("ann")
    [p, q, r, s] = [
      burst_with_script(`{"count":6,"duration":3},{"at":1,"duration":3}`),
      burst_with_script(`{"count":6,"duration":3},{"at":1,"duration":3,"urgent":true}`),
      burst_with_script(`{"count":6,"duration":3},{"at":1,"duration":3,"count":1,"urgent":false}`)
        .replace(`"cq_size":4`, `"cq_size":8`),
      burst_with_script(`{"at":1,"duration":3},{"count":6,"duration":3}`),
    ].map(setup => save_run(ann, setup)) else panic("there are four")

    rows = comparison_of(ann, [p, q, r, s])
    expect rows[5][0] == "Replay limit" and rows[6] == ["Script", "A", "B", "A", "C"]
    expect comparison_of(ann, [q, p, q])[6] == ["Script", "A", "B", "A"]
    expect ann.get("/compare?run={p}").contains("Runs with the same letter have the same script")
    expect not ann.get("/runs/{p}").body.contains("<td>Script</td>")
  })
}

test "twenty different scripts have the letters A to T" with scenarios {
  with_server(() => {
    ann = sign_up("ann")
    ids = List.filled_by(20, i => save_run(ann, burst_with_script("\{\"duration\":{i + 1}\}")))

    expect comparison_of(ann, ids)[6].join("") == "ScriptABCDEFGHIJKLMNOPQRST"
  })
}

// A small change to a setup. A field that's added to Setup or Burst needs one too.
type Tweak =
  | nothing
  | name
  | first_index
  | setting(Field)
  | at
  | count
  | every
  | duration
  | urgent
  | order
  | one_more_burst

fn tweaked(take setup: Setup, tweak: Tweak) -> Setup {
  last = setup.script.size - 1
  match tweak {
    :nothing => {}
    :name => setup.name = "another"
    :first_index => setup.first_index = 7
    :setting(field) => return put_in(setup, [Setting { field, value: 7 }])
    :at => setup.script[last].at += 1
    :count => setup.script[last].count += 1
    :every => setup.script[last].every += 1
    :duration => setup.script[last].duration += 1
    :urgent => setup.script[last].urgent = not setup.script[last].urgent
    :order => setup.script.reverse()
    :one_more_burst => setup.script.push(Burst { duration: 1 })
  }

  setup
}

test "compared runs have the same results if their setups' rows are the same" (
  drawn: Drawn,
  tweaks: [Tweak; 5],
) with scenarios {
  with_server(() => {
    ann = sign_up("ann")
    setups = tweaks.map(tweak => tweaked(drawn.setup(), tweak))
    ids = setups.map(setup => save_run(ann, json.encode(setup)))
    rows = comparison_of(ann, ids)
    results_from = rows.find_where(row => row[0] == "Operations") else panic("it has that row")
    for one in 1..=setups.size {
      for other in 1..one {
        if rows[..results_from].all(row => row[one] == row[other]) {
          expect rows.all(row => row[one] == row[other])
          expect setups[one - 1].script == setups[other - 1].script
        }
      }
    }
  })
}

test "a sweep has a result for each combination, and names the first that meets its goal"
    with scenarios {
  with_server(() => {
    ann = sign_up("ann")
    answer = post_sweep(ann, sweep_of(sizes_and_reaps, `{"p99":14}`))
    expect answer.status() == 201 and answer.text_at("name") == "burst"
    expect column_of(answer, "values") == "[4,5] [4,2] [8,5] [8,2] [16,5] [16,2]"
    expect column_of(answer, "summary.steps") == "26 15 16 11 11 9"
    expect column_of(answer, "summary.spilled") == "16 16 4 12 0 0"
    expect column_of(answer, "summary.latency.total.p99") == "25 14 15 10 10 8"
    expect column_of(answer, "meets_goal") == "false true false true true true"
    expect answer.int_at("best") == 1

    stricter = post_sweep(ann, sweep_of(sizes_and_reaps, `{"p99":14,"spilled":0}`))
    expect column_of(stricter, "meets_goal") == "false false false false true true"
    expect stricter.int_at("best") == 4

    unmet = post_sweep(ann, sweep_of(sizes_and_reaps, `{"max":3}`))
    expect not column_of(unmet, "meets_goal").contains("true") and unmet.json_at("best") == "null"
    expect ann.get("/api/sweeps/{unmet.text_at("id")}").json_at("best") == "null"
  })
}

test "a sweep finds a setting that meets its goal between others that don't" with scenarios {
  with_server(() => {
    setup = burst.replace(`"count":20,"duration":3`, `"count":1,"duration":9`)
    question = sweep_of(axis("reap_every", "12,11,9,7,5,4"), `{"max":11}`, setup)
    answer = post_sweep(sign_up("ann"), question)
    expect column_of(answer, "summary.latency.total.max") == "12 11 18 14 15 12"
    expect column_of(answer, "meets_goal") == "false true false false false false"
    expect answer.int_at("best") == 1
  })
}

fn sweep_of_limits() -> Text {
  setup = burst.replace(`"reap_every":5`, `"reap_every":5,"reap_limit":1`)
  sweep_of(axis("reap_limit", "1,2,null"), setup: setup)
}

test "null lifts a setup's limit, and with no goal every result meets it" with scenarios {
  with_server(() => {
    ann = sign_up("ann")
    answer = post_sweep(ann, sweep_of_limits())
    expect column_of(answer, "values") == "[1] [2] [null]"
    expect column_of(answer, "summary.steps") == "101 51 26"
    expect column_of(answer, "meets_goal") == "true true true" and answer.int_at("best") == 0
    expect ann.get("/api/sweeps/{answer.text_at("id")}").json_at("goal") == "null"
    expect post_sweep(ann, sweep_of(sizes_and_reaps, "null")).int_at("best") == 0
  })
}

test "a combination that's too long has no summary, and the others still count" with scenarios {
  with_server(() => {
    answer = post_sweep(sign_up("ann"), sweep_that_starts_too_long())
    expect answer.status() == 201
    expect answer.json_at("results.0") == `{"values":[1000000],"summary":null,"meets_goal":false}`
    expect answer.int_at("results.1.summary.steps") == 26 and answer.int_at("best") == 1
  })
}

test "a sweep that's out of range is refused, with the field at fault" with scenarios {
  with_server(() => {
    ann = sign_up("ann")
    sizes = axis("cq_size", "4,8")
    for (question, field) in [
      (sweep_of(""), "vary"),
      (sweep_of("{sizes_and_reaps},{axis("sq_size", "1")}"), "vary"),
      (sweep_of("{sizes},{sizes}"), "vary"),
      (sweep_of(axis("first_index", "1")), "vary[0].field"),
      (sweep_of(axis("cq_size", "")), "vary[0].values"),
      (sweep_of(axis("cq_size", "4,4")), "vary[0].values"),
      (sweep_of(axis("cq_size", "0")), "vary[0]"),
      (sweep_of(axis("cq_size", "null")), "vary[0]"),
      (sweep_of(axis("cq_size", one_to(101))), "vary[0].values"),
      (sweep_of("{axis("cq_size", one_to(11))},{axis("sq_size", one_to(10))}"), "vary"),
      (sweep_of(sizes, `{"mean":5}`), "goal.mean"),
      (sweep_of(sizes, `{"p99":-1}`), "goal.p99"),
      (sweep_of(sizes, `{"p99":1.5}`), "goal.p99"),
      (sweep_of(sizes, `{"p99":null}`), "goal.p99"),
      (sweep_of(sizes, setup: burst.replace(`"cq_size":4`, `"cq_size":0`)), "setup.cq_size"),
    ] {
      reply = post_sweep(ann, question)
      expect reply.status() == 400 and reply.text_at("field") == field
    }

    expect stored_rows("sweeps").is_empty()
    ten_by_ten = sweep_of("{axis("cq_size", one_to(10))},{axis("sq_size", one_to(10))}")
    expect post_sweep(ann, ten_by_ten).int_at("results.size") == 100
    expect stored_rows("sweeps").size == 1
  })
}

test "sweeps are listed newest first, in pages" with scenarios {
  with_server(() => {
    ann = sign_up("ann")
    _ = post_run(ann)
    answers = ["a", "b", "c"].map(name => {
      post_sweep(ann, sweep_of(sizes_and_reaps, setup: burst.replace("burst", name)))
    })

    first = ann.get("/api/sweeps?limit=2")
    expect first.text_at("sweeps.0.name") == "c" and first.text_at("sweeps.1.name") == "b"
    last = ann.get("/api/sweeps?limit=2&from={first.text_at("next")}")
    oldest = json.object()
      .put("id", answers[0].text_at("id"))
      .put("name", "a")
      .put("created_at", answers[0].text_at("created_at"))
    expect last.json_at("sweeps") == "[{oldest.finish()}]" and last.json_at("next") == "null"
  })
}

test "a sweep isn't timed out, however long its simulations take" with scenarios {
  with_slow_server(() => {
    ann = sign_up("ann").with_timeout(2m)
    expect post_sweep(ann, hundred_sizes()).int_at("results.size") == 100
  })
}

// Each row of a sweep's CSV, by the names of its columns.
fn rows_of_sweep(client: TestClient, answer: Reply) -> List<Map<Text, Text>> {
  rows = csv.rows(client.get("/api/sweeps/{answer.text_at("id")}/results.csv").body, ',')
  rows[1..].map(row => {
    expect row.size == rows[0].size
    Map.of_pairs(List.filled_by(row.size, at => (copy rows[0][at], copy row[at])))
  })
}

test "a sweep downloads as CSV, with blanks for no limit and for a run that's too long"
    with scenarios {
  with_server(() => {
    ann = sign_up("ann")
    rows = rows_of_sweep(ann, post_sweep(ann, sweep_of_limits()))
    expect rows.size == 3
    expect ["reap_limit", "meets_goal", "spilled", "total_p99"].map(name => copy rows[2][name])
      == ["", "1", "16", "25"]

    too_long = rows_of_sweep(ann, post_sweep(ann, sweep_that_starts_too_long()))[0]
    expect too_long.values() == ["1000000", "0"] + List.filled<Text>(36, "")
  })
}

// Every number of a summary, as in "spilled" and "total_p99".
fn numbers_by_name(run: Reply) -> Map<Text, Text> {
  var numbers = Map<Text, Text>()
  summary = json.parse(run.json_at("summary"))
  for member in summary.root().entries() {
    if member.name != "latency" { numbers[member.name] = member.value.json() }
  }

  for stage in summary.at("latency").entries() {
    for member in stage.value.entries() {
      numbers["{stage.name}_{member.name}"] = member.value.json()
    }
  }

  numbers
}

fn is_within(goal: json.Node, numbers: Map<Text, Text>) -> Bool {
  goal.entries().list().all(bound => {
    number = numbers.get(bound.name) else numbers["total_{bound.name}"]
    (number.to_int() else panic("it's a whole number")) <= bound.value.int()
  })
}

test "a sweep's JSON and CSV say what a run of each combination would" (drawn: DrawnSweep)
    with scenarios {
  with_server(() => {
    ann = sign_up("ann")
    question = json.parse(json.encode(drawn.question()))
    answer = post_sweep(ann, question.json())
    (by_hand, rows) = (runs_by_hand(question), rows_of_sweep(ann, answer))
    expect answer.int_at("results.size") == by_hand.size and rows.size == by_hand.size

    var best = "null"
    for at, (values, setup) in by_hand {
      run = post_run(ann, setup.json())
      var row = numbers_by_name(run)
      meets_goal = is_within(question.at("goal"), row)
      if meets_goal and best == "null" { best = "{at}" }
      expect answer.json_at("results.{at}.values") == "[{values.join(",")}]"
      expect answer.json_at("results.{at}.summary") == run.json_at("summary")
      expect answer.json_at("results.{at}.meets_goal") == "{meets_goal}"

      row["meets_goal"] = if meets_goal { "1" } else { "0" }
      for i, value in values {
        row[question.at("vary").item(i).at("field").text()] = value.replace("null", "")
      }

      expect rows[at] == row
    }

    expect answer.json_at("best") == best
  })
}

test "a sweep's page states its goal and its best, or that nothing meets it" with scenarios {
  with_server(() => {
    ann = sign_up("ann")
    met = page_of(ann, post_sweep(ann, sweep_of(sizes_and_reaps, `{"p99":14,"spilled":0}`)))
    expect met.contains("Goal: spills at most 0, total p99 at most 14.")
    expect met.contains("Best: completion ring size 16, steps between reaps 5.")

    unmet = page_of(ann, post_sweep(ann, sweep_of(sizes_and_reaps, `{"max":3}`)))
    expect unmet.contains("No combination meets the goal.") and not unmet.contains("Best")

    too_long = page_of(ann, post_sweep(ann, sweep_that_starts_too_long()))
    expect too_long.contains("Goal: none") and too_long.contains("Best: steps between reaps 5.")
    expect grid_in(too_long)[0][0].lines == ["too long"]
    expect run_fields_in(ann.get(grid_in(too_long)[0][0].link).body)["reap_every"] == "1000000"
  })
}

// Each label that a cell may show, with its name in a goal and where a summary has its value.
const cell_figures: List<(Text, Text, Text)> = [
  ("total p99", "p99", "latency.total.p99"),
  ("spills", "spilled", "spilled"),
  ("peak backlog", "peak_backlog", "peak_backlog"),
  ("total p50", "p50", "latency.total.p50"),
  ("total p90", "p90", "latency.total.p90"),
  ("total max", "max", "latency.total.max"),
]

test "each cell of a grid shows its own result, and leads to a form for its own setup" (
  drawn: DrawnSweep,
) with scenarios {
  with_server(() => {
    ann = sign_up("ann")
    question = json.parse(json.encode(drawn.question()))
    answer = post_sweep(ann, question.json())
    page = page_of(ann, answer)

    vary = drawn.question().vary
    labels = vary.map(it => it.values.map(value => json.encode(value).replace("null", "none")))
    expect texts_in(between(page, "<thead>", "</thead>")) == match vary {
      [down, across] => [across.field.label, down.field.label].map<Text>(it => it) + labels[1]
      else => [vary[0].field.label, "Result"]
    }

    expect pieces_after(page, "<th scope='row'>").map(it => copy it.cut('<').0) == labels[0]
    width = labels.get(1)?.size else 1
    expect grid_in(page).map(row => row.size) == List.filled(labels[0].size, width)

    cells = grid_in(page).flat_map(row => copy row)
    for at, (_, setup) in runs_by_hand(question) {
      var lines = List<Text>()
      if answer.json_at("best") == "{at}" { lines.push(best_mark) }
      if answer.json_at("results.{at}.meets_goal") == "true" { lines.push(meets_mark) }
      for i, (label, name, path) in cell_figures {
        if i < 2 or question.at("goal").at(name).has_value() {
          lines.push("{label} {answer.json_at("results.{at}.summary.{path}")}")
        }
      }

      expect cells[at].lines == lines
      fields = run_fields_in(ann.get(cells[at].link).body)
      run = ann.get("/api/runs/{run_from_form(ann, fields)}")
      expect json.decode<Setup>(run.json_at("setup")) == json.decode<Setup>(setup.json())
    }

    for position in [-1, cells.size] {
      expect ann.get("/sweeps/{answer.text_at("id")}/results/{position}").status() == 404
    }
  })
}

test "a sweep can be opened, downloaded and deleted in a browser whatever its name is" (drawn: Name)
    with scenarios {
  with_server(() => {
    ann = sign_up("ann")
    for name in [drawn, " ", "\u{0}", "<b>mine</b>"] {
      setup = burst.replace(`"burst"`, json.quote(name))
      id = save_sweep(ann, sweep_of(sizes_and_reaps, setup: setup))
      home = ann.get("/").body
      expect has_visible_link(home, "/sweeps/{id}") and not home.contains("<b>mine")

      page = ann.get("/sweeps/{id}").body
      expect has_visible_link(page, "/api/sweeps/{id}/results.csv")
      expect ann.get("/api/sweeps/{id}/results.csv").status() == 200
      expect page.contains("action=\"/sweeps/{id}/delete\"")
      expect ann.post("/sweeps/{id}/delete", "", :form).header("location") == "/"
      expect ann.get("/").contains("You have no sweeps yet")
    }
  })
}

test "a sweep is asked for on a run's page, and outlasts that run" with scenarios {
  with_server(() => {
    ann = sign_up("ann")
    form = fill_sweep_form(ann)
    expect form.send(sign_up("bo")).status() == 404
    path = form.send(ann).header("location")
    expect ann.delete("/api/runs/{form.run_id}").status() == 204
    expect ann.get("/api{path}").json_at("results") == post_sweep(ann).json_at("results")

    grid = grid_in(ann.get(path).body)
    expect grid.map(row => row.map(cell => cell.lines.has(meets_mark)))
      == [[false, true], [false, true], [true, true]]
    expect grid.map(row => row.map(cell => cell.lines.has(best_mark)))
      == [[false, true], [false, false], [false, false]]

    fields = run_fields_in(ann.get(grid[1][1].link).body)
    run = ann.get("/api/runs/{run_from_form(ann, fields)}")
    expect run.int_at("summary.steps") == 11 and run.int_at("summary.spilled") == 12
  })
}

test "a sweep that's refused comes back in its form, with the reason" with scenarios {
  with_server(() => {
    ann = sign_up("ann")
    filled = fill_sweep_form(ann)
    for (name, typed, reason) in [
      ("first_values", "4, x", `a whole number or none, and "x" isn't`),
      ("first_values", "4,", "a whole number or none"),
      ("first_values", "4, none", "a ring's size must be"),
      ("first_values", "4, 04", "the same value twice"),
      ("first_values", one_to(51), "100 combinations"),
      ("second_values", " ", "Type the values"),
      ("second_field", "", "Choose the field"),
      ("second_field", "cq_size", "the same field twice"),
      ("p50", "-1", "bound on total p50 must be"),
    ] {
      form = filled.changed(name, typed)
      reply = form.send(ann)
      expect reply.status() == 400 and reply.contains(reason)
      expect sweep_fields_in(reply.body) == form.fields
        and reply.contains("/runs/{form.run_id}/sweeps")
    }

    expect stored_rows("sweeps").is_empty()
  })
}

test "a list that may have thousands separators is refused, and comes back as it was typed"
    with scenarios {
  with_server(() => {
    ann = sign_up("ann")
    sizes = fill_sweep_form(ann).changed("second_field", "").changed("second_values", "")
    for form in [
      sizes.changed("first_values", "4,096, 16,384"),
      sizes.changed("first_values", "1,024, 2,048"),
      sizes.changed("first_values", "64,128,256"),
      sizes
        .changed("first_values", "4, 8")
        .changed("second_field", "reap_limit")
        .changed("second_values", "none, 1,500"),
    ] {
      reply = form.send(ann)
      expect reply.status() == 400 and sweep_fields_in(reply.body) == form.fields
      expect reply.contains("without thousands separators, and put a space after each comma")
    }

    expect stored_rows("sweeps").is_empty()
  })
}

test "any other list is read as the values between its commas" with scenarios {
  with_server(() => {
    ann = sign_up("ann")
    form = fill_sweep_form(ann).changed("second_field", "").changed("second_values", "")
    for (field, typed, values) in [
      ("cq_size", "4096, 16384", "4096,16384"),
      ("cq_size", "64, 128, 256", "64,128,256"),
      ("cq_size", "4,8,16", "4,8,16"),
      ("cq_size", "512,1024", "512,1024"),
      ("reap_limit", "none,100", "null,100"),
    ] {
      path = form
        .changed("first_field", field)
        .changed("first_values", typed)
        .send(ann)
        .header("location")
      expect ann.get("/api{path}").json_at("vary") == "[{axis(field, values)}]"
    }
  })
}

test "whatever is typed in a sweep's form, it comes back as it was sent if it's refused" (
  number: Int,
  text: Text,
) with scenarios {
  with_server(() => {
    ann = sign_up("ann")
    filled = fill_sweep_form(ann)
    for name in filled.fields.keys().filter(name => not name.ends_with("_field")) {
      for typed in ["{number}", text, "1e3", "9".repeat(101)] {
        form = filled.changed(name, typed)
        reply = form.send(ann)
        if reply.status() == 303 { continue }
        expect reply.status() == 400 and sweep_fields_in(reply.body) == form.fields
      }
    }
  })
}

test "a form waits for a long sweep, and comes back if it's sent again meanwhile" with scenarios {
  with_slow_server(() => {
    ann = sign_up("ann").with_timeout(2m)
    form = fill_sweep_form(ann).changed("first_values", one_to(50))
    (first, second) = tasks.all(
      () => form.send(ann),
      () => {
        wait(1s)
        form.send(ann)
      },
    )

    expect first.status() == 303
    expect second.status() == 429 and sweep_fields_in(second.body) == form.fields
  })
}

// Operation 6 falls due while four bulk ones are waiting to be submitted.
const mixed_script = `[{"count": 6, "duration": 2}, {"at": 1, "duration": 2, "urgent": true}]`

fn mixed() -> Text {
  "\{\"name\":\"mixed\",\"sq_size\":2,\"cq_size\":16,\"reap_every\":1,\"script\":{mixed_script}\}"
}

fn served_steps(client: TestClient, id: Str) -> List<Step> {
  json.decode<List<Step>>(client.get("/api/runs/{id}/trace").json_at("steps"))
}

test "an urgent operation passes the bulk ones that wait, and the trace shows that order"
    with scenarios {
  with_server(() => {
    ann = sign_up("ann")
    run = post_run(ann, mixed())
    expect run.int_at("summary.steps") == 8 and run.int_at("summary.latency.total.max") == 7

    id = run.text_at("id")
    steps = served_steps(ann, id)
    expect steps[..4].map(step => copy step.submitted) == [[0, 1], [6, 2], [3, 4], [5]]
    expect steps[..4].map(step => step.waiting) == [4, 3, 1, 0]
    expect steps[4].completed == [6, 2] and steps[4].posted == [6, 2] and steps[5].reaped == [6, 2]

    row = open_in_a_spreadsheet(ann.get("/api/runs/{id}/trace.csv").body)[4]
    expect row[Int(Column.completed)] == "#6 #2" and row[Int(Column.posted)] == "#6 #2"
    expect table_rows_in(ann.get("/runs/{id}").body).has(row)
  })
}

test "a burst that says it isn't urgent waits its turn" with scenarios {
  with_server(() => {
    ann = sign_up("ann")
    run = post_run(ann, mixed().replace("true", "false"))
    expect run.int_at("summary.latency.total.max") == 6
    steps = served_steps(ann, run.text_at("id"))
    expect steps[3].submitted == [6] and steps[7].reaped == [6]
  })
}

fn burst_with_urgent(value: Str) -> Text {
  burst.replace(`"duration":3`, "\"duration\":3,\"urgent\":{value}")
}

test "a script that's all urgent has the trace that it has without" with scenarios {
  with_server(() => {
    ann = sign_up("ann")
    urgent = served_steps(ann, save_run(ann, burst_with_urgent("true")))
    expect urgent.size == 26
    expect urgent == served_steps(ann, save_run(ann, burst))
  })
}

test "`urgent` is refused unless it's true or false, wherever a script is sent" with scenarios {
  with_server(() => {
    ann = sign_up("ann")
    for value in ["1", `"yes"`, `"true"`, "null"] {
      run = post_run(ann, burst_with_urgent(value))
      expect run.status() == 400 and run.text_at("field") == "script[0].urgent"

      sweep = post_sweep(ann, sweep_of(sizes_and_reaps, setup: burst_with_urgent(value)))
      expect sweep.status() == 400 and sweep.text_at("field") == "setup.script[0].urgent"

      script = mixed_script.replace("true", value)
      page = ann.post("/runs", form_for("bad", script), :form)
      expect page.status() == 400 and page.contains("[1].urgent") and page.contains(script)
    }

    expect stored_rows("runs").is_empty() and stored_rows("sweeps").is_empty()
  })
}

test "a burst that's typed as urgent stays so through a restart, a sweep and its cell's form"
    with scenarios {
  with_server(() => {
    ann = sign_up("ann")
    expected = served_steps(ann, save_run(ann, mixed()))
    home = ann.get("/").body
    expect between(home, "</textarea>", "<button>").contains(`<code>"urgent": true</code>`)

    var typed = run_fields_in(home)
    for (name, value) in [
      ("sq_size", "2"),
      ("cq_size", "16"),
      ("first_index", "0"),
      ("reap_every", "1"),
      ("reap_limit", ""),
      ("script", mixed_script),
    ] {
      typed[name] = value
    }

    id = run_from_form(ann, typed)
    kill()
    start([])
    expect served_steps(ann, id) == expected
    saved = ann.get("/api/runs/{id}")
    expect saved.json_at("setup.script.0.urgent") == "false"
    expect saved.json_at("setup.script.1.urgent") == "true"

    asked = ann.post("/runs/{id}/sweeps", "first_field=sq_size&first_values=1,2,8", :form)
    sweep = ann.get("/api{asked.header("location")}")
    expect sweep.json_at("setup") == saved.json_at("setup")
    expect column_of(sweep, "summary.steps") == "11 8 6"
    expect column_of(sweep, "summary.latency.total.max") == "10 7 4"

    cell = grid_in(page_of(ann, sweep))[1][0]
    filled = run_fields_in(ann.get(cell.link).body)
    expect served_steps(ann, run_from_form(ann, filled)) == expected
  })
}
