// Making sweeps through the API, and their results as JSON and as CSV.
import csv
import json
import server/scenarios { Reply, TestClient, stored_rows }
import ../main { with_server, with_slow_server }
import ../samples { DrawnSweep }
import ./helpers/clients { sign_up }
import ./helpers/replies { column_of }
import ./helpers/requests {
  axis, burst, hundred_sizes, one_to, post_run, post_sweep, runs_by_hand, sizes_and_reaps, sweep_of,
  sweep_that_starts_too_long,
}

test "a sweep has a result for each combination, and names the first that meets its goal"
    with scenarios {
  with_server(() => {
    ann = sign_up("ann")
    answer = post_sweep(ann, sweep_of(sizes_and_reaps, `{"p99":14}`))
    expect answer.status() == 201 and answer.text_at("name") == "burst"
    expect column_of(answer, "values") == "[4,5] [4,2] [8,5] [8,2] [16,5] [16,2]"
    expect column_of(answer, "summary.steps") == "26 15 16 11 11 9"
    expect column_of(answer, "summary.spilled") == "16 16 4 12 0 0"
    expect column_of(answer, "summary.latency.total.p99") == "25 14 15 10 10 8"
    expect column_of(answer, "meets_goal") == "false true false true true true"
    expect answer.int_at("best") == 1

    stricter = post_sweep(ann, sweep_of(sizes_and_reaps, `{"p99":14,"spilled":0}`))
    expect column_of(stricter, "meets_goal") == "false false false false true true"
    expect stricter.int_at("best") == 4

    unmet = post_sweep(ann, sweep_of(sizes_and_reaps, `{"max":3}`))
    expect not column_of(unmet, "meets_goal").contains("true") and unmet.json_at("best") == "null"
    expect ann.get("/api/sweeps/{unmet.text_at("id")}").json_at("best") == "null"
  })
}

test "a sweep finds a setting that meets its goal between others that don't" with scenarios {
  with_server(() => {
    setup = burst.replace(`"count":20,"duration":3`, `"count":1,"duration":9`)
    question = sweep_of(axis("reap_every", "12,11,9,7,5,4"), `{"max":11}`, setup)
    answer = post_sweep(sign_up("ann"), question)
    expect column_of(answer, "summary.latency.total.max") == "12 11 18 14 15 12"
    expect column_of(answer, "meets_goal") == "false true false false false false"
    expect answer.int_at("best") == 1
  })
}

fn sweep_of_limits() -> Text {
  setup = burst.replace(`"reap_every":5`, `"reap_every":5,"reap_limit":1`)
  sweep_of(axis("reap_limit", "1,2,null"), setup: setup)
}

test "null lifts a setup's limit, and with no goal every result meets it" with scenarios {
  with_server(() => {
    ann = sign_up("ann")
    answer = post_sweep(ann, sweep_of_limits())
    expect column_of(answer, "values") == "[1] [2] [null]"
    expect column_of(answer, "summary.steps") == "101 51 26"
    expect column_of(answer, "meets_goal") == "true true true" and answer.int_at("best") == 0
    expect ann.get("/api/sweeps/{answer.text_at("id")}").json_at("goal") == "null"
    expect post_sweep(ann, sweep_of(sizes_and_reaps, "null")).int_at("best") == 0
  })
}

test "a combination that's too long has no summary, and the others still count" with scenarios {
  with_server(() => {
    answer = post_sweep(sign_up("ann"), sweep_that_starts_too_long())
    expect answer.status() == 201
    expect answer.json_at("results.0") == `{"values":[1000000],"summary":null,"meets_goal":false}`
    expect answer.int_at("results.1.summary.steps") == 26 and answer.int_at("best") == 1
  })
}

test "a sweep that's out of range is refused, with the field at fault" with scenarios {
  with_server(() => {
    ann = sign_up("ann")
    sizes = axis("cq_size", "4,8")
    for (question, field) in [
      (sweep_of(""), "vary"),
      (sweep_of("{sizes_and_reaps},{axis("sq_size", "1")}"), "vary"),
      (sweep_of("{sizes},{sizes}"), "vary"),
      (sweep_of(axis("first_index", "1")), "vary[0].field"),
      (sweep_of(axis("cq_size", "")), "vary[0].values"),
      (sweep_of(axis("cq_size", "4,4")), "vary[0].values"),
      (sweep_of(axis("cq_size", "0")), "vary[0]"),
      (sweep_of(axis("cq_size", "null")), "vary[0]"),
      (sweep_of(axis("cq_size", one_to(101))), "vary[0].values"),
      (sweep_of("{axis("cq_size", one_to(11))},{axis("sq_size", one_to(10))}"), "vary"),
      (sweep_of(sizes, `{"mean":5}`), "goal.mean"),
      (sweep_of(sizes, `{"p99":-1}`), "goal.p99"),
      (sweep_of(sizes, `{"p99":1.5}`), "goal.p99"),
      (sweep_of(sizes, `{"p99":null}`), "goal.p99"),
      (sweep_of(sizes, setup: burst.replace(`"cq_size":4`, `"cq_size":0`)), "setup.cq_size"),
    ] {
      reply = post_sweep(ann, question)
      expect reply.status() == 400 and reply.text_at("field") == field
    }

    expect stored_rows("sweeps").is_empty()
    ten_by_ten = sweep_of("{axis("cq_size", one_to(10))},{axis("sq_size", one_to(10))}")
    expect post_sweep(ann, ten_by_ten).int_at("results.size") == 100
    expect stored_rows("sweeps").size == 1
  })
}

test "a sweep isn't timed out, however long its simulations take" with scenarios {
  with_slow_server(() => {
    ann = sign_up("ann").with_timeout(2m)
    expect post_sweep(ann, hundred_sizes()).int_at("results.size") == 100
  })
}

// Each row of a sweep's CSV, by the names of its columns.
fn rows_of_sweep(client: TestClient, answer: Reply) -> List<Map<Text, Text>> {
  rows = csv.rows(client.get("/api/sweeps/{answer.text_at("id")}/results.csv").body, ',')
  rows[1..].map(row => {
    expect row.size == rows[0].size
    Map.of_pairs(List.filled_by(row.size, at => (copy rows[0][at], copy row[at])))
  })
}

test "a sweep downloads as CSV, with blanks for no limit and for a run that's too long"
    with scenarios {
  with_server(() => {
    ann = sign_up("ann")
    rows = rows_of_sweep(ann, post_sweep(ann, sweep_of_limits()))
    expect rows.size == 3
    expect ["reap_limit", "meets_goal", "spilled", "total_p99"].map(name => copy rows[2][name])
      == ["", "1", "16", "25"]

    too_long = rows_of_sweep(ann, post_sweep(ann, sweep_that_starts_too_long()))[0]
    expect too_long.values() == ["1000000", "0"] + List.filled<Text>(36, "")
  })
}

test "a sweep's CSV has its columns in a fixed order" with scenarios {
  with_server(() => {
    ann = sign_up("ann")
    answer = post_sweep(ann, sweep_of(axis("start_limit", "1,null"), `{"spilled":12}`))
    expect answer.int_at("best") == 0

    rows = ann.get("/api/sweeps/{answer.text_at("id")}/results.csv").body.lines().map(it => copy it)
    expect rows[0]
      == "start_limit,meets_goal,steps,operations,spilled,peak_sq_used,peak_cq_used,peak_backlog,"
        + "total_min,total_mean,total_p50,total_p90,total_p99,total_max,"
        + "queued_min,queued_mean,queued_p50,queued_p90,queued_p99,queued_max,"
        + "in_flight_min,in_flight_mean,in_flight_p50,in_flight_p90,in_flight_p99,in_flight_max,"
        + "backlog_min,backlog_mean,backlog_p50,backlog_p90,backlog_p99,backlog_max,"
        + "ring_min,ring_mean,ring_p50,ring_p90,ring_p99,ring_max"
    expect rows[1].starts_with("1,1,31,20,9,8,4,3,5,18.75,20,30,30,30,")
    expect rows[2].starts_with(",0,26,20,16,8,4,12,5,15.00,15,25,25,25,")
  })
}

// Every number of a summary, as in "spilled" and "total_p99".
fn numbers_by_name(run: Reply) -> Map<Text, Text> {
  var numbers = Map<Text, Text>()
  summary = json.parse(run.json_at("summary"))
  for member in summary.root().entries() {
    if member.name != "latency" { numbers[member.name] = member.value.json() }
  }

  for stage in summary.at("latency").entries() {
    for member in stage.value.entries() {
      numbers["{stage.name}_{member.name}"] = member.value.json()
    }
  }

  numbers
}

fn is_within(goal: json.Node, numbers: Map<Text, Text>) -> Bool {
  goal.entries().list().all(bound => {
    number = numbers.get(bound.name) else numbers["total_{bound.name}"]
    (number.to_int() else panic("it's a whole number")) <= bound.value.int()
  })
}

test "a sweep's JSON and CSV say what a run of each combination would" (drawn: DrawnSweep)
    with scenarios {
  with_server(() => {
    ann = sign_up("ann")
    question = json.parse(json.encode(drawn.question()))
    answer = post_sweep(ann, question.json())
    (by_hand, rows) = (runs_by_hand(question), rows_of_sweep(ann, answer))
    expect answer.int_at("results.size") == by_hand.size and rows.size == by_hand.size

    var best = "null"
    for at, (values, setup) in by_hand {
      run = post_run(ann, setup.json())
      var row = numbers_by_name(run)
      meets_goal = is_within(question.at("goal"), row)
      if meets_goal and best == "null" { best = "{at}" }
      expect answer.json_at("results.{at}.values") == "[{values.join(",")}]"
      expect answer.json_at("results.{at}.summary") == run.json_at("summary")
      expect answer.json_at("results.{at}.meets_goal") == "{meets_goal}"

      row["meets_goal"] = if meets_goal { "1" } else { "0" }
      for i, value in values {
        row[question.at("vary").item(i).at("field").text()] = value.replace("null", "")
      }

      expect rows[at] == row
    }

    expect answer.json_at("best") == best
  })
}
