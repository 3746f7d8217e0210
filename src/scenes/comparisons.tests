// Runs side by side, on a page and as CSV.
import csv
import json
import server/scenarios { TestClient }
import ../main { with_server }
import ../samples { Drawn }
import ../setup { Burst, Setup }
import ../vary { Field, put_in, Setting }
import ./helpers/clients { sign_up }
import ./helpers/figures { figure_at, figures, latencies, save_long_run, statistics }
import ./helpers/replies { open_in_a_spreadsheet, table_rows_in }
import ./helpers/requests { burst_with_script, save_run, small }

test "runs are compared side by side, on a page and as CSV" with scenarios {
  with_server(() => {
    ann = sign_up("ann")
    tight = save_run(ann)
    roomy = save_run(ann, small.replace(`"cq_size":1`, `"cq_size":8`).replace("small", "=1+1"))
    query = "run={tight}&run={roomy}"

    shown = ann.get("/compare?{query}").body
    expect shown.contains("<td>Peak backlog</td><td>2</td><td>0</td>")
    expect shown.count("<path d=") == 6

    // A name isn't run as a formula.
    rows = csv.rows(ann.get("/compare.csv?{query}").body, ',')
    expect rows[0] == ["Run", "small", "'=1+1"]
    expect rows.has(["Total latency, mean", "6.00", "4.00"])

    expect ann.with_header("accept-encoding", "gzip")
        .get("/compare?{query}")
        .header("content-encoding")
      == "gzip"
    expect ann.get("/compare").status() == 400
  })
}

test "up to 20 runs can be compared, and only if they're all mine" with scenarios {
  with_server(() => {
    ann = sign_up("ann")
    (mine, bos) = (save_run(ann), save_run(sign_up("bo")))
    twenty = List.filled(20, "run={mine}").join("&")
    for path in ["/compare", "/compare.csv"] {
      expect ann.get("{path}?{twenty}").status() == 200
      refused = ann.get("{path}?{twenty}&run={mine}")
      expect refused.status() == 400 and refused.contains("choose 1 to 20 runs to compare")
      expect ann.get("{path}?run={mine}&run={bos}").status() == 404
    }
  })
}

// The rows of a comparison, which are the same on its page and in its CSV.
fn comparison_of(client: TestClient, ids: [Text]) -> List<List<Text>> {
  query = ids.map(id => "run={id}").join("&")
  rows = open_in_a_spreadsheet(client.get("/compare.csv?{query}").body)
  expect table_rows_in(client.get("/compare?{query}").body) == rows
  rows
}

test "a comparison shows the API's numbers, each under its own label and run" (drawn: [Drawn; 2])
    with scenarios {
  with_server(() => {
    ann = sign_up("ann")
    compared = drawn.map(one => save_long_run(ann, one))
    var labeled = copy figures
    for (label, path) in latencies {
      for name in statistics { labeled.push(("{label}, {name}", "{path}.{name}")) }
    }

    var expected =
      labeled.map(((label, path)) => [label] + compared.map(run => figure_at(run, path)))
    is_same_script = compared[0].json_at("setup.script") == compared[1].json_at("setup.script")
    expected.insert(6, ["Script", "A", if is_same_script { "A" } else { "B" }])
    expect comparison_of(ann, compared.map(run => run.text_at("id"))) == expected
  })
}

test "a comparison has a letter for each different script" with scenarios {
  with_server(() => {
    ann = sign_up("ann")
    [p, q, r, s] = [
      burst_with_script(`{"count":6,"duration":3},{"at":1,"duration":3}`),
      burst_with_script(`{"count":6,"duration":3},{"at":1,"duration":3,"urgent":true}`),
      burst_with_script(`{"count":6,"duration":3},{"at":1,"duration":3,"count":1,"urgent":false}`)
        .replace(`"cq_size":4`, `"cq_size":8`),
      burst_with_script(`{"at":1,"duration":3},{"count":6,"duration":3}`),
    ].map(setup => save_run(ann, setup)) else panic("there are four")

    rows = comparison_of(ann, [p, q, r, s])
    expect rows[5][0] == "Replay limit" and rows[6] == ["Script", "A", "B", "A", "C"]
    expect comparison_of(ann, [q, p, q])[6] == ["Script", "A", "B", "A"]
    expect ann.get("/compare?run={p}").contains("Runs with the same letter have the same script")
    expect not ann.get("/runs/{p}").body.contains("<td>Script</td>")
  })
}

test "twenty different scripts have the letters A to T" with scenarios {
  with_server(() => {
    ann = sign_up("ann")
    ids = List.filled_by(20, i => save_run(ann, burst_with_script("\{\"duration\":{i + 1}\}")))

    expect comparison_of(ann, ids)[6].join("") == "ScriptABCDEFGHIJKLMNOPQRST"
  })
}

// A small change to a setup. A field that's added to Setup or Burst needs one too.
type Tweak =
  | nothing
  | name
  | first_index
  | setting(Field)
  | at
  | count
  | every
  | duration
  | urgent
  | order
  | one_more_burst

fn tweaked(take setup: Setup, tweak: Tweak) -> Setup {
  last = setup.script.size - 1
  match tweak {
    :nothing => {}
    :name => setup.name = "another"
    :first_index => setup.first_index = 7
    :setting(field) => return put_in(setup, [Setting { field, value: 7 }])
    :at => setup.script[last].at += 1
    :count => setup.script[last].count += 1
    :every => setup.script[last].every += 1
    :duration => setup.script[last].duration += 1
    :urgent => setup.script[last].urgent = not setup.script[last].urgent
    :order => setup.script.reverse()
    :one_more_burst => setup.script.push(Burst { duration: 1 })
  }

  setup
}

test "compared runs have the same results if their setups' rows are the same" (
  drawn: Drawn,
  tweaks: [Tweak; 5],
) with scenarios {
  with_server(() => {
    ann = sign_up("ann")
    setups = tweaks.map(tweak => tweaked(drawn.setup(), tweak))
    ids = setups.map(setup => save_run(ann, json.encode(setup)))
    rows = comparison_of(ann, ids)
    results_from = rows.find_where(row => row[0] == "Operations") else panic("it has that row")
    for one in 1..=setups.size {
      for other in 1..one {
        if rows[..results_from].all(row => row[one] == row[other]) {
          expect rows.all(row => row[one] == row[other])
          expect setups[one - 1].script == setups[other - 1].script
        }
      }
    }
  })
}
