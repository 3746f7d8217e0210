// A sweep's page, and its grid of results.
import json
import server/scenarios
import ../main { with_server }
import ../samples { DrawnSweep }
import ../setup { Name, Setup }
import ./helpers/clients { sign_up }
import ./helpers/forms { run_fields_in, run_from_form }
import ./helpers/replies {
  best_mark, between, grid_in, has_visible_link, meets_mark, page_of, pieces_after, texts_in,
}
import ./helpers/requests {
  burst, post_sweep, runs_by_hand, save_sweep, sizes_and_reaps, sweep_of,
  sweep_that_starts_too_long,
}

test "a sweep's page states its goal and its best, or that nothing meets it" with scenarios {
  with_server(() => {
    ann = sign_up("ann")
    met = page_of(ann, post_sweep(ann, sweep_of(sizes_and_reaps, `{"p99":14,"spilled":0}`)))
    expect met.contains("Goal: spills at most 0, total p99 at most 14.")
    expect met.contains("Best: completion ring size 16, steps between reaps 5.")

    unmet = page_of(ann, post_sweep(ann, sweep_of(sizes_and_reaps, `{"max":3}`)))
    expect unmet.contains("No combination meets the goal.") and not unmet.contains("Best")

    too_long = page_of(ann, post_sweep(ann, sweep_that_starts_too_long()))
    expect too_long.contains("Goal: none") and too_long.contains("Best: steps between reaps 5.")
    expect grid_in(too_long)[0][0].lines == ["too long"]
    expect run_fields_in(ann.get(grid_in(too_long)[0][0].link).body)["reap_every"] == "1000000"
  })
}

// Each label that a cell may show, with its name in a goal and where a summary has its value.
const cell_figures: List<(Text, Text, Text)> = [
  ("total p99", "p99", "latency.total.p99"),
  ("spills", "spilled", "spilled"),
  ("peak backlog", "peak_backlog", "peak_backlog"),
  ("total p50", "p50", "latency.total.p50"),
  ("total p90", "p90", "latency.total.p90"),
  ("total max", "max", "latency.total.max"),
]

test "each cell of a grid shows its own result, and leads to a form for its own setup" (
  drawn: DrawnSweep,
) with scenarios {
  with_server(() => {
    ann = sign_up("ann")
    question = json.parse(json.encode(drawn.question()))
    answer = post_sweep(ann, question.json())
    page = page_of(ann, answer)

    vary = drawn.question().vary
    labels = vary.map(it => it.values.map(value => json.encode(value).replace("null", "none")))
    expect texts_in(between(page, "<thead>", "</thead>")) == match vary {
      [down, across] => [across.field.label, down.field.label].map<Text>(it => it) + labels[1]
      else => [vary[0].field.label, "Result"]
    }

    expect pieces_after(page, "<th scope='row'>").map(it => copy it.cut('<').0) == labels[0]
    width = labels.get(1)?.size else 1
    expect grid_in(page).map(row => row.size) == List.filled(labels[0].size, width)

    cells = grid_in(page).flat_map(row => copy row)
    for at, (_, setup) in runs_by_hand(question) {
      var lines = List<Text>()
      if answer.json_at("best") == "{at}" { lines.push(best_mark) }
      if answer.json_at("results.{at}.meets_goal") == "true" { lines.push(meets_mark) }
      for i, (label, name, path) in cell_figures {
        if i < 2 or question.at("goal").at(name).has_value() {
          lines.push("{label} {answer.json_at("results.{at}.summary.{path}")}")
        }
      }

      expect cells[at].lines == lines
      fields = run_fields_in(ann.get(cells[at].link).body)
      run = ann.get("/api/runs/{run_from_form(ann, fields)}")
      expect json.decode<Setup>(run.json_at("setup")) == json.decode<Setup>(setup.json())
    }

    for position in [-1, cells.size] {
      expect ann.get("/sweeps/{answer.text_at("id")}/results/{position}").status() == 404
    }
  })
}

test "a sweep can be opened, downloaded and deleted in a browser whatever its name is" (drawn: Name)
    with scenarios {
  with_server(() => {
    ann = sign_up("ann")
    for name in [drawn, " ", "\u{0}", "<b>mine</b>"] {
      setup = burst.replace(`"burst"`, json.quote(name))
      id = save_sweep(ann, sweep_of(sizes_and_reaps, setup: setup))
      home = ann.get("/").body
      expect has_visible_link(home, "/sweeps/{id}") and not home.contains("<b>mine")

      page = ann.get("/sweeps/{id}").body
      expect has_visible_link(page, "/api/sweeps/{id}/results.csv")
      expect ann.get("/api/sweeps/{id}/results.csv").status() == 200
      expect page.contains("action=\"/sweeps/{id}/delete\"")
      expect ann.post("/sweeps/{id}/delete", "", :form).header("location") == "/"
      expect ann.get("/").contains("You have no sweeps yet")
    }
  })
}
