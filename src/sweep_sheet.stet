// Sends a sweep's results as CSV.
import csv
import server/http { Request, Response, SignedIn }
import server/sheets
import server/verbs { Verbs }
import ./measures
import ./setup { setting_text }
import ./summary { Latencies, Summary }
import ./sweeps

pub fn add_routes(edit router: http.Router<Text>) {
  router.read("GET /api/sweeps/:id/results.csv", download)
}

fn download(caller: SignedIn<Text>, request: Request, id: Str) -> Response {
  sweep = sweeps.find(caller, request, id)
  fields = sweep.question.vary.map<Text>(axis => axis.field.name)
  names = number_names()

  // No cell has a user's text in it, so none could run as a formula.
  var sheet = csv.Writer.for_programs(',')
  sheet.write_row(fields + ["meets_goal"] + names)
  for result in sweep.results() {
    for value in result.values { sheet.write_cell(setting_text(value, if_no_limit: "")) }
    sheet.write_cell(if result.meets_goal { "1" } else { "0" })
    for cell in result.summary.map(numbers_in) else List.filled<Text>(names.size, "") {
      sheet.write_cell(cell)
    }

    sheet.end_row()
  }

  sheets.download("{sweep.question.setup.name}.csv", sheet)
}

// These are in the order of `numbers_in`.
fn number_names() -> List<Text> {
  var names: List<Text> = [
    "steps", "operations", "spilled", "peak_sq_used", "peak_cq_used", "peak_backlog",
  ]
  for stage in ["total", "queued", "in_flight", "backlog", "ring"] {
    for statistic in ["min", "mean", "p50", "p90", "p99", "max"] {
      names.push("{stage}_{statistic}")
    }
  }

  names
}

fn numbers_in(summary: Summary) -> List<Text> {
  Summary { steps, operations, spilled, peak_sq_used, peak_cq_used, peak_backlog, latency } =
    summary
  Latencies { total, queued, in_flight, backlog, ring } = latency

  var numbers =
    [steps, operations, spilled, peak_sq_used, peak_cq_used, peak_backlog].map(count => "{count}")
  for stage in [total, queued, in_flight, backlog, ring] {
    for measure in measures.of_latency(stage) { numbers.push(measure.value) }
  }

  numbers
}
