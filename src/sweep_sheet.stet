// Sends a sweep's results as CSV.
import csv
import server/http { Request, Response, SignedIn }
import server/sheets
import server/verbs { Verbs }
import ./measures { Count, Stage, Statistic }
import ./setup { setting_text }
import ./summary { Summary }
import ./sweeps

pub fn add_routes(edit router: http.Router<Text>) {
  router.read("GET /api/sweeps/:id/results.csv", download)
}

fn download(caller: SignedIn<Text>, request: Request, id: Str) -> Response {
  sweep = sweeps.find(caller, request, id)
  fields = sweep.question.vary.map<Text>(axis => axis.field.name)
  columns = summary_columns()

  // No cell has a user's text in it, so none could run as a formula.
  var sheet = csv.Writer.for_programs(',')
  sheet.write_row(fields + ["meets_goal"] + columns.map(column => column.heading()))
  for result in sweep.results() {
    for value in result.values { sheet.write_cell(setting_text(value, if_no_limit: "")) }
    sheet.write_cell(if result.meets_goal { "1" } else { "0" })
    for column in columns {
      sheet.write_cell(if result.summary is some(summary) { column.cell(summary) } else { "" })
    }

    sheet.end_row()
  }

  sheets.download("{sweep.question.setup.name}.csv", sheet)
}

// A column for one of a summary's figures.
type Column = count(Count) | latency(Stage, Statistic)

fn summary_columns() -> List<Column> {
  var columns = Count.all.map<Column>(count => :count(count))
  for stage in Stage.all {
    for statistic in Statistic.all { columns.push(:latency(stage, statistic)) }
  }

  columns
}

fn Column.heading(self) -> Text {
  match self {
    :count(count) => count.name
    :latency(stage, statistic) => "{stage.name}_{statistic.name}"
  }
}

fn Column.cell(self, summary: Summary) -> Text {
  match self {
    :count(count) => "{count.value_in(summary)}"
    :latency(stage, statistic) => statistic.text_in(stage.latency_in(summary))
  }
}
