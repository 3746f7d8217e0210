// Sets runs side by side, on a page or in a spreadsheet.
import csv
import error
import markup
import server/http { Request, Response, SignedIn }
import server/sheets
import server/verbs { Verbs }
import ./charts
import ./layout
import ./measures { Measure }
import ./runs
import ./state { Run }

pub fn add_routes(edit router: http.Router<Text>) {
  router.read("GET /compare", show)
  router.read("GET /compare.csv", download)
}

const max_compared = 20

// The runs' ids, as in ?run=a&run=b.
data Chosen is http.Query { run: List<Text> = [] }

fn find_all(caller: SignedIn<Text>, request: Request, chosen: Chosen) -> List<Run> {
  error.check(1 <= chosen.run.size <= max_compared, "choose 1 to 20 runs to compare")
  chosen.run.map(id => runs.find(caller, request, id))
}

fn measures_of(run: Run) -> List<Measure> {
  var all = measures.of_setup(run.setup) + measures.of_summary(run.summary)
  for (stage, latency) in measures.stages(run.summary.latency) {
    for measure in measures.of_latency(latency) {
      all.push(Measure { ..measure, label: "{stage}, {measure.label}" })
    }
  }

  all
}

// One measure, with its value in each run.
data Row { label: Text, values: List<Text> }

fn rows_for(compared: [Run]) -> List<Row> {
  require not compared.is_empty()

  columns = compared.map(measures_of)
  List.filled_by(columns[0].size, at => {
    Row { label: columns[0][at].label, values: columns.map(column => copy column[at].value) }
  })
}

fn show(caller: SignedIn<Text>, request: Request, chosen: Chosen) -> Response {
  compared = find_all(caller, request, chosen)
  var names = List<Html>(), fields = List<Html>()
  for position, id in chosen.run {
    swatch: Html =
      "<svg class='swatch'><rect width='100%' height='100%' fill='{charts.color(position)}'/></svg>"
    names.push("<th>{swatch} <a href='/runs/{id}'>{compared[position].setup.name}</a></th>")
    fields.push("<input type='hidden' name='run' value='{id}'>")
  }

  rows = rows_for(compared).map(row => layout.table_row(row.label, row.values))
  layout.member_page(
    "Comparison",
    """
      {charts.of_runs(compared)}
      <table><tr><th>Times are in steps</th>{names}</tr>{rows}</table>
      <form action="/compare.csv">{fields}<button>Download as CSV</button></form>
      """,
  )
}

fn download(caller: SignedIn<Text>, request: Request, chosen: Chosen) -> Response {
  compared = find_all(caller, request, chosen)
  var sheet = csv.Writer.for_people(',')
  sheet.write_cell("Run")
  for run in compared { sheet.write_cell(run.setup.name) }
  sheet.end_row()

  for row in rows_for(compared) {
    sheet.write_cell(row.label)
    for value in row.values { sheet.write_cell(value) }
    sheet.end_row()
  }

  sheets.download("comparison.csv", sheet)
}
