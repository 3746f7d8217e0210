// Sets runs side by side, on a page or in a spreadsheet.
import csv
import error
import markup
import server/http { Request, Response, SignedIn }
import server/sheets
import server/verbs { Verbs }
import ./charts
import ./layout
import ./measures { Measure, Statistic }
import ./runs
import ./setup { Script }
import ./state { Run }

pub fn add_routes(edit router: http.Router<Text>) {
  router.read("GET /compare", show)
  router.read("GET /compare.csv", download)
}

const max_compared = 20  // Each may need a letter for its script.

// The runs' ids, as in ?run=a&run=b.
data Chosen is http.Query { run: List<Text> = [] }

fn find_all(caller: SignedIn<Text>, request: Request, chosen: Chosen) -> List<Run> {
  error.check(1 <= chosen.run.size <= max_compared, "choose 1 to {max_compared} runs to compare")
  chosen.run.map(id => runs.find(caller, request, id))
}

fn results_of(run: Run) -> List<Measure> {
  var all = measures.of_summary(run.summary)
  for stage in measures.stages_as_shown {
    latency = stage.latency_in(run.summary)
    for statistic in Statistic.all {
      label = "{stage.label}, {statistic.name}"
      all.push(Measure { label, value: statistic.text_in(latency) })
    }
  }

  all
}

// One measure, with its value in each run.
data Row { label: Text, values: List<Text> }

fn rows_for(compared: [Run]) -> List<Row> {
  require 1 <= compared.size <= max_compared

  letters = script_numbers(compared).map<Text>(number => "{Char('A' + u8(number))}")
  side_by_side(compared.map(run => measures.of_setup(run.setup)))
    + [Row { label: "Script", values: letters }]
    + side_by_side(compared.map(results_of))
}

// Numbers the runs' scripts from 0, in the order that they first appear.
fn script_numbers(compared: [Run]) -> List<Size> {
  claim result.size == compared.size

  // Two runs have the same number exactly when they have the same script.
  claim every i, one in compared {
    every j, other in compared {
      (result[i] == result[j]) == (one.setup.script == other.setup.script)
    }
  }

  // The first is 0, and none is skipped.
  claim every at, number in result { number == 0 or result[..at].has(number - 1) }

  var scripts = List<Script>(), numbers = List<Size>()
  for run in compared {
    invariant every at, number in numbers { scripts.get(number) == compared[at].setup.script }
    invariant every i in 0..scripts.size {
      every j in 0..i { scripts[i] != scripts[j] }
    }

    invariant every number in 0..scripts.size { numbers.has(number) }

    number = scripts.find(run.setup.script) else scripts.size
    if number == scripts.size { scripts.push(run.setup.script) }
    numbers.push(number)
  }

  numbers
}

fn side_by_side(columns: [List<Measure>]) -> List<Row> {
  require not columns.is_empty()

  List.filled_by(columns[0].size, at => {
    Row { label: columns[0][at].label, values: columns.map(column => copy column[at].value) }
  })
}

fn show(caller: SignedIn<Text>, request: Request, chosen: Chosen) -> Response {
  compared = find_all(caller, request, chosen)
  var names = List<Html>(), fields = List<Html>()
  for position, id in chosen.run {
    swatch: Html =
      "<svg class='swatch'><rect width='100%' height='100%' fill='{charts.color(position)}'/></svg>"
    names.push("<th>{swatch} <a href='/runs/{id}'>{compared[position].setup.name}</a></th>")
    fields.push("<input type='hidden' name='run' value='{id}'>")
  }

  rows = rows_for(compared).map(row => layout.table_row(row.label, row.values))
  layout.member_page(
    "Comparison",
    """
      {charts.of_runs(compared)}
      <table><tr><th>Times are in steps</th>{names}</tr>{rows}</table>
      <p>Runs with the same letter have the same script.</p>
      <form action="/compare.csv">{fields}<button>Download as CSV</button></form>
      """,
  )
}

fn download(caller: SignedIn<Text>, request: Request, chosen: Chosen) -> Response {
  compared = find_all(caller, request, chosen)
  var sheet = csv.Writer.for_people(',')
  sheet.write_cell("Run")
  for run in compared { sheet.write_cell(run.setup.name) }
  sheet.end_row()

  for row in rows_for(compared) {
    sheet.write_cell(row.label)
    for value in row.values { sheet.write_cell(value) }
    sheet.end_row()
  }

  sheets.download("comparison.csv", sheet)
}
