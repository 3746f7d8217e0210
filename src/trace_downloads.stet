// Sends a run's whole trace as JSON or as CSV, as fast as the client reads it.
import csv
import json
import server/compression
import server/http { Request, SignedIn }
import server/sheets
import server/verbs { Verbs }
import ./runs
import ./step { Step }
import ./trace_columns { Column }
import ./traces { each_step }

pub fn add_routes(edit router: http.Router<Text>) {
  router.stream("GET /api/runs/:id/trace", send_json)
  router.stream("GET /api/runs/:id/trace.csv", send_csv)
}

// A trace has no text but its owner's, so its compressed length gives nothing away.
fn send_json(caller: SignedIn<Text>, edit out: http.Stream, request: Request, id: Str) {
  run = runs.find(caller, request, id)
  compression.send_gzipped(request, edit out, http.json(200, ""), add => {
    claim if succeeds { each_step(end: run.summary.steps) returned _ }

    add("\{\"name\":{json.quote(run.setup.name)},\"steps\":[\n")
    each_step(caller, run, run.summary.steps, step => {
      if step.step > 0 { add(",\n") }
      add(json.encode(step))
    })

    add("\n]\}\n")
  })
}

fn send_csv(caller: SignedIn<Text>, edit out: http.Stream, request: Request, id: Str) {
  run = runs.find(caller, request, id)
  headers = http.bytes(200, sheets.content_type, []).as_attachment("{run.setup.name}.csv")
  compression.send_gzipped(request, edit out, headers, add => {
    claim if succeeds { each_step(end: run.summary.steps) returned _ }

    // No cell has a user's text in it, so none could run as a formula.
    var sheet = csv.Writer.for_programs(',')
    sheet.write_row(Column.all.map(column => column.name))
    each_step(caller, run, run.summary.steps, step => {
      write_step(edit sheet, step)
      add(sheet.take_text())
    })
  })
}

// A list that's too long for its cell goes on in further rows. Those repeat the step's number and
// leave the other numbers blank, so that a column's sum or average is still right.
fn write_step(edit sheet: csv.Writer, step: Step) {
  var cells = Column.all.map(column => column.cell(step))
  loop {
    for edit cell in cells { sheet.write_cell(take_what_fits(edit cell)) }
    sheet.end_row()

    if cells.all(cell => cell.is_empty()) { return }
    cells[Int(Column.step)] = Column.step.cell(step)
  }
}

// Excel keeps no more of a cell than this.
const max_cell_size = 32_767

// Removes as many of the text's first words as a cell can hold, and returns them.
fn take_what_fits(edit text: Text) -> Text {
  if text.size <= max_cell_size { return replace(edit text, "") }

  space = text.bytes[..=max_cell_size].find_last(' ') else panic("a word is shorter than a cell")
  whole = replace(edit text, copy text[space + 1..])
  whole[..space]
}
