// Sends a run's trace. A trace can be hundreds of megabytes, so it isn't stored or held in memory.
// Its steps are simulated again from the run's setup, as fast as the client reads them.
import csv
import error
import json
import tasks
import server/compression
import server/http { Request, SignedIn }
import server/sheets
import server/slots
import server/verbs { Verbs }
import ./ring { Operation }
import ./runs
import ./setup { Setup }
import ./simulation { Simulation, Step }

pub fn add_routes(edit router: http.Router<Text>) {
  router.stream("GET /api/runs/:id/trace", send_json)
  router.stream("GET /api/runs/:id/trace.csv", send_csv)
}

// This work doesn't go to the workers, since a slow client would hold one for as long as it liked.
// So it has a limit of its own for each member, and gives way to other requests as it goes.
const traces_at_once = slots.Limit { name: "traces", max_per_key: 4 }

// Visits the steps of a run that come before step `end`.
pub fn each_step(
  caller: SignedIn<Text>,
  setup: Setup,
  end: Int,
  visit: fn(Step) fails error.Error,
) {
  finished = slots.try_run(traces_at_once, caller.id, () => {
    var simulation = Simulation(setup)
    while simulation.now < end and simulation.next() is some(step) {
      visit(step)
      if not tasks.yield_now() { fail error.unavailable("the trace was canceled") }
    }

    true
  })

  if finished is none {
    fail error.new(429, "you can fetch only 4 traces at a time", code: "too_many_traces")
  }
}

// A trace has no text but its owner's, so its compressed length gives nothing away.
fn send_json(caller: SignedIn<Text>, edit out: http.Stream, request: Request, id: Str) {
  run = runs.find(caller, request, id)
  compression.send_gzipped(request, edit out, http.json(200, ""), add => {
    add("\{\"name\":{json.quote(run.setup.name)},\"steps\":[\n")
    each_step(caller, run.setup, run.summary.steps, step => {
      if step.step > 0 { add(",\n") }
      add(json.encode(step))
    })

    add("\n]\}\n")
  })
}

fn send_csv(caller: SignedIn<Text>, edit out: http.Stream, request: Request, id: Str) {
  run = runs.find(caller, request, id)
  headers = http.bytes(200, sheets.content_type, []).as_attachment("{run.setup.name}.csv")
  compression.send_gzipped(request, edit out, headers, add => {
    // No cell has a user's text in it, so none could run as a formula.
    var sheet = csv.Writer.for_programs(',')
    sheet.write_row(Column.all.map(column => column.name))
    each_step(caller, run.setup, run.summary.steps, step => {
      for column in Column.all { sheet.write_cell(column.cell(step)) }
      sheet.end_row()
      add(sheet.take_text())
    })
  })
}

// A trace's columns, which are named as a Step's fields are.
pub type Column =
  | step
  | submitted
  | started
  | completed
  | posted
  | reaped
  | spilled
  | replayed
  | waiting
  | sq_head
  | sq_tail
  | sq_used
  | in_flight
  | cq_head
  | cq_tail
  | cq_used
  | backlog

pub fn Column.cell(self, step: Step) -> Text {
  match self {
    :step => "{step.step}"
    :submitted => listed(step.submitted)
    :started => listed(step.started)
    :completed => listed(step.completed)
    :posted => listed(step.posted)
    :reaped => listed(step.reaped)
    :spilled => "{step.spilled}"
    :replayed => "{step.replayed}"
    :waiting => "{step.waiting}"
    :sq_head => "{step.sq_head}"
    :sq_tail => "{step.sq_tail}"
    :sq_used => "{step.sq_used}"
    :in_flight => "{step.in_flight}"
    :cq_head => "{step.cq_head}"
    :cq_tail => "{step.cq_tail}"
    :cq_used => "{step.cq_used}"
    :backlog => "{step.backlog}"
  }
}

// Writes operations as in "#4 #7..9". The # keeps a spreadsheet from taking the cell for a number
// or a date, and the ranges keep a large burst within what a cell can hold.
fn listed(operations: [Operation]) -> Text {
  var text = "", at = 0
  while at < operations.size {
    first = operations[at]
    while at + 1 < operations.size and operations[at + 1] == operations[at] + 1 { at += 1 }

    if not text.is_empty() { text.push(' ') }
    text.add(if operations[at] == first { "#{first}" } else { "#{first}..{operations[at]}" })
    at += 1
  }

  text
}
