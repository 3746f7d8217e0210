// Sends a run's trace. A trace can be hundreds of megabytes, so it isn't stored or held in memory.
// Its steps are simulated again from the run's setup, as fast as the client reads them.
import csv
import error
import json
import tasks
import server/compression
import server/http { Request, SignedIn }
import server/sheets
import server/slots
import server/verbs { Verbs }
import ./playback { Playback, trace_of }
import ./ring { Operation }
import ./runs
import ./state { Run }
import ./step { Step }
import ./trace_rules { is_whole_trace }

pub fn add_routes(edit router: http.Router<Text>) {
  router.stream("GET /api/runs/:id/trace", send_json)
  router.stream("GET /api/runs/:id/trace.csv", send_csv)
}

// This work doesn't go to the workers, since a slow client would hold one for as long as it liked.
// So it has a limit of its own for each member, and gives way to other requests as it goes.
const traces_at_once = slots.Limit { name: "traces", max_per_key: 4 }

// Visits the steps of a run that come before step `end`.
pub fn each_step(caller: SignedIn<Text>, run: Run, end: Int, visit: fn(Step) fails error.Error) {
  require 0 <= end <= run.summary.steps
  claim if succeeds { play(run: run, end: end) returned _ }

  finished = slots.try_run(traces_at_once, caller.id, () => {
    play(run, end, visit)
    true
  })

  if finished is none {
    most = traces_at_once.max_per_key
    fail error.new(429, "you can fetch only {most} traces at a time", code: "too_many_traces")
  }
}

// If the steps don't end where the saved summary says, the simulation has changed since the run was
// saved. The download then breaks off, so that nobody takes it for the run's trace.
fn play(run: Run, end: Int, visit: fn(Step) fails error.Error) {
  require 0 <= end <= run.summary.steps

  // The trace's rows are handed over in order, with none skipped or repeated.
  claim before hand_over(step, _) { trace_of(run.setup).get(hand_over.calls.size) == step }
  claim if succeeds { hand_over.calls.size == end and hand_over never failed }

  // The rows up to the saved count are all of them.
  claim if succeeds and end == run.summary.steps {
    trace_of(run.setup).size == end and is_whole_trace(trace_of(run.setup), run.setup)
  }

  // A count that `summarize` gave is never taken for a change.
  claim if run.summary.steps == trace_of(run.setup).size { trace_has_changed never called }

  var playback = Playback(run.setup)
  for _ in 0..end {
    hand_over(playback.next() else fail trace_has_changed(), visit)
    if not tasks.yield_now() { fail error.unavailable("the trace was canceled") }
  }

  if end == run.summary.steps and playback.next() is not none { fail trace_has_changed() }
}

// A claim can name the calls of this function, but not those of a closure. So only tests show that
// `visit` gets each step.
fn hand_over(step: Step, visit: fn(Step) fails error.Error) { visit(step) }

fn trace_has_changed() -> error.Error {
  error.other("a saved run's trace no longer has as many steps as its summary says")
}

// A trace has no text but its owner's, so its compressed length gives nothing away.
fn send_json(caller: SignedIn<Text>, edit out: http.Stream, request: Request, id: Str) {
  run = runs.find(caller, request, id)
  compression.send_gzipped(request, edit out, http.json(200, ""), add => {
    claim if succeeds { each_step(end: run.summary.steps) returned _ }

    add("\{\"name\":{json.quote(run.setup.name)},\"steps\":[\n")
    each_step(caller, run, run.summary.steps, step => {
      if step.step > 0 { add(",\n") }
      add(json.encode(step))
    })

    add("\n]\}\n")
  })
}

fn send_csv(caller: SignedIn<Text>, edit out: http.Stream, request: Request, id: Str) {
  run = runs.find(caller, request, id)
  headers = http.bytes(200, sheets.content_type, []).as_attachment("{run.setup.name}.csv")
  compression.send_gzipped(request, edit out, headers, add => {
    claim if succeeds { each_step(end: run.summary.steps) returned _ }

    // No cell has a user's text in it, so none could run as a formula.
    var sheet = csv.Writer.for_programs(',')
    sheet.write_row(Column.all.map(column => column.name))
    each_step(caller, run, run.summary.steps, step => {
      write_step(edit sheet, step)
      add(sheet.take_text())
    })
  })
}

// A list that's too long for its cell goes on in further rows. Those repeat the step's number and
// leave the other numbers blank, so that a column's sum or average is still right.
fn write_step(edit sheet: csv.Writer, step: Step) {
  var cells = Column.all.map(column => column.cell(step))
  loop {
    for edit cell in cells { sheet.write_cell(take_what_fits(edit cell)) }
    sheet.end_row()

    if cells.all(cell => cell.is_empty()) { return }
    cells[Int(Column.step)] = Column.step.cell(step)
  }
}

// Excel keeps no more of a cell than this.
const max_cell_size = 32_767

// Removes as many of the text's first words as a cell can hold, and returns them.
fn take_what_fits(edit text: Text) -> Text {
  if text.size <= max_cell_size { return replace(edit text, "") }

  space = text.bytes[..=max_cell_size].find_last(' ') else panic("a word is shorter than a cell")
  whole = replace(edit text, copy text[space + 1..])
  whole[..space]
}

// A trace's columns, which are named as a Step's fields are.
pub type Column =
  | step
  | submitted
  | started
  | completed
  | posted
  | reaped
  | spilled
  | replayed
  | waiting
  | sq_head
  | sq_tail
  | sq_used
  | in_flight
  | cq_head
  | cq_tail
  | cq_used
  | backlog

pub fn Column.cell(self, step: Step) -> Text {
  match self {
    :step => "{step.step}"
    :submitted => listed(step.submitted)
    :started => listed(step.started)
    :completed => listed(step.completed)
    :posted => listed(step.posted)
    :reaped => listed(step.reaped)
    :spilled => "{step.spilled}"
    :replayed => "{step.replayed}"
    :waiting => "{step.waiting}"
    :sq_head => "{step.sq_head}"
    :sq_tail => "{step.sq_tail}"
    :sq_used => "{step.sq_used}"
    :in_flight => "{step.in_flight}"
    :cq_head => "{step.cq_head}"
    :cq_tail => "{step.cq_tail}"
    :cq_used => "{step.cq_used}"
    :backlog => "{step.backlog}"
  }
}

// Writes operations as in "#4 #7..9". The # keeps a spreadsheet from taking the cell for a number
// or a date, and the ranges keep a large burst short.
fn listed(operations: [Operation]) -> Text {
  var text = "", at = 0
  while at < operations.size {
    first = operations[at]
    while at + 1 < operations.size and operations[at + 1] == operations[at] + 1 { at += 1 }

    if not text.is_empty() { text.push(' ') }
    text.add(if operations[at] == first { "#{first}" } else { "#{first}..{operations[at]}" })
    at += 1
  }

  text
}
