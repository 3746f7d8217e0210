// Downloading a run's trace, as JSON and as CSV.
import gzip
import json
import server/scenarios { kill, start }
import ../main { with_server }
import ../samples { operations_in, steps_of }
import ../setup { Burst, Setup }
import ../step { Step }
import ../trace_columns { Column }
import ./helpers/clients { sign_up }
import ./helpers/replies { open_in_a_spreadsheet }
import ./helpers/requests { save_run, small }

test "a trace has every step, and is the same after a restart" with scenarios {
  with_server(() => {
    ann = sign_up("ann")
    path = "/api/runs/{save_run(ann)}/trace"
    trace = ann.get(path)
    expect trace.int_at("steps.size") == 9
    expect trace.json_at("steps.4")
      == `{"step":4,"submitted":[],"started":[],"completed":[],`
        + `"posted":[1],"reaped":[0],"spilled":0,"replayed":1,"waiting":0,"sq_head":3,"sq_tail":3,`
        + `"sq_used":0,"in_flight":0,"cq_head":1,"cq_tail":2,"cq_used":1,"backlog":1}`

    kill()
    start([])
    expect ann.get(path).body == trace.body
  })
}

test "a long trace is compressed for a client that accepts gzip" with scenarios {
  with_server(() => {
    ann = sign_up("ann")
    id = save_run(ann, small.replace(`"count":3`, `"count":500`))
    plain = ann.get("/api/runs/{id}/trace")
    packed = ann.with_header("accept-encoding", "gzip").get("/api/runs/{id}/trace")
    expect packed.header("content-encoding") == "gzip"
    expect packed.bytes().size * 10 < plain.bytes().size
    expect gzip.decompress(packed.bytes(), max_output: 1 << 20) == plain.bytes()

    steps = json.decode<List<Step>>(plain.json_at("steps"))
    expect steps.flat_map(step => copy step.reaped) == List.filled_by(500, i => i)
  })
}

test "a trace downloads as CSV, with a row for each step" with scenarios {
  with_server(() => {
    ann = sign_up("ann")
    sheet = ann.get("/api/runs/{save_run(ann)}/trace.csv")
    expect sheet.header("content-type") == "text/csv; charset=utf-8"
    expect sheet.header("content-disposition").starts_with(`attachment; filename="small.csv"`)

    rows = sheet.body.lines()
    expect rows.size == 10
    expect rows[0]
      == "step,submitted,started,completed,posted,reaped,spilled,replayed,waiting,"
        + "sq_head,sq_tail,sq_used,in_flight,cq_head,cq_tail,cq_used,backlog"
    expect rows[3] == "2,,,#0..2,#0,,2,0,0,3,3,0,0,0,1,1,2"
  })
}

test "a trace's indices wrap from 4294967295 to 0" with scenarios {
  with_server(() => {
    ann = sign_up("ann")
    setup = `{"name":"wrap","sq_size":2,"cq_size":1,"first_index":4294967295,"reap_every":2,`
      + `"script":[{"count":2,"duration":1}]}`
    rows =
      ann.get("/api/runs/{save_run(ann, setup)}/trace.csv").body.lines()[1..].map(it => copy it)
    expect rows.map(row => copy row.cut(',').0).join(" ") == "0 1 2 3 4 5 6"
    expect rows[0] == "0,#0..1,,,,,0,0,0,4294967295,1,2,0,4294967295,4294967295,0,0"
    expect rows[4] == "4,,,,#1,#0,0,1,0,1,1,0,0,0,1,1,0"
  })
}

// Quick and slow operations complete by turns, and the consumer reaps all 6,000 in one step.
const interleaved = Setup {
  name: "interleaved",
  sq_size: 8,
  cq_size: 8_192,
  script: [
    Burst { count: 3_000, every: 1, duration: 1 },
    Burst { count: 3_000, every: 1, duration: 5 },
  ],
  reap_every: 3_010,
}

test "a spreadsheet shows every operation of a large reap" with scenarios {
  with_server(() => {
    ann = sign_up("ann")
    id = save_run(ann, json.encode(interleaved))
    rows = open_in_a_spreadsheet(ann.get("/api/runs/{id}/trace.csv").body)
    expect rows.sum(row => operations_in(row[Int(Column.reaped)]).size) == 6_000
  })
}

// Joins the rows that have the same step, and reads them by the columns' names.
fn steps_in(rows: [List<Text>]) -> List<Step> {
  rows.chunks_by(row => copy row[0]).map(step_rows => {
    var fields = json.object().put("step", step_rows[0][0].to_int() else panic("it's a number"))
    for column in Column.all[1..] {
      cells = step_rows.map(row => copy row[Int(column)]).join(" ").trim()
      fields = match cells.to_int() {
        some(number) => fields.put(column.name, number)
        none => fields.put(column.name, operations_in(cells))
      }
    }

    json.decode<Step>(fields.finish()) catch e { panic("the rows aren't a step: {e}") }
  })
}

type Streams = Int where 2 <= it <= 24

// Streams of operations overtake each other, and pile up until the consumer's first reap. That
// step reaps thousands, and with the smaller ring it replays thousands too.
test "a spreadsheet has the whole trace, however many operations pass in a step" (
  streams: Streams,
  spills: Bool,
) with scenarios {
  script =
    List.filled_by(streams, i => Burst { count: 1_000, every: 1, duration: i32(1 + i * 5 % 7) })
  cq_size = if spills { 500 * streams } else { 1_000 * streams }
  setup = Setup { name: "wide", sq_size: streams, cq_size, script, reap_every: 1_010 }
  with_server(() => {
    ann = sign_up("ann")
    id = save_run(ann, json.encode(setup))
    rows = open_in_a_spreadsheet(ann.get("/api/runs/{id}/trace.csv").body)
    expect steps_in(rows) == steps_of(setup)
  })
}
