// Sends a run's trace. A trace can be hundreds of megabytes, so it isn't stored or held in memory.
// Its steps are simulated again from the run's setup, as fast as the client reads them.
import error
import json
import tasks
import server/compression
import server/http { Request, SignedIn }
import server/slots
import server/verbs { Verbs }
import ./runs
import ./setup { Setup }
import ./simulation { Simulation, Step }

pub fn add_routes(edit router: http.Router<Text>) {
  router.stream("GET /api/runs/:id/trace", send_json)
}

// This work doesn't go to the workers, since a slow client would hold one for as long as it liked.
// So it has a limit of its own for each member, and gives way to other requests as it goes.
const traces_at_once = slots.Limit { name: "traces", max_per_key: 4 }

fn each_step(caller: SignedIn<Text>, setup: Setup, visit: fn(Step) fails error.Error) {
  finished = slots.try_run(traces_at_once, caller.id, () => {
    var simulation = Simulation(setup)
    while simulation.next() is some(step) {
      visit(step)
      if not tasks.yield_now() { fail error.unavailable("the trace was canceled") }
    }

    true
  })

  if finished is none {
    fail error.new(429, "you can fetch only 4 traces at a time", code: "too_many_traces")
  }
}

// A trace has no text but its owner's, so its compressed length gives nothing away.
fn send_json(caller: SignedIn<Text>, edit out: http.Stream, request: Request, id: Str) {
  run = runs.find(caller, request, id)
  compression.send_gzipped(request, edit out, http.json(200, ""), add => {
    add("\{\"name\":{json.quote(run.setup.name)},\"steps\":[\n")
    each_step(caller, run.setup, step => {
      if step.step > 0 { add(",\n") }
      add(json.encode(step))
    })

    add("\n]\}\n")
  })
}
