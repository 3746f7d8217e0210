// The JSON routes for each member's runs.
import json { Json }
import server/http { Created, Reply, Request, Response, SignedIn }
import server/private_rows { Private }
import server/verbs { Verbs }
import ./access
import ./setup { Setup }
import ./state { database, Run }
import ./summary { Summary }
import ./workers

pub fn add_routes(edit router: http.Router<Text>) {
  router.write("POST /api/runs", create)
  router.read("GET /api/runs/:id", show)
}

// This leaves out the setup, whose script may be long.
data RunResponse is Json { id: Text, name: Text, created_at: Moment, summary: Summary }

fn response_for(id: Str, run: Run) -> RunResponse {
  RunResponse { id, name: run.setup.name, created_at: run.created_at, summary: run.summary }
}

// A run is saved only once it has been simulated, so a crash can't leave one half done.
fn create(caller: SignedIn<Text>, request: Request, setup: Setup) -> Response {
  summary = workers.simulate_in_turn(setup)
  database.write(request, caller, (state, tx) => {
    (id, run) = (tx.new_id(), Run { setup, summary, created_at: tx.now })
    state.runs.insert(access.writer_for(tx).key(id), Private(tx.user_id, run))
    Created(response_for(id, run)).respond()
  })
}

data RunDetails is Json { id: Text, created_at: Moment, setup: Setup, summary: Summary }

fn show(caller: SignedIn<Text>, request: Request, id: Str) -> RunDetails {
  run = database.read(request, state => access.run(state, access.viewer_for(caller), id))
  RunDetails { id, created_at: run.created_at, setup: run.setup, summary: run.summary }
}
