// The JSON routes for each member's runs.
import json { Json }
import server/http { Created, Reply, Request, Response, SignedIn }
import server/private_rows { Private }
import server/verbs { Verbs }
import ./access
import ./setup { Setup }
import ./state { database, Run }

pub fn add_routes(edit router: http.Router<Text>) {
  router.write("POST /api/runs", create)
  router.read("GET /api/runs/:id", show)
}

data RunResponse is Json { id: Text, name: Text, created_at: Moment }

fn create(caller: SignedIn<Text>, request: Request, setup: Setup) -> Response {
  database.write(request, caller, (state, tx) => {
    viewer = access.writer_for(tx)
    id = tx.new_id()
    state.runs.insert(viewer.key(id), Private(tx.user_id, Run { setup, created_at: tx.now }))
    Created(RunResponse { id, name: setup.name, created_at: tx.now }).respond()
  })
}

data RunDetails is Json { id: Text, created_at: Moment, setup: Setup }

fn show(caller: SignedIn<Text>, request: Request, id: Str) -> RunDetails {
  run = database.read(request, state => access.run(state, access.viewer_for(caller), id))
  RunDetails { id, created_at: run.created_at, setup: run.setup }
}
