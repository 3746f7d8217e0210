// Adding, finding and removing a member's runs, and the JSON routes that do so.
import error
import json { Json }
import server/http { Created, Reply, Request, Response, SignedIn }
import server/private_rows { Private }
import server/store { Page }
import server/verbs { Verbs }
import ./access
import ./listing { Wanted }
import ./room
import ./setup { max_steps_with_commas, Setup }
import ./state { database, Run }
import ./summary { Outcome, Summary }
import ./workers

pub fn add_routes(edit router: http.Router<Text>) {
  router.read("GET /api/runs", list)
  router.write("POST /api/runs", create)
  router.read("GET /api/runs/:id", show)
  router.write("DELETE /api/runs/:id", delete)
}

// This leaves out the setup, whose script may be long.
pub data Overview is Json { id: Text, name: Text, created_at: Moment, summary: Summary }

fn overview_of(id: Str, run: Run) -> Overview {
  Overview { id, name: run.setup.name, created_at: run.created_at, summary: run.summary }
}

fn overviews(caller: SignedIn<Text>, request: Request, wanted: Wanted?) -> Page<Overview> {
  database.read(request, state => {
    viewer = access.viewer_for(caller)
    listing.newest_first(state.runs, viewer, wanted, (id, stored) => {
      overview_of(id, try access.read_run(viewer, stored))
    })
  })
}

// Returns all of the caller's runs, newest first.
pub fn all(caller: SignedIn<Text>, request: Request) -> List<Overview> {
  overviews(caller, request, none).items
}

data RunList { runs: List<Overview>, next: Text? }
RunList is Json { writes_null = true }

fn list(caller: SignedIn<Text>, request: Request, wanted: Wanted) -> RunList {
  page = overviews(caller, request, wanted)
  RunList { runs: page.items, next: page.next }
}

// Simulates a setup, saves it as a new run, and returns the response that `respond` makes. Nothing
// is saved until the simulation has ended, so a crash can't leave a run half done.
//
// That response is small, so the store keeps it as it is for a repeat of the request.
pub fn add(
  caller: SignedIn<Text>,
  request: Request,
  setup: Setup,
  respond: pure fn(Overview) -> Response,
) -> Response {
  room.save_unless_full(caller, request, () => {
    Outcome { summary, profile } = workers.simulate_in_turn(setup) else fail too_long()
    database.write(request, caller, (state, tx) => {
      (id, run) = (tx.new_id(), Run { setup, summary, profile, created_at: tx.now })
      state.runs.insert(access.writer_for(tx).key(id), Private(tx.user_id, run))
      respond(overview_of(id, run))
    })
  })
}

fn too_long() -> error.Error {
  error.new(422, "the run would take more than {max_steps_with_commas} steps", code: "too_long")
}

fn create(caller: SignedIn<Text>, request: Request, setup: Setup) -> Response {
  add(caller, request, setup, run => Created(run).respond())
}

// Fails with 404 unless the caller has such a run.
pub fn find(caller: SignedIn<Text>, request: Request, id: Str) -> Run {
  database.read(request, state => access.run(state, access.viewer_for(caller), id))
}

data RunDetails is Json { id: Text, created_at: Moment, setup: Setup, summary: Summary }

fn show(caller: SignedIn<Text>, request: Request, id: Str) -> RunDetails {
  run = find(caller, request, id)
  RunDetails { id, created_at: run.created_at, setup: run.setup, summary: run.summary }
}

pub fn remove(caller: SignedIn<Text>, request: Request, id: Str, response: Response) -> Response {
  database.write(request, caller, (state, tx) => {
    viewer = access.writer_for(tx)
    _ = access.run(state, viewer, id)  // This fails unless the viewer has such a run.
    state.runs.remove(viewer.key(id))
    response
  })
}

fn delete(caller: SignedIn<Text>, request: Request, id: Str) -> Response {
  remove(caller, request, id, http.empty(204))
}
