// Adding, finding and removing a member's sweeps, and the routes of the API that do so.
import error
import format { Flat }
import json { Json }
import server/http { Created, Reply, Request, Response, SignedIn }
import server/private_rows { Private }
import server/slots
import server/store { Page }
import server/verbs { Verbs }
import ./access
import ./listing { Wanted }
import ./room
import ./state { database }
import ./summary { Summary }
import ./sweep { Question, Result, Sweep }
import ./workers

// For a route that adds a sweep. Its work is limited, but a slow or busy server may take minutes.
pub const untimed = http.Options { time_limit: forever }

pub fn add_routes(edit router: http.Router<Text>) {
  router.read("GET /api/sweeps", list)
  router.with(untimed, group => group.write("POST /api/sweeps", create))
  router.read("GET /api/sweeps/:id", show)
  router.write("DELETE /api/sweeps/:id", delete)
}

pub data Overview is Json { id: Text, name: Text, created_at: Moment }

fn overview_of(id: Str, sweep: Sweep) -> Overview {
  Overview { id, name: sweep.question.setup.name, created_at: sweep.created_at }
}

fn overviews(caller: SignedIn<Text>, request: Request, wanted: Wanted?) -> Page<Overview> {
  database.read(request, state => {
    viewer = access.viewer_for(caller)
    listing.newest_first(state.sweeps, viewer, wanted, (id, stored) => {
      overview_of(id, try access.read_sweep(viewer, stored))
    })
  })
}

// Returns all of the caller's sweeps, newest first.
pub fn all(caller: SignedIn<Text>, request: Request) -> List<Overview> {
  overviews(caller, request, none).items
}

data SweepList { sweeps: List<Overview>, next: Text? }
SweepList is Json { writes_null = true }

fn list(caller: SignedIn<Text>, request: Request, wanted: Wanted) -> SweepList {
  page = overviews(caller, request, wanted)
  SweepList { sweeps: page.items, next: page.next }
}

// So a member's sweeps hold one worker and one of their open requests at most.
const sweeps_at_once = slots.Limit { name: "sweeps", max_per_key: 1 }

// Simulates each combination, saves them as a new sweep, and returns the response that `respond`
// makes from its id. Nothing is saved until the last has ended, so a crash can't leave a sweep half
// done.
//
// That response may be large, so the store keeps a receipt in its place, and a repeat of the
// request calls `respond` again.
pub fn add(
  caller: SignedIn<Text>,
  request: Request,
  question: Question,
  respond: fn(Text) -> Response fails error.Error,
) -> Response {
  receipt = room.save_unless_full(caller, request, () => {
    summaries = slots.try_run(sweeps_at_once, caller.id, () => simulate_each(question))
      else fail one_is_under_way()
    database.write(request, caller, (state, tx) => {
      (id, sweep) = (tx.new_id(), Sweep { question, summaries, created_at: tx.now })
      state.sweeps.insert(access.writer_for(tx).key(id), Private(tx.user_id, sweep))
      receipt_for(id)
    })
  })

  respond(id_on(receipt))
}

fn one_is_under_way() -> error.Error {
  error.new(429, "wait for the sweep that you have under way", code: "sweep_under_way")
}

// A receipt is kept for a day, even if its sweep is deleted, and the quota doesn't count it. So it
// has only the id. It's a Response because that's all that the store keeps for a repeat.
fn receipt_for(id: Str) -> Response { http.text(201, id) }
fn id_on(receipt: Response) -> Text { receipt.bytes()?.utf8() else panic("an id is text") }

// Each combination queues for a worker as a run does, so other runs get their turns in between.
fn simulate_each(question: Question) -> List<Summary?> {
  // The workers are given each combination's setup in order, and each summary is their answer.
  claim before workers.simulate_in_turn(setup) {
    question.setups().get(workers.simulate_in_turn.calls.size) == setup
  }

  claim if succeeds {
    result.size == question.setups().size
      and result == workers.simulate_in_turn.calls.map(call => (try call.result)?.summary)
  }

  // A failure is never taken for a run that's too long.
  claim if succeeds { workers.simulate_in_turn never failed }

  question.setups().map(setup => workers.simulate_in_turn(setup)?.summary)
}

data Answer { overview: Flat<Overview>, results: List<Result>, best: Int? }
Answer is Json { writes_null = true }

fn answer_of(id: Str, sweep: Sweep) -> Answer {
  Answer { overview: Flat(overview_of(id, sweep)), results: sweep.results(), best: sweep.best() }
}

fn create(caller: SignedIn<Text>, request: Request, question: Question) -> Response {
  add(caller, request, question, id => Created(answer_of(id, find(caller, request, id))).respond())
}

// Fails with 404 unless the caller has such a sweep.
pub fn find(caller: SignedIn<Text>, request: Request, id: Str) -> Sweep {
  database.read(request, state => access.sweep(state, access.viewer_for(caller), id))
}

data SweepDetails is Json { answer: Flat<Answer>, question: Flat<Question> }

fn show(caller: SignedIn<Text>, request: Request, id: Str) -> SweepDetails {
  sweep = find(caller, request, id)
  SweepDetails { answer: Flat(answer_of(id, sweep)), question: Flat(sweep.question) }
}

pub fn remove(caller: SignedIn<Text>, request: Request, id: Str, response: Response) -> Response {
  database.write(request, caller, (state, tx) => {
    viewer = access.writer_for(tx)
    _ = access.sweep(state, viewer, id)  // This fails unless the viewer has such a sweep.
    state.sweeps.remove(viewer.key(id))
    response
  })
}

fn delete(caller: SignedIn<Text>, request: Request, id: Str) -> Response {
  remove(caller, request, id, http.empty(204))
}
