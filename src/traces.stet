// Plays a saved run's trace for its member. A trace can be hundreds of megabytes, so it isn't
// stored or held in memory. Its steps are simulated again from the run's setup as they're needed.
import error
import tasks
import server/http { SignedIn }
import server/slots
import ./playback { Playback, trace_of }
import ./state { Run }
import ./step { Step }
import ./trace_rules { is_whole_trace }

// This work doesn't go to the workers, since a slow client would hold one for as long as it liked.
// So it has a limit of its own for each member, and gives way to other requests as it goes.
const traces_at_once = slots.Limit { name: "traces", max_per_key: 4 }

// Visits the steps of a run that come before step `end`.
pub fn each_step(caller: SignedIn<Text>, run: Run, end: Int, visit: fn(Step) fails error.Error) {
  require 0 <= end <= run.summary.steps
  claim if succeeds { play(run: run, end: end) returned _ }

  finished = slots.try_run(traces_at_once, caller.id, () => {
    play(run, end, visit)
    true
  })

  if finished is none {
    most = traces_at_once.max_per_key
    fail error.new(429, "you can fetch only {most} traces at a time", code: "too_many_traces")
  }
}

// If the steps don't end where the saved summary says, the simulation has changed since the run was
// saved. The download then breaks off, so that nobody takes it for the run's trace.
fn play(run: Run, end: Int, visit: fn(Step) fails error.Error) {
  require 0 <= end <= run.summary.steps

  // The trace's rows are handed over in order, with none skipped or repeated.
  claim before hand_over(step, _) { trace_of(run.setup).get(hand_over.calls.size) == step }
  claim if succeeds { hand_over.calls.size == end and hand_over never failed }

  // The rows up to the saved count are all of them.
  claim if succeeds and end == run.summary.steps {
    trace_of(run.setup).size == end and is_whole_trace(trace_of(run.setup), run.setup)
  }

  // A count that `summarize` gave is never taken for a change.
  claim if run.summary.steps == trace_of(run.setup).size { trace_has_changed never called }

  var playback = Playback(run.setup)
  for _ in 0..end {
    hand_over(playback.next() else fail trace_has_changed(), visit)
    if not tasks.yield_now() { fail error.unavailable("the trace was canceled") }
  }

  if end == run.summary.steps and playback.next() is not none { fail trace_has_changed() }
}

// A claim can name the calls of this function, but not those of a closure. So only tests show that
// `visit` gets each step.
fn hand_over(step: Step, visit: fn(Step) fails error.Error) { visit(step) }

fn trace_has_changed() -> error.Error {
  error.other("a saved run's trace no longer has as many steps as its summary says")
}
