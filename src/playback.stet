// Says what a setup's trace is, and gives its rows one at a time.
import ./setup { Setup }
import ./simulation { out_of_reach, Simulation }
import ./step { Step }
import ./trace_rules { ends_a_trace, is_whole_trace }

// All of the rows that a setup gives. Nothing else goes into them, so they're the same each time.
pub spec fn trace_of(setup: Setup) -> List<Step> { rows_from(Simulation(setup)) }

spec fn rows_from(simulation: Simulation) -> List<Step> {
  decreases simulation.most_steps_left()

  if not simulation.ends_in_time() { return [] }
  (step, later) = stepped(simulation) else return []
  [step] + rows_from(later)
}

// A claim can't call `next` itself, since that edits the simulation.
fn stepped(simulation: Simulation) -> (Step, Simulation)? {
  require simulation.now < out_of_reach
  claim never panics
  claim terminates

  var later = copy simulation
  step = try later.next()
  (step, later)
}

pub type Playback { pub readonly simulation: Simulation }
  claim @simulation.ends_in_time()

  // What's left of the simulation is what's left of the trace.
  claim @simulation.now <= trace_of(@simulation.setup).size
  claim trace_of(@simulation.setup)[@simulation.now..] == rows_from(@simulation)

  // The rows so far have kept the rules.
  claim if rest_is_whole(@simulation) {
    is_whole_trace(trace_of(@simulation.setup), @simulation.setup)
  }

spec fn rest_is_whole(simulation: Simulation) -> Bool {
  ends_a_trace(rows_from(simulation), simulation.setup, simulation.history(), simulation.now)
}

pub fn Playback.new(setup: Setup) -> Playback {
  claim result.simulation.setup == setup and result.simulation.now == 0

  Playback { simulation: Simulation(setup) }
}

// Returns the trace's next row, or none at its end.
pub fn Playback.next(edit self) -> Step? {
  claim @simulation.setup == old @simulation.setup and @simulation.plan == old @simulation.plan
  claim match result {
    some(step) => trace_of(@simulation.setup).get(old @simulation.now) == step
      and step.step == old @simulation.now
      and @simulation.now == step.step + 1
    none => identical(self, old self)
      and @simulation.now == trace_of(@simulation.setup).size
      and is_whole_trace(trace_of(@simulation.setup), @simulation.setup)
  }

  @simulation.next()
}

// Every run ends without a panic, even with no limit on its steps, and its trace keeps rules 1 to
// 4 and 10. This function is only here to state that.
pub fn play_to_the_end(setup: Setup) {
  claim terminates
  claim never panics
  claim is_whole_trace(trace_of(setup), setup)

  var playback = Playback(setup)
  loop {
    decreases playback.simulation.most_steps_left()

    if playback.next() is none { return }
  }
}
