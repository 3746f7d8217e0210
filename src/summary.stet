// Simulates a run to its end, and sums up its trace.
import json { Json }
import ./playback { Playback, trace_of }
import ./profile { Levels, Profile }
import ./setup { max_steps, Setup, Steps }

pub type Mean = Decimal(2)

// How many steps the operations spent on some part of their way.
pub data Latency { min: Int, mean: Mean, p50: Int, p90: Int, p99: Int, max: Int }

pub data Latencies {
  total: Latency,      // due to reaped, which is the sum of the other four
  queued: Latency,     // due to started
  in_flight: Latency,  // started to completed
  backlog: Latency,    // completed to posted
  ring: Latency,       // posted to reaped
}

pub data Summary {
  steps: Int,
  operations: Int,
  spilled: Int,
  peak_sq_used: Int,
  peak_cq_used: Int,
  peak_backlog: Int,
  latency: Latencies,
}

pub Summary is Json

pub data Outcome { summary: Summary, profile: Profile }

// The run wouldn't end within `max_steps`.
pub data TooLong {}

// The steps in which one operation reached each stage.
data Times { due: Int, started: Int = 0, completed: Int = 0, posted: Int = 0, reaped: Int = 0 }

pub fn summarize(setup: Setup, step_limit: Steps = max_steps) -> Outcome {
  // A run is refused only for its length, and the count that's saved is that of its whole trace.
  claim fails == (trace_of(setup).size > step_limit)
  claim if succeeds { result.summary.steps == trace_of(setup).size }
  claim if succeeds {
    result.summary.spilled == trace_of(setup).sum(step => step.spilled)
  }

  var playback = Playback(setup)
  var times = playback.simulation.plan.map(planned => Times { due: planned.due })
  var spilled = 0, profile = Profile {}
  while playback.next() is some(step) {
    invariant playback.simulation.now <= step_limit
    invariant spilled == trace_of(setup)[..playback.simulation.now].sum(row => row.spilled)

    if step.step >= step_limit { fail TooLong {} }
    for operation in step.started { times[operation].started = step.step }
    for operation in step.completed { times[operation].completed = step.step }
    for operation in step.posted { times[operation].posted = step.step }
    for operation in step.reaped { times[operation].reaped = step.step }

    spilled += step.spilled
    profile.add(step.step, Levels {
      sq_used: step.sq_used,
      cq_used: step.cq_used,
      backlog: step.backlog,
    })
  }

  peak = profile.peak()
  summary = Summary {
    steps: playback.simulation.now,
    operations: times.size,
    spilled,
    peak_sq_used: peak.sq_used,
    peak_cq_used: peak.cq_used,
    peak_backlog: peak.backlog,
    latency: Latencies {
      total: latency_of(times.map(it => it.reaped - it.due)),
      queued: latency_of(times.map(it => it.started - it.due)),
      in_flight: latency_of(times.map(it => it.completed - it.started)),
      backlog: latency_of(times.map(it => it.posted - it.completed)),
      ring: latency_of(times.map(it => it.reaped - it.posted)),
    },
  }

  Outcome { summary, profile }
}

fn latency_of(take waits: List<Int>) -> Latency {
  require not waits.is_empty()
  claim (old waits).has(result.min) and (old waits).has(result.max)
  claim every wait in old waits { result.min <= wait <= result.max }
  claim is_percentile(result.p50, 50, old waits)
  claim is_percentile(result.p90, 90, old waits)
  claim is_percentile(result.p99, 99, old waits)

  waits.sort()
  Latency {
    min: waits[0],
    mean: Mean.units(waits.sum() * 100).div(waits.size, :half_even),
    p50: percentile(waits, 50),
    p90: percentile(waits, 90),
    p99: percentile(waits, 99),
    max: waits[waits.size - 1],
  }
}

// Whether this is the least wait that at least `percent` percent of the waits are within.
spec fn is_percentile(wait: Int, percent: Int, waits: [Int]) -> Bool {
  waits.count(other => other <= wait) * 100 >= waits.size * percent
    and waits.count(other => other < wait) * 100 < waits.size * percent
}

fn percentile(sorted: [Int], percent: Int) -> Int {
  proved require sorted.is_sorted() and not sorted.is_empty() and 1 <= percent <= 100
  claim is_percentile(result, percent, sorted)

  spec rank = (sorted.size * percent).ceil_div(100)
  prove sorted[..rank].count(other => other <= sorted[rank - 1]) == rank
  sorted[(sorted.size * percent).ceil_div(100) - 1]
}
