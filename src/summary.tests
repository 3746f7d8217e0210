import ./samples { Drawn, small }
import ./setup { Burst }
import ./simulation { Simulation }

test "a summary says where the operations waited" {
  summary = summarize(small()).summary
  expect summary.steps == 9 and summary.operations == 3 and summary.spilled == 2
  expect (summary.peak_sq_used, summary.peak_cq_used, summary.peak_backlog) == (3, 1, 2)
  expect summary.latency == Latencies {
    total: Latency { min: 4, mean: 6, p50: 6, p90: 8, p99: 8, max: 8 },
    queued: Latency { min: 1, mean: 1, p50: 1, p90: 1, p99: 1, max: 1 },
    in_flight: Latency { min: 1, mean: 1, p50: 1, p90: 1, p99: 1, max: 1 },
    backlog: Latency { min: 0, mean: 2, p50: 2, p90: 4, p99: 4, max: 4 },
    ring: Latency { min: 2, mean: 2, p50: 2, p90: 2, p99: 2, max: 2 },
  }
}

expect latency_of(List.filled_by(200, i => 200 - i))
  == Latency { min: 1, mean: 100.5, p50: 100, p90: 180, p99: 198, max: 200 }

expect latency_of([7]) == Latency { min: 7, mean: 7, p50: 7, p90: 7, p99: 7, max: 7 }
expect latency_of([1, 0, 1]).mean == 0.67

test "a run may use every step up to the limit, and no more" {
  expect summarize(small(), step_limit: 9).summary.steps == 9
  expect summarize(small(), step_limit: 8) fails TooLong {}
}

test "a script that reaches far into the future is refused" {
  script = [Burst { at: max_steps, count: 100, every: max_steps, duration: max_steps }]
  expect summarize(Setup { ..small(), script }, step_limit: 1_000) fails TooLong {}
}

// This is Little's law: the waits in a stage add up to its occupancy, summed over the steps.
test "each mean latency agrees with the trace's occupancy" (drawn: Drawn) {
  var simulation = Simulation(drawn.setup()), queued = 0, in_flight = 0, backlog = 0, ring = 0
  while simulation.next() is some(step) {
    queued += step.waiting + step.sq_used
    in_flight += step.in_flight
    backlog += step.backlog
    ring += step.cq_used
  }

  summary = summarize(drawn.setup()).summary
  for (latency, occupancy) in [
    (summary.latency.queued, queued),
    (summary.latency.in_flight, in_flight),
    (summary.latency.backlog, backlog),
    (summary.latency.ring, ring),
    (summary.latency.total, queued + in_flight + backlog + ring),
  ] {
    expect latency.mean.units == occupancy.mul_div(100, summary.operations, :half_even)
  }
}
