import ./samples { Drawn, small, steps_of }
import ./setup { Burst }
import ./simulation { Simulation }
import ./step { Step }

test "a summary says where the operations waited" {
  summary = summarize(small()).summary
  expect summary.steps == 9 and summary.operations == 3 and summary.spilled == 2
  expect (summary.peak_sq_used, summary.peak_cq_used, summary.peak_backlog) == (3, 1, 2)
  expect summary.latency == Latencies {
    total: Latency { min: 4, mean: 6, p50: 6, p90: 8, p99: 8, max: 8 },
    queued: Latency { min: 1, mean: 1, p50: 1, p90: 1, p99: 1, max: 1 },
    in_flight: Latency { min: 1, mean: 1, p50: 1, p90: 1, p99: 1, max: 1 },
    backlog: Latency { min: 0, mean: 2, p50: 2, p90: 4, p99: 4, max: 4 },
    ring: Latency { min: 2, mean: 2, p50: 2, p90: 2, p99: 2, max: 2 },
  }
}

expect latency_of(List.filled_by(200, i => 200 - i))
  == Latency { min: 1, mean: 100.5, p50: 100, p90: 180, p99: 198, max: 200 }

expect latency_of([7]) == Latency { min: 7, mean: 7, p50: 7, p90: 7, p99: 7, max: 7 }
expect latency_of([1, 0, 1]).mean == 0.67

test "a run may use every step up to the limit, and no more" {
  expect summarize(small(), step_limit: 9).summary.steps == 9
  expect summarize(small(), step_limit: 8) fails TooLong {}
}

test "a script that reaches far into the future is refused" {
  script = [Burst { at: max_steps, count: 100, every: max_steps, duration: max_steps }]
  expect summarize(Setup { ..small(), script }, step_limit: 1_000) fails TooLong {}
}

// This is Little's law: the waits in a stage add up to its occupancy, summed over the steps.
test "each mean latency agrees with the trace's occupancy" (drawn: Drawn) {
  var simulation = Simulation(drawn.setup()), queued = 0, in_flight = 0, backlog = 0, ring = 0
  while simulation.next() is some(step) {
    queued += step.waiting + step.sq_used
    in_flight += step.in_flight
    backlog += step.backlog
    ring += step.cq_used
  }

  summary = summarize(drawn.setup()).summary
  for (latency, occupancy) in [
    (summary.latency.queued, queued),
    (summary.latency.in_flight, in_flight),
    (summary.latency.backlog, backlog),
    (summary.latency.ring, ring),
    (summary.latency.total, queued + in_flight + backlog + ring),
  ] {
    expect latency.mean.units == occupancy.mul_div(100, summary.operations, :half_even)
  }
}

// The step in which each operation was listed under one stage.
fn times_in(steps: [Step], stage: fn(Step) -> List<Size>) -> Map<Int, Int> {
  var times = Map<Int, Int>()
  for step in steps {
    for operation in stage(step) { times[operation] = step.step }
  }

  times
}

// A row shows how many operations are due: those that have been submitted, and those that wait.
fn due_times_in(steps: [Step]) -> Map<Int, Int> {
  var times = Map<Int, Int>(), submitted = 0
  for step in steps {
    submitted += step.submitted.size
    while times.size < submitted + step.waiting { times[times.size] = step.step }
  }

  times
}

// This counts where the real one sorts.
fn model_latency(from: Map<Int, Int>, to: Map<Int, Int>) -> Latency {
  waits = to.map((operation, time) => time - from[operation])
  Latency {
    min: least_covering(waits, 0),
    mean: Mean.units(waits.sum().mul_div(100, waits.size, :half_even) else panic("it's small")),
    p50: least_covering(waits, 50),
    p90: least_covering(waits, 90),
    p99: least_covering(waits, 99),
    max: least_covering(waits, 100),
  }
}

fn least_covering(waits: [Int], percent: Int) -> Int {
  covering = waits.filter(wait => waits.count(other => other <= wait) * 100 >= waits.size * percent)
  covering.min() else panic("the longest wait covers them all")
}

// What someone with only a run's trace would work out.
fn model_summary(steps: [Step]) -> Summary {
  due = due_times_in(steps)
  started = times_in(steps, step => copy step.started)
  completed = times_in(steps, step => copy step.completed)
  posted = times_in(steps, step => copy step.posted)
  reaped = times_in(steps, step => copy step.reaped)
  Summary {
    steps: steps.size,
    operations: reaped.size,
    spilled: posted.count((operation, time) => time > completed[operation]),
    peak_sq_used: steps.map(step => step.sq_used).max() else panic("a run has steps"),
    peak_cq_used: steps.map(step => step.cq_used).max() else panic("a run has steps"),
    peak_backlog: steps.map(step => step.backlog).max() else panic("a run has steps"),
    latency: Latencies {
      total: model_latency(due, reaped),
      queued: model_latency(due, started),
      in_flight: model_latency(started, completed),
      backlog: model_latency(completed, posted),
      ring: model_latency(posted, reaped),
    },
  }
}

fn expect_outcome_agrees_with_trace(setup: Setup) {
  steps = steps_of(setup)
  Outcome { summary, profile } = summarize(setup)
  expect summary == model_summary(steps)

  spans = steps.chunks(profile.span).list()
  expect profile.points.map(it => some(it.sq_used))
    == spans.map(span => span.map(it => it.sq_used).max())
  expect profile.points.map(it => some(it.cq_used))
    == spans.map(span => span.map(it => it.cq_used).max())
  expect profile.points.map(it => some(it.backlog))
    == spans.map(span => span.map(it => it.backlog).max())
}

test "every number in a summary and a profile agrees with the trace" (drawn: Drawn) {
  expect_outcome_agrees_with_trace(drawn.setup())
}

// It takes 100 operations to tell p99 from the maximum, and over 256 steps for a profile to merge
// its points.
test "a long run's summary and profile agree with its trace" (drawn: Drawn) {
  expect_outcome_agrees_with_trace(drawn.setup_times(12))
}
