// A run's setup and summary, as labeled values for a table.
import ./setup { Limit, Setup }
import ./summary { Latencies, Latency, Summary }

pub data Measure { label: Text, value: Text }

fn measure(label: Str, value: Int) -> Measure { Measure { label, value: "{value}" } }

fn limit(label: Str, most: Limit?) -> Measure {
  Measure { label, value: if most is some(number) { "{number}" } else { "none" } }
}

pub fn of_setup(setup: Setup) -> List<Measure> {
  [
    measure("Submission ring size", setup.sq_size),
    measure("Completion ring size", setup.cq_size),
    measure("Steps between reaps", setup.reap_every),
    limit("Reap limit", setup.reap_limit),
    limit("Start limit", setup.start_limit),
    limit("Replay limit", setup.replay_limit),
  ]
}

pub fn of_summary(summary: Summary) -> List<Measure> {
  [
    measure("Operations", summary.operations),
    measure("Steps", summary.steps),
    measure("Completions spilled", summary.spilled),
    measure("Peak in submission ring", summary.peak_sq_used),
    measure("Peak in completion ring", summary.peak_cq_used),
    measure("Peak backlog", summary.peak_backlog),
  ]
}

pub fn stages(latencies: Latencies) -> List<(Text, Latency)> {
  [
    ("Waiting to start", latencies.queued),
    ("In flight", latencies.in_flight),
    ("In the backlog", latencies.backlog),
    ("In the completion ring", latencies.ring),
    ("Total latency", latencies.total),
  ]
}

pub fn of_latency(latency: Latency) -> List<Measure> {
  [
    measure("min", latency.min),
    Measure { label: "mean", value: latency.mean.text() },
    measure("p50", latency.p50),
    measure("p90", latency.p90),
    measure("p99", latency.p99),
    measure("max", latency.max),
  ]
}
