// A run's setup and summary, as labeled values for a table.
import ./setup { setting_text, Setup }
import ./summary { Latencies, Latency, Summary }
import ./vary { Field }

pub data Measure { label: Text, value: Text }

fn measure(label: Str, value: Int) -> Measure { Measure { label, value: "{value}" } }

fn setting(field: Field, value: Int?) -> Measure {
  Measure { label: field.label, value: setting_text(value, if_no_limit: "none") }
}

// The limits aren't in the order of `Field.all`, which is that of the sweep's form.
pub fn of_setup(setup: Setup) -> List<Measure> {
  [
    setting(:sq_size, setup.sq_size),
    setting(:cq_size, setup.cq_size),
    setting(:reap_every, setup.reap_every),
    setting(:reap_limit, setup.reap_limit),
    setting(:start_limit, setup.start_limit),
    setting(:replay_limit, setup.replay_limit),
  ]
}

pub fn of_summary(summary: Summary) -> List<Measure> {
  [
    measure("Operations", summary.operations),
    measure("Steps", summary.steps),
    measure("Completions spilled", summary.spilled),
    measure("Peak in submission ring", summary.peak_sq_used),
    measure("Peak in completion ring", summary.peak_cq_used),
    measure("Peak backlog", summary.peak_backlog),
  ]
}

pub fn stages(latencies: Latencies) -> List<(Text, Latency)> {
  [
    ("Waiting to start", latencies.queued),
    ("In flight", latencies.in_flight),
    ("In the backlog", latencies.backlog),
    ("In the completion ring", latencies.ring),
    ("Total latency", latencies.total),
  ]
}

pub fn of_latency(latency: Latency) -> List<Measure> {
  [
    measure("min", latency.min),
    Measure { label: "mean", value: latency.mean.text() },
    measure("p50", latency.p50),
    measure("p90", latency.p90),
    measure("p99", latency.p99),
    measure("max", latency.max),
  ]
}
