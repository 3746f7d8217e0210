// The settings and figures of a run that tables and spreadsheets show, and what each is called.
import ./setup { setting_text, Setup }
import ./summary { Latency, Summary }
import ./vary { Field }

pub data Measure { label: Text, value: Text }

fn setting(field: Field, value: Int?) -> Measure {
  Measure { label: field.label, value: setting_text(value, if_no_limit: "none") }
}

// The limits aren't in the order of `Field.all`, which is that of the sweep's form.
pub fn of_setup(setup: Setup) -> List<Measure> {
  [
    setting(:sq_size, setup.sq_size),
    setting(:cq_size, setup.cq_size),
    setting(:reap_every, setup.reap_every),
    setting(:reap_limit, setup.reap_limit),
    setting(:start_limit, setup.start_limit),
    setting(:replay_limit, setup.replay_limit),
  ]
}

// These three list a summary's figures, with the names and the order that its JSON has.
pub table Count | label: Str {
  steps         | "Steps"
  operations    | "Operations"
  spilled       | "Completions spilled"
  peak_sq_used  | "Peak in submission ring"
  peak_cq_used  | "Peak in completion ring"
  peak_backlog  | "Peak backlog"
}

pub table Stage | label: Str {
  total         | "Total latency"
  queued        | "Waiting to start"
  in_flight     | "In flight"
  backlog       | "In the backlog"
  ring          | "In the completion ring"
}

pub type Statistic = min | mean | p50 | p90 | p99 | max

// Pages and comparisons put the operations first, and the total latency after its parts.
const counts_as_shown: List<Count> = [
  :operations,
  :steps,
  :spilled,
  :peak_sq_used,
  :peak_cq_used,
  :peak_backlog,
]

pub const stages_as_shown: List<Stage> = [:queued, :in_flight, :backlog, :ring, :total]

pub fn Count.value_in(self, summary: Summary) -> Int {
  match self {
    :steps => summary.steps
    :operations => summary.operations
    :spilled => summary.spilled
    :peak_sq_used => summary.peak_sq_used
    :peak_cq_used => summary.peak_cq_used
    :peak_backlog => summary.peak_backlog
  }
}

pub fn Stage.latency_in(self, summary: Summary) -> Latency {
  match self {
    :total => summary.latency.total
    :queued => summary.latency.queued
    :in_flight => summary.latency.in_flight
    :backlog => summary.latency.backlog
    :ring => summary.latency.ring
  }
}

pub fn Statistic.text_in(self, latency: Latency) -> Text {
  match self {
    :min => "{latency.min}"
    :mean => latency.mean.text()
    :p50 => "{latency.p50}"
    :p90 => "{latency.p90}"
    :p99 => "{latency.p99}"
    :max => "{latency.max}"
  }
}

pub fn of_summary(summary: Summary) -> List<Measure> {
  counts_as_shown.map(count => Measure { label: count.label, value: "{count.value_in(summary)}" })
}
