// What a sweep looks for: upper bounds on some of a summary's numbers.
import json { Json }
import ./summary { Summary }

pub type Bound = Int where it >= 0

// The last four bound the total latency.
pub data Goal {
  spilled: Bound? = none,
  peak_backlog: Bound? = none,
  p50: Bound? = none,
  p90: Bound? = none,
  p99: Bound? = none,
  max: Bound? = none,
}

pub Goal is Json { null_is_none = false }

// The numbers that a goal can bound, which are named as its fields are.
pub table Figure | label: Str {
  spilled        | "spills"
  peak_backlog   | "peak backlog"
  p50            | "total p50"
  p90            | "total p90"
  p99            | "total p99"
  max            | "total max"
}

pub fn Figure.value_in(self, summary: Summary) -> Int {
  match self {
    :spilled => summary.spilled
    :peak_backlog => summary.peak_backlog
    :p50 => summary.latency.total.p50
    :p90 => summary.latency.total.p90
    :p99 => summary.latency.total.p99
    :max => summary.latency.total.max
  }
}

pub fn Goal.bound_on(self, figure: Figure) -> Bound? {
  match figure {
    :spilled => @spilled
    :peak_backlog => @peak_backlog
    :p50 => @p50
    :p90 => @p90
    :p99 => @p99
    :max => @max
  }
}

// What it means to meet a goal, without the tables above. A run that's too long has no summary, and
// meets no goal.
pub spec fn meets(summary: Summary?, goal: Goal) -> Bool {
  summary is some(finished)
    and is_within(finished.spilled, goal.spilled)
    and is_within(finished.peak_backlog, goal.peak_backlog)
    and is_within(finished.latency.total.p50, goal.p50)
    and is_within(finished.latency.total.p90, goal.p90)
    and is_within(finished.latency.total.p99, goal.p99)
    and is_within(finished.latency.total.max, goal.max)
}

spec fn is_within(value: Int, bound: Bound?) -> Bool {
  if bound is some(most) { value <= most } else { true }
}

pub fn Goal.is_met_by(self, summary: Summary?) -> Bool {
  claim result == meets(summary, self)

  finished = summary else return false
  Figure.all.all(figure => figure.value_in(finished) <= (@bound_on(figure) else return true))
}

// The position of the first summary that meets the goal.
pub fn Goal.best_of(self, summaries: [Summary?]) -> Size? {
  summaries.find_where(summary => @is_met_by(summary))
}
