// The labels that pages should give a run's numbers. They're spelled out here, and not taken from
// the code that they check.
import json
import server/scenarios { Reply, TestClient }
import ../../samples { Drawn }
import ./requests { save_run }

// Each label that a page shows, and where the API has its value.
pub const figures: List<(Text, Text)> = [
  ("Submission ring size", "setup.sq_size"),
  ("Completion ring size", "setup.cq_size"),
  ("Steps between reaps", "setup.reap_every"),
  ("Reap limit", "setup.reap_limit"),
  ("Start limit", "setup.start_limit"),
  ("Replay limit", "setup.replay_limit"),
  ("Operations", "summary.operations"),
  ("Steps", "summary.steps"),
  ("Completions spilled", "summary.spilled"),
  ("Peak in submission ring", "summary.peak_sq_used"),
  ("Peak in completion ring", "summary.peak_cq_used"),
  ("Peak backlog", "summary.peak_backlog"),
]

pub const latencies: List<(Text, Text)> = [
  ("Waiting to start", "summary.latency.queued"),
  ("In flight", "summary.latency.in_flight"),
  ("In the backlog", "summary.latency.backlog"),
  ("In the completion ring", "summary.latency.ring"),
  ("Total latency", "summary.latency.total"),
]

pub const statistics: List<Text> = ["min", "mean", "p50", "p90", "p99", "max"]

// The API leaves out a limit that isn't set.
pub fn figure_at(run: Reply, path: Str) -> Text {
  if run.contains(path.cut_last('.').1 else path) { run.json_at(path) } else { "none" }
}

// It takes over 100 operations to tell p99 from the maximum.
pub fn save_long_run(client: TestClient, drawn: Drawn) -> Reply {
  id = save_run(client, json.encode(drawn.setup_times(20)))
  client.get("/api/runs/{id}")
}
