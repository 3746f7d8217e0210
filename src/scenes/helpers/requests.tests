// The runs and sweeps that scenes ask the API for.
import json
import server/scenarios { Reply, TestClient }

// Three operations finish at once, and the completion ring has room for one.
pub const small =
  `{"name":"small","sq_size":4,"cq_size":1,"script":[{"count":3,"duration":1}],"reap_every":2}`

pub const burst =
  `{"name":"burst","sq_size":8,"cq_size":4,"script":[{"count":20,"duration":3}],"reap_every":5}`

pub fn burst_with_script(script: Str) -> Text { burst.replace(`{"count":20,"duration":3}`, script) }

pub fn post_run(client: TestClient, setup: Str = small) -> Reply { client.post("/api/runs", setup) }

// Returns the new run's id.
pub fn save_run(client: TestClient, setup: Str = small) -> Text {
  post_run(client, setup).text_at("id")
}

pub fn axis(field: Str, values: Str) -> Text { "\{\"field\":\"{field}\",\"values\":[{values}]\}" }

pub fn one_to(last: Int) -> Text { List.filled_by(last, i => "{i + 1}").join(",") }

pub fn sweep_of(vary: Str, goal: Str = "", setup: Str = burst) -> Text {
  fields = json.object().raw("setup", setup).raw("vary", "[{vary}]")
  if goal.is_empty() { fields.finish() } else { fields.raw("goal", goal).finish() }
}

pub const sizes_and_reaps =
  `{"field":"cq_size","values":[4,8,16]},{"field":"reap_every","values":[5,2]}`

const six_combinations: Text = sweep_of(sizes_and_reaps, `{"p99":14}`)

pub fn hundred_sizes() -> Text { sweep_of(axis("cq_size", one_to(100))) }

pub fn sweep_that_starts_too_long() -> Text {
  setup = burst.replace(`"reap_every":5`, `"reap_every":1000000`)
  sweep_of(axis("reap_every", "1000000,5"), setup: setup)
}

pub fn post_sweep(client: TestClient, question: Str = six_combinations) -> Reply {
  client.post("/api/sweeps", question)
}

// Returns the new sweep's id.
pub fn save_sweep(client: TestClient, question: Str = six_combinations) -> Text {
  post_sweep(client, question).text_at("id")
}

// What someone would send to try each combination by hand: its values, and its setup.
pub fn runs_by_hand(question: json.Doc) -> List<(List<Text>, json.Tree)> {
  var all: List<(List<Text>, json.Tree)> = [([], question.at("setup").tree())]
  for varied in question.at("vary").items() {
    var longer = List<(List<Text>, json.Tree)>()
    for (values, setup) in all {
      for value in varied.at("values").items() {
        var changed = copy setup
        _ = changed.put(varied.at("field").text(), value.tree())
        longer.push((values + [value.json()], changed))
      }
    }

    all = longer
  }

  all
}
