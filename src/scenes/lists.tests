// The API's lists of runs and of sweeps, which come in pages.
import json
import server/scenarios
import ../main { with_server }
import ./helpers/clients { sign_up }
import ./helpers/requests {
  burst, post_run, post_sweep, save_run, save_sweep, sizes_and_reaps, small, sweep_of,
}

test "runs are listed newest first, in pages" with scenarios {
  with_server(() => {
    ann = sign_up("ann")
    for name in ["a", "b", "c"] { _ = post_run(ann, small.replace("small", name)) }

    first = ann.get("/api/runs?limit=2")
    expect first.text_at("runs.0.name") == "c" and first.text_at("runs.1.name") == "b"
    last = ann.get("/api/runs?limit=2&from={first.text_at("next")}")
    expect last.text_at("runs.0.name") == "a" and last.json_at("next") == "null"
  })
}

test "sweeps are listed newest first, in pages" with scenarios {
  with_server(() => {
    ann = sign_up("ann")
    _ = post_run(ann)
    answers = ["a", "b", "c"].map(name => {
      post_sweep(ann, sweep_of(sizes_and_reaps, setup: burst.replace("burst", name)))
    })

    first = ann.get("/api/sweeps?limit=2")
    expect first.text_at("sweeps.0.name") == "c" and first.text_at("sweeps.1.name") == "b"
    last = ann.get("/api/sweeps?limit=2&from={first.text_at("next")}")
    oldest = json.object()
      .put("id", answers[0].text_at("id"))
      .put("name", "a")
      .put("created_at", answers[0].text_at("created_at"))
    expect last.json_at("sweeps") == "[{oldest.finish()}]" and last.json_at("next") == "null"
  })
}

test "a page has 50 unless it asks for 1 to 200, and the home page has them all" with scenarios {
  with_server(() => {
    ann = sign_up("ann")
    runs = List.filled_by(51, _ => save_run(ann))
    sweeps = List.filled_by(51, _ => save_sweep(ann))
    home = ann.get("/").body
    for (kind, ids) in [("runs", runs), ("sweeps", sweeps)] {
      first = ann.get("/api/{kind}")
      expect first.int_at("{kind}.size") == 50
      last = ann.get("/api/{kind}?from={first.text_at("next")}")
      expect last.int_at("{kind}.size") == 1 and last.text_at("{kind}.0.id") == ids[0]
      expect last.json_at("next") == "null"

      expect ann.get("/api/{kind}?limit=200").int_at("{kind}.size") == 51
      for limit in [0, 201] {
        refused = ann.get("/api/{kind}?limit={limit}")
        expect refused.status() == 400 and refused.text_at("field") == "limit"
      }

      expect ids.all(id => home.contains("/{kind}/{id}"))
    }
  })
}
