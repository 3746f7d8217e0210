import ./samples { Drawn, run_of, small }
import ./setup { Burst, Setup }

test "a bound may be equalled but not passed, and is on the number that it names" (drawn: Drawn) {
  summary = run_of(drawn.setup_times(20)).summary
  sent = json.parse(json.encode(summary))
  for figure in Figure.all {
    holder = if figure is :spilled | :peak_backlog {
      sent.root()
    } else {
      sent.at("latency").at("total")
    }

    value = holder.at(figure.name).int()
    for bound in max(value - 1, 0)..=value + 1 {
      goal = json.decode<Goal>(json.object().put(figure.name, bound).finish())
      expect goal.is_met_by(summary) == (bound >= value)
    }
  }
}

test "every bound has to hold" {
  summary = run_of(small()).summary
  expect Goal { spilled: 2, max: 8 }.is_met_by(summary)
  expect not Goal { spilled: 1, max: 8 }.is_met_by(summary)
  expect not Goal { spilled: 2, max: 7 }.is_met_by(summary)
}

test "a run that's too long doesn't even meet an empty goal" {
  expect Goal {}.best_of([none, run_of(small()).summary]) == 1
  expect Goal {}.best_of([none]) is none
}

// Reaping more often doesn't always help, so a search that assumed that would go wrong here.
test "the best is the first that meets the goal, and not the one that does best" {
  script = [Burst { duration: 9 }]
  summaries = [12, 11, 9, 7, 5, 4].map(steps => {
    some(run_of(Setup { ..small(), script, reap_every: steps }).summary)
  })

  expect summaries.filter_map(summary => summary?.latency.total.max) == [12, 11, 18, 14, 15, 12]
  expect Goal { max: 11 }.best_of(summaries) == 1
  expect Goal { max: 12 }.best_of(summaries) == 0
  expect Goal { max: 10 }.best_of(summaries) is none
}
