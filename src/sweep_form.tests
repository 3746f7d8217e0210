import ./samples { DrawnSweep, small }

test "a form asks what was typed in it" (drawn: DrawnSweep) {
  question = drawn.question()
  fields = question.vary.map<Text>(axis => axis.field.name) + [""]
  values =
    question.vary.map(axis => axis.values.map(value => typed(value, "none")).join(", ")) + [""]
  goal = question.bounds()
  form = SweepForm {
    first_field: fields[0],
    first_values: values[0],
    second_field: fields[1],
    second_values: values[1],
    spilled: typed(goal.spilled, ""),
    peak_backlog: typed(goal.peak_backlog, ""),
    p50: typed(goal.p50, ""),
    p90: typed(goal.p90, ""),
    p99: typed(goal.p99, ""),
    max: typed(goal.max, ""),
  }

  expect form.read(question.setup) == question
}

fn typed(value: Int?, if_none: Str) -> Text { value.map(number => "{number}") else if_none }

// A phone may add spaces and capitals.
test "spaces and capitals don't matter" {
  form = SweepForm { first_field: "reap_limit", first_values: " 2 ,None ", second_values: " " }
  expect json.encode(form.read(small()).vary) == `[{"field":"reap_limit","values":[2,null]}]`
}
