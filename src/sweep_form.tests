import ./samples { DrawnSweep, small }

test "a form asks what was typed in it" (drawn: DrawnSweep) {
  question = drawn.question()
  fields = question.vary.map<Text>(axis => axis.field.name) + [""]
  values =
    question.vary.map(axis => axis.values.map(value => typed(value, "none")).join(", ")) + [""]
  goal = question.bounds()
  form = SweepForm {
    first_field: fields[0],
    first_values: values[0],
    second_field: fields[1],
    second_values: values[1],
    spilled: typed(goal.spilled, ""),
    peak_backlog: typed(goal.peak_backlog, ""),
    p50: typed(goal.p50, ""),
    p90: typed(goal.p90, ""),
    p99: typed(goal.p99, ""),
    max: typed(goal.max, ""),
  }

  expect form.read(question.setup) == question
}

fn typed(value: Int?, if_none: Str) -> Text { value.map(number => "{number}") else if_none }

// A phone may add spaces and capitals.
test "spaces and capitals don't matter" {
  form = SweepForm { first_field: "reap_limit", first_values: " 2 ,None ", second_values: " " }
  expect json.encode(form.read(small()).vary) == `[{"field":"reap_limit","values":[2,null]}]`
}

type Number = Int where 1 <= it <= 4_294_967_295
type Digits = Int where 1 <= it <= 10

// A number as a person might write it in a list.
data Written { long: Number, digits: Digits, has_separators: Bool, is_after_space: Bool }

fn Written.number(self) -> Int {
  "{@long}".first_bytes(@digits).to_int() else panic("it's a number")
}

fn Written.text(self) -> Text {
  (if @is_after_space { " " } else { "" })
    + (if @has_separators { @number().with_commas() } else { "{@number()}" })
}

test "however its numbers are written, a list is read as it was meant or else refused" (
  first: Written,
  others: [Written?; 3],
  is_second: Bool,
) {
  var written: List<Written> = [first]
  for other in others.filter_map(it => it) {
    if not written.any(it => it.number() == other.number()) { written.push(other) }
  }

  list = written.map(it => it.text()).join(",")
  form = if is_second {
    SweepForm { ..example, first_values: "1", second_field: "sq_size", second_values: list }
  } else {
    SweepForm { ..example, first_values: list }
  }

  // Even with no separators, "64,128" could be one number.
  is_unclear = written.any(it => it.has_separators and it.number() >= 1_000)
    or written[1..].any(it => not it.is_after_space and 100 <= it.number() <= 999)
  if is_unclear {
    expect form.read(small()) fails Mistake { .. }
  } else {
    expect form.read(small()).vary.last()?.values == written.map<Int?>(it => it.number())
  }
}
