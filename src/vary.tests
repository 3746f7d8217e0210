import ./samples { Drawn }
import ./setup { max_steps }

fn read(text: Str) -> Vary { json.decode_strict<Vary>(text) }

fn values_of(vary: Vary) -> List<List<Int?>> {
  combinations(vary).map(combination => combination.map(setting => setting.value))
}

test "the first field changes slowest, and values keep their order" {
  vary = read(`[{"field":"cq_size","values":[8,4,16]},{"field":"reap_limit","values":[null,2]}]`)
  expect json.encode(values_of(vary)) == "[[8,null],[8,2],[4,null],[4,2],[16,null],[16,2]]"
  expect json.encode(values_of([vary[1]])) == "[[null],[2]]"
}

test "a value is put in its field just as if the setup had been sent with it" (
  drawn: Drawn,
  field: Field,
  number: Int?,
) {
  for value in [number, none, 0, 1, 1_000_000, 1_000_001, 4_294_967_295, 4_294_967_296] {
    var sent = json.parse(json.encode(drawn.setup())).tree()
    _ = sent.put(field.name, json.parse(json.encode(value)).tree())
    expected = json.try_decode<Setup>(sent.json())

    vary = json.try_decode<Vary>(
      "[{json.object().put("field", field.name).put("values", [value]).finish()}]"
    )
    expect vary.map(legal => put_in(drawn.setup(), combinations(legal)[0])) == expected
  }
}

fn axis(field: Str, count: Int) -> Text {
  json.object().put("field", field).put("values", List.filled_by(count, i => i + 1)).finish()
}

fn refusal_of(axes: [Text]) -> Text {
  _ = read("[{axes.join(",")}]") catch e { return "{e}" }
  "none"
}

test "a refusal says what's wrong" {
  cases: List<(List<Text>, Text)> = [
    ([], "one or two fields"),
    ([axis("sq_size", 1), axis("cq_size", 1), axis("reap_every", 1)], "one or two fields"),
    ([axis("cq_size", 1), axis("cq_size", 2)], "the same field twice"),
    ([axis("first_index", 1)], "sq_size"),
    ([axis("cq_size", 0)], "1 to 100 values"),
    ([axis("cq_size", 101)], "1 to 100 values"),
    ([axis("cq_size", 11), axis("sq_size", 10)], "100 combinations"),
    ([`{"field":"cq_size","values":[4,8,4]}`], "the same value twice"),
    ([`{"field":"reap_limit","values":[null,null]}`], "the same value twice"),
    ([`{"field":"cq_size","values":[4,0]}`], "a ring's size must be"),
    ([`{"field":"sq_size","values":[null]}`], "a ring's size must be"),
    ([`{"field":"reap_every","values":[1000001]}`], "reap_every must be"),
    ([`{"field":"start_limit","values":[0]}`], "a limit must be"),
  ]

  for (axes, reason) in cases { expect refusal_of(axes).contains(reason) }

  expect refusal_of([axis("cq_size", 100)]) == "none"
  expect refusal_of([axis("cq_size", 10), axis("sq_size", 10)]) == "none"
}

test "a refusal gives the limit that's in force" {
  expect refusal_of([`{"field":"reap_every","values":[0]}`]).ends_with("1 to {max_steps}")
  expect refusal_of([`{"field":"cq_size","values":[0]}`]).ends_with("1 to {u32.max_value()}")
  expect refusal_of([axis("cq_size", 0)]).ends_with("1 to {max_combinations} values")
}
