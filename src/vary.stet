// The fields of a setup that a sweep varies, and the combinations of their values.
import json { Json }
import ./setup { Capacity, Limit, PositiveSteps, Setup }

pub const max_combinations = 100

pub table Field | label: Str {
  sq_size       | "Submission ring size"
  cq_size       | "Completion ring size"
  reap_every    | "Steps between reaps"
  reap_limit    | "Reap limit"
  replay_limit  | "Replay limit"
  start_limit   | "Start limit"
}

// None means no limit.
pub fn Field.allows(self, value: Int?) -> Bool {
  match self {
    :sq_size | :cq_size => value is some(size) and Capacity.of(size) is not none
    :reap_every => value is some(steps) and PositiveSteps.of(steps) is not none
    :reap_limit | :replay_limit | :start_limit => Limit.of(value else return true) is not none
  }
}

pub type Values = List<Int?>
  where 1 <= it.size <= max_combinations, "must have 1 to 100 values",
    it.all(value => it.count(other => other == value) == 1), "can't have the same value twice"

// One field, and the values to try for it, in order of preference. A condition's message can't name
// a constant, so vary.tests checks the numbers in these.
pub data Axis { field: Field, values: Values }
  where field is not :sq_size | :cq_size or values.all(value => field.allows(value)),
    "a ring's size must be 1 to 4294967295",
    field is not :reap_every or values.all(value => field.allows(value)),
    "reap_every must be 1 to 1000000",
    values.all(value => field.allows(value)), "a limit must be at least 1"

pub Axis is Json

pub type Vary = List<Axis>
  where 1 <= it.size <= 2, "must have one or two fields",
    it.size == 1 or it[0].field != it[1].field, "can't have the same field twice",
    it.size == 1 or it[0].values.size * it[1].values.size <= max_combinations,
    "must have at most 100 combinations"

pub data Setting { field: Field, value: Int? } where field.allows(value)

// A setting for each field that's varied.
pub type Combination = List<Setting>
  where it.size == 1 or (it.size == 2 and it[0].field != it[1].field)

spec fn width_of(vary: Vary) -> Int {
  if vary.size == 1 { 1 } else { vary[1].values.size }
}

// One field's value in the combination at this position. The first field changes slowest.
spec fn value_at(vary: Vary, i: Int, at: Int) -> Int? {
  index = if i == 0 { at / width_of(vary) } else { at % width_of(vary) }
  (try vary.get(i)).values.get(index) else none
}

pub fn combinations(vary: Vary) -> List<Combination> {
  claim result.size == vary[0].values.size * width_of(vary)
  claim every at, combination in result {
    combination.size == vary.size and every i, setting in combination {
      setting.field == vary[i].field and setting.value == value_at(vary, i, at)
    }
  }

  firsts = vary[0].settings()
  if vary.size == 1 { return firsts.map<Combination>(first => [first]) }

  seconds = vary[1].settings()
  List.filled_by<Combination>(firsts.size * seconds.size, at => {
    [firsts[at / seconds.size], seconds[at % seconds.size]]
  })
}

fn Axis.settings(self) -> List<Setting> { @values.map(value => Setting { field: @field, value }) }

spec fn Field.value_in(self, setup: Setup) -> Int? {
  match self {
    :sq_size => setup.sq_size
    :cq_size => setup.cq_size
    :reap_every => setup.reap_every
    :reap_limit => setup.reap_limit
    :replay_limit => setup.replay_limit
    :start_limit => setup.start_limit
  }
}

// Whether `setup` has the combination's values, and is like `base` in every other way.
pub spec fn has_put_in(setup: Setup, base: Setup, combination: [Setting]) -> Bool {
  (setup.name, setup.first_index, setup.script) == (base.name, base.first_index, base.script)
    and (every setting in combination { setting.field.value_in(setup) == setting.value })
    and every field: Field {
      combination.any(setting => setting.field == field)
        or field.value_in(setup) == field.value_in(base)
    }
}

pub fn put_in(take setup: Setup, combination: Combination) -> Setup {
  claim has_put_in(result, old setup, combination)
  claim never panics

  for Setting { field, value } in combination {
    match field {
      :sq_size => setup.sq_size = value else panic("a ring has a size")
      :cq_size => setup.cq_size = value else panic("a ring has a size")
      :reap_every => setup.reap_every = value else panic("the consumer reaps")
      :reap_limit => setup.reap_limit = value
      :replay_limit => setup.replay_limit = value
      :start_limit => setup.start_limit = value
    }
  }

  setup
}
