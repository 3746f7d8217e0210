// Setups and runs for the other tests.
import ./goal { Goal }
import ./setup { Burst, Setup }
import ./simulation { Simulation }
import ./state { Run }
import ./step { Step }
import ./summary { Outcome, summarize }
import ./sweep { Question, Sweep }
import ./vary { Axis, Field, Values }

// Three operations complete at once, and the completion ring has room for one.
pub fn small() -> Setup {
  script = [Burst { count: 3, duration: 1 }]
  Setup { name: "small", sq_size: 4, cq_size: 1, script, reap_every: 2 }
}

pub fn run_of(setup: Setup) -> Run {
  Outcome { summary, profile } = summarize(setup) catch _ { panic("it's a short run") }
  Run { setup, summary, profile, created_at: Moment.epoch() }
}

pub fn run_named(name: Str) -> Run { run_of(Setup { ..small(), name }) }

pub fn sweep_named(name: Str) -> Sweep {
  run = run_named(name)
  question = Question { setup: run.setup, vary: [Axis { field: :cq_size, values: [1] }] }
  Sweep { question, summaries: [run.summary], created_at: run.created_at }
}

pub fn steps_of(setup: Setup) -> List<Step> {
  var simulation = Simulation(setup), steps = List<Step>()
  while simulation.next() is some(step) { steps.push(step) }

  steps
}

// Reads a cell such as "#4 #7..9".
pub fn operations_in(cell: Str) -> List<Int> {
  var operations = List<Int>()
  for word in cell.words() {
    (first, last) = word.trim_prefix("#").cut_text("..")
    for operation in number_in(first)..=number_in(last else first) { operations.push(operation) }
  }

  operations
}

fn number_in(text: Str) -> Int { text.to_int() else panic("it's a number") }

type Few = Int where 1 <= it <= 6
type Soon = Int where 0 <= it <= 12

pub data DrawnBurst { at: Soon, count: Few, every: Soon, duration: Few, urgent: Bool }

// A setup to generate. Its numbers are small, so that rings fill and operations tie, and its
// indices start on either side of the wrap.
pub data Drawn {
  sq_size: Few,
  cq_size: Few,
  before_wrap: Soon,
  first: DrawnBurst,
  others: [DrawnBurst?; 5],
  start_limit: Few?,
  replay_limit: Few?,
  reap_every: Few,
  reap_limit: Few?,
}

pub fn Drawn.setup(self) -> Setup {
  bursts = [@first] + @others.filter_map(burst => burst)
  Setup {
    name: "drawn",
    sq_size: @sq_size,
    cq_size: @cq_size,
    first_index: u32.wrap(-@before_wrap),
    script: bursts.map(b => Burst {
      at: i32(b.at),
      count: i32(b.count),
      every: i32(b.every),
      duration: i32(b.duration),
      urgent: b.urgent,
    }),
    start_limit: @start_limit,
    replay_limit: @replay_limit,
    reap_every: @reap_every,
    reap_limit: @reap_limit,
  }
}

// The same setup, with `factor` times as many operations in each burst.
pub fn Drawn.setup_times(self, factor: Int) -> Setup {
  script = @setup().script.map(burst => Burst { ..burst, count: i32(burst.count * factor) })
  Setup { ..@setup(), script }
}

pub data DrawnAxis { field: Field, first: Few, others: [Few?; 2] }

// A repeated value is left out, and so is "no limit" for a field that isn't a limit.
fn DrawnAxis.axis(self) -> Axis {
  var values: List<Int?> = [@first]
  for value in @others {
    if @field.allows(value) { values.push_unique(value) }
  }

  Axis { field: @field, values }
}

type NearBound = Int where 0 <= it <= 40

// A sweep to generate. Its bounds are small, so that only some combinations meet them.
pub data DrawnSweep { setup: Drawn, down: DrawnAxis, across: DrawnAxis, bounds: [NearBound?; 6] }

pub fn DrawnSweep.question(self) -> Question {
  var vary: List<Axis> = [@down.axis()]
  if @across.field != @down.field { vary.push(@across.axis()) }

  [spilled, peak_backlog, p50, p90, p99, max] = @bounds
  Question { setup: @setup.setup(), vary, goal: Goal { spilled, peak_backlog, p50, p90, p99, max } }
}
