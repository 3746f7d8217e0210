import ./samples { Drawn, small, steps_of }
import ./setup { Burst }

test "completions that don't fit spill, and are replayed as the consumer makes room" {
  steps = steps_of(small())
  expect steps.map(s => s.sq_used) == [3, 0, 0, 0, 0, 0, 0, 0, 0]
  expect steps.map(s => s.in_flight) == [0, 3, 0, 0, 0, 0, 0, 0, 0]
  expect steps.map(s => s.cq_used) == [0, 0, 1, 1, 1, 1, 1, 1, 0]
  expect steps.map(s => s.backlog) == [0, 0, 2, 2, 1, 1, 0, 0, 0]
  expect steps[2].completed == [0, 1, 2] and steps[2].posted == [0] and steps[2].spilled == 2
  expect steps[4].reaped == [0] and steps[4].posted == [1] and steps[4].replayed == 1
}

test "a new completion spills past a ring with room, while older ones wait to be replayed" {
  script = [Burst { count: 4, duration: 1 }, Burst { duration: 2 }]
  step =
    steps_of(Setup { ..small(), sq_size: 8, cq_size: 2, script, reap_every: 3, replay_limit: 1 })[3]
  expect step.reaped == [0, 1] and step.posted == [2]
  expect step.completed == [4] and step.spilled == 1
  expect step.cq_used == 1 and step.backlog == 2
}

test "a script may be in any order, and a quick operation overtakes a slow one" {
  script = [Burst { at: 1, duration: 1 }, Burst { at: 0, duration: 9 }]
  expect steps_of(Setup { ..small(), script }).flat_map(s => copy s.reaped) == [1, 0]
}

fn setup_for(sq_size: Int, script: List<Burst>) -> Setup {
  Setup { name: "urgent", sq_size, cq_size: 16, script, reap_every: 1 }
}

test "urgent operations are submitted first, and each kind goes lowest number first" {
  steps = steps_of(setup_for(1, [
    Burst { count: 2, duration: 1 },
    Burst { count: 2, duration: 1, urgent: true },
    Burst { at: 1, duration: 1, urgent: true },
  ]))
  expect steps[..5].map(s => copy s.submitted) == [[2], [3], [4], [0], [1]]
  expect steps[3..].map(s => copy s.reaped) == [[2], [3], [4], [0], [1]]
}

test "an urgent operation doesn't pass those that are already in the submission ring" {
  script = [Burst { count: 6, duration: 1 }, Burst { at: 1, duration: 1, urgent: true }]
  steps = steps_of(Setup { ..setup_for(4, script), start_limit: 1 })
  expect steps[0].submitted == [0, 1, 2, 3] and steps[1].submitted == [6]
  expect steps[1..8].map(s => copy s.started) == [[0], [1], [2], [3], [6], [4], [5]]
}

test "an ordinary operation waits for as long as urgent ones keep coming" {
  script = [Burst { duration: 1 }, Burst { count: 500, every: 1, duration: 1, urgent: true }]
  steps = steps_of(setup_for(1, script))
  expect steps[..500].all(s => s.waiting == 1) and steps[500].submitted == [0]
}

test "of those that complete in the same step, an urgent one gets the ring's free place" {
  script = [Burst { count: 2, duration: 3 }, Burst { at: 1, duration: 2, urgent: true }]
  steps = steps_of(Setup { ..setup_for(4, script), cq_size: 1 })
  expect steps[4].completed == [2, 0, 1] and steps[4].posted == [2] and steps[4].spilled == 2
  expect steps[5..].map(s => copy s.reaped) == [[2], [0], [1]]
}

test "an urgent completion doesn't jump the backlog, even if the ring has room" {
  script = [Burst { count: 4, duration: 1 }, Burst { at: 1, duration: 1, urgent: true }]
  steps = steps_of(Setup { ..setup_for(8, script), cq_size: 2, replay_limit: 1 })
  expect steps[3].completed == [4] and steps[3].spilled == 1 and steps[3].cq_used == 1
  expect steps.flat_map(s => copy s.reaped) == [0, 1, 2, 3, 4]
}

test "an urgent operation takes its whole time in flight" {
  script = [Burst { duration: 3, urgent: true }, Burst { duration: 2 }]
  expect steps_of(setup_for(2, script))[3..5].map(s => copy s.completed) == [[1], [0]]
}

test "every trace keeps the spec's four rules" (drawn: Drawn) {
  setup = drawn.setup()
  steps = steps_of(setup)
  for step in steps {
    expect (step.sq_tail -% step.sq_head) == step.sq_used and step.sq_used <= setup.sq_size
    expect (step.cq_tail -% step.cq_head) == step.cq_used and step.cq_used <= setup.cq_size
  }

  posted = steps.flat_map(s => copy s.posted)
  expect posted == steps.flat_map(s => copy s.completed)
  expect posted.sorted() == List.filled_by(setup.script.sum(burst => burst.count), i => i)
  expect steps.flat_map(s => copy s.reaped) == posted
}

// A slow model, which follows README.md's words with plain lists and counts that never wrap.
fn model_trace(setup: Setup) -> List<Step> {
  var durations = List<Int>(), is_urgent = List<Bool>(), steps = List<Step>()
  var waiting = List<Size>(), sq = List<Size>(), cq = List<Size>(), backlog = List<Size>()
  var running = List<(Size, Int)>()  // Each operation, with the steps that it has left.
  var start_count = 0, reap_count = 0
  while reap_count < setup.script.sum(burst => burst.count) {
    now = steps.size
    reaped = take_front(
      edit cq,
      if now % setup.reap_every == 0 { setup.reap_limit else cq.size } else { 0 },
    )
    reap_count += reaped.size

    var posted =
      take_front(edit backlog, min(setup.cq_size - cq.size, setup.replay_limit else backlog.size))
    replayed = posted.size
    cq.extend(posted)

    for edit entry in running { entry.1 -= 1 }
    completed = urgent_first(running.filter(entry => entry.1 == 0).map(entry => entry.0), is_urgent)
    running.retain(entry => entry.1 > 0)
    var spilling = copy completed
    direct = take_front(edit spilling, if backlog.is_empty() { setup.cq_size - cq.size } else { 0 })
    posted.extend(direct)
    cq.extend(direct)
    backlog.extend(spilling)

    started = take_front(edit sq, setup.start_limit else sq.size)
    start_count += started.size
    for operation in started { running.push((operation, durations[operation])) }

    for burst in setup.script {
      for i in 0..burst.count {
        if burst.at + i * burst.every != now { continue }
        waiting.push(durations.size)
        durations.push(burst.duration)
        is_urgent.push(burst.urgent)
      }
    }

    waiting = urgent_first(waiting, is_urgent)
    submitted = take_front(edit waiting, setup.sq_size - sq.size)
    sq.extend(submitted)

    first = Int(setup.first_index)
    steps.push(Step {
      step: now,
      submitted,
      started,
      completed,
      posted,
      reaped,
      spilled: spilling.size,
      replayed,
      waiting: waiting.size,
      sq_head: u32((first + start_count) % 4_294_967_296),
      sq_tail: u32((first + start_count + sq.size) % 4_294_967_296),
      sq_used: sq.size,
      in_flight: running.size,
      cq_head: u32((first + reap_count) % 4_294_967_296),
      cq_tail: u32((first + reap_count + cq.size) % 4_294_967_296),
      cq_used: cq.size,
      backlog: backlog.size,
    })
  }

  steps
}

fn urgent_first(operations: [Size], is_urgent: [Bool]) -> List<Size> {
  operations.filter(it => is_urgent[it]).sorted()
    + operations.filter(it => not is_urgent[it]).sorted()
}

fn take_front(edit queue: List<Size>, most: Int) -> List<Size> {
  rest = queue.split_off(min(most, queue.size))
  replace(edit queue, rest)
}

test "every trace matches the model's" (drawn: Drawn) {
  expect steps_of(drawn.setup()) == model_trace(drawn.setup())
}
