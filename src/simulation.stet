// Runs a setup one step at a time. It's deterministic, and has to stay so: a run's trace isn't
// stored, but is made again from its setup whenever someone asks for it.
import ./completions { Completions }
import ./in_flight { completes_first, InFlight }
import ./plan { is_by_due, latest_due, plan_of, Planned }
import ./ring { Operation, Ring }
import ./setup { Limit, max_operations, max_steps, Setup }
import ./step { Step }
import ./trace_rules {
  History, index_after, may_follow, shows_the_backlog, shows_the_rings, shows_urgency,
  submits_in_turn, leaves_no_urgent_behind, take_turns, goes_before,
}

// Whether a queue has only operations of one kind that are among the first `due_count`, in order.
spec fn is_queue_of(queue: [Operation], urgent: Bool, due_count: Int, plan: [Planned]) -> Bool {
  (every operation in queue {
    operation < due_count <= plan.size and plan[operation].urgent == urgent
  })
    and every i in 0..queue.size {
      every j in 0..i { queue[j] < queue[i] }
    }
}

// No run gets to this step, so a step's number can't overflow.
pub const out_of_reach = 1 << 62

pub type Simulation {
  pub readonly setup: Setup,
  pub readonly plan: List<Planned>,
  pub readonly now: Int = 0,  // The step that's next.
  due_count: Size = 0,
  urgent_waiting: Deque<Operation> = Deque(),
  ordinary_waiting: Deque<Operation> = Deque(),
  submissions: Ring,
  in_flight: Heap<InFlight> = Heap(),
  pub readonly completions: Completions,

  // Everything that has been submitted and started so far, in order.
  submitted: ProofOnly<List<Operation>> = proof_only([]),
  started: ProofOnly<List<Operation>> = proof_only([]),
}
  claim @submissions.capacity == @setup.sq_size and @completions.ring.capacity == @setup.cq_size
  claim @due_count <= @plan.size <= max_operations
  claim @plan.size == @setup.script.sum(burst => burst.count)
  claim @now >= 0
  claim @plan == plan_of(@setup.script) and is_by_due(@plan)
  claim every operation in 0..@due_count { @plan[operation].due <= @now }
  claim is_queue_of(@urgent_waiting.items(), true, @due_count, @plan)
  claim is_queue_of(@ordinary_waiting.items(), false, @due_count, @plan)

  // Each operation that's due is either waiting or submitted, once, and no other is.
  claim @submitted.size + @urgent_waiting.size + @ordinary_waiting.size == @due_count
  claim every operation: Operation {
    @submitted.count_of(operation)
        + @urgent_waiting.items().count_of(operation)
        + @ordinary_waiting.items().count_of(operation)
      == if operation < @due_count { 1 } else { 0 }
  }

  // Operations start in the order that they were submitted.
  claim @submitted == @started + @submissions.items()

  // Each head has moved once for each entry that was taken.
  claim @submissions.head == index_after(@setup, @started.size)
  claim @completions.ring.head == index_after(@setup, @completions.reaped.size)

  // Each operation that has started is either in flight or completed, once, and no other is.
  claim @in_flight.size == @started.size - @completions.completed.size
  claim every entry in @in_flight.items() { entry.completes <= @now + max_steps }
  claim every operation: Operation {
    @in_flight.items().count(entry => entry.operation() == operation)
        + @completions.completed.count_of(operation)
      == @started.count_of(operation)
  }

  // Nothing in flight is overdue, so those that complete in a step leave the heap by their ranks.
  claim is_heap(@in_flight.items(), completes_first)
  claim every entry in @in_flight.items() { entry.completes >= @now and entry.is_ranked_by(@plan) }

// What the rows so far have listed.
pub spec fn Simulation.history(self) -> History {
  claim result.is_in_order()

  History {
    submitted: @submitted,
    started: @started,
    completed: @completions.completed,
    posted: @completions.posted,
    reaped: @completions.reaped,
  }
}

// How many more times an operation will pass from one stage to the next.
spec fn Simulation.moves_left(self) -> Int {
  claim result >= 0

  5 * @plan.size
    - @submitted.size
    - @started.size
    - @completions.completed.size
    - @completions.posted.size
    - @completions.reaped.size
}

// The most steps that can pass before the next move. The last stage that holds an operation is
// never blocked, and only waits for its time to come.
spec fn Simulation.longest_wait(self) -> Int {
  claim 0 <= result <= latest_due

  if @completions.ring.used() > 0 { return (-@now).floor_mod(@setup.reap_every) }
  if @completions.backlog_depth() > 0 { return 0 }
  if @in_flight.size > 0 { return max(@in_flight.items()[0].completes - @now, 0) }
  if @submissions.used() > 0 or @waiting() > 0 or @due_count == @plan.size { return 0 }
  max(@plan[@due_count].due - @now, 0)
}

// A loose bound, whose only job is to fall with every step.
pub spec fn Simulation.most_steps_left(self) -> Int {
  claim result >= 0

  @moves_left() * (latest_due + 1) + @longest_wait()
}

pub spec fn Simulation.ends_in_time(self) -> Bool { @now + @most_steps_left() < out_of_reach }

pub fn Simulation.new(setup: Setup) -> Simulation {
  claim result.setup == setup and result.plan.size == setup.script.sum(burst => burst.count)
  claim result.completions.completed == [] and result.history().submitted == []
  claim result.now == 0 and result.ends_in_time()
  claim never panics
  claim terminates

  Simulation {
    setup,
    plan: plan_of(setup.script),
    submissions: Ring(setup.sq_size, setup.first_index),
    completions: Completions(setup.cq_size, setup.first_index),
  }
}

// Runs the next step, or returns none once every operation has been reaped. Call it through a
// Playback, which ties the steps to the whole trace.
//
// The stages run from the last to the first. So an entry stays in its ring for at least one step,
// and a step ends with the rings and the backlog at their fullest.
pub fn Simulation.next(edit self) -> Step? {
  require @now < out_of_reach
  claim @setup == old @setup and @plan == old @plan
  claim never panics
  claim terminates

  // No run goes on forever.
  claim result is none or @most_steps_left() < (old self).most_steps_left()

  // Each row lists all that happened in its step, and its numbers agree with those lists.
  claim match result {
    some(step) => @history() == (old self).history().with_row(step)
      and may_follow(step, @setup, (old self).history())
      and step.step == old @now
      and @now == old @now + 1
    none => identical(self, old self)
  }

  // The trace ends as soon as the last operation has been reaped, and no sooner.
  claim (result is none) == (old self).history().is_complete(@setup)

  if @is_finished() { return none }

  reaped = @reap()
  replayed = @replay()
  Completed { operations: completed, posted } = @complete()
  started = @start()
  submitted = @submit()
  @now += 1

  row = Step {
    step: @now - 1,
    submitted,
    started,
    spilled: completed.size - posted.size,
    replayed: replayed.size,
    completed,
    posted: replayed + posted,
    reaped,
    waiting: @waiting(),
    sq_head: @submissions.head,
    sq_tail: @submissions.tail,
    sq_used: @submissions.used(),
    in_flight: @in_flight.size,
    cq_head: @completions.ring.head,
    cq_tail: @completions.ring.tail,
    cq_used: @completions.ring.used(),
    backlog: @completions.backlog_depth(),
  }

  prove @history() == (old self).history().with_row(row)
  prove shows_the_rings(row, @setup, @history())
  prove shows_the_backlog(row, @setup, (old self).history())
  prove shows_urgency(row, @setup, @history())
  row
}

fn Simulation.waiting(self) -> Int { @urgent_waiting.size + @ordinary_waiting.size }

fn Simulation.is_finished(self) -> Bool {
  claim result == @history().is_complete(@setup)

  // An operation that's in flight hasn't completed.
  prove if @completions.completed.size < @started.size { not @history().is_complete(@setup) } by {
    entry = @in_flight.items()[0]
    prove @completions.completed.count_of(entry.operation()) < @started.count_of(entry.operation())
  }

  @due_count == @plan.size
    and @waiting() == 0
    and @submissions.used() == 0
    and @in_flight.is_empty()
    and @completions.backlog_depth() == 0
    and @completions.ring.used() == 0
}

fn allows_more(limit: Limit?, done: Int) -> Bool {
  match limit {
    some(most) => done < most
    none => true
  }
}

fn Simulation.reap(edit self) -> List<Operation> {
  claim @completions.reaped == old @completions.reaped + result
  claim result.is_empty() == (old @completions.ring.used() == 0 or @now % @setup.reap_every != 0)
  claim @completions.posted == old @completions.posted
  claim @completions.completed == old @completions.completed

  var reaped = List<Operation>()
  if @now % @setup.reap_every != 0 { return reaped }
  while allows_more(@setup.reap_limit, reaped.size) {
    decreases @completions.ring.used()

    reaped.push(@completions.reap() else break)
  }

  reaped
}

fn Simulation.replay(edit self) -> List<Operation> {
  claim @completions.posted == old @completions.posted + result
  claim result.is_empty()
    == (old @completions.backlog_depth() == 0 or old @completions.ring.is_full())
  claim @completions.reaped == old @completions.reaped
  claim @completions.completed == old @completions.completed

  var replayed = List<Operation>()
  while allows_more(@setup.replay_limit, replayed.size) {
    decreases @completions.backlog_depth()

    replayed.push(@completions.replay() else break)
  }

  replayed
}

// The operations that completed in a step, and those of them that didn't spill.
data Completed { operations: List<Operation> = [], posted: List<Operation> = [] }

fn Simulation.complete(edit self) -> Completed {
  claim @completions.completed == old @completions.completed + result.operations
  claim @completions.posted == old @completions.posted + result.posted
  claim @completions.reaped == old @completions.reaped
  claim if result.operations.is_empty() {
    @in_flight.items() == (old @in_flight).items()
      and (@in_flight.is_empty() or @in_flight.items()[0].completes > @now)
  }

  claim take_turns(result.operations, @plan)
  claim every entry in @in_flight.items() { entry.completes > @now }
  claim result.posted.is_prefix_of(result.operations)
  claim result.posted.size
    == if old @completions.backlog_depth() > 0 {
      0
    } else {
      min(result.operations.size, @setup.cq_size - old @completions.ring.used())
    }

  var completed = Completed {}
  while @in_flight.peek() is some(first) and first.completes <= @now {
    invariant is_heap(@in_flight.items(), completes_first)
    invariant every earlier in completed.operations {
      every entry in @in_flight.items() {
        if entry.completes <= @now { goes_before(earlier, entry.operation(), @plan) }
      }
    }

    proof heap_root_is_minimum(@in_flight.items(), completes_first)
    spec before = @in_flight.items()
    done = (@in_flight.pop(completes_first) else panic("the heap has a first entry")).operation()

    // It was only in flight once, so it doesn't tie with any that are left.
    prove @started.count_of(done) <= 1 by { prove @submitted.count_of(done) <= 1 }
    prove before.count(entry => entry.operation() == done)
      == @in_flight.items().count(entry => entry.operation() == done) + 1

    completed.operations.push(done)
    if @completions.complete(done) is :posted { completed.posted.push(done) }
  }

  completed
}

fn Simulation.start(edit self) -> List<Operation> {
  require @now < out_of_reach
  proved require every entry in @in_flight.items() { entry.completes > @now }
  claim every entry in @in_flight.items() { entry.completes > @now }
  claim @started == old @started + result
  claim result.is_empty() == (old @submissions.used() == 0)
  claim if result.is_empty() { @in_flight.items() == (old @in_flight).items() }

  var started = List<Operation>()
  while allows_more(@setup.start_limit, started.size) {
    operation = @submissions.pop() else break
    Planned { duration, urgent, .. } = @plan[operation]
    @in_flight.push(InFlight(operation, urgent, completes: @now + duration), completes_first)
    @started = proof_only(@started + [operation])
    started.push(operation)
  }

  started
}

// An operation that's due waits for room in the submission ring, in order among those of its kind.
// Ordinary ones only get the room that urgent ones leave.
fn Simulation.submit(edit self) -> List<Operation> {
  claim @submitted == old @submitted + result
  claim submits_in_turn(result, @submitted, @now, @setup.sq_size, @submissions.used(), @plan)
  claim leaves_no_urgent_behind(result, @submitted, @now, @plan)
  claim if result.is_empty() {
    @submissions.is_full()
      or (@waiting() == 0 and (@due_count == @plan.size or @plan[@due_count].due > @now))
  }

  while @due_count < @plan.size and @plan[@due_count].due <= @now {
    edit queue = if @plan[@due_count].urgent { @urgent_waiting } else { @ordinary_waiting }
    queue.push_back(@due_count)
    @due_count += 1
  }

  var submitted = List<Operation>()
  while @waiting() > 0 and not @submissions.is_full() {
    invariant take_turns(submitted, @plan)
    invariant every sent in submitted { sent < @due_count }
    invariant every sent in submitted {
      every left in @urgent_waiting.items() { goes_before(sent, left, @plan) }
    }

    invariant every sent in submitted {
      every left in @ordinary_waiting.items() { goes_before(sent, left, @plan) }
    }

    operation =
      @urgent_waiting.pop_front() else @ordinary_waiting.pop_front() else panic("one is waiting")
    @submissions.push(operation)
    @submitted = proof_only(@submitted + [operation])
    submitted.push(operation)
  }

  submitted
}
