// What has to be true of a trace. These rules look only at a setup and its rows, as someone who
// downloaded them could. All that they share with the simulation that they judge is `plan_of`,
// which numbers a script's operations.
import ./plan { plan_of, Planned }
import ./ring { Operation }
import ./setup { Setup }
import ./step { Step }

// The operations that some rows have listed under each stage, in order.
pub spec data History {
  submitted: List<Operation>,
  started: List<Operation>,
  completed: List<Operation>,
  posted: List<Operation>,
  reaped: List<Operation>,
}

pub spec fn History.with_row(self, row: Step) -> History {
  History {
    submitted: @submitted + row.submitted,
    started: @started + row.started,
    completed: @completed + row.completed,
    posted: @posted + row.posted,
    reaped: @reaped + row.reaped,
  }
}

// Nothing reaches a stage twice, or before it has passed the earlier ones. Once they're submitted,
// operations may only overtake each other in flight.
pub spec fn History.is_in_order(self) -> Bool {
  (every operation: Operation { @submitted.count_of(operation) <= 1 })
    and @started.is_prefix_of(@submitted)
    and (every operation: Operation {
      @completed.count_of(operation) <= @started.count_of(operation)
    })
    and @posted.is_prefix_of(@completed)  // Rule 2
    and @reaped.is_prefix_of(@posted)     // Rule 4
}

pub spec fn index_after(setup: Setup, moves: Int) -> Int {
  (Int(setup.first_index) + moves) % (1 << 32)
}

// Rule 1. A tail has moved once for each entry that was added, and a head once for each that was
// taken. `history` includes the row.
pub spec fn shows_the_rings(row: Step, setup: Setup, history: History) -> Bool {
  row.sq_tail == index_after(setup, history.submitted.size)
    and row.sq_head == index_after(setup, history.started.size)
    and row.sq_used == history.submitted.size - history.started.size
    and row.sq_used == (row.sq_tail -% row.sq_head)
    and row.sq_used <= setup.sq_size
    and row.cq_tail == index_after(setup, history.posted.size)
    and row.cq_head == index_after(setup, history.reaped.size)
    and row.cq_used == history.posted.size - history.reaped.size
    and row.cq_used == (row.cq_tail -% row.cq_head)
    and row.cq_used <= setup.cq_size
}

// Rule 2. A row posts the backlog's oldest entries, and then its own completions that didn't spill.
// `earlier` doesn't include the row.
pub spec fn shows_the_backlog(row: Step, setup: Setup, earlier: History) -> Bool {
  backlog = earlier.completed.size - earlier.posted.size
  unspilled = row.completed.size - row.spilled
  0 <= row.replayed <= backlog
    and 0 <= row.spilled <= row.completed.size
    and row.backlog == backlog - row.replayed + row.spilled
    and row.posted
      == earlier.completed[earlier.posted.size..][..row.replayed] + row.completed[..unspilled]
    // A new completion is posted only if the backlog has emptied, and spills only if it has to.
    and (unspilled == 0 or row.replayed == backlog)
    and (row.spilled == 0 or row.replayed < backlog or row.cq_used == setup.cq_size)
}

// Urgent operations go before ordinary ones, and each kind goes lowest number first.
pub spec fn goes_before(a: Int, b: Int, plan: [Planned]) -> Bool {
  0 <= a < plan.size
    and 0 <= b < plan.size
    and if plan[a].urgent == plan[b].urgent { a < b } else { plan[a].urgent }
}

pub spec fn take_turns(operations: [Operation], plan: [Planned]) -> Bool {
  every i in 0..operations.size {
    every j in 0..i { goes_before(operations[j], operations[i], plan) }
  }
}

spec fn is_due(operation: Int, step: Int, plan: [Planned]) -> Bool {
  0 <= operation < plan.size and plan[operation].due <= step
}

// A step submits operations that are due, in their turns. One is left waiting only if the ring is
// full and those all go before it. `so_far` includes this step's.
pub spec fn submits_in_turn(
  submitted: [Operation],
  so_far: [Operation],
  step: Int,
  sq_size: Int,
  sq_used: Int,
  plan: [Planned],
) -> Bool {
  opaque

  take_turns(submitted, plan)
    and (every operation in submitted { is_due(operation, step, plan) })
    and every left: Operation {
      if is_due(left, step, plan) and so_far.count_of(left) == 0 {
        sq_used == sq_size and every operation in submitted { goes_before(operation, left, plan) }
      }
    }
}

// Rule 10. If a step submits an ordinary operation, no urgent one that's due is left unsubmitted.
pub spec fn leaves_no_urgent_behind(
  submitted: [Operation],
  so_far: [Operation],
  step: Int,
  plan: [Planned],
) -> Bool {
  opaque

  (every operation in submitted { operation < plan.size and plan[operation].urgent })
    or every operation: Operation {
      if is_due(operation, step, plan) and plan[operation].urgent { so_far.count_of(operation) > 0 }
    }
}

// `history` includes the row.
pub spec fn shows_urgency(row: Step, setup: Setup, history: History) -> Bool {
  plan = plan_of(setup.script)
  submits_in_turn(row.submitted, history.submitted, row.step, setup.sq_size, row.sq_used, plan)
    and leaves_no_urgent_behind(row.submitted, history.submitted, row.step, plan)
    and take_turns(row.completed, plan)
}

// Whether a row may come after rows that have this history.
pub spec fn may_follow(row: Step, setup: Setup, earlier: History) -> Bool {
  history = earlier.with_row(row)
  history.is_in_order()
    and shows_the_rings(row, setup, history)
    and shows_the_backlog(row, setup, earlier)
    and shows_urgency(row, setup, history)
    and row.in_flight == history.started.size - history.completed.size
}

// Rule 3. The consumer has seen each of the script's operations exactly once, and nothing else.
pub spec fn History.is_complete(self, setup: Setup) -> Bool {
  count = setup.script.sum(burst => burst.count)
  @submitted.size == count
    and @started == @submitted
    and @posted == @completed
    and @reaped == @posted
    and every operation: Operation {
      @completed.count_of(operation) == if operation < count { 1 } else { 0 }
    }
}

// Whether these rows, numbered from `number`, may be the end of a trace with that earlier history.
pub spec fn ends_a_trace(rows: [Step], setup: Setup, earlier: History, number: Int) -> Bool {
  row = rows.first() else return earlier.is_complete(setup)
  row.step == number
    and not earlier.is_complete(setup)
    and may_follow(row, setup, earlier)
    and ends_a_trace(rows[1..], setup, earlier.with_row(row), number + 1)
}

// Whether the rows keep rules 1 to 4 and 10, with none left out and none added after the last reap.
pub spec fn is_whole_trace(rows: [Step], setup: Setup) -> Bool {
  nothing = History { submitted: [], started: [], completed: [], posted: [], reaped: [] }
  ends_a_trace(rows, setup, nothing, 0)
}
