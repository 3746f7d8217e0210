// The completion ring, and the backlog that it spills to when it's full.
import ./ring { Operation, Ring }
import ./setup { Capacity }

pub type Completions {
  pub readonly ring: Ring,
  backlog: Deque<Operation> = Deque(),

  // Everything that has completed, been posted and been reaped so far, each in its own order.
  pub readonly completed: ProofOnly<List<Operation>> = proof_only([]),
  pub readonly posted: ProofOnly<List<Operation>> = proof_only([]),
  pub readonly reaped: ProofOnly<List<Operation>> = proof_only([]),
}
  // Nothing jumps the backlog: completions are posted in the order that they happened.
  claim @completed == @posted + @backlog.items()

  // The consumer sees completions in the order they were posted.
  claim @posted == @reaped + @ring.items()

pub fn Completions.new(capacity: Capacity, first_index: u32) -> Completions {
  claim result.completed == [] and result.ring.capacity == capacity

  Completions { ring: Ring(capacity, first_index) }
}

pub fn Completions.backlog_depth(self) -> Int {
  claim result == @completed.size - @posted.size

  @backlog.size
}

pub type Placement = posted | spilled

// Posts a new completion, or spills it to the backlog. Room in the ring isn't enough for it to be
// posted, since older completions may still be waiting for that room.
pub fn Completions.complete(edit self, operation: Operation) -> Placement {
  claim (result is :posted) == (old @backlog_depth() == 0 and not old @ring.is_full())
  claim @completed == old @completed + [operation]
  claim @posted == if result is :posted { old @posted + [operation] } else { old @posted }
  claim @reaped == old @reaped and @ring.capacity == old @ring.capacity

  @completed = proof_only(@completed + [operation])
  if not @backlog.is_empty() or @ring.is_full() {
    @backlog.push_back(operation)
    return :spilled
  }

  @ring.push(operation)
  @posted = proof_only(@posted + [operation])
  :posted
}

// Posts the backlog's oldest entry, and returns it. Returns none if there's no entry, or no room.
pub fn Completions.replay(edit self) -> Operation? {
  claim (result is none) == (old @backlog_depth() == 0 or old @ring.is_full())
  claim match result {
    some(oldest) => oldest == (old @backlog).items()[0] and @posted == old @posted + [oldest]
    none => identical(self, old self)
  }

  claim @completed == old @completed
  claim @reaped == old @reaped and @ring.capacity == old @ring.capacity

  if @ring.is_full() { return none }
  oldest = try @backlog.pop_front()
  @ring.push(oldest)
  @posted = proof_only(@posted + [oldest])
  oldest
}

// Gives the consumer the ring's oldest entry. It never sees into the backlog.
pub fn Completions.reap(edit self) -> Operation? {
  claim (result is none) == (old @ring.used() == 0)
  claim match result {
    some(oldest) => @reaped == old @reaped + [oldest]
    none => identical(self, old self)
  }

  claim @completed == old @completed and @posted == old @posted
  claim @ring.capacity == old @ring.capacity

  oldest = try @ring.pop()
  @reaped = proof_only(@reaped + [oldest])
  oldest
}
