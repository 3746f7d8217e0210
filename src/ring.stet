// A ring of operations, which are added at its tail and taken from its head.
import ./setup { Capacity }

// An operation's number. They count from 0, in the order that the operations fall due.
pub type Operation = Size

// As in a real ring, the two indices alone decide whether it's full or empty.
pub type Ring {
  pub readonly capacity: Capacity,
  pub readonly head: u32,
  pub readonly tail: u32,
  entries: Deque<Operation>,
}
  claim (@tail -% @head) <= @capacity
  claim (@tail -% @head) == @entries.items().size

pub fn Ring.new(capacity: Capacity, first_index: u32) -> Ring {
  claim result.items() == [] and result.capacity == capacity
  claim result.head == first_index and result.tail == first_index

  Ring { capacity, head: first_index, tail: first_index, entries: Deque() }
}

// The entries, oldest first.
pub spec fn Ring.items(self) -> [Operation] { @entries.items() }

pub fn Ring.used(self) -> Int {
  claim result == @items().size

  @tail -% @head
}

pub fn Ring.is_full(self) -> Bool {
  claim result == (@items().size == @capacity)

  @used() == @capacity
}

pub fn Ring.push(edit self, operation: Operation) {
  require not @is_full()
  claim @items() == old @items() + [operation]
  claim @tail == (Int(old @tail) + 1) % (1 << 32)
  claim @head == old @head and @capacity == old @capacity

  @entries.push_back(operation)
  @tail = @tail +% 1
}

pub fn Ring.pop(edit self) -> Operation? {
  claim match result {
    some(oldest) =>
      old @items() == [oldest] + @items() and @head == (Int(old @head) + 1) % (1 << 32)
    none => old @items() == [] and identical(self, old self)
  }

  claim @tail == old @tail and @capacity == old @capacity

  if @head == @tail { return none }
  @head = @head +% 1
  @entries.pop_front()
}
