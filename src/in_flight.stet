// An operation that has started, and the order in which such operations complete.
import ./plan { Planned }
import ./ring { Operation }
import ./setup { max_operations }

// An urgent operation's rank is its number, and ordinary ones rank after all of those. A separate
// field for urgency would make the simulation's heap slower.
pub data InFlight { completes: Int, rank: Size }

pub fn InFlight.new(operation: Operation, urgent: Bool, completes: Int) -> InFlight {
  require operation < max_operations

  InFlight { completes, rank: if urgent { operation } else { max_operations + operation } }
}

pub fn InFlight.operation(self) -> Operation {
  if @rank < max_operations { @rank } else { @rank - max_operations }
}

pub spec fn InFlight.is_ranked_by(self, plan: [Planned]) -> Bool {
  @operation() < plan.size and plan[@operation()].urgent == (@rank < max_operations)
}

// Urgency only breaks a tie, so nothing in flight is hurried.
pub fn completes_first(a: InFlight, b: InFlight) -> Bool {
  (a.completes, a.rank) < (b.completes, b.rank)
}
