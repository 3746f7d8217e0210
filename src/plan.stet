// Numbers a script's operations, and says when each falls due.
import ./setup { Burst, max_operations, max_steps, PositiveSteps, Script }

// No script has an operation fall due after this step.
pub const latest_due = max_steps * max_operations

pub data Planned { due: Int where 0 <= it <= latest_due, duration: PositiveSteps, urgent: Bool }

pub spec fn is_by_due(plan: [Planned]) -> Bool {
  every i in 0..plan.size {
    every j in 0..i { plan[j].due <= plan[i].due }
  }
}

spec fn urgent_count(bursts: [Burst]) -> Int {
  bursts.sum(burst => if burst.urgent { burst.count } else { 0 })
}

// Lists a script's operations by their numbers. Those that are due together keep the script's
// order.
pub fn plan_of(script: Script) -> List<Planned> {
  claim result.size == script.sum(burst => burst.count)
  claim result.count(planned => planned.urgent) == urgent_count(script)
  claim is_by_due(result)
  claim never panics
  claim terminates

  var plan = List<Planned>()
  for at, burst in script {
    invariant plan.count(planned => planned.urgent) == urgent_count(script[..at])

    for i in 0..burst.count {
      invariant plan.count(planned => planned.urgent)
        == urgent_count(script[..at]) + if burst.urgent { i } else { 0 }

      // `i` and `every` have 32 bits, and their product may not fit in that.
      due = burst.at + Int(i) * burst.every
      plan.push(Planned { due, duration: burst.duration, urgent: burst.urgent })
    }
  }

  plan.sort_by_int(planned => planned.due)
  plan
}
