// Simulates new runs on a fixed set of workers, at which members take turns.
import cores
import error
import tasks
import server/http
import server/work_queue
import ./setup { Setup }
import ./summary { Outcome, summarize, TooLong }

const worker_count = 4
pub const max_waiting = 1_024

// A job's result is none if its run would take too many steps.
pub locked port Simulations = work_queue.Queue<Setup, Outcome?>

pub fn start(
  edit router: http.Router<Text>,
  work: concurrent fn(Setup) -> Outcome? fails error.Error,
) {
  from work

  router.background(() => {
    tasks.each_index(worker_count, _ => work_queue.worker(Simulations, work))
  })
}

// Waits for the caller's turn, and then for the result.
pub fn simulate_in_turn(setup: Setup) -> Outcome? { work_queue.call(Simulations, setup) }

// A job can't keep its worker for long, since a run's steps and operations are limited.
pub fn simulate(setup: Setup) -> Outcome? {
  outcome = cores.compute(() => summarize(setup)) catch TooLong {} { return none }
  some(outcome else fail error.unavailable("the simulation was canceled"))
}
