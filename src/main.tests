// Runs the real server on a simulated network, disk and clock, for the tests in src/scenes. Each
// file there has one subject, and what they share is in src/scenes/helpers.
import tasks
import server/scenarios

pub fn with_server(scenario: fn()) { scenarios.run(main, scenario) }

// A scene's computations take no time, so a queue would never form. Here each takes a second.
fn slow_main() -> u8 {
  serve(setup => {
    _ = tasks.sleep(1s)
    workers.simulate(setup)
  }) catch _ {
    return 1
  }

  0
}

pub fn with_slow_server(scenario: fn()) { scenarios.run(slow_main, scenario) }
