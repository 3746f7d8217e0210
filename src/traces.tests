import ./samples { run_named }

test "a trace that's longer or shorter than its saved summary says isn't passed off as whole" {
  var run = run_named("small"), visited = 0
  play(run, 9, _ => visited += 1)
  expect visited == 9

  run.summary.steps = each(8, 10)
  expect play(run, run.summary.steps, _ => {}) fails error.Error { status: 500, .. }
}
