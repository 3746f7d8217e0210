test "a new completion goes behind the backlog, even when the ring has room" {
  var completions = Completions(1, 0)
  expect completions.complete(7) is :posted
  expect completions.complete(3) is :spilled
  expect completions.replay() is none

  expect completions.reap() == 7 and completions.reap() is none
  expect completions.complete(5) is :spilled
  expect completions.backlog_depth() == 2

  for operation in [3, 5] {
    expect completions.replay() == operation and completions.reap() == operation
  }

  expect completions.replay() is none and completions.complete(1) is :posted
}
