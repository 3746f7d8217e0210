import ./samples { run_named }

test "a line rises and falls with the backlog, and fills the plot" {
  expect of_runs([run_named("small")])
    .text()
    .contains(
      "M52.0 176.0V176.0H89.8V176.0H127.6V10.0H165.3V10.0H203.1V93.0H240.9V93.0H278.7"
        + "V176.0H316.4V176.0H354.2V176.0H392.0'"
    )
}
