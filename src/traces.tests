import ./samples { Drawn, operations_in, run_named }
import ./simulation { Simulation }

expect listed([]) == ""
expect listed([4, 7, 8, 9, 3, 2]) == "#4 #7..9 #3 #2"

test "a cell is filled to its last character, and no further" {
  full = "#1 ".repeat(10_921) + "#234"
  var text = copy full
  expect full.size == 32_767 and take_what_fits(edit text) == full and text == ""

  text = "{full} #5"
  expect take_what_fits(edit text) == full and text == "#5"

  text = "{full}5"
  expect take_what_fits(edit text) == full.trim_suffix(" #234") and text == "#2345"
}

test "each cell says what the JSON field of its name does" (drawn: Drawn) {
  var simulation = Simulation(drawn.setup())
  while simulation.next() is some(step) {
    var fields = json.object()
    for column in Column.all {
      cell = column.cell(step)
      fields = match cell.to_int() {
        some(number) => fields.put(column.name, number)
        none => fields.put(column.name, operations_in(cell))
      }
    }

    expect fields.finish() == json.encode(step)
  }
}

test "a trace that's longer or shorter than its saved summary says isn't passed off as whole" {
  var run = run_named("small"), visited = 0
  play(run, 9, _ => visited += 1)
  expect visited == 9

  run.summary.steps = each(8, 10)
  expect play(run, run.summary.steps, _ => {}) fails error.Error { status: 500, .. }
}
