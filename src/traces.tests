import ./samples { Drawn, run_named }
import ./simulation { Simulation }

expect listed([]) == ""
expect listed([4, 7, 8, 9, 3, 2]) == "#4 #7..9 #3 #2"

fn read_listed(cell: Str) -> List<Int> {
  var operations = List<Int>()
  for word in cell.words() {
    (first, last) = word.trim_prefix("#").cut_text("..")
    for operation in number_in(first)..=number_in(last else first) { operations.push(operation) }
  }

  operations
}

fn number_in(text: Str) -> Int { text.to_int() else panic("it's a number") }

test "each cell says what the JSON field of its name does" (drawn: Drawn) {
  var simulation = Simulation(drawn.setup())
  while simulation.next() is some(step) {
    var fields = json.object()
    for column in Column.all {
      cell = column.cell(step)
      fields = match cell.to_int() {
        some(number) => fields.put(column.name, number)
        none => fields.put(column.name, read_listed(cell))
      }
    }

    expect fields.finish() == json.encode(step)
  }
}

test "a trace that's longer or shorter than its saved summary says isn't passed off as whole" {
  var run = run_named("small"), visited = 0
  play(run, 9, _ => visited += 1)
  expect visited == 9

  run.summary.steps = each(8, 10)
  expect play(run, run.summary.steps, _ => {}) fails error.Error { status: 500, .. }
}
