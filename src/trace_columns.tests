import json
import ./samples { Drawn, operations_in }
import ./simulation { Simulation }

expect listed([]) == ""
expect listed([4, 7, 8, 9, 3, 2]) == "#4 #7..9 #3 #2"

test "each cell says what the JSON field of its name does" (drawn: Drawn) {
  var simulation = Simulation(drawn.setup())
  while simulation.next() is some(step) {
    var fields = json.object()
    for column in Column.all {
      cell = column.cell(step)
      fields = match cell.to_int() {
        some(number) => fields.put(column.name, number)
        none => fields.put(column.name, operations_in(cell))
      }
    }

    expect fields.finish() == json.encode(step)
  }
}
