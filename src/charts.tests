import ./samples { Drawn, run_named, run_of, steps_of }
import ./trace_columns { Column }

test "a line rises and falls with the backlog, and fills the plot" {
  expect of_runs([run_named("small")])
    .text()
    .contains(
      "M52.0 176.0V176.0H89.8V176.0H127.6V10.0H165.3V10.0H203.1V93.0H240.9V93.0H278.7"
        + "V176.0H316.4V176.0H354.2V176.0H392.0'"
    )
}

// The numbers in a path, which after its start are a height and the end of that stair, by turns.
fn stairs_in(path: Str) -> List<F64> {
  drawing = path.cut('\'').0.replace("V", ",").replace("H", ",")
  drawing.split(',').list()[1..].map(number => number.to_float() else panic("it's a number"))
}

// The runs have several hundred steps, so that a point stands for more than one.
test "each chart follows its own level through each run's trace" (drawn: [Drawn; 2]) {
  runs = drawn.map(one => run_of(one.setup_times(12)))
  traces = runs.map(run => steps_of(run.setup))
  (title, level_of) = each(
    ("Submission ring", Column.sq_used),
    ("Completion ring", Column.cq_used),
    ("Backlog", Column.backlog),
  )

  levels =
    traces.map(steps => steps.map(step => level_of.cell(step).to_int() else panic("a level")))
  longest = max(traces[0].size, traces[1].size)
  highest = (levels[0] + levels[1] + [1]).max() else panic("it has a 1")

  figures = of_runs(runs).text()
  figure =
    (figures.cut_text("<figcaption>{title}<").1 else panic("it's drawn")).cut_text("</svg>").0
  expect figure.contains(">{highest}</text>") and figure.contains(">{longest}</text>")

  paths = figure.split_text("<path d='").list()[1..]
  expect paths.size == 2
  for position, path in paths {
    expect path.contains(color(position))
    var expected = List<F64>(), end = 0
    for span in levels[position].chunks(runs[position].profile.span) {
      end += span.size
      expected.push(176.0 - 166.0 * F64(span.max() else panic("it has steps")) / F64(highest))
      expected.push(52.0 + 340.0 * F64(end) / F64(longest))
    }

    // A path's numbers are rounded to one place.
    stairs = stairs_in(path)
    expect stairs.size == expected.size
    for i, number in stairs { expect (number - expected[i]).abs() < 0.051 }
  }
}
