// The part of a run's page that shows its trace, some steps at a time.
import error
import markup
import server/http { SignedIn }
import ./setup { Steps }
import ./state { Run }
import ./step { Step }
import ./trace_columns { Column }
import ./traces

const steps_per_page = 200

pub fn section(caller: SignedIn<Text>, id: Str, run: Run, from: Steps) -> Html {
  if from >= run.summary.steps { fail error.not_found("the run doesn't have that step") }
  end = min(from + steps_per_page, run.summary.steps)

  var rows = List<Html>()
  traces.each_step(caller, run, end, step => if step.step >= from { rows.push(row_for(step)) })

  var headings = List<Html>()
  for column in Column.all { headings.push("<th>{column.name.replace("_", " ")}</th>") }

  earlier: Html = if from > 0 { link(id, max(from - steps_per_page, 0), "Earlier") } else { "" }
  later: Html = if end < run.summary.steps { link(id, end, "Later") } else { "" }
  """
    <h2 id="trace">Trace</h2>
    <p>These are steps {from} to {end - 1} of {run.summary.steps}. Shaded ones end with a backlog.
    Get them all as <a href="/api/runs/{id}/trace.csv">CSV</a> or <a href="/api/runs/{id}/trace">JSON</a>.</p>
    <form action="/runs/{id}#trace">
      <input type="number" name="from" aria-label="Step" value="{from}" min="0" max="{run.summary.steps - 1}" required>
      <button>Go to step</button> {earlier} {later}
    </form>
    <div class="trace"><table><thead><tr>{headings}</tr></thead>{rows}</table></div>
    """
}

fn link(id: Str, from: Int, text: Str) -> Html {
  "<a href='/runs/{id}?from={from}#trace'>{text}</a>"
}

fn row_for(step: Step) -> Html {
  var cells = List<Html>()
  for column in Column.all { cells.push("<td>{column.cell(step)}</td>") }

  if step.backlog > 0 { "<tr class='backlog'>{cells}</tr>" } else { "<tr>{cells}</tr>" }
}
