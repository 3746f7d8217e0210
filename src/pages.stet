// The pages on which a member makes and looks at their runs.
import markup
import server/http { Request, Response, SignedIn }
import server/verbs { Verbs }
import ./charts
import ./forms
import ./layout
import ./measures { Measure, Statistic }
import ./runs { Overview }
import ./setup { Steps }
import ./setup_form { SetupForm }
import ./summary { Summary }
import ./sweep_form
import ./sweep_pages
import ./sweeps
import ./trace_table

pub fn add_routes(edit router: http.Router<Text>) {
  router.read("GET /", home)
  router.write("POST /runs", create)
  router.read("GET /runs/:id", show)
  router.write("POST /runs/:id/delete", delete)
}

fn home(caller: SignedIn<Text>, request: Request) -> Response {
  layout.member_page(
    "Your runs",
    """
      {run_table(runs.all(caller, request))}
      <h2>Your sweeps</h2>
      {sweep_pages.list(sweeps.all(caller, request))}
      <h2>New run</h2>
      {SetupForm(setup_form.example).html()}
      """,
  )
}

fn run_table(overviews: [Overview]) -> Html {
  if overviews.is_empty() { return "<p>You have no runs yet.</p>" }

  rows = overviews.map(run_row)
  """
    <form action="/compare">
    <table>
    <tr><th>Run</th><th>Operations</th><th>Steps</th><th>Spilled</th><th>Peak backlog</th>
    <th>Mean latency</th><td></td></tr>
    {rows}
    </table>
    <button>Compare the checked runs</button>
    </form>
    """
}

// A name may be blank or invisible, so it can't be the only link to its run.
fn run_row(run: Overview) -> Html {
  summary = run.summary
  """
    <tr><td><input type="checkbox" name="run" value="{run.id}" aria-label="Compare {run.name}">
    <a href="/runs/{run.id}">{run.name}</a></td>
    <td>{summary.operations}</td><td>{summary.steps}</td><td>{summary.spilled}</td>
    <td>{summary.peak_backlog}</td><td>{summary.latency.total.mean.text()}</td>
    <td><a href="/runs/{run.id}">Open</a></td></tr>
    """
}

fn create(caller: SignedIn<Text>, request: Request, form: SetupForm) -> Response {
  forms.act_or_ask_again(
    "New run",
    () => form.html(),
    () => runs.add(caller, request, form.read(), run => http.redirect("/runs/{run.id}")),
  )
}

data Position is http.Query { from: Steps = 0 }

fn show(caller: SignedIn<Text>, request: Request, id: Str, position: Position) -> Response {
  run = runs.find(caller, request, id)
  layout.member_page(run.setup.name, """
    {charts.of_runs([run])}
      <div class="figures">
    {measure_table("Setup", measures.of_setup(run.setup))}
    {measure_table("Result", measures.of_summary(run.summary))}
    {latency_table(run.summary)}
    </div>
    {trace_table.section(caller, id, run, position.from)}
    <h2>Change it and run again</h2>
    {SetupForm(run.setup).html()}
    <h2>Sweep it to find the settings that meet a goal</h2>
    {sweep_form.example.html(id)}
    <hr>
    <form method="post" action="/runs/{id}/delete"><button>Delete this run</button></form>
    """)
}

fn measure_table(title: Str, rows: [Measure]) -> Html {
  shown = rows.map(row => layout.table_row(row.label, [row.value]))
  "<table><tr><th colspan='2'>{title}</th></tr>{shown}</table>"
}

fn latency_table(summary: Summary) -> Html {
  labels = Statistic.all.map<Text>(statistic => statistic.name)
  rows = measures.stages_as_shown.map(stage => {
    latency = stage.latency_in(summary)
    layout.table_row(stage.label, Statistic.all.map(statistic => statistic.text_in(latency)))
  })

  "<table>{layout.table_heading("Latency, in steps", labels)}{rows}</table>"
}

fn delete(caller: SignedIn<Text>, request: Request, id: Str) -> Response {
  runs.remove(caller, request, id, http.redirect("/"))
}
