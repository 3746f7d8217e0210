// The pages on which a member looks at their runs.
import markup
import server/http { Request, Response, SignedIn }
import server/verbs { Verbs }
import ./layout
import ./runs { Overview }

pub fn add_routes(edit router: http.Router<Text>) { router.read("GET /", home) }

fn home(caller: SignedIn<Text>, request: Request) -> Response {
  layout.member_page("Your runs", run_table(runs.all(caller, request)))
}

fn run_table(overviews: [Overview]) -> Html {
  if overviews.is_empty() { return "<p>You have no runs yet.</p>" }

  rows = overviews.map(run_row)
  """
    <table>
    <tr><th>Run</th><th>Operations</th><th>Steps</th><th>Spilled</th><th>Peak backlog</th>
    <th>Mean latency</th></tr>
    {rows}
    </table>
    """
}

fn run_row(run: Overview) -> Html {
  summary = run.summary
  """
    <tr><td>{run.name}</td>
    <td>{summary.operations}</td><td>{summary.steps}</td><td>{summary.spilled}</td>
    <td>{summary.peak_backlog}</td><td>{summary.latency.total.mean.text()}</td></tr>
    """
}
