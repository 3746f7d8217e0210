// The pages on which a member makes and looks at their sweeps.
import error
import markup
import server/http { Request, Response, SignedIn }
import server/verbs { Verbs }
import ./forms
import ./goal { Figure, Goal }
import ./layout
import ./runs
import ./setup { setting_text }
import ./setup_form { SetupForm }
import ./sweep { Result, Sweep }
import ./sweep_form { SweepForm }
import ./sweeps { Overview }
import ./vary { combinations, Axis, Setting }

pub fn add_routes(edit router: http.Router<Text>) {
  router.with(sweeps.untimed, group => group.write("POST /runs/:id/sweeps", create))
  router.read("GET /sweeps/:id", show)
  router.read("GET /sweeps/:id/results/:position", offer_run)
  router.write("POST /sweeps/:id/delete", delete)
}

pub fn list(overviews: [Overview]) -> Html {
  if overviews.is_empty() {
    return "<p>You have no sweeps yet. Start one from a run's page.</p>"
  }

  "<table><tr><th>Sweep</th><th>Made</th><td></td></tr>{overviews.map(list_row)}</table>"
}

// A name may be blank or invisible, so it can't be the only link to its sweep.
fn list_row(sweep: Overview) -> Html {
  """
    <tr><td><a href="/sweeps/{sweep.id}">{sweep.name}</a></td><td>{sweep.created_at}</td>
    <td><a href="/sweeps/{sweep.id}">Open</a></td></tr>
    """
}

fn create(caller: SignedIn<Text>, request: Request, id: Str, form: SweepForm) -> Response {
  setup = runs.find(caller, request, id).setup
  forms.act_or_ask_again(
    "New sweep",
    () => form.html(id),
    () => {
      sweeps.add(caller, request, form.read(setup), sweep_id => http.redirect("/sweeps/{sweep_id}"))
    },
  )
}

fn show(caller: SignedIn<Text>, request: Request, id: Str) -> Response {
  sweep = sweeps.find(caller, request, id)
  layout.member_page(sweep.question.setup.name, """
    <p>{goal_in_words(sweep.question.bounds())}</p>
    <p><strong>{best_in_words(sweep)}</strong></p>
    {grid(id, sweep)}
    <p>Latencies are in steps. Choose a cell to run its setup and see the trace, or get every number
    as <a href="/api/sweeps/{id}/results.csv">CSV</a>.</p>
    <hr>
    <form method="post" action="/sweeps/{id}/delete"><button>Delete this sweep</button></form>
    """)
}

fn goal_in_words(goal: Goal) -> Text {
  bounds =
    Figure.all.filter_map<Text>(figure => "{figure.label} at most {try goal.bound_on(figure)}")
  if bounds.is_empty() {
    return "Goal: none, so any combination that isn't too long meets it."
  }

  "Goal: {bounds.join(", ")}."
}

fn best_in_words(sweep: Sweep) -> Text {
  best = sweep.best() else return "No combination meets the goal."
  "Best: {combinations(sweep.question.vary)[best].map(setting_in_words).join(", ")}."
}

fn setting_in_words(setting: Setting) -> Text {
  "{setting.field.label.lower_ascii()} {value_in_words(setting.value)}"
}

fn value_in_words(value: Int?) -> Text { setting_text(value, if_no_limit: "none") }

// The first field goes down, and any second one across.
fn grid(id: Str, sweep: Sweep) -> Html {
  (goal, best, results) = (sweep.question.bounds(), sweep.best(), sweep.results())
  down = sweep.question.vary[0]
  width = results.size / down.values.size

  var rows = List<Html>()
  for row, value in down.values {
    var cells = List<Html>()
    for position in row * width..(row + 1) * width {
      cells.push(cell("/sweeps/{id}/results/{position}", results[position], goal, best == position))
    }

    rows.push("<tr><th scope='row'>{value_in_words(value)}</th>{cells}</tr>")
  }

  top = headings(down, sweep.question.vary.get(1))
  "<div class='grid'><table><thead>{top}</thead>{rows}</table></div>"
}

fn headings(down: Axis, second: Axis?) -> Html {
  across = second else return layout.table_heading(down.field.label, ["Result"])
  """
    <tr><th></th><th colspan="{across.values.size}">{across.field.label}</th></tr>
    {layout.table_heading(down.field.label, across.values.map(value_in_words))}
    """
}

fn cell(link: Url, result: Result, goal: Goal, is_best: Bool) -> Html {
  summary = result.summary else return "<td><a href='{link}'>too long</a></td>"

  var lines = List<Html>()
  if is_best { lines.push("<div><b>★ Best</b></div>\n") }
  if result.meets_goal { lines.push("<div><b>✓ Meets the goal</b></div>\n") }

  var shown: List<Figure> = [:p99, :spilled]
  for figure in Figure.all {
    if goal.bound_on(figure) is not none { shown.push_unique(figure) }
  }

  for figure in shown {
    lines.push("<div>{figure.label} {figure.value_in(summary)}</div>\n")
  }

  look = if is_best { "meets best" } else if result.meets_goal { "meets" } else { "misses" }
  "<td class='{look}'><a href='{link}'>{lines}</a></td>"
}

// A script may be too long for a link, so a cell links to its position.
fn offer_run(caller: SignedIn<Text>, request: Request, id: Str, position: Int) -> Response {
  setups = sweeps.find(caller, request, id).question.setups()
  layout.member_page("New run", SetupForm(error.found(setups.get(position))).html())
}

fn delete(caller: SignedIn<Text>, request: Request, id: Str) -> Response {
  sweeps.remove(caller, request, id, http.redirect("/"))
}
