// The form in which a member asks for a sweep of a run's setup.
import json
import markup
import server/http
import ./forms { Mistake }
import ./goal { Bound, Figure, Goal }
import ./setup { Setup }
import ./sweep { Question }
import ./vary { Field, Vary }

// What the member typed. As in a SetupForm, every field is plain text.
pub data SweepForm is http.Form {
  first_field: Text,
  first_values: Text,
  second_field: Text = "",
  second_values: Text = "",
  spilled: Text = "",
  peak_backlog: Text = "",
  p50: Text = "",
  p90: Text = "",
  p99: Text = "",
  max: Text = "",
}

pub const example = SweepForm { first_field: "cq_size", first_values: "" }

fn SweepForm.typed_for(self, figure: Figure) -> Str {
  match figure {
    :spilled => @spilled
    :peak_backlog => @peak_backlog
    :p50 => @p50
    :p90 => @p90
    :p99 => @p99
    :max => @max
  }
}

// This reads the form as the JSON that the API takes, so the two have the same rules.
pub fn SweepForm.read(self, setup: Setup) -> Question {
  var axes: List<Text> = [axis_json(@first_field, @first_values)]
  if not @second_field.is_empty() or not @second_values.is_blank() {
    axes.push(axis_json(@second_field, @second_values))
  }

  vary = json.decode_strict<Vary>(json.raw_list(axes)) catch e {
    fail Mistake { message: "In what to vary: {e.reason}" }
  }

  var bounds = json.object()
  for figure in Figure.all {
    typed = @typed_for(figure).trim()
    if typed.is_empty() { continue }
    bound = bound_of(typed)
      else fail Mistake { message: "The bound on {figure.label} must be a whole number from 0" }
    bounds = bounds.put(figure.name, bound)
  }

  goal = json.try_decode<Goal>(bounds.finish()) else panic("a goal has a field for each figure")
  Question { setup, vary, goal }
}

fn bound_of(typed: Str) -> Bound? { Bound.of(try typed.to_int()) }

fn axis_json(field: Str, typed: Str) -> Text {
  if field.is_empty() {
    fail Mistake { message: "Choose the field that your values are for" }
  }

  if typed.is_blank() {
    fail Mistake { message: "Type the values to try for each field that you choose" }
  }

  if may_have_thousands_separator(typed) {
    fail Mistake {
      message: "Write numbers without thousands separators, and put a space after each comma",
    }
  }

  json.object()
    .put("field", field)
    .put("values", typed.split(',').map(word => value_of(word.trim())))
    .finish()
}

const digits = ascii_set("0123456789")

// "64,128" could be one value or two.
fn may_have_thousands_separator(typed: Str) -> Bool {
  for at in 1..typed.size {
    if typed[at] == ','
        and typed[at - 1].is_digit()
        and typed.bytes[at + 1..].skip(0, digits) == 3 {
      return true
    }
  }

  false
}

fn value_of(word: Str) -> Int? {
  if word.equals_no_case_ascii("none") { return none }
  some(word.to_int() else fail Mistake {
    message: "Each value must be a whole number or none, and \"{word}\" isn't",
  })
}

pub fn SweepForm.html(self, run_id: Str) -> Html {
  bounds = Figure.all.map(figure => bound_input(figure, @typed_for(figure)))
  """
    <form method="post" action="/runs/{run_id}/sweeps" class="columns setup">
    <div>
      <label>Vary <select name="first_field">{options(@first_field)}</select></label>
      <label>over the values <input name="first_values" value="{@first_values}" placeholder="4, 8, 16" required></label>
      <label>Also vary <select name="second_field"><option value="">Nothing else</option>{options(@second_field)}</select></label>
      <label>over the values <input name="second_values" value="{@second_values}"></label>
      <p>Separate values by commas, with the ones that you prefer first, and write <code>none</code>
      for no limit. Put a space after each comma, and use no thousands separators. There may be 100
      combinations. Any bounds that you fill in are the goal.</p>
      <button>Sweep</button>
    </div>
    <div>{bounds}</div>
    </form>
    """
}

fn options(chosen: Str) -> List<Html> {
  Field.all.map<Html>(
    field => "<option value='{field.name}' selected={field.name == chosen}>{field.label}</option>"
  )
}

fn bound_input(figure: Figure, typed: Str) -> Html {
  "<label>Bound on {figure.label} <input type='number' name='{figure.name}' value='{typed}' min='0' placeholder='no bound'></label>"
}
