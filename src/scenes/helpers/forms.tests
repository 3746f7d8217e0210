// Fills in the pages' forms and sends them, as a browser would.
import html
import server/scenarios { Reply, TestClient }
import ./replies { between, pieces_after }
import ./requests { burst, save_run }

// What a browser would send from the form whose opening tag has `marker` in it.
fn fields_in(page: Str, marker: Str) -> Map<Text, Text> {
  form = between(page, marker, "</form>").replace("'", `"`)
  var fields = Map<Text, Text>()
  for input in pieces_after(form, "<input ") {
    fields[between(input, `name="`, `"`)] = html.unescape(between(input, `value="`, `"`))
  }

  for select in pieces_after(form, "<select ") {
    options = pieces_after(select.cut_text("</select>").0, "<option ")
    chosen = options.first_where(option => option.contains(" selected")) else options[0]
    fields[between(select, `name="`, `"`)] = between(chosen, `value="`, `"`)
  }

  // A browser ignores a newline at the start of a textarea.
  for textarea in pieces_after(form, "<textarea ") {
    typed = between(textarea, ">", "<").trim_prefix("\n")
    fields[between(textarea, `name="`, `"`)] = html.unescape(typed)
  }

  fields
}

pub fn run_fields_in(page: Str) -> Map<Text, Text> { fields_in(page, `action="/runs"`) }
pub fn sweep_fields_in(page: Str) -> Map<Text, Text> { fields_in(page, `/sweeps" `) }

pub fn form_body(fields: Map<Text, Text>) -> Text {
  fields.map((name, value) => "{name}={value.percent_encode()}").join("&")
}

// The same setup as `small`, unless it's given another script.
pub fn form_for(name: Str, script: Str = `[{"count":3,"duration":1}]`) -> Text {
  "name={name}&sq_size=4&cq_size=1&first_index=0&reap_every=2&reap_limit=&script={script.percent_encode()}"
}

// Sends the form for a new run, and returns the run's id.
pub fn run_from_form(client: TestClient, fields: Map<Text, Text>) -> Text {
  path = client.post("/runs", form_body(fields), :form).header("location")
  path.strip_prefix("/runs/") else panic("it leads to the run's page")
}

pub data FilledForm { run_id: Text, fields: Map<Text, Text> }

// Saves a run of `burst`, and fills in the form on its page to ask what `post_sweep` does.
pub fn fill_sweep_form(client: TestClient) -> FilledForm {
  run_id = save_run(client, burst)
  var fields = sweep_fields_in(client.get("/runs/{run_id}").body)
  for (name, typed) in [
    ("first_field", "cq_size"),
    ("first_values", "4, 8, 16"),
    ("second_field", "reap_every"),
    ("second_values", "5,2"),
    ("p99", "14"),
  ] {
    expect fields.has(name)
    fields[name] = typed
  }

  FilledForm { run_id, fields }
}

pub fn FilledForm.changed(take self, name: Str, typed: Str) -> FilledForm {
  @fields[name] = typed
  self
}

pub fn FilledForm.send(self, client: TestClient) -> Reply {
  client.post("/runs/{@run_id}/sweeps", form_body(@fields), :form)
}
