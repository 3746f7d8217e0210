// The form in which a member writes a setup.
import json
import markup
import server/http
import ./forms { Mistake }
import ./setup { Burst, Script, setting_text, Setup }
import ./vary { Field }

// Its indices wrap in the first few steps, and a burst overflows its completion ring.
pub const example = Setup {
  name: "A burst and a slow consumer",
  sq_size: 16,
  cq_size: 8,
  first_index: 4_294_967_290,
  script: [Burst { count: 40, every: 2, duration: 3 }, Burst { at: 20, count: 32, duration: 5 }],
  reap_every: 5,
  reap_limit: 6,
}

// What the member typed. Every field is plain text, since the server would refuse one that didn't
// fit its type before the handler could show the form again.
pub data SetupForm is http.Form {
  name: Text,
  sq_size: Text,
  cq_size: Text,
  first_index: Text,
  script: Text,
  start_limit: Text = "",
  replay_limit: Text = "",
  reap_every: Text,
  reap_limit: Text = "",
}

pub fn SetupForm.new(setup: Setup) -> SetupForm {
  SetupForm {
    name: setup.name,
    sq_size: "{setup.sq_size}",
    cq_size: "{setup.cq_size}",
    first_index: "{setup.first_index}",
    script: "[\n{setup.script.map(burst => "  {json.encode(burst)}").join(",\n")}\n]",
    start_limit: setting_text(setup.start_limit, if_no_limit: ""),
    replay_limit: setting_text(setup.replay_limit, if_no_limit: ""),
    reap_every: "{setup.reap_every}",
    reap_limit: setting_text(setup.reap_limit, if_no_limit: ""),
  }
}

// This reads the form as the JSON that the API takes, so the two have the same rules.
pub fn SetupForm.read(self) -> Setup {
  script = json.decode_strict<Script>(@script) catch e {
    fail Mistake { message: "In the script, {e}" }
  }

  var fields = json.object().put("name", @name).put("script", script)
  for (name, typed) in [
    ("sq_size", @sq_size),
    ("cq_size", @cq_size),
    ("first_index", @first_index),
    ("start_limit", @start_limit),
    ("replay_limit", @replay_limit),
    ("reap_every", @reap_every),
    ("reap_limit", @reap_limit),
  ] {
    if typed.is_empty() { continue }
    fields = match typed.to_int() {
      some(whole) => fields.put(name, whole)
      none => fields.put(name, typed)
    }
  }

  json.decode_strict<Setup>(fields.finish()) catch e { fail Mistake { message: "{e}" } }
}

pub fn SetupForm.html(self) -> Html {
  """
    <form method="post" action="/runs" class="columns setup">
    <div>
      <label>Name <input name="name" value="{@name}" maxlength="100" required></label>
      {number(Field.sq_size.label, "sq_size", @sq_size, min: 1)}
      {number(Field.cq_size.label, "cq_size", @cq_size, min: 1)}
      {number("Heads and tails start at", "first_index", @first_index, min: 0)}
      {number(Field.reap_every.label, "reap_every", @reap_every, min: 1)}
      {limit("Most reaped at a time", "reap_limit", @reap_limit)}
      {limit("Most started in a step", "start_limit", @start_limit)}
      {limit("Most replayed in a step", "replay_limit", @replay_limit)}
    </div>
    <div>
      <textarea name="script" aria-label="Script" rows="9" spellcheck="false">{@script}</textarea>
      <p>Each line of the script submits <code>count</code> operations, <code>every</code> steps apart,
      from step <code>at</code> on. Each takes <code>duration</code> steps once it has started.</p>
      <p>With <code>"urgent": true</code>, a line's operations are submitted ahead of ordinary ones that
      are waiting, and complete first among those of the same step. They don't pass anything that's
      already in a ring or the backlog.</p>
      <button>Simulate</button>
    </div>
    </form>
    """
}

fn number(label: Str, name: Str, value: Str, min: Int) -> Html {
  "<label>{label} <input type='number' name='{name}' value='{value}' min='{min}' required></label>"
}

fn limit(label: Str, name: Str, value: Str) -> Html {
  "<label>{label} <input type='number' name='{name}' value='{value}' min='1' placeholder='no limit'></label>"
}
