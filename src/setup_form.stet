// The form in which a member writes a setup.
import json
import markup
import server/http
import ./setup { Burst, Capacity, Limit, Name, PositiveSteps, Script, Setup }

// Its indices wrap in the first few steps, and a burst overflows its completion ring.
pub const example = Setup {
  name: "A burst and a slow consumer",
  sq_size: 16,
  cq_size: 8,
  first_index: 4_294_967_290,
  script: [Burst { count: 40, every: 2, duration: 3 }, Burst { at: 20, count: 32, duration: 5 }],
  reap_every: 5,
  reap_limit: 6,
}

// A setup whose script is still the JSON that the member typed.
pub data SetupForm is http.Form {
  name: Name,
  sq_size: Capacity,
  cq_size: Capacity,
  first_index: u32,
  script: Text,
  start_limit: Limit?,
  replay_limit: Limit?,
  reap_every: PositiveSteps,
  reap_limit: Limit?,
}

pub fn SetupForm.new(setup: Setup) -> SetupForm {
  SetupForm {
    name: setup.name,
    sq_size: setup.sq_size,
    cq_size: setup.cq_size,
    first_index: setup.first_index,
    script: "[\n{setup.script.map(burst => "  {json.encode(burst)}").join(",\n")}\n]",
    start_limit: setup.start_limit,
    replay_limit: setup.replay_limit,
    reap_every: setup.reap_every,
    reap_limit: setup.reap_limit,
  }
}

pub fn SetupForm.read(self) -> Setup {
  Setup {
    name: @name,
    sq_size: @sq_size,
    cq_size: @cq_size,
    first_index: @first_index,
    script: json.decode_strict<Script>(@script),
    start_limit: @start_limit,
    replay_limit: @replay_limit,
    reap_every: @reap_every,
    reap_limit: @reap_limit,
  }
}

pub fn SetupForm.html(self) -> Html {
  """
    <form method="post" action="/runs" class="columns setup">
    <div>
      <label>Name <input name="name" value="{@name}" maxlength="100" required></label>
      {number("Submission ring size", "sq_size", @sq_size, min: 1)}
      {number("Completion ring size", "cq_size", @cq_size, min: 1)}
      {number("Heads and tails start at", "first_index", @first_index, min: 0)}
      {number("Steps between reaps", "reap_every", @reap_every, min: 1)}
      {limit("Most reaped at a time", "reap_limit", @reap_limit)}
      {limit("Most started in a step", "start_limit", @start_limit)}
      {limit("Most replayed in a step", "replay_limit", @replay_limit)}
    </div>
    <div>
      <textarea name="script" aria-label="Script" rows="9" spellcheck="false">{@script}</textarea>
      <p>Each line of the script submits <code>count</code> operations, <code>every</code> steps apart,
      from step <code>at</code> on. Each takes <code>duration</code> steps once it has started.</p>
      <button>Simulate</button>
    </div>
    </form>
    """
}

fn number(label: Str, name: Str, value: Int, min: Int) -> Html {
  "<label>{label} <input type='number' name='{name}' value='{value}' min='{min}' required></label>"
}

fn limit(label: Str, name: Str, most: Limit?) -> Html {
  value = if most is some(n) { "{n}" } else { "" }
  "<label>{label} <input type='number' name='{name}' value='{value}' min='1' placeholder='no limit'></label>"
}
