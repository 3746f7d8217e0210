// Draws the rings' occupancy and the backlog's depth over time, with a line for each run.
import markup
import ./profile { Levels }
import ./state { Run }

// The plot's edges, in a picture of 400 by 200.
const left = 52.0
const right = 392.0
const top = 10.0
const bottom = 176.0

// Neighbors' hues are far apart, however many runs there are.
pub fn color(position: Int) -> Text { "hsl({(210 + position * 137) % 360}, 75%, 42%)" }

pub fn of_runs(runs: [Run]) -> Html {
  require not runs.is_empty()

  """
    <div class="charts">
    {chart("Submission ring", runs, levels => levels.sq_used)}
    {chart("Completion ring", runs, levels => levels.cq_used)}
    {chart("Backlog", runs, levels => levels.backlog)}
    </div>
    """
}

// The greatest values on a chart's two axes.
data Scale { steps: Int, level: Int }

fn Scale.x(self, step: Int) -> Text {
  (left + (right - left) * F64(step) / F64(@steps)).to_fixed(1)
}

fn Scale.y(self, level: Int) -> Text {
  (bottom - (bottom - top) * F64(level) / F64(@level)).to_fixed(1)
}

fn chart(title: Str, runs: [Run], level_of: fn(Levels) -> Int) -> Html {
  var scale = Scale { steps: 1, level: 1 }
  for run in runs {
    scale.steps = max(scale.steps, run.summary.steps)
    scale.level = max(scale.level, level_of(run.profile.peak()))
  }

  var lines = List<Html>()
  for position, run in runs {
    lines.push("<path d='{path_of(run, scale, level_of)}' stroke='{color(position)}'/>")
  }

  """
    <figure><figcaption>{title}</figcaption>
    <svg viewBox="0 0 400 200" role="img" aria-label="{title}, by step">
      <path class="axes" d="M{left} {top}V{bottom}H{right}"/>
      <text x="{left - 6.0}" y="{top + 4.0}" text-anchor="end">{scale.level}</text>
      <text x="{left - 6.0}" y="{bottom + 4.0}" text-anchor="end">0</text>
      <text x="{left}" y="{bottom + 18.0}">step 0</text>
      <text x="{right}" y="{bottom + 18.0}" text-anchor="end">{scale.steps}</text>
      {lines}
    </svg></figure>
    """
}

// A staircase, since a level holds until the next step.
fn path_of(run: Run, scale: Scale, level_of: fn(Levels) -> Int) -> Text {
  var path = "M{scale.x(0)} {scale.y(0)}"
  for at, levels in run.profile.points {
    end = min((at + 1) * run.profile.span, run.summary.steps)
    path.add("V{scale.y(level_of(levels))}H{scale.x(end)}")
  }

  path
}
