// The shape of a run, which is small enough to store and to chart however long the run is.

const max_points = 256

pub data Levels { sq_used: Int, cq_used: Int, backlog: Int }

pub fn Levels.highest(self, other: Levels) -> Levels {
  Levels {
    sq_used: max(@sq_used, other.sq_used),
    cq_used: max(@cq_used, other.cq_used),
    backlog: max(@backlog, other.backlog),
  }
}

// Each point has the highest levels of `span` steps, so that a brief spike still shows.
pub data Profile { span: Int = 1, points: List<Levels> = [] }

// Adds a step's levels. Steps have to be added in order, from 0.
pub fn Profile.add(edit self, step: Int, levels: Levels) {
  if step == @span * max_points {
    @points = List.filled_by(max_points / 2, i => @points[2 * i].highest(@points[2 * i + 1]))
    @span *= 2
  }

  at = step / @span
  if at == @points.size { @points.push(levels) } else { @points[at] = @points[at].highest(levels) }
}

pub fn Profile.peak(self) -> Levels {
  var peak = Levels { sq_used: 0, cq_used: 0, backlog: 0 }
  for point in @points { peak = peak.highest(point) }

  peak
}
