import random

test "each point is the highest of its steps, however many steps there are" {
  steps = each(1, 255, 256, 257, 512, 513, 3_001)
  var rng = random.new(1), profile = Profile {}, added = List<Levels>()
  for step in 0..steps {
    levels = Levels { sq_used: rng.below(999), cq_used: rng.below(999), backlog: rng.below(999) }
    profile.add(step, levels)
    added.push(levels)
  }

  expect min(steps, 129) <= profile.points.size <= 256
  expect profile.points == added.chunks(profile.span).map(highest_of)
  expect profile.peak() == highest_of(added)
}

fn highest_of(all: [Levels]) -> Levels {
  Levels {
    sq_used: all.map(it => it.sq_used).sorted()[all.size - 1],
    cq_used: all.map(it => it.cq_used).sorted()[all.size - 1],
    backlog: all.map(it => it.backlog).sorted()[all.size - 1],
  }
}
