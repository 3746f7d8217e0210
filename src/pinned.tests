// The traces that saved runs have. A trace is made again from its setup on each fetch, so these may
// never change (rule 5). The digests are of what the first version of the service gave, and owe
// nothing to the model in simulation.tests.
//
// If one of these tests fails, don't update its digest. Keep the old behavior for saved setups, as
// by putting the new one behind a new field of Setup.
//
// A script whose bursts are all urgent has to give the same trace (rule 11).
import codec
import json
import random { Rng }
import sha256 { Sha256 }
import ./setup { Burst, Limit, Setup }
import ./simulation { Simulation }
import ./trace_columns { Column }

// The upper bounds of a family of setups.
data Bounds { ring_size: Int, limit: Int, bursts: Int, count: Int, at: Int, gap: Int }

fn draw_limit(edit rng: Rng, bounds: Bounds) -> Limit? {
  if rng.below(2) == 0 { none } else { rng.between(1, bounds.limit) }
}

// A seed gives the same numbers in every release of Stet. Changing a draw changes the digests.
fn draw_setup(edit rng: Rng, bounds: Bounds, urgent: Bool) -> Setup {
  var script = List<Burst>()
  for _ in 0..rng.between(1, bounds.bursts) {
    script.push(Burst {
      at: i32(rng.between(0, bounds.at)),
      count: i32(rng.between(1, bounds.count)),
      every: i32(rng.below(2) * rng.between(1, bounds.gap)),
      duration: i32(rng.between(1, bounds.gap)),
      urgent,
    })
  }

  Setup {
    name: "pinned",
    sq_size: rng.between(1, bounds.ring_size),
    cq_size: rng.between(1, bounds.ring_size),
    first_index: u32.wrap(-rng.below(2 * bounds.count)),
    script,
    start_limit: draw_limit(edit rng, bounds),
    replay_limit: draw_limit(edit rng, bounds),
    reap_every: rng.between(1, bounds.gap),
    reap_limit: draw_limit(edit rng, bounds),
  }
}

// Covers each step's JSON, and the cells that CSV and pages show for it.
fn digest_of_traces(count: Int, bounds: Bounds, urgent: Bool) -> Text {
  var rng = random.new(1), hash = Sha256()
  for _ in 0..count {
    var simulation = Simulation(draw_setup(edit rng, bounds, urgent))
    while simulation.next() is some(step) {
      hash.add(json.encode(step))
      hash.add(Column.all.map(column => column.cell(step)).join(","))
    }
  }

  codec.hex(hash.digest()[..16])
}

test "runs that are full of ties keep their traces" {
  bounds = Bounds { ring_size: 4, limit: 3, bursts: 6, count: 4, at: 3, gap: 3 }
  expect digest_of_traces(300, bounds, urgent: each(false, true))
    == "fb2802d888b34b6bcae49f0d9d9456c1"
}

test "runs with long scripts keep their traces" {
  bounds = Bounds { ring_size: 64, limit: 32, bursts: 1_000, count: 3, at: 40, gap: 8 }
  expect digest_of_traces(8, bounds, urgent: each(false, true))
    == "759bbe30f9f158b1c733ca02a1215907"
}

test "runs with large rings, limits and bursts keep their traces" {
  bounds = Bounds { ring_size: 9_000, limit: 5_000, bursts: 4, count: 9_000, at: 5, gap: 4 }
  expect digest_of_traces(12, bounds, urgent: each(false, true))
    == "e527e68afcfc72ec8982ed152cf11f54"
}

test "runs with long quiet stretches keep their traces" {
  bounds = Bounds { ring_size: 3, limit: 3, bursts: 3, count: 3, at: 2_000, gap: 400 }
  expect digest_of_traces(6, bounds, urgent: each(false, true))
    == "086bac95caf8c3eec32b539c21f9f79f"
}
