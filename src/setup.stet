// What a user asks to have simulated: the two rings, and a scripted workload.
import json { Json }

// These keep one run to a fair share of the server.
pub const max_steps = 1_000_000
pub const max_operations = 100_000
pub const max_bursts = 1_000

// An error's message can hold a number or a literal, but not the text that `with_commas` makes.
pub const max_steps_with_commas: Literal = "1,000,000"
expect Str(max_steps_with_commas) == max_steps.with_commas()

// One less than 2^32, since the indices of a larger ring couldn't tell full from empty.
pub type Capacity = Int where 1 <= it <= 4_294_967_295

// A step's number, or a number of steps.
pub type Steps = Int where 0 <= it <= max_steps
pub type PositiveSteps = Int where 1 <= it <= max_steps

// The most entries that a stage handles in one step.
pub type Limit = Int where it >= 1

// Writes a setting's value, or `if_no_limit` if it's a limit that isn't set.
pub fn setting_text(value: Int?, if_no_limit: Str) -> Text {
  value.map(number => "{number}") else if_no_limit
}

// A line of the script: `count` operations, which are `every` steps apart from step `at` on, and
// which each take `duration` steps once they've started.
//
// Bursts are most of what a server keeps in memory, and Ints would make them twice as large.
pub data Burst {
  at: i32 where 0 <= it <= max_steps = 0,
  count: i32 where 1 <= it <= max_operations = 1,
  every: i32 where 0 <= it <= max_steps = 0,
  duration: i32 where 1 <= it <= max_steps,
  urgent: Bool = false,
}

pub Burst is Json

pub type Script = List<Burst>
  where 1 <= it.size <= max_bursts, "must have 1 to 1,000 bursts",
    it.sum(burst => burst.count) <= max_operations, "must have at most 100,000 operations"

pub type Name = Text where 1 <= it.char_count() <= 100

pub data Setup {
  name: Name,
  sq_size: Capacity,
  cq_size: Capacity,
  first_index: u32 = 0,  // Where each head and tail starts, so that a short run can show a wrap.
  script: Script,
  start_limit: Limit? = none,
  replay_limit: Limit? = none,
  reap_every: PositiveSteps,
  reap_limit: Limit? = none,
}

pub Setup is Json
