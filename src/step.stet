// One row of a trace: what happened in a step, and how things stood at its end.
import json { Json }
import ./ring { Operation }

pub data Step {
  step: Int,

  // Each operation passes through these five lists once.
  submitted: List<Operation>,
  started: List<Operation>,
  completed: List<Operation>,
  posted: List<Operation>,
  reaped: List<Operation>,

  spilled: Int,   // The last this many of `completed` went to the backlog.
  replayed: Int,  // The first this many of `posted` came from the backlog.
  waiting: Int,   // These are due, but the submission ring has no room for them.
  sq_head: u32,
  sq_tail: u32,
  sq_used: Int,
  in_flight: Int,
  cq_head: u32,
  cq_tail: u32,
  cq_used: Int,
  backlog: Int,
}

pub Step is Json
