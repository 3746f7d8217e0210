// Who may do what. Handlers look inside rows only through these functions, and don't test the
// caller themselves.
//
// A member may do anything with their own runs and sweeps, and nothing with anyone else's.

import error
import server/http
import server/private_rows { Private, Reader }
import server/saved_state { Tx }
import ./state { Run, State }
import ./sweep { Sweep }

// Who is asking. The field is private, so that handlers can't test a role or read a row themselves.
pub check Viewer { reader: Reader }

pub fn viewer_for(caller: http.SignedIn<Text>) -> Viewer {
  claim result.reader.owner == caller.id

  Viewer { reader: private_rows.read_as(caller.id) }
}

// Who a change is for, which a handler can't set. Use this inside a change, so that a proof of the
// rules knows it too.
pub fn writer_for(tx: Tx) -> Viewer {
  claim result.reader.owner == tx.user_id

  Viewer { reader: private_rows.read_as(tx.user_id) }
}

// The customer whose rows the viewer works with, which here is one member. To list them, use
// `all().under(viewer.customer())`.
pub fn Viewer.customer(self) -> Str { @reader.owner }

// The key of one of those rows.
pub fn Viewer.key(self, id: Str) -> (Text, Text) { (@customer(), id) }

// Returns none if the viewer may not see this run. Lists call this for each row.
pub fn read_run(viewer: Viewer, stored: Private<Run>) -> Run? {
  claim if result is not none { stored.owner == viewer.reader.owner }

  stored.read(viewer.reader)
}

// Someone else's run gets 404, as if it didn't exist.
pub fn run(state: State, viewer: Viewer, id: Str) -> Run {
  stored = error.found(state.runs.get(viewer.key(id)))
  error.found(read_run(viewer, stored))
}

pub fn read_sweep(viewer: Viewer, stored: Private<Sweep>) -> Sweep? {
  claim if result is not none { stored.owner == viewer.reader.owner }

  stored.read(viewer.reader)
}

pub fn sweep(state: State, viewer: Viewer, id: Str) -> Sweep {
  stored = error.found(state.sweeps.get(viewer.key(id)))
  error.found(read_sweep(viewer, stored))
}

type Answer<T> = found(T) | refused(error.Error)

fn answer_for(state: State, viewer: Viewer, id: Str) -> Answer<Run> {
  :found(run(state, viewer, id) catch failure { return :refused(failure) })
}

// Whether someone else has a run, and what's in it, makes no difference to what the viewer gets for
// any id, even a refusal. Every route that shows or deletes one run finds it by `run`. Nothing
// calls this function, which is only here to be proved.
pub fn keeps_runs_secret(
  edit state: State,
  viewer: Viewer,
  asked_id: Str,
  key: (Text, Text),
  secret: Private<Run>?,
) -> ProofOnly<Bool> fails nothing {
  claim result

  if key.0 == viewer.customer() { return proof_only(true) }
  before = answer_for(state, viewer, asked_id)
  if secret is some(row) { state.runs.put(key, row) } else { state.runs.remove(key) }
  after = answer_for(state, viewer, asked_id)
  proof_only(identical(before, after))
}

fn sweep_answer_for(state: State, viewer: Viewer, id: Str) -> Answer<Sweep> {
  :found(sweep(state, viewer, id) catch failure { return :refused(failure) })
}

// The same for sweeps, which every route finds by `sweep`.
pub fn keeps_sweeps_secret(
  edit state: State,
  viewer: Viewer,
  asked_id: Str,
  key: (Text, Text),
  secret: Private<Sweep>?,
) -> ProofOnly<Bool> fails nothing {
  claim result

  if key.0 == viewer.customer() { return proof_only(true) }
  before = sweep_answer_for(state, viewer, asked_id)
  if secret is some(row) { state.sweeps.put(key, row) } else { state.sweeps.remove(key) }
  after = sweep_answer_for(state, viewer, asked_id)
  proof_only(identical(before, after))
}
