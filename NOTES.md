# Notes

## Rules that must always hold
1. A ring's head and tail wrap at 32 bits, and their difference never exceeds its capacity.
2. No completion jumps the backlog, even if it's urgent and the completion ring has room. While the
   backlog isn't empty, only its oldest entry can be posted.
3. Every operation that I submit appears as exactly one completion in the final trace.
4. The consumer sees completions in the order they were posted.
5. A run or a sweep that was saved is kept until I delete it. However much others save, I can fetch
   a run's whole trace, and it's the same each time.
6. Nobody else can see or change my runs or my sweeps.
7. One user's runs and sweeps can't keep mine from running, and nor can anything that they save,
   delete or repeat. An account counts as one user.
8. Each summary in a sweep's results is exactly what a run of that combination gives.
9. A sweep's best meets my goal, and no earlier result does. It's null only if none does.
10. No ordinary operation is submitted in a step that leaves an urgent one waiting to be submitted.
11. A script that's all urgent has the trace that it has with none urgent.
12. My account is deleted only by a request that has my password.

## Other rules
Runs:
- A ring may have any size from 1 to 4,294,967,295. It needn't be a power of two.
- A run may have 1,000 bursts, 100,000 operations and 1,000,000 steps. One that would take more
  steps gets 422 `too_long`, and isn't saved. A run's name has 1 to 100 characters.
- An entry stays in a ring for at least one step, and an operation takes at least one. So the least
  total latency is 3.
- The backlog has no limit.
- A run keeps its trace's count of steps, and neither the trace nor a digest of it. The trace is
  simulated again from the run's setup, so a change to what a step does has to keep the old behavior
  for runs that are already saved (rule 5).
- If a trace no longer has the saved count of steps, its download gets 500, or breaks off if it has
  begun. The run's last page of steps gets 500 too.
- A setup that's read back or put into a form has `urgent` in every burst, as it has the other
  defaults. It's false wherever it wasn't sent.
- Up to 20 runs can be compared at once.
- In a run of over 256 steps, each point of a chart is the highest level of several steps.

Sweeps:
- A member may have one sweep under way, and gets 429 `sweep_under_way` for another. Its
  combinations take their turns at the workers one at a time, and it has no time limit.
- A sweep is saved whole, once its last combination has been simulated, even if its client has gone.
  The quota is only tested then. If the server stops first, nothing is saved. After SIGTERM, the
  server waits about 8 s for a sweep, and then answers 504 and exits with 143.
- A request that repeats an `idempotency-key` is simulated again, and gets the sweep that was saved
  the first time, or 404 if that has been deleted.
- A sweep has its own copy of the setup.
- A `goal` that's left out or null bounds nothing, and reads back as null. A null bound gets 400.
- A combination that's too long misses even a goal that bounds nothing.

Both:
- A member may keep 500 runs, counting each sweep as one, and gets 409 past that.
- A member may have 32 requests open, and fetch 4 traces at a time, counting a run's page. More
  get 429.
- Neither a run nor a sweep can be edited. Changing a setup makes a new one.
- Whether the server is full is tested before a run or a sweep is simulated. So its 507 comes ahead
  of 409, 422 and `sweep_under_way`, and one that's under way when the server fills is still saved.
  A repeat of one that was saved gets its first response even then, and isn't simulated again.
- A form that's refused for what's in it, for the quota or for a sweep under way comes back as it
  was typed. Other failures, such as an ended session, a full server or disk, or a sweep of a run
  that has been deleted, get a plain error page.
- Someone else's run or sweep gets 404, as if it didn't exist, even in a comparison.
- A failure is a page if the client prefers HTML, and otherwise JSON with `error` and `message`.
