# Notes

## Open questions
- **When is the backlog replayed?** The spec doesn't say. Here it's in every step, after the
  consumer has reaped and before anything newer completes.
- **Must a ring's size be a power of two,** as in io_uring? The spec doesn't ask for that, so any
  size from 1 up is accepted.
- **May people see each other's runs?** The spec speaks of users, and not of sharing. So people
  have accounts, and compare only their own runs.
- **May anyone make an account?** Here anyone may, 600 at once from one address, and each account
  has its own turns and limits. So one person with many accounts can crowd out the rest (rule 7).
  An account can store about 20 MB in memory, so nine fill a server with 256 MB, and then nobody can
  save a run. Invitations or a lower rate of sign-ups would limit that, but a class that shares an
  address would feel it too.
- **Should a run keep a digest of its trace?** Here it keeps only the count of steps. So if a later
  version changed a trace but not that count, only the tests would notice (rule 5). A digest would
  let the server notice too, for new runs, but would make each simulation slower.

## Rules that must always hold
1. A ring's head and tail wrap at 32 bits, and their difference never exceeds its capacity.
2. No completion jumps the backlog: while it isn't empty, only its oldest entry can be posted.
3. Every operation that I submit appears as exactly one completion in the final trace.
4. The consumer sees completions in the order they were posted.
5. A run that was saved is kept until I delete it, and its trace is the same each time I fetch it.
6. Nobody else can see or change my runs.
7. One user's simulations can't keep mine from running.

## Other rules
- A run may have 1,000 bursts, 100,000 operations and 1,000,000 steps. One that would take more
  steps gets 422 `too_long`, and isn't saved. A run's name has 1 to 100 characters.
- A member may keep 500 runs, and gets 409 past that. Up to 20 runs can be compared at once.
- A member may have 32 requests open, and fetch 4 traces at a time, counting a run's page. More
  get 429.
- A run can't be edited. Changing its setup makes a new run.
- A trace isn't stored, but is simulated again from the run's setup. So a change to what a step
  does has to keep the old behavior for runs that are already saved (rule 5).
- If a trace no longer has as many steps as its saved summary says, its download gets 500, or breaks
  off if it has begun. The run's last page of steps gets 500 too.
- An entry stays in a ring for at least one step, and an operation takes at least one. So the least
  total latency is 3.
- The backlog has no limit, and no completion is ever dropped.
- In a run of over 256 steps, each point of a chart is the highest level of several steps.
- A form whose setup is refused, or that would pass the quota of runs, comes back as it was typed.
  Other failures, such as an ended session or a full disk, get a plain error page.
- Someone else's run gets 404, as if it didn't exist.
- A failure is a page if the client prefers HTML, and otherwise JSON with `error` and `message`.
