# Notes

## Open questions
- **When is the backlog replayed?** The spec doesn't say. Here it's in every step, after the
  consumer has reaped and before anything newer completes.
- **Must a ring's size be a power of two,** as in io_uring? The spec doesn't ask for that, so any
  size from 1 up is accepted.
- **May people see each other's runs?** The spec speaks of users, and not of sharing. So people
  have accounts, and compare only their own runs.

## Rules that must always hold
1. A ring's head and tail wrap at 32 bits, and their difference never exceeds its capacity.
2. No completion jumps the backlog: while it isn't empty, only its oldest entry can be posted.
3. Every operation that I submit appears as exactly one completion in the final trace.
4. The consumer sees completions in the order they were posted.
5. A run that was saved is kept until I delete it, and its trace is the same each time I fetch it.
6. Nobody else can see or change my runs.
7. One user's simulations can't keep mine from running.
