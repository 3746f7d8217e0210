# Completion Ring Simulator

This HTTP service shows what happens when I/O completions arrive faster than a program reaps them.
It's for students and systems programmers who are designing asynchronous I/O. You give it the sizes
of a submission ring and a completion ring, and a scripted workload. It gives you a trace of every
step and a summary of latencies, to compare in a browser or download. A sweep tries one setup with
up to 100 combinations of settings, to find those that meet a goal.

## A first run

Build the server and start it:

    stet build
    tmp/main

In a second shell, make an account and simulate 20 operations that fall due at once and take 3 steps
each. The completion ring holds 4, and the consumer reaps it every 5 steps.

    curl -s -c jar 127.0.0.1:8080/join --json '{"name": "ann", "password": "a long password"}'
    run=$(curl -s -b jar 127.0.0.1:8080/api/runs --json '{"name": "burst", "sq_size": 8,
      "cq_size": 4, "script": [{"count": 20, "duration": 3}], "reap_every": 5}')
    echo "$run"

The answer has the saved run's `id`, and a summary that begins like this:

    "summary":{"steps":26,"operations":20,"spilled":16,"peak_sq_used":8,"peak_cq_used":4,
    "peak_backlog":12,"latency":{"total":{"min":5,"mean":15.00,"p50":15,"p90":25,"p99":25,"max":25},

So the run took 26 steps. Of its 20 completions, 16 couldn't be posted at once and spilled to the
backlog, where as many as 12 were waiting together. Each operation needed only 3 steps of work, but
the consumer saw it after 15 on average, and after 25 at worst.

This downloads the trace, which has a row for each of those steps:

    id=$(echo "$run" | cut -d'"' -f4)
    curl -s -b jar --compressed 127.0.0.1:8080/api/runs/$id/trace.csv

To do the same in a browser, with charts, open http://127.0.0.1:8080, log in and press Simulate.

## A setup

| Field | Meaning |
|-|-|
| `name` | What the run is called |
| `sq_size`, `cq_size` | How many entries the submission ring and the completion ring hold |
| `first_index` | Where each head and tail starts, 0 by default. Try 4294967290 to see them wrap |
| `script` | A list of bursts. Each has `count` operations (1), `every` steps apart (0), from step `at` on (0). Each operation takes `duration` steps. A burst may be `urgent` (false) |
| `reap_every` | The consumer reaps in each step that's a multiple of this |
| `reap_limit`, `replay_limit`, `start_limit` | The most that one step reaps, replays or starts. There's no limit by default |

Operations are numbered from 0 as they fall due, urgent or not, and ties keep the script's order. In
each step:

1. The consumer **reaps** the completion ring, if it's time to.
2. The backlog is **replayed** into that ring, oldest first, while there's room.
3. Operations whose time is up **complete**. Each is posted if the backlog is empty and the ring has
   room, and otherwise spills to the backlog.
4. Operations leave the submission ring and **start**.
5. Operations that are due are **submitted**, or wait for room.

In stages 3 and 5, the operations of bursts with `"urgent": true` go first, and each kind goes
lowest number first. So ordinary ones may wait for as long as urgent ones keep coming. An urgent
operation doesn't pass anything that's already in a ring or the backlog, and isn't hurried in
flight.

The run ends when everything has been reaped. A row of the trace lists the operations that were
`submitted`, `started`, `completed`, `posted` and `reaped` in that step, in the order that it
happened, which CSV writes as in `#7..9 #4`. It counts those that were `spilled` and `replayed`, and
then gives the state at the step's end: `waiting` (urgent or not), `in_flight`, `backlog`, and each
ring's head, tail and entries used.

A spreadsheet keeps 32,767 characters of a cell. So in CSV a longer list goes on in further rows,
which have the same `step` and leave the other numbers blank.

The summary's latencies are in steps: `queued` (due to started), `in_flight`, `backlog`, `ring`
(posted to reaped) and their `total`. Percentiles are by nearest rank.

A comparison's `Script` row has a letter for each different script, from `A`. Scripts are the same
if they have the same bursts in the same order, once defaults are filled in.

## A sweep

In a browser, use the form on a run's page. Each cell of the sweep's grid leads to the form for a
run of that combination.

In the form, write numbers without thousands separators, and put a space after each comma, as in
`4096, 16384`. A list gets 400 if any comma has a digit straight before it and exactly three digits
straight after it, since `64,128` could be one value or two.

From a shell, this looks for a setting in which the first example's p99 latency is at most 14 steps:

    curl -s -b jar 127.0.0.1:8080/api/sweeps --json '{"setup": {"name": "burst", "sq_size": 8,
      "cq_size": 4, "script": [{"count": 20, "duration": 3}], "reap_every": 5},
      "vary": [{"field": "cq_size", "values": [4, 8, 16]},
               {"field": "reap_every", "values": [5, 2]}],
      "goal": {"p99": 14}}'; echo

It answers with `"best":1`. That's the second combination, so a ring of 4 is enough if the consumer
reaps every 2 steps.

| Field | Meaning |
|-|-|
| `setup` | As for a run. Its name names the sweep |
| `vary` | One or two of `sq_size`, `cq_size`, `reap_every` and the three limits, each with distinct `values` in your order of preference. For a limit, `null` means none. There may be 100 combinations |
| `goal` | Optional upper bounds on `spilled`, `peak_backlog`, and the total latency's `p50`, `p90`, `p99` and `max`. Equalling a bound is good enough |

The answer has `results`, with the first field changing slowest. Each has its `values`, its
`summary` and `meets_goal`. A combination that would take too many steps has a null summary, and
doesn't meet the goal. `best` is the position, from 0, of the first result that does, or null.

The CSV's columns are the varied fields (blank for no limit), `meets_goal` (1 or 0), and the
summary's numbers, named like `spilled` and `total_p99` (blank if too long).

## The routes

| Route | What it does |
|-|-|
| `POST /join`, `POST /login`, `POST /logout` | Start or end a session, which is kept in a cookie |
| `DELETE /me` | Deletes your account, and its runs and sweeps. Send your `password`, or you get 403 |
| `POST /api/runs` | Simulates a setup, saves the run, and returns its id and summary |
| `GET /api/runs?limit=50&from=NEXT` | Lists your runs, newest first |
| `GET /api/runs/ID`, `DELETE /api/runs/ID` | Returns a run's setup and summary, or deletes it |
| `GET /api/runs/ID/trace`, `…/trace.csv` | Sends every step, gzipped if you accept that |
| `GET /compare?run=ID&run=ID`, `/compare.csv?…` | Sets runs side by side |
| `POST /api/sweeps` | Simulates each combination, saves the sweep, and returns its results |
| `GET /api/sweeps?limit=50&from=NEXT` | Lists your sweeps, newest first |
| `GET /api/sweeps/ID`, `DELETE /api/sweeps/ID` | Returns a sweep's results and what was asked, or deletes it |
| `GET /api/sweeps/ID/results.csv` | Sends a row for each result |

To make a save or a delete safe to retry, send an `idempotency-key` header. For a day, a repeat
isn't done again. An account may use 2,000 keys in a day, and gets 429 for a new one past that.
Repeats and requests with no key still work.

## Hosting it

`HOST` and `PORT` say where the server listens, and `DATA` is the folder for its data (`data` by
default). `HOSTS` lists any public names that it answers to. A server with `HOSTS` won't start until
`STET_BEHIND_PROXY` is `https` or `http`, for how browsers reach the proxy in front of it, or `none`
if there's no proxy. Only `https` keeps passwords and sessions encrypted on their way. The largest
sweep takes 6 s or more on an idle server, so a proxy has to allow for that.

**Anyone who can reach it can make many accounts,** 600 at once from one address.
Each account counts as one user, with its own turns and limits, so one person with many can crowd
out the rest. Let only people whom you trust reach it.

**Its data is kept in memory.** `STET_MEMORY` sets the limit, as in `STET_MEMORY=256M`, and
otherwise that's the container's or the machine's. Give it at least 256 MB.
- One account can keep up to 40 MB there, counting its runs, its sweeps and its idempotency keys.
  If it floods the server with the largest requests, they take about 110 MB more while they run.
- The server is full once what it keeps takes 40% of the limit. With 256 MB, that's about 3,300 runs
  of 1,000 bursts, or three accounts that keep all that they can. The rest is for serving requests.
- A full server answers each new run or sweep with 507. People can still join, log in, and open,
  download and delete what they have. Saving works again once enough is deleted, or you restart it
  with more memory.
- Data that's already fuller than that opens, and loses nothing. If it takes over about 70% of the
  limit, raise that, or long traces and logging in may fail.

## What's proved, and what's tested

`stet prove` proves the claims for every input, and `stet test --scripts` runs the tests. The rules'
numbers are those in NOTES.md.

### Proved

- **Every trace keeps rules 1 to 4.** Its indices wrap at 32 bits and stay within each ring's size.
  Nothing jumps the backlog, and a completion spills only if the ring is full or others are waiting.
  Each operation passes each stage exactly once, and is reaped in the order that it was posted. The
  run ends with its last reap, and no step panics. A row's numbers agree with its lists, apart from
  `waiting`. src/trace_rules.stet has the exact words.
- **Operations take their turns.** One is submitted only when it's due, and is left waiting only if
  the ring is full. Those that are submitted or complete in a step go urgent first and then by
  number, and no ordinary one is submitted while an urgent one is left waiting (rule 10). They start
  in the order that they were submitted.
- **A download goes through the trace's rows in order,** and finishes only after the last.
- **A summary has the trace's counts of steps and spills,** and its minimums, maximums and
  percentiles are right for the latencies that were found. The simulator finds a run too long
  exactly when its trace is over the limit.
- **A sweep sends each combination's setup to the workers,** in order, and each result has the
  answer that came back. A result meets the goal exactly when it has a summary and every bound
  holds. The best is the first that does, and is null only if none does (rule 9).
- **A comparison gives two scripts the same number** exactly when they're the same.
- **Only its owner can open, add or remove a run or a sweep** (rule 6), and no route edits one.
  Looking up a run by its id gives the same answer whatever runs other people have, and likewise for
  sweeps. An account is deleted only by the library's call that asks for its password, with no grace
  after logging in (rule 12). These proofs trust the library's sign-in and store.
- **Simulations have to go through their limits.** New runs and sweeps use the workers' queue, and
  only after the server was found not to be full. A sweep or a trace holds a place under a limit as
  it runs, and no other request simulates.

### Checked as the server runs

Every change to the data has to keep to its member's quota. Every download has to end at its run's
saved count of steps, which catches a later simulator that changes a trace, unless the count stays
the same.

### Only tested

- **A trace's timing is compared with a plain model.** That covers which operations are urgent and
  when each falls due, which the proofs above take as given. It also covers `duration`,
  `reap_every`, the three limits and `waiting`.
- **The rest of a summary is only tested:** finding each latency, the count of operations, the means
  and the peaks. So is that a worker passes on the simulator's answer, that it's saved as it came,
  and that a sweep's results are just what runs would give (rule 8).
- **Reading requests and writing replies are only tested.** That covers JSON, forms, CSV, pages,
  charts and a comparison's letters. It also covers that a wrong or missing password is refused, and
  that lists and whole replies give away nothing of other people's.
- **Keeping what's saved (rule 5) is tested** through crashes, power losses, a full disk and a
  year's wait, as is that a sweep is saved whole or not at all. test/full.py checks that a server
  finds out when it's full, answers 507 and still serves its runs.
- **Digests of over 300 traces** show that they're the same as in the first version (rule 5), and
  the same if all their bursts are urgent (rule 11). They're in src/pinned.tests and
  test/largest_runs.py, and mustn't be updated.
- **That other people can't hold you up (rule 7) isn't proved.** Tests in simulated time check that
  members take turns, that each has four places for traces and one for a sweep, and that a sweep
  queues one combination at a time. Scripts try floods and stalled downloads on the built server.
  test/one_account.py measures what one account can keep, and slow/keys.py tries 100,000 keys.

Nothing checks that a worker computes on a helper thread, where it doesn't delay other requests, or
that the time a reply takes gives nothing away. Many accounts' downloads at once can still use up
the server's memory.
