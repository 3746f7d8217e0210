# Completion Ring Simulator

An HTTP service that shows what happens when I/O completions arrive faster than a program reaps
them. You give it the sizes of a submission ring and a completion ring, and a scripted workload. It
gives you a trace of every step and a summary of latencies, to compare in a browser or download.
A sweep tries one setup with up to 100 combinations of settings, to find those that meet a goal.

## Running it

    stet build
    tmp/main

Open http://127.0.0.1:8080, make an account and press Simulate. `HOST` and `PORT` say where it
listens, `DATA` is the folder for its data (`data` by default), and `HOSTS` lists any public names
that it answers to.

**If you host it, anyone who can reach it can make many accounts,** 600 at once from one address.
Each account counts as one user, with its own turns and limits, so one person with many can crowd
out the rest. Let only people whom you trust reach it.

**Its data is kept in memory.** `STET_MEMORY` sets the limit, as in `STET_MEMORY=256M`, and
otherwise that's the container's or the machine's. Give it at least 256 MB.
- One account can keep up to 40 MB there, counting its runs, its sweeps and its idempotency keys.
  If it floods the server with the largest requests, they take about 110 MB more while they run.
- The server is full once what it keeps takes 40% of the limit. With 256 MB, that's about 3,300 runs
  of 1,000 bursts, or three accounts that keep all that they can. The rest is for serving requests.
- A full server answers each new run or sweep with 507. People can still join, log in, and open,
  download and delete what they have. Saving works again once enough is deleted, or you restart it
  with more memory.
- Data that's already fuller than that opens, and loses nothing. If it takes over about 70% of the
  limit, raise that, or long traces and logging in may fail.

From a shell:

    curl -c jar 127.0.0.1:8080/join --json '{"name": "ann", "password": "a long password"}'
    id=$(curl -s -b jar 127.0.0.1:8080/api/runs --json '{"name": "burst", "sq_size": 8,
      "cq_size": 4, "script": [{"count": 20, "duration": 3}], "reap_every": 5}' | cut -d'"' -f4)
    curl -b jar 127.0.0.1:8080/api/runs/$id; echo
    curl -b jar --compressed 127.0.0.1:8080/api/runs/$id/trace.csv

| Route | What it does |
|-|-|
| `POST /join`, `POST /login`, `POST /logout` | Start or end a session, which is kept in a cookie |
| `DELETE /me` | Deletes your account, and its runs and sweeps. Send your `password`, or you get 403 |
| `POST /api/runs` | Simulates a setup, saves the run, and returns its id and summary |
| `GET /api/runs?limit=50&from=NEXT` | Lists your runs, newest first |
| `GET /api/runs/ID`, `DELETE /api/runs/ID` | Returns a run's setup and summary, or deletes it |
| `GET /api/runs/ID/trace`, `…/trace.csv` | Sends every step, gzipped if you accept that |
| `GET /compare?run=ID&run=ID`, `/compare.csv?…` | Sets runs side by side |
| `POST /api/sweeps` | Simulates each combination, saves the sweep, and returns its results |
| `GET /api/sweeps?limit=50&from=NEXT` | Lists your sweeps, newest first |
| `GET /api/sweeps/ID`, `DELETE /api/sweeps/ID` | Returns a sweep's results and what was asked, or deletes it |
| `GET /api/sweeps/ID/results.csv` | Sends a row for each result |

To make a save or a delete safe to retry, send an `idempotency-key` header. For a day, a repeat
isn't done again. An account may use 2,000 keys in a day, and gets 429 for a new one past that.
Repeats and requests with no key still work.

## A setup

| Field | Meaning |
|-|-|
| `name` | What the run is called |
| `sq_size`, `cq_size` | How many entries the submission ring and the completion ring hold |
| `first_index` | Where each head and tail starts, 0 by default. Try 4294967290 to see them wrap |
| `script` | A list of bursts. Each has `count` operations (1), `every` steps apart (0), from step `at` on (0). Each operation takes `duration` steps. A burst may be `urgent` (false) |
| `reap_every` | The consumer reaps in each step that's a multiple of this |
| `reap_limit`, `replay_limit`, `start_limit` | The most that one step reaps, replays or starts. There's no limit by default |

Operations are numbered from 0 as they fall due, urgent or not, and ties keep the script's order. In
each step:

1. The consumer **reaps** the completion ring, if it's time to.
2. The backlog is **replayed** into that ring, oldest first, while there's room.
3. Operations whose time is up **complete**. Each is posted if the backlog is empty and the ring has
   room, and otherwise spills to the backlog.
4. Operations leave the submission ring and **start**.
5. Operations that are due are **submitted**, or wait for room.

In stages 3 and 5, the operations of bursts with `"urgent": true` go first, and each kind goes
lowest number first. So ordinary ones may wait for as long as urgent ones keep coming. An urgent
operation doesn't pass anything that's already in a ring or the backlog, and isn't hurried in
flight.

The run ends when everything has been reaped. A row of the trace lists the operations that were
`submitted`, `started`, `completed`, `posted` and `reaped` in that step, in the order that it
happened, which CSV writes as in `#7..9 #4`. It counts those that were `spilled` and `replayed`, and
then gives the state at the step's end: `waiting` (urgent or not), `in_flight`, `backlog`, and each
ring's head, tail and entries used.

A spreadsheet keeps 32,767 characters of a cell. So in CSV a longer list goes on in further rows,
which have the same `step` and leave the other numbers blank.

The summary's latencies are in steps: `queued` (due to started), `in_flight`, `backlog`, `ring`
(posted to reaped) and their `total`. Percentiles are by nearest rank.

A comparison's `Script` row has a letter for each different script, from `A`. Scripts are the same
if they have the same bursts in the same order, once defaults are filled in.

## A sweep

In a browser, use the form on a run's page. Each cell of the sweep's grid leads to the form for a
run of that combination.

In the form, write numbers without thousands separators, and put a space after each comma, as in
`4096, 16384`. A list gets 400 if any comma has a digit straight before it and exactly three digits
straight after it, since `64,128` could be one value or two.

From a shell:

    curl -b jar 127.0.0.1:8080/api/sweeps --json '{"setup": {"name": "burst", "sq_size": 8,
      "cq_size": 4, "script": [{"count": 20, "duration": 3}], "reap_every": 5},
      "vary": [{"field": "cq_size", "values": [4, 8, 16]},
               {"field": "reap_every", "values": [5, 2]}],
      "goal": {"p99": 14}}'

| Field | Meaning |
|-|-|
| `setup` | As for a run. Its name names the sweep |
| `vary` | One or two of `sq_size`, `cq_size`, `reap_every` and the three limits, each with distinct `values` in your order of preference. For a limit, `null` means none. There may be 100 combinations |
| `goal` | Optional upper bounds on `spilled`, `peak_backlog`, and the total latency's `p50`, `p90`, `p99` and `max`. Equalling a bound is good enough |

The answer has `results`, with the first field changing slowest. Each has its `values`, its
`summary` and `meets_goal`. A combination that would take too many steps has a null summary, and
doesn't meet the goal. `best` is the position, from 0, of the first result that does, or null.

The CSV's columns are the varied fields (blank for no limit), `meets_goal` (1 or 0), and the
summary's numbers, named like `spilled` and `total_p99` (blank if too long).

The largest sweep takes about 6 s on an idle server, so a proxy in front has to allow for that.

## What's proved, and what's tested

The rules' numbers are those in NOTES.md.

**Proved of the trace of every setup** (src/trace_rules.stet has the exact words):
- The run ends, and no step panics. Its last row is the one that reaps the last operation.
- Heads and tails wrap at 32 bits, and their difference never exceeds the size that you asked for.
  Each moves by just the operations that a row lists as entering or leaving (rule 1).
- While the backlog isn't empty, only its oldest entry can be posted, and a completion spills only
  if the ring is full or others are waiting (rule 2).
- There are as many operations as the script has, and each is submitted, started, completed, posted
  and reaped exactly once (rule 3).
- The consumer sees completions in the order they were posted (rule 4).
- A row's `spilled`, `replayed`, `backlog`, `in_flight` and entries used agree with its lists.
- Nothing is submitted before it's due, and one that's due is left waiting only if the ring is full.
- No ordinary operation is submitted in a step that leaves an urgent one waiting (rule 10).
- Of the operations that are due, urgent ones are submitted first, and each kind goes lowest number
  first. Those that complete in one step do so in that order too.
- Operations start in the order that they were submitted, urgent or not.

That a trace keeps to your script's timing isn't proved. These are only tested, by comparing
generated setups with a plain model:
- Which operations are urgent, and when each falls due by `at` and `every`. The proofs above take
  those as given. It's proved only that the right number are urgent, and that operations are
  numbered in the order that they fall due.
- That each takes its `duration`, and that `reap_every` and the three limits are obeyed.
- A row's `waiting`.

**Proved of a download:** it goes through the trace's rows in order, and finishes only after the
last. Writing each row as JSON, CSV or a page, and sending it, are only tested.

**Proved of a summary:**
- Its counts of steps and spills are the trace's.
- The simulator finds a run too long exactly when its trace is over the limit.
- Each minimum, maximum and percentile is right for the latencies that were found.

Finding each operation's latencies is only tested, as are the count of operations, the means, the
peaks and the charts. For runs and sweeps alike, it's also only tested that a worker passes on the
simulator's answer, whether that's a summary or "too long", and that it's saved as it came.

**Proved of a sweep:**
- It has each combination in order. A combination's setup has those values, and is otherwise the one
  that you sent.
- Each combination's setup is sent to the workers that simulate runs, and its result has the answer
  that comes back. That this is just what a run of it gives (rule 8) is only tested, by making those
  runs for generated sweeps.
- A result meets the goal exactly when it has a summary and every bound holds. The best is the first
  that meets it, and is null only if none does (rule 9).

Reading what you asked from JSON or a form, and writing the results as JSON, CSV or a page, are only
tested.

**Proved of a comparison:** two runs' scripts get the same number exactly when they're the same, and
the numbers go up from 0 with none skipped. Showing those as letters is only tested.

**Proved of saved runs and sweeps,** trusting the library's sign-in and store:
- Only its owner can open one (rule 6).
- Looking up a run by its id gives you the same answer, or the same refusal, whatever runs other
  people have, and likewise for sweeps. That lists and whole replies give nothing away is only
  tested, and how long a reply takes isn't covered.
- Nobody else can add or remove yours, and no route edits a saved one. That it's kept until you
  delete it (rule 5) is only tested.

**Proved of deleting an account** (rule 12): it's only done by the library's call that asks for your
password, with no grace after logging in. That it refuses a wrong or missing one is only tested.

**That other people can't hold you up (rule 7) isn't proved.** Only these parts are:
- New runs and sweeps are simulated through the workers' queue, and only after the server was found
  not to be full. Finding that out is only tested.
- Outside that queue, only the code that fetches a trace may simulate.
- A sweep is simulated, and a trace's rows are sent, only while its request holds a place under a
  limit.

It's only tested that members take turns, that each has four places for traces and one for a sweep,
and that a sweep queues one combination at a time. Nothing checks that a worker computes on a helper
thread, where it doesn't delay other requests. No proof limits the memory that an account takes.
test/one_account.py measures the most that one can keep, and slow/keys.py tries 100,000 keys.

**Checked as the server runs:**
- Every change to the data has to keep to your quota, and to the rules on owners and edits.
- On every download, the trace ends at the saved count of steps. That catches a later simulator
  that changes a saved run's trace, unless the count stays the same.

**Only tested:**
- That later versions give a saved run the same trace (rule 5). src/pinned.tests and test/largest_runs.py
  hold digests of over 300 traces from the first version, which mustn't be updated.
- That a script that's all urgent has the trace that it has with none urgent (rule 11).
  src/pinned.tests tries each of its setups both ways.
- That a burst stays urgent when it's saved, read back or put into a form.
- That pages, charts and comparisons show a run's own numbers, and that a spreadsheet can hold every
  cell of a trace.
- That a saved run is kept through a crash, a power loss, a full disk, other deletes and a year's
  wait (rule 5).
- That one member's flood of runs or stalled downloads doesn't hold up another (rule 7). That's
  tried in simulated time, and test/largest_runs.py tries it on the built server, along with the largest run.
- That a full server answers 507 and still serves what's saved (rule 5). test/full.py tries that on
  the built server, with 256 MB. Many accounts' downloads at once can still use up its memory.
- That a sweep is saved whole or not at all, is kept through a power loss, and goes with its
  account.
- That a flood of sweeps doesn't hold up anyone's runs or pages (rule 7), and that a long sweep
  isn't timed out. That's tried in simulated time, and test/sweeps.py tries it on the built server,
  along with the largest sweep.
