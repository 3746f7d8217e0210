# Reviews

## 2027-01-07, of b049fd5

One bug was found. Every trace, summary and sweep that was checked was right.

### Bug: one account can fill the server's memory, and then nobody else's runs work

**Input.** Start the server with `STET_MEMORY=256M`, the size that README.md talks of. Ann and Bob
join, and then:

1. Ann repeats this 100,000 times, 16 at a time, which takes two or three minutes. She sends
   `POST /api/runs` with a new `idempotency-key` of 40 digits, and deletes the run that she gets.
   The body is `{"name": NAME, "sq_size": 8, "cq_size": 4, "reap_every": 5, "script": [{"count": 20,
   "duration": 3}]}`, where NAME is 100 of `\u0001`. About 92,000 succeed, and the rest get 507.
2. With no key, she saves runs whose script is 1,000 of `{"duration": 1}`, until she gets 507. That
   takes about 280.
3. Bob sends the small run above, named `burst`. Then he sends it with `"count": 100000`,
   `"reap_every": 9` and `"reap_limit": 1`. Somebody else tries to join.

**The right answer.** Both of Bob's runs get 201, and joining works. Rule 7 in NOTES.md says that
one account's simulations can't keep another's from running. README.md tells a host that an account
can store about 40 MB, and that it takes five or six to fill this server.

**What it did,** in both of two tries. After step 1 Ann had no runs, and the server held 172 MB.
Bob's small run got 507 "there's no room to save it", his large one got 500 "it may have been
done", and joining got 503. After a restart his small run was saved, but the other two still failed.
They worked once Ann had deleted her account.

With no keys in step 1, the server held 12 MB after it, and all of step 3 worked. The odd name only
makes it worse. Step 1 leaves 106 MB with the name `burst`, and 137 MB with 100 emoji. Through the
form's route, `POST /runs`, it leaves 42 MB.

### For the owner to decide

These aren't counted as bugs. Each was seen, and could hurt a user.

- **Several accounts can crowd out the rest, with downloads too.** README.md warns of what accounts
  store. With 256 MB, 15 accounts that each left four downloads of the largest run unread made
  another member's large run get 500, until they hung up. Should there be a limit on all downloads
  together?
- **An urgent completion waits behind the backlog** (the open question in NOTES.md). Take `sq_size`
  4, `cq_size` 2, `reap_every` 2, `replay_limit` 1 and `[{"count": 8, "duration": 1}, {"at": 2,
  "duration": 1, "urgent": true}]`. The urgent one spills in step 4 though the ring has room, and is
  reaped last, in step 12. SPEC.md requires that.
- **A sweep's form reads `1,024, 2,048` as 1, 24, 2 and 48,** with no warning. Its help does say
  that commas separate values, and the grid shows what was tried.
- **A form that's sent after its session has ended loses what was typed,** as NOTES.md says. That
  may be a long script.
- **A later simulator can change a saved run's trace without warning,** if the count of steps stays
  the same. A build that ignored `every` sent a different trace for an old run, with 200. The owner
  has already decided against keeping a digest.
- **A shutdown drops a sweep that needs over 8 s more,** and answers 504. The server then exits with
  143, where NOTES.md says 1. Large sweeps took 9 s here, where README.md says about 6.

### What was tried, on the built server

- 1,500 random setups against a separate model written from README.md: JSON, CSV and summaries, with
  urgent bursts, ties, every limit and wrapping indices. Also 150 sweeps (649 combinations), with
  their goals, their CSV and a cell's form, and the order of 100,000 completions from mixed bursts.
- Runs of 1,000,000 and 1,000,001 steps, the largest pages, sweeps and forms, and downloads that
  were read slowly for up to 88 s.
- Odd names, bad numbers, misspelt and repeated fields, and bad positions in lists and pages.
- A stranger and another member on the routes for runs and sweeps, a write from another site, and
  keys that were repeated or reused.
- Racing for the quota and to delete, and paging while deleting. Floods of downloads, abandoned runs
  and 30 members' sweeps, on one core and on four.
- A crash, a shutdown, a logout and leaving during a sweep. Data that was cut short, damaged,
  replaced while in use, reached through a link or opened by a second server.

No page was seen in a browser. Only their HTML was read.
