# Reviews

## 2027-01-07, of b049fd5

One bug was found. Every trace, summary and sweep that was checked was right.

### Bug: one account can fill the server's memory, and then nobody else's runs work

**Input.** Start the server with `STET_MEMORY=256M`, the size that README.md talks of. Ann and Bob
join, and then:

1. Ann repeats this 100,000 times, 16 at a time, which takes two or three minutes. She sends
   `POST /api/runs` with a new `idempotency-key` of 40 digits, and deletes the run that she gets.
   The body is `{"name": NAME, "sq_size": 8, "cq_size": 4, "reap_every": 5, "script": [{"count": 20,
   "duration": 3}]}`, where NAME is 100 of `\u0001`. About 92,000 succeed, and the rest get 507.
2. With no key, she saves runs whose script is 1,000 of `{"duration": 1}`, until she gets 507. That
   takes about 280.
3. Bob sends the small run above, named `burst`. Then he sends it with `"count": 100000`,
   `"reap_every": 9` and `"reap_limit": 1`. Somebody else tries to join.

**The right answer.** Both of Bob's runs get 201, and joining works. Rule 7 in NOTES.md says that
one account's simulations can't keep another's from running. README.md tells a host that an account
can store about 40 MB, and that it takes five or six to fill this server.

**What it did,** in both of two tries. After step 1 Ann had no runs, and the server held 172 MB.
Bob's small run got 507 "there's no room to save it", his large one got 500 "it may have been
done", and joining got 503. After a restart his small run was saved, but the other two still failed.
They worked once Ann had deleted her account.

With no keys in step 1, the server held 12 MB after it, and all of step 3 worked. The odd name only
makes it worse. Step 1 leaves 106 MB with the name `burst`, and 137 MB with 100 emoji. Through the
form's route, `POST /runs`, it leaves 42 MB.

### For the owner to decide

These aren't counted as bugs. Each was seen, and could hurt a user.

- **Several accounts can crowd out the rest, with downloads too.** README.md warns of what accounts
  store. With 256 MB, 15 accounts that each left four downloads of the largest run unread made
  another member's large run get 500, until they hung up. Should there be a limit on all downloads
  together?
- **An urgent completion waits behind the backlog** (the open question in NOTES.md). Take `sq_size`
  4, `cq_size` 2, `reap_every` 2, `replay_limit` 1 and `[{"count": 8, "duration": 1}, {"at": 2,
  "duration": 1, "urgent": true}]`. The urgent one spills in step 4 though the ring has room, and is
  reaped last, in step 12. SPEC.md requires that.
- **A sweep's form reads `1,024, 2,048` as 1, 24, 2 and 48,** with no warning. Its help does say
  that commas separate values, and the grid shows what was tried.
- **A form that's sent after its session has ended loses what was typed,** as NOTES.md says. That
  may be a long script.
- **A later simulator can change a saved run's trace without warning,** if the count of steps stays
  the same. A build that ignored `every` sent a different trace for an old run, with 200. The owner
  has already decided against keeping a digest.
- **A shutdown drops a sweep that needs over 8 s more,** and answers 504. The server then exits with
  143, where NOTES.md says 1. Large sweeps took 9 s here, where README.md says about 6.

### What was tried, on the built server

- 1,500 random setups against a separate model written from README.md: JSON, CSV and summaries, with
  urgent bursts, ties, every limit and wrapping indices. Also 150 sweeps (649 combinations), with
  their goals, their CSV and a cell's form, and the order of 100,000 completions from mixed bursts.
- Runs of 1,000,000 and 1,000,001 steps, the largest pages, sweeps and forms, and downloads that
  were read slowly for up to 88 s.
- Odd names, bad numbers, misspelt and repeated fields, and bad positions in lists and pages.
- A stranger and another member on the routes for runs and sweeps, a write from another site, and
  keys that were repeated or reused.
- Racing for the quota and to delete, and paging while deleting. Floods of downloads, abandoned runs
  and 30 members' sweeps, on one core and on four.
- A crash, a shutdown, a logout and leaving during a sweep. Data that was cut short, damaged,
  replaced while in use, reached through a link or opened by a second server.

No page was seen in a browser. Only their HTML was read.

## 2027-01-07, of d9c9642

No new bug was found. This review looked where the one above didn't. The code is the same as it was
then, so that review's bug is still open.

### For the owner to decide

These aren't counted as bugs. Each was seen, and could hurt a user.

- **A wrong password deletes an account, for ten minutes after logging in.** Join, save a run, and
  send `DELETE /me` with `{"password": "not my password"}`, or with no body. It gets 204, and the
  account is gone for good. After ten minutes both get 403. The code means to allow that time, but
  README.md only says "Send your `password`". Should it always be checked?
- **A full server also withholds what's already saved.** README.md says only that nobody can save
  anything. With `STET_MEMORY=256M`, other accounts saved runs of 1,000 bursts until they got 507.
  Bob's largest run then got 503, for its page and its CSV. After a restart the page opened, but the
  CSV broke off. His small run's page still opened, and all was well once one of those accounts had
  been deleted.
- **Upgrading a nearly full server to this version can stop people from logging in.** With 256 MB,
  the version before urgent bursts (e282a5b) held 4,500 runs of 1,000 bursts in 171 MB, and logging
  in and saving worked. This version needs 206 MB for the same data. Saving then gets 507 and
  logging in gets 503, even after a restart, so only a member who's still logged in can make room.
  Should README.md tell a host to allow a fifth more memory?
- **Many members who page through long runs hold up a small run's page.** While 30 accounts each
  kept opening the last page of the largest run, another member's page for a run of 26 steps took up
  to 6 s on four cores, and 17 s on one. New runs weren't held up, and one account alone couldn't do
  it.
- **Setting `HOSTS` as README.md says isn't enough to host it.** With `HOSTS=rings.example` the
  server refuses to start. Its error says to set `STET_BEHIND_PROXY`, which README.md leaves out.
- **A comparison doesn't show that two runs' scripts differ.** Compare the ticket's case 1 with and
  without `urgent`. Their latencies differ, but their setups look the same.

### What was tried, on the built server

- Real data from the first version (0fb35ee) and from the one with sweeps (e282a5b), opened by this
  one: 101 runs, 50 sweeps, a session and idempotency keys. Setups, summaries and traces were
  unchanged, even when the upgrade was killed at eight different times. Going back a version is
  refused, and loses nothing.
- Accounts: leaving and then joining with the same name, a deleted account's sessions and keys,
  names that differ by case, spaces or accents, odd passwords, guessing, and a proxy's headers.
- Downloads that were cut off by a shutdown, a crash, a logout or leaving, over HTTP/1.1 and 1.0.
  Each ended in an error, so none could pass for a whole trace. One whose run was deleted finished.
  Also `HEAD`, a range, ten kinds of `accept-encoding`, and odd names in file names and in CSV.
- Forms, read from the HTML and sent back as a browser would: odd names, limits up to 2^63 - 1, and
  the longest script with indents. Only a line break in a name was lost.
- Every point of the charts of 20 runs against their traces, alone and compared, around the lengths
  where points merge. For 13 of them, every page of steps against the CSV.
- With 256 MB: one account's unread pages of 3.6 MB and half-sent bodies, and a stranger's 600
  half-sent logins. None held up another member. Making and deleting 20,000 large runs without keys
  left 2 MB on disk, and an account's 500 large sweeps took about what README.md says.

No page has yet been seen in a browser, since there was none to use.
