#!/usr/bin/env python3
"""Tries the largest runs on the built server: their traces, pages and forms, and floods of them.

It starts in an empty folder, with the program's path in PROGRAM and its address in URL.
"""
import contextlib
import csv
import gzip
import hashlib
import io
import json
import time

from common import LARGEST, ONE_OPERATION, WIDEST, Form, Reply, User, form_for, read_back, server

# This has the longest list: one step reaps every operation, and hardly any are consecutive.
INTERLEAVED = {
    "name": "interleaved",
    "sq_size": 2,
    "cq_size": 100_000,
    "script": [{"count": 50_000, "every": 1, "duration": duration} for duration in [1, 5]],
    "reap_every": 60_000,
}

# Every other burst of the largest run is urgent.
ALTERNATING = {
    **LARGEST,
    "script": [{**burst, "urgent": i % 2 == 1} for i, burst in enumerate(LARGEST["script"])],
}

# Digests of the downloads that the first version of the service sent. A saved run has to keep its
# trace, so don't update these (see src/pinned.tests).
LARGEST_DIGESTS = {
    "trace": "3b451d4ad8fb072569d49f90c4f0e21c",
    "trace.csv": "c811aad6eb7642b5cb9518d90314c83f",
}

WIDEST_DIGESTS = {
    "trace": "041b5f960c3a632965cc29b9d6812758",
    "trace.csv": "a836132ebcbb702b04407a258c60e2b0",
}

GZIP = {"accept-encoding": "gzip"}


def operations_in(cell):
    for word in cell.split():
        first, _, last = word.removeprefix("#").partition("..")
        yield from range(int(first), int(last or first) + 1)


def check_the_csv_keeps_the_rules(user, run):
    completed, posted, reaped, steps = [], [], [], 0
    with user.stream(f"/api/runs/{run}/trace.csv", headers=GZIP) as response:
        for row in csv.DictReader(io.TextIOWrapper(gzip.open(response), newline="")):
            assert int(row["step"]) == steps
            for ring in ["sq", "cq"]:
                used = (int(row[ring + "_tail"]) - int(row[ring + "_head"])) % 2**32
                assert used == int(row[ring + "_used"]) <= LARGEST[ring + "_size"]
            completed += operations_in(row["completed"])
            posted += operations_in(row["posted"])
            reaped += operations_in(row["reaped"])
            steps += 1

    assert steps == 1_000_000 and row["cq_head"] == "50000"
    assert completed == posted == reaped and sorted(reaped) == list(range(100_000))


def check_the_longest_list_fits_a_spreadsheet(user):
    run = user.post("/api/runs", INTERLEAVED).json()["id"]
    rows = list(csv.DictReader(user.get(f"/api/runs/{run}/trace.csv").text().splitlines()))
    assert max(len(cell) for row in rows for cell in row.values()) <= 32_767
    posted = [operation for row in rows for operation in operations_in(row["posted"])]
    reaped = [operation for row in rows for operation in operations_in(row["reaped"])]
    assert reaped == posted and sorted(reaped) == list(range(100_000))


def check_the_json_is_whole(user, run):
    with user.stream(f"/api/runs/{run}/trace", headers=GZIP) as response:
        lines, end = 0, b""
        body = gzip.open(response)
        while chunk := body.read(1 << 20):
            lines, end = lines + chunk.count(b"\n"), (end + chunk)[-20:]

    assert lines == 1_000_002 and end.endswith(b'"backlog":0}\n]}\n')


def check_the_downloads_have_not_changed(user, run, digests):
    for path, pinned in digests.items():
        with user.stream(f"/api/runs/{run}/{path}", headers=GZIP) as response:
            digest, body = hashlib.sha256(), gzip.open(response)
            while chunk := body.read(1 << 20):
                digest.update(chunk)

        assert digest.hexdigest()[:32] == pinned, f"{path} is now {digest.hexdigest()[:32]}"


def check_the_pages(user, run):
    twenty = "&".join([f"run={run}"] * 20)
    for path in ["/", f"/runs/{run}?from=999900", f"/compare?{twenty}", f"/compare.csv?{twenty}"]:
        assert LARGEST["name"] in user.get(path).text()


def as_a_browser_sends(setup):
    """A browser ends each line of the script with CR LF."""
    return json.dumps(setup["script"], indent=4).replace("\n", "\r\n")


def check_the_form_takes_the_longest_script(user, setup, typed):
    reply = user.post("/runs", Form(form_for(setup), script=typed))
    assert reply.status == 303

    path = reply.headers["location"]
    assert "<td>Operations</td><td>100000</td>" in user.get(path).text()
    assert user.get("/api" + path).json()["setup"] == read_back(setup)


def check_stalled_downloads_hold_up_nobody_else(user, run, other, other_run):
    with contextlib.ExitStack() as downloads:
        for _ in range(4):
            downloads.enter_context(user.stream(f"/api/runs/{run}/trace"))
        assert user.get(f"/api/runs/{run}/trace").status == 429
        assert other.get(f"/api/runs/{other_run}/trace").status == 200
        assert other.post("/api/runs", ONE_OPERATION).json()["summary"]["operations"] == 1

    # Hanging up gives the places back.
    deadline = time.monotonic() + 30
    while user.get(f"/runs/{run}").status == 429:
        assert time.monotonic() < deadline
        time.sleep(0.05)


def check_a_flood_of_runs_holds_up_nobody_else(user, other):
    flood = [user.start("POST", "/api/runs", LARGEST) for _ in range(30)]
    time.sleep(0.02)  # This lets them reach the queue. On a slow machine, fewer will have.
    other_id = other.post("/api/runs", ONE_OPERATION).json()["id"]
    ids = [Reply(connection).json()["id"] for connection in flood]

    # Ids sort in the order that their runs were saved. In a plain queue, this one would be last.
    assert sum(id > other_id for id in ids) >= 8


with server():
    ann, bo = User("ann"), User("bo")
    largest = ann.post("/api/runs", LARGEST).json()
    widest = ann.post("/api/runs", WIDEST).json()
    bos_run = bo.post("/api/runs", ONE_OPERATION).json()

# That server was killed, so the runs have to come from the disk.
with server() as process:
    saved = ann.get(f"/api/runs/{largest['id']}").json()
    assert saved["setup"] == read_back(LARGEST) and saved["summary"] == largest["summary"]

    check_the_csv_keeps_the_rules(ann, largest["id"])
    check_the_longest_list_fits_a_spreadsheet(ann)
    check_the_json_is_whole(ann, largest["id"])
    check_the_downloads_have_not_changed(ann, largest["id"], LARGEST_DIGESTS)
    check_the_downloads_have_not_changed(ann, widest["id"], WIDEST_DIGESTS)
    check_the_pages(ann, largest["id"])
    check_the_form_takes_the_longest_script(ann, LARGEST, json.dumps(LARGEST["script"], indent=2))
    check_the_form_takes_the_longest_script(ann, ALTERNATING, as_a_browser_sends(ALTERNATING))
    check_stalled_downloads_hold_up_nobody_else(ann, largest["id"], bo, bos_run["id"])
    check_a_flood_of_runs_holds_up_nobody_else(ann, bo)

    process.terminate()
    assert process.wait(15) == 0, "the server didn't stop cleanly"
