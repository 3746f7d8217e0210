#!/usr/bin/env python3
"""Tries the largest sweeps on the built server, alone and in a flood."""
import csv
import time

from common import LARGE, LARGEST, ONE_OPERATION, Reply, User, read_back, server

# Each of its 100 runs has 100,000 operations and 900,001 steps.
LARGE_SWEEP = {"setup": LARGE, "vary": [{"field": "cq_size", "values": list(range(1, 101))}]}

# Its first column is at every limit of a run, and the other runs are found to be too long only at
# their last step.
LARGEST_SWEEP = {
    "setup": LARGEST,
    "vary": [
        {"field": "cq_size", "values": list(range(8, 58))},
        {"field": "reap_every", "values": [9, 10]},
    ],
    "goal": {"spilled": 100_000, "peak_backlog": 100_000, "p50": 10**6, "p90": 10**6, "max": 10**6},
}


def check_a_flood_of_sweeps_holds_up_nobody_else(user, other):
    flood = [user.start("POST", "/api/sweeps", LARGE_SWEEP) for _ in range(32)]
    time.sleep(0.2)  # This lets the first get under way. It takes seconds.
    assert other.post("/api/runs", ONE_OPERATION).json()["summary"]["operations"] == 1
    assert other.get("/").status == 200
    saved_meanwhile = user.get("/api/sweeps").json()["sweeps"]

    replies = [Reply(connection) for connection in flood]
    assert saved_meanwhile == []
    assert sorted(reply.status for reply in replies) == [201] + [429] * 31
    answer = next(reply for reply in replies if reply.status == 201).json()
    assert [result["summary"]["steps"] for result in answer["results"]] == [900_001] * 100


def check_the_largest_sweep(user, answer, first_summary):
    saved = user.get(f"/api/sweeps/{answer['id']}").json()
    assert saved == {**answer, **LARGEST_SWEEP, "setup": read_back(LARGEST)}
    assert saved["results"][0]["summary"] == first_summary and saved["best"] == 0
    assert [result["summary"] is None for result in saved["results"]] == [False, True] * 50

    rows = csv.DictReader(user.get(f"/api/sweeps/{answer['id']}/results.csv").text().splitlines())
    assert [row["steps"] for row in rows] == ["1000000", ""] * 50

    assert user.get(f"/sweeps/{answer['id']}").text().count("too long") == 50
    assert user.get(f"/sweeps/{answer['id']}/results/99").status == 200


with server():
    ann, bo = User("ann"), User("bo")
    largest_run = bo.post("/api/runs", LARGEST).json()
    largest = bo.post("/api/sweeps", LARGEST_SWEEP).json()

    cut_off = ann.start("POST", "/api/sweeps", LARGE_SWEEP)
    time.sleep(0.2)

cut_off.close()

# That server was killed partway through Ann's sweep. Bo's has to come from the disk.
with server():
    assert ann.get("/api/sweeps").json()["sweeps"] == []
    check_the_largest_sweep(bo, largest, largest_run["summary"])
    check_a_flood_of_sweeps_holds_up_nobody_else(ann, bo)
