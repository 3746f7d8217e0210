#!/usr/bin/env python3
"""Tries the longest queue that urgent operations can pass, on the built server."""
from common import User, server

# 50,000 urgent operations each pass 49,999 ordinary ones that are waiting.
OVERTAKING = {
    "name": "overtaking",
    "sq_size": 1,
    "cq_size": 16,
    "script": [
        {"count": 50_000, "duration": 1},
        {"at": 1, "count": 50_000, "duration": 1, "urgent": True},
    ],
    "reap_every": 1,
}


def check_urgent_operations_pass_a_long_queue(user):
    run = user.post("/api/runs", OVERTAKING).json()
    steps = user.get(f"/api/runs/{run['id']}/trace").json()["steps"]
    assert run["summary"]["steps"] == len(steps) == 100_003

    order = [0, *range(50_000, 100_000), *range(1, 50_000)]
    assert [step["reaped"] for step in steps] == [[], [], []] + [[operation] for operation in order]


def check_a_sweep_of_a_long_queue(user):
    vary = [{"field": "cq_size", "values": list(range(1, 101))}]
    answer = user.post("/api/sweeps", {"setup": OVERTAKING, "vary": vary}).json()
    assert [result["summary"]["steps"] for result in answer["results"]] == [100_003] * 100


with server():
    ann = User("ann")
    check_urgent_operations_pass_a_long_queue(ann)
    check_a_sweep_of_a_long_queue(ann)
