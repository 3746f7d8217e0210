#!/usr/bin/env python3
"""Tries the largest scripts with urgent bursts on the built server."""
import json
import os
import urllib.parse

from common import LARGEST, User, server

# 50,000 urgent operations each pass 49,999 ordinary ones that are waiting.
OVERTAKING = {
    "name": "overtaking",
    "sq_size": 1,
    "cq_size": 16,
    "script": [
        {"count": 50_000, "duration": 1},
        {"at": 1, "count": 50_000, "duration": 1, "urgent": True},
    ],
    "reap_every": 1,
}

# Every other burst of the largest run is urgent.
ALTERNATING = {
    **LARGEST,
    "script": [{**burst, "urgent": i % 2 == 1} for i, burst in enumerate(LARGEST["script"])],
}


def check_urgent_operations_pass_a_long_queue(user):
    run = user.json("/api/runs", OVERTAKING)
    steps = user.json(f"/api/runs/{run['id']}/trace")["steps"]
    assert run["summary"]["steps"] == len(steps) == 100_003

    order = [0, *range(50_000, 100_000), *range(1, 50_000)]
    assert [step["reaped"] for step in steps] == [[], [], []] + [[operation] for operation in order]


def check_a_sweep_of_a_long_queue(user):
    vary = [{"field": "cq_size", "values": list(range(1, 101))}]
    answer = user.json("/api/sweeps", {"setup": OVERTAKING, "vary": vary})
    assert [result["summary"]["steps"] for result in answer["results"]] == [100_003] * 100


def check_the_form_takes_the_longest_script(user):
    # A browser ends each line with CR LF.
    script = json.dumps(ALTERNATING["script"], indent=4).replace("\n", "\r\n")
    form = urllib.parse.urlencode({**ALTERNATING, "script": script})
    with user.opener.open(os.environ["URL"] + "/runs", form.encode()) as response:
        path = urllib.parse.urlparse(response.url).path

    assert user.json("/api" + path)["setup"] == ALTERNATING


with server():
    ann = User("ann")
    check_urgent_operations_pass_a_long_queue(ann)
    check_a_sweep_of_a_long_queue(ann)
    check_the_form_takes_the_longest_script(ann)
