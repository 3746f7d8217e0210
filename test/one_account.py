#!/usr/bin/env python3
"""Has one account leave all that it can in the server's memory, and measures how much that is."""
import pathlib
import uuid

from common import BURST, HEAVIEST_SWEEP, LARGE, Form, User, form_for, server

MOST_MEGABYTES = 40  # README.md tells a host this.

# JSON takes six bytes for each of these characters, so no name makes a longer response.
SETUP = {**BURST, "name": "\x01" * 100}
SWEEP = {"setup": SETUP, "vary": [{"field": "cq_size", "values": [1]}]}
SWEEP_FORM = Form(first_field="cq_size", first_values="1")


def megabytes_held(process):
    status = pathlib.Path(f"/proc/{process.pid}/status").read_text()
    return int(status.split("RssAnon:")[1].split()[0]) / 1024


def leave_keys(user, table, path, body):
    """Saves and deletes until that's refused, or has been done 10,000 times."""
    for _ in range(10_000):
        status = user.post(path, body, {"idempotency-key": uuid.uuid4().hex * 100}).status
        if status == 429:
            return
        assert status in [201, 303], status

        newest = user.get(f"/api/{table}?limit=1").json()[table][0]["id"]
        assert user.delete(f"/api/{table}/{newest}").status == 204


with server(STET_MEMORY="256M"):
    ann, bob = User("ann"), User("bob")

# A server that has just started holds only what's stored.
with server(STET_MEMORY="256M") as process:
    at_first = megabytes_held(process)

    # The route that leaves the most goes first, in case they share a limit.
    run = ann.post("/api/runs", SETUP).json()["id"]
    leave_keys(ann, "runs", "/api/runs", SETUP)
    leave_keys(ann, "runs", "/runs", form_for(SETUP))
    leave_keys(ann, "sweeps", "/api/sweeps", SWEEP)
    leave_keys(ann, "sweeps", f"/runs/{run}/sweeps", SWEEP_FORM)
    assert ann.delete(f"/api/runs/{run}").status == 204
    assert ann.save_until_refused("/api/sweeps", HEAVIEST_SWEEP) == (500, 409)

    assert bob.post("/api/runs", LARGE).status == 201
    User("cy")

with server(STET_MEMORY="256M") as process:
    taken = megabytes_held(process) - at_first
    assert taken <= MOST_MEGABYTES, f"one account takes {taken:.0f} MB"
