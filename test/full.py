#!/usr/bin/env python3
"""Has other accounts fill a server, whose members then still get what they've saved."""
import hashlib

from common import LARGE, LONG, User, server, status_of


def download(user, path):
    """Returns the size and the digest of a whole response."""
    size, digest = 0, hashlib.sha256()
    with user.open(path) as response:
        while chunk := response.read(1 << 20):
            size += len(chunk)
            digest.update(chunk)

    return size, digest.hexdigest()


def fill_with_long_runs():
    """Returns how many were saved before one got 507."""
    total = 0
    for number in range(20):
        saved, status = User(f"filler{number}").save_until_refused("/api/runs", LONG)
        total += saved
        if status == 507:
            return total
        assert (saved, status) == (500, 409)

    raise AssertionError("the server never filled")


def check_a_large_run_is_served(user, run, csv):
    user.log_in()
    assert status_of(user, f"/runs/{run}") == 200
    assert download(user, f"/api/runs/{run}/trace.csv") == csv
    assert user.send("POST", "/api/runs", LARGE)[0] in [201, 507]


def check_a_server_full_of_long_runs():
    with server(STET_MEMORY="256M"):
        bob = User("bob")
        run = bob.json("/api/runs", LARGE)["id"]
        csv = download(bob, f"/api/runs/{run}/trace.csv")
        assert csv[0] == 52_578_039
        assert fill_with_long_runs() >= 2_500
        check_a_large_run_is_served(bob, run, csv)

    with server(STET_MEMORY="256M"):
        check_a_large_run_is_served(bob, run, csv)
        assert bob.send("DELETE", f"/api/runs/{run}")[0] == 204


check_a_server_full_of_long_runs()
