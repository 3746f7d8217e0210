#!/usr/bin/env python3
"""Has other accounts fill a server, whose members then still get what they've saved."""
import hashlib
import random
import time
import uuid
from concurrent.futures import ThreadPoolExecutor

from common import HEAVIEST_SWEEP, LARGE, LARGEST, MANY_BURSTS, WIDEST
from common import Form, User, form_for, server


def download(user, path):
    """Returns the size and the digest of a whole response."""
    size, digest = 0, hashlib.sha256()
    with user.stream(path) as response:
        while chunk := response.read(1 << 20):
            size += len(chunk)
            digest.update(chunk)

    return size, digest.hexdigest()


def fill_with_long_scripts():
    """Returns how many were saved before one got 507."""
    total = 0
    for number in range(20):
        saved, status = User(f"filler{number}").save_until_refused("/api/runs", MANY_BURSTS)
        total += saved
        if status == 507:
            return total
        assert (saved, status) == (500, 409)

    raise AssertionError("the server never filled")


def check_a_large_run_is_served(user, run, csv):
    user.log_in()
    assert user.get(f"/runs/{run}").status == 200
    assert download(user, f"/api/runs/{run}/trace.csv") == csv
    assert user.post("/api/runs", LARGE).status in [201, 507]


def check_a_server_full_of_long_scripts():
    with server(STET_MEMORY="256M"):
        bob = User("bob")
        run = bob.post("/api/runs", LARGE).json()["id"]
        csv = download(bob, f"/api/runs/{run}/trace.csv")
        assert csv[0] == 52_578_039
        assert fill_with_long_scripts() >= 2_500
        check_a_large_run_is_served(bob, run, csv)

    with server(STET_MEMORY="256M"):
        check_a_large_run_is_served(bob, run, csv)
        assert bob.delete(f"/api/runs/{run}").status == 204


def ways_to_save(setup, run, sizes):
    """A request for each route that saves. `run` is the id of a run of `setup`."""
    return [
        ("/api/runs", setup),
        ("/runs", form_for(setup)),
        ("/api/sweeps", {"setup": setup, "vary": [{"field": "cq_size", "values": sizes}]}),
        (f"/runs/{run}/sweeps", Form(first_field="cq_size", first_values=str(sizes)[1:-1])),
    ]


def save_anything_until_refused(user, run, seed):
    draw = random.Random(seed)
    while True:
        sizes = list(range(1_000, 1_000 + draw.choice([1, 2, 100])))
        path, body = draw.choice(ways_to_save(HEAVIEST_SWEEP["setup"], run, sizes))
        key = draw.choice([{}, {"idempotency-key": uuid.uuid4().hex}])
        status = user.post(path, body, key).status
        if status not in [201, 303]:
            return status


def check_a_server_that_many_fill_at_once():
    with server(STET_MEMORY="256M", DATA="crowded"):
        # These take the most memory to play.
        bob = User("bob")
        largest, widest = (bob.post("/api/runs", setup).json()["id"] for setup in [LARGEST, WIDEST])
        sweep = bob.post("/api/sweeps", HEAVIEST_SWEEP).json()["id"]
        paths = [
            f"/api/runs/{largest}/trace.csv",
            f"/api/runs/{widest}/trace.csv",
            f"/api/runs/{widest}/trace",
            f"/runs/{largest}?from=999900",
            f"/runs/{widest}",
            f"/compare?{'&'.join([f'run={largest}'] * 20)}",
            f"/sweeps/{sweep}",
            f"/sweeps/{sweep}/results/99",
            f"/api/sweeps/{sweep}/results.csv",
            "/",
        ]
        before = [download(bob, path) for path in paths]

        others = [User(f"other{number}") for number in range(16)]
        runs = [user.post("/api/runs", HEAVIEST_SWEEP["setup"]).json()["id"] for user in others]
        with ThreadPoolExecutor(16) as pool:
            refusals = list(pool.map(save_anything_until_refused, others, runs, range(16)))
        assert refusals == [507] * 16, refusals

        bob.log_in()
        with ThreadPoolExecutor(3) as pool:
            assert list(pool.map(lambda path: download(bob, path), paths)) == before

        # A little may have been freed since. These rows are large enough to fill that again.
        for path, body in ways_to_save(LARGEST, largest, [8]):
            while (status := bob.post(path, body).status) in [201, 303]:
                pass
            assert status == 507, f"{path} got {status}"

        for path in [f"/api/runs/{largest}", f"/api/sweeps/{sweep}"]:
            assert bob.delete(path).status == 204

        # Leaving makes room again.
        for user in others[:8]:
            assert user.delete("/me", {"password": user.login["password"]}).status == 204
        deadline = time.monotonic() + 30
        while (status := bob.post("/api/runs", LARGEST).status) != 201:
            assert status == 507 and time.monotonic() < deadline
            time.sleep(0.05)


def check_data_that_is_fuller_than_the_limit_allows():
    """No earlier version could save more long scripts than this in 256 MB."""
    with server(STET_MEMORY="1G", DATA="overfull"):
        bob = User("bob")
        run = bob.post("/api/runs", LARGE).json()["id"]
        csv = download(bob, f"/api/runs/{run}/trace.csv")
        others = [User(f"other{number}") for number in range(10)]
        with ThreadPoolExecutor(4) as pool:
            outcomes = pool.map(
                lambda user: user.save_until_refused("/api/runs", MANY_BURSTS), others
            )
            assert list(outcomes) == [(500, 409)] * 10
        lists = [download(user, "/") for user in others]

    with server(STET_MEMORY="256M", DATA="overfull"):
        assert [download(user, "/") for user in others] == lists
        assert bob.post("/api/runs", LARGE).status == 507
        check_a_large_run_is_served(bob, run, csv)
        assert bob.delete(f"/api/runs/{run}").status == 204


check_data_that_is_fuller_than_the_limit_allows()
check_a_server_that_many_fill_at_once()
check_a_server_full_of_long_scripts()
