#!/usr/bin/env python3
"""One account sends 100,000 idempotency keys, and everyone else's work still runs.

This takes minutes, so `stet test` leaves it out. Run it in an empty folder, with the program's path
in PROGRAM, a free port in PORT and that port's http address in URL.
"""
import pathlib
import sys
from concurrent.futures import ThreadPoolExecutor

sys.path.append(str(pathlib.Path(__file__).resolve().parent.parent / "test"))
from common import BURST, LARGE, MANY_BURSTS, User, server


def save_and_delete(user, number):
    key = {"idempotency-key": f"{number:040}"}
    reply = user.post("/api/runs", {**BURST, "name": "\x01" * 100}, key)
    if reply.status == 201:
        user.delete(f"/api/runs/{reply.json()['id']}")


def check_others_can_work(member, newcomer):
    statuses = [member.post("/api/runs", setup).status for setup in [BURST, LARGE]]
    assert statuses == [201, 201], statuses
    User(newcomer)


with server(STET_MEMORY="256M"):
    ann, bob = User("ann"), User("bob")
    with ThreadPoolExecutor(16) as pool:
        list(pool.map(lambda number: save_and_delete(ann, number), range(100_000)))
    ann.save_until_refused("/api/runs", MANY_BURSTS)
    check_others_can_work(bob, "cy")

with server(STET_MEMORY="256M"):
    check_others_can_work(bob, "di")
