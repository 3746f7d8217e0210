#!/usr/bin/env python3
"""Tries the built server, for what a simulation can't show: real sockets, files and sizes.

It starts in an empty folder, with the program's path in PROGRAM and its address in URL.
"""
import contextlib
import http.cookiejar
import json
import os
import subprocess
import urllib.request


@contextlib.contextmanager
def server():
    """Runs the server, and then kills it without warning unless it has already stopped."""
    process = subprocess.Popen([os.environ["PROGRAM"]], stdout=subprocess.PIPE)
    try:
        assert process.stdout.readline().startswith(b"ready"), "the server didn't start"
        yield process
    finally:
        process.kill()
        process.wait()


class User:
    def __init__(self, name):
        cookies = urllib.request.HTTPCookieProcessor(http.cookiejar.CookieJar())
        self.opener = urllib.request.build_opener(urllib.request.ProxyHandler({}), cookies)
        self.open("/join", {"name": name, "password": "a long password"}).close()

    def open(self, path, body=None, headers={}):
        data = None if body is None else json.dumps(body).encode()
        headers = {"content-type": "application/json", **headers} if data else headers
        request = urllib.request.Request(os.environ["URL"] + path, data, headers)
        return self.opener.open(request, timeout=120)

    def json(self, path, body=None):
        with self.open(path, body) as response:
            return json.load(response)


SMALL = {"name": "small", "sq_size": 4, "cq_size": 1, "script": [{"duration": 1}], "reap_every": 2}

with server() as process:
    ann = User("ann")
    assert ann.json("/api/runs", SMALL)["name"] == "small"
    process.terminate()
    assert process.wait(15) == 0, "the server didn't stop cleanly"
