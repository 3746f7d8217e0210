"""What the scripts in this folder share: the server, its users and some setups."""
import contextlib
import http.client
import http.cookiejar
import json
import os
import subprocess
import urllib.error
import urllib.parse
import urllib.request


@contextlib.contextmanager
def server(**settings):
    """Runs the server, and then kills it without warning unless it has already stopped."""
    environment = {**os.environ, **settings}
    process = subprocess.Popen([os.environ["PROGRAM"]], stdout=subprocess.PIPE, env=environment)
    try:
        assert process.stdout.readline().startswith(b"ready"), "the server didn't start"
        yield process
    finally:
        process.kill()
        process.wait()


class Form(dict):
    """A body that's sent as a browser sends a form."""


def form_for(setup):
    return Form({"first_index": 0, **setup, "script": json.dumps(setup["script"])})


class User:
    def __init__(self, name):
        self.jar = http.cookiejar.CookieJar()
        cookies = urllib.request.HTTPCookieProcessor(self.jar)
        self.opener = urllib.request.build_opener(urllib.request.ProxyHandler({}), cookies)
        self.login = {"name": name, "password": "a long password"}
        self.open("/join", self.login).close()

    def log_in(self):
        self.jar.clear()
        self.open("/login", self.login).close()

    def open(self, path, body=None, headers={}):
        data = None if body is None else json.dumps(body).encode()
        headers = {"content-type": "application/json", **headers} if data else headers
        request = urllib.request.Request(os.environ["URL"] + path, data, headers)
        return self.opener.open(request, timeout=120)

    def json(self, path, body=None):
        with self.open(path, body) as response:
            return json.load(response)

    def start(self, path, body, method="POST", headers={}):
        """Sends JSON or a Form, and returns the connection without waiting for its response."""
        connection = http.client.HTTPConnection("127.0.0.1", int(os.environ["PORT"]), timeout=120)
        cookie = "; ".join(f"{cookie.name}={cookie.value}" for cookie in self.jar)
        if isinstance(body, Form):
            kind, text = "application/x-www-form-urlencoded", urllib.parse.urlencode(body)
        else:
            kind, text = "application/json", None if body is None else json.dumps(body)
        connection.request(method, path, text, {"content-type": kind, "cookie": cookie, **headers})
        return connection

    def send(self, method, path, body=None, headers={}):
        """Returns the response's status and body, even if it's a refusal or a redirect."""
        with contextlib.closing(self.start(path, body, method, headers)) as connection:
            response = connection.getresponse()
            return response.status, response.read()

    def save_until_refused(self, path, body):
        """Returns how many were saved, and the status of the refusal."""
        saved = 0
        while (status := self.send("POST", path, body)[0]) == 201:
            saved += 1
        return saved, status


def status_of(user, path):
    try:
        with user.open(path) as response:
            return response.status
    except urllib.error.HTTPError as error:
        return error.code


def read_back(setup):
    """A burst that was sent without `urgent` is read back as not urgent."""
    return {**setup, "script": [{"urgent": False, **burst} for burst in setup["script"]]}


SMALL = {"name": "small", "sq_size": 4, "cq_size": 1, "script": [{"duration": 1}], "reap_every": 2}

BURST = {
    "name": "burst",
    "sq_size": 8,
    "cq_size": 4,
    "script": [{"count": 20, "duration": 3}],
    "reap_every": 5,
}

# This takes 900,001 steps, and much memory to simulate.
LARGE = {**BURST, "script": [{"count": 100_000, "duration": 3}], "reap_every": 9, "reap_limit": 1}

# This takes much memory to keep.
LONG = {**BURST, "script": [{"duration": 1}] * 1_000}

# No row is larger than this sweep: it has the longest name, the longest script and 100 summaries.
HEAVIEST_SWEEP = {
    "setup": {**LONG, "name": "😀" * 100, "sq_size": 1_000, "reap_every": 1},
    "vary": [{"field": "cq_size", "values": list(range(1_000, 1_100))}],
}

# This is at every limit: 1,000 bursts, 100,000 operations and 1,000,000 steps. Its indices wrap
# halfway, and nearly everything waits in the backlog.
LARGEST = {
    "name": "é" * 100,
    "sq_size": 4096,
    "cq_size": 8,
    "first_index": 2**32 - 50_000,
    "script": [{"at": i, "count": 100, "every": 7, "duration": 1 + i * 37 % 500} for i in range(999)]
    + [{"at": 999_105, "count": 100, "every": 0, "duration": 1}],
    "reap_every": 9,
    "reap_limit": 1,
}

# This is the other extreme: every operation passes each stage in the same step.
WIDEST = {
    "name": "widest",
    "sq_size": 2**32 - 1,
    "cq_size": 2**32 - 1,
    "first_index": 2**32 - 1,
    "script": [{"count": 100_000, "duration": 1}],
    "reap_every": 1,
}
