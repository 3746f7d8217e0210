"""What the scripts in this folder share: the server, its users and some setups."""
import contextlib
import http.client
import json
import os
import subprocess
import urllib.parse


@contextlib.contextmanager
def server(**settings):
    """Runs the server, and then kills it without warning unless it has already stopped."""
    environment = {**os.environ, **settings}
    process = subprocess.Popen([os.environ["PROGRAM"]], stdout=subprocess.PIPE, env=environment)
    try:
        assert process.stdout.readline().startswith(b"ready"), "the server didn't start"
        yield process
    finally:
        process.kill()
        process.wait()


class Form(dict):
    """A body that's sent as a browser sends a form."""


def form_for(setup):
    return Form({"first_index": 0, **setup, "script": json.dumps(setup["script"])})


class Reply:
    """Waits for the whole of a connection's response, which may be a refusal or a redirect."""

    def __init__(self, connection):
        with contextlib.closing(connection):
            response = connection.getresponse()
            self.status, self.headers = response.status, response.headers
            self.body = response.read()

    def text(self):
        assert self.status in [200, 201], (self.status, self.body)
        return self.body.decode()

    def json(self):
        return json.loads(self.text())


class User:
    def __init__(self, name):
        self.login = {"name": name, "password": "a long password"}
        self.log_in("/join")

    def log_in(self, path="/login"):
        self.cookies = []
        reply = self.post(path, self.login)
        assert reply.status == 303, reply.status
        self.cookies = [cookie.split(";")[0] for cookie in reply.headers.get_all("set-cookie")]
        assert self.get(reply.headers["location"]).status == 200

    def start(self, method, path, body=None, headers={}):
        """Sends any JSON or Form, and returns the connection without waiting for its response."""
        headers = {"cookie": "; ".join(self.cookies), **headers}
        if isinstance(body, Form):
            headers["content-type"] = "application/x-www-form-urlencoded"
            body = urllib.parse.urlencode(body)
        elif body is not None:
            headers["content-type"] = "application/json"
            body = json.dumps(body)

        connection = http.client.HTTPConnection("127.0.0.1", int(os.environ["PORT"]), timeout=120)
        connection.request(method, path, body, headers)
        return connection

    def get(self, path):
        return Reply(self.start("GET", path))

    def post(self, path, body, headers={}):
        return Reply(self.start("POST", path, body, headers))

    def delete(self, path, body=None):
        return Reply(self.start("DELETE", path, body))

    @contextlib.contextmanager
    def stream(self, path, headers={}):
        """Gets a response whose body is left for the caller to read, and then hangs up."""
        with contextlib.closing(self.start("GET", path, headers=headers)) as connection:
            with connection.getresponse() as response:
                assert response.status == 200, response.status
                yield response

    def save_until_refused(self, path, body):
        """Returns how many were saved, and the status of the refusal."""
        saved = 0
        while (status := self.post(path, body).status) == 201:
            saved += 1
        return saved, status


def read_back(setup):
    """A burst that was sent without `urgent` is read back as not urgent."""
    return {**setup, "script": [{"urgent": False, **burst} for burst in setup["script"]]}


BURST = {
    "name": "burst",
    "sq_size": 8,
    "cq_size": 4,
    "script": [{"count": 20, "duration": 3}],
    "reap_every": 5,
}

ONE_OPERATION = {
    "name": "one operation",
    "sq_size": 4,
    "cq_size": 1,
    "script": [{"duration": 1}],
    "reap_every": 2,
}

# This takes 900,001 steps, and much memory to simulate.
LARGE = {**BURST, "script": [{"count": 100_000, "duration": 3}], "reap_every": 9, "reap_limit": 1}

# This takes much memory to keep.
MANY_BURSTS = {**BURST, "script": [{"duration": 1}] * 1_000}

# No row is larger than this sweep: it has the longest name, the longest script and 100 summaries.
HEAVIEST_SWEEP = {
    "setup": {**MANY_BURSTS, "name": "😀" * 100, "sq_size": 1_000, "reap_every": 1},
    "vary": [{"field": "cq_size", "values": list(range(1_000, 1_100))}],
}

# This is at every limit: 1,000 bursts, 100,000 operations and 1,000,000 steps. Its indices wrap
# halfway, and nearly everything waits in the backlog.
LARGEST = {
    "name": "é" * 100,
    "sq_size": 4096,
    "cq_size": 8,
    "first_index": 2**32 - 50_000,
    "script": [{"at": i, "count": 100, "every": 7, "duration": 1 + i * 37 % 500} for i in range(999)]
    + [{"at": 999_105, "count": 100, "every": 0, "duration": 1}],
    "reap_every": 9,
    "reap_limit": 1,
}

# This is the other extreme: every operation passes each stage in the same step.
WIDEST = {
    "name": "widest",
    "sq_size": 2**32 - 1,
    "cq_size": 2**32 - 1,
    "first_index": 2**32 - 1,
    "script": [{"count": 100_000, "duration": 1}],
    "reap_every": 1,
}
