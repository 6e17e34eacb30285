"""What the scripts share for starting the built server and calling it."""
import contextlib
import http.client
import json
import os
import pathlib
import subprocess
import tarfile
import time


class Server:
    """The built server, which runs until its `with` block ends. `settings` go in its environment."""

    def __init__(self, **settings):
        self.settings = {"ADMIN_NAME": "admin", "ADMIN_PASSWORD": "admin password", **settings}

    def __enter__(self):
        self.start()
        return self

    def __exit__(self, *_):
        self.kill()

    def start(self, **changed_settings):
        env = {**os.environ, **self.settings, **changed_settings}
        with open("server.log", "a") as log:
            self.process = subprocess.Popen([env["PROGRAM"]], env=env, stdout=subprocess.PIPE, stderr=log)
        assert self.process.stdout.readline(), "the server didn't start"

    def stop(self):
        """Asks it to shut down, which it has to do cleanly."""
        self.process.terminate()
        assert self.process.wait(30) == 0

    def kill(self):
        self.process.kill()
        self.process.wait()

    def kill_and_restart(self):
        self.kill()
        self.start()


@contextlib.contextmanager
def upgraded(script, **settings):
    """Runs the server on an earlier version's data, which is in the .tar.gz that's named after `script`.

    Yields the server, Pat's token and the path of Pat's matter.
    """
    with tarfile.open(pathlib.Path(script).with_suffix(".tar.gz")) as archive:
        archive.extractall()
    with Server(**settings) as server:
        pat = log_in("pat")
        yield server, pat, "/matters/" + call(pat, "GET", "/matters")["items"][0]["id"]


def send(token, method, path, body=None, key=None):
    """Returns the reply's status and bytes. `key` is an idempotency key."""
    headers = {"content-type": "application/json"}
    if token:
        headers["authorization"] = f"Bearer {token}"
    if key:
        headers["idempotency-key"] = key
    connection = http.client.HTTPConnection("127.0.0.1", int(os.environ["PORT"]), timeout=60)
    began = time.monotonic()
    connection.request(method, path, None if body is None else json.dumps(body), headers)
    response = connection.getresponse()
    text = response.read()
    connection.close()
    if (took := time.monotonic() - began) > 0.25:
        print(f"{method} {path} took {took:.2f} s")
    return response.status, text


def call(token, method, path, body=None, key=None):
    """Sends a request that has to succeed, and returns the reply's JSON."""
    status, text = send(token, method, path, body, key)
    assert status < 300, (method, path, status, text[:300])
    return json.loads(text) if text else None


def log_in(name):
    return call(None, "POST", "/login", {"name": name, "password": f"{name} password"})["token"]


def open_matter(partner, name, checklist):
    """Returns its path."""
    return "/matters/" + call(partner, "POST", "/matters", {"name": name, "checklist": checklist})["id"]


def hire(admin, matter, name, role):
    added = call(admin, "POST", "/lawyers", {"name": name, "password": f"{name} password"})
    call(admin, "PUT", f"{matter}/team/{added['id']}", {"role": role})
    return log_in(name)
