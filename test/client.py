"""What the scripts share for starting the built server and calling it."""
import http.client
import json
import os
import subprocess
import time


def start(**settings):
    env = {**os.environ, "ADMIN_NAME": "admin", "ADMIN_PASSWORD": "admin password", **settings}
    with open("server.log", "a") as log:
        process = subprocess.Popen([env["PROGRAM"]], env=env, stdout=subprocess.PIPE, stderr=log)
    assert process.stdout.readline(), "the server didn't start"
    return process


def send(token, method, path, body=None, key=None):
    """Returns the reply's status and bytes. `key` is an idempotency key."""
    headers = {"content-type": "application/json"}
    if token:
        headers["authorization"] = f"Bearer {token}"
    if key:
        headers["idempotency-key"] = key
    connection = http.client.HTTPConnection("127.0.0.1", int(os.environ["PORT"]), timeout=60)
    began = time.monotonic()
    connection.request(method, path, None if body is None else json.dumps(body), headers)
    response = connection.getresponse()
    text = response.read()
    connection.close()
    if (took := time.monotonic() - began) > 0.25:
        print(f"{method} {path} took {took:.2f} s")
    return response.status, text


def call(token, method, path, body=None, key=None):
    """Sends a request that has to succeed, and returns the reply's JSON."""
    status, text = send(token, method, path, body, key)
    assert status < 300, (method, path, status, text[:300])
    return json.loads(text) if text else None


def log_in(name):
    return call(None, "POST", "/login", {"name": name, "password": f"{name} password"})["token"]


def hire(admin, matter, name, role):
    added = call(admin, "POST", "/lawyers", {"name": name, "password": f"{name} password"})
    call(admin, "PUT", f"{matter}/team/{added['id']}", {"role": role})
    return log_in(name)
