"""Starts the built server and calls it, for the scripts in this folder."""
import http.client
import json
import os
import subprocess
import time

PASSWORD = "a long password"


def start(log=None):
    """Starts the server, whose admin is boss, and waits until it's listening."""
    settings = dict(os.environ, ADMIN_NAME="boss", ADMIN_PASSWORD=PASSWORD)
    server = subprocess.Popen(
        [os.environ["PROGRAM"]], env=settings, stdout=subprocess.PIPE, stderr=log
    )
    assert server.stdout.readline(), "the server didn't start"
    return server


def call(who, method, path, body=None, status=200, key=None, address=None):
    connection = http.client.HTTPConnection(
        "127.0.0.1", int(os.environ["PORT"]), timeout=60, source_address=address
    )
    headers = {"content-type": "application/json"}
    if who:
        headers["authorization"] = "Bearer " + who["token"]
    if key:
        headers["idempotency-key"] = key
    began = time.monotonic()
    connection.request(method, path, None if body is None else json.dumps(body), headers)
    response = connection.getresponse()
    text = response.read()
    connection.close()
    if (seconds := time.monotonic() - began) > 0.1 and path != "/join":
        print(f"{method} {path} took {seconds:.2f} s")
    assert response.status == status, (method, path, response.status, text[:300])
    return json.loads(text) if text else None


def log_in(name):
    return call(None, "POST", "/login", {"name": name, "password": PASSWORD})


def join(name, number=None):
    """Joining is limited for each address, so each `number` comes from its own loopback one."""
    address = None if number is None else (f"127.1.{number // 250}.{1 + number % 250}", 0)
    return call(None, "POST", "/join", {"name": name, "password": PASSWORD}, address=address)
