"""Starts the built server and calls it, for the scripts here and in slow/.

It takes the server from PROGRAM and a free port from PORT, and writes in the current folder."""
import http.client
import json
import os
import subprocess
import time
from contextlib import contextmanager

PLOTS = 120
SQUARES = [column + row for row in "1234" for column in "abcd"]
PASSWORD = "a long password"
slowest = {}  # in seconds, by route


def start(**settings):
    """Only the steward ends days, unless the settings have a DAY_LENGTH."""
    usual = dict(STEWARD_NAME="sam", STEWARD_PASSWORD=PASSWORD, DAY_LENGTH="87600h")
    env = {**os.environ, **usual, **settings}
    with open("log", "a") as log:
        return subprocess.Popen([os.environ["PROGRAM"]], env=env, stdout=subprocess.PIPE, stderr=log)


@contextmanager
def serving(**settings):
    """Runs the server for a block, and then kills it as a crash would."""
    server = start(**settings)
    try:
        assert server.stdout.readline(), read_log()
        yield server
    finally:
        server.kill()
        server.wait()


def stop_cleanly(server):
    server.terminate()
    assert server.wait(30) == 0


def read_log():
    with open("log") as log:
        return log.read()


def send(token, method, path, body=None):
    headers = {"content-type": "application/json"}
    if token:
        headers["authorization"] = "Bearer " + token
    connection = http.client.HTTPConnection("127.0.0.1", int(os.environ["PORT"]), timeout=90)
    began = time.monotonic()
    connection.request(method, path, None if body is None else json.dumps(body), headers)
    reply = connection.getresponse()
    text = reply.read().decode()
    connection.close()
    route = method + " /" + path.split("/")[1].split("?")[0]
    slowest[route] = max(slowest.get(route, 0), time.monotonic() - began)
    return reply.status, json.loads(text) if text.startswith("{") else text


def call(token, method, path, body=None, status=200):
    got, reply = send(token, method, path, body)
    assert got == status, (method, path, got, reply)
    return reply


def join(number, status=201):
    return call(None, "POST", "/join", {"name": f"gardener{number}", "password": PASSWORD}, status)


def log_in_steward():
    return call(None, "POST", "/login", {"name": "sam", "password": PASSWORD})["token"]


def print_slowest():
    print({route: f"{seconds:.3f}s" for route, seconds in slowest.items()})
