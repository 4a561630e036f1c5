"""Starts and calls the built server, for the scripts in this folder."""
import http.client
import json
import os
import re
import subprocess
import time

OFFICE = {"name": "office", "password": "office password"}

# The seconds that each route's slowest reply took.
slowest = {}


def start(folder=".", **settings):
    """Starts the server on the data in this folder, and waits until it says that it's ready."""
    server = subprocess.Popen(
        [os.environ["PROGRAM"]], cwd=folder, env={**os.environ, **settings},
        stdout=subprocess.PIPE, stderr=open("log", "a"))
    assert server.stdout.readline(), "the server didn't start: " + open("log").read()[-2000:]
    return server


def call(token, method, path, body=None, status=200, source="127.0.0.1"):
    """Returns the reply's JSON, after checking its status."""
    connection = http.client.HTTPConnection(
        "127.0.0.1", int(os.environ["PORT"]), timeout=60, source_address=(source, 0))
    headers = {"Content-Type": "application/json"}
    if token:
        headers["Authorization"] = f"Bearer {token}"
    began = time.monotonic()
    connection.request(method, path, None if body is None else json.dumps(body), headers)
    reply = connection.getresponse()
    text = reply.read()
    connection.close()
    route = method + " " + re.sub(r"/[^/]*\d[^/]*", "/*", path.split("?")[0])
    slowest[route] = max(slowest.get(route, 0), time.monotonic() - began)
    assert reply.status == status, (method, path, reply.status, text[:300])
    return json.loads(text) if text else None


def log_in_as_office():
    return call(None, "POST", "/login", OFFICE)["token"]
