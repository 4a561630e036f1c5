#!/usr/bin/env python3
"""Checks the built server, for what a simulation can't show: real sockets and files."""
import http.client
import json
import os
import subprocess


def start():
    """Starts the server, and waits until it says that it's ready."""
    settings = {**os.environ, "OFFICE_NAME": "office", "OFFICE_PASSWORD": "office password"}
    server = subprocess.Popen(
        [os.environ["PROGRAM"]], env=settings, stdout=subprocess.PIPE, stderr=open("log", "a"))
    assert server.stdout.readline(), "the server didn't start"
    return server


def call(token, method, path, body=None, status=200):
    connection = http.client.HTTPConnection("127.0.0.1", int(os.environ["PORT"]), timeout=60)
    headers = {"Content-Type": "application/json"}
    if token:
        headers["Authorization"] = f"Bearer {token}"
    connection.request(method, path, None if body is None else json.dumps(body), headers)
    reply = connection.getresponse()
    text = reply.read()
    connection.close()
    assert reply.status == status, (method, path, reply.status, text[:300])
    return json.loads(text) if text else None


server = start()
try:
    office = call(None, "POST", "/login", {"name": "office", "password": "office password"})["token"]
    room = call(office, "PUT", "/rooms/hall", {"name": "Hall", "hours": []})
    server.kill()
    server.wait()
    server = start()
    assert call(office, "GET", "/rooms")["rooms"] == [room]
    server.terminate()
    assert server.wait(10) == 0
finally:
    server.kill()
