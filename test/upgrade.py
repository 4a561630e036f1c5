#!/usr/bin/env python3
"""Starts the built server on data that was written before pieces could be unaccompanied.
In it, Ann has booked the cello with A and B, and Pat knows A and will learn one piece."""
import http.client
import json
import os
import pathlib
import subprocess

OLD_DATA = pathlib.Path(__file__).with_name("before_accompaniment.tar.gz")


def call(token, method, path, body=None):
    connection = http.client.HTTPConnection("127.0.0.1", int(os.environ["PORT"]), timeout=60)
    headers = {"Content-Type": "application/json"}
    if token:
        headers["Authorization"] = f"Bearer {token}"
    connection.request(method, path, None if body is None else json.dumps(body), headers)
    reply = connection.getresponse()
    text = reply.read()
    connection.close()
    assert reply.status == 200, (method, path, reply.status, text[:300])
    return json.loads(text)


def check_school(office):
    [cello] = call(office, "GET", "/instruments")["instruments"]
    assert cello["accompaniment"] == "optional"

    [ann] = call(office, "GET", "/instruments/cello/applications")["applications"]
    assert ann["repertoire"] == ["A", "B"] and ann["unaccompanied"] == [] and "own_pianist" not in ann
    audition = ann["audition"]
    assert audition["warmup"] == {
        "room": "studio", "start": "2100-03-01T09:40:00.000Z", "end": "2100-03-01T09:55:00.000Z"}
    assert audition["stage"] == {
        "room": "hall", "start": "2100-03-01T10:00:00.000Z", "end": "2100-03-01T10:20:00.000Z"}
    assert [judge["name"] for judge in audition["panel"]] == ["Adler", "Brandt", "Costa"]
    assert audition["pianist"]["name"] == "Pat"

    music = f"/pianists/{audition['pianist']['id']}/music"
    assert call(office, "GET", music)["new_pieces"] == 1

    # The old booking can be changed like a new one.
    path = f"/applicants/{ann['applicant']}/applications/cello"
    assert call(office, "PUT", path, {"repertoire": ["A", "B"]}) == ann
    assert call(office, "PUT", path, {"repertoire": ["A", "B"], "unaccompanied": ["B"]})["audition"] == audition
    assert call(office, "GET", music)["new_pieces"] == 0


def main():
    subprocess.run(["tar", "--no-same-owner", "-xzf", OLD_DATA], check=True)
    server = subprocess.Popen([os.environ["PROGRAM"]], stdout=subprocess.PIPE)
    try:
        assert server.stdout.readline(), "the server didn't start"
        check_school(call(None, "POST", "/login", {"name": "office", "password": "office password"})["token"])
    finally:
        server.kill()
        server.wait()


main()
