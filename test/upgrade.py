#!/usr/bin/env python3
"""Starts the built server on data that earlier builds wrote."""
import os
import pathlib
import subprocess

from client import call, log_in_as_office, start


def check_before_accompaniment(office):
    """Ann has booked the cello with A and B, and Pat knows A and will learn one piece."""
    [cello] = call(office, "GET", "/instruments")["instruments"]
    assert cello["accompaniment"] == "optional"

    [ann] = call(office, "GET", "/instruments/cello/applications")["applications"]
    assert ann["repertoire"] == ["A", "B"] and ann["unaccompanied"] == [] and "own_pianist" not in ann
    audition = ann["audition"]
    assert audition["warmup"] == {
        "room": "studio", "start": "2100-03-01T09:40:00.000Z", "end": "2100-03-01T09:55:00.000Z"}
    assert audition["stage"] == {
        "room": "hall", "start": "2100-03-01T10:00:00.000Z", "end": "2100-03-01T10:20:00.000Z"}
    assert [judge["name"] for judge in audition["panel"]] == ["Adler", "Brandt", "Costa"]
    assert audition["pianist"]["name"] == "Pat"

    music = f"/pianists/{audition['pianist']['id']}/music"
    assert call(office, "GET", music)["new_pieces"] == 1

    # The old booking can be changed like a new one.
    path = f"/applicants/{ann['applicant']}/applications/cello"
    assert call(office, "PUT", path, {"repertoire": ["A", "B"]}) == ann
    assert call(office, "PUT", path, {"repertoire": ["A", "B"], "unaccompanied": ["B"]})["audition"] == audition
    assert call(office, "GET", music)["new_pieces"] == 0


def check_before_looser_titles(office):
    """Pat knows "Fazıl Say: Sonata" and will learn two pieces, which Ann's and Bob's titles used up.
    Dee, who plays alone, has Adler on her panel though she wrote Adler's other name, decomposed."""
    def applications():
        listed = call(office, "GET", "/instruments/cello/applications")["applications"]
        return {application["name"]: application for application in listed}

    def panel(application):
        return [judge["name"] for judge in application["audition"]["panel"]]

    old = applications()
    for name, title, hour in [("Ann", "Salut d'amour", 10), ("Bob", "Salut d’amour", 11)]:
        audition = old[name]["audition"]
        assert old[name]["repertoire"] == [title] and old[name]["unaccompanied"] == []
        assert audition["stage"] == {
            "room": "hall", "start": f"2100-03-01T{hour}:00:00.000Z", "end": f"2100-03-01T{hour}:20:00.000Z"}
        assert panel(old[name]) == ["Adler", "Brandt", "Costa"] and audition["pianist"]["name"] == "Pat"
    assert old["Dee"]["unaccompanied"] == ["S"]

    music = f"/pianists/{audition['pianist']['id']}/music"
    assert call(office, "GET", music)["new_pieces"] == 1
    cy = "/applicants/" + call(None, "POST", "/join", {"name": "cy", "password": "a long password"})["id"]
    call(office, "PUT", cy, {"name": "Cy", "faculty_teachers": [], "other_teachers": []})
    call(office, "PUT", f"{cy}/applications/cello", {"repertoire": ["FAZIL SAY: SONATA", "B"]})
    call(office, "PUT", f"{cy}/applications/cello/audition", {"start": "2100-03-01T14:00:00Z"})
    assert call(office, "GET", music)["new_pieces"] == 2

    # README.md's step for upgrading takes the teacher off, and changes nobody else's audition.
    assert old["Dee"]["teachers_on_panel"] == [old["Dee"]["audition"]["panel"][0]["id"]]
    for judge in call(office, "GET", "/judges")["judges"]:
        call(office, "PUT", f"/judges/{judge['id']}", {"name": judge["name"]})
    new = applications()
    assert panel(new["Dee"]) == ["Brandt", "Costa", "Xu"]
    assert new["Ann"] == old["Ann"] and new["Bob"] == old["Bob"]


def check_before_leftovers(office):
    """Pat knows A and will learn one piece. Ann's audition, with A and B, was canceled after its start,
    by a build that called the leftovers `learned`."""
    [pat] = call(office, "GET", "/pianists")["pianists"]
    assert call(office, "GET", f"/pianists/{pat['id']}/music") == {
        "new_pieces": 1, "max_new_pieces": 1, "auditions": [],
        "pieces": [{"title": "B", "is_new": True, "first_needed": "2027-01-08T14:35:00.000Z"}]}

    [ann] = call(office, "GET", "/instruments/cello/applications")["applications"]
    path = f"/applicants/{ann['applicant']}/applications/cello"
    call(office, "PUT", path, {"repertoire": ["C"]})
    assert call(office, "GET", f"{path}/offers", status=409)["error"] == "no_pianist"


def start_on(name, check):
    os.mkdir(name)
    archive = pathlib.Path(__file__).resolve().with_name(f"{name}.tar.gz")
    subprocess.run(["tar", "--no-same-owner", "-xzf", archive], cwd=name, check=True)
    server = start(name)
    try:
        check(log_in_as_office())
    finally:
        server.kill()
        server.wait()


start_on("before_accompaniment", check_before_accompaniment)
start_on("before_looser_titles", check_before_looser_titles)
start_on("before_leftovers", check_before_leftovers)
