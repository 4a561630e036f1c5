#!/usr/bin/env python3
"""Fills the built server with the largest rows that it allows, checks the rules against its reports,
and prints each route's slowest reply. APPLICANTS says how many people apply, for five instruments each."""
import itertools
import os
from concurrent.futures import ThreadPoolExecutor
from datetime import datetime, timedelta, timezone

from client import OFFICE, call, log_in_as_office, slowest, start

APPLICANTS = int(os.environ.get("APPLICANTS", 40))
PIANISTS = min(APPLICANTS // 4, 100)
INSTRUMENTS = [f"viol-{n}" for n in range(5)]
OPENING = datetime.now(timezone.utc).replace(minute=0, second=0, microsecond=0) + timedelta(days=30)


def start_with_office():
    return start(OFFICE_NAME=OFFICE["name"], OFFICE_PASSWORD=OFFICE["password"])


def join(role, count):
    """Signs people up, from several loopback addresses since each may add only 600 in an hour."""
    def one(n):
        login = {"name": f"{role}{n}", "password": f"{role} password {n}"}
        return call(None, "POST", "/join", login, source=f"127.0.0.{1 + n // 400}")

    with ThreadPoolExecutor(4) as pool:
        return list(pool.map(one, range(count)))


def at(minute):
    return (OPENING + timedelta(minutes=minute)).strftime("%Y-%m-%dT%H:%M:00.000Z")


def long_name(word):
    return " ".join(f"{word}é{n}" for n in range(30)).encode()[:200].decode(errors="ignore")


def title(pianist, number):
    return f"Sonata {pianist} No. {number} ".ljust(200, "x")


HOURS = [{"start": at(1440 * day), "end": at(1440 * day + 1435)} for day in range(500)]


def open_school(office):
    rooms = [f"room-{n}" for n in range(100)]
    for room in rooms:
        call(office, "PUT", f"/rooms/{room}", {"name": long_name(room), "hours": HOURS})

    judges, pianists = join("judge", 19), join("pianist", PIANISTS)
    for judge in judges:
        names = [long_name(f"{judge['name']}x{n}") for n in range(6)]
        call(office, "PUT", f"/judges/{judge['id']}", {"name": names[0], "other_names": names[1:]})
    for n, pianist in enumerate(pianists):
        call(office, "PUT", f"/pianists/{pianist['id']}", {"name": long_name(pianist["name"])})
        agreement = {"knows": [title(n, number) for number in range(2000)], "max_new_pieces": 0}
        call(pianist["token"], "PUT", f"/pianists/{pianist['id']}/repertoire", agreement)
    for person in judges + pianists:
        call(person["token"], "PUT", f"/availability/{person['id']}", {"hours": HOURS})

    ids = [judge["id"] for judge in judges]
    form = {
        "name": "Viol",
        "panel": {"usual": ids[:9], "substitutes": ids[9:], "min_core": 4, "min_shared": 4},
        "audition_minutes": 5, "warmup_minutes": 120,
        "audition_rooms": rooms[:50], "warmup_rooms": rooms[50:],
    }
    for instrument in INSTRUMENTS:
        call(office, "PUT", f"/instruments/{instrument}", form)
    return judges, pianists, form


def book_everyone(judges):
    """Each applicant has up to five of the usual judges replaced. Half of them share one pianist.
    Every other application has an unaccompanied piece."""
    applicants, teachers = join("applicant", APPLICANTS), {}
    for n, applicant in enumerate(applicants):
        teachers[applicant["id"]] = [judge["id"] for i, judge in enumerate(judges[:5]) if n >> i & 1]
        call(applicant["token"], "PUT", f"/applicants/{applicant['id']}", {
            "name": long_name(applicant["name"]),
            "faculty_teachers": teachers[applicant["id"]],
            "other_teachers": [long_name(f"teacher{i}") for i in range(20)],
        })

    starts = (at(1440 * day + minute) for day in range(500) for minute in range(125, 1435, 5))
    for instrument, (n, applicant) in itertools.product(INSTRUMENTS, enumerate(applicants)):
        path = f"/applicants/{applicant['id']}/applications/{instrument}"
        pianist = 0 if n % 2 else n // 2 % PIANISTS
        pieces = [title(pianist, (20 * n + i) % 2000) for i in range(20)]
        alone = pieces[-1:] if n // 2 % 2 else []
        call(applicant["token"], "PUT", path, {"repertoire": pieces, "unaccompanied": alone})
        call(applicant["token"], "PUT", f"{path}/audition", {"start": next(starts)})
    return applicants, teachers


def make_late_changes(office, judges, pianists, form, applicant):
    path = f"/applicants/{applicant['id']}"
    page = {"offers": [], "next": at(0)}
    while len(page["offers"]) < 200:  # A page that searches days which are fully booked is short.
        page = call(office, "GET", f"{path}/applications/viol-0/offers?limit=200&from={page['next']}")
    call(office, "PUT", f"/judges/{judges[0]['id']}/pupils/{applicant['id']}", status=204)
    call(office, "PUT", f"{path}/applications/viol-0", {"repertoire": [title(1, 0)]})
    names = [long_name(f"renamed{n}") for n in range(6)]
    call(office, "PUT", f"/judges/{judges[8]['id']}", {"name": names[0], "other_names": names[1:]})
    call(office, "PUT", f"/availability/{judges[8]['id']}", {"hours": HOURS[:-1]})
    call(office, "PUT", f"/availability/{judges[8]['id']}", {"hours": HOURS[1:]}, status=409)
    call(office, "PUT", "/rooms/room-0", {"name": "Hall", "hours": HOURS[:-1]})
    call(office, "PUT", "/instruments/viol-0", {**form, "audition_minutes": 10})
    call(pianists[0]["token"], "PUT", f"/pianists/{pianists[0]['id']}/repertoire",
         {"knows": [], "max_new_pieces": 10_000})


def change_accompaniment(office, form, applicant):
    """The applicant gives up their pianist in each way, and then needs one again."""
    path = f"/applicants/{applicant['id']}/applications/viol-1"
    pieces = [title(0, number) for number in range(20)]
    for extra in [{"unaccompanied": pieces * 14}, {"own_pianist": long_name("friend")}]:
        released = call(applicant["token"], "PUT", path, {"repertoire": pieces, **extra})["audition"]
        assert "pianist" not in released
        assert all("pianist" not in offer for offer in call(office, "GET", f"{path}/offers")["offers"])
        call(office, "PUT", f"{path}/audition/people", {"panel": [judge["id"] for judge in released["panel"]]})
        regained = call(applicant["token"], "PUT", path, {"repertoire": pieces})["audition"]
        assert regained.pop("pianist") and regained == released

    call(office, "PUT", "/instruments/viol-1", {**form, "accompaniment": "required"})
    call(office, "PUT", "/instruments/viol-1", {**form, "accompaniment": "none"}, status=409)


def search_in_vain(office, judges, applicant):
    """The longest search tries every choice of five substitutes at every time, and finds none free."""
    for judge in judges[9:]:
        call(office, "PUT", f"/availability/{judge['id']}", {"hours": HOURS[:100]})
    path = f"/applicants/{applicant['id']}/applications/viol-0/offers?from={at(1440 * 100)}"
    page = call(applicant["token"], "GET", path)
    assert page["offers"] == [] and page["next"]


def cover_a_week(office, judge):
    """The judge is on every panel, and has to stay on those that are down to their core.
    Returns the auditions that they're left with."""
    week = {"start": at(0), "end": at(1440 * 7)}
    booked = stages(call(office, "GET", f"/judges/{judge['id']}/schedule")["auditions"])
    reply = call(office, "POST", f"/judges/{judge['id']}/cover", week)
    covered, uncovered = stages(reply["covered"]), stages(reply["uncovered"])
    assert len(covered) > len(uncovered) > 0
    assert sorted(covered + uncovered) == [start for start in booked if start < week["end"]]
    return sorted(set(booked) - set(covered))


def stages(auditions):
    return [audition["stage"]["start"] for audition in auditions]


def check_reports(office, judges, pianists, teachers):
    auditions = call(office, "GET", "/rooms/room-0/schedule")["schedule"]
    assert len(auditions) == 5 * APPLICANTS
    panels = set()
    for audition in auditions:
        panel = frozenset(judge["id"] for judge in audition["panel"])
        assert len(panel) == 9 and panel.isdisjoint(teachers[audition["applicant"]["id"]])
        panels.add(panel)
    assert all(len(first & second) >= 4 for first, second in itertools.combinations(panels, 2))

    movements = call(office, "GET", "/rooms/room-0/movements")["movements"]
    assert 2 * sum(movement["action"] == "enters" for movement in movements) == len(movements) > 0
    assert len(call(office, "GET", f"/judges/{judges[8]['id']}/schedule")["auditions"]) == len(auditions)
    music = call(office, "GET", f"/pianists/{pianists[0]['id']}/music")
    assert 0 < music["new_pieces"] <= music["max_new_pieces"]
    for path in ["/rooms", "/judges", "/pianists", "/members", "/instruments/viol-0/applications"]:
        call(office, "GET", path)


def main():
    server = start_with_office()
    try:
        office = log_in_as_office()
        judges, pianists, form = open_school(office)
        applicants, teachers = book_everyone(judges)
        make_late_changes(office, judges, pianists, form, applicants[0])
        change_accompaniment(office, form, applicants[2])
        search_in_vain(office, judges, applicants[31])
        still_to_hear = cover_a_week(office, judges[7])
        teachers[applicants[0]["id"]].append(judges[0]["id"])

        # The bookings are really on the disk.
        server.kill()
        server.wait()
        server = start_with_office()
        check_reports(office, judges, pianists, teachers)
        assert stages(call(office, "GET", f"/judges/{judges[7]['id']}/schedule")["auditions"]) == still_to_hear
        server.terminate()
        assert server.wait(10) == 0
    finally:
        server.kill()
        for route, seconds in sorted(slowest.items()):
            print(f"{seconds:6.3f} s  {route}")


main()
