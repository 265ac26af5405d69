#!/usr/bin/env python3
"""Starts on data that the build of commit 06a2ac2 saved, with names that would now be refused. Ann has three estates:
- The sample, in which Margaret's name ends in U+202E, she was paid, Edith's list is reopened, and Bo has sent a tip.
- Otto's, whose four children have two names between them.
- One in which the deceased and the only child are both named U+3164."""
import html, os, pathlib, re, subprocess, urllib.request
from support.built_server import User, with_server


def shown_at(user, path):
    """Returns the text of the screen that the server draws."""
    request = urllib.request.Request(os.environ["URL"] + path, headers={"cookie": user.cookie, "accept": "text/html"})
    page = urllib.request.urlopen(request, timeout=60).read().decode()
    return html.unescape(re.sub(r"<[^>]*>", "", re.search(r"<main.*</main>", page, re.S)[0]))


def edit(user, estate, person, **changes):
    was = next(it["details"] for it in user.call("estates/show", id=estate)["report"]["people"] if it["id"] == person)
    now = {**was, **changes}
    assert user.call("interview/update_person", id=estate, person_id=person, change={"was": was, "now": now}) == now


def shares(user, estate):
    heirs = user.call("estates/show", id=estate)["report"]["people"][1:]
    return [(it["details"]["name"], it["portion"]["fraction"], it["portion"]["amount"]) for it in heirs]


def check_sample(ann, estate):
    screens = [shown_at(ann, f"/estates/{estate}{screen}") for screen in ("", "/history", "/tips")]
    assert "Margaret Okafor is overpaid by $12,500.00." in screens[0], screens[0]
    assert "Recorded a payment of $12,500.00 to Margaret Okafor." in screens[1], screens[1]
    assert "About Peter HaleHe wrote in May." in screens[2], screens[2]
    assert not any("\u202e" in screen for screen in screens)


def check_siblings(ann, estate):
    names = ["Sean O'Brien", "Sean O´Brien", "Ayşe Yıldız", "AYŞE YILDIZ"]
    assert shares(ann, estate) == [(name, "1/4", 22_500) for name in names]
    edit(ann, estate, 2, note="Entered twice?", status="unknown")
    for person in 2, 4:
        ann.decide("interview/remove_person", estate, person_id=person)
    ann.decide("interview/set_children_confirmed", estate, parent_id=0, are_confirmed=True)
    assert shares(ann, estate) == [(name, "1/2", 45_000) for name in names[::2]]


def check_blanks(ann, estate):
    edit(ann, estate, 1, note="Who is this?")
    was = ann.call("estates/show", id=estate)["details"]
    ann.call("estates/update", id=estate, change={"was": was, "now": {**was, "value": "5.00"}})
    assert shares(ann, estate) == [("\u3164", "1", 5)]
    edit(ann, estate, 1, name="Una")


def check():
    ann = User("ann", has_joined=True)
    estates = {it["name"]: it["id"] for it in ann.call("estates/list")}
    check_sample(ann, estates["Edith Hale"])
    check_siblings(ann, estates["Otto"])
    check_blanks(ann, estates["\u3164"])


subprocess.run(["tar", "xzf", pathlib.Path(__file__).parent / "support/before_name_rules.tar.gz"], check=True)
with_server(check)
